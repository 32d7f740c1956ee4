// These tests run the real main on a simulated machine, with a terminal emulator for its screen.
import random
import server/scenarios {
  CommandResult, HostProcess, read_file, run_command, start_command, wait, write_file,
}
import ./program {
  open, open_text, pair, press, printed_after, printout, reload_question, rows_after, screen,
  status_row, with_status,
}
import ./screens { ctrl_c, down, escape, sample, small }

// Runs the scene on a machine that has main, and these two files.
pub fn with_files(scene: fn()) {
  scenarios.run(
    main,
    autostart: false,
    files: [("pair.lanes", pair), ("bad.lanes", "site a 1\nregion r 1 b")],
    scene,
  )
}

fn has_left_full_screen(program: HostProcess) -> Bool {
  program.terminal_output().contains("\x1b[?1049l")
}

test "the sample opens if no file is named, q quits, and the terminal is put back" with scenarios {
  with_files(() => {
    program = open("")
    expect screen(program).contains("us-west")
    program.type_text("q")
    expect program.wait_for_exit(1s) == 0 and has_left_full_screen(program)
  })
}

test "a named file is shown" with scenarios {
  with_files(() => press(open("pair.lanes"), "", "a → b"))
}

test "Ctrl-C isn't a success" with scenarios {
  with_files(() => {
    program = open("")
    program.type_text(ctrl_c)
    expect program.wait_for_exit(1s) == 130
  })
}

test "the terminal is put back after SIGTERM" with scenarios {
  with_files(() => {
    program = open("")
    program.signal(:term)
    expect program.wait_for_exit(10s) == 143 and has_left_full_screen(program)
  })
}

test "it says so if there's no terminal" with scenarios {
  with_files(() => {
    result = run_command("")
    expect result.exit_code == 1 and result.stderr.contains("can't use the terminal")
  })
}

test "a file that's missing or has a mistake is refused" with scenarios {
  with_files(() => {
    expect run_command("gone.lanes")
      == CommandResult { exit_code: 2, stderr: "lanes: \"gone.lanes\": no such file or folder\n" }
    expect run_command("bad.lanes")
      == CommandResult { exit_code: 2, stderr: "lanes: line 2: there's no site named b\n" }
  })
}

test "a file with a region after a stray line break in a comment is refused" with scenarios {
  with_files(() => {
    write_file(
      "stray.lanes",
      "site a 100\nsite b 100\nregion r1 60 a b\n# the big one\rregion r2 60 b a\n",
    )

    stderr = "lanes: line 4: the comment has a stray line break with text after it\n"
    expect run_command(each("--report stray.lanes", "stray.lanes"))
      == CommandResult { exit_code: 2, stderr }
  })
}

test "a wrong argument exits with 2" with scenarios {
  with_files(() => {
    expect run_command(each("--save", "pair.lanes bad.lanes")).exit_code == 2
  })
}

test "a report that can't be printed exits with 1" with scenarios {
  with_files(() => {
    program = start_command(each("--report pair.lanes", "--suggest pair.lanes"))
    program.close_output()
    expect program.wait_for_exit(1s) == 1 and program.stderr().contains("can't print the report")
  })
}

test "--report prints every outage, and needs no terminal" with scenarios {
  stdout = """
    Of 2 outages, 1 would topple other sites and 1 would strand queries

    all sites up
      round 1: 13 served, 0 stranded
      spare: 17 in all; a 12; b 5

    a → b
      round 1: 13 served, 0 stranded; b is 3 over
      round 2: 0 served, 13 stranded
      spare: 0 in all

    b
      round 1: 13 served, 0 stranded
      spare: 7 in all; a 7

    """
  with_files(() => {
    expect run_command("--report pair.lanes") == CommandResult { stdout }
  })
}

test "--suggest prints each move that a would make, between the two headlines" with scenarios {
  stdout = """
    Of 12 outages, 3 would topple other sites and 2 would strand queries
    east-eu: fra lhr ams bom # better: fra, sin
    se-asia: sin nrt bom sjc # better: sin
    us-west: sjc ord sea nrt # better: sjc
    No single outage topples a site or strands a query

    """
  with_files(() => { expect run_command("--suggest") == CommandResult { stdout } })
}

test "--suggest changes a first choice only with --first-choices, and writes no file"
    with scenarios {
  crowded = "site a 100\nsite b 100\nsite c 100\nregion r2 60 a b c\nregion r1 60 a b c\n"
  stdout = """
    Sites are overloaded even with no outage
    r1: c a b # better: all sites up, a, b
    r1: c b a # better: c
    No single outage topples a site or strands a query

    """
  with_files(() => {
    write_file("crowded.lanes", crowded)
    expect run_command("--suggest --first-choices crowded.lanes") == CommandResult { stdout }
    expect run_command("--suggest crowded.lanes").stdout.lines()[1..]
      == ["r1: a c b # better: all sites up, a", "Sites are overloaded even with no outage"]
    expect read_file("crowded.lanes") == crowded
  })
}

test "--suggest says so if no move helps" with scenarios {
  stdout = """
    Of 2 outages, 1 would topple other sites and 1 would strand queries
    No single move helps

    """
  with_files(() => {
    expect run_command("--suggest pair.lanes") == CommandResult { stdout }
  })
}

test "--first-choices needs --suggest, which can't go with --report" with scenarios {
  with_files(() => {
    result = run_command(each("--first-choices", "--report --first-choices", "--suggest --report"))
    expect result.exit_code == 2 and result.stdout == "" and result.stderr.contains("--suggest")
  })
}

test "an Esc that's typed ahead of the list counts, and so do the keys after it" with scenarios {
  with_files(() => {
    program = open("")
    press(program, "f{escape}{down}\r", "Round 1 of 1")
    expect rows_after(program, escape)[4].starts_with("│ us-mid 31,000 [ord]")
    expect printed_after(program, "q") == ""
  })
}

// Keys that do something on at least one of the three screens.
const working_keys: List<Text> = [
  escape,
  escape,
  "f",
  "a",
  "a",
  "c",
  "\r",
  "\t",
  down,
  ">",
  "u",
  "s",
  "r",
]

// The screen and the file, once the keys have been typed with this long between them.
fn outcome_of(keys: [Text], gap: Duration) -> (List<Text>, Text?) {
  program = open_text(sample())
  for key in keys {
    program.type_text(key)
    if gap > 0s { wait(gap) }
  }

  (rows_after(program, ""), read_file("my.lanes"))
}

test "keys do the same together as apart, except that an Esc cancels the a before it" (seed: u32)
    with scenarios {
  with_files(() => {
    var rng = random.new(seed)
    var keys: List<Text> = if rng.chance(0.5) { ["f", "a"] } else { [] }
    for _ in 0..8 { keys.push(working_keys[rng.below(working_keys.size)]) }
    var meant = List<Text>()
    for key in keys {
      while key == escape and meant.last() == "a" { _ = meant.pop() }
      meant.push(key)
    }

    expect outcome_of(keys, 0s) == outcome_of(meant, 1s)
  })
}

// The other two would open a screen again, or quit.
const characters = List.filled_by(95, at => Char(u8(32 + at))).filter(char => char is not 'f' | 'q')

test "Esc leaves the list and the rounds, whichever key arrives with it" with scenarios {
  with_files(() => {
    program = open_text(small)
    expect not rows_after(program, each("f", "\r"))[1].contains("Outages")
    expect rows_after(program, "{escape}{each(characters)}")[1].contains("Outages")
  })
}

test "Esc stops a quick a, and an s that's typed ahead saves its moves" with scenarios {
  with_files(() => {
    regions = List.filled_by(200, at => "region x{at + 1} 1 sea sjc ord iad gru lhr\n")
    program = open_text(sample() + regions.join(""))
    before = rows_after(program, "")
    press(program, "f", "east-eu")
    expect rows_after(program, "a{escape}") == before

    _ = rows_after(program, "f")
    rows = rows_after(program, "as")
    expect rows[0] == "No single outage topples a site or strands a query"
    expect rows[status_row] == "Saved."
  })
}

test "another key withdraws r's question or q's, and the next r or q asks afresh" with scenarios {
  with_files(() => {
    program = open_text(small)
    rows = rows_after(program, ">r{down}")
    expect rows[4].starts_with("│ r2 30 b[c]")
    expect rows[status_row] == "* Changed. Each outage topples and strands as much as before."
    expect rows_after(program, "r") == with_status(rows, reload_question)
    expect rows[3].starts_with("│* r1 60 b a c ")

    expect rows_after(program, "q{escape}q")[status_row].ends_with("q again to quit.")
    expect rows_after(program, "rr")[status_row] == "Reloaded. Lanes changed: r1."
    expect printed_after(program, "q") == printout(replaced_unsaved: ["r1: b a c"])
  })
}

test "q leaves the rounds, and only the next q quits" with scenarios {
  with_files(() => {
    program = open_text(small)
    expect rows_after(program, "\r\t{down}q")[4].starts_with("│ r2 30 [b]c ")
    expect program.wait_for_exit(1s) is none
    expect printed_after(program, "q") == ""
  })
}
