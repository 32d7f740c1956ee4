// The real main's arguments, what it prints without a terminal, and how it starts and ends.
import server/scenarios {
  CommandResult, HostProcess, read_file, run_command, start_command, write_file,
}
import ./program { open, open_text, pair, press, printed_after, rows_after, screen, status_row }
import ./screens { ctrl_c, down, right, sample, small }

// Runs the scene on a machine that has main, and these two files.
pub fn with_files(scene: fn()) {
  scenarios.run(
    main,
    autostart: false,
    files: [("pair.lanes", pair), ("bad.lanes", "site a 1\nregion r 1 b")],
    scene,
  )
}

fn has_left_full_screen(program: HostProcess) -> Bool {
  program.terminal_output().contains("\x1b[?1049l")
}

test "the sample opens if no file is named, q quits, and the terminal is put back" with scenarios {
  with_files(() => {
    program = open("")
    expect screen(program).contains("us-west")
    program.type_text("q")
    expect program.wait_for_exit(1s) == 0 and has_left_full_screen(program)
  })
}

test "a named file is shown" with scenarios {
  with_files(() => press(open("pair.lanes"), "", "a → b"))
}

test "README.md's example shows a chain, breaks it and saves" with scenarios {
  with_files(() => {
    program = open_text(sample())
    rows = rows_after(program, "")
    expect rows[0] == "Of 12 outages, 3 would topple other sites and 2 would strand queries"
    expect rows[5].contains("│sjc → sea ")

    moved = rows_after(program, "{right}>")
    expect moved[status_row] == "* Changed. Better: sjc." and moved[5].contains("│sjc 0 ")
    expect rows_after(program, "s")[status_row] == "Saved." and printed_after(program, "q") == ""
    expect read_file("my.lanes") == sample().replace("sjc sea ord nrt", "sjc ord sea nrt")
  })
}

test "q leaves the rounds, and only the next q quits" with scenarios {
  with_files(() => {
    program = open_text(small)
    expect rows_after(program, "\r\t{down}q")[4].starts_with("│ r2 30 [b]c ")
    expect program.wait_for_exit(1s) is none
    expect printed_after(program, "q") == ""
  })
}

test "Ctrl-C isn't a success" with scenarios {
  with_files(() => {
    program = open("")
    program.type_text(ctrl_c)
    expect program.wait_for_exit(1s) == 130
  })
}

test "the terminal is put back after SIGTERM" with scenarios {
  with_files(() => {
    program = open("")
    program.signal(:term)
    expect program.wait_for_exit(10s) == 143 and has_left_full_screen(program)
  })
}

test "it says so if there's no terminal" with scenarios {
  with_files(() => {
    result = run_command("")
    expect result.exit_code == 1 and result.stderr.contains("can't use the terminal")
  })
}

test "a file that's missing or has a mistake is refused" with scenarios {
  with_files(() => {
    expect run_command("gone.lanes")
      == CommandResult { exit_code: 2, stderr: "lanes: \"gone.lanes\": no such file or folder\n" }
    expect run_command("bad.lanes")
      == CommandResult { exit_code: 2, stderr: "lanes: line 2: there's no site named b\n" }
  })
}

test "a file with a region after a stray line break in a comment is refused" with scenarios {
  with_files(() => {
    write_file(
      "stray.lanes",
      "site a 100\nsite b 100\nregion r1 60 a b\n# the big one\rregion r2 60 b a\n",
    )

    stderr = "lanes: line 4: the comment has a stray line break with text after it\n"
    expect run_command(each("--report stray.lanes", "stray.lanes"))
      == CommandResult { exit_code: 2, stderr }
  })
}

test "a wrong argument exits with 2" with scenarios {
  with_files(() => {
    expect run_command(each("--save", "pair.lanes bad.lanes")).exit_code == 2
  })
}

test "a report that can't be printed exits with 1" with scenarios {
  with_files(() => {
    program = start_command(each("--report pair.lanes", "--suggest pair.lanes"))
    program.close_output()
    expect program.wait_for_exit(1s) == 1 and program.stderr().contains("can't print the report")
  })
}

test "--report prints every outage, and needs no terminal" with scenarios {
  stdout = """
    Of 2 outages, 1 would topple other sites and 1 would strand queries

    all sites up
      round 1: 13 served, 0 stranded
      spare: 17 in all; a 12; b 5

    a → b
      round 1: 13 served, 0 stranded; b is 3 over
      round 2: 0 served, 13 stranded
      spare: 0 in all

    b
      round 1: 13 served, 0 stranded
      spare: 7 in all; a 7

    """
  with_files(() => {
    expect run_command("--report pair.lanes") == CommandResult { stdout }
  })
}

test "--suggest prints each move that a would make, between the two headlines" with scenarios {
  stdout = """
    Of 12 outages, 3 would topple other sites and 2 would strand queries
    east-eu: fra lhr ams bom # better: fra, sin
    se-asia: sin nrt bom sjc # better: sin
    us-west: sjc ord sea nrt # better: sjc
    No single outage topples a site or strands a query

    """
  with_files(() => { expect run_command("--suggest") == CommandResult { stdout } })
}

test "--suggest changes a first choice only with --first-choices, and writes no file"
    with scenarios {
  crowded = "site a 100\nsite b 100\nsite c 100\nregion r2 60 a b c\nregion r1 60 a b c\n"
  stdout = """
    Sites are overloaded even with no outage
    r1: c a b # better: all sites up, a, b
    r1: c b a # better: c
    No single outage topples a site or strands a query

    """
  with_files(() => {
    write_file("crowded.lanes", crowded)
    expect run_command("--suggest --first-choices crowded.lanes") == CommandResult { stdout }
    expect run_command("--suggest crowded.lanes").stdout.lines()[1..]
      == ["r1: a c b # better: all sites up, a", "Sites are overloaded even with no outage"]
    expect read_file("crowded.lanes") == crowded
  })
}

test "--suggest says so if no move helps" with scenarios {
  stdout = """
    Of 2 outages, 1 would topple other sites and 1 would strand queries
    No single move helps

    """
  with_files(() => {
    expect run_command("--suggest pair.lanes") == CommandResult { stdout }
  })
}

test "--first-choices needs --suggest, which can't go with --report" with scenarios {
  with_files(() => {
    result = run_command(each("--first-choices", "--report --first-choices", "--suggest --report"))
    expect result.exit_code == 2 and result.stdout == "" and result.stderr.contains("--suggest")
  })
}
