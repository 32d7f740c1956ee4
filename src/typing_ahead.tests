// Keys that are typed ahead of a search, or after a question.
import random
import server/scenarios { read_file, wait }
import ./main { with_files }
import ./program {
  open, open_text, press, printed_after, printout, reload_question, rows_after, status_row,
  with_status,
}
import ./screens { down, escape, sample, small }

// Keys that do something on at least one of the three screens.
const working_keys: List<Text> = [
  escape,
  escape,
  "f",
  "a",
  "a",
  "c",
  "\r",
  "\t",
  down,
  ">",
  "u",
  "s",
  "r",
]

// The other two would open a screen again, or quit.
const characters = List.filled_by(95, at => Char(u8(32 + at))).filter(char => char is not 'f' | 'q')

// The screen and the file, once the keys have been typed with this long between them.
fn outcome_of(keys: [Text], gap: Duration) -> (List<Text>, Text?) {
  program = open_text(sample())
  for key in keys {
    program.type_text(key)
    if gap > 0s { wait(gap) }
  }

  (rows_after(program, ""), read_file("my.lanes"))
}

test "an Esc that's typed ahead of the list counts, and so do the keys after it" with scenarios {
  with_files(() => {
    program = open("")
    press(program, "f{escape}{down}\r", "Round 1 of 1")
    expect rows_after(program, escape)[4].starts_with("│ us-mid 31,000 [ord]")
    expect printed_after(program, "q") == ""
  })
}

test "Esc stops a quick a, and an s that's typed ahead saves its moves" with scenarios {
  with_files(() => {
    regions = List.filled_by(200, at => "region x{at + 1} 1 sea sjc ord iad gru lhr\n")
    program = open_text(sample() + regions.join(""))
    before = rows_after(program, "")
    press(program, "f", "east-eu")
    expect rows_after(program, "a{escape}") == before

    _ = rows_after(program, "f")
    rows = rows_after(program, "as")
    expect rows[0] == "No single outage topples a site or strands a query"
    expect rows[status_row] == "Saved."
  })
}

test "Esc leaves the list and the rounds, whichever key arrives with it" with scenarios {
  with_files(() => {
    program = open_text(small)
    expect not rows_after(program, each("f", "\r"))[1].contains("Outages")
    expect rows_after(program, "{escape}{each(characters)}")[1].contains("Outages")
  })
}

test "keys do the same together as apart, except that an Esc cancels the a before it" (seed: u32)
    with scenarios {
  with_files(() => {
    var rng = random.new(seed)
    var keys: List<Text> = if rng.chance(0.5) { ["f", "a"] } else { [] }
    for _ in 0..8 { keys.push(working_keys[rng.below(working_keys.size)]) }
    var meant = List<Text>()
    for key in keys {
      while key == escape and meant.last() == "a" { _ = meant.pop() }
      meant.push(key)
    }

    expect outcome_of(keys, 0s) == outcome_of(meant, 1s)
  })
}

test "another key withdraws r's question or q's, and the next r or q asks afresh" with scenarios {
  with_files(() => {
    program = open_text(small)
    rows = rows_after(program, ">r{down}")
    expect rows[4].starts_with("│ r2 30 b[c]")
    expect rows[status_row] == "* Changed. Each outage topples and strands as much as before."
    expect rows_after(program, "r") == with_status(rows, reload_question)
    expect rows[3].starts_with("│* r1 60 b a c ")

    expect rows_after(program, "q{escape}q")[status_row].ends_with("q again to quit.")
    expect rows_after(program, "rr")[status_row] == "Reloaded. Lanes changed: r1."
    expect printed_after(program, "q") == printout(replaced_unsaved: ["r1: b a c"])
  })
}
