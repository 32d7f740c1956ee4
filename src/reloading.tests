// What r reads and shows, and what it leaves alone when it can't reload.
import random
import server/scenarios { read_file, remove_file, wait, write_file }
import ./keys_model { Key, KeysModel }
import ./lanes_file
import ./main { with_files }
import ./program {
  expect_model_printed, open, open_text, press, press_on_both, printed_after, printout, rows_after,
  screen, status_row, with_status,
}
import ./screens { down, escape, right, sample, small }
import ./untidy_files { edited_network, random_network, untidy_file }

test "r shows the results for an edited limit, and a save then keeps the edits" with scenarios {
  with_files(() => {
    program = open_text(sample())
    edited = sample().replace("sea   60000", "sea   80000") + "# sea has grown\n"
    write_file("my.lanes", edited)
    rows = rows_after(program, "r")
    expect rows[status_row] == "Reloaded." and read_file("my.lanes") == edited
    expect rows[0] == "Of 12 outages, 2 would topple other sites and 2 would strand queries"
    expect rows[3].ends_with("│all sites up 0 515,000 │") and rows[5].ends_with("│sjc 0 425,000 │")

    list = rows_after(program, "f").join("\n")
    expect list.contains("Now: 391,000 stranded and 11 toppled")
    names = lanes_file.parse(sample()).regions.map(region => copy region.name)
    expect names.filter(name => list.contains("│{name} "))
      == ["germany", "east-eu", "gulf", "se-asia"]

    expect rows_after(program, escape)[status_row] == "Reloaded."
    expect rows_after(program, "{right}>")[status_row].starts_with("* Changed.")
    expect rows_after(program, "s")[status_row] == "Saved."
    expect read_file("my.lanes") == edited.replace("sjc sea ord nrt", "sjc ord sea nrt")
  })
}

test "u goes back no further than a reload, which leaves nothing unsaved" with scenarios {
  with_files(() => {
    program = open_text(small)
    press(program, ">s", "Saved.")
    saved = small.replace("a b c", "b a c")
    expect read_file("my.lanes") == saved
    write_file("my.lanes", saved.replace("r1 60", "r1 50"))
    rows = rows_after(program, "ru")
    expect rows[3].starts_with("│ r1 50 b[a]c ") and rows[status_row] == "Reloaded."
    expect printed_after(program, "q") == ""
  })
}

test "a file that has a mistake or has gone isn't reloaded, until it's put right" with scenarios {
  with_files(() => {
    program = open_text(small)
    before = rows_after(program, "")
    write_file("my.lanes", small.replace("30 b c", "30 b x"))
    expect rows_after(program, "r")
      == with_status(before, "Not reloaded: line 5: there's no site named x")

    remove_file("my.lanes")
    expect rows_after(program, "r") == with_status(before, "Not reloaded: no such file or folder")
    expect read_file("my.lanes") is none

    write_file("my.lanes", small.replace("a 100", "a 120"))
    rows = rows_after(program, "r")
    expect rows[status_row] == "Reloaded." and rows[3].contains("all sites up 0 230")
  })
}

test "a folder isn't reloaded, and my unsaved lane is still printed" with scenarios {
  with_files(() => {
    program = open_text(small)
    moved = rows_after(program, ">")
    remove_file("my.lanes")
    write_file("my.lanes/inside", "")
    expect rows_after(program, "r") == with_status(moved, "Not reloaded: it's a folder")
    press(program, "q", "q again to quit")
    expect printed_after(program, "q") == printout(unsaved: ["r1: b a c"])
  })
}

test "after a reload fails, a save still spares the edit, and u still works" with scenarios {
  with_files(() => {
    program = open_text(small)
    opened = rows_after(program, "")
    moved = rows_after(program, ">")
    edited: List<u8> = each(copy "".bytes, concat([small, "site d"]), concat([small, [0xff]]))
    write_file("my.lanes", edited)
    rows = rows_after(program, each("r", "rr"))
    expect rows[status_row].starts_with("Not reloaded: ")
    expect rows == with_status(moved, rows[status_row])

    press(program, "s", "Not saved: the file has been changed elsewhere")
    expect scenarios.read_file_bytes("my.lanes") == edited
    expect rows_after(program, "u") == opened
  })
}

test "a long reason takes no room from the panels, and no figure in it is cut" with scenarios {
  with_files(() => {
    program = open_text(sample())
    before = rows_after(program, "")
    write_file("my.lanes", sample().replace("60000", "9".repeat(20)))
    expect rows_after(program, "r")
      == with_status(before, "Not reloaded: line 4: {"9".repeat(20)} takes the total past …")
  })
}

test "r does nothing in the rounds or the list of suggestions" with scenarios {
  with_files(() => {
    program = open_text(small)
    rounds = rows_after(program, "\r")
    write_file("my.lanes", small.replace("a 100", "a 120"))
    expect rows_after(program, "r") == rounds
    expect rounds.any(row => row.contains("│a ") and row.contains(" 60 100 40"))

    _ = rows_after(program, escape)
    list = rows_after(program, "f")
    expect rows_after(program, "r") == list
    expect rows_after(program, escape)[3].contains("all sites up 0 210")
    expect rows_after(program, "r")[3].contains("all sites up 0 230")
  })
}

test "the sample can't be reloaded" with scenarios {
  with_files(() => {
    program = open("")
    before = rows_after(program, each("", "\t{down}>"))
    expect rows_after(program, "r") == with_status(before, "Not reloaded: this is the sample.")
  })
}

test "an operator whose save lost the race can reload, and then save beside the other's lane"
    with scenarios {
  with_files(() => {
    first = open_text(small)
    second = open("my.lanes")
    first.type_text(">s")
    second.type_text("{down}>s")
    wait(5s)
    loser = if screen(first).contains("Saved.") { second } else { first }
    expect screen(loser).contains("changed elsewhere")
    press(loser, "rr>s", "Saved.")
    expect read_file("my.lanes") == small.replace("60 a b", "60 b a").replace("30 b c", "30 c b")
  })
}

test "among edits elsewhere and reloads, no edit is overwritten and no lane is lost" (seed: u32)
    with scenarios {
  with_files(() => {
    var rng = random.new(seed)
    var model = KeysModel(random_network(edit rng)), layout = seed
    program = open_text(untidy_file(model.opened, layout))
    for at in 0..3 {
      if at > 0 {
        fresh = edited_network(edit rng, model.network())
        layout +%= 1
        write_file("my.lanes", untidy_file(fresh, layout))
        program.type_text("rr")
        model.reload(fresh)
      }

      press_on_both(program, edit model, List.filled_by(8, _ => Key.all[rng.below(Key.all.size)]))
      wait(1s)
      expect read_file("my.lanes") == untidy_file(model.saved_network(), layout)
    }

    expect_model_printed(program, model)
  })
}
