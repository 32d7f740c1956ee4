// The lanes that a reload takes away: first the unsaved ones, and then those that were saved.
import random
import server/scenarios { read_file, wait, write_file }
import ./keys_model { KeysModel }
import ./lanes_file
import ./main { with_files }
import ./network { Network }
import ./program {
  expect_model_printed, lane_changes, late_fault, open_text, press, press_on_both, printed_after,
  printout, reload_question, rows_after, save_with_fault, status_after_edit, status_row,
  with_status,
}
import ./screens { ctrl_c, down, left, sample, small, up }
import ./untidy_files { untidy_file }

test "a first r doesn't drop an unsaved lane, or let a save overwrite the edit" with scenarios {
  with_files(() => {
    program = open_text(small)
    moved = rows_after(program, ">")
    edited = small.replace("r1 60", "r1 50")
    write_file("my.lanes", edited)
    expect rows_after(program, "r") == with_status(moved, reload_question)
    press(program, "s", "Not saved: the file has been changed elsewhere")
    expect read_file("my.lanes") == edited
  })
}

test "a second r reloads, and the lanes that it drops are printed however the program ends"
    with scenarios {
  with_files(() => {
    program = open_text(small)
    press(program, ">r", reload_question)
    edited = small.replace("r1 60", "r1 50")
    write_file("my.lanes", edited)
    rows = rows_after(program, "ru")
    expect rows[3].starts_with("│ r1 50 [a]b c ")
    expect rows[status_row] == "Reloaded. Lanes changed: r1."

    expect printed_after(program, each("q", "rq", "sq", ctrl_c, none))
      == printout(replaced_unsaved: ["r1: b a c"])
    expect read_file("my.lanes") == edited
  })
}

test "a dropped lane is printed once, before the unsaved lanes, unless it has been saved since"
    with scenarios {
  with_files(() => {
    program = open_text(small)
    expect printed_after(program, ">rr>rr>>rr{down}>rr>s{up}{left}>qq")
      == printout(replaced_unsaved: ["r1: b a c", "r1: b c a"], unsaved: ["r1: b a c"])
  })
}

test "r doesn't ask about an unsaved lane that the file now has" with scenarios {
  with_files(() => {
    program = open_text(small)
    press(program, ">", "* r1")
    write_file("my.lanes", "site new 1\n" + small.replace("60 a b c", "50 b a c"))
    press(program, "r", "Reloaded.")
    expect printed_after(program, "q") == ""
  })
}

test "a lane that only a failed save has put in the file is printed too" with scenarios {
  with_files(() => {
    program = open_text(small)
    press(program, ">", "* r1")
    save_with_fault(program, late_fault)
    expect read_file("my.lanes") == small.replace("a b c", "b a c")
    press(program, "r", reload_question)
    press(program, "r", "Reloaded.")
    expect printed_after(program, "q") == printout(replaced_unsaved: ["r1: b a c"])
  })
}

test "saved lanes that an editor's old text undoes are named, and printed at the end"
    with scenarios {
  with_files(() => {
    program = open_text(sample())
    press(program, "fas", "Saved.")
    write_file("my.lanes", sample().replace("46000", "45000"))
    expect rows_after(program, "r")[status_row]
      == "Reloaded. Lanes changed: us-west, east-eu, se-asia."
    expect printed_after(program, "q") == printout(replaced_saved: [
      "us-west: sjc ord sea nrt",
      "east-eu: fra lhr ams bom",
      "se-asia: sin nrt bom sjc",
    ])
  })
}

test "only a lane that I saved is printed, once a reload replaces it and until I save it again"
    with scenarios {
  with_files(() => {
    last_step = each(1, 2, 3)
    program = open_text(small)
    press(program, ">s", "Saved.")
    expect status_after_edit(program, small.replace("a b c", "b a c").replace("30 b c", "30 c b"))
      == "Reloaded. Lanes changed: r2."
    if last_step >= 2 {
      expect status_after_edit(program, small) == "Reloaded. Lanes changed: r1, r2."
    }

    if last_step >= 3 { press(program, ">s", "Saved.") }
    expect printed_after(program, "q")
      == if last_step == 2 { printout(replaced_saved: ["r1: b a c"]) } else { "" }
  })
}

test "my saved lane is printed if a reload renames its region, which isn't called changed"
    with scenarios {
  with_files(() => {
    program = open_text(small)
    press(program, ">s", "Saved.")
    expect status_after_edit(program, small.replace("r1", "r9")) == "Reloaded."
    expect printed_after(program, "q") == printout(replaced_saved: ["r1: b a c"])
  })
}

test "somebody else's lane doesn't become mine when I save beside it" with scenarios {
  with_files(() => {
    program = open_text(small)
    theirs = small.replace("30 b c", "30 c b")
    expect status_after_edit(program, theirs) == "Reloaded. Lanes changed: r2."
    press(program, ">s", "Saved.")
    expect read_file("my.lanes") == theirs.replace("a b c", "b a c")
    expect status_after_edit(program, small) == "Reloaded. Lanes changed: r1, r2."
    expect printed_after(program, "q") == printout(replaced_saved: ["r1: b a c"])
  })
}

test "my lane is printed when a reload takes it away, however it got into the file" with scenarios {
  with_files(() => {
    program = open_text(small)
    mine = small.replace("a b c", "b a c")
    press(program, ">", "* r1")
    if each(false, true) {
      save_with_fault(program, late_fault)
      press(program, "urr", "Reloaded. Lanes changed: r1.")
      press(program, "s", "Saved.")
    } else {
      expect status_after_edit(program, mine) == "Reloaded."
    }

    expect status_after_edit(program, small) == "Reloaded. Lanes changed: r1."
    expect printed_after(program, "q").starts_with(printout(replaced_saved: ["r1: b a c"]))
  })
}

test "whichever old version an editor writes, a reload names what changed, and loses no lane" (
  seed: u32,
) with scenarios {
  with_files(() => {
    var rng = random.new(seed), model = KeysModel(lanes_file.parse(small))
    var versions: List<Network> = [model.opened]
    program = open_text(small)
    for _ in 0..8 {
      press_on_both(program, edit model, lane_changes[rng.below(2)].first_items(rng.below(6)))
      if rng.chance(0.5) { press_on_both(program, edit model, [:save]) }
      wait(1s)
      versions.push(model.network())
      if rng.chance(0.3) { continue }

      old_version = versions[rng.below(versions.size)]
      write_file("my.lanes", untidy_file(old_version, seed))
      is_asked = model.now.regions.any(
        region => not model.saved.has(region) and not old_version.regions.has(region)
      )
      model.reload(old_version)
      expect rows_after(program, if is_asked { "rr" } else { "r" })[status_row]
        == model.reload_status()
    }

    expect_model_printed(program, model)
  })
}

test "the saved lanes that were replaced come first, then the unsaved ones, then those on the screen"
    with scenarios {
  with_files(() => {
    program = open_text(small)
    press(program, ">s", "Saved.")
    expect status_after_edit(program, small) == "Reloaded. Lanes changed: r1."
    expect printed_after(program, ">rr>>qq") == """
      # A reload replaced these saved lanes. Their sites may have changed since:
      r1: b a c
      # A reload replaced these unsaved lanes. Their sites may have changed since:
      r1: b a c
      # These lanes weren't saved. Copy each one's sites into its region's line:
      r1: b c a

      """
  })
}
