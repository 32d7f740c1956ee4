// What s does to the file, beside other operators and on a failing disk.
import file_details
import sim
import server/scenarios {
  DiskFault, becomes_true, main_host, power_loss, read_file, remove_file, set_disk_fault, wait,
  write_file,
}
import ./main { with_files }
import ./program {
  disk_faults, has_save_ended, late_fault, open, open_text, pair, press, rows_after, save_and_wait,
  save_with_fault, screen, status_row,
}
import ./screens { down, right, sample, small, up }

const north_reordered = pair.replace("north 8 a b", "north 8 b a")

// These are all the texts that reordering the pair's lanes can give.
const pair_versions: List<Text> =
  [pair, north_reordered].flat_map(text => [copy text, text.replace("south 5 b a", "south 5 a b")])

// A save makes fewer file operations than this.
const most_operations = 30

test "s saves the lanes, and can save again" with scenarios {
  with_files(() => {
    program = open("pair.lanes")
    press(program, ">", "* Changed.")
    expect read_file("pair.lanes") == pair
    press(program, "s", "Saved.")
    expect read_file("pair.lanes") == north_reordered and not screen(program).contains("*")

    press(program, "u", "* Changed.")
    press(program, "s", "Saved.")
    expect read_file("pair.lanes") == pair
  })
}

test "a makes every move that helps, s saves them, and one u takes them all back" with scenarios {
  with_files(() => {
    program = open_text(sample())
    press(program, "{right}>fa", "No single outage topples a site or strands a query")
    expect read_file("my.lanes") == sample()

    by_hand = sample().replace("sjc sea ord nrt", "sjc ord sea nrt")
    cured = by_hand
      .replace("fra ams lhr bom", "fra lhr ams bom")
      .replace("sin bom nrt sjc", "sin nrt bom sjc")
    for (keys, saved) in [("s", cured), ("us", by_hand), ("us", sample())] {
      program.type_text(keys)
      wait(1s)
      expect read_file("my.lanes") == saved
    }
  })
}

test "a comment may end in carriage returns and spaces, which a save keeps" with scenarios {
  with_files(() => {
    text = "site a 100\r\nsite b 100\r\nregion r1 60 a b # x\r \r\nregion r2 60 b a # y\r"
    program = open_text(text)
    press(program, "", "Of 2 outages, 2 would topple other sites and 2 would strand queries")
    press(program, ">s", "Saved.")
    expect read_file("my.lanes") == text.replace("r1 60 a b", "r1 60 b a")
  })
}

test "a save follows a symbolic link, and leaves another hard link with the old lanes"
    with scenarios {
  with_files(() => {
    write_file("my.lanes", small)
    main_host().edit_disk(disk => with Fs, Disk, FileInfo, FileControl = edit disk {
      file_details.make_symlink("my.lanes", "symbolic.lanes")
      file_details.make_hard_link("my.lanes", "hard.lanes")
    })

    expect rows_after(open("symbolic.lanes"), ">s")[status_row] == "Saved."
    expect read_file("my.lanes") == small.replace("a b c", "b a c")
    expect read_file("hard.lanes") == small
    main_host().edit_disk(disk => with Fs, Disk, FileInfo, FileControl = edit disk {
      expect file_details.link_target("symbolic.lanes") == "my.lanes".bytes
    })
  })
}

test "the sample can't be saved" with scenarios {
  with_files(() => press(open(""), ">s", "Not saved: this is the sample"))
}

test "a save doesn't overwrite an edit that was made meanwhile, or undo a removal" with scenarios {
  with_files(() => {
    program = open("pair.lanes")
    edited: Text? = each(pair + "site c 1\n", none)
    if edited is some(text) { write_file("pair.lanes", text) } else { remove_file("pair.lanes") }
    press(program, ">s", "Not saved: the file has been changed elsewhere")
    expect read_file("pair.lanes") == edited
  })
}

test "lanes that were refused here, and then saved elsewhere, aren't overwritten" with scenarios {
  with_files(() => {
    program = open("pair.lanes")
    write_file("pair.lanes", pair + "site c 1\n")
    press(program, ">s", "changed elsewhere")

    write_file("pair.lanes", north_reordered)
    press(program, "u{down}>", "* south")
    expect save_and_wait(program)
    expect screen(program).contains("changed elsewhere")
    expect read_file("pair.lanes") == north_reordered
  })
}

test "lanes that a full disk refused, and somebody else then saved, aren't overwritten"
    with scenarios {
  with_files(() => {
    program = open("pair.lanes")
    set_disk_fault(:full)
    press(program, ">s", "the disk is full")
    set_disk_fault(:ok)

    write_file("pair.lanes", north_reordered)
    press(program, "u{down}>", "* south")
    expect save_and_wait(program)
    expect read_file("pair.lanes") == north_reordered
    expect screen(program).contains("changed elsewhere")
  })
}

test "if two operators save at once, one is saved and the other is told" with scenarios {
  with_files(() => {
    first = open("pair.lanes")
    second = open("pair.lanes")
    press(first, ">", "* north")
    press(second, "{down}>", "* south")
    first.type_text("s")
    second.type_text("s")
    expect becomes_true(5s, () => has_save_ended(first) and has_save_ended(second))

    is_first_saved = screen(first).contains("Saved.")
    expect screen(if is_first_saved { second } else { first }).contains("changed elsewhere")
    expect read_file("pair.lanes")
      == if is_first_saved { north_reordered } else { pair.replace("south 5 b a", "south 5 a b") }
  })
}

test "wherever a save fails, the file is whole, and a later save works" with scenarios {
  with_files(() => {
    program = open("pair.lanes")
    press(program, ">", "* Changed.")
    set_disk_fault(:error_after(each(0..4)), optional: true)
    expect save_and_wait(program)
    set_disk_fault(:ok)
    saved = read_file("pair.lanes")
    expect saved == north_reordered or (saved == pair and screen(program).contains("Not saved"))

    press(program, "u", "[a]b")
    press(program, "s", "Saved.")
    expect read_file("pair.lanes") == pair
  })
}

test "q asks first if a failed save has left lanes in the file that were then undone"
    with scenarios {
  with_files(() => {
    program = open("pair.lanes")
    press(program, ">", "* Changed.")
    save_with_fault(program, late_fault)
    expect screen(program).contains("Not saved") and read_file("pair.lanes") == north_reordered
    expect screen(program).contains("so save again")

    press(program, "u", "* A failed save may have left other lanes in the file.")
    program.type_text("q")
    expect program.wait_for_exit(1s) is none
    expect screen(program).contains("q again to quit")
  })
}

test "whatever has failed before, a save replaces just the file that this run left" with scenarios {
  with_files(() => {
    program = open("pair.lanes")
    var ours = read_file("pair.lanes")
    edited_before = each(1, 2)

    // Each of the three saves has different lanes.
    for at, keys in [">", "{down}<", "{up}>"] {
      program.type_text(keys)
      if at == edited_before { write_file("pair.lanes", each(pair_versions)) }

      found = read_file("pair.lanes")
      fault: DiskFault = if at < 2 { each(disk_faults) } else { :ok }
      save_with_fault(program, fault)
      if found == ours {
        if fault is :ok { expect screen(program).contains("Saved.") }
        ours = read_file("pair.lanes")
      } else {
        expect read_file("pair.lanes") == found and screen(program).contains("Not saved")
      }
    }
  })
}

test "wherever a save is cut off, the file is whole, and the next run can save" with scenarios {
  with_files(() => {
    program = open("pair.lanes")
    press(program, ">", "* Changed.")
    operation = each(1..=most_operations)
    is_power_lost = each(false, true)
    (_, cut_off) = sim.pause_at_file_operation(
      operation,
      1m,
      () => _ = save_and_wait(program),
      _ => {
        if is_power_lost { power_loss() } else { program.signal(:kill) }
      },
    )

    if operation == 1 { expect cut_off is not none }
    if operation == most_operations { expect cut_off is none }
    expect read_file("pair.lanes") == pair or read_file("pair.lanes") == north_reordered

    // What was called saved survives a power loss.
    if cut_off is none {
      expect screen(program).contains("Saved.")
      power_loss()
      expect read_file("pair.lanes") == north_reordered
    }

    press(open("pair.lanes"), "{down}>s", "Saved.")
  })
}
