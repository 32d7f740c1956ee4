// The unsaved lanes that are printed when the program ends.
import random
import server/scenarios { CommandResult, read_file, run_command, wait, write_file }
import ./keys_model { Key, KeysModel }
import ./lanes_file
import ./main { with_files }
import ./network { Network, Region, Site }
import ./program {
  disk_faults, expect_model_printed, lane_changes, open, open_text, pair, press, press_on_both,
  printed_after, printout, save_with_fault, screen,
}
import ./screens { ctrl_c, down, left, right, sample, up }
import ./untidy_files { random_network, untidy_file }

// Every limit and demand in a random network is below this.
const update = 1000

fn with_new_figures(was: Network) -> Network {
  Network(
    was.sites.map(site => Site { ..site, limit: site.limit + update }),
    was.regions.map(region => Region { ..region, demand: region.demand + update }),
  )
}

// Moves a site in each lane that has two, and then ends the program with the keys, or by SIGTERM.
fn printed_after_moves(opened: Network, layout: u32, ending: Text?) -> Text {
  program = open_text(untidy_file(opened, layout))
  program.type_text("{left}>{down}".repeat(opened.regions.size))
  wait(1s)
  printed_after(program, ending)
}

test "unsaved lanes are printed, however the program is stopped" with scenarios {
  with_files(() => {
    program = open("pair.lanes")
    press(program, ">", "* Changed.")
    expect printed_after(program, each("qq", ctrl_c, none)) == printout(unsaved: ["north: b a"])
    expect read_file("pair.lanes") == pair
  })
}

test "unsaved lanes are printed in the file's order, and are refused if they're pasted whole"
    with scenarios {
  with_files(() => {
    program = open("")
    press(program, down.repeat(9) + right.repeat(3) + "<<", "* germany")
    press(program, up.repeat(9) + ">", "* us-west")
    printed = printed_after(program, ctrl_c)
    expect printed == printout(unsaved: ["us-west: sjc ord sea nrt", "germany: fra iad ams lhr"])

    write_file("pasted.lanes", sample() + printed)
    line_number = sample().count("\n") + 2
    stderr = "lanes: line {line_number}: expected site or region, but found us-west:\n"
    expect run_command("pasted.lanes") == CommandResult { exit_code: 2, stderr }
  })
}

test "after a demand is raised elsewhere, my lane is printed without the old demand"
    with scenarios {
  with_files(() => {
    program = open_text(sample())
    press(program, "{right}>", "* us-west")
    raised = sample().replace("46000", "80000")
    write_file("my.lanes", raised)
    press(program, "s", "Not saved: the file has been changed elsewhere")
    expect printed_after(program, "qq") == printout(unsaved: ["us-west: sjc ord sea nrt"])
    expect read_file("my.lanes") == raised
  })
}

test "nothing that's printed at the end can put an old demand or limit back" (seed: u32)
    with scenarios {
  with_files(() => {
    var rng = random.new(seed)
    opened = random_network(edit rng)
    updated = with_new_figures(opened)
    endings: List<Text?> = ["qq", ctrl_c, none]
    ending = endings[rng.below(endings.size)]
    printed = printed_after_moves(opened, seed, ending)
    expect printed.is_empty() == opened.regions.all(region => region.lane.size == 1)

    // Each printed line is pasted over each line of the updated file, and after the last.
    lines = "{untidy_file(updated, seed)}\n".split('\n').map(line => copy line)
    for pasted in printed.lines() {
      for at in 0..lines.size {
        text = (lines[..at] + [copy pasted] + lines[at + 1..]).join("\n")
        read = lanes_file.parse(text) catch _ { continue }
        expect read.sites.all(site => site.limit >= update)
        expect read.regions.all(region => region.demand >= update)
      }
    }

    // Nor could a figure be copied out by hand, since other figures give the same output.
    expect printed_after_moves(updated, seed, ending) == printed
  })
}

test "on any file, the saved lanes end up in it, and the others are printed" (seed: u32)
    with scenarios {
  with_files(() => {
    var rng = random.new(seed)
    opened = random_network(edit rng)
    program = open_text(untidy_file(opened, seed))
    var model = KeysModel(opened)
    press_on_both(program, edit model, List.filled_by(16, _ => Key.all[rng.below(Key.all.size)]))
    expect_model_printed(program, model)
    expect read_file("my.lanes") == untidy_file(model.saved_network(), seed)
  })
}

test "whatever saves fail, a lane counts as unsaved just if the file may not have it"
    with scenarios {
  with_files(() => {
    program = open("pair.lanes")
    var model = KeysModel(lanes_file.parse(pair))
    var held = List<Text>.filled(1, pair)  // what the file has held, from the last good save on
    for _ in 0..2 {
      press_on_both(program, edit model, each(lane_changes))
      save_with_fault(program, each(disk_faults))
      if screen(program).contains("Saved.") { held.clear() }
      held.push(read_file("pair.lanes") else panic("the file is there"))
    }

    press_on_both(program, edit model, List.filled(each(0..=2), Key.undo))
    unsaved = model.now.regions.filter(
      region => held.any(text => not text.contains(model.file_line(region)))
    )
    wait(1s)
    for region in model.now.regions {
      expect screen(program).contains("* {region.name}") == unsaved.has(region)
    }

    if not unsaved.is_empty() {
      program.type_text("q")
      expect program.wait_for_exit(1s) is none
    }

    expect printed_after(program, "q")
      == printout(unsaved: unsaved.map(region => model.printed_line(region)))
  })
}
