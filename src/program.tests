// Helpers that drive the real main on a simulated machine, with a terminal emulator for its screen.
import extra/tui
import server/scenarios {
  DiskFault, HostProcess, becomes_true, set_disk_fault, start_command, wait, write_file,
}
import ./keys_model { Key, KeysModel }
import ./screens { ctrl_c, squeezed_rows }

pub const pair = """
  site a 20  # the larger one
  site b 10
  region north 8 a b
  region south 5 b a

  """

pub fn screen(program: HostProcess) -> Text {
  var pane = tui.Pane.new(80, 24, 0)
  _ = pane.push(program.terminal_output().bytes)
  pane.frame(0).text()
}

pub fn open(arguments: Str) -> HostProcess {
  program = start_command(arguments, has_terminal: true)
  expect becomes_true(1s, () => screen(program).contains("Outages"))
  program
}

// Writes the text to my.lanes, and opens that.
pub fn open_text(text: Str) -> HostProcess {
  write_file("my.lanes", text)
  open("my.lanes")
}

// Types the keys, and waits for the screen to show the text.
pub fn press(program: HostProcess, keys: Str, expected: Str) {
  program.type_text(keys)
  expect becomes_true(1s, () => screen(program).contains(expected))
}

pub fn press_on_both(program: HostProcess, edit model: KeysModel, keys: [Key]) {
  for key in keys {
    program.type_text(key.typed)
    model.press(key)
  }
}

// These change the first lane and the second, in a file with two, wherever the cursor is.
pub const lane_changes: List<List<Key>> = [[:up, :left, :later], [:down, :left, :later]]

// Types the keys, and returns the screen's rows once it has settled.
pub fn rows_after(program: HostProcess, keys: Str) -> List<Text> {
  program.type_text(keys)
  wait(1s)
  squeezed_rows(screen(program))
}

pub const status_row = 22

pub fn with_status(take rows: List<Text>, status: Str) -> List<Text> {
  rows[status_row] = status
  rows
}

// Whether the screen says how a save went, well or badly.
pub fn has_save_ended(program: HostProcess) -> Bool {
  screen(program).lower_ascii().contains("saved")
}

// Presses s, and returns false if the save never ends.
pub fn save_and_wait(program: HostProcess) -> Bool {
  program.type_text("s")
  becomes_true(5s, () => has_save_ended(program))
}

// This comes after the new file has taken the old one's place.
pub const late_fault = DiskFault.error_after(1)

pub const disk_faults: List<DiskFault> = [:ok, :full, :error, late_fault]

pub fn save_with_fault(program: HostProcess, fault: DiskFault) {
  set_disk_fault(fault, optional: true)
  program.type_text("s")
  wait(5s)
  set_disk_fault(:ok)
}

pub const reload_question =
  "Some lanes aren't saved. Press r again to reload, and print them when you quit."

// Writes my.lanes as an editor would, presses r once, and returns the status line.
pub fn status_after_edit(program: HostProcess, text: Str) -> Text {
  write_file("my.lanes", text)
  rows_after(program, "r")[status_row]
}

// Ends the program with these keys, or by SIGTERM if there are none, and checks its exit code.
// Returns all that was printed once the terminal had been put back.
pub fn printed_after(program: HostProcess, keys: Text?) -> Text {
  if keys is some(typed) {
    program.type_text(typed)
    expect program.wait_for_exit(1s) == if typed == ctrl_c { 130 } else { 0 }
  } else {
    program.signal(:term)
    expect program.wait_for_exit(10s) == 143
  }

  output = program.terminal_output()
  (output.cut_last_text("\x1b[?1049l").1 else panic("it left the full screen")).replace("\r", "")
}

// What should be printed at the end, for these lanes.
pub fn printout(
  replaced_saved: [Text] = [],
  replaced_unsaved: [Text] = [],
  unsaved: [Text] = [],
) -> Text {
  var text = ""
  for (heading, lines) in [
    ("# A reload replaced these saved lanes. Their sites may have changed since:", replaced_saved),
    (
      "# A reload replaced these unsaved lanes. Their sites may have changed since:",
      replaced_unsaved,
    ),
    ("# These lanes weren't saved. Copy each one's sites into its region's line:", unsaved),
  ] {
    if not lines.is_empty() { text.add("{heading}\n{lines.join("\n")}\n") }
  }

  text
}

// Quits, answering q's question if the model has unsaved lanes, and compares what's printed.
pub fn expect_model_printed(program: HostProcess, model: KeysModel) {
  unsaved = model.unsaved_lines()
  expect printed_after(program, if unsaved.is_empty() { "q" } else { "qq" })
    == printout(model.replaced_saved, model.replaced_unsaved, unsaved)
}
