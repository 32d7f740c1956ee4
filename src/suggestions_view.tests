import ./panels { panel_rows }
import ./screens { Screen, down, sample }

const escape = "\x1b"
const table_title = "After each region's best move"

// Types the keys, and returns the list's rows.
fn rows_after(edit screen: Screen, keys: Str) -> List<Text> {
  screen.session.send_keys(keys)
  rows = panel_rows(screen.frame(), table_title)[1..].map(row => row.words().join(" "))
  rows.filter(row => not row.is_empty())
}

const sample_rows: List<Text> = [
  "east-eu 54,000 4",
  "germany 54,000 4",
  "se-asia 147,000 5",
  "gulf 147,000 6",
  "us-west 391,000 11",
]

fn with_regions_reversed(text: Str) -> Text {
  lines = text.lines()
  regions = lines.filter(line => line.starts_with("region"))
  (lines.filter(line => not regions.has(line)) + regions.reversed()).join("\n")
}

test "f lists each region's best move, whatever their order, and Esc changes nothing" {
  var screen = Screen(each(sample(), with_regions_reversed(sample())))
  before = screen.press("")
  expect screen.press("f").contains("Now: 391,000 stranded and 12 toppled")
  expect rows_after(edit screen, "") == sample_rows
  expect screen.selected_row("").contains("east-eu")
  expect screen.selected_row(down).contains("germany")
  expect screen.press(escape) == before
  _ = screen.press("q")
  expect screen.session.has_quit() and screen.app.unsaved_lines().is_empty()
}

test "c allows changes of first choice, which are marked, until it's pressed again" {
  rows: List<Text> = [
    "east-eu 0 2 first choice",
    "germany 54,000 4",
    "france 54,000 4 first choice",
    "nordics 54,000 4 first choice",
    "gulf 123,000 5 first choice",
    "se-asia 147,000 5",
    "us-west 391,000 11",
    "canada 391,000 11 first choice",
  ]
  var screen = Screen(sample())
  expect screen.press("f").contains("Changes of first choice are forbidden")
  expect screen.press("c").contains("Changes of first choice are allowed")
  expect rows_after(edit screen, "") == rows
  _ = screen.press(escape)
  expect rows_after(edit screen, "f") == rows
  expect rows_after(edit screen, "{down.repeat(7)}c") == sample_rows
  expect screen.selected_row("").contains("east-eu")
}

const stuck = """
  site a 100
  site b 150
  site c 100
  site d 100
  region r1 80 b a c
  region r2 80 c d a
  region r3 60 a d
  """

test "an empty list says that no single move helps, and Enter and a do nothing" {
  var screen = Screen(stuck)
  text = screen.press(each("f", "fc"))
  expect text.contains("No single move helps") and text.contains("220 stranded and 3 toppled")
  expect screen.press(each("\r", "a", "a\r")) == text and not screen.app.has_changes()
}

test "the main screen's keys do nothing in the list" {
  var screen = Screen(sample())
  _ = screen.press(">f")
  before = copy screen.app
  _ = screen.press(each(">", "<", "u", "s", "qq"))
  expect screen.app.survey == before.survey and screen.app.baseline == before.baseline
  expect not screen.session.has_quit()
}

test "at 80 by 24, all the main screen's keys are shown" {
  var screen = Screen(sample())
  expect screen.press("").lines().last()
    == "↑↓ select tab panel ←→ site <> move u undo f suggest enter rounds s save q quit"
}
