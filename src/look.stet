// The styles and measurements that the screens share.
import extra/term_ui as ui
import extra/tui { Run, Style }
import ./network { Rate }
import ./outage { Failure }

pub const plain = Style {}
pub const muted = Style { dim: true }
pub const good = Style { color: :green }
pub const warning = Style { color: :yellow }
pub const bad = Style { color: :red }
pub const failed = Style { color: :red, strike: true }

// A longer name is cut short, to leave room for the numbers beside it.
const widest_name = 24

pub fn name_width(names: [Text]) -> Size {
  min(names.map(name => tui.display_width(name)).max() else 0, widest_name)
}

pub fn name_column(title: Str, names: [Text]) -> ui.TableColumn {
  ui.TableColumn { title, width: :fixed(max(title.size, name_width(names))) }
}

// A column that's just wide enough for these numbers.
pub fn number_column(title: Str, numbers: [Int]) -> ui.TableColumn {
  widest = numbers.map(number => number.with_commas().size).max() else 0
  ui.TableColumn { title, width: :fixed(max(title.size, widest)), align: :right }
}

pub fn show_number(number: Int, style: Style = plain) {
  ui.label(number.with_commas(), style: style, align: :right)
}

// The line of help at the bottom of a screen: each key, and what it does.
pub fn show_keys(keys: [(Str, Str)]) {
  var runs = List<Run>()
  for (key, action) in keys {
    runs.push(Run { text: key, style: Style { bold: true } })
    runs.push(Run { text: " {action}  ", style: muted })
  }

  ui.styled_text(runs)
}

// Pads or cuts a name to exactly this many columns.
pub fn fitted(name: Str, width: Size) -> Text {
  shown = tui.truncate(name, width)
  shown + " ".repeat(width - tui.display_width(shown))
}

pub fn failure_text(failure: Failure) -> Text {
  match failure {
    :lost => "lost"
    :withdrawn(round) => "out, round {round}"
  }
}

// How much of its limit a site is using. It's yellow from 90%, and red only above the limit.
pub fn gauge(load: Rate, limit: Rate, width: Size) -> List<Run> {
  style = if load > limit {
    bad
  } else if i128(load) * 10 >= i128(limit) * 9 {
    warning
  } else {
    good
  }

  filled = if load == 0 {
    0
  } else if load >= limit {
    width
  } else {
    Int(i128(load) * width / limit)
  }

  [Run { text: "━".repeat(filled), style }, Run { text: "·".repeat(width - filled), style: muted }]
}

test "a gauge is full only when nothing is spare" {
  expect gauge(5, 10, 4).map(run => copy run.text) == ["━━", "··"]
  expect gauge(999, 1000, 4)[0] == Run { text: "━━━", style: warning }
  expect gauge(10, 10, 4)[0] == Run { text: "━━━━", style: warning }
  expect gauge(11, each(0, 10), 4)[0] == Run { text: "━━━━", style: bad }
}

test "a gauge always has its width" (load: Rate, limit: Rate) {
  expect tui.row_width(gauge(load, limit, 7)) == 7
}
