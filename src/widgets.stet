// The small things that several screens draw: the line of keys, and a site's state.
import extra/term_ui as ui
import extra/tui { Run }
import ./look
import ./network { Rate }
import ./outage { Failure }

// The line of help at the bottom of a screen: each key, and what it does.
pub fn show_keys(keys: [(Str, Str)], gap: Str = "  ") {
  var runs = List<Run>()
  for (key, action) in keys {
    runs.push(Run { text: key, style: look.bold })
    runs.push(Run { text: " {action}{gap}", style: look.muted })
  }

  ui.styled_text(runs)
}

// Why a site is down, which is shown in place of its gauge.
pub fn failure_text(failure: Failure) -> Text {
  match failure {
    :lost => "lost"
    :withdrawn(round) => "out, round {round}"
  }
}

// How much of its limit a site is using. It's yellow from 90%, and red only above the limit.
pub fn gauge(load: Rate, limit: Rate, width: Size) -> List<Run> {
  style = if load > limit {
    look.bad
  } else if i128(load) * 10 >= i128(limit) * 9 {
    look.warning
  } else {
    look.good
  }

  filled = if load == 0 {
    0
  } else if load >= limit {
    width
  } else {
    Int(i128(load) * width / limit)
  }

  [
    Run { text: "━".repeat(filled), style },
    Run { text: "·".repeat(width - filled), style: look.muted },
  ]
}

test "a gauge is full only when nothing is spare" {
  expect gauge(5, 10, 4).map(run => copy run.text) == ["━━", "··"]
  expect gauge(999, 1000, 4)[0] == Run { text: "━━━", style: look.warning }
  expect gauge(10, 10, 4)[0] == Run { text: "━━━━", style: look.warning }
  expect gauge(11, each(0, 10), 4)[0] == Run { text: "━━━━", style: look.bad }
}

test "a gauge always has its width" (load: Rate, limit: Rate) {
  expect tui.row_width(gauge(load, limit, 7)) == 7
}
