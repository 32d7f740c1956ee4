// The main screen, and what each key does. These functions run again after every key, so they
// change the state only inside a handler.
import extra/term_ui as ui
import extra/tui { Run, Style }
import ./app { App, NotSaved }
import ./layout { Column }
import ./look
import ./network { Network, Region }
import ./rounds_view
import ./routing { serving_site }
import ./spare_view

pub fn show(edit app: App, write: fn(Network) fails NotSaved) {
  headline(app)
  ui.with_size((columns, rows) => {
    ui.row(() => {
      app.select_region(lanes_table(app, columns - columns / 2))
      app.select_outage(outages_table(app, columns / 2))
    })

    spare_view.show(app.survey.value, app.selected_outage(), columns, max_rows: rows / 2)
    if app.round is some(at) { rounds_view.show(edit app, at, columns) }
  })

  status_line(app)
  look.show_keys([
    ("↑↓", "select"),
    ("tab", "panel"),
    ("←→", "site"),
    ("<>", "move"),
    ("u", "undo"),
    ("enter", "rounds"),
    ("s", "save"),
    ("q", "quit"),
  ])
  handle_keys(edit app, write)
}

// These work whichever panel has the focus, so a lane can be reordered while watching one outage.
fn handle_keys(edit app: App, write: fn(Network) fails NotSaved) {
  if ui.is_pressed(:left) { app.move_cursor(:earlier) }
  if ui.is_pressed(:right) { app.move_cursor(:later) }
  if ui.is_pressed(:char('<')) or ui.is_pressed(:left, mods: :shift) { app.move_site(:earlier) }
  if ui.is_pressed(:char('>')) or ui.is_pressed(:right, mods: :shift) { app.move_site(:later) }
  if ui.is_pressed(:char('u')) { app.undo() }
  if ui.is_pressed(:enter) { app.open_rounds() }
  if ui.is_pressed(:char('s')) { app.save(write) }
  if ui.is_pressed(:char('q')) and app.ask_to_quit() { ui.quit() }
}

fn headline(app: App) {
  style = if app.survey.is_safe() { look.good } else { look.warning }
  ui.with_size(height: :fixed(1), (width, _) => {
    ui.label(look.whole_words(" {app.survey.verdict()}", width), style: Style {
      ..style,
      bold: true,
    })
  })
}

fn status_line(app: App) {
  match app.notice {
    some(:saved) => ui.label("Saved.", style: look.good)
    some(:not_saved(reason)) => ui.text("Not saved: {reason}", style: look.bad)
    some(:confirm_quit) =>
      ui.text("Some lanes aren't saved. Press s to save, or q again to quit.", style: look.warning)
    none => show_changes(app)
  }
}

// Says what the changes so far have done, with the bad news first in case the line is cut short.
fn show_changes(app: App) {
  if not app.has_changes() { return ui.label("") }

  worse = app.survey.worse_than(app.baseline.value)
  better = app.baseline.worse_than(app.survey.value)
  var runs: List<Run> = [Run { text: "* Changed." }]
  if not worse.is_empty() {
    runs.push(Run { text: " Worse: {worse.join(", ")}.", style: look.bad })
  }

  if not better.is_empty() {
    runs.push(Run { text: " Better: {better.join(", ")}.", style: look.good })
  }

  if worse.is_empty() and better.is_empty() {
    runs.push(Run { text: " Each outage topples and strands as much as before." })
  }

  ui.styled_text(runs, wraps: false)
}

fn lanes_table(app: App, panel_width: Size) -> Size {
  regions = app.network().regions
  columns = [
    Column { title: "", width: 1, holds: :text },
    look.name_column("Region", regions.map(region => copy region.name)),
    look.number_column("Demand", regions.map(region => Int(region.demand))),
    Column { title: " Lane", width: 1, holds: :text, fills: true },
  ]

  look.show_table("Lanes", panel_width, columns, regions.size, app.region, (row, column, width) => {
    region = regions[row]
    match column {
      0 => ui.label(if app.is_changed(row) { "*" } else { "" })
      1 => ui.label(region.name)
      2 => look.show_number(region.demand)
      else => show_lane(app, region, if row == app.region { app.place } else { none }, width)
    }
  })
}

// Shows a lane with brackets around the site at `cursor`. If that's too far along to be seen, an
// ellipsis stands for the first few sites.
fn show_lane(app: App, region: Region, cursor: Size?, width: Size) {
  is_up = app.selected_outage().settled().is_up
  serving = serving_site(region.lane, is_up)
  names = app.network().site_names(region.lane)
  first = first_shown(names, cursor else 0, width)
  var runs: List<Run> = [Run { text: if first > 0 { "…" } else { "" } }]
  for place in first..names.size {
    site = region.lane[place]
    gap = if cursor == place { "[" } else if cursor == place - 1 { "" } else { " " }
    runs.push(Run { text: gap })
    runs.push(Run { text: names[place], style: site_style(is_up[site], serving == site) })
    if cursor == place { runs.push(Run { text: "]" }) }
  }

  ui.styled_text(runs, wraps: false)
}

// The earliest place from which the lane fits in `width` as far as the cursor.
fn first_shown(names: [Text], cursor: Size, width: Size) -> Size {
  var needed = "…]…".char_count()
  for place, name in reverse names[..cursor + 1] {
    needed += 1 + tui.display_width(name)
    if needed > width { return min(place + 1, cursor) }
  }

  0
}

// A lane's sites are shown as the selected outage leaves them.
fn site_style(is_up: Bool, is_serving: Bool) -> Style {
  if not is_up {
    look.failed
  } else if is_serving {
    Style { ..look.good, bold: true }
  } else {
    look.plain
  }
}

fn outages_table(app: App, panel_width: Size) -> Size {
  outages = app.survey.outages
  spare = outages.map(outage => outage.spare(app.network().sites))
  stranded = outages.map(outage => Int(outage.settled().stranded))
  columns = [
    Column { title: "Chain of failure", width: 1, holds: :text, fills: true },
    look.number_column("Stranded", stranded),
    look.number_column("Spare", spare),
  ]

  look.show_table("Outages", panel_width, columns, outages.size, app.outage, (row, column, _) => {
    outage = outages[row]
    style = if stranded[row] > 0 {
      look.bad
    } else if outage.toppled_count() > 0 {
      look.warning
    } else {
      look.plain
    }

    match column {
      0 => ui.label(app.survey.chain_text(outage), style: style)
      1 => look.show_number(stranded[row], style)
      else => look.show_number(spare[row], style)
    }
  })
}
