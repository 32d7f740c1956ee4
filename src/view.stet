// The main screen, and what each key does. These functions run again after every key, so they
// change the state only inside a handler.
import extra/term_ui as ui
import extra/tui { Run, Style }
import ./app { App }
import ./fit
import ./layout { Area, Column }
import ./look
import ./network { Region }
import ./next_key
import ./rounds_view
import ./routing { serving_site }
import ./spare_view
import ./suggestions_view
import ./tables
import ./widgets

pub type FileAction = save | reload

pub fn show(edit app: App, use_file: fn(edit App, FileAction)) {
  next_key.watch(edit app, (edit watched) => show_screens(edit watched, use_file))
}

fn show_screens(edit app: App, use_file: fn(edit App, FileAction)) {
  headline(app)
  ui.with_size((columns, rows) => {
    ui.with_size((width, height) => lanes_and_outages(edit app, Area { width, height }))
    spare_view.show(app.survey.value, app.outage, columns, max_rows: rows / 2)
    if app.round is some(at) { rounds_view.show(edit app, at, columns) }
    if app.advisor is some(advice) { suggestions_view.show(edit app, advice, columns) }
  })

  status_line(app)

  // With wider gaps or longer labels, these wouldn't fit on one row of 80 columns.
  widgets.show_keys(
    [
      ("↑↓←→", "pick"),
      ("tab", "panel"),
      ("<>", "move"),
      ("u", "undo"),
      ("f", "suggest"),
      ("enter", "rounds"),
      ("s", "save"),
      ("r", "reload"),
      ("q", "quit"),
    ],
    gap: " ",
  )
  handle_keys(edit app, use_file)
}

// These work whichever panel has the focus, so a lane can be reordered while watching one outage.
fn handle_keys(edit app: App, use_file: fn(edit App, FileAction)) {
  if ui.is_pressed(:left) { app.move_cursor(:earlier) }
  if ui.is_pressed(:right) { app.move_cursor(:later) }
  if ui.is_pressed(:char('<')) or ui.is_pressed(:left, mods: :shift) { app.move_site(:earlier) }
  if ui.is_pressed(:char('>')) or ui.is_pressed(:right, mods: :shift) { app.move_site(:later) }
  if ui.is_pressed(:char('u')) { app.undo() }
  if ui.is_pressed(:char('f')) { suggestions_view.open(edit app) }
  if ui.is_pressed(:enter) { app.open_rounds() }
  if ui.is_pressed(:char('s')) { use_file(edit app, :save) }
  if ui.is_pressed(:char('r')) { use_file(edit app, :reload) }
  if ui.is_pressed(:char('q')) and app.ask_to_quit() { ui.quit() }
}

fn headline(app: App) {
  style = if app.survey.is_safe() { look.good } else { look.warning }
  ui.with_size(height: :fixed(1), (width, _) => {
    ui.label(fit.whole_words(" {app.survey.verdict()}", width), style: Style {
      ..style,
      bold: true,
    })
  })
}

fn status_line(app: App) {
  match app.notice {
    some(:saved) => ui.label("Saved.", style: look.good)
    some(:not_saved(reason)) => ui.text("Not saved: {reason}", style: look.bad)
    // These two don't wrap, since a second row would be taken from the panels.
    some(:reloaded(changed)) => ui.with_size(height: :fixed(1), (width, _) => {
      style = if changed.is_empty() { look.good } else { look.warning }
      ui.label(reloaded_text(changed.value, width), style: style)
    })
    some(:not_reloaded(reason)) => ui.with_size(height: :fixed(1), (width, _) => {
      ui.label(fit.whole_words("Not reloaded: {reason}", width), style: look.bad)
    })
    some(:confirm_reload) => ui.text(
      "Some lanes aren't saved. Press r again to reload, and print them when you quit.",
      style: look.warning,
    )
    some(:confirm_quit) =>
      ui.text("Some lanes aren't saved. Press s to save, or q again to quit.", style: look.warning)
    none => show_changes(app)
  }
}

// Names as many of the regions as fit whole, and says how many more there are.
fn reloaded_text(changed: [Text], width: Size) -> Text {
  if changed.is_empty() { return "Reloaded." }
  phrases = fit.abridged(changed, width, tried => tui.display_width(lanes_changed(tried)) <= width)
  fit.whole_words(lanes_changed(phrases), width)
}

// A count with no name before it needs no "and".
fn lanes_changed(phrases: [Text]) -> Text {
  "Reloaded. Lanes changed: {phrases.join(", ").trim_prefix("and ")}."
}

// Says what the changes so far have done, with the bad news first in case the line is cut short.
fn show_changes(app: App) {
  if not app.has_changes() { return ui.label("") }
  if app.network() == app.ledger.baseline.network {
    warning = "* A failed save may have left other lanes in the file. Press s to save these."
    return ui.label(warning, style: look.warning)
  }

  effect = app.effect_of_changes()
  worse = app.survey.outage_names(effect.worse)
  better = app.survey.outage_names(effect.better)
  var runs: List<Run> = [Run { text: "* Changed." }]
  if not worse.is_empty() {
    runs.push(Run { text: " Worse: {worse.join(", ")}.", style: look.bad })
  }

  if not better.is_empty() {
    runs.push(Run { text: " Better: {better.join(", ")}.", style: look.good })
  }

  if worse.is_empty() and better.is_empty() {
    runs.push(Run { text: " Each outage topples and strands as much as before." })
  }

  ui.styled_text(runs, wraps: false)
}

// On a narrower screen, two tables side by side have too little room for their columns.
const narrowest_side_by_side = 60

// The two tables go side by side, unless that would shorten a region's name and there's room to
// stack them. If a name is still shortened, the selected region gets a line of its own.
fn lanes_and_outages(edit app: App, area: Area) {
  widest_name = look.region_name_width(app.network())
  lanes_height = tables.table_height(app.network().regions.size)
  outages_height = tables.table_height(app.survey.outages.size)
  height_to_stack = if area.width < narrowest_side_by_side {
    2 * tables.table_height(1)
  } else {
    lanes_height + outages_height
  }

  left_width = area.width / 2
  is_stacked = area.height > height_to_stack
    and shortens_name(app, widest_name, Area { ..area, width: left_width })
  lanes_width = if is_stacked { area.width } else { left_width }

  var room = area
  if room.height > 0 and shortens_name(app, widest_name, Area { ..area, width: lanes_width }) {
    show_selected_region(app, area.width)
    room.height -= 1
  }

  split = if is_stacked {
    room.stacked(lanes_height, outages_height)
  } else {
    room.side_by_side(left_width)
  }

  tables.show_split(split, () => {
    app.select_region(lanes_table(app, widest_name, split.first))
    app.select_outage(outages_table(app, split.second))
  })
}

fn show_selected_region(app: App, width: Size) {
  region = app.network().regions[app.region]
  name = Run { text: " {tui.truncate(region.name, width / 2)} ", style: look.bold }
  lane = lane_runs(app, region, app.place, max(width - tui.display_width(name.text), 0))
  ui.styled_text([name] + lane, wraps: false)
}

// A lane needs room for any one site at its cursor. The names get no more than a third of the
// panel, so that a single long one doesn't crowd out every lane.
fn lanes_columns(app: App, widest_name: Size, area: Area) -> List<Column> {
  network = app.network()
  lane_width = look.capped_site_name_width(network) + "…[]…".char_count()
  [
    Column { title: "", width: 1, holds: :vital_text },
    tables.region_column(min(widest_name, area.width / 3)),
    tables.number_column("Demand", network.regions.map(region => Int(region.demand))),
    Column { title: " Lane", width: lane_width, holds: :vital_text, fills: true },
  ]
}

fn shortens_name(app: App, widest_name: Size, area: Area) -> Bool {
  tables.widths_in(area, lanes_columns(app, widest_name, area))[1] < widest_name
}

fn lanes_table(app: App, widest_name: Size, area: Area) -> Size {
  regions = app.network().regions
  columns = lanes_columns(app, widest_name, area)
  tables.show_table("Lanes", area, columns, regions.size, app.region, (row, column, width) => {
    region = regions[row]
    match column {
      0 => ui.label(if app.is_changed(row) { "*" } else { "" })
      1 => ui.label(region.name)
      2 => tables.show_number(region.demand)
      else => {
        cursor: Size? = if row == app.region { app.place } else { none }
        ui.styled_text(lane_runs(app, region, cursor, width), wraps: false)
      }
    }
  })
}

// A lane, with brackets around the site at `cursor`. If that's too far along to be seen, an
// ellipsis stands for the first few sites.
fn lane_runs(app: App, region: Region, cursor: Size?, width: Size) -> List<Run> {
  is_up = app.selected_outage().settled().is_up
  serving = serving_site(region.lane, is_up)
  names = app.network().site_names(region.lane)
  first = first_shown(names, cursor else 0, width)
  var runs: List<Run> = [Run { text: if first > 0 { "…" } else { "" } }]
  for place in first..names.size {
    site = region.lane[place]
    gap = if cursor == place { "[" } else if cursor == place - 1 { "" } else { " " }
    runs.push(Run { text: gap })
    runs.push(Run { text: names[place], style: site_style(is_up[site], serving == site) })
    if cursor == place { runs.push(Run { text: "]" }) }
  }

  runs
}

// The earliest place from which the lane fits in `width` as far as the cursor.
fn first_shown(names: [Text], cursor: Size, width: Size) -> Size {
  var needed = "…]…".char_count()
  for place, name in reverse names[..cursor + 1] {
    needed += 1 + tui.display_width(name)
    if needed > width { return min(place + 1, cursor) }
  }

  0
}

// A lane's sites are shown as the selected outage leaves them.
fn site_style(is_up: Bool, is_serving: Bool) -> Style {
  if not is_up {
    look.failed
  } else if is_serving {
    Style { ..look.good, bold: true }
  } else {
    look.plain
  }
}

fn outages_table(app: App, area: Area) -> Size {
  outages = app.survey.outages
  spare = List.filled_by(outages.size, at => app.survey.spare(at))
  stranded = outages.map(outage => Int(outage.settled().stranded))
  columns = [
    Column { title: "Chain of failure", width: 1, holds: :text, fills: true },
    tables.number_column("Stranded", stranded),
    tables.number_column("Spare", spare),
  ]

  tables.show_table("Outages", area, columns, outages.size, app.outage, (row, column, _) => {
    outage = outages[row]
    style = if stranded[row] > 0 {
      look.bad
    } else if outage.toppled_count() > 0 {
      look.warning
    } else {
      look.plain
    }

    match column {
      0 => ui.label(app.survey.chain_text(outage), style: style)
      1 => tables.show_number(stranded[row], style)
      else => tables.show_number(spare[row], style)
    }
  })
}
