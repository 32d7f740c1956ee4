// The screen that lists each region's best suggestion.
import extra/term_ui as ui
import extra/tui
import ./advisor { Advisor, nothing_helps }
import ./app { App }
import ./fit
import ./keyboard
import ./layout { Area, Column }
import ./look
import ./search { Search }
import ./suggestion { Suggestion, Totals, changes_first_choice }
import ./survey { Survey }
import ./tables
import ./widgets

// A search that ends within its first turn never shows, so keys that were typed ahead of it count.
// After that, the screen and the keys are attended to between turns.
const first_turn = 1s
const later_turn = 100ms

pub fn open(edit app: App) {
  app.open_suggestions()
  search_one_turn(edit app, first_turn)
}

fn search_one_turn(edit app: App, turn: Duration) {
  deadline = Clock.monotonic() + turn
  while app.is_searching() and Clock.monotonic() < deadline { app.search_further() }
}

pub fn show(edit app: App, advice: Advisor, screen_columns: Size) {
  width: Size = max(screen_columns - look.dialog_margin, 0)
  if advice.has_moves_ready() { return show_moves_ready(app, advice, width) }
  ui.dialog("suggestions", "Suggestions", width: :fill, height: :fill, () => {
    show_heading(app, width)
    if not advice.is_done() {
      show_progress(advice, width)
      widgets.show_keys([("esc", "back"), ("ctrl-c", "quit")])
      if ui.every("search", 1ms) { search_one_turn(edit app, later_turn) }
    } else {
      if advice.has_found_nothing() {
        ui.text("\n{nothing_helps}", style: look.bold)
        ui.spacer()
      } else {
        ui.with_size((_, height) => show_list(edit app, advice.search, Area { width, height }))
      }

      widgets.show_keys([
        ("↑↓", "select"),
        ("enter", "make this move"),
        ("a", "make all"),
        ("c", "first choices"),
        ("esc", "back"),
      ])
    }

    handle_keys(edit app)
  })
}

fn handle_keys(edit app: App) {
  // A key that's held during a long search mustn't pile up turns ahead of a Ctrl-C.
  turn = if app.is_searching() { 0s } else { first_turn }
  if ui.is_pressed(:enter) { app.make_selected_move() }
  if ui.is_pressed(:char('a')) {
    app.plan_all_moves()
    search_one_turn(edit app, turn)
  }

  if ui.is_pressed(:char('c')) {
    app.switch_first_choices()
    search_one_turn(edit app, turn)
  }

  if keyboard.is_escape_pressed() { app.close_suggestions() }
}

// This is shown until next_key.stet makes a's moves or drops them. The key that decides is also
// meant for the main screen, which a dialog would keep it from, so this only looks like one.
fn show_moves_ready(app: App, advice: Advisor, width: Size) {
  ui.overlay(:center, width: :fill, height: :fill, () => {
    ui.panel("Suggestions", width: :fill, height: :fill, padding: (1, 0), () => {
      show_heading(app, width)
      ui.label("")
      moves = advice.planned.size.with_noun("move", "moves")
      ui.label(fit.whole_words("Making {moves}", width), style: look.bold)
    })
  })
}

fn show_progress(advice: Advisor, width: Size) {
  done = advice.search.regions_done().with_commas()
  regions = advice.search.survey.network.regions.size.with_noun("region", "regions")
  ui.label("")
  ui.label(fit.whole_words("Searching: {done} of {regions} tried", width), style: look.bold)
  if advice.is_planning_all {
    moves = advice.planned.size.with_noun("move", "moves")
    ui.label(fit.whole_words("{moves} so far. No lane changes until all are found.", width))
  }

  ui.spacer()
}

fn show_heading(app: App, width: Size) {
  now = Totals(app.survey.value)
  harm = "{tables.with_commas(now.stranded)} stranded and {now.toppled.with_commas()} toppled"
  ui.label(fit.whole_words("Now: {harm}, added over all the outages", width))
  ui.text(
    "Changes of first choice are {app.first_choices.name}",
    style: if app.first_choices is :allowed { look.warning } else { look.plain },
  )
}

// However much there is to say about the selected move, the table keeps this many rows.
const fewest_rows = 5

fn show_list(edit app: App, search: Search, area: Area) {
  room = Area {
    ..area,
    height: max(area.height - tables.table_height(fewest_rows), area.height / 2),
  }

  lines = details(search.survey.value, search.found[app.suggestion], room)
  rest = Area { ..area, height: area.height - lines.size }
  app.select_suggestion(moves_table(search.found, app.suggestion, rest))
  for line in lines { ui.label(line) }
}

const label_width = "Before: ".size

// In less than this, a place or a count could be cut short.
const narrowest_details = 26

// Which site moves, its lane before and after, and the outages that get better.
fn details(survey: Survey, chosen: Suggestion, room: Area) -> List<Text> {
  if room.width < narrowest_details { return [] }
  move = chosen.move
  before = survey.network.site_names(survey.network.regions[move.region].lane)
  after = survey.network.site_names(chosen.region.lane)
  var better = survey.outage_names(chosen.better)
  for at in 1..better.size { better[at - 1].add(",") }

  phrases: List<Text> = [
    "{chosen.region.name}:",
    "{before[move.from]} moves",
    "from place {move.from + 1}",
    "to place {move.to + 1}",
  ]
  var lines = fit.wrapped(phrases, room.width)
  lane_room = Area { ..room, height: max((room.height - lines.size - 1) / 2, 1) }
  lines += labeled("Before:", before, lane_room) + labeled("After:", after, lane_room)
  lines += labeled("Better:", better, Area { ..room, height: max(room.height - lines.size, 1) })
  lines.first_items(room.height)
}

fn labeled(label: Str, items: [Text], room: Area) -> List<Text> {
  rows = fit.listed(items, Area { ..room, width: room.width - label_width })
  List.filled_by(
    rows.size,
    at => fit.to_width(if at == 0 { label } else { "" }, label_width) + rows[at],
  )
}

const first_choice_mark = "first choice"

fn moves_table(found: [Suggestion], selected: Size, area: Area) -> Size {
  name_width = found.map(each => tui.display_width(each.region.name)).max() else 0
  has_marks = found.any(each => changes_first_choice(each.move))
  columns = [
    tables.region_column(name_width),
    tables.range_column("Stranded", 0, found.map(each => each.totals.stranded).max() else 0),
    tables.number_column("Toppled", found.map(each => each.totals.toppled)),
    Column {
      title: "Changes",
      width: if has_marks { first_choice_mark.size } else { 0 },
      holds: :vital_text,
    },
  ]

  tables.show_table(
    "After each region's best move",
    area,
    columns,
    found.size,
    selected,
    (row, column, _) => {
      each = found[row]
      match column {
        0 => ui.label(each.region.name)
        1 => tables.show_number(each.totals.stranded)
        2 => tables.show_number(each.totals.toppled)
        else => ui.label(
          if changes_first_choice(each.move) { first_choice_mark } else { "" },
          style: look.warning,
        )
      }
    },
  )
}
