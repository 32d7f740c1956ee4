// The styles and measurements that the screens share.
import extra/term_ui as ui
import extra/tui { Run, Style }
import ./layout { Area, Column, Split }
import ./network { Network, Rate }
import ./outage { Failure }

pub const plain = Style {}
pub const bold = Style { bold: true }
pub const muted = Style { dim: true }
pub const good = Style { color: :green }
pub const warning = Style { color: :yellow }
pub const bad = Style { color: :red }
pub const failed = Style { color: :red, strike: true }

// A dialog takes this many columns for its border and padding.
pub const dialog_margin = 4

// The columns that the longest name takes.
pub fn site_name_width(network: Network) -> Size {
  network.sites.map(site => tui.display_width(site.name)).max() else 0
}

// A site's name can count on this many columns. Past that, it may be cut short for what's beside
// it.
pub const site_name_cap = 24

pub fn capped_site_name_width(network: Network) -> Size {
  min(site_name_width(network), site_name_cap)
}

pub fn region_name_width(network: Network) -> Size {
  network.regions.map(region => tui.display_width(region.name)).max() else 0
}

pub fn region_column(name_width: Size) -> Column {
  Column { title: "Region", width: max("Region".size, name_width), holds: :text }
}

// A column that's just wide enough for these numbers.
pub fn number_column(title: Str, numbers: [Int]) -> Column {
  extremes = [numbers.min() else 0, numbers.max() else 0]
  widest = extremes.map(number => number.with_commas().size).max() else 0
  Column { title, width: max(title.size, widest), holds: :figures }
}

// A table's panel takes this many columns for its border and scrollbar, and this many rows for its
// border and headings.
const table_margin = 3

pub fn table_width(columns: [Column]) -> Size { layout.needed_width(columns) + table_margin }

pub fn table_height(row_count: Size) -> Size { row_count + table_margin }

pub fn widths_in(area: Area, columns: [Column]) -> List<Size> {
  layout.column_widths(columns, max(area.width - table_margin, 0))
}

pub fn show_split(split: Split, panels: fn()) {
  if split.is_stacked { ui.column(() => panels()) } else { ui.row(() => panels()) }
}

// A panel that holds a table, whose columns never overflow it. `cell` is given a row, a position in
// `columns` and that column's width. Returns the selected row.
pub fn show_table(
  title: Str,
  area: Area,
  columns: [Column],
  row_count: Size,
  selected: Size,
  cell: fn(Size, Size, Size),
) -> Size {
  widths = widths_in(area, columns)
  shown = List<Size>.filled_by(columns.size, at => at).filter(at => widths[at] > 0)
  headings = shown.map(at => ui.TableColumn {
    title: columns[at].title,
    width: :fixed(widths[at]),
    align: if columns[at].holds is :figures { :right } else { :left },
  })

  var chosen = selected
  ui.panel(title, width: :fixed(area.width), height: :fixed(area.height), () => {
    chosen = ui.table_list(title, headings, row_count, selected, (row, at) => {
      cell(row, shown[at], widths[shown[at]])
    })
  })

  chosen
}

// An Int has this method, but an i128 doesn't.
pub fn with_commas(number: i128) -> Text {
  if Int.of(number) is some(small) { return small.with_commas() }
  "{with_commas(number / 1000)},{Int(number % 1000).abs().zero_pad(3)}"
}

expect with_commas(i128(10.pow(18)) * 20 + 7) == "20,000,000,000,000,000,007"

pub fn show_number(number: i128, style: Style = plain) {
  ui.label(with_commas(number), style: style, align: :right)
}

// The line of help at the bottom of a screen: each key, and what it does.
pub fn show_keys(keys: [(Str, Str)], gap: Str = "  ") {
  var runs = List<Run>()
  for (key, action) in keys {
    runs.push(Run { text: key, style: bold })
    runs.push(Run { text: " {action}{gap}", style: muted })
  }

  ui.styled_text(runs)
}

// Pads or cuts a name to exactly this many columns.
pub fn fitted(name: Str, width: Size) -> Text {
  shown = tui.truncate(name, width)
  shown + " ".repeat(width - tui.display_width(shown))
}

// Shortens a text by whole words, so that no number in it is cut.
pub fn whole_words(text: Str, width: Size) -> Text {
  if tui.display_width(text) <= width { return text }
  var kept = ""
  for word in text.split(' ') {
    if tui.display_width("{kept}{word} …") > width { break }
    kept.add("{word} ")
  }

  kept + "…"
}

test whole_words {
  "out, round 12", 13 => "out, round 12"
  "out, round 12", 12 => "out, round …"
  "out, round 12", 11 => "out, …"
  "out, round 12", 5  => "…"
}

// Fills each row with as many phrases as fit. Unlike the widgets, this never breaks a name at a
// hyphen.
pub fn wrapped(phrases: [Text], width: Size) -> List<Text> {
  var rows = List<Text>()
  for phrase in phrases {
    if rows.last() is some(last) and tui.display_width("{last} {phrase}") <= width {
      rows[rows.size - 1].add(" {phrase}")
    } else {
      rows.push(tui.truncate(phrase, width))
    }
  }

  rows
}

// Wraps as many of the items as fit, and says how many more there are.
pub fn listed(items: [Text], area: Area) -> List<Text> {
  for shown in reverse 0..=min(items.size, area.width * area.height) {
    var phrases = copy items[..shown]
    if shown < items.size {
      phrases.push("and {(items.size - shown).with_commas()} more")
    }

    rows = wrapped(phrases, area.width)
    if rows.size <= area.height { return rows }
  }

  []
}

test "a list says how many items didn't fit" {
  items: List<Text> = ["ams-1", "ams-2", "fra-1", "fra-2"]
  expect listed(items, Area { width: 23, height: 1 }) == ["ams-1 ams-2 fra-1 fra-2"]
  expect listed(items, Area { width: 22, height: 2 }) == ["ams-1 ams-2 fra-1", "fra-2"]
  expect listed(items, Area { width: 22, height: 1 }) == ["ams-1 ams-2 and 2 more"]
  expect listed(items, Area { width: 15, height: 1 }) == ["and 4 more"]
}

pub fn failure_text(failure: Failure) -> Text {
  match failure {
    :lost => "lost"
    :withdrawn(round) => "out, round {round}"
  }
}

// How much of its limit a site is using. It's yellow from 90%, and red only above the limit.
pub fn gauge(load: Rate, limit: Rate, width: Size) -> List<Run> {
  style = if load > limit {
    bad
  } else if i128(load) * 10 >= i128(limit) * 9 {
    warning
  } else {
    good
  }

  filled = if load == 0 {
    0
  } else if load >= limit {
    width
  } else {
    Int(i128(load) * width / limit)
  }

  [Run { text: "━".repeat(filled), style }, Run { text: "·".repeat(width - filled), style: muted }]
}

test "a gauge is full only when nothing is spare" {
  expect gauge(5, 10, 4).map(run => copy run.text) == ["━━", "··"]
  expect gauge(999, 1000, 4)[0] == Run { text: "━━━", style: warning }
  expect gauge(10, 10, 4)[0] == Run { text: "━━━━", style: warning }
  expect gauge(11, each(0, 10), 4)[0] == Run { text: "━━━━", style: bad }
}

test "a gauge always has its width" (load: Rate, limit: Rate) {
  expect tui.row_width(gauge(load, limit, 7)) == 7
}
