// Draws the screens' tables, with the widths that layout.stet chooses.
import extra/term_ui as ui
import extra/tui { Style }
import ./layout { Area, Column, Split }
import ./look

pub fn region_column(name_width: Size) -> Column {
  Column { title: "Region", width: max("Region".size, name_width), holds: :text }
}

// A column that's just wide enough for these numbers.
pub fn number_column(title: Str, numbers: [Int]) -> Column {
  range_column(title, numbers.min() else 0, numbers.max() else 0)
}

// The same, for numbers that may not fit in an Int.
pub fn range_column(title: Str, lowest: i128, highest: i128) -> Column {
  widest = max(with_commas(lowest).size, with_commas(highest).size)
  Column { title, width: max(title.size, widest), holds: :figures }
}

// A table's panel takes this many columns for its border and scrollbar, and this many rows for its
// border and headings.
const table_margin = 3

pub fn table_width(columns: [Column]) -> Size { layout.needed_width(columns) + table_margin }

pub fn table_height(row_count: Size) -> Size { row_count + table_margin }

pub fn widths_in(area: Area, columns: [Column]) -> List<Size> {
  layout.column_widths(columns, max(area.width - table_margin, 0))
}

pub fn show_split(split: Split, panels: fn()) {
  if split.is_stacked { ui.column(() => panels()) } else { ui.row(() => panels()) }
}

// A panel that holds a table, whose columns never overflow it. `cell` is given a row, a position in
// `columns` and that column's width. Returns the selected row.
pub fn show_table(
  title: Str,
  area: Area,
  columns: [Column],
  row_count: Size,
  selected: Size,
  cell: fn(Size, Size, Size),
) -> Size {
  widths = widths_in(area, columns)
  shown = List<Size>.filled_by(columns.size, at => at).filter(at => widths[at] > 0)
  headings = shown.map(at => ui.TableColumn {
    title: columns[at].title,
    width: :fixed(widths[at]),
    align: if columns[at].holds is :figures { :right } else { :left },
  })

  var chosen = selected
  ui.panel(title, width: :fixed(area.width), height: :fixed(area.height), () => {
    chosen = ui.table_list(title, headings, row_count, selected, (row, at) => {
      cell(row, shown[at], widths[shown[at]])
    })
  })

  chosen
}

// An Int has this method, but an i128 doesn't.
pub fn with_commas(number: i128) -> Text {
  if Int.of(number) is some(small) { return small.with_commas() }
  "{with_commas(number / 1000)},{Int(number % 1000).abs().zero_pad(3)}"
}

expect with_commas(i128(10.pow(18)) * 20 + 7) == "20,000,000,000,000,000,007"

pub fn show_number(number: i128, style: Style = look.plain) {
  ui.label(with_commas(number), style: style, align: :right)
}
