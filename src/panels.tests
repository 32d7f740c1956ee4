// Helpers that read panels and tables back from a frame, by where their cells are.
import extra/tui

// Each number in the text, together with any sign or ellipsis that touches it.
pub fn figures_in(text: Str) -> List<Text> {
  var marked = ""
  for char in text.chars {
    marked.push_char(if char.is_digit() or char is ',' | '-' | '…' { char } else { ' ' })
  }

  words = marked.words().filter(word => word.bytes.any(byte => byte.is_digit()))
  words.map(word => copy word.trim_suffix(","))
}

// Whether this is the whole text, or its start and an ellipsis.
pub fn is_shortened(shown: Str, whole: Str) -> Bool {
  shown == whole or (shown.strip_suffix("…") is some(start) and whole.starts_with(start))
}

// The second column of a wide character has no text.
pub data Cell { text: Text, is_selected: Bool }

pub data Row { cells: List<Cell> }

pub fn Row.text(self) -> Text {
  @cells.map(cell => copy cell.text).join("").replace("┃", " ")
}

pub fn Row.words(self) -> List<Text> { @text().words().map(word => copy word) }

// The word whose last character is just before this column.
pub fn Row.word_ending_at(self, end: Int) -> Text {
  Row { cells: @cells[..end] }.text().split(' ').last() else ""
}

fn rows_of(frame: tui.Frame) -> List<Row> {
  frame.runs().map(runs => {
    var cells = List<Cell>()
    for run in runs {
      is_selected = run.style.reverse or run.style.underline
      for char in run.text.chars {
        cells.push(Cell { text: "{char}", is_selected })
        if tui.display_width("{char}") == 2 { cells.push(Cell { text: "", is_selected }) }
      }
    }

    cells.grow_to(frame.columns, Cell { text: " ", is_selected: false })
    Row { cells }
  })
}

// The rows inside a panel's border. There are none if it's too small to show its title's first two
// letters.
pub fn panel_rows(frame: tui.Frame, title: Str) -> List<Row> {
  rows = rows_of(frame)
  for top, row in rows {
    for left, cell in row.cells {
      if cell.text != "╭" { continue }
      rest = Row { cells: row.cells[left..] }
      if not rest.text().starts_with("╭ {title[..2]}") { continue }
      right = left + (rest.cells.find_where(each => each.text == "╮") else continue)
      height = rows[top + 1..].find_where(each => each.cells[left].text != "│") else continue
      return rows[top + 1..top + 1 + height].map(each => Row { cells: each.cells[left + 1..right] })
    }
  }

  []
}

// A table's headings, and the rows that are in view, each with its position in the whole table.
pub data Table { headings: Row, rows: List<(Int, Row)> }

// The rows are counted from the highlighted one, which is taken to be `selected`.
pub fn read_table(frame: tui.Frame, title: Str, selected: Int, size: Int) -> Table? {
  inside = panel_rows(frame, title)
  if inside.size < 2 { return none }
  highlighted = try inside[1..].find_where(row => row.cells.any(cell => cell.is_selected))
  var rows = List<(Int, Row)>()
  for offset, row in inside[1..] {
    at = selected - highlighted + offset
    if at < size { rows.push((at, row)) } else { expect row.words().is_empty() }
  }

  Table { headings: inside[0], rows }
}

// Expects each figure to be flush right under its heading, if that column is shown, and the row to
// have no others. Returns how many were shown.
pub fn Table.expect_figures(self, row: Row, figures: [(Str, Int)]) -> Int {
  var shown = List<Text>()
  for (heading, figure) in figures {
    (before, some(_)) = @headings.text().cut_text(heading) else continue
    expect row.word_ending_at(tui.display_width(before) + heading.size) == figure.with_commas()
    shown.push(figure.with_commas())
  }

  expect figures_in(row.text()) == shown
  shown.size
}
