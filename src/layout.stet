// Decides what gets the room when a screen has too little. This module draws nothing.

// What a table's column holds, in the order in which columns are given room. Text can be shortened,
// but figures are whole or left out.
pub type Content = figures | text

// `width` is what the column needs. If it `fills`, it also takes what the others leave.
pub data Column { title: Str, width: Size, holds: Content, fills: Bool = false }

// Each column is counted with a space after it, which the last one doesn't need.
spec fn room_taken(widths: [Size]) -> Int {
  widths.sum(width => if width > 0 { width + 1 } else { 0 })
}

// The width of each column in a table that's `room` wide. A column with no width is left out, and
// there's a space between each two of the others.
pub fn column_widths(columns: [Column], room: Size) -> List<Size> {
  claim result.size == columns.size
  claim room_taken(result) <= room + 1
  claim every at, column in columns {
    if column.holds is :figures { result[at] == column.width or result[at] == 0 }
  }

  var widths = List<Size>.filled(columns.size, 0), left = room + 1
  for content in Content.all {
    invariant left >= 0 and room_taken(widths) + left <= room + 1

    for at, column in columns {
      invariant left >= 0 and room_taken(widths) + left <= room + 1

      if column.holds != content { continue }
      widths[at] = column.width_within(max(left - 1, 0))
      if widths[at] > 0 { left -= widths[at] + 1 }
    }
  }

  if columns.find_where(column => column.fills and column.holds != :figures) is some(filler) {
    if widths[filler] > 0 { widths[filler] += left }
  }

  widths
}

fn Column.width_within(self, room: Size) -> Size {
  if @width <= room { @width } else if @holds is :figures { 0 } else { room }
}

test "figures are given room first, and are left out if they don't fit" {
  columns = [
    Column { title: "", width: 5, holds: :text, fills: true },
    Column { title: "", width: 7, holds: :figures },
  ]
  expect column_widths(columns, 20) == [12, 7]
  expect column_widths(columns, 11) == [3, 7]
  expect column_widths(columns, 8) == [0, 7]
  expect column_widths(columns, 6) == [6, 0]
  expect column_widths(columns, 0) == [0, 0]
}
