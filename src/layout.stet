// Decides what gets the room when a screen has too little. This module draws nothing.

pub data Area { width: Size, height: Size }

// Where two panels go. The first is on the left, or on top if they're stacked.
pub data Split { first: Area, second: Area, is_stacked: Bool }

pub fn Area.side_by_side(self, first_width: Size) -> Split {
  Split {
    first: Area { ..self, width: first_width },
    second: Area { ..self, width: @width - first_width },
    is_stacked: false,
  }
}

// If the panels can't both have the rows that they want, neither takes any of the other's half.
pub fn Area.stacked(self, first_wants: Size, second_wants: Size) -> Split {
  first_height = min(first_wants, max(@height / 2, @height - second_wants))
  Split {
    first: Area { ..self, height: first_height },
    second: Area { ..self, height: @height - first_height },
    is_stacked: true,
  }
}

// What a table's column holds, in the order in which columns are given room. Text can be shortened,
// but figures are whole or left out.
pub type Content = vital_text | figures | text

// `width` is what the column needs. If it `fills`, it also takes what the others leave.
pub data Column { title: Str, width: Size, holds: Content, fills: Bool = false }

// Each column is counted with a space after it, which the last one doesn't need.
spec fn room_taken(widths: [Size]) -> Int {
  widths.sum(width => if width > 0 { width + 1 } else { 0 })
}

// The width of each column in a table that's `room` wide. A column with no width is left out, and
// there's a space between each two of the others.
pub fn column_widths(columns: [Column], room: Size) -> List<Size> {
  claim result.size == columns.size
  claim room_taken(result) <= room + 1
  claim every at, column in columns {
    if column.holds is :figures { result[at] == column.width or result[at] == 0 }
  }

  var widths = List<Size>.filled(columns.size, 0), left = room + 1
  for content in Content.all {
    invariant left >= 0 and room_taken(widths) + left <= room + 1

    for at, column in columns {
      if column.holds != content { continue }
      widths[at] = column.width_within(max(left - 1, 0))
      if widths[at] > 0 { left -= widths[at] + 1 }
    }
  }

  if columns.find_where(column => column.fills and column.holds != :figures) is some(filler) {
    if widths[filler] > 0 { widths[filler] += left }
  }

  widths
}

// The narrowest table in which each of these columns has all that it needs.
pub fn needed_width(columns: [Column]) -> Int { columns.sum(column => column.width + 1) - 1 }

fn Column.width_within(self, room: Size) -> Size {
  if @width <= room { @width } else if @holds is :figures { 0 } else { room }
}

test "figures are given room before other text, and are left out if they don't fit" {
  columns = [
    Column { title: "", width: 5, holds: :text, fills: true },
    Column { title: "", width: 7, holds: :figures },
  ]
  expect column_widths(columns, 20) == [12, 7]
  expect column_widths(columns, 11) == [3, 7]
  expect column_widths(columns, 8) == [0, 7]
  expect column_widths(columns, 6) == [6, 0]
  expect column_widths(columns, 0) == [0, 0]
}

test "vital text is given room before figures" {
  columns = [
    Column { title: "", width: 7, holds: :figures },
    Column { title: "", width: 5, holds: :vital_text },
  ]
  expect column_widths(columns, 13) == [7, 5]
  expect column_widths(columns, 12) == [0, 5]
}

test "stacked panels each get half of the rows, unless one wants fewer" {
  area = Area { width: 80, height: 20 }
  expect area.stacked(30, 30).first.height == 10
  expect area.stacked(30, 4).first.height == 16
  expect area.stacked(4, 30).second.height == 16
}
