// The styles and measurements that the screens share.
import extra/term_ui as ui
import extra/tui { Style }

pub const plain = Style {}
pub const good = Style { color: :green }
pub const warning = Style { color: :yellow }
pub const bad = Style { color: :red }
pub const failed = Style { color: :red, strike: true }

// A longer name is cut short, to leave room for the numbers beside it.
const widest_name = 24

pub fn name_width(names: [Text]) -> Size {
  min(names.map(name => tui.display_width(name)).max() else 0, widest_name)
}

pub fn name_column(title: Str, names: [Text]) -> ui.TableColumn {
  ui.TableColumn { title, width: :fixed(max(title.size, name_width(names))) }
}

// A column that's just wide enough for these numbers.
pub fn number_column(title: Str, numbers: [Int]) -> ui.TableColumn {
  widest = numbers.map(number => number.with_commas().size).max() else 0
  ui.TableColumn { title, width: :fixed(max(title.size, widest)), align: :right }
}

pub fn show_number(number: Int, style: Style = plain) {
  ui.label(number.with_commas(), style: style, align: :right)
}
