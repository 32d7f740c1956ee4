// A Session runs the view with no terminal.
import ./lanes_file

test "the screen lists each region with its demand and its lane" {
  var app = App(lanes_file.parse("site a 1\nsite b 1\nregion north 1200 b a"))
  var session = ui.Session.new((40, 10))
  frame = session.render((edit provider) => with ui.View = edit provider { show(edit app) })
  expect frame.text().lines().any(line => line.words().list().join(" ").contains("north 1,200 b a"))
}
