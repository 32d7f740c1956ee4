import ./lanes_file

const three_lanes = "site a 5\nsite b 5\nsite c 5\nregion x 3 a b c\nregion y 3 b\nregion z 2 c a"

type Row = Int where 0 <= it < 3
type Step = select(Row) | cursor(Direction) | move(Direction) | undo

fn App.lanes(self) -> List<List<Size>> { @network().regions.map(region => copy region.lane) }

test "a site moves one place at a time, and stops at each end of its lane" {
  var app = App(lanes_file.parse(three_lanes))
  app.move_site(:earlier)
  expect app.lanes()[0] == [0, 1, 2] and app.moves.is_empty()
  app.move_site(:later)
  expect app.lanes()[0] == [1, 0, 2] and app.place == 1
  app.move_site(:later)
  app.move_site(:later)
  expect app.lanes()[0] == [1, 2, 0] and app.place == 2
}

test "undo goes back to the lane that it changes" {
  var app = App(lanes_file.parse(three_lanes))
  app.move_site(:later)
  app.select_region(1)
  app.undo()
  expect app.lanes()[0] == [0, 1, 2] and (app.region, app.place) == (0, 0)
}

test "whatever is done, each lane keeps its sites, and undo restores the start" (
  steps: List<Step>,
) {
  start = lanes_file.parse(three_lanes)
  var app = App(start)
  for step in steps {
    match step {
      :select(row) => app.select_region(row)
      :cursor(direction) => app.move_cursor(direction)
      :move(direction) => app.move_site(direction)
      :undo => app.undo()
    }

    expect app.lanes().map(lane => lane.sorted()) == [[0, 1, 2], [1], [0, 2]]
    expect app.place < app.lanes()[app.region].size
  }

  for _ in steps { app.undo() }
  expect app.survey.value == Survey(start)
}
