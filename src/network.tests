import ./lanes_file

const two_lanes = "site a 1\nsite b 1\nsite c 1\nsite d 1\nregion x 1 b a\nregion y 1 a b c d"

test "a site moves to any place, the rest keep their order, and the reverse puts it back" {
  start = lanes_file.parse(two_lanes)
  move = Move { region: 1, from: each(0..4), to: each(0..4) }
  var regions = copy start.regions
  site = regions[1].lane.remove(move.from)
  regions[1].lane.insert(move.to, site)
  expect start.after(move) == Network(start.sites, regions)
  expect start.after(move).after(move.reversed()) == start
}
