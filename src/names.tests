// The names that can always be read at 80 by 24 or larger, if each site's has up to 16 columns and
// each figure up to seven digits.
import random
import extra/tui
import ./panels { is_shortened }
import ./routing { Traffic }
import ./screens { Screen, down, escape, random_file, right }

// A size, and then a whole screen, within the limits that README.md's promises are for.
fn promised_size(edit rng: random.Rng) -> (Int, Int) {
  if rng.chance(0.5) { (80, 24) } else { (80 + rng.below(80), 24 + rng.below(20)) }
}

fn promised_screen(edit rng: random.Rng) -> Screen {
  region_name = if rng.chance(0.8) { 40 } else { 200 }
  Screen(
    random_file(edit rng, site_name: 16, region_name: region_name, digits: 7),
    promised_size(edit rng),
  )
}

fn expect_selected_region(edit screen: Screen) {
  name = copy screen.app.network().regions[screen.app.region].name
  if tui.display_width(name) <= 40 { expect screen.frame().text().contains(name) }
}

test "whatever the network and the keys, the selected site and region can be read" (seed: u32) {
  var rng = random.new(seed)
  var screen = promised_screen(edit rng)
  for _ in 0..16 {
    if rng.chance(0.2) { screen.session.resize(promised_size(edit rng)) }
    text = screen.press("")
    network = copy screen.app.network()
    site = network.sites[network.regions[screen.app.region].lane[screen.app.place]]
    expect text.lines().any(line => line.starts_with("│") and line.contains("[{site.name}]"))
    expect_selected_region(edit screen)

    screen.send_any(edit rng)
    screen.session.send_keys(escape)  // This leaves the rounds, if they were just opened.
  }
}

// A site's figures in this round, or why it's down.
fn site_state(rounds: [Traffic], at: Int, id: Int, limit: Int) -> Text {
  load = rounds[at].loads[id]
  rounds_up = rounds.count(each => each.is_up[id])
  if rounds[at].is_up[id] {
    "{load.with_commas()} {limit.with_commas()} {(limit - load).with_commas()}"
  } else if rounds_up == 0 {
    "lost"
  } else {
    "out, round {rounds_up}"
  }
}

test "in any round, each site's row is whole, and each region's says where it goes" (seed: u32) {
  var rng = random.new(seed)
  var screen = promised_screen(edit rng)
  network = copy screen.app.network()
  _ = screen.press("\t{down.repeat(rng.below(network.sites.size + 1))}\r")
  rounds = copy screen.app.selected_outage().rounds
  at = rng.below(rounds.size)
  round = rounds[at]
  _ = screen.press(right.repeat(at))

  for id, site in network.sites {
    state = site_state(rounds, at, id, site.limit)
    row = screen.selected_row(if id == 0 { "" } else { down }).replace("━", "").replace("·", "")
    expect row.words().list().join(" ") == "{site.name} {state}"
  }

  for index, region in network.regions {
    serving = region.lane.first_where(site => round.is_up[site])
    row = screen.selected_row(if index == 0 { "\t" } else { down })
    expect row.words().last()
      == if serving is some(id) { network.sites[id].name } else { "stranded" }
    expect_selected_region(edit screen)
  }
}

test "in the list of sites, a name is shortened only past 28 columns, and never beside a gauge" (
  seed: u32,
) {
  var rng = random.new(seed)
  longest = if rng.chance(0.5) { 28 } else { 120 }
  var screen = Screen(random_file(edit rng, longest, 40, 7), promised_size(edit rng))
  network = copy screen.app.network()
  _ = screen.press("\t{down.repeat(rng.below(network.sites.size + 1))}\r")
  rounds = copy screen.app.selected_outage().rounds
  at = rng.below(rounds.size)
  _ = screen.press(right.repeat(at))

  for id, site in network.sites {
    row = screen.selected_row(if id == 0 { "" } else { down })
    words = row.replace("━", "").replace("·", "").words().list()
    expect is_shortened(words[0], site.name)
    expect words[1..].join(" ") == site_state(rounds, at, id, site.limit)
    if words[0] == site.name { continue }
    expect not row.contains("━") and not row.contains("·")

    // Demands of seven digits can add up to a load of more, which is past README.md's limit.
    expect tui.display_width(site.name) > 28 or rounds[at].loads.any(load => load > 9_999_999)
  }
}
