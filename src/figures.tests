// A figure on the screen is never cut short, however small the screen is.
import random
import ./app { App }
import ./panels { figures_in }
import ./screens { Screen, down, europe, random_file, right }
import ./suggestion { Totals }
import ./tables

test "the main screen and the rounds show each figure whole or not at all" {
  whole = """
    0 1 2 4 200,000 -200,000 400,000 500,000 600,000 700,000 800,000 900,000 1,100,000 1,200,000
    1,300,000 1,700,000 2,100,000
    """
  var screen = Screen(europe.replace("-1", "-a").replace("-2", "-b"), each((50, 14), (30, 24)))
  for keys in ["", "\t{down}", "\r", right] {
    expect figures_in(screen.press(keys)).filter(figure => not whole.words().has(figure)) == []
  }
}

// Every number that the screen could truly show, including the counts of outages and rounds.
fn true_figures(app: App) -> List<Text> {
  network = app.network()
  var numbers = List.filled_by(network.sites.size + 2, count => i128(count))
  numbers.push(network.regions.sum(region => region.demand))
  for region in network.regions { numbers.push(region.demand) }
  for outage in app.survey.outages {
    numbers.extend([outage.spare(network.sites), outage.settled().stranded])
  }

  for round in app.selected_outage().rounds {
    numbers.extend([round.served(), round.stranded])
    for id, site in network.sites {
      numbers.extend([site.limit, round.loads[id], site.limit - round.loads[id]])
    }
  }

  if app.advisor is some(advice) {
    totals = [Totals(app.survey.value)] + advice.search.found.map(each => each.totals)
    for each in totals { numbers.extend([each.stranded, each.toppled]) }
  }

  numbers.map(number => tables.with_commas(number))
}

test "whatever the network, the size and the keys, every figure on the screen is whole" (
  seed: u32,
) {
  var rng = random.new(seed)
  digits = 1 + rng.below(17)
  var screen = Screen(random_file(edit rng, site_name: 30, region_name: 60, digits: digits))
  for step in 0..12 {
    screen.session.resize((1 + rng.below(if step % 2 == 0 { 30 } else { 130 }), 1 + rng.below(30)))
    shown = figures_in(screen.frame().text())
    whole = true_figures(screen.app)
    expect shown.filter(figure => not whole.has(figure)) == []
    if step == 5 { screen.session.send_keys("\r") } else { screen.send_any(edit rng) }
  }
}
