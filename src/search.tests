import random
import ./lanes_file
import ./suggestion { Totals, changes_first_choice }
import ./suggestion_model { ModelMove, model_list, strained_network }

fn found_in(plan: Network, first_choices: FirstChoices) -> List<Suggestion> {
  var search = Search(Frozen.of(Survey(plan)), first_choices)
  while not search.is_done() { search.step() }
  search.found
}

test "on any network, the search finds what a slow model does" (seed: u32, rule: FirstChoices) {
  var rng = random.new(seed)
  plan = strained_network(edit rng)
  now = Survey(plan)
  found = found_in(plan, rule).map(each => ModelMove {
    region: each.move.region,
    from: each.move.from,
    to: each.move.to,
    after: plan.after(each.move),
    stranded: Int(each.totals.stranded),
    toppled: each.totals.toppled,
    is_first_changed: changes_first_choice(each.move),
    better: each.better.map(at => now.name_of(now.outages[at])),
  })

  expect found == model_list(plan, rule is :allowed)
}

test "shuffling the regions changes no suggestion" (seed: u32, rule: FirstChoices) {
  var rng = random.new(seed)
  plan = strained_network(edit rng)
  var shuffled = copy plan.regions
  rng.shuffle(edit shuffled)
  lists = [plan, Network(plan.sites, shuffled)].map(listed => {
    found_in(listed, rule).map(each => (each.rank(), copy each.region, copy each.better))
  })

  expect lists[0] == lists[1]
}

test "a move that lowers the totals isn't suggested if it makes one outage worse" {
  sites = "site a 100\nsite b 150\nsite c 100\nsite d 100\n"
  plan = lanes_file.parse(sites + "region r1 80 b a c\nregion r2 80 c d a\nregion r3 60 a d")
  tempting = Survey(plan.after(Move { region: 2, from: 1, to: 0 }))
  expect Totals(Survey(plan)) == Totals { stranded: 220, toppled: 3 }
  expect Totals(tempting) == Totals { stranded: 140, toppled: 2 }
  expect found_in(plan, each(FirstChoices.all)).is_empty()
}

test "the totals can be larger than any one outage's" {
  huge = Int.max_value() - 2
  plan = lanes_file.parse(
    "site a 9\nsite b 1\nsite c 9\nsite d 0\n" + "region small 2 a b c\nregion huge {huge} d"
  )
  expect found_in(plan, :forbidden).map(each => each.totals)
    == [Totals { stranded: i128(huge) * 5, toppled: 4 }]
}
