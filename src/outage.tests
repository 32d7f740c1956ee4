import random
import ./lanes_file
import ./outage_model { model_outage }

const chain_of_three = """
  site a 10
  site b 10
  site c 15
  site d 50
  region one 8 a b c d
  region two 8 b c d
  region three 5 c
  """

test "one loss topples other sites in turn" {
  plan = lanes_file.parse(chain_of_three)
  outage = simulate_loss(plan, 0)
  expect outage.rounds.map(round => round.loads) == [[0, 16, 5, 0], [0, 0, 21, 0], [0, 0, 0, 16]]
  expect outage.chain() == [[1], [2]] and outage.toppled_count() == 2
  expect outage.settled().stranded == 5 and outage.spare(plan.sites) == 34
}

test "a site at exactly its limit stays up, and one query more topples it" {
  lanes = "region one 4 a b\nregion two 6 b\nsite a 9\n"
  expect simulate_loss(lanes_file.parse(lanes + "site b 10"), 0).toppled_count() == 0
  expect simulate_loss(lanes_file.parse(lanes + "site b 9"), 0).chain() == [[1]]
}

test "sites that are overloaded in the same round withdraw together" {
  plan = lanes_file.parse("site a 9\nsite b 1\nsite c 1\nregion one 2 a b c\nregion two 2 a c b")
  expect simulate_loss(plan, 0).chain() == [[1, 2]]
}

test "a site that's overloaded already withdraws with no outage at all" {
  plan = lanes_file.parse("site a 1\nsite b 5\nregion one 2 a b")
  expect simulate_loss(plan, none).chain() == [[0]]
}

test "losing the only site strands everything" {
  plan = lanes_file.parse("site a 5\nregion one 2 a")
  outage = simulate_loss(plan, 0)
  expect outage.chain().is_empty() and outage.settled().stranded == 2
  expect outage.spare(plan.sites) == 0
}

// The numbers are small, so that loads often land just on or just past a limit.
fn tight_network(edit rng: random.Rng) -> Network {
  sites = List.filled_by(1 + rng.below(6), id => Site { name: "s{id}", limit: rng.below(14) })
  regions = List.filled_by(1 + rng.below(8), id => {
    var lane = List<SiteId>.filled_by(sites.size, site => site)
    rng.shuffle(edit lane)
    lane.truncate(1 + rng.below(sites.size))
    Region { name: "r{id}", demand: rng.below(6), lane }
  })

  Network(sites, regions)
}

test "every outage of a random network agrees with a slow model" (seed: u32) {
  var rng = random.new(seed)
  plan = tight_network(edit rng)
  for site in 0..=plan.sites.size {
    lost: SiteId? = if site < plan.sites.size { site } else { none }
    outage = simulate_loss(plan, lost)
    model = model_outage(plan, lost)
    expect outage.chain() == model.chain and outage.toppled_count() == model.toppled()
    expect outage.settled().stranded == model.stranded and outage.spare(plan.sites) == model.spare
  }
}

test "shuffling the regions changes no round" (seed: u32) {
  var rng = random.new(seed)
  plan = tight_network(edit rng)
  var shuffled = copy plan.regions
  rng.shuffle(edit shuffled)
  lost = rng.below(plan.sites.size)
  expect simulate_loss(Network(plan.sites, shuffled), lost) == simulate_loss(plan, lost)
}
