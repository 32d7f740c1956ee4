// A slow model of what's suggested, written from the owner's rules. It uses none of the program's
// code.
import random
import ./network { Network, Region, Site, SiteId }
import ./outage_model { model_outages }

pub data ModelMove {
  region: Int,
  from: Int,
  to: Int,
  after: Network,
  stranded: Int,
  toppled: Int,
  is_first_changed: Bool,
  better: List<Text>,
}

pub fn ModelMove.name(self) -> Text { @after.regions[@region].name }

pub fn ModelMove.lane(self) -> Text {
  @after.regions[@region].lane.map(site => copy @after.sites[site].name).join(" ")
}

fn model_move(plan: Network, region: Int, from: Int, to: Int) -> ModelMove? {
  var regions = copy plan.regions
  site = regions[region].lane.remove(from)
  regions[region].lane.insert(to, site)
  after = Network(plan.sites, regions)

  was = model_outages(plan)
  now = model_outages(after)
  var better = List<Text>()
  for at, outage in now {
    more_stranded = outage.stranded - was[at].stranded
    more = if more_stranded != 0 { more_stranded } else { outage.toppled() - was[at].toppled() }
    if more > 0 { return none }
    if more < 0 { better.push(outage.name) }
  }

  if better.is_empty() { return none }
  stranded = now.sum(outage => outage.stranded)
  toppled = now.sum(outage => outage.toppled())
  is_first_changed = regions[region].lane[0] != plan.regions[region].lane[0]
  ModelMove { region, from, to, after, stranded, toppled, is_first_changed, better }
}

// Each region's best move, best first.
pub fn model_list(plan: Network, may_change_first: Bool) -> List<ModelMove> {
  var moves = List<ModelMove>()
  for at, region in plan.regions {
    for from in 0..region.lane.size {
      for to in 0..region.lane.size { moves.push(model_move(plan, at, from, to) else continue) }
    }
  }

  moves.retain(move => may_change_first or not move.is_first_changed)

  // The sorts are stable, so the last counts for most.
  moves.sort_by(move => (move.to, move.from))
  moves.sort_by(move => move.name().char_list().map(char => Int(char)))
  moves.sort_by(move => max(move.from, move.to) - min(move.from, move.to))
  moves.sort_by(move => (move.stranded, move.toppled, Int(move.is_first_changed)))
  moves.filter(move => moves.first_where(other => other.region == move.region) == move)
}

// The best move, again and again, until none helps.
pub fn model_all(plan: Network, may_change_first: Bool) -> List<ModelMove> {
  moves = model_list(plan, may_change_first)
  best = moves.first() else return []
  [copy best] + model_all(best.after, may_change_first)
}

// UTF-16 would put the last two in the other order.
const region_names: List<Text> = ["B", "a", "r10", "r2", "z", "é", "\u{ff5e}", "🌍"]

// Its sites are near their limits and its figures are small, so moves often help, and often tie.
pub fn strained_network(edit rng: random.Rng) -> Network {
  ids = List<SiteId>.filled_by(3 + rng.below(3), id => id)
  regions = rng.sample(region_names, 2 + rng.below(5)).map(name => {
    lane = rng.sample(ids, 1 + max(rng.below(ids.size), rng.below(ids.size)))
    Region { name, demand: rng.below(5), lane }
  })

  Network(ids.map(id => Site { name: "s{id}", limit: 1 + rng.below(9) }), regions)
}
