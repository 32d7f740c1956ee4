// What follows the loss of one site: overloaded sites withdraw, round by round, until none is left
// above its limit.
part proofs/lane_order

import ./network { Network, Region, Site, SiteId }
import ./routing { Traffic, adds_up, follows_lanes, route, survives }

// `lost` is none for the case in which no site has failed. In the last round, nothing withdraws.
pub data Outage { lost: SiteId?, rounds: List<Traffic> } where rounds.size > 0

spec fn is_within_limit(round: Traffic, sites: [Site], site: Int) -> Bool {
  0 <= site < sites.size and site < round.loads.size and round.loads[site] <= sites[site].limit
}

spec fn is_settled(round: Traffic, sites: [Site]) -> Bool {
  every site in 0..sites.size { is_within_limit(round, sites, site) }
}

spec fn starts_without(is_up: [Bool], lost: SiteId?) -> Bool {
  every site, is_site_up in is_up { is_site_up == (lost != site) }
}

// A site is up in the next round just if it's up in this one, and within its limit.
spec fn withdraws_together(round: Traffic, next_up: [Bool], sites: [Site]) -> Bool {
  every site in 0..sites.size {
    survives(next_up, site) == (survives(round.is_up, site) and is_within_limit(round, sites, site))
  }
}

// All that the specification says about an outage.
pub spec fn follows_rules(outage: Outage, sites: [Site], regions: [Region]) -> Bool {
  rounds = outage.rounds
  (every round in rounds {
    round.is_up.size == sites.size and follows_lanes(round, regions)
  })
    and starts_without(rounds[0].is_up, outage.lost)
    and (every at in 1..rounds.size { withdraws_together(rounds[at - 1], rounds[at].is_up, sites) })
    and (every at, round in rounds { is_settled(round, sites) == (at == rounds.size - 1) })
}

// Returns which sites are up after this round. Every site is judged by the same loads, so that no
// withdrawal within a round can affect another.
fn survivors(round: Traffic, sites: [Site]) -> List<Bool> {
  List.filled_by(sites.size, site => round.is_up[site] and round.loads[site] <= sites[site].limit)
}

pub fn simulate_loss(network: Network, lost: SiteId?) -> Outage {
  claim terminates
  claim result.lost == lost and follows_rules(result, network.sites, network.regions)
  claim every round in result.rounds { adds_up(round, network.regions) }

  sites = network.sites
  var rounds = List<Traffic>(), is_up = List.filled_by(sites.size, site => lost != site)
  loop {
    // Each round but the last loses a site, and none comes back.
    decreases is_up.count(each => each)
    invariant starts_without(if rounds.is_empty() { is_up } else { rounds[0].is_up }, lost)

    // Each round so far has led to the next, and the latest has led to `is_up`.
    invariant every at in 1..rounds.size {
      withdraws_together(rounds[at - 1], rounds[at].is_up, sites)
    }

    invariant if rounds.last() is some(last) { withdraws_together(last, is_up, sites) }
    invariant every round in rounds { not is_settled(round, sites) }

    round = route(network, is_up)
    next_up = survivors(round, sites)
    rounds.push(round)
    if next_up == is_up { return Outage { lost, rounds } }
    is_up = next_up
  }
}

// The traffic once the withdrawals have stopped.
pub fn Outage.settled(self) -> read Traffic { @rounds[@rounds.size - 1] }

// The sites that withdraw at the end of each round but the last.
pub fn Outage.chain(self) -> List<List<SiteId>> {
  claim result.size == @rounds.size - 1
  claim every at, sites in result {
    every site: SiteId {
      sites.has(site)
        == (survives(@rounds[at].is_up, site) and not survives(@rounds[at + 1].is_up, site))
    }
  }

  List.filled_by(@rounds.size - 1, at => withdrawn(@rounds[at].is_up, @rounds[at + 1].is_up))
}

fn withdrawn(before: [Bool], after: [Bool]) -> List<SiteId> {
  var sites = List<SiteId>()
  for site, was_up in before {
    if was_up and not after[site] { sites.push(site) }
  }

  sites
}

// Why a site is down. Rounds are numbered from 1.
pub type Failure = lost | withdrawn(round: Int)

// Returns none for a site that survives the outage.
pub fn Outage.failure_of(self, site: SiteId) -> Failure? {
  rounds_up = try @rounds.find_where(round => not round.is_up[site])
  if rounds_up == 0 { :lost } else { :withdrawn(rounds_up) }
}

pub fn Outage.toppled_count(self) -> Int { @chain().sum(sites => sites.size) }

// What the surviving sites could still take, once the withdrawals have stopped.
pub fn Outage.spare(self, sites: [Site]) -> Int {
  settled = @settled()
  var spare = 0
  for id, site in sites {
    if settled.is_up[id] { spare += site.limit - settled.loads[id] }
  }

  spare
}
