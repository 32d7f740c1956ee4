// What follows the loss of one site: overloaded sites withdraw, round by round, until none is left
// above its limit.
part proofs/lane_order

import ./network { Network, Region, Site, SiteId, are_sites }
import ./routing { Traffic, adds_up, follows_lanes, route, survives }

// `lost` is none for the case in which no site has failed. In the last round, nothing withdraws.
pub type Outage { pub readonly lost: SiteId?, pub readonly rounds: List<Traffic> }
  where rounds.size > 0
  claim every round in @rounds { round.is_up.size == @rounds[0].is_up.size }
  claim starts_without(@rounds[0].is_up, @lost)
  // A site that's down stays down.
  claim every later, round in @rounds {
    every earlier in 0..later { is_among(round.is_up, @rounds[earlier].is_up) }
  }

spec fn is_among(is_up: [Bool], was_up: [Bool]) -> Bool {
  every site in 0..is_up.size { not is_up[site] or survives(was_up, site) }
}

spec fn is_within_limit(round: Traffic, sites: [Site], site: Int) -> Bool {
  0 <= site < sites.size and site < round.loads.size and round.loads[site] <= sites[site].limit
}

spec fn is_settled(round: Traffic, sites: [Site]) -> Bool {
  every site in 0..sites.size { is_within_limit(round, sites, site) }
}

spec fn starts_without(is_up: [Bool], lost: SiteId?) -> Bool {
  every site, is_site_up in is_up { is_site_up == (lost != site) }
}

// A site is up in the next round just if it's up in this one, and within its limit.
spec fn withdraws_together(round: Traffic, next_up: [Bool], sites: [Site]) -> Bool {
  every site in 0..sites.size {
    survives(next_up, site) == (survives(round.is_up, site) and is_within_limit(round, sites, site))
  }
}

// All that the specification says about an outage.
pub spec fn follows_rules(outage: Outage, sites: [Site], regions: [Region]) -> Bool {
  rounds = outage.rounds
  (every round in rounds {
    round.is_up.size == sites.size and follows_lanes(round, regions)
  })
    and starts_without(rounds[0].is_up, outage.lost)
    and (every at in 1..rounds.size { withdraws_together(rounds[at - 1], rounds[at].is_up, sites) })
    and (every at, round in rounds { is_settled(round, sites) == (at == rounds.size - 1) })
}

// Returns which sites are up after this round. Every site is judged by the same loads, so that no
// withdrawal within a round can affect another.
fn survivors(round: Traffic, sites: [Site]) -> List<Bool> {
  List.filled_by(sites.size, site => round.is_up[site] and round.loads[site] <= sites[site].limit)
}

pub fn simulate_loss(network: Network, lost: SiteId?) -> Outage {
  claim terminates
  claim never panics
  claim result.lost == lost and follows_rules(result, network.sites, network.regions)
  claim every round in result.rounds { adds_up(round, network.regions) }
  claim fits(result.settled(), network.sites)

  sites = network.sites
  var rounds = List<Traffic>(), is_up = List.filled_by(sites.size, site => lost != site)
  loop {
    // Each round but the last loses a site, and none comes back.
    decreases is_up.count(each => each)
    invariant starts_without(if rounds.is_empty() { is_up } else { rounds[0].is_up }, lost)

    // Each round so far has led to the next, and the latest has led to `is_up`.
    invariant every at in 1..rounds.size {
      withdraws_together(rounds[at - 1], rounds[at].is_up, sites)
    }

    invariant if rounds.last() is some(last) { withdraws_together(last, is_up, sites) }
    invariant every round in rounds { not is_settled(round, sites) }

    round = route(network, is_up)
    next_up = survivors(round, sites)
    rounds.push(round)
    if next_up == is_up { return Outage { lost, rounds } }
    is_up = next_up
  }
}

pub fn Outage.last_round(self) -> Size { @rounds.size - 1 }

// The traffic once the withdrawals have stopped.
pub fn Outage.settled(self) -> read Traffic { @rounds[@last_round()] }

// The sites that withdraw at the end of each round but the last.
pub fn Outage.chain(self) -> List<List<SiteId>> {
  claim result.size == @rounds.size - 1
  claim every at, sites in result {
    every site: SiteId {
      sites.has(site)
        == (survives(@rounds[at].is_up, site) and not survives(@rounds[at + 1].is_up, site))
    }
  }

  claim every sites in result { sites.all_distinct(site => site) }

  List.filled_by(@rounds.size - 1, at => withdrawn(@rounds[at].is_up, @rounds[at + 1].is_up))
}

fn withdrawn(before: [Bool], after: [Bool]) -> List<SiteId> {
  claim every site: SiteId {
    result.has(site) == (survives(before, site) and not survives(after, site))
  }

  claim result.all_distinct(site => site)

  var sites = List<SiteId>()
  for site, was_up in before {
    if was_up and not after[site] { sites.push(site) }
  }

  sites
}

// Why a site is down. Rounds are numbered from 1.
pub type Failure = lost | withdrawn(round: Int)

// Returns none for a site that survives the outage.
pub fn Outage.failure_of(self, site: SiteId) -> Failure? {
  require site < @rounds[0].is_up.size
  claim (result is none) == survives(@settled().is_up, site)
  claim (result is some(:lost)) == (@lost == site)

  // A site that's said to have withdrawn in a round is up until that round ends, and never after.
  claim if result is some(:withdrawn(number)) {
    1 <= number < @rounds.size
      and every at, round in @rounds { survives(round.is_up, site) == (at < number) }
  }

  rounds_up = try @rounds.find_where(round => not round.is_up[site])
  if rounds_up == 0 { :lost } else { :withdrawn(rounds_up) }
}

// The sites that end up down, apart from the one that was lost.
pub spec fn toppled_sites(outage: Outage) -> Int {
  is_up = outage.settled().is_up
  range_list(0, is_up.size).count(site => outage.lost != site and not survives(is_up, site))
}

pub fn Outage.toppled_count(self) -> Int {
  claim result == toppled_sites(self)

  var count = 0
  for site, is_up in @settled().is_up {
    if @rounds[0].is_up[site] and not is_up { count += 1 }
  }

  count
}

spec fn limit_if_up(round: Traffic, sites: [Site], site: Int) -> Int {
  if 0 <= site < sites.size and survives(round.is_up, site) { sites[site].limit } else { 0 }
}

// The limits of the sites that are up.
pub spec fn capacity(round: Traffic, sites: [Site]) -> Int {
  range_list(0, sites.size).sum(site => limit_if_up(round, sites, site))
}

// Each site that's up is within its limit, and the others carry nothing.
pub spec fn fits(round: Traffic, sites: [Site]) -> Bool {
  round.is_up.size == sites.size
    and round.loads.size == sites.size
    and every site, load in round.loads { load <= limit_if_up(round, sites, site) }
}

// What the surviving sites could still take, once the withdrawals have stopped.
pub fn Outage.spare(self, sites: [Site]) -> Int {
  proved require are_sites(sites) and fits(@settled(), sites)
  claim never panics
  claim result == capacity(@settled(), sites) - @settled().loads.sum()
  claim result >= 0

  settled = @settled()
  var spare = 0
  for id, site in sites {
    invariant spare
      == range_list(0, id).sum(each => limit_if_up(settled, sites, each))
        - settled.loads[..id].sum()
    invariant 0 <= spare <= sites[..id].sum(each => each.limit)

    if settled.is_up[id] { spare += site.limit - settled.loads[id] }
  }

  spare
}
