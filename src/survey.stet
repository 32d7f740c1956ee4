// A network, together with what every single-site outage would do to it.
part proofs/safety

import ./network { Move, Network, SiteId, is_move, is_within }
import ./outage {
  Outage, capacity, fits, follows_rules, outages_agree, simulate_loss, toppled_sites,
}
import ./routing { adds_up, demand_on, demand_stranded }

// The first outage is the case in which no site fails, and then there's one for each site.
pub type Survey { pub readonly network: Network, pub readonly outages: List<Outage> }
  // No outage is left out, and none is out of date.
  claim @outages.size == @network.sites.size + 1 and @outages[0].lost is none
  claim every site in 0..@network.sites.size { @outages[site + 1].lost == site }
  claim every each in @outages { follows_rules(each, @network.sites, @network.regions) }
  claim every each in @outages { fits(each.settled(), @network.sites) }
  claim every each in @outages {
    every round in each.rounds { adds_up(round, @network.regions) }
  }

pub fn Survey.new(take network: Network) -> Survey {
  claim terminates
  claim never panics
  claim result.network == old network

  var outages: List<Outage> = [simulate_loss(network, none)]
  for site in 0..network.sites.size { outages.push(simulate_loss(network, site)) }
  Survey { network, outages }
}

pub proof fn surveys_agree(a: Survey, b: Survey) {
  require a.network.sites == b.network.sites, is_permutation(a.network.regions, b.network.regions)
  claim a.outages == b.outages

  prove every at, each in a.outages { each == b.outages[at] } by {
    outages_agree(each, b.outages[at], a.network, b.network)
  }
}

pub fn Survey.after(self, move: Move) -> Survey {
  proved require is_within(move, @network)
  claim terminates
  claim never panics
  claim is_move(result.network, @network, move)

  Survey(@network.after(move))
}

// What the surviving sites could still take, once an outage has settled: their limits, less all the
// demand that isn't stranded.
pub fn Survey.spare(self, outage: Size) -> Int {
  require outage < @outages.size
  spec settled = @outages[outage].settled()
  spec regions = @network.regions
  spec served = regions.sum(region => region.demand) - demand_stranded(regions, settled.is_up)
  claim never panics
  claim result == capacity(settled, @network.sites) - served
  claim result >= 0

  @outages[outage].spare(@network.sites)
}

// What one site could still take in a round of an outage. This is negative if it's overloaded.
pub fn Survey.site_spare(self, outage: Size, round: Size, site: SiteId) -> Int {
  require outage < @outages.size, round < @outages[outage].rounds.size, site < @network.sites.size
  spec rounds = @outages[outage].rounds
  claim never panics
  claim result
    == @network.sites[site].limit - demand_on(@network.regions, rounds[round].is_up, site)

  // A site is shown as over its limit just if it's said to withdraw in this round.
  claim (result < 0)
    == (@outages[outage].failure_of(site) is some(:withdrawn(number)) and number == round + 1)

  @network.sites[site].limit - @outages[outage].rounds[round].loads[site]
}

// How safe the lanes are. The counts are of the single-site outages that do that harm.
pub type Safety = overloaded | at_risk(toppling: Int, stranding: Int) | safe

// With only this site down, some other site is sent more than its limit.
spec fn overloads(network: Network, lost: SiteId?) -> Bool {
  opaque

  any id, site in network.sites {
    demand_on(network.regions, all_but(network, lost), id) > site.limit
  }
}

// With only this site down, some queries have nowhere to go.
spec fn strands_at_once(network: Network, lost: SiteId?) -> Bool {
  opaque

  demand_stranded(network.regions, all_but(network, lost)) > 0
}

spec fn all_but(network: Network, lost: SiteId?) -> [Bool] {
  range_list(0, network.sites.size).map(site => lost != site)
}

// This says what safe means from the lanes alone, with no rounds.
spec fn survives_any_loss(network: Network) -> Bool {
  opaque

  not overloads(network, none) and every site, _ in network.sites {
    not overloads(network, site) and not strands_at_once(network, site)
  }
}

pub fn Survey.safety(self) -> Safety {
  claim (result is :safe) == survives_any_loss(@network)
  claim (result is :overloaded) == overloads(@network, none)
  claim if result is :at_risk(toppling, stranding) {
    toppling == @outages[1..].count(each => overloads(@network, each.lost))
      and stranding
        == @outages[1..].count(each => demand_stranded(@network.regions, each.settled().is_up) > 0)
  }

  proof harmless_means_safe(self)
  if @outages[0].toppled_count() > 0 { return :overloaded }

  losses = @outages[1..]
  toppling = losses.count(each => each.toppled_count() > 0)
  stranding = losses.count(each => each.settled().stranded > 0)
  prove (toppling == 0) == every each in losses { toppled_sites(each) <= 0 }
  prove (stranding == 0) == every each in losses { each.settled().stranded == 0 }
  if toppling == 0 and stranding == 0 { :safe } else { :at_risk(toppling, stranding) }
}

// One sentence on how safe the lanes are.
pub fn Survey.verdict(self) -> Text {
  match @safety() {
    :overloaded => "Sites are overloaded even with no outage"
    :safe => "No single outage topples a site or strands a query"
    :at_risk(toppling, stranding) => {
      outages = @network.sites.size.with_noun("outage", "outages")
      "Of {outages}, {toppling} would topple other sites and {stranding} would strand queries"
    }
  }
}

pub fn Survey.is_safe(self) -> Bool {
  claim result == survives_any_loss(@network)

  @safety() is :safe
}

pub fn Survey.name_of(self, outage: Outage) -> Text {
  if outage.lost is some(site) { @network.sites[site].name } else { "all sites up" }
}

pub fn Survey.outage_names(self, positions: [Size]) -> List<Text> {
  positions.map(at => @name_of(@outages[at]))
}

// An outage is worse if it strands more queries, or strands as many and topples more sites.
pub spec fn is_worse(outage: Outage, than: Outage) -> Bool {
  more_stranded = outage.settled().stranded - than.settled().stranded
  more_stranded > 0 or (more_stranded == 0 and toppled_sites(outage) > toppled_sites(than))
}

// The positions of the outages that do more harm here than in another survey of the same sites.
pub fn Survey.worse_than(self, other: Survey) -> List<Size> {
  require other.outages.size == @outages.size
  claim result
    == range_list(0, @outages.size).filter(at => is_worse(@outages[at], other.outages[at]))

  var worse = List<Size>()
  for at, each in @outages {
    if harm(each) > harm(other.outages[at]) { worse.push(at) }
  }

  worse
}

fn harm(outage: Outage) -> (Int, Int) { (outage.settled().stranded, outage.toppled_count()) }

// A name for each link in an outage's chain: what was lost, and then the sites that withdraw
// together after each round.
pub fn Survey.links(self, outage: Outage) -> List<Text> {
  var links: List<Text> = [@name_of(outage)]
  for sites in outage.chain() { links.push(@network.site_names(sites).join("+")) }
  links
}

pub const link_arrow = " → "

pub fn Survey.chain_text(self, outage: Outage) -> Text { @links(outage).join(link_arrow) }
