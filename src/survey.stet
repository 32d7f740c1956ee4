// A network, together with what every single-site outage would do to it.
import ./network { Network, SiteId }
import ./outage { Outage, capacity, fits, follows_rules, simulate_loss }
import ./routing { adds_up, demand_on, demand_stranded, survives }

// The first outage is the case in which no site fails, and then there's one for each site.
pub type Survey { pub readonly network: Network, pub readonly outages: List<Outage> }
  // No outage is left out, and none is out of date.
  claim @outages.size == @network.sites.size + 1 and @outages[0].lost is none
  claim every site in 0..@network.sites.size { @outages[site + 1].lost == site }
  claim every each in @outages { follows_rules(each, @network.sites, @network.regions) }
  claim every each in @outages { fits(each.settled(), @network.sites) }
  claim every each in @outages {
    every round in each.rounds { adds_up(round, @network.regions) }
  }

pub fn Survey.new(take network: Network) -> Survey {
  claim never panics
  claim result.network == old network

  var outages: List<Outage> = [simulate_loss(network, none)]
  for site in 0..network.sites.size { outages.push(simulate_loss(network, site)) }
  Survey { network, outages }
}

// What the surviving sites could still take, once an outage has settled: their limits, less all the
// demand that isn't stranded.
pub fn Survey.spare(self, outage: Size) -> Int {
  require outage < @outages.size
  spec settled = @outages[outage].settled()
  spec regions = @network.regions
  spec served = regions.sum(region => region.demand) - demand_stranded(regions, settled.is_up)
  claim never panics
  claim result == capacity(settled, @network.sites) - served
  claim result >= 0

  @outages[outage].spare(@network.sites)
}

// What one site could still take in a round of an outage. This is negative if it's overloaded.
pub fn Survey.site_spare(self, outage: Size, round: Size, site: SiteId) -> Int {
  require outage < @outages.size, round < @outages[outage].rounds.size, site < @network.sites.size
  spec rounds = @outages[outage].rounds
  claim never panics
  claim result
    == @network.sites[site].limit - demand_on(@network.regions, rounds[round].is_up, site)

  // A site is shown as over its limit just if it's said to withdraw in this round.
  claim (result < 0)
    == (@outages[outage].failure_of(site) is some(:withdrawn(number)) and number == round + 1)

  @network.sites[site].limit - @outages[outage].rounds[round].loads[site]
}

// One sentence on how safe the lanes are.
pub fn Survey.verdict(self) -> Text {
  if @outages[0].toppled_count() > 0 { return "Sites are overloaded even with no outage" }

  losses = @outages[1..]
  toppling = losses.count(each => each.toppled_count() > 0)
  stranding = losses.count(each => each.settled().stranded > 0)
  if toppling == 0 and stranding == 0 {
    return "No single outage topples a site or strands a query"
  }

  "Of {losses.size.with_noun("outage", "outages")}, {toppling} would topple other sites and {stranding} would strand queries"
}

pub fn Survey.is_safe(self) -> Bool {
  @outages.all(each => each.toppled_count() == 0 and each.settled().stranded == 0)
}

pub fn Survey.name_of(self, outage: Outage) -> Text {
  if outage.lost is some(site) { @network.sites[site].name } else { "all sites up" }
}

// The names of the outages that do more harm here than in another survey of the same sites. Harm
// is measured by the queries that are stranded, and then by the sites that topple.
pub fn Survey.worse_than(self, other: Survey) -> List<Text> {
  var names = List<Text>()
  for at, each in @outages {
    if harm(each) > harm(other.outages[at]) { names.push(@name_of(each)) }
  }

  names
}

fn harm(outage: Outage) -> (Int, Int) { (outage.settled().stranded, outage.toppled_count()) }

// A name for each link in an outage's chain: what was lost, and then the sites that withdraw
// together after each round.
pub fn Survey.links(self, outage: Outage) -> List<Text> {
  var links: List<Text> = [@name_of(outage)]
  for sites in outage.chain() { links.push(@network.site_names(sites).join("+")) }
  links
}

pub const link_arrow = " → "

pub fn Survey.chain_text(self, outage: Outage) -> Text { @links(outage).join(link_arrow) }
