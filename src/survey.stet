// A network, together with what every single-site outage would do to it.
import ./network { Network, SiteId }
import ./outage { Outage, follows_rules, simulate_loss }
import ./routing { adds_up }

// The first outage is the case in which no site fails, and then there's one for each site.
pub type Survey { pub readonly network: Network, pub readonly outages: List<Outage> }
  // No outage is left out, and none is out of date.
  claim @outages.size == @network.sites.size + 1 and @outages[0].lost is none
  claim every site in 0..@network.sites.size { @outages[site + 1].lost == site }
  claim every each in @outages { follows_rules(each, @network.sites, @network.regions) }
  claim every each in @outages {
    every round in each.rounds { adds_up(round, @network.regions) }
  }

pub fn Survey.new(take network: Network) -> Survey {
  claim result.network == old network

  var outages: List<Outage> = [simulate_loss(network, none)]
  for site in 0..network.sites.size { outages.push(simulate_loss(network, site)) }
  Survey { network, outages }
}

// One sentence on how safe the lanes are.
pub fn Survey.verdict(self) -> Text {
  if @outages[0].toppled_count() > 0 { return "Sites are overloaded even with no outage" }

  losses = @outages[1..]
  toppling = losses.count(each => each.toppled_count() > 0)
  stranding = losses.count(each => each.settled().stranded > 0)
  if toppling == 0 and stranding == 0 {
    return "No single outage topples a site or strands a query"
  }

  "Of {losses.size.with_noun("outage", "outages")}, {toppling} would topple other sites and {stranding} would strand queries"
}

pub fn Survey.is_safe(self) -> Bool {
  @outages.all(each => each.toppled_count() == 0 and each.settled().stranded == 0)
}

pub fn Survey.name_of(self, outage: Outage) -> Text {
  if outage.lost is some(site) { @network.sites[site].name } else { "all sites up" }
}

// The names of the outages that do more harm here than in another survey of the same sites. Harm
// is measured by the queries that are stranded, and then by the sites that topple.
pub fn Survey.worse_than(self, other: Survey) -> List<Text> {
  var names = List<Text>()
  for at, each in @outages {
    if harm(each) > harm(other.outages[at]) { names.push(@name_of(each)) }
  }

  names
}

fn harm(outage: Outage) -> (Int, Int) { (outage.settled().stranded, outage.toppled_count()) }

// A name for each link in an outage's chain: what was lost, and then the sites that withdraw
// together after each round.
pub fn Survey.links(self, outage: Outage) -> List<Text> {
  var links: List<Text> = [@name_of(outage)]
  for sites in outage.chain() { links.push(@network.site_names(sites).join("+")) }
  links
}

pub const link_arrow = " → "

pub fn Survey.chain_text(self, outage: Outage) -> Text { @links(outage).join(link_arrow) }
