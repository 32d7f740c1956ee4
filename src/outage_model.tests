// A slow model of an outage, written from the specification. It uses none of the program's code.
import ./network { Network, SiteId }

// `loads` has an item for each site, which is none if the site is down.
pub data ModelRound { loads: List<Int?>, served: Int, stranded: Int }

pub data ModelOutage {
  name: Text,
  rounds: List<ModelRound>,
  chain: List<List<SiteId>>,
  stranded: Int,
  spare: Int,
}

// Crosses failed sites out of the lanes, until no site is overloaded.
pub fn model_outage(plan: Network, lost: SiteId?) -> ModelOutage {
  var alive = List<SiteId>.filled_by(plan.sites.size, site => site).filter(site => lost != site)
  var regions = copy plan.regions, rounds = List<ModelRound>(), chain = List<List<SiteId>>()
  loop {
    for edit region in regions { region.lane.retain(site => alive.has(site)) }
    loads = List<Int?>.filled_by(plan.sites.size, site => {
      if not alive.has(site) { return none }
      regions.filter(region => region.lane.first() == site).sum(region => region.demand)
    })

    stranded = regions.filter(region => region.lane.is_empty()).sum(region => region.demand)
    served = regions.sum(region => region.demand) - stranded
    overloaded = alive.filter(site => loads[site] is some(load) and load > plan.sites[site].limit)
    rounds.push(ModelRound { loads, served, stranded })
    if overloaded.is_empty() {
      name: Text = if lost is some(site) { plan.sites[site].name } else { "all sites up" }
      spare = alive.sum(site => plan.sites[site].limit) - served
      return ModelOutage { name, rounds, chain, stranded, spare }
    }

    alive.retain(site => not overloaded.has(site))
    chain.push(overloaded)
  }
}

// The case with no outage, and then the loss of each site.
pub fn model_outages(plan: Network) -> List<ModelOutage> {
  [model_outage(plan, none)] + List.filled_by(plan.sites.size, site => model_outage(plan, site))
}

pub fn ModelOutage.toppled(self) -> Int { @chain.sum(sites => sites.size) }

pub fn ModelOutage.chain_text(self, plan: Network) -> Text {
  links = @chain.map(sites => " → " + sites.map(site => copy plan.sites[site].name).join("+"))
  @name + links.join("")
}

pub fn model_headline(outages: [ModelOutage]) -> Text {
  if outages[0].toppled() > 0 { return "Sites are overloaded even with no outage" }
  toppling = outages.count(outage => outage.toppled() > 0)
  stranding = outages.count(outage => outage.stranded > 0)
  if toppling + stranding == 0 { return "No single outage topples a site or strands a query" }
  count = (outages.size - 1).with_noun("outage")
  "Of {count}, {toppling} would topple other sites and {stranding} would strand queries"
}
