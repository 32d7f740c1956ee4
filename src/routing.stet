// Where every region's queries go, given which sites are up.
import ./network { Network, Rate, Region, SiteId }

// Both lists have an item for each site.
pub data Traffic { is_up: List<Bool>, loads: List<Rate>, stranded: Rate }

pub spec fn survives(is_up: [Bool], site: Int) -> Bool { 0 <= site < is_up.size and is_up[site] }

pub spec fn is_first_survivor(lane: [SiteId], is_up: [Bool], site: Int) -> Bool {
  any place in 0..lane.size {
    lane[place] == site
      and survives(is_up, site)
      and every earlier in 0..place { not survives(is_up, lane[earlier]) }
  }
}

pub spec fn has_no_survivor(lane: [SiteId], is_up: [Bool]) -> Bool {
  every site in lane { not survives(is_up, site) }
}

pub spec fn demand_on(regions: [Region], is_up: [Bool], site: Int) -> Int {
  regions.sum(region => if is_first_survivor(region.lane, is_up, site) { region.demand } else { 0 })
}

pub spec fn demand_stranded(regions: [Region], is_up: [Bool]) -> Int {
  regions.sum(region => if has_no_survivor(region.lane, is_up) { region.demand } else { 0 })
}

// Each site carries the whole demand of the regions whose first surviving site it is, and nothing
// else. A region is stranded only if none of its sites survives.
pub spec fn follows_lanes(traffic: Traffic, regions: [Region]) -> Bool {
  traffic.loads.size == traffic.is_up.size
    and traffic.stranded == demand_stranded(regions, traffic.is_up)
    and every site, load in traffic.loads { load == demand_on(regions, traffic.is_up, site) }
}

// No query is lost or counted twice.
pub spec fn adds_up(traffic: Traffic, regions: [Region]) -> Bool {
  traffic.loads.sum() + traffic.stranded == regions.sum(region => region.demand)
}

// Returns the site that serves a lane, or none if its region is stranded.
pub fn serving_site(lane: [SiteId], is_up: [Bool]) -> SiteId? {
  require every site in lane { site < is_up.size }
  claim (result is none) == has_no_survivor(lane, is_up)
  claim every site: Int {
    is_first_survivor(lane, is_up, site) == (result is some(found) and found == site)
  }

  place = try lane.find_where(site => is_up[site])
  lane[place]
}

pub fn route(network: Network, take is_up: List<Bool>) -> Traffic {
  require is_up.size == network.sites.size
  claim never panics
  claim result.is_up == old is_up
  claim follows_lanes(result, network.regions)
  claim adds_up(result, network.regions)

  // A site that's down is never sent a query.
  claim every site, load in result.loads { result.is_up[site] or load == 0 }

  var loads = List<Rate>.filled(is_up.size, 0), stranded: Rate = 0
  for region in network.regions {
    match serving_site(region.lane, is_up) {
      some(site) => loads[site] += region.demand
      none => stranded += region.demand
    }
  }

  Traffic { is_up, loads, stranded }
}

pub fn Traffic.served(self) -> Int { @loads.sum() }
