// The sites, the regions and their lanes.

// Queries per second.
pub type Rate = Int where it >= 0

// A site's position in `Network.sites`.
pub type SiteId = Size

pub data Site { name: Text, limit: Rate }

// The lane lists the sites that the region will use, with its first choice first.
pub data Region { name: Text, demand: Rate, lane: List<SiteId> }

// A lane has at least one site, and none twice.
pub spec fn is_lane(lane: [SiteId], site_count: Int) -> Bool {
  lane.size > 0 and lane.all_distinct(site => site) and every site in lane { site < site_count }
}

// Keeping the limits' total within an Int, and the demands' too, is what lets the rest of the
// program add up loads and spare capacity without overflow.
pub spec fn are_sites(sites: [Site]) -> Bool {
  sites.size > 0
    and sites.all_distinct(site => site.name)
    and sites.sum(site => site.limit) <= Int.max_value()
}

pub spec fn are_regions(regions: [Region], site_count: Int) -> Bool {
  regions.size > 0
    and regions.all_distinct(region => region.name)
    and regions.sum(region => region.demand) <= Int.max_value()
    and every region in regions { is_lane(region.lane, site_count) }
}

pub type Network { pub readonly sites: List<Site>, pub readonly regions: List<Region> }
  claim are_sites(@sites) and are_regions(@regions, @sites.size)

pub fn Network.new(take sites: List<Site>, take regions: List<Region>) -> Network {
  proved require are_sites(sites) and are_regions(regions, sites.size)

  Network { sites, regions }
}

pub fn Network.site_names(self, sites: [SiteId]) -> List<Text> {
  sites.map(site => copy @sites[site].name)
}

// Exchanges two sites in one region's lane.
pub fn Network.swap_in_lane(edit self, region: Size, first: Size, second: Size) {
  require region < @regions.size
  require first < @regions[region].lane.size, second < @regions[region].lane.size
  claim @regions[region].lane == (old @regions)[region].lane.swapped(first, second)

  // No lane gains, loses or repeats a site, and nothing else changes.
  claim @sites == old @sites and @regions.size == (old @regions).size
  claim every at, was in old @regions {
    is_permutation(@regions[at].lane, was.lane)
      and @regions[at].name == was.name
      and @regions[at].demand == was.demand
      and (at == region or @regions[at].lane == was.lane)
  }

  @regions[region].lane.swap(first, second)
}
