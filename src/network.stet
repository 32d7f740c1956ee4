// The sites, the regions and their lanes.

// Queries per second.
pub type Rate = Int where it >= 0

// A site's position in `Network.sites`.
pub type SiteId = Size

pub data Site { name: Text, limit: Rate }

// The lane lists the sites that the region will use, with its first choice first.
pub data Region { name: Text, demand: Rate, lane: List<SiteId> }

// A lane has at least one site, and none twice.
pub spec fn is_lane(lane: [SiteId], site_count: Int) -> Bool {
  lane.size > 0 and lane.all_distinct(site => site) and every site in lane { site < site_count }
}

// Keeping the limits' total within an Int, and the demands' too, is what lets the rest of the
// program add up loads and spare capacity without overflow.
pub spec fn are_sites(sites: [Site]) -> Bool {
  sites.size > 0
    and sites.all_distinct(site => site.name)
    and sites.sum(site => site.limit) <= Int.max_value()
}

pub spec fn are_regions(regions: [Region], site_count: Int) -> Bool {
  regions.size > 0
    and regions.all_distinct(region => region.name)
    and regions.sum(region => region.demand) <= Int.max_value()
    and every region in regions { is_lane(region.lane, site_count) }
}

pub type Network { pub readonly sites: List<Site>, pub readonly regions: List<Region> }
  claim are_sites(@sites) and are_regions(@regions, @sites.size)

pub fn Network.new(take sites: List<Site>, take regions: List<Region>) -> Network {
  proved require are_sites(sites) and are_regions(regions, sites.size)

  Network { sites, regions }
}

pub fn Network.site_names(self, sites: [SiteId]) -> List<Text> {
  sites.map(site => copy @sites[site].name)
}

// No lane has gained, lost or repeated a site, and nothing but their order has changed.
pub spec fn is_reordering(now: Network, was: Network) -> Bool {
  now.sites == was.sites
    and now.regions.size == was.regions.size
    and every at, region in was.regions {
      is_permutation(now.regions[at].lane, region.lane)
        and now.regions[at].name == region.name
        and now.regions[at].demand == region.demand
    }
}

// The only change is that two sites in one lane have changed places.
pub spec fn is_swap(now: Network, was: Network, region: Int, first: Int, second: Int) -> Bool {
  is_reordering(now, was)
    and 0 <= region < was.regions.size
    and 0 <= first < was.regions[region].lane.size
    and 0 <= second < was.regions[region].lane.size
    and now.regions[region].lane == was.regions[region].lane.swapped(first, second)
    and every at, each in was.regions { at == region or now.regions[at].lane == each.lane }
}

// Exchanges two sites in one region's lane.
pub fn Network.swap_in_lane(edit self, region: Size, first: Size, second: Size) {
  require region < @regions.size
  require first < @regions[region].lane.size, second < @regions[region].lane.size
  claim is_swap(self, old self, region, first, second)

  @regions[region].lane.swap(first, second)
}
