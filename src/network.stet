// The sites, the regions and their lanes.

// Queries per second.
pub type Rate = Int where it >= 0

// A site's position in `Network.sites`.
pub type SiteId = Size

pub data Site { name: Text, limit: Rate }

// The lane lists the sites that the region will use, with its first choice first.
pub data Region { name: Text, demand: Rate, lane: List<SiteId> }

pub type Network { pub readonly sites: List<Site>, pub readonly regions: List<Region> }
  claim every region in @regions {
    every site in region.lane { site < @sites.size }
  }

pub fn Network.new(take sites: List<Site>, take regions: List<Region>) -> Network {
  require every region in regions {
    every site in region.lane { site < sites.size }
  }

  Network { sites, regions }
}

pub fn Network.site_names(self, sites: [SiteId]) -> List<Text> {
  sites.map(site => copy @sites[site].name)
}

// Exchanges two sites in one region's lane.
pub fn Network.swap_in_lane(edit self, region: Size, first: Size, second: Size) {
  require region < @regions.size
  require first < @regions[region].lane.size, second < @regions[region].lane.size
  claim @regions[region].lane == (old @regions)[region].lane.swapped(first, second)

  // No lane gains, loses or repeats a site, and nothing else changes.
  claim @sites == old @sites and @regions.size == (old @regions).size
  claim every at, was in old @regions {
    is_permutation(@regions[at].lane, was.lane)
      and @regions[at].name == was.name
      and @regions[at].demand == was.demand
      and (at == region or @regions[at].lane == was.lane)
  }

  @regions[region].lane.swap(first, second)
}
