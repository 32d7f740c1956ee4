// The sites, the regions and their lanes.

// Queries per second.
pub type Rate = Int where it >= 0

// A site's position in `Network.sites`.
pub type SiteId = Size

pub data Site { name: Text, limit: Rate }

// The lane lists the sites that the region will use, with its first choice first.
pub data Region { name: Text, demand: Rate, lane: List<SiteId> }

pub type Network { pub readonly sites: List<Site>, pub readonly regions: List<Region> }
  claim every region in @regions {
    every site in region.lane { site < @sites.size }
  }

pub fn Network.new(take sites: List<Site>, take regions: List<Region>) -> Network {
  require every region in regions {
    every site in region.lane { site < sites.size }
  }

  Network { sites, regions }
}

pub fn Network.site_names(self, sites: [SiteId]) -> List<Text> {
  sites.map(site => copy @sites[site].name)
}
