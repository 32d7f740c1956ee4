// The sites, the regions and their lanes.

// Queries per second.
pub type Rate = Int where it >= 0

// A site's position in `Network.sites`.
pub type SiteId = Size

pub data Site { name: Text, limit: Rate }

// The lane lists the sites that the region will use, with its first choice first.
pub data Region { name: Text, demand: Rate, lane: List<SiteId> }

// A lane has at least one site, and none twice.
pub spec fn is_lane(lane: [SiteId], site_count: Int) -> Bool {
  lane.size > 0 and lane.all_distinct(site => site) and every site in lane { site < site_count }
}

// Keeping the limits' total within an Int, and the demands' too, is what lets the rest of the
// program add up loads and spare capacity without overflow.
pub spec fn are_sites(sites: [Site]) -> Bool {
  sites.size > 0
    and sites.all_distinct(site => site.name)
    and sites.sum(site => site.limit) <= Int.max_value()
}

pub spec fn are_regions(regions: [Region], site_count: Int) -> Bool {
  regions.size > 0
    and regions.all_distinct(region => region.name)
    and regions.sum(region => region.demand) <= Int.max_value()
    and every region in regions { is_lane(region.lane, site_count) }
}

pub type Network { pub readonly sites: List<Site>, pub readonly regions: List<Region> }
  claim are_sites(@sites) and are_regions(@regions, @sites.size)

pub fn Network.new(take sites: List<Site>, take regions: List<Region>) -> Network {
  proved require are_sites(sites) and are_regions(regions, sites.size)

  Network { sites, regions }
}

pub fn Network.site_names(self, sites: [SiteId]) -> List<Text> {
  sites.map(site => copy @sites[site].name)
}

pub fn Network.find_site(self, name: Str) -> SiteId? {
  @sites.find_where(site => site.name == name)
}

pub fn Network.find_region(self, name: Str) -> Size? {
  @regions.find_where(region => region.name == name)
}

// A region's lane as it's printed, with no demand.
pub fn Network.lane_line(self, region: Region) -> Text {
  var line = "{region.name}:"
  for site in region.lane { line.add(" {@sites[site].name}") }
  line
}

// The names of the regions that the other network has too, but with another lane.
pub fn Network.regions_changed_from(self, other: Network) -> List<Text> {
  other_lanes = Map.of(other.regions, region => (copy region.name, copy region.lane))
  renumbered = @sites.map(site => other.find_site(site.name))
  var names = List<Text>()
  for region in @regions {
    was = other_lanes.get(region.name) else continue
    is_same = was.size == region.lane.size
      and every place, site in region.lane { renumbered[site] == was[place] }
    if not is_same { names.push(region.name) }
  }

  names
}

// No lane has gained, lost or repeated a site, and nothing but their order has changed.
pub spec fn is_reordering(now: Network, was: Network) -> Bool {
  now.sites == was.sites
    and now.regions.size == was.regions.size
    and every at, region in was.regions {
      is_permutation(now.regions[at].lane, region.lane)
        and now.regions[at].name == region.name
        and now.regions[at].demand == region.demand
    }
}

// The only change is that two sites in one lane have changed places.
pub spec fn is_swap(now: Network, was: Network, region: Int, first: Int, second: Int) -> Bool {
  is_reordering(now, was)
    and 0 <= region < was.regions.size
    and 0 <= first < was.regions[region].lane.size
    and 0 <= second < was.regions[region].lane.size
    and now.regions[region].lane == was.regions[region].lane.swapped(first, second)
    and every at, each in was.regions { at == region or now.regions[at].lane == each.lane }
}

// Exchanges two sites in one region's lane.
pub fn Network.swap_in_lane(edit self, region: Size, first: Size, second: Size) {
  require region < @regions.size
  require first < @regions[region].lane.size, second < @regions[region].lane.size
  claim is_swap(self, old self, region, first, second)

  @regions[region].lane.swap(first, second)
}

// Takes the site at one place in a region's lane to another.
pub data Move { region: Size, from: Size, to: Size }

pub fn Move.reversed(self) -> Move { Move { region: @region, from: @to, to: @from } }

pub spec fn is_within(move: Move, network: Network) -> Bool {
  move.region < network.regions.size
    and move.from < network.regions[move.region].lane.size
    and move.to < network.regions[move.region].lane.size
}

// Where the site at this place was, before one moved. Those that it passed have shifted by one.
pub spec fn place_before(place: Int, from: Int, to: Int) -> Int {
  if place == to { return from }
  if from <= place < to { place + 1 } else if to < place <= from { place - 1 } else { place }
}

// The only change is that one site has moved in its lane, and the rest have kept their order.
pub spec fn is_move(now: Network, was: Network, move: Move) -> Bool {
  is_reordering(now, was)
    and is_within(move, was)
    and (every place, site in now.regions[move.region].lane {
      site == was.regions[move.region].lane[place_before(place, move.from, move.to)]
    })
    and every at, each in was.regions { at == move.region or now.regions[at].lane == each.lane }
}

pub fn Network.move_site(edit self, move: Move) {
  proved require is_within(move, self)
  claim terminates
  claim never panics
  claim is_move(self, old self, move)

  var place = move.from
  while place != move.to {
    decreases (move.to - place).abs()
    invariant is_move(self, old self, Move { ..move, to: place })

    next: Size = if place < move.to { place + 1 } else { place - 1 }
    @swap_in_lane(move.region, place, next)
    place = next
  }
}

pub fn Network.after(self, move: Move) -> Network {
  proved require is_within(move, self)
  claim terminates
  claim never panics
  claim is_move(result, self, move)

  var moved = copy self
  moved.move_site(move)
  moved
}

// `history` has the lanes at first, and then after each of the moves.
pub spec fn is_history(history: [Network], moves: [Move]) -> Bool {
  history.size == moves.size + 1
    and (every at, move in moves { is_move(history[at + 1], history[at], move) })
    and every each in history { is_reordering(each, history[0]) }
}

pub proof fn reverse_undoes(start: Network, moved: Network, back: Network, move: Move) {
  require is_move(moved, start, move), is_move(back, moved, move.reversed())
  claim back == start

  prove every place, site in back.regions[move.region].lane {
    site == start.regions[move.region].lane[place]
  }
}
