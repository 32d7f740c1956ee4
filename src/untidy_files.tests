// Helpers that make files as people write them, with awkward names and uneven spacing.
import random
import ./network { Network, Region, Site, SiteId }

// Some of these are keywords or numbers, and some are parts of others.
const names: List<Text> = [
  "a",
  "A",
  "aa",
  "aaa",
  "ab",
  "site",
  "region",
  "gion",
  "1",
  "10",
  "é",
  "東京",
  "\u{feff}a",
  "a\u{a0}b",
]

pub fn random_network(edit rng: random.Rng) -> Network {
  most = if rng.chance(0.5) { 12 } else { 40 }
  sites = rng.sample(names, 1 + rng.below(6)).map(name => Site { name, limit: rng.below(most) })
  ids = List<SiteId>.filled_by(sites.size, id => id)
  regions = rng.sample(names, 1 + rng.below(6)).map(name => {
    Region { name, demand: rng.below(12), lane: rng.sample(ids, 1 + rng.below(ids.size)) }
  })

  Network(sites, regions)
}

// The network after somebody's edit. Sites and regions come, go and change order, every figure is
// new, and some lanes are as they were.
pub fn edited_network(edit rng: random.Rng, was: Network) -> Network {
  if rng.chance(0.2) { return random_network(edit rng) }

  var site_names = was.sites.map(site => copy site.name)
  site_names.push_unique(names[rng.below(names.size)])
  sites = most_of(edit rng, site_names).map(name => Site { name, limit: rng.below(40) })
  var region_names = was.regions.map(region => copy region.name)
  region_names.push_unique(names[rng.below(names.size)])
  regions = most_of(edit rng, region_names).map(name => {
    var lane = List<SiteId>()
    if was.regions.first_where(region => region.name == name) is some(before) {
      lane = before.lane.filter_map(id => sites.find_where(site => site.name == was.sites[id].name))
    }

    if lane.is_empty() or rng.chance(0.2) { lane.push_unique(rng.below(sites.size)) }
    if rng.chance(0.3) { rng.shuffle(edit lane) }
    Region { name, demand: rng.below(12), lane }
  })

  Network(sites, regions)
}

// All of them, or all but one, in any order.
fn most_of(edit rng: random.Rng, all: [Text]) -> List<Text> {
  rng.sample(all, max(all.size - rng.below(2), 1))
}

fn one_of(edit rng: random.Rng, choices: [Str]) -> Text { choices[rng.below(choices.size)] }

const broken_comment = "# a\r \x0b\x0c\t\u{85}\u{2028}\u{2029}"

fn untidy_line(edit rng: random.Rng, words: [Text]) -> Text {
  var line = one_of(edit rng, ["", "", " ", "\t"])
  for at, word in words {
    if at > 0 {
      line.add(one_of(edit rng, [" ", " ", "   ", "\t", " \x0c", "\r"]))
    }

    line.add(word)
  }

  line + one_of(edit rng, ["", "", "  ", "#", "# a aa", " # region a 1 a # é\x1b", broken_comment])
}

fn untidy_number(edit rng: random.Rng, number: Int) -> Text { number.zero_pad(1 + rng.below(3)) }

// A file that describes the network. With the same seed, a network whose lanes are in another order
// gets the same comments, spacing and order of lines.
pub fn untidy_file(described: Network, seed: u32) -> Text {
  var rng = random.new(seed), lines = List<Text>(), sites_done = 0, regions_done = 0
  while sites_done < described.sites.size or regions_done < described.regions.size {
    var words = List<Text>()
    if rng.chance(0.5) and described.regions.get(regions_done) is some(region) {
      words = ["region", region.name, untidy_number(edit rng, region.demand)]
      for site in region.lane { words.push(described.sites[site].name) }
      regions_done += 1
    } else if rng.chance(0.7) and described.sites.get(sites_done) is some(site) {
      words = ["site", site.name, untidy_number(edit rng, site.limit)]
      sites_done += 1
    }

    lines.push(untidy_line(edit rng, words))
  }

  var text = "\u{feff}".repeat(rng.below(3))
  for at, line in lines {
    if at > 0 { text.add(one_of(edit rng, ["\n", "\r\n"])) }
    text.add(line)
  }

  text + one_of(edit rng, ["", "\n", "\r\n", "\r", "\n\n "])
}
