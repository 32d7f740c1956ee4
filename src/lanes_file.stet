// The text file that describes a network. It has a line for each site and each region, in any
// order, and a # begins a comment:
//
//     site NAME LIMIT
//     region NAME DEMAND SITE...
import system
import ./network { Network, Rate, Region, Site, SiteId, are_regions, are_sites, is_lane }

pub data Invalid { line_number: Int?, reason: Text }

pub Invalid is Shown {
  fn text(self) -> LogLine {
    reason = system.unquoted_line(@reason)
    if @line_number is some(number) { "line {number}: {reason}" } else { reason }
  }
}

type Line { number: Int, words: List<Str> }

fn Line.invalid(self, take reason: Text) -> Invalid { Invalid { line_number: @number, reason } }

const byte_order_mark = "\u{feff}"

// A region's lane begins after the keyword, its name and its demand.
const first_lane_word = 3

// The text after its byte order marks. A file that has been through two editors may have two.
fn body_of(text: Str) -> Str {
  var body = text
  while body.strip_prefix(byte_order_mark) is some(rest) { body = rest }
  body
}

// The CR of a CR LF stays on its line, where it counts as white space.
fn lines_of(body: Str) -> List<Str> { body.split('\n').list() }

fn words_of(line: Str) -> List<Str> { line.cut('#').0.words().list() }

pub fn parse(text: Str) -> Network {
  var site_lines = List<Line>(), region_lines = List<Line>()
  for index, content in lines_of(body_of(text)) {
    line = Line { number: index + 1, words: words_of(content) }
    keyword = line.words.first() else continue
    if line.words.any(word => word.chars.any(char => char.is_unsafe_to_print())) {
      fail line.invalid("it has a control character")
    }

    match keyword {
      "site" => site_lines.push(line)
      "region" => region_lines.push(line)
      else => fail line.invalid("expected site or region, but found {keyword}")
    }
  }

  if site_lines.is_empty() {
    fail Invalid { line_number: none, reason: "there are no sites" }
  }

  if region_lines.is_empty() {
    fail Invalid { line_number: none, reason: "there are no regions" }
  }

  sites = parse_sites(site_lines)
  regions = parse_regions(region_lines, sites)
  Network(sites, regions)
}

fn parse_sites(lines: [Line]) -> List<Site> {
  claim if succeeds and lines.size > 0 { are_sites(result) }

  var sites = List<Site>(), names = Set<Text>(), total = 0
  for line in lines {
    [_, name, number] = line.words else fail line.invalid("expected site NAME LIMIT")
    if names.has(name) { fail line.invalid("there's already a site named {name}") }
    names.add(name)
    sites.push(Site { name, limit: parse_rate(line, number, edit total) })
  }

  sites
}

fn parse_regions(lines: [Line], sites: [Site]) -> List<Region> {
  claim if succeeds and lines.size > 0 { are_regions(result, sites.size) }

  var site_ids = Map<Text, SiteId>()
  for id, site in sites { site_ids[site.name] = id }
  prove every _, id in site_ids { id < sites.size }

  var regions = List<Region>(), names = Set<Text>(), total = 0
  for at, line in lines {
    invariant regions.size == at and total == regions.sum(region => region.demand)
    invariant every region in regions {
      names.has(region.name) and is_lane(region.lane, sites.size)
    }

    invariant regions.all_distinct(region => region.name)

    [_, name, number, _, ..] =
      line.words else fail line.invalid("expected region NAME DEMAND SITE...")

    if names.has(name) { fail line.invalid("there's already a region named {name}") }
    names.add(name)
    demand = parse_rate(line, number, edit total)
    regions.push(Region { name, demand, lane: parse_lane(line, site_ids) })
  }

  regions
}

fn parse_lane(line: Line, site_ids: Map<Text, SiteId>) -> List<SiteId> {
  claim if succeeds {
    result.size == line.words.size - first_lane_word
      and result.all_distinct(site => site)
      and every at, site in result { site_ids.get(line.words[first_lane_word + at]) == site }
  }

  var lane = List<SiteId>()
  for name in line.words[first_lane_word..] {
    site = site_ids.get(name) else fail line.invalid("there's no site named {name}")
    if lane.has(site) { fail line.invalid("{name} is in this lane twice") }
    lane.push(site)
  }

  lane
}

// Reads a limit or a demand, and adds it to the total of its kind.
fn parse_rate(line: Line, word: Str, edit total: Int) -> Rate {
  if not word.bytes.all(byte => byte.is_digit()) {
    fail line.invalid("expected a number of queries in plain digits, but found {word}")
  }

  too_large = line.invalid("{word} takes the total past {Int.max_value().with_commas()}")
  rate = word.to_int() else fail too_large
  total = total.checked_add(rate) else fail too_large
  rate
}

pub fn region_line(of: Network, region: Region) -> Text {
  "region {region.name} {region.demand} {of.site_names(region.lane).join(" ")}"
}

// Returns the text with its lanes in the order that `reordered` has them, which has to be the
// network that the text describes, apart from that order. Comments and spacing are kept.
pub fn with_lanes(text: Str, reordered: Network) -> Text {
  body = body_of(text)
  var output = copy text[..text.size - body.size], region = 0
  for index, line in lines_of(body) {
    if index > 0 { output.push('\n') }
    if words_of(line).first() == "region" {
      output.add(with_lane(line, reordered.site_names(reordered.regions[region].lane)))
      region += 1
    } else {
      output.add(line)
    }
  }

  output
}

fn with_lane(line: Str, lane: [Text]) -> Text {
  var output = "", rest = line
  for at, word in words_of(line) {
    (space, some(after)) = rest.cut_text(word) else panic("a line contains its own words")
    output.add(space)
    output.add(if at < first_lane_word { word } else { lane[at - first_lane_word] })
    rest = after
  }

  output + rest
}

const sample_bytes: [u8] = embed "../examples/world.lanes"

// The network that's shown when no file is named.
pub fn sample() -> Network {
  text = sample_bytes.utf8() else panic("the sample is UTF-8")
  parse(text) catch _ { panic("the sample is valid") }
}
