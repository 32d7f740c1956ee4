// The text file that describes a network. It has a line for each site and each region, in any
// order, and a # begins a comment:
//
//     site NAME LIMIT
//     region NAME DEMAND SITE...
part file_format, proofs/hidden_lines, proofs/round_trip

import system
import ./network {
  Network, Rate, Region, Site, SiteId, are_regions, are_sites, is_lane, is_reordering,
}

pub data Invalid { line_number: Int?, reason: Text }

pub Invalid is Shown {
  fn text(self) -> LogLine {
    reason = system.unquoted_line(@reason)
    if @line_number is some(number) { "line {number}: {reason}" } else { reason }
  }
}

type Line { number: Int, words: List<Str> }

fn Line.invalid(self, take reason: Text) -> Invalid { Invalid { line_number: @number, reason } }

const byte_order_mark = "\u{feff}"

// A region's lane begins after the keyword, its name and its demand.
const first_lane_word = 3

// The text after its byte order marks. A file that has been through two editors may have two.
fn body_of(text: Str) -> Str {
  claim result == without_marks(text)

  var body = text
  while body.strip_prefix(byte_order_mark) is some(rest) {
    invariant without_marks(body) == without_marks(text)

    body = rest
  }

  body
}

// The CR of a CR LF stays on its line, where it counts as white space.
fn lines_of(body: Str) -> List<Str> { body.split('\n').list() }

fn words_of(line: Str) -> List<Str> {
  claim result == row_of(line)

  line.cut('#').0.words().list()
}

fn has_control_char(word: Str) -> Bool {
  claim result == not is_printable(word)

  word.chars.any(char => char.is_unsafe_to_print())
}

// An editor may show what follows a stray line break as a line of its own, so there's no telling
// whether it was meant as part of the comment.
fn has_text_after_stray_break(line: Str) -> Bool {
  claim result == hides_text(line)

  comment = line.cut('#').1 else return false
  var is_after_break = false
  spec var done: [Int] = []
  for char in comment.chars {
    invariant done + utf8_chars(_rest) == utf8_chars(comment) and not has_text_after_break(done)
    invariant is_after_break == any point in done { may_end_line(point) }

    match char {
      '\r' | '\x0b' | '\x0c' | '\u{85}' | '\u{2028}' | '\u{2029}' => is_after_break = true
      ' ' | '\t' => {}
      else => if is_after_break { return true }
    }

    spec done = done + [Int(char)]
  }

  false
}

spec fn rows_of(lines: [Line]) -> List<List<List<u8>>> { lines.map(line => line.words) }

pub fn parse(text: Str) -> Network {
  claim never panics
  claim terminates
  claim if succeeds { describes(text, result) }

  // A file is refused only if it describes no network that keeps the rules.
  claim every meant: Network {
    if describes(text, meant) { succeeds and result == meant }
  }

  (site_lines, region_lines) = sort_lines(lines_of(body_of(text)))
  if site_lines.is_empty() {
    fail Invalid { line_number: none, reason: "there are no sites" }
  }

  if region_lines.is_empty() {
    fail Invalid { line_number: none, reason: "there are no regions" }
  }

  sites = parse_sites(site_lines)
  regions = parse_regions(region_lines, sites)
  Network(sites, regions)
}

// Returns the sites' lines and the regions' lines.
fn sort_lines(lines: [Str]) -> (List<Line>, List<Line>) {
  claim succeeds == every line in lines { is_known(row_of(line)) and not hides_text(line) }
  claim if succeeds {
    rows_of(result.0) == rows_with("site", lines)
      and rows_of(result.1) == rows_with("region", lines)
  }

  var site_lines = List<Line>(), region_lines = List<Line>()
  for index, content in lines {
    invariant every line in lines[..index] { is_known(row_of(line)) and not hides_text(line) }
    invariant rows_of(site_lines) == rows_with("site", lines[..index])
    invariant rows_of(region_lines) == rows_with("region", lines[..index])

    line = Line { number: index + 1, words: words_of(content) }
    if has_text_after_stray_break(content) {
      fail line.invalid("the comment has a stray line break with text after it")
    }

    keyword = line.words.first() else continue
    if line.words.any(word => has_control_char(word)) {
      fail line.invalid("it has a control character")
    }

    match keyword {
      "site" => site_lines.push(line)
      "region" => region_lines.push(line)
      else => fail line.invalid("expected site or region, but found {keyword}")
    }
  }

  (site_lines, region_lines)
}

fn parse_sites(lines: [Line]) -> List<Site> {
  proved require lines.size > 0
  claim if succeeds {
    are_sites(result) and describes_sites(rows_of(lines), result)
  }

  claim every meant: List<Site> {
    if are_sites(meant) and describes_sites(rows_of(lines), meant) { succeeds and result == meant }
  }

  var sites = List<Site>(), names = Set<Text>(), total = 0
  for at, line in lines {
    invariant sites.size == at and total == sites.sum(site => site.limit)
    invariant every name: Text {
      names.has(name) == any site in sites { site.name == name }
    }

    invariant sites.all_distinct(site => site.name)
    invariant every meant: List<Site> {
      if describes_sites(rows_of(lines), meant) { sites == meant[..at] }
    }

    [_, name, number] = line.words else fail line.invalid("expected site NAME LIMIT")
    if names.has(name) { fail line.invalid("there's already a site named {name}") }
    names.add(name)
    sites.push(Site { name, limit: parse_rate(line, number, edit total) })
  }

  sites
}

// The map gives each site's position by its name, and has no other names.
spec fn is_index(site_ids: Map<Text, SiteId>, sites: [Site]) -> Bool {
  (every id, site in sites { site_ids.get(site.name) == id })
    and every name, id in site_ids { id < sites.size and sites[id].name == name }
}

fn index_by_name(sites: [Site]) -> Map<Text, SiteId> {
  proved require sites.all_distinct(site => site.name)
  claim is_index(result, sites)

  var site_ids = Map<Text, SiteId>()
  for id, site in sites { site_ids[site.name] = id }

  site_ids
}

fn parse_regions(lines: [Line], sites: [Site]) -> List<Region> {
  proved require lines.size > 0 and are_sites(sites)
  claim if succeeds {
    are_regions(result, sites.size) and describes_regions(rows_of(lines), result, sites)
  }

  claim every meant: List<Region> {
    if are_regions(meant, sites.size) and describes_regions(rows_of(lines), meant, sites) {
      succeeds and result == meant
    }
  }

  site_ids = index_by_name(sites)
  var regions = List<Region>(), names = Set<Text>(), total = 0
  for at, line in lines {
    invariant regions.size == at and total == regions.sum(region => region.demand)
    invariant every name: Text {
      names.has(name) == any region in regions { region.name == name }
    }

    invariant regions.all_distinct(region => region.name)
    invariant every id, region in regions {
      is_lane(region.lane, sites.size) and describes_region(lines[id].words, region, sites)
    }

    invariant every meant: List<Region> {
      if describes_regions(rows_of(lines), meant, sites) { regions == meant[..at] }
    }

    [_, name, number, _, ..] =
      line.words else fail line.invalid("expected region NAME DEMAND SITE...")

    if names.has(name) { fail line.invalid("there's already a region named {name}") }
    names.add(name)
    demand = parse_rate(line, number, edit total)
    regions.push(Region { name, demand, lane: parse_lane(line, site_ids) })
  }

  regions
}

fn parse_lane(line: Line, site_ids: Map<Text, SiteId>) -> List<SiteId> {
  require line.words.size >= first_lane_word
  spec names = line.words[first_lane_word..]
  claim every meant: List<SiteId> {
    if meant.size == names.size
        and meant.all_distinct(site => site)
        and every at, site in meant { site_ids.get(names[at]) == site } {
      succeeds and result == meant
    }
  }

  claim if succeeds {
    result.size == names.size
      and result.all_distinct(site => site)
      and every at, site in result { site_ids.get(names[at]) == site }
  }

  var lane = List<SiteId>()
  for name in line.words[first_lane_word..] {
    site = site_ids.get(name) else fail line.invalid("there's no site named {name}")
    if lane.has(site) { fail line.invalid("{name} is in this lane twice") }
    lane.push(site)
  }

  lane
}

// Reads a limit or a demand, and adds it to the total of its kind.
fn parse_rate(line: Line, word: Str, edit total: Int) -> Rate {
  proved require total >= 0
  claim succeeds
    == (parsed_int(word) is some(rate)
      and spells(word, rate)
      and old total + rate <= Int.max_value())
  claim if succeeds { spells(word, result) and total == old total + result }

  if not word.bytes.all(byte => byte.is_digit()) {
    fail line.invalid("expected a number of queries in plain digits, but found {word}")
  }

  too_large = line.invalid("{word} takes the total past {Int.max_value().with_commas()}")
  rate = word.to_int() else fail too_large
  total = total.checked_add(rate) else fail too_large
  rate
}

// Returns the text with its lanes in the order that `reordered` has them, which has to be the
// network that the text describes, apart from that order. Comments and spacing are kept.
pub fn with_lanes(text: Str, reordered: Network) -> Text {
  claim result == rewritten(text, reordered)
  claim every opened: Network {
    if describes(text, opened) and is_reordering(reordered, opened) { describes(result, reordered) }
  } by {
    rewritten_describes(text, opened, reordered)
  }

  body = body_of(text)
  marks = text[..text.size - body.size]
  lines = lines_of(body)
  var output = copy marks, region = 0
  for index, line in lines {
    invariant output == marks + relaned(lines[..index], reordered).join("\n")
    invariant region == rows_with("region", lines[..index]).size

    if index > 0 { output.push('\n') }
    words = words_of(line)
    if words.first() == "region" {
      new_words = words[..first_lane_word] + lane_names(reordered, region)
      if new_words.size != words.size { panic("a reordered lane has as many sites as before") }
      output.add(with_words(line, new_words))
      region += 1
    } else {
      output.add(line)
    }
  }

  output
}

fn lane_names(network: Network, region: Size) -> List<Str> {
  claim result == lane_words(network, region)

  network.regions[region].lane.map(site => network.sites[site].name[..])
}

// These are the bytes that `words` splits at.
const white_space = ascii_set(" \t\n\r\x0c")

fn with_words(line: Str, words: [Str]) -> Text {
  claim result == reworded(line, words)

  before_comment = line.cut('#').0
  var output = "", rest = before_comment
  for at, word in words {
    invariant output + refilled(rest, words[at..]) == refilled(before_comment, words)

    start = rest.bytes.skip(0, white_space)
    end = start + rest.bytes[start..].find_in_or_end(white_space)
    prove start == rest.bytes.word_start(0) and end == rest.bytes.word_end(start)
    output.add(rest[..start])
    output.add(word)
    rest = rest[end..]
  }

  output + rest + line[before_comment.size..]
}

const sample_bytes: [u8] = embed "../examples/world.lanes"

// The network that's shown when no file is named.
pub fn sample() -> Network {
  text = sample_bytes.utf8() else panic("the sample is UTF-8")
  parse(text) catch _ { panic("the sample is valid") }
}
