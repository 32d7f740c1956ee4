// What a lanes file means, for the claims on its reader and its writer. None of this is run.
part of lanes_file

spec fn without_marks(text: [u8]) -> [u8] {
  decreases text.size
  claim result.size <= text.size and result == text[text.size - result.size..]

  if text.starts_with(byte_order_mark) { without_marks(text[byte_order_mark.size..]) } else { text }
}

spec fn lines_in(text: [u8]) -> List<List<u8>> { without_marks(text).parts('\n') }

// A line's row is its words, up to any comment.
spec fn row_of(line: [u8]) -> List<List<u8>> { line.cut('#').0.word_list() }

spec fn comment_in(line: [u8]) -> [u8] { line.cut('#').1 else [] }

// An editor may begin a new line at any of these code points, as well as at a line feed.
spec fn may_end_line(point: Int) -> Bool { point is 0x0b..=0x0d | 0x85 | 0x2028 | 0x2029 }

spec fn is_text(point: Int) -> Bool { point != ' ' and point != '\t' and not may_end_line(point) }

spec fn has_text_after_break(points: [Int]) -> Bool {
  any at, point in points {
    is_text(point) and any earlier in points[..at] { may_end_line(earlier) }
  }
}

// Some of the line's comment could be shown as a line of its own.
spec fn hides_text(line: [u8]) -> Bool {
  opaque

  has_text_after_break(utf8_chars(comment_in(line)))
}

spec fn begins_with(row: [List<u8>], keyword: [u8]) -> Bool { row.size > 0 and row[0] == keyword }

spec fn rows_with(keyword: [u8], lines: [List<u8>]) -> List<List<List<u8>>> {
  lines.map(line => row_of(line)).filter(row => begins_with(row, keyword))
}

spec fn has_printable_chars(word: Str) -> Bool {
  every char in word.chars { not char.is_unsafe_to_print() }
}

spec fn is_printable(word: [u8]) -> Bool {
  opaque

  word.size <= Size.max_items() and is_utf8(word) and has_printable_chars(word)
}

spec fn is_known(row: [List<u8>]) -> Bool {
  (row.size == 0 or begins_with(row, "site") or begins_with(row, "region"))
    and every word in row { is_printable(word) }
}

spec fn spells(word: [u8], number: Int) -> Bool {
  (every byte in word { byte.is_digit() }) and parsed_int(word) == number
}

spec fn describes_site(row: [List<u8>], site: Site) -> Bool {
  row.size == 3 and row[1] == site.name and spells(row[2], site.limit)
}

spec fn describes_lane(row: [List<u8>], lane: [SiteId], sites: [Site]) -> Bool {
  row.size == first_lane_word + lane.size and every place, site in lane {
    site < sites.size and row[first_lane_word + place] == sites[site].name
  }
}

spec fn describes_region(row: [List<u8>], region: Region, sites: [Site]) -> Bool {
  describes_lane(row, region.lane, sites)
    and row[1] == region.name
    and spells(row[2], region.demand)
}

spec fn describes_sites(rows: [List<List<u8>>], sites: [Site]) -> Bool {
  rows.size == sites.size and every at, site in sites { describes_site(rows[at], site) }
}

spec fn describes_regions(rows: [List<List<u8>>], regions: [Region], sites: [Site]) -> Bool {
  rows.size == regions.size
    and every at, region in regions { describes_region(rows[at], region, sites) }
}

// The text has a line for each site and each region, in order, and otherwise only comments and
// blank lines. No comment hides any text.
pub spec fn describes(text: [u8], network: Network) -> Bool {
  lines = lines_in(text)
  (every line in lines { is_known(row_of(line)) and not hides_text(line) })
    and describes_sites(rows_with("site", lines), network.sites)
    and describes_regions(rows_with("region", lines), network.regions, network.sites)
}

// The text with these words in place of its own, and all its white space as it was.
spec fn refilled(text: [u8], words: [List<u8>]) -> [u8] {
  decreases words.size

  word = words.first() else return text
  start = text.word_start(0)
  text[..start] + word + refilled(text[text.word_end(start)..], words[1..])
}

// The line with these words in place of its own, and its comment as it was.
spec fn reworded(line: [u8], words: [List<u8>]) -> [u8] {
  before_comment = line.cut('#').0
  refilled(before_comment, words) + line[before_comment.size..]
}

spec fn lane_words(network: Network, region: Int) -> List<List<u8>> {
  if region < 0 or region >= network.regions.size { return [] }
  network.regions[region].lane.map(site => if site < network.sites.size {
    network.sites[site].name.bytes
  } else {
    []
  })
}

// Each region's line gets that region's lane, and the other lines stay as they are.
spec fn relaned(lines: [List<u8>], network: Network) -> List<List<u8>> {
  decreases lines.size
  claim result.size == lines.size

  last = lines.last() else return []
  earlier = lines[..lines.size - 1]
  row = row_of(last)
  if not begins_with(row, "region") { return relaned(earlier, network) + [last] }

  lane = lane_words(network, rows_with("region", earlier).size)
  relaned(earlier, network) + [reworded(last, row[..min(first_lane_word, row.size)] + lane)]
}

// The text with the network's lanes in place of its own, and every other byte as it was.
pub spec fn rewritten(text: [u8], network: Network) -> [u8] {
  text[..text.size - without_marks(text).size] + relaned(lines_in(text), network).join("\n")
}
