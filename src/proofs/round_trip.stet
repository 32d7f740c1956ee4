// A file that's rewritten with reordered lanes reads back as those lanes. The proof goes from words
// to lines, and then to the whole text.
part of lanes_file

pub proof fn saved_file_reads_back(text: Str, reordered: Network) {
  claim if parse(text) returns opened and is_reordering(reordered, opened) {
    if with_lanes(text, reordered) returns saved { parse(saved) == reordered }
  }
}

proof fn rewritten_describes(text: [u8], opened: Network, reordered: Network) {
  require describes(text, opened), is_reordering(reordered, opened)
  claim describes(rewritten(text, reordered), reordered)

  lines = lines_in(text)
  names_are_words(lines, opened.sites)
  prove every at, region in opened.regions {
    reordered.regions[at].lane.size == region.lane.size
  } by {
    permutation_size(reordered.regions[at].lane, region.lane)
  }

  parts_have_no_breaks(without_marks(text))
  relaned_rows(lines, reordered)
  new_lines = relaned(lines, reordered)
  joined_lines_split(new_lines)
  no_mark_before_keyword(new_lines[0], new_lines.join("\n"))
  marks_are_dropped(text, new_lines.join("\n"))
  prove lines_in(rewritten(text, reordered)) == new_lines
}

spec fn is_word(word: [u8]) -> Bool {
  word.size > 0 and every byte in word { not byte.is_space() and byte != '#' }
}

spec fn are_names(sites: [Site]) -> Bool {
  every site in sites { is_word(site.name) and is_printable(site.name) }
}

// A site's name was read as one word, so it's still one word when it's written in a lane.
proof fn names_are_words(lines: [List<u8>], sites: [Site]) {
  require every line in lines { is_known(row_of(line)) }
  require describes_sites(rows_with("site", lines), sites)
  claim are_names(sites)

  prove every line in lines {
    every word in row_of(line) { is_word(word) }
  }
}

spec fn is_break(text: [u8]) -> Bool { text.size == 0 or text[0].is_space() }

proof fn first_word_splits(space: [u8], word: [u8], rest: [u8]) {
  require every byte in space { byte.is_space() }
  require is_word(word), is_break(rest)
  claim (space + word + rest).word_list() == [word] + rest.word_list()
}

proof fn refilled_words(text: [u8], words: [List<u8>]) {
  require words.size == text.word_list().size
  require every word in words { is_word(word) }
  require not text.has('#'), not text.has('\n')
  decreases words.size

  spec filled = refilled(text, words)
  claim filled.word_list() == words and not filled.has('#') and not filled.has('\n')
  claim if is_break(text) { is_break(filled) }

  if words.size > 0 {
    start = text.word_start(0)
    rest = text[text.word_end(start)..]
    refilled_words(rest, words[1..])
    first_word_splits(text[..start], words[0], refilled(rest, words[1..]))
  }
}

proof fn reworded_row(line: [u8], words: [List<u8>]) {
  require words.size == row_of(line).size, not line.has('\n')
  require every word in words { is_word(word) }
  claim row_of(reworded(line, words)) == words and not reworded(line, words).has('\n')
  claim hides_text(reworded(line, words)) == hides_text(line)

  before_comment = line.cut('#').0
  refilled_words(before_comment, words)
  prove reworded(line, words).cut('#').0 == refilled(before_comment, words)
  prove comment_in(reworded(line, words)) == comment_in(line)
}

spec fn are_known(lines: [List<u8>]) -> Bool {
  every line in lines {
    is_known(row_of(line)) and not hides_text(line) and not line.has('\n')
  }
}

// Each of these rows has as many words for its lane as the network's region has sites.
spec fn have_room(rows: [List<List<u8>>], network: Network) -> Bool {
  rows.size <= network.regions.size
    and every at, row in rows { row.size == first_lane_word + network.regions[at].lane.size }
}

// Only the lanes' words change. The proof takes one line at a time, from the end.
proof fn relaned_rows(lines: [List<u8>], network: Network) {
  require are_known(lines), are_names(network.sites), have_room(rows_with("region", lines), network)
  decreases lines.size

  spec new_lines = relaned(lines, network)
  spec rows = rows_with("region", lines)
  spec new_rows = rows_with("region", new_lines)
  claim are_known(new_lines) and rows_with("site", new_lines) == rows_with("site", lines)
  claim new_rows.size == rows.size and every at, row in rows {
    new_rows[at] == row[..first_lane_word] + lane_words(network, at)
  }

  if lines.last() is some(last) {
    earlier = lines[..lines.size - 1]
    new_earlier = relaned(earlier, network)
    new_last = new_lines[lines.size - 1]
    prove lines == earlier + [last] and new_lines == new_earlier + [new_last]
    one_more_row("site", earlier, last)
    one_more_row("region", earlier, last)
    one_more_row("site", new_earlier, new_last)
    one_more_row("region", new_earlier, new_last)
    relaned_rows(earlier, network)
    if begins_with(row_of(last), "region") {
      relaned_line(last, network, rows_with("region", earlier).size)
    }
  }
}

proof fn relaned_line(line: [u8], network: Network, region: Int) {
  require is_known(row_of(line)),
    begins_with(row_of(line), "region"),
    not line.has('\n'),
    are_names(network.sites)
  require 0 <= region < network.regions.size
  require row_of(line).size == first_lane_word + network.regions[region].lane.size

  spec words = row_of(line)[..first_lane_word] + lane_words(network, region)
  claim row_of(reworded(line, words)) == words and not reworded(line, words).has('\n')
  claim hides_text(reworded(line, words)) == hides_text(line)
  claim is_known(words) and begins_with(words, "region")

  reworded_row(line, words)
}

proof fn one_more_row(keyword: [u8], lines: [List<u8>], line: List<u8>) {
  claim rows_with(keyword, lines + [line])
    == if begins_with(row_of(line), keyword) {
      rows_with(keyword, lines) + [row_of(line)]
    } else {
      rows_with(keyword, lines)
    }
}

proof fn parts_have_no_breaks(text: [u8]) {
  claim every line in text.parts('\n') { not line.has('\n') }
}

proof fn joined_lines_split(lines: [List<u8>]) {
  require lines.size > 0, every line in lines { not line.has('\n') }
  decreases lines.size
  claim lines.join("\n").parts('\n') == lines

  if lines.size > 1 { joined_lines_split(lines[..lines.size - 1]) }
}

// A mark there would be the start of the first word, which has to be a keyword.
proof fn no_mark_before_keyword(first_line: [u8], body: [u8]) {
  require first_line == body.parts('\n')[0], is_known(row_of(first_line))
  claim not body.starts_with(byte_order_mark)
}

proof fn marks_are_dropped(text: [u8], body: [u8]) {
  require not body.starts_with(byte_order_mark)
  decreases text.size
  claim without_marks(text[..text.size - without_marks(text).size] + body) == body

  if text.starts_with(byte_order_mark) {
    rest = text[byte_order_mark.size..]
    marks_are_dropped(rest, body)
  }
}
