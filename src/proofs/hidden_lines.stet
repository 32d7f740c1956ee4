// A site or a region that follows a stray line break is never taken for part of a comment.
part of lanes_file

// This names the breaks by their bytes, so it shares no mistake with `hides_text`.
pub proof fn no_line_hides_in_a_comment(
  text: Str,
  before: Str,
  stray: Str,
  gap: Str,
  keyword: Str,
  rest: Str,
) {
  require before.has('#')
  require stray is "\r" | "\x0b" | "\x0c" | "\u{85}" | "\u{2028}" | "\u{2029}"
  require keyword is "site" | "region"
  require lines_in(text).has(before.bytes + stray.bytes + gap.bytes + keyword.bytes + rest.bytes)
  claim parse(text) fails _

  start = comment_in(before)
  hidden = keyword.bytes + rest.bytes
  line = before.bytes + stray.bytes + gap.bytes + keyword.bytes + rest.bytes
  prove comment_in(line) == start + (stray.bytes + (gap.bytes + hidden))
  utf8_chars_join(start, stray.bytes + (gap.bytes + hidden))
  utf8_chars_join(stray, gap.bytes + hidden)
  utf8_chars_join(gap, hidden)
  prove utf8_chars(stray).size == 1 and may_end_line(utf8_chars(stray)[0])
  prove utf8_chars(hidden).size > 0 and is_text(utf8_chars(hidden)[0])
  break_then_text(utf8_chars(start), utf8_chars(stray), utf8_chars(gap), utf8_chars(hidden))
  prove hides_text(line)
}

proof fn break_then_text(start: [Int], stray: [Int], gap: [Int], hidden: [Int]) {
  require stray.size == 1 and may_end_line(stray[0]), hidden.size > 0 and is_text(hidden[0])

  spec points = start + (stray + (gap + hidden))
  claim has_text_after_break(points)

  at = start.size + 1 + gap.size
  prove points[at] == hidden[0] and points[..at][start.size] == stray[0]
}
