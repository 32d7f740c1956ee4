// A site or a region that follows a stray line break is never taken for part of a comment.
part of lanes_file

// This names the breaks by their bytes, so it shares no mistake with `hides_text`.
pub proof fn no_line_hides_in_a_comment(
  text: Str,
  before: Str,
  stray: Str,
  gap: Str,
  keyword: Str,
  rest: Str,
) {
  require before.has('#')
  require stray is "\r" | "\x0b" | "\x0c" | "\u{85}" | "\u{2028}" | "\u{2029}"
  require keyword is "site" | "region"
  require lines_in(text).has(before.bytes + stray.bytes + gap.bytes + keyword.bytes + rest.bytes)
  claim parse(text) fails _

  start = comment_in(before)
  hidden = keyword.bytes + rest.bytes
  line = before.bytes + stray.bytes + gap.bytes + keyword.bytes + rest.bytes
  prove comment_in(line) == start + (stray.bytes + (gap.bytes + hidden))
  utf8_chars_join(stray, gap.bytes + hidden)
  utf8_chars_join(gap, hidden)
  prove utf8_chars(hidden).size > 0 and is_text(utf8_chars(hidden)[0])
  prove hides_text(line)
}
