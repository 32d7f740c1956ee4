// Fits text into the room that there is. This module draws nothing.
import extra/tui
import ./layout { Area }

// Pads or cuts a name to exactly this many columns.
pub fn to_width(name: Str, width: Size) -> Text {
  shown = tui.truncate(name, width)
  shown + " ".repeat(width - tui.display_width(shown))
}

// Shortens a text by whole words, so that no number in it is cut.
pub fn whole_words(text: Str, width: Size) -> Text {
  if tui.display_width(text) <= width { return text }
  var kept = ""
  for word in text.split(' ') {
    if tui.display_width("{kept}{word} …") > width { break }
    kept.add("{word} ")
  }

  kept + "…"
}

test whole_words {
  "out, round 12", 13 => "out, round 12"
  "out, round 12", 12 => "out, round …"
  "out, round 12", 11 => "out, …"
  "out, round 12", 5  => "…"
}

// Fills each row with as many phrases as fit. Unlike the widgets, this never breaks a name at a
// hyphen.
pub fn wrapped(phrases: [Text], width: Size) -> List<Text> {
  var rows = List<Text>()
  for phrase in phrases {
    if rows.last() is some(last) and tui.display_width("{last} {phrase}") <= width {
      rows[rows.size - 1].add(" {phrase}")
    } else {
      rows.push(tui.truncate(phrase, width))
    }
  }

  rows
}

// As many of the first items as fit, and then "and N more" for any others. No more than `most` are
// tried. If nothing fits, this is the count alone.
pub fn abridged(items: [Text], most: Int, fits: fn([Text]) -> Bool) -> List<Text> {
  var phrases = List<Text>()
  for shown in reverse 0..=min(items.size, most) {
    phrases = copy items[..shown]
    if shown < items.size {
      phrases.push("and {(items.size - shown).with_commas()} more")
    }

    if fits(phrases) { break }
  }

  phrases
}

// Wraps as many of the items as fit, and says how many more there are.
pub fn listed(items: [Text], area: Area) -> List<Text> {
  most = area.width * area.height
  phrases = abridged(items, most, tried => wrapped(tried, area.width).size <= area.height)
  rows = wrapped(phrases, area.width)
  if rows.size <= area.height { rows } else { [] }
}

test "a list says how many items didn't fit" {
  items: List<Text> = ["ams-1", "ams-2", "fra-1", "fra-2"]
  expect listed(items, Area { width: 23, height: 1 }) == ["ams-1 ams-2 fra-1 fra-2"]
  expect listed(items, Area { width: 22, height: 2 }) == ["ams-1 ams-2 fra-1", "fra-2"]
  expect listed(items, Area { width: 22, height: 1 }) == ["ams-1 ams-2 and 2 more"]
  expect listed(items, Area { width: 15, height: 1 }) == ["and 4 more"]
}
