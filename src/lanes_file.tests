import random
import ./untidy_files { random_network, untidy_file }

fn refusal(text: Str) -> Text {
  _ = parse(text) catch problem { return "{problem}" }
  "accepted"
}

test "sites and regions may come in any order, among comments and blank lines" {
  read = parse("\u{feff}# top\r\nregion r 7\tb a#why\r\n\r\n site a 10\nsite b 0 # drained")
  expect read.sites == [Site { name: "a", limit: 10 }, Site { name: "b", limit: 0 }]
  expect read.regions == [Region { name: "r", demand: 7, lane: [1, 0] }]
}

test "a mistake is refused, with its line" {
  start = "site a 1\nregion r 1 a\n"
  expect refusal(start + "stie b 1") == "line 3: expected site or region, but found stie"
  expect refusal(start + each("site b", "site b 1 2")) == "line 3: expected site NAME LIMIT"
  expect refusal(start + "region s 1") == "line 3: expected region NAME DEMAND SITE..."
  expect refusal(start + "site a 2") == "line 3: there's already a site named a"
  expect refusal(start + "region r 2 a") == "line 3: there's already a region named r"
  expect refusal(start + "region s 1 a A") == "line 3: there's no site named A"
  expect refusal(start + "region s 1 a a") == "line 3: a is in this lane twice"
  expect refusal(start + "site \x1b[2J 1") == "line 3: it has a control character"
  expect refusal("") == "there are no sites"
  expect refusal("site a 1") == "there are no regions"
}

const stray_breaks: List<Text> = ["\r", "\x0b", "\x0c", "\u{85}", "\u{2028}", "\u{2029}"]

fn stray_break_refusal(line_number: Int) -> Text {
  "line {line_number}: the comment has a stray line break with text after it"
}

test "a region after any stray line break in a comment is refused" {
  expect refusal("site a 100\nsite b 100\nregion r1 60 a b # x{each(stray_breaks)}region r2 60 b a")
    == stray_break_refusal(3)
}

test "a file that's all one comment is refused for its stray line breaks, and not as empty" {
  expect refusal("# lanes\rsite a 100\rregion r1 60 a\r") == stray_break_refusal(1)
}

// None of these is a space, a tab or a stray break, though most look like one or share its bytes.
const comment_texts: List<Text> = [
  "x",
  "#",
  "\0",
  "\x1c",
  "Å",
  "…",
  "\u{a0}",
  "\u{2027}",
  "\u{feff}",
]

test "a comment is refused just if it has text somewhere after a stray line break" {
  pieces = stray_breaks + [" ", "\t"] + comment_texts
  var comment = "#", is_broken = false, is_hiding = false
  for _ in 0..3 {
    piece = each(pieces)
    comment.add(piece)
    if is_broken and comment_texts.has(piece) { is_hiding = true }
    if stray_breaks.has(piece) { is_broken = true }
  }

  expect refusal("site a 1\nregion r 1 a{comment}\nsite b 1")
    == if is_hiding { stray_break_refusal(2) } else { "accepted" }
}

test "whatever ends a commented line, the next site or region is never left out" (seed: u32) {
  var rng = random.new(seed)
  described = random_network(edit rng)
  lines = untidy_file(described, seed).split('\n').list()
  joined = rng.below(lines.size)
  ending = " # note{each(stray_breaks)}{each("", " \t", "\r\u{85}")}"
  text = lines[..=joined].join("\n") + ending + lines[joined + 1..].join("\n")
  read = parse(text) catch problem {
    expect "{problem}" == stray_break_refusal(joined + 1)
    return
  }

  expect read == described
}

test "a number has to be in plain digits" {
  number = each("-1", "+1", "1.5", "1,000", "9k")
  expect refusal("site a 1\nregion r {number} a")
    == "line 2: expected a number of queries in plain digits, but found {number}"
}

test "the limits and the demands each have to add up within an Int" {
  largest = "site a 9223372036854775807\nregion r 9223372036854775807 a\n"
  expect refusal(largest) == "accepted"
  expect refusal(largest + each("site b 1", "region s 1 a"))
    == "line 3: 1 takes the total past 9,223,372,036,854,775,807"
  expect refusal("site a 9223372036854775808\nregion r 1 a").contains("takes the total past")
}

test "damaged text is read or refused, and never panics" (position: u16, inserted: Text) {
  text = "site a 10\nsite b 20 # spare\nregion r 5 a b\n"
  at = Int(position) % text.size
  _ = refusal("{text[..at]}{inserted}{text[at + 1..]}")
}

const untidy = "\u{feff}region a 1\ta  region aa# a\r\nsite a 1\n# region\nsite aa 2\nsite region 3\n region é 2 aa a"

test "rewriting the lanes keeps everything else in the text" {
  var read = parse(untidy)
  expect with_lanes(untidy, read) == untidy
  read.swap_in_lane(0, 0, 2)
  read.swap_in_lane(1, 0, 1)
  expect with_lanes(untidy, read)
    == "\u{feff}region a 1\taa  region a# a\r\nsite a 1\n# region\nsite aa 2\nsite region 3\n region é 2 a aa"
}

test "rewritten lanes read back as they were" (swaps: List<(Bool, u8, u8)>) {
  var read = parse(untidy)
  for (is_second, first, second) in swaps {
    region = if is_second { 1 } else { 0 }
    size = read.regions[region].lane.size
    read.swap_in_lane(region, first % size, second % size)
  }

  expect parse(with_lanes(untidy, read)) == read
}

test "a region on the first line is rewritten in its own place, after any byte order marks" {
  marks = "\u{feff}".repeat(each(0..4))
  sites = "site a 1\nsite b 1\nsite c 1\n"
  text = "{marks}region x 1 a b\nregion y 1 b c\n{sites}"
  var read = parse(text)
  read.swap_in_lane(0, 0, 1)
  expect with_lanes(text, read) == "{marks}region x 1 b a\nregion y 1 b c\n{sites}"
}

test "however a file is laid out, it's read rightly, and a rewrite changes only its lanes" (
  seed: u32,
  layout: u32,
) {
  var rng = random.new(seed)
  described = random_network(edit rng)
  text = untidy_file(described, layout)
  expect parse(text) == described

  var regions = copy described.regions
  for edit region in regions { rng.shuffle(edit region.lane) }
  reordered = Network(described.sites, regions)
  expect with_lanes(text, reordered) == untidy_file(reordered, layout)
  expect parse(with_lanes(text, reordered)) == reordered
}

expect sample().sites.size == 12
