import clock
import random
import ./network { Network }
import ./outage_model { model_outages }
import ./panels { figures_in, is_shortened, panel_rows, read_table }
import ./screens { Screen, down, escape, random_name, right, sample, up }
import ./suggestion_model { ModelMove, model_list, strained_network }

const table_title = "After each region's best move"

// Types the keys, and returns the list's rows.
fn list_after(edit screen: Screen, keys: Str) -> List<Text> {
  screen.session.send_keys(keys)
  rows = panel_rows(screen.frame(), table_title)[1..].map(row => row.words().join(" "))
  rows.filter(row => not row.is_empty())
}

const sample_rows: List<Text> = [
  "east-eu 54,000 4",
  "germany 54,000 4",
  "se-asia 147,000 5",
  "gulf 147,000 6",
  "us-west 391,000 11",
]

fn with_regions_reversed(text: Str) -> Text {
  lines = text.lines()
  regions = lines.filter(line => line.starts_with("region"))
  (lines.filter(line => not regions.has(line)) + regions.reversed()).join("\n")
}

test "f lists each region's best move, whatever their order, and Esc changes nothing" {
  var screen = Screen(each(sample(), with_regions_reversed(sample())))
  before = screen.press("")
  expect screen.press("f").contains("Now: 391,000 stranded and 12 toppled")
  expect list_after(edit screen, "") == sample_rows
  expect screen.selected_row("").contains("east-eu")
  expect screen.selected_row(down).contains("germany")
  expect screen.press(escape) == before
  _ = screen.press("q")
  expect screen.session.has_quit() and screen.unsaved_lines().is_empty()
}

test "c allows changes of first choice, which are marked, until it's pressed again" {
  rows: List<Text> = [
    "east-eu 0 2 first choice",
    "germany 54,000 4",
    "france 54,000 4 first choice",
    "nordics 54,000 4 first choice",
    "gulf 123,000 5 first choice",
    "se-asia 147,000 5",
    "us-west 391,000 11",
    "canada 391,000 11 first choice",
  ]
  var screen = Screen(sample())
  expect screen.press("f").contains("Changes of first choice are forbidden")
  expect screen.press("c").contains("Changes of first choice are allowed")
  expect list_after(edit screen, "") == rows
  _ = screen.press(escape)
  expect list_after(edit screen, "f") == rows
  expect list_after(edit screen, "{down.repeat(7)}c") == sample_rows
  expect screen.selected_row("").contains("east-eu")
}

test "Enter makes the selected move, which one u takes back" {
  var screen = Screen(sample())
  text = screen.press("f{down}\r")
  expect text.contains("* germany 44,000 fra[iad]ams lhr") and text.contains("Better: fra, sin.")
  expect list_after(edit screen, "f") == ["se-asia 0 1", "gulf 0 2", "us-west 54,000 3"]
  _ = screen.press(escape)
  expect screen.press("u").contains("germany 44,000 fra ams lhr[iad]")
  expect not screen.app.has_changes()
}

test "the site that moved last is in view, whichever panel has the focus" {
  var screen = Screen(sample())
  _ = screen.press(each("", "\t"))
  expect screen.press(each("f{down}{down}\r", "{right}>fa")).contains("sin[nrt]bom sjc")
}

test "q asks again after a suggestion has been taken" {
  var screen = Screen(sample())
  expect screen.press("{right}>qf{each("\r", "a")}q").contains("q again to quit")
  expect not screen.session.has_quit()
}

const stuck = """
  site a 100
  site b 150
  site c 100
  site d 100
  region r1 80 b a c
  region r2 80 c d a
  region r3 60 a d
  """

test "an empty list says that no single move helps, and Enter and a do nothing" {
  var screen = Screen(stuck)
  text = screen.press(each("f", "fc"))
  expect text.contains("No single move helps") and text.contains("220 stranded and 3 toppled")
  expect screen.press(each("\r", "a", "a\r")) == text and not screen.app.has_changes()
}

test "the main screen's keys do nothing in the list" {
  var screen = Screen(sample())
  _ = screen.press(">f")
  before = copy screen.app
  _ = screen.press(each(">", "<", "u", "s", "qq"))
  expect screen.app.survey == before.survey and screen.app.ledger.baseline == before.ledger.baseline
  expect not screen.session.has_quit()
}

test "at 80 by 24, all the main screen's keys are shown" {
  var screen = Screen(sample())
  expect screen.press("").lines().last()
    == "↑↓←→ pick tab panel <> move u undo f suggest enter rounds s save r reload q quit"
}

// Types the keys, and returns all the words in the dialog, as one line.
fn words_after(edit screen: Screen, keys: Str) -> Text {
  screen.press(keys).replace("│", " ").words().list().join(" ")
}

test "the selected row says which site moves, its lane before and after, and what gets better" {
  var screen = Screen(each(sample(), with_regions_reversed(sample())))
  for at, (moved, from, before, after, better) in [
    ("east-eu: lhr", 3, "fra ams lhr bom", "fra lhr ams bom", "fra, sin"),
    ("germany: iad", 4, "fra ams lhr iad", "fra iad ams lhr", "fra, sin"),
    ("se-asia: nrt", 3, "sin bom nrt sjc", "sin nrt bom sjc", "sin"),
    ("gulf: jnb", 3, "bom fra jnb sin", "bom jnb fra sin", "sin"),
    ("us-west: ord", 3, "sjc sea ord nrt", "sjc ord sea nrt", "sjc"),
  ] {
    text = words_after(edit screen, if at == 0 { "f" } else { down })
    expect text.contains("{moved} moves from place {from} to place 2")
    expect text.contains("Before: {before} After: {after} Better: {better} ↑↓")
  }
}

test "a move that changes a first choice shows its new lane" {
  (row, lane) = each([
    (0, "lhr fra ams bom"),
    (2, "lhr ams fra iad"),
    (3, "lhr ams fra"),
    (4, "jnb bom fra sin"),
    (7, "ord sea iad"),
  ])
  var screen = Screen(sample())
  expect words_after(edit screen, "fc{down.repeat(row)}").contains("After: {lane} Better:")
}

test "the list scrolls" {
  regions = List.filled_by(40, id => "region r{id.zero_pad(2)} 1 a b c\n").join("")
  var screen = Screen("site a 40\nsite b 39\nsite c 40\n{regions}")
  for id in 0..40 {
    expect screen.selected_row(if id == 0 { "f" } else { down }).starts_with("r{id.zero_pad(2)}")
  }

  expect screen.selected_row(up.repeat(50)).starts_with("r00")
}

test "with 14 long names the lanes are whole, and the outages that don't fit are counted" {
  names = List.filled_by(14, id => "a-long-site-{id.zero_pad(4)}")
  region = "r".repeat(40)
  var text = "region {region} 2 {names.join(" ")}\n"
  for id, name in names { text.add("site {name} {if id < 2 { 1 } else { 2 }}\n") }

  // The second site goes out of reach, so it's spared in every outage but its own.
  after = [names[0], names[2], names[3], names[1]] + names[4..]
  better = "all sites up, {names[0]}, {names[2]}, and 11 more"
  var screen = Screen(text)
  expect words_after(edit screen, "f").contains(
    "{region}: {names[1]} moves from place 2 to place 4 "
      + "Before: {names.join(" ")} After: {after.join(" ")} Better: {better} ↑↓"
  )
}

// The same network as a file, with names within README.md's limits and figures scaled up.
fn with_long_names(edit rng: random.Rng, plan: Network, scale: Int) -> Text {
  var text = "", names = List<Text>()
  for id, site in plan.sites {
    names.push(random_name(edit rng, "ABCDE".char_list()[id], 16))
    text.add("site {names[id]} {site.limit * scale}\n")
  }

  for at, region in plan.regions {
    name = random_name(edit rng, "αβγδεζ".char_list()[at], 40)
    lane = region.lane.map(site => copy names[site]).join(" ")
    text.add("region {name} {region.demand * scale} {lane}\n")
  }

  text
}

fn model_details(plan: Network, move: ModelMove) -> Text {
  lane = plan.regions[move.region].lane.map(site => copy plan.sites[site].name)
  "{move.name()}: {lane[move.from]} moves from place {move.from + 1} to place {move.to + 1} "
    + "Before: {lane.join(" ")} After: {move.lane()} Better: {move.better.join(", ")} ↑↓"
}

test "on any network and screen, the list shows what a slow model finds, with each figure whole" (
  seed: u32,
  may_change_first: Bool,
  is_usual: Bool,
) {
  var rng = random.new(seed)
  unscaled = strained_network(edit rng)
  scale = 10.pow(rng.below(if is_usual { 7 } else { 17 }))
  var screen = Screen(with_long_names(edit rng, unscaled, scale))
  plan = copy screen.app.network()
  moves = model_list(plan, may_change_first)
  stranded = model_outages(plan).sum(outage => outage.stranded)
  toppled = model_outages(plan).sum(outage => outage.toppled())

  text = screen.press(if may_change_first { "fc" } else { "f" })
  expect text.contains("Now: {stranded.with_commas()} stranded and {toppled} toppled")
  expect text.contains("No single move helps") == moves.is_empty()

  var numbers = List.filled_by(plan.sites.size + 2, count => Int(count)) + [stranded, toppled]
  for move in moves { numbers.extend([move.stranded, move.toppled]) }
  whole = numbers.map(number => number.with_commas())
  for selected, move in moves {
    if not is_usual {
      screen.session.resize((1 + rng.below(90), 1 + rng.below(30)))
    }

    shown = words_after(edit screen, if selected == 0 { "" } else { down })
    expect figures_in(shown).filter(figure => not whole.has(figure)) == []
    if is_usual { expect shown.contains(model_details(plan, move)) }
    expect_rows(screen.frame(), moves, selected, is_usual)
  }
}

fn expect_rows(frame: tui.Frame, moves: [ModelMove], selected: Int, is_usual: Bool) {
  list = read_table(frame, table_title, selected, moves.size) else {
    expect not is_usual
    return
  }

  for (at, row) in list.rows {
    shown =
      list.expect_figures(row, [("Stranded", moves[at].stranded), ("Toppled", moves[at].toppled)])
    if not is_usual { continue }
    expect shown == 2 and is_shortened(row.words()[0], moves[at].name())
    expect row.text().contains("first choice") == moves[at].is_first_changed
  }
}

// Time passes whenever this is read, so even the sample's search is a long one.
type HurriedClock { ms: Int = 0, step_ms: Int = 10 }

HurriedClock is Clock {
  fn now(self) -> Moment { Moment.epoch() }

  fn monotonic(edit self) -> MonotonicTime {
    @ms += @step_ms
    clock.any_tick(@ms)
  }

  fn monotonic_micros(self) -> Int { @ms * 1000 }
}

fn wait_for_search(edit screen: Screen, until: fn(Str) -> Bool) {
  while not until(screen.press("")) {
    text = screen.press("")
    expect text.contains("Searching") and not text.contains("No single move helps")
    screen.session.advance(1ms)
  }
}

test "a long search shows its progress, takes no Enter, and ends in the same list"
    with Clock = HurriedClock {} {
  var screen = Screen(sample())
  expect screen.press("f\r").contains("of 18 regions tried")
  wait_for_search(edit screen, text => text.contains(table_title))
  expect list_after(edit screen, "") == sample_rows and not screen.app.has_changes()
}

test "a long run of a changes the lanes only when it ends, and Esc drops it"
    with Clock = HurriedClock {} {
  var screen = Screen(sample())
  _ = screen.press("{right}>fa")
  wait_for_search(edit screen, text => text.contains("1 move so far"))
  expect screen.unsaved_lines() == ["us-west: sjc ord sea nrt"]
  if each(false, true) {
    _ = screen.press(escape)
    screen.session.advance(1m)
    expect screen.press("").contains("* Changed. Better: sjc.") and not screen.app.is_searching()
  } else {
    wait_for_search(edit screen, text => text.starts_with("No single outage"))
    expect screen.unsaved_lines().size == 3
  }
}

test "an Esc that's typed during any turn of a changes no lane, and the next key counts" (seed: u32)
    with Clock = HurriedClock {} {
  var rng = random.new(seed)
  Clock.step_ms = [0, 2, 10, 30][rng.below(4)]
  var screen = Screen(with_long_names(edit rng, strained_network(edit rng), 1))
  screen.session.send_keys(if rng.chance(0.5) { "fca" } else { "fa" })
  _ = screen.frame()

  // A key is read when the turn in which it was typed has ended.
  for _ in 0..rng.below(100) {
    if not screen.app.is_searching() { break }
    screen.session.advance(1ms)
    _ = screen.frame()
  }

  _ = screen.press(escape + down)
  screen.session.advance(1m)
  expect screen.press("").contains("Outages") and screen.app.region == 1
  expect not screen.app.has_changes()
}

test "each a waits afresh for an Esc that the terminal may be holding back, even after a stall" {
  var screen = Screen(sample())
  for keys in ["fa", "{escape}fa", "{escape}fa"] {
    screen.session.send_keys(keys, uses_alt: false)
    for pause in [0ms, 1s] + List.filled(11, 5ms) {
      screen.session.advance(pause)
      expect screen.frame().text().contains("Making 3 moves") and not screen.app.has_changes()
    }
  }

  expect screen.press("").contains("* Changed. Better: sjc, fra, sin.")
}
