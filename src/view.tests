import random
import ./keys_model { Key, KeysModel }
import ./suggestion_model { strained_network }
import ./survey { Survey }
import ./untidy_files { edited_network, random_network, untidy_file }
import ./screens { Screen, dominoes, down, escape, europe, left, right, sample, small, up }

// The words on the screen that are drawn in this style.
fn words_in(edit screen: Screen, is_wanted: fn(Style) -> Bool) -> List<Text> {
  runs = screen.frame().runs().flatten()
  runs.filter(run => is_wanted(run.style)).map(run => copy run.text.trim())
}

test "the screen lists each region with its demand and its lane" {
  var screen = Screen(dominoes)
  text = screen.press("")
  expect text.contains("north 8 [a]b c d") and text.contains("west 1,200 d")
}

test "the screen lists each outage with its chain, what's stranded and what's spare" {
  var screen = Screen(dominoes)
  text = screen.press("")
  expect text.contains("Of 4 outages, 1 would topple other sites and 3 would strand queries")
  expect text.contains("all sites up 0 3,814") and text.contains("a → b → c 5 3,784")
  expect text.contains("d 1,200 14")
}

test "the lanes strike out the sites that fail in the selected outage" {
  var screen = Screen(dominoes)
  expect words_in(edit screen, style => style.strike).is_empty()
  _ = screen.press("\t{down}{down}")
  expect words_in(edit screen, style => style.strike) == ["b", "b"]
  expect words_in(edit screen, style => style.color == :green and style.bold)
    == ["a", "c", "c", "d"]
}

test "each site shows what it has spare after the selected outage, or why it's down" {
  var screen = Screen(dominoes)
  expect screen.press("").contains("a ━━━━·· 2 b ━━━━·· 2 c ━━···· 10 d ━····· 3,800")

  text = screen.press("\t{down}")
  expect text.contains("Spare capacity: a → b → c")
  expect text.contains("a lost b out, round 1 c out, round 2 d ━····· 3,784")
}

test "reordering a lane tries the outages again, and u takes it back" {
  var screen = Screen(dominoes)
  before = screen.press(right.repeat(3))
  text = screen.press(each("<<", "\x1b[1;2D\x1b[1;2D", "\t<<"))
  expect text.contains("north 8 a[d]b c") and text.contains("│a 0 3,804")
  expect text.contains("Of 4 outages, 0 would topple")
  expect screen.press("uu") == before
}

test "the cursor stays in view along a lane that's too long for its panel" {
  names = List.filled_by(12, id => "site{id}")
  sites = names.map(name => "site {name} 9\n").join("")
  var screen = Screen("{sites}region r 1 {names.join(" ")}")
  for name in names[1..] { expect screen.press(right).contains("[{name}]") }
  expect screen.press("").contains("… site10[site11]")
  expect screen.press(left.repeat(20)).contains("[site0]")
}

test "with long names, each site in a lane is whole when it's selected" {
  var screen = Screen(europe, each((80, 24), (100, 24), (120, 24)))
  text = screen.press("")
  expect text.contains("europe-central-germany") and text.contains("700,000 [frankfurt-1]")
  for name in ["frankfurt-2", "amsterdam-1", "london-docklands"] {
    expect screen.selected_row(right).contains("[{name}]")
  }
}

test "the selected region's long name can be read whole" {
  var screen = Screen(europe)
  expect screen.selected_row(down).contains("[london-docklands]")
  expect screen.press("").contains("europe-west-united-kingdom")
}

test "a site with a long name can be read as it's moved" {
  var screen = Screen(europe)
  expect screen.selected_row("{right}>").contains("[frankfurt-2]")
  lines = screen.press("").lines().map(line => copy line)
  expect lines.has("Of 4 outages, 1 would topple other sites and 1 would strand queries")
  expect lines.has("* Changed. Better: frankfurt-1.")
}

test "the sample's lanes, outages and spare capacity fill 80 by 24" {
  var screen = Screen(sample())
  text = screen.press("")
  expect text.contains("│ us-west 46,000 [sjc]sea ord nrt ┃││all sites up 0 495,000 │")
  expect text.contains("│ nordics 15,000 ams fra lhr ┃││fra → ams → lhr → i… 147,000 167,000 │")
  expect text.contains("│ gulf 13,000 bom fra jnb sin ││nrt 0 390,000 │")
  expect text.contains("sin ━━━··· 50,000 nrt ━━━··· 45,000│")
}

test "one long region name doesn't hide the other regions' lanes" {
  var screen = Screen(sample().replace("canada", "northamerica-northeast1"))
  row = screen.selected_row(right)
  expect row.contains("us-west") and row.contains("[sea]")
  expect screen.press(down.repeat(3)).contains("northamerica-northeast1")
}

test "a changed lane is marked, and the status line names the outages that it helps or hurts" {
  var screen = Screen(dominoes)
  expect not screen.press("").contains("*")
  expect screen.press(right.repeat(3) + "<").contains("* Changed. Better: a.")
  expect screen.press("").contains("* north") and not screen.press("").contains("* south")
  expect screen.press("u{left.repeat(3)}>").contains("* Changed. Worse: all sites up, c, d.")
}

test "q asks first if there are unsaved changes, and asks again after another change" {
  var screen = Screen(dominoes)
  expect screen.press(">q").contains("q again to quit") and not screen.session.has_quit()
  expect screen.press(">q").contains("q again to quit") and not screen.session.has_quit()
  _ = screen.press("q")
  expect screen.session.has_quit()
}

test "q quits at once if the changes were saved or taken back" {
  var screen = Screen(dominoes)
  _ = screen.press(each("q", ">sq", ">uq", "><q"))
  expect screen.session.has_quit()
}

fn expect_same(app: App, model: KeysModel) {
  expect app.survey.value == Survey(model.network())
  expect app.ledger.baseline.value == Survey(model.saved_network())
  expect (Int(app.region), Int(app.place)) == (model.now.region, model.now.place)
}

test "on any network, the keys move, undo and save as a plain model does" (seed: u32) {
  var rng = random.new(seed)
  opened = random_network(edit rng)
  var screen = Screen(untidy_file(opened, seed)), model = KeysModel(opened)
  for _ in 0..24 {
    key = Key.all[rng.below(Key.all.size)]
    _ = screen.press(key.typed)
    model.press(key)
    expect_same(screen.app, model)
  }

  _ = screen.press("q")
  expect screen.session.has_quit() == model.unsaved_lines().is_empty()
}

test "suggestions mix with moves, undos and saves as a plain model says" (seed: u32) {
  var rng = random.new(seed)
  opened = strained_network(edit rng)
  var screen = Screen(untidy_file(opened, seed)), model = KeysModel(opened), is_allowed = false
  for _ in 0..16 {
    if rng.chance(0.3) {
      is_switched = rng.chance(0.3)
      row: Int? = if rng.chance(0.5) { rng.below(3) } else { none }
      _ = screen.press(if is_switched { "fc" } else { "f" })
      _ = screen.press(if row is some(at) { "{down.repeat(at)}\r" } else { "a" })
      _ = screen.press(escape)  // An empty list is still open.
      if is_switched { is_allowed = not is_allowed }
      model.take_suggested(row, is_allowed)
    } else {
      key: Key = if rng.chance(0.2) { :undo } else { Key.all[rng.below(Key.all.size)] }
      _ = screen.press(key.typed)
      model.press(key)
    }

    expect_same(screen.app, model)
  }
}

type Extent = Int where 1 <= it <= 100
type Input = event(choice: u8) | resize(columns: Extent, rows: Extent)

// These have the widest numbers that a file can hold, wide characters and a very long name.
const extremes = """
  site 東京 9223372036854775806
  site a-site-whose-name-goes-on-and-on-and-on 1
  site z 0
  region 🌍 9223372036854775807 z a-site-whose-name-goes-on-and-on-and-on 東京
  region idle 0 z
  """

test "no keys, clicks or screen sizes break the view" (is_extreme: Bool, inputs: List<Input>) {
  var screen = Screen(if is_extreme { extremes } else { dominoes })
  _ = screen.frame()
  for input in inputs.first_items(40) {
    match input {
      :event(choice) => {
        events = screen.session.active_events()
        screen.session.send_event(events[choice % events.size])
      }
      :resize(columns, rows) => screen.session.resize((columns, rows))
    }

    _ = screen.frame()
  }
}

test "the headline is green only while the lanes are safe" {
  var screen = Screen("site a 9\nsite b 9\nsite c 1\nregion r 2 a b c")
  expect screen.press("").starts_with("No single outage")
  expect screen.frame().runs()[0][0].style.color == :green
  expect screen.press("{right}>").starts_with("Of 3 outages, 1 would topple")
  expect screen.frame().runs()[0][0].style.color == :yellow
}

// In the small file, these keys select c in r2's lane, and the loss of b.
const to_c_and_b = "{down}{right}\t{down}{down}"

const rearranged = """
  site d 50
  site c 100
  site a 100
  site b 100
  region r2 50 c d b
  region r0 10 d a
  region r1 60 a b c
  """

test "a reload keeps the region, the cursor, the outage and the panel, by name" {
  var screen = Screen(small)
  _ = screen.press(to_c_and_b)
  screen.file = rearranged
  text = screen.press("r")
  expect text.starts_with("Of 4 outages, 1 would topple other sites and 0 would strand queries")
  expect text.contains("│c → d ") and text.contains("r2 50 [c]d b") and not text.contains("*")
  expect screen.selected_row("").words().list() == ["b", "0", "130"]
  expect screen.selected_row(up).starts_with("a ")
}

test "if the region and the outage's site have gone, a reload selects the first of each" {
  var screen = Screen(small)
  _ = screen.press(to_c_and_b)
  screen.file = "site a 100\nregion r1 60 a\n"
  text = screen.press("r")
  expect text.starts_with("Of 1 outage, 0 would topple other sites and 1 would strand queries")
  expect text.contains("r1 60 [a]")
  expect screen.selected_row("").words().list().join(" ") == "all sites up 0 40"
}

test "the cursor goes to the first site if its region has gone, or its lane has lost the site" {
  var screen = Screen(small)
  _ = screen.press(to_c_and_b)
  (file, row) = each(
    (small.replace("r2", "r3"), "r1 60 [a]b c"),
    (small.replace("30 b c", "30 b a"), "r2 30 [b]a"),
  )
  screen.file = file
  expect screen.press("r").contains(row)
}

test "a reload keeps the site in the rounds, and whether first choices may change" {
  var screen = Screen(small)
  for keys in ["\r{down}", escape, "fc", escape] { _ = screen.press(keys) }
  screen.file = rearranged
  expect screen.selected_row("r\r").starts_with("b ")
  _ = screen.press(escape)
  expect screen.press("f").contains("Changes of first choice are allowed")
}

test "the panel keeps the focus when a reload puts one panel above the other" {
  var screen = Screen(small)
  _ = screen.press("\t")
  screen.file = europe
  expect screen.selected_row("r{down}").starts_with("frankfurt-1")
  screen.file = small
  expect screen.selected_row("r{down}").starts_with("a ")
}

test "the selected region is in view, however far a reload moves it" {
  others = List.filled_by(60, id => "region other{id} 0 a\n").join("")
  var screen = Screen(small)
  _ = screen.press(each("{down}{right}", to_c_and_b))
  for file in [others + small, small + others, others + small, copy small] {
    screen.file = file
    expect screen.press("r").contains("r2 30 b[c]")
  }
}

test "r and q each ask for themselves, and r asks again after another change" {
  var screen = Screen(small)
  text = screen.press(each(">qr", ">r>r", ">rqr"))
  expect text.contains("r again to reload") and text.contains("* r1")
  expect screen.press("q").contains("q again to quit") and not screen.session.has_quit()
}

test "after a reload, the screen is as if the file had just been opened at the same place" (
  seed: u32,
) {
  var rng = random.new(seed)
  opened = random_network(edit rng)
  var screen = Screen(untidy_file(opened, seed)), model = KeysModel(opened)
  for _ in 0..3 {
    for _ in 0..6 {
      key = Key.all[rng.below(Key.all.size)]
      screen.session.send_keys(key.typed)
      model.press(key)
    }

    _ = screen.press("\t{up.repeat(rng.below(3))}{down.repeat(rng.below(5))}\t")
    expect_same(screen.app, model)
    lost = screen.app.selected_outage().lost.map(site => copy model.opened.sites[site].name)
    fresh = edited_network(edit rng, model.network())
    screen.file = untidy_file(fresh, seed)
    status = screen.press("r").lines()[22]
    shown = if status.contains("r again") { screen.press("r") } else { screen.press("") }
    model.reload(fresh)
    expect_same(screen.app, model)
    expect shown.lines()[22] == model.reload_status().replace("\u{feff}", "")
    expect screen.app.ledger.replaced_unsaved == model.replaced_unsaved
    expect screen.app.ledger.replaced_saved == model.replaced_saved

    outage = 1 + (fresh.sites.find_where(site => lost == site.name) else -1)
    var reopened = Screen(screen.file)
    _ = reopened.press(down.repeat(model.now.region) + right.repeat(model.now.place))
    _ = reopened.press("\t{down.repeat(outage)}\t")
    expect screen.frame().runs()[..22] == reopened.frame().runs()[..22]
  }
}

test "the regions that don't fit on the status line are counted, and no count is cut" {
  (prefix, count, columns, status) = each([
    ("region-", 5, 80, "Lanes changed: region-0, region-1, region-2, region-3, region-4."),
    ("region-", 5, 74, "Lanes changed: region-0, region-1, region-2, region-3, region-4."),
    ("region-", 5, 73, "Lanes changed: region-0, region-1, region-2, and 2 more."),
    ("region-", 1204, 80, "Lanes changed: region-0, region-1, region-2, region-3, and 1,200 more."),
    ("東".repeat(27), 2, 80, "Lanes changed: 2 more."),
    ("region-", 1204, 29, "Lanes changed: …"),
  ])
  regions = List.filled_by(count, at => "region {prefix}{at} 0 a b\n").join("")
  var screen = Screen("site a 1\nsite b 1\n{regions}", (columns, 24))
  screen.file = screen.file.replace("a b", "b a")
  expect screen.press("r").lines().has("Reloaded. {status}")
}

// Every ASCII character, and then the codes of other keys, one of which the terminal library
// doesn't know, a paste, a click on the second region, and the wheel over each panel.
const all_inputs: List<Text> = List.filled_by(128, code => "{Char(u8(code))}")
  + "A B C D H F Z 1;2C 1;2D 1;3B 2~ 3~ 5~ 6~ 15~ E 200~r\x1b[201~ <0;5;5M <65;5;5M <65;50;5M".split(
    ' '
  ).map(code => "{escape}[{code}")

test "after any other input, it's as if r or q had never asked" {
  asking: Text = each("r", "q")
  input = each(all_inputs.filter(other => other != asking))
  var asked = Screen(small), never_asked = Screen(small)
  _ = asked.press(">{asking}")
  _ = never_asked.press(">")
  for keys in [input, asking] { expect asked.press(keys) == never_asked.press(keys) }
  expect asked.app.survey == never_asked.app.survey and asked.app.ledger.replaced_unsaved.is_empty()
  expect asked.session.has_quit() == never_asked.session.has_quit()
}

test "a resize withdraws no question" {
  var screen = Screen(small)
  asking: Text = each("r", "q")
  _ = screen.press(">{asking}")
  screen.session.resize(each((100, 30), (40, 12), (1, 1)))
  _ = screen.frame()
  _ = screen.press(asking)
  expect if asking == "q" { screen.session.has_quit() } else { not screen.app.has_changes() }
}
