import ./screens { Screen, dominoes, down, europe, left, right, sample }

test "each round shows the loads, who has moved, and that the queries add up" {
  var screen = Screen(dominoes)
  first = screen.press("\t{down}\r")
  expect first.contains("Round 1 of 3") and first.contains("a lost")
  expect first.contains("16 10 -6") and first.contains("north a → b")
  expect first.contains("1,221 served + 0 stranded = 1,221 demand")

  second = screen.press(right)
  expect second.contains("b out, round 1") and second.contains("21 15 -6")
  expect second.contains("north b → c") and second.contains("east c ")

  third = screen.press(right)
  expect third.contains("east c → stranded") and third.contains("1,216 5,000 3,784")
  expect third.contains("1,216 served + 5 stranded = 1,221 demand")

  expect screen.press(right) == third
  expect screen.press(left.repeat(3)) == first
}

// Whether a line has these words in this order, with anything between them.
fn has_row(text: Str, words: Str) -> Bool {
  wanted = words.words().list()
  text.replace("│", " ").lines().any(line => {
    line.words().filter(word => wanted.has(word)).last_items(wanted.size) == wanted
  })
}

test "with long names, the first round shows every figure and where each region goes" {
  var screen = Screen(europe, each((80, 24), (100, 24), (120, 24)))
  text = screen.press("\t{down}\r")
  expect text.contains("│frankfurt-1 lost")
  expect has_row(text, "frankfurt-2 1,100,000 900,000 -200,000")
  expect has_row(text, "amsterdam-1 0 1,200,000 1,200,000")
  expect has_row(text, "london-docklands 600,000 800,000 200,000")
  expect has_row(text, "europe-central-germany frankfurt-2")
  expect has_row(text, "europe-west-united-kingdom london-docklands")
  expect has_row(text, "europe-east frankfurt-2")
}

test "with long names, the second round shows what has withdrawn and who is stranded" {
  var screen = Screen(europe)
  text = screen.press("\t{down}\r{right}")
  expect text.contains("│frankfurt-2 out, round 1")
  expect has_row(text, "amsterdam-1 700,000 1,200,000 500,000")
  expect has_row(text, "europe-central-germany amsterdam-1")
  expect has_row(text, "europe-west-united-kingdom london-docklands")
  expect has_row(text, "europe-east stranded")
  expect text.contains("1,300,000 served + 400,000 stranded = 1,700,000 demand")
}

test "the sample's rounds keep their gauges and where each region came from, at 80 by 24" {
  var screen = Screen(sample())
  text = screen.press("\t{down.repeat(11)}\r{right.repeat(3)}")
  expect text.contains("│nrt ━━━━━━━━━━━━━ 105,000 105,000 0 ││africa jnb → lhr ┃│")
  expect text.contains("││india jnb → stranded ┃│") and text.contains("││japan nrt │")
}

test "the lanes can't be changed behind the rounds, and Enter goes back to them" {
  var screen = Screen(dominoes, each((80, 24), (30, 24), (10, 2)))
  before = screen.press("\t{down}")
  expect screen.press("\r{down}>\r") == before and not screen.app.has_changes()
}

test "a resize that stacks the tables keeps the focus where it was" {
  var screen = Screen(europe, (200, 24))
  _ = screen.press(each("\t", "\r\t"))
  before = screen.session.focused_name()
  screen.session.resize((80, 24))
  _ = screen.frame()
  expect screen.session.focused_name() == before
}

const lookalikes = """
  site resolver.frankfurt.example-1 100
  site resolver.frankfurt.example-2 120
  region r1 60 resolver.frankfurt.example-1 resolver.frankfurt.example-2
  region r2 50 resolver.frankfurt.example-2 resolver.frankfurt.example-1
  """

test "two sites whose names differ only at the end can be told apart" {
  var screen = Screen(lookalikes, each((80, 24), (96, 24), (100, 24), (120, 24)))
  text = screen.press("\t{down}\r")
  expect text.contains("│resolver.frankfurt.example-1 lost")
  expect not text.contains("…")
  row = screen.selected_row(down).replace("━", "").replace("·", "")
  expect row.words().list() == ["resolver.frankfurt.example-2", "110", "120", "10"]
}

test "a name of 28 columns is whole beside the widest figures and reason, and longer ones give way" {
  // Each site topples the next, and the last is far above its limit.
  width = each(28, 42, 43)
  names = List.filled_by(12, id => "{"x".repeat(width - 1)}{Char(u8('a' + id))}")
  sites = names.map(name => "site {name} 1000000\n").join("")
  var screen = Screen("{sites}region r 9999999 {names.join(" ")}")
  _ = screen.press("\t{down}\r{right.repeat(10)}")
  down_name = if width == 28 { copy names[10] } else { "{"x".repeat(27)}…" }
  expect screen.selected_row(down.repeat(10)).trim() == "{down_name} out, round 10"

  up_name = if width <= 42 { copy names[11] } else { "{"x".repeat(41)}…" }
  row = screen.selected_row(down)
  expect row.starts_with("{up_name} ") and row.trim().ends_with("9,999,999 1,000,000 -8,999,999")
  expect row.contains("━") == (width == 28)
}

test "a gauge is green below 90% of the limit, and red only above the limit" {
  (demand, color) = each((89, tui.Color.green), (90, :yellow), (100, :yellow), (101, :red))
  var screen = Screen("site a 100\nregion r {demand} a")
  _ = screen.press("\r")
  filled = screen.frame().runs().flatten().filter(run => run.text.contains("━"))
  expect filled.map(run => run.style.color) == [color]
}
