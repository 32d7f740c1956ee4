// Every figure is the right one for its row and its column, as a slow model works them out.
import random
import extra/tui
import ./app { App }
import ./outage_model { ModelOutage, model_headline, model_outages }
import ./panels { Row, figures_in, is_shortened, panel_rows, read_table }
import ./screens { Screen, down, random_file, right, up }

// On a screen of 80 by 24 or larger, these figures are short enough that none may be left out.
const usual_digits = 5

// Limits that are larger than the demands give outages in which some sites survive.
fn screen_with_headroom(edit rng: random.Rng, is_usual: Bool) -> Screen {
  headroom = [1, 5, 30][rng.below(3)]
  text = if is_usual {
    random_file(edit rng, 16, 40, usual_digits, headroom)
  } else {
    digits = 1 + rng.below(16)
    random_file(edit rng, 30, 60, digits, headroom)
  }

  Screen(text)
}

fn usual_or_any_size(edit rng: random.Rng, is_usual: Bool) -> (Int, Int) {
  if is_usual { return (80 + rng.below(60), 24 + rng.below(20)) }
  widest = if rng.chance(0.5) { 30 } else { 130 }
  (1 + rng.below(widest), 1 + rng.below(40))
}

// The row ends with the region's lane, in order. An ellipsis may stand for sites at either end.
fn expect_lane(row: Row, app: App, at: Int) {
  region = app.network().regions[at]
  expect row.text().starts_with("*") == (region != app.ledger.baseline.network.regions[at])

  after_demand = row.text().cut_text(region.demand.with_commas()).1 else ""
  shown = after_demand.replace("[", " ").replace("]", " ").words().list().join(" ")
  names = region.lane.map(site => copy app.network().sites[site].name)
  expect is_shortened(shown, names.join(" "))
    or any skipped in 1..names.size { is_shortened(shown, "… " + names[skipped..].join(" ")) }
}

fn expect_lanes(frame: tui.Frame, app: App, is_usual: Bool) {
  regions = app.network().regions
  lanes = read_table(frame, "Lanes", app.region, regions.size) else {
    expect not is_usual
    return
  }

  for (at, row) in lanes.rows {
    shown = lanes.expect_figures(row, [("Demand", regions[at].demand)])
    if is_usual {
      expect shown == 1
      expect_lane(row, app, at)
    }

    if lanes.headings.text().contains("Reg") {
      expect is_shortened(row.words().filter(word => word != "*")[0], regions[at].name)
    }
  }
}

fn expect_outages(frame: tui.Frame, app: App, model: [ModelOutage], is_usual: Bool) {
  outages = read_table(frame, "Outages", app.outage, model.size) else {
    expect not is_usual
    return
  }

  for (at, row) in outages.rows {
    figures = [("Stranded", model[at].stranded), ("Spare", model[at].spare)]
    shown = outages.expect_figures(row, figures)
    if is_usual { expect shown == 2 }
    if outages.headings.text().contains("Cha") {
      chain = row.words()[..row.words().size - shown].join(" ")
      expect is_shortened(chain, model[at].chain_text(app.network()))
    }
  }
}

fn why_down(outage: ModelOutage, site: Int) -> Text {
  at = outage.chain.find_where(sites => sites.has(site)) else return "lost"
  "out, round {at + 1}"
}

// A site's state may be left out, or shortened as long as no figure is left in it.
fn is_state(shown: Str, state: Str) -> Bool {
  shown == state or shown == "" or (is_shortened(shown, state) and figures_in(shown).is_empty())
}

// The words of each site's entry, in reading order. Only a site's name begins with a capital.
fn spare_entries(frame: tui.Frame) -> List<List<Text>> {
  var entries = List<List<Text>>()
  for row in panel_rows(frame, "Spare capacity") {
    entries.push([])
    for at, word in row.text().replace("━", " ").replace("·", " ").words().list() {
      if at > 0 and word[0] is 'A'..='Z' { entries.push([]) }
      entries[entries.size - 1].push(word)
    }
  }

  entries
}

fn expect_spare(frame: tui.Frame, app: App, outage: ModelOutage, is_usual: Bool) {
  entries = spare_entries(frame)
  if is_usual { expect entries.size == app.network().sites.size }
  for id, words in entries {
    site = app.network().sites[id]
    load = outage.rounds[outage.rounds.size - 1].loads[id]
    state = load.map(each => (site.limit - each).with_commas()) else why_down(outage, id)
    has_name = words.first() is some(first) and is_shortened(first, site.name)
    shown = words[Int(has_name)..].join(" ")
    if is_usual { expect words.join(" ") == "{site.name} {state}" }
    expect is_state(shown, state)
  }
}

// What the status line says about lanes that differ from the saved ones.
fn changes_line(now: [ModelOutage], saved: [ModelOutage]) -> Text {
  var worse = List<Text>(), better = List<Text>()
  for at, outage in now {
    more_stranded = outage.stranded - saved[at].stranded
    more = if more_stranded != 0 { more_stranded } else { outage.toppled() - saved[at].toppled() }
    if more > 0 { worse.push(outage.name) }
    if more < 0 { better.push(outage.name) }
  }

  var line = "* Changed."
  if worse.size > 0 { line.add(" Worse: {worse.join(", ")}.") }
  if better.size > 0 { line.add(" Better: {better.join(", ")}.") }
  if line == "* Changed." {
    line + " Each outage topples and strands as much as before."
  } else {
    line
  }
}

test "on the main screen, every figure is in its own row and column" (seed: u32, is_usual: Bool) {
  var rng = random.new(seed)
  var screen = screen_with_headroom(edit rng, is_usual)
  saved = model_outages(screen.app.network())
  keys: List<Text> = ["\t", down, down.repeat(4), "\x1b[F", up, right, ">", ">", "<", "u"]
  for _ in 0..10 {
    screen.session.resize(usual_or_any_size(edit rng, is_usual))
    screen.session.send_keys(keys[rng.below(keys.size)])
    frame = screen.frame()
    model = model_outages(screen.app.network())
    expect_lanes(frame, screen.app, is_usual)
    expect_outages(frame, screen.app, model, is_usual)
    expect_spare(frame, screen.app, model[screen.app.outage], is_usual)
    if not is_usual { continue }

    text = frame.text()
    expect text.lines()[0].trim() == model_headline(model)
    is_safe = model.all(outage => outage.toppled() == 0 and outage.stranded == 0)
    expect frame.runs()[0][0].style.color == if is_safe { :green } else { :yellow }
    status = text.lines()[frame.rows - 2].trim()
    expect if screen.app.has_changes() {
      is_shortened(status, changes_line(model, saved))
    } else {
      status == ""
    }
  }
}

fn expect_sites(frame: tui.Frame, app: App, outage: ModelOutage, round: Int, is_usual: Bool) {
  sites = read_table(frame, "Sites", app.site, app.network().sites.size) else {
    expect not is_usual
    return
  }

  for (id, row) in sites.rows {
    site = app.network().sites[id]
    name = row.words().first() else continue
    expect is_shortened(name, site.name)
    if outage.rounds[round].loads[id] is some(load) {
      figures = [("Load", load), ("Limit", site.limit), ("Spare", site.limit - load)]
      shown = sites.expect_figures(row, figures)
      if is_usual { expect shown == 3 }
    } else {
      expect is_state(row.words()[1..].join(" "), why_down(outage, id))
    }
  }
}

test "in the rounds, every figure is in its own row and column" (seed: u32, is_usual: Bool) {
  var rng = random.new(seed)
  var screen = screen_with_headroom(edit rng, is_usual)
  model = model_outages(screen.app.network())
  selected = rng.below(model.size)
  _ = screen.press("\t{down.repeat(selected)}\r")
  for at, round in model[selected].rounds {
    screen.session.resize(usual_or_any_size(edit rng, is_usual))
    screen.session.send_keys(down.repeat(rng.below(6)))
    frame = screen.frame()
    expect_sites(frame, screen.app, model[selected], at, is_usual)
    if is_usual {
      demand = (round.served + round.stranded).with_commas()
      totals = "{round.served.with_commas()} served + {round.stranded.with_commas()} stranded"
      expect frame.text().contains("│ {totals} = {demand} demand")
      expect frame.text().contains("╭ Round {at + 1} of {model[selected].rounds.size} ")
    }

    _ = screen.press(right)
  }
}
