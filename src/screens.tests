// The keys' codes and the files that tests share, and helpers that run the view with no terminal.
import random
import extra/term_ui as ui
import extra/tui
import ./app { App }
import ./keyboard
import ./lanes_file
import ./view

pub const up = "\x1b[A"
pub const down = "\x1b[B"
pub const right = "\x1b[C"
pub const left = "\x1b[D"
pub const escape = "\x1b"
pub const ctrl_c = "\x03"

// Losing a topples b and then c, unless north prefers d to b.
pub const dominoes = """
  site a 10
  site b 10
  site c 15
  site d 5000
  region north 8 a b c d
  region south 8 b c d
  region east 5 c
  region west 1200 d
  """

pub const small = "site a 100\nsite b 100\nsite c 100\nregion r1 60 a b c\nregion r2 30 b c\n"

// Its names are too long for everything to fit side by side in 80 columns.
pub const europe = """
  site frankfurt-1 900000
  site frankfurt-2 900000
  site amsterdam-1 1200000
  site london-docklands 800000
  region europe-central-germany 700000 frankfurt-1 frankfurt-2 amsterdam-1 london-docklands
  region europe-west-united-kingdom 600000 london-docklands amsterdam-1 frankfurt-2
  region europe-east 400000 frankfurt-2 frankfurt-1
  """

const sample_bytes: [u8] = embed "../examples/world.lanes"

pub fn sample() -> Text { sample_bytes.utf8_lossy() }

// The rows of a screen, with each run of spaces as one.
pub fn squeezed_rows(screen: Str) -> List<Text> {
  screen.lines().map(line => line.words().list().join(" "))
}

// `file` is the text that r reloads.
pub data Screen { app: App, session: ui.Session, file: Text }

pub fn Screen.new(text: Str, size: (Int, Int) = (80, 24)) -> Screen {
  Screen { app: App(lanes_file.parse(text)), session: ui.Session.new(size), file: text }
}

pub fn Screen.frame(edit self) -> tui.Frame {
  @session.render((edit provider) => with ui.View = edit provider {
    view.show(edit @app, (edit app, action) => match action {
      :save => app.save(_ => {})
      :reload =>
        _ = app.reload(lanes_file.parse(@file) catch _ { panic("the test's file is valid") })
    })
  })
}

// Types the keys, and returns the screen's squeezed rows. If a has found its moves, time passes
// until they're made.
pub fn Screen.press(edit self, keys: Str) -> Text {
  @session.send_keys(keys, keyboard.uses_alt)
  var frame = @frame()
  while @app.has_moves_ready() {
    @session.advance(5ms)
    frame = @frame()
  }

  squeezed_rows(frame.text()).join("\n")
}

// Types the keys, and returns the selected row of the panel that has the focus.
pub fn Screen.selected_row(edit self, keys: Str) -> Text {
  @session.send_keys(keys, keyboard.uses_alt)

  // In the rounds, a link in the chain above the panels is highlighted too.
  highlighted = ui.highlighted_text(@frame())
  highlighted.lines().last() else ""
}

pub fn Screen.unsaved_lines(self) -> List<Text> { @app.ledger.unsaved_lines(@app.network()) }

// Sends one of the keys or clicks that the screen is listening for.
pub fn Screen.send_any(edit self, edit rng: random.Rng) {
  events = @session.active_events()
  @session.send_event(events[rng.below(events.size)])
}

// Half of these are the largest allowed, since that's where a layout runs out of room.
fn up_to(edit rng: random.Rng, largest: Int) -> Int {
  if rng.chance(0.5) { largest } else { 1 + rng.below(largest) }
}

// A name has no digits, so it can't be taken for a figure. It begins and ends with its initial,
// which is nowhere else in it, so no name is part of another.
pub fn random_name(edit rng: random.Rng, initial: Char, widest: Int) -> Text {
  width = up_to(edit rng, widest)
  if width == 1 { return "{initial}" }
  wide_count = if rng.chance(0.2) { (width - 2) / 2 } else { 0 }
  "{initial}{"東".repeat(wide_count)}{"x".repeat(width - 2 - 2 * wide_count)}{initial}"
}

fn random_rate(edit rng: random.Rng, most_digits: Int) -> Int {
  rng.below(10.pow(up_to(edit rng, most_digits)))
}

// A file of up to 14 sites and 20 regions. The limits are on a name's columns and a rate's digits.
// Each site's limit is then multiplied by `headroom`.
pub fn random_file(
  edit rng: random.Rng,
  site_name: Int,
  region_name: Int,
  digits: Int,
  headroom: Int = 1,
) -> Text {
  var text = "", sites = List<Text>()
  widest_site = up_to(edit rng, site_name)
  for initial in "ABCDEFGHIJKLMN"[..1 + rng.below(14)].chars {
    name = random_name(edit rng, initial, widest_site)
    text.add("site {name} {random_rate(edit rng, digits) * headroom}\n")
    sites.push(name)
  }

  widest_region = up_to(edit rng, region_name)
  for initial in "αβγδεζηθικλμνξπρστφχ".char_list()[..1 + rng.below(20)] {
    name = random_name(edit rng, initial, widest_region)
    lane = rng.sample(sites, 1 + rng.below(sites.size))
    text.add("region {name} {random_rate(edit rng, digits)} {lane.join(" ")}\n")
  }

  text
}
