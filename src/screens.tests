// Helpers that run the view with no terminal.
import extra/term_ui as ui
import extra/tui
import ./app { App }
import ./lanes_file
import ./view

pub const up = "\x1b[A"
pub const down = "\x1b[B"
pub const right = "\x1b[C"
pub const left = "\x1b[D"

// Losing a topples b and then c, unless north prefers d to b.
pub const dominoes = """
  site a 10
  site b 10
  site c 15
  site d 5000
  region north 8 a b c d
  region south 8 b c d
  region east 5 c
  region west 1200 d
  """

// Its names are too long for everything to fit side by side in 80 columns.
pub const europe = """
  site frankfurt-1 900000
  site frankfurt-2 900000
  site amsterdam-1 1200000
  site london-docklands 800000
  region europe-central-germany 700000 frankfurt-1 frankfurt-2 amsterdam-1 london-docklands
  region europe-west-united-kingdom 600000 london-docklands amsterdam-1 frankfurt-2
  region europe-east 400000 frankfurt-2 frankfurt-1
  """

pub data Screen { app: App, session: ui.Session }

pub fn Screen.new(text: Str, size: (Int, Int) = (80, 24)) -> Screen {
  Screen { app: App(lanes_file.parse(text)), session: ui.Session.new(size) }
}

pub fn Screen.frame(edit self) -> tui.Frame {
  @session.render((edit provider) => with ui.View = edit provider {
    view.show(edit @app, _ => {})
  })
}

// Types the keys, and returns what's on the screen, with each run of spaces as one.
pub fn Screen.press(edit self, keys: Str) -> Text {
  @session.send_keys(keys)
  @frame().text().lines().map(line => line.words().list().join(" ")).join("\n")
}
