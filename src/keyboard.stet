// Tells Esc from the other keys. A terminal sends Alt with a key as Esc and then that key, and keys
// that are typed during a search arrive together, so the program has no Alt keys.
import bytes { encode_to, try_decode }
import extra/term_ui as ui
import extra/tui

pub const uses_alt = false

// Even so, Esc with [ or O is reported as Alt, since that's how an arrow begins. Neither of those
// characters has a job here.
const escapes: [(tui.Key, tui.Mods)] = [(:escape, :plain), (:char('['), :alt), (:char('O'), :alt)]

pub fn is_escape_pressed() -> Bool { escapes.any(((key, mods)) => ui.is_pressed(key, mods)) }

pub fn is_escape(event: tui.Event) -> Bool { event is :key(key, mods) and escapes.has((key, mods)) }

// An Esc with nothing after it is held back for 50 ms, in case it begins an arrow. That's waited
// out in beats, since one timer could run out during a stall, before the Esc had been read.
const beat = 5ms
const beats_to_wait = 15

// Returns true once any Esc that was typed before the view began calling this has been reported.
pub fn has_caught_up() -> Bool {
  var is_over = false
  ui.with_state("keyboard", "beats", 0, try_decode<Int>, encode_to<Int>, (edit beats) => {
    if ui.every("beat", beat) {
      beats += 1
      is_over = beats >= beats_to_wait
    }
  })

  is_over
}
