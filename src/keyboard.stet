// Tells Esc from the other keys. A terminal sends Alt with a key as Esc and then that key, and keys
// that are typed during a search arrive together, so the program has no Alt keys.
import extra/term_ui as ui
import extra/tui

pub const uses_alt = false

// Even so, Esc with [ or O is reported as Alt, since that's how an arrow begins. Neither of those
// characters has a job here.
const escapes: [(tui.Key, tui.Mods)] = [(:escape, :plain), (:char('['), :alt), (:char('O'), :alt)]

pub fn is_escape_pressed() -> Bool { escapes.any(((key, mods)) => ui.is_pressed(key, mods)) }

pub fn is_escape(event: tui.Event) -> Bool { event is :key(key, mods) and escapes.has((key, mods)) }
