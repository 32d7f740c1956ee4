// Two things wait for the operator's next key, and this module decides both.
//
// A question from r or q is answered only by that same key. Anything else withdraws it.
//
// The moves that a has planned are dropped if the next key is Esc, and are otherwise made. No key
// is read during a turn of a search, and a quick a needs only one, so it can't make its own moves:
// an Esc that was typed meanwhile would come too late. Between the turns of a longer search, Esc
// just closes the list as usual, and the plan goes with it.
import bytes { encode_to, try_decode }
import extra/term_ui as ui
import extra/tui
import ./app { App }
import ./keyboard

// Shows the screens, and sees each key before they do.
pub fn watch(edit app: App, show_screens: fn(edit App)) {
  ui.intercept_keys(event => withdraw_unless_answered(edit app, event))

  // The tables handle the mouse themselves, so it's noticed only by the row that it selects.
  selected = (app.region, app.outage)
  show_screens(edit app)
  if (app.region, app.outage) != selected { app.withdraw_question() }

  // A key that the library doesn't know can't be intercepted. This comes after the screens, since
  // each key that's offered to it costs another pass of the view.
  ui.on_event(event => event is :unknown(_) and withdraw_unless_answered(edit app, event))

  if app.has_moves_ready() { watch_plan(edit app) }
}

// This returns false, so that any key goes on to do its own job.
fn withdraw_unless_answered(edit app: App, event: tui.Event) -> Bool {
  is_answer = match event {
    :key(:char('r'), :plain) => app.notice is some(:confirm_reload)
    :key(:char('q'), :plain) => app.notice is some(:confirm_quit)
    else => false
  }

  if not is_answer { app.withdraw_question() }
  false
}

fn watch_plan(edit app: App) {
  ui.intercept_keys(event => {
    if event is :key(:char('a'), :plain) { return true }  // It may have been held down.
    if keyboard.is_escape(event) { app.close_suggestions() } else { app.make_planned_moves() }
    false  // The key goes on to the main screen.
  })

  after_escape_delay(() => app.make_planned_moves())
}

// An Esc with nothing after it is held back for 50 ms, in case it begins an arrow. That's waited
// out in beats, since one timer could run out during a stall, before the Esc had been read.
const beat = 5ms
const beats_to_wait = 15

// A timer that starts when the view begins calling this. It runs the action once any Esc that was
// typed before then has been reported.
fn after_escape_delay(action: fn()) {
  ui.with_state("escape delay", "beats", 0, try_decode<Int>, encode_to<Int>, (edit beats) => {
    if ui.every("beat", beat) {
      beats += 1
      if beats >= beats_to_wait { action() }
    }
  })
}
