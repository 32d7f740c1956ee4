// lanes [--report | --suggest [--first-choices]] [FILE]
//
// Shows whether losing one of a resolver's sites would topple others in turn, while the operator
// reorders each region's lane of fallback sites.
import cli
import io
import screen_io { ScreenIo }
import terminal
import extra/term_ui as ui
import ./app { App, NotSaved, is_same_but_notice }
import ./keyboard
import ./lanes_file
import ./network { Network }
import ./open_file { ChangedElsewhere, OpenFile, Unsettled }
import ./report
import ./suggestion { FirstChoices }
import ./view

// Shows whether losing one site would topple others in turn. With no FILE, it opens a sample.
data Options {
  file: cli.File?,      // lines of "site NAME LIMIT" and "region NAME DEMAND SITE..."
  report: Bool,         // print every outage as text, and exit
  suggest: Bool,        // print the moves that would break the chains, and exit
  first_choices: Bool,  // let --suggest change a region's first choice
}
  where not (report and suggest), "--suggest can't be used with --report",
    suggest or not first_choices, "--first-choices needs --suggest"

Options is cli.Cli { file as "FILE" }

// Only OpenFile reads or writes a file.
claim never uses files except [OpenFile.read, OpenFile.read_again, OpenFile.save]

// How long the program has to finish after a signal such as SIGTERM.
const time_to_stop = 5s

// `file` is none for the sample.
type State { app: App, file: OpenFile? }

fn load(named: cli.File?) -> State {
  path = named?.path() else return State { app: App(lanes_file.sample()), file: none }
  file = OpenFile.read(path)
  State { app: App(file.network()), file }
}

fn save(edit file: OpenFile?, reordered: Network) {
  claim if succeeds { OpenFile.save returned _ }

  edit open = file
    else fail NotSaved { reason: "this is the sample. Name a file to work on your own lanes." }
  open.save(reordered) catch e {
    fail match e {
      ChangedElsewhere(_) => NotSaved {
        reason: "the file has been changed elsewhere since it was opened.",
      }
      Unsettled(unsettled) => NotSaved {
        reason: "{unsettled.problem}. The file may hold these lanes or the old ones, so save again.",
        may_be_in_file: true,
      }
      io.Error(problem) => NotSaved { reason: "{problem}" }
    }
  }
}

// The file's new text is kept only along with its network, or a save would overwrite an edit that
// was never on the screen.
fn reload(edit app: App, edit file: OpenFile?) {
  claim never uses files except [io.stat, io.read_text]
  claim before App.reload(_, loaded) {
    any OpenFile.read_again returned current { current.is_source_of(loaded) }
  }

  claim if app.notice is some(:reloaded(_)) {
    file is some(source) and source.is_source_of(app.survey.network)
  } else {
    is_same_but_notice(app, old app) and identical(file, old file)
  }

  edit open = file else return app.refuse_reload("this is the sample.")
  fresh = open.read_again() catch e { return app.refuse_reload("{e.reason}") }
  described = fresh.network() catch e { return app.refuse_reload("{e}") }
  if app.reload(described) { open = fresh }
}

// Takes over the terminal, runs the view until it ends, and then puts the terminal back.
fn run_on_screen(edit state: State) -> ui.Ending {
  options = ui.Options { uses_alt: keyboard.uses_alt }
  (ending, received) = terminal.full_screen(time_to_stop, screen => with ScreenIo = screen.io() {
    ui.run(edit state, options, (edit draft, edit provider) => with ui.View = edit provider {
      view.show(edit draft.app, (edit app, action) => match action {
        :save => app.save(reordered => save(edit draft.file, reordered))
        :reload => reload(edit app, edit draft.file)
      })
    })
  })

  // If a signal stopped the program, it exits by that signal once main has returned.
  if received is some(signal) { Signals.exit_with_signal(signal) }
  ending
}

fn print_report(text: Str) -> u8 {
  io.write_stdout(text) catch e { return io.report(1, "lanes: can't print the report: {e}") }
  0
}

fn main() -> u8 {
  options = cli.read<Options>("lanes") catch e { return cli.report(e) }
  var state = load(options.file) catch e { return io.report(2, "lanes: {e}") }
  if options.report { return print_report(report.format(state.app.survey.value)) }
  if options.suggest {
    first_choices: FirstChoices = if options.first_choices { :allowed } else { :forbidden }
    return print_report(report.format_suggestions(state.app.survey, first_choices))
  }

  exit_code: u8 = match run_on_screen(edit state) {
    :quit => 0
    :interrupted => 130  // as a shell reports Ctrl-C
  } catch e {
    io.report(1, "lanes: can't use the terminal: {e}")
  }

  // However the program ended, the operator's work is left where it can be copied from.
  for line in state.app.ledger.printout(state.app.network()) { Console.print(line) }

  exit_code
}
