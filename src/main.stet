// speakers RULES SCENARIO...
//
// Loads the files, and shows them on the terminal until the user quits.
import cli
import io
import screen_io { ScreenIo }
import system
import terminal
import extra/term_ui as ui
import ./app { App }
import ./bench { Bench }
import ./document { Document }
import ./view

// Every write goes through the check for someone else's changes.
claim never uses files except [files.read, Document.save]

// Replays event lists through a car's audio priority rules, and says why each source is heard or
// not.
data Options {
  rules: cli.File,           // the table of how each kind of sound treats the others
  scenarios: ScenarioFiles,  // event lists, which may say what should be heard
}

type ScenarioFiles = List<cli.File> where it.size > 0

Options is cli.Cli { rules as "RULES", scenarios as "SCENARIO" }

// How long the program has to finish after a signal such as SIGTERM.
const time_to_stop = 5s

// Takes over the terminal, runs the view until it ends, and then puts the terminal back.
fn run_on_screen(edit app: App) -> ui.Ending {
  // From here on /dev/stdin is the terminal, so the files have to have been read already.
  _ = terminal.take_over_input()
  (ending, received) = terminal.full_screen(time_to_stop, screen => with ScreenIo = screen.io() {
    ui.run(edit app, (edit draft, edit provider) => with ui.View = edit provider {
      view.show(edit draft)
    })
  })

  // If a signal stopped the program, it exits by that signal once main has returned.
  if received is some(signal) { Signals.exit_with_signal(signal) }
  ending
}

fn main() -> u8 {
  options = cli.read<Options>("speakers") catch e { return cli.report(e) }
  loaded = Bench.load(options.rules.path(), options.scenarios.map(file => file.path())) catch e {
    return io.report(1, "speakers: {system.unquoted_line(e.message)}")
  }

  var app = App(loaded)
  ending = run_on_screen(edit app) catch e {
    return io.report(1, "speakers: can't use the terminal: {e}")
  }

  match ending {
    :quit => 0
    :interrupted => 130  // as a shell reports Ctrl-C
  }
}
