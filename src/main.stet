// one-new-word FOLDER
//
// Arranges the sentences in FOLDER/sentences.csv into lessons.
import cli
import io
import screen_io { ScreenIo }
import terminal
import extra/term_ui as ui
import ./app { App }
import ./folder { Failure }
import ./view

// Arranges the sentences in FOLDER/sentences.csv into lessons.
data Options { folder: cli.File }

Options is cli.Cli { folder as "FOLDER" }

// How long the program has to finish after a signal such as SIGTERM.
const time_to_stop = 5s

fn run(path: Path) -> ui.Ending {
  var app = App { sentences: Frozen.of(folder.read_collection(path)) }
  (ending, received) = terminal.full_screen(time_to_stop, screen => with ScreenIo = screen.io() {
    ui.run(edit app, (edit draft, edit provider) => with ui.View = edit provider {
      view.show(edit draft)
    })
  }) catch e {
    fail Failure { message: "can't use the terminal: {e}" }
  }

  // If a signal stopped the program, it exits by that signal once main has returned.
  if received is some(signal) { Signals.exit_with_signal(signal) }
  ending
}

fn main() -> u8 {
  options = cli.read<Options>("one-new-word") catch e { return cli.report(e) }
  ending = run(options.folder.path()) catch failure {
    return io.report(1, "one-new-word: {failure.message}")
  }

  match ending {
    :quit => 0
    :interrupted => 130  // as a shell reports Ctrl-C
  }
}
