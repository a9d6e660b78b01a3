// one-new-word FOLDER
//
// Arranges the sentences in FOLDER/sentences.csv into lessons.
import cli
import io
import screen_io { ScreenIo }
import terminal
import extra/term_ui as ui
import ./app { App, untitled }
import ./folder { Failure }
import ./outline { Outline }
import ./view

// Arranges the sentences in FOLDER/sentences.csv into lessons.
data Options { folder: cli.File }

Options is cli.Cli { folder as "FOLDER" }

// How long the program has to finish after a signal such as SIGTERM.
const time_to_stop = 5s

// No key uses Alt, so Esc and a quick second key are always two keys.
const screen_options = ui.Options { theme: view.theme, uses_alt: false }

fn run(path: Path) -> ui.Ending {
  var app = App(Outline(Frozen.of(folder.read_collection(path)), untitled))
  (ending, received) = terminal.full_screen(time_to_stop, screen => with ScreenIo = screen.io() {
    ui.run(edit app, screen_options, (edit draft, edit provider) => with ui.View = edit provider {
      view.show(edit draft)
    })
  }) catch e {
    fail Failure { message: "can't use the terminal: {e}" }
  }

  // If a signal stopped the program, it exits by that signal once main has returned.
  if received is some(signal) { Signals.exit_with_signal(signal) }
  ending
}

fn main() -> u8 {
  options = cli.read<Options>("one-new-word") catch e { return cli.report(e) }
  ending = run(options.folder.path()) catch failure {
    return io.report(1, "one-new-word: {failure.message}")
  }

  match ending {
    :quit => 0
    :interrupted => 130  // as a shell reports Ctrl-C
  }
}
