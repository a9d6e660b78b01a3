// one-new-word FOLDER
//
// Arranges the sentences in FOLDER/sentences.csv into lessons.
import cli
import io
import screen_io { ScreenIo }
import sockets
import tasks
import terminal
import extra/term_ui as ui
import ./app { App }
import ./folder { Failure, OutlineFile }
import ./saving { Work, autosave, save_at_end }
import ./view

// Arranges the sentences in FOLDER/sentences.csv into lessons.
data Options {
  folder: cli.File,
  drop_missing: Bool,  // take sentences that have left the collection out of their lessons
}

Options is cli.Cli { folder as "FOLDER" }

// No key uses Alt, so Esc and a quick second key are always two keys.
const screen_options = ui.Options { theme: view.theme, uses_alt: false }

// Files are written in just these ways, each of which has its own claims.
claim never uses files except [files.read, OutlineFile.save, folder.set_aside, folder.write_sheets]

// Only a save can mark the work as saved.
claim never uses App.mark_saved except [Work.save]

// The collection is replaced only by R.
claim never uses App.replace_collection except [read_again]

fn write_sheets(path: Path, edit app: App) {
  folder.write_sheets(path, app.course.value) catch e {
    app.say("The sheets weren't written: {e}")
    return
  }

  app.say("The sheets are in sheets.html. Open it in a browser to print them.")
}

fn read_again(path: Path, edit app: App) {
  // It writes nothing, and every spreadsheet without a mistake is passed on as it was read.
  claim never uses files except [files.read]
  claim after folder.read_spreadsheet(_) returned _ { App.replace_collection called }
  claim before App.replace_collection(_, given) {
    any folder.read_spreadsheet(_) returned found { identical(given, found.sentences) }
  }

  // Either the sentences are replaced, or there's a reason and nothing else has changed.
  claim App.replace_collection returned _
    or (app.feedback.refusal is not none and app.is_same_but_for_refusal(old app))

  spreadsheet = folder.read_spreadsheet(path) catch failure {
    app.feedback.refusal = "{failure.message}"
    return
  }

  app.replace_collection(spreadsheet.sentences) catch missing {
    app.feedback.refusal = "{missing}"
    return
  }

  app.feedback.caution = spreadsheet.caution
}

type State { work: Work, is_interrupted: Bool = false }

fn start(path: Path, drops_missing: Bool) -> Work {
  opened = folder.open(path, drops_missing)
  var app = App(opened.outline)
  app.feedback.caution = opened.caution
  if opened.copy_before_drop is some(name) {
    app.mark_unsaved()
    app.say("Missing sentences are dropped. The old outline is in {name}.")
  }

  Work(app, opened.file)
}

// However the screen closes, the work is then saved. Four things make that so after a signal, such
// as a hang-up or SIGTERM, and they happen in this order:
// 1. `terminal.full_screen` catches the signal and cancels the screen's task. It would kill the
//    program once `time_to_stop` had passed, so that time never does.
// 2. `quit_if_canceled` closes the screen before the next key, however many are waiting.
// 3. `save_at_end` runs. The screen no longer catches signals, so `ignore_signals` keeps another
//    one from cutting the save short.
// 4. Once main has returned, the program ends by the signal, as `exit_with_signal` has arranged.
fn run(path: Path, drops_missing: Bool) -> ui.Ending {
  claim after run_on_screen(_, _) returned _ { save_at_end called }
  claim after run_on_screen(_, _) failed _ { save_at_end called }

  var state = State { work: start(path, drops_missing) }
  sockets.ignore_signals([:hup, :term, :int], () => {
    ending = run_on_screen(path, edit state) catch e {
      save_at_end(path, edit state.work)
      fail Failure { message: "can't use the terminal: {e}" }
    }

    save_at_end(path, edit state.work)
    ending
  })
}

// There's no limit on stopping, since a slow key or a stuck terminal could outlast any.
const time_to_stop = forever

fn run_on_screen(path: Path, edit state: State) -> ui.Ending {
  (ending, received) = terminal.full_screen(time_to_stop, screen => with ScreenIo = screen.io() {
    ui.run(edit state, screen_options, (edit draft, edit provider) => with ui.View = edit provider {
      quit_if_canceled(edit draft)
      view.show(edit draft.work.app)
      if ui.is_pressed(:char('s')) { write_sheets(path, edit draft.work.app) }
      if ui.is_pressed(:char('R')) { read_again(path, edit draft.work.app) }
      autosave(path, edit draft.work)
    })
  })

  if received is some(signal) { Signals.exit_with_signal(signal) }
  if state.is_interrupted { :interrupted } else { ending }
}

// A task learns that it's canceled only at a wait, and keys that came together have none between
// them. So this makes one. `ui.quit` alone would pass for q, which exits with 0 and so says that
// every key was carried out.
fn quit_if_canceled(edit state: State) {
  if tasks.yield_now() { return }
  state.is_interrupted = true
  ui.quit()
}

fn main() -> u8 {
  options = cli.read<Options>("one-new-word") catch e { return cli.report(e) }
  ending = run(options.folder.path(), options.drop_missing) catch failure {
    return io.report(1, "one-new-word: {failure.message}")
  }

  match ending {
    :quit => 0
    :interrupted => 130  // as a shell reports Ctrl-C
  }
}
