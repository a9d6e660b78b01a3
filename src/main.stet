// one-new-word FOLDER
//
// Arranges the sentences in FOLDER/sentences.csv into lessons.
import cli
import io
import screen_io { ScreenIo }
import sockets
import tasks
import terminal
import extra/term_ui as ui
import ./app { App }
import ./folder { Failure, OutlineFile }
import ./saved
import ./view

// Arranges the sentences in FOLDER/sentences.csv into lessons.
data Options {
  folder: cli.File,
  drop_missing: Bool,  // take sentences that have left the collection out of their lessons
}

Options is cli.Cli { folder as "FOLDER" }

// Saves take turns, so without a limit a colleague's program that hung in one would hang ours too.
const time_to_save = 5s

// When this has passed since a signal, the program is killed, and any unsaved work goes with it.
// A slow key or a stuck terminal can outlast any limit.
const time_to_stop = forever
const save_interval = 250ms

// The screen stands still during a save, so one that ran out of time isn't tried again at once.
const rest_after_timeout = 30s

// No key uses Alt, so Esc and a quick second key are always two keys.
const screen_options = ui.Options { theme: view.theme, uses_alt: false }

// Files are written in just these ways, each of which has its own claims.
claim never uses files except [files.read, OutlineFile.save, folder.set_aside, folder.write_sheets]

// Only a save can mark the work as saved.
claim never uses App.mark_saved except [State.save]

// The collection is replaced only by R.
claim never uses App.replace_collection except [read_again]

type State {
  app: App,
  file: OutlineFile,
  has_timed_out: Bool = false,
  is_interrupted: Bool = false,
}

fn State.save(edit self, path: Path) {
  claim if succeeds { @app.is_saved }
  claim if @app.is_saved and not old @app.is_saved {
    any OutlineFile.save(_, _, outline) returned _ { identical(outline, @app.outline()) }
  }

  claim identical(@app.outline(), (old self).app.outline())

  if @app.is_saved { return }
  tasks.limit_waits(time_to_save, () => @file.save(path, @app.outline()))
  @app.mark_saved()
}

fn why_unsaved(problem: io.Error) -> LogLine {
  if problem.reason is :changed { "someone else has changed outline.json" } else { "{problem}" }
}

// The teacher can go on working after a failure, and the save is tried again.
fn autosave(path: Path, edit state: State) {
  if state.app.is_saved { return }
  is_due = if state.has_timed_out {
    ui.every("retry", rest_after_timeout)
  } else {
    ui.every("save", save_interval)
  }

  if not is_due { return }
  state.has_timed_out = false
  state.save(path) catch e {
    state.has_timed_out = e.reason is :busy | :canceled
    state.app.save_problem = "{why_unsaved(e)}. Quit to keep a copy."
  }
}

// If the outline can't be saved it's set aside, and if that fails too it's printed.
fn save_at_end(path: Path, edit state: State) {
  claim if succeeds {
    state.app.is_saved
  } else {
    folder.set_aside returned _ or Console.print called
  }

  claim before folder.set_aside(_, contents) {
    contents == saved.encode((old state).app.outline()).bytes
  }

  claim before Console.print(contents) { contents == saved.encode((old state).app.outline()) }

  state.save(path) catch e {
    contents = saved.encode(state.app.outline())
    name = folder.set_aside(path, contents) catch _ {
      Console.print(contents)
      fail Failure { message: "not saved: {why_unsaved(e)}. Your outline is printed above" }
    }

    fail Failure { message: "not saved: {why_unsaved(e)}. Your outline is in {name}" }
  }
}

fn write_sheets(path: Path, edit app: App) {
  folder.write_sheets(path, app.course.value) catch e {
    app.say("The sheets weren't written: {e}")
    return
  }

  app.say("The sheets are in sheets.html. Open it in a browser to print them.")
}

fn read_again(path: Path, edit app: App) {
  // It writes nothing, and every spreadsheet without a mistake is passed on as it was read.
  claim never uses files except [files.read]
  claim after folder.read_spreadsheet(_) returned _ { App.replace_collection called }
  claim before App.replace_collection(_, given) {
    any folder.read_spreadsheet(_) returned found { identical(given, found.sentences) }
  }

  // Either the sentences are replaced, or there's a reason and nothing else has changed.
  claim App.replace_collection returned _
    or (app.feedback.refusal is not none and app.is_same_but_for_refusal(old app))

  spreadsheet = folder.read_spreadsheet(path) catch failure {
    app.feedback.refusal = "{failure.message}"
    return
  }

  app.replace_collection(spreadsheet.sentences) catch missing {
    app.feedback.refusal = "{missing}"
    return
  }

  app.feedback.caution = spreadsheet.caution
}

fn run_on_screen(path: Path, edit state: State) -> ui.Ending {
  (ending, received) = terminal.full_screen(time_to_stop, screen => with ScreenIo = screen.io() {
    ui.run(edit state, screen_options, (edit draft, edit provider) => with ui.View = edit provider {
      // A signal is noticed only at a wait, and keys that came together have none between them.
      if not tasks.yield_now() {
        draft.is_interrupted = true
        ui.quit()
      }

      view.show(edit draft.app)
      if ui.is_pressed(:char('s')) { write_sheets(path, edit draft.app) }
      if ui.is_pressed(:char('R')) { read_again(path, edit draft.app) }
      autosave(path, edit draft)
    })
  })

  // If a signal stopped the program, it exits by that signal once main has returned.
  if received is some(signal) { Signals.exit_with_signal(signal) }
  if state.is_interrupted { :interrupted } else { ending }
}

fn run(path: Path, drops_missing: Bool) -> ui.Ending {
  claim after run_on_screen(_, _) returned _ { save_at_end called }
  claim after run_on_screen(_, _) failed _ { save_at_end called }

  opened = folder.open(path, drops_missing)
  var state = State { app: App(opened.outline), file: opened.file }
  state.app.feedback.caution = opened.caution
  if opened.copy_before_drop is some(name) {
    state.app.mark_unsaved()
    state.app.say("Missing sentences are dropped. The old outline is in {name}.")
  }

  // The screen takes these signals while it's open. After that, they would cut the last save short.
  sockets.ignore_signals([:hup, :term, :int], () => {
    ending = run_on_screen(path, edit state) catch e {
      save_at_end(path, edit state)
      fail Failure { message: "can't use the terminal: {e}" }
    }

    save_at_end(path, edit state)
    ending
  })
}

fn main() -> u8 {
  options = cli.read<Options>("one-new-word") catch e { return cli.report(e) }
  ending = run(options.folder.path(), options.drop_missing) catch failure {
    return io.report(1, "one-new-word: {failure.message}")
  }

  match ending {
    :quit => 0
    :interrupted => 130  // as a shell reports Ctrl-C
  }
}
