// When the outline is saved, and what becomes of it if it can't be.
import io
import tasks
import extra/term_ui as ui
import ./app { App }
import ./folder { Failure, OutlineFile }
import ./saved

// Saves take turns, so without a limit a colleague's program that hung in one would hang ours too.
const time_to_save = 5s

const save_interval = 250ms

// The screen stands still during a save, so one that ran out of time isn't tried again at once.
const rest_after_timeout = 30s

// What the teacher is doing, and the file that it goes to.
pub type Work { pub app: App, file: OutlineFile, has_timed_out: Bool = false }

pub fn Work.new(take app: App, take file: OutlineFile) -> Work { Work { app, file } }

pub fn Work.save(edit self, path: Path) {
  claim if succeeds { @app.is_saved }
  claim if @app.is_saved and not old @app.is_saved {
    any OutlineFile.save(_, _, outline) returned _ { identical(outline, @app.outline()) }
  }

  claim identical(@app.outline(), (old self).app.outline())

  if @app.is_saved { return }
  tasks.limit_waits(time_to_save, () => @file.save(path, @app.outline()))
  @app.mark_saved()
}

fn why_unsaved(problem: io.Error) -> LogLine {
  if problem.reason is :changed { "someone else has changed outline.json" } else { "{problem}" }
}

// The teacher can go on working after a failure, and the save is tried again.
pub fn autosave(path: Path, edit work: Work) {
  if work.app.is_saved { return }
  is_due = if work.has_timed_out {
    ui.every("retry", rest_after_timeout)
  } else {
    ui.every("save", save_interval)
  }

  if not is_due { return }
  work.has_timed_out = false
  work.save(path) catch e {
    work.has_timed_out = e.reason is :busy | :canceled
    work.app.save_problem = "{why_unsaved(e)}. Quit to keep a copy."
  }
}

// If the outline can't be saved it's set aside, and if that fails too it's printed.
pub fn save_at_end(path: Path, edit work: Work) {
  claim if succeeds {
    work.app.is_saved
  } else {
    folder.set_aside returned _ or Console.print called
  }

  claim before folder.set_aside(_, contents) {
    contents == saved.encode((old work).app.outline()).bytes
  }

  claim before Console.print(contents) { contents == saved.encode((old work).app.outline()) }

  work.save(path) catch e {
    contents = saved.encode(work.app.outline())
    name = folder.set_aside(path, contents) catch _ {
      Console.print(contents)
      fail Failure { message: "not saved: {why_unsaved(e)}. Your outline is printed above" }
    }

    fail Failure { message: "not saved: {why_unsaved(e)}. Your outline is in {name}" }
  }
}
