// The files in a course's folder.
import file_changes { Snapshot }
import io
import ./collection { Sentence }
import ./course { Course }
import ./outline { Outline }
import ./saved
import ./sheets

pub data Failure { message: LogLine }

fn read_collection(folder: Path) -> List<Sentence> {
  text = io.read_text("{folder}/sentences.csv") catch e {
    hint: LogLine = if e.reason is :not_utf8 {
      ". Save it as CSV UTF-8, to keep its macrons"
    } else {
      ""
    }

    fail Failure { message: "can't read the collection: {e}{hint}" }
  }

  collection.parse(text) catch e { fail Failure { message: "sentences.csv: {e}" } }
}

// What outline.json held when this program last read or wrote it.
pub type OutlineFile { last_seen: Frozen<Snapshot> }

pub fn open(folder: Path, drops_missing: Bool) -> (Outline, OutlineFile) {
  sentences = Frozen.of(read_collection(folder))
  snapshot = file_changes.snapshot("{folder}/outline.json") catch e {
    fail Failure { message: "can't read the outline: {e}" }
  }

  plan = if snapshot.bytes is some(bytes) {
    saved.decode(bytes, sentences, drops_missing) catch e {
      fail Failure { message: "outline.json: {e}" }
    }
  } else {
    Outline(sentences, outline.untitled)
  }

  (plan, OutlineFile { last_seen: Frozen.of(snapshot) })
}

// Fails with `changed` if someone else has saved since, and leaves their work alone.
pub fn OutlineFile.save(edit self, folder: Path, plan: Outline) {
  bytes = saved.encode(plan).into_bytes()
  @last_seen.replace_if_unchanged("{folder}/outline.json", bytes)
  @last_seen = Frozen.of(Snapshot { bytes })
}

// Keeps an outline that couldn't be saved in a new file, and returns that file's name.
pub fn set_aside(folder: Path, plan: Outline) -> Text {
  io.make_folders("{folder}/unsaved")
  var number = 0
  loop {
    number += 1
    io.save_new(
      "{folder}/unsaved/outline-{number}.json",
      saved.encode(plan),
    ) catch io.Error { reason: :exists, .. } {
      continue
    }

    return "unsaved/outline-{number}.json"
  }
}

pub fn write_sheets(folder: Path, course: Course) {
  io.save("{folder}/sheets.html", sheets.page(course).text())
}
