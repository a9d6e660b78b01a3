// The files in a course's folder.
import file_changes { Snapshot }
import io
import ./collection { Caution, Spreadsheet }
import ./course { Course }
import ./outline { Outline, untitled }
import ./saved
import ./sheets

pub data Failure { message: LogLine }

pub fn read_spreadsheet(folder: Path) -> Spreadsheet {
  text = io.read_text("{folder}/sentences.csv") catch e {
    hint: LogLine = if e.reason is :not_utf8 {
      ". Save it as CSV UTF-8, to keep its macrons"
    } else {
      ""
    }

    fail Failure { message: "can't read the collection: {e}{hint}" }
  }

  collection.parse(text) catch e { fail Failure { message: "sentences.csv: {e}" } }
}

pub type OutlineFile {
  // What outline.json held when this program last read or wrote it.
  last_seen: Frozen<Snapshot>,
  // What a failed save was writing. It may be in the file, if only the final sync failed.
  unconfirmed: Frozen<Snapshot>? = none,
}

spec fn OutlineFile.is_ours(self, contents: List<u8>?) -> Bool {
  contents == @last_seen.bytes or (@unconfirmed is some(attempt) and contents == attempt.bytes)
}

// `copy_before_drop` names the copy of the old outline, if missing sentences have been dropped.
pub data Opened {
  outline: Outline,
  file: OutlineFile,
  caution: Caution?,
  copy_before_drop: Text? = none,
}

pub fn open(folder: Path, drops_missing: Bool) -> Opened {
  Spreadsheet { sentences, caution } = read_spreadsheet(folder)
  snapshot = file_changes.snapshot("{folder}/outline.json") catch e {
    fail Failure { message: "can't read the outline: {e}" }
  }

  file = OutlineFile { last_seen: Frozen.of(snapshot) }
  bytes = snapshot.bytes else return Opened { outline: Outline(sentences, untitled), file, caution }
  (outline, dropped) = saved.decode(bytes, sentences, drops_missing) catch e {
    fail Failure { message: "outline.json: {e}" }
  }

  if dropped == 0 { return Opened { outline, file, caution } }

  // The wrong spreadsheet could empty every lesson, and undo doesn't reach back before the start.
  name = set_aside(folder, bytes) catch e {
    fail Failure { message: "can't keep a copy of the outline: {e}" }
  }

  Opened { outline, file, caution, copy_before_drop: name }
}

// Fails with `changed` if someone else has saved since, and leaves their work alone.
pub fn OutlineFile.save(edit self, folder: Path, outline: Outline) {
  // It writes this outline, and only over what this program read or wrote itself.
  claim never uses files except [file_changes.snapshot, Snapshot.replace_if_unchanged]
  claim before Snapshot.replace_if_unchanged(expected, _, bytes, _) {
    bytes == saved.encode(outline).bytes and (old self).is_ours(expected.bytes)
  }

  claim if succeeds { Snapshot.replace_if_unchanged returned _ }
  claim every contents: List<u8>? {
    if @is_ours(contents) {
      (old self).is_ours(contents)
        or contents is some(bytes) and bytes == saved.encode(outline).bytes
    }
  }

  path: Path = "{folder}/outline.json"
  if @unconfirmed is some(attempt) and file_changes.snapshot(path).bytes == attempt.bytes {
    @last_seen = attempt
  }

  bytes = saved.encode(outline).into_bytes()
  written = Frozen.of(Snapshot { bytes })
  @last_seen.replace_if_unchanged(path, bytes) catch e {
    @unconfirmed = if e.reason is :changed { none } else { written }
    fail e
  }

  (@last_seen, @unconfirmed) = (written, none)
}

// Keeps an outline in a new file, and returns that file's name.
pub fn set_aside(folder: Path, contents: [u8]) -> Text {
  // It never replaces an earlier copy.
  claim never uses files except [io.make_folders, io.save_new]
  claim if succeeds {
    any io.save_new(_, kept) returned _ { kept == contents }
  }

  io.make_folders("{folder}/copies")
  var number = 0
  loop {
    number += 1
    io.save_new(
      "{folder}/copies/outline-{number}.json",
      contents,
    ) catch io.Error { reason: :exists, .. } {
      continue
    }

    return "copies/outline-{number}.json"
  }
}

pub fn write_sheets(folder: Path, course: Course) {
  claim never uses files except [io.save]
  claim before io.save(path, _, _) { path == sheets_path(folder) }

  io.save(sheets_path(folder), sheets.page(course).text())
}

// A save to a path that's made by `inside` refuses a link, which could lead to the collection.
fn sheets_path(folder: Path) -> Path {
  folder.inside("sheets.html") else panic("the folder's name isn't empty")
}
