// Runs the real main on a simulated machine, with a terminal of its own.
import extra/tui
import server/scenarios {
  HostProcess, becomes_true, read_file, run_command, start_command, write_file,
}
import ./collection
import ./main
import ./saved
import ./screen { Screen }

pub const spreadsheet = """
  id,sentence,words
  a,He kurī.,he; kurī
  b,He ngeru.,he; ngeru
  c,He keke.,he; keke
  """

pub const no_patterns = "There's no patterns column, so only words are counted."

// The folder "course" has that spreadsheet, and no outline yet.
pub fn with_course(scene: fn()) {
  scenarios.run(main.main, autostart: false, files: [("course/sentences.csv", spreadsheet)], scene)
}

pub fn write_rows(rows: Str) {
  write_file("course/sentences.csv", "id,sentence,words,patterns\n{rows}")
}

// Each lesson is its ids, with spaces between them. Limits that aren't named keep their defaults.
pub fn write_outline(lessons: [Str], limits: [(Str, Int)] = []) {
  settings = limits.map(((name, limit)) => "\"{name}\":{limit}").join(",")
  listed = lessons.map(ids => {
    `{"title":"T","sentences":[` + ids.words().map(id => "\"{id}\"").join(",") + "]}"
  })

  write_file("course/outline.json", "\{\"limits\":\{{settings}},\"lessons\":[{listed.join(",")}]}")
}

// The ids in a saved outline's first lesson.
pub fn saved_ids(name: Str = "outline.json") -> Text {
  contents = read_file("course/{name}") else return "no file"
  (outline, _) = saved.decode(contents, collection.parse(spreadsheet).sentences) catch _ {
    return "damaged"
  }

  outline.lessons[0].sentences.map(index => outline.collection[index].id).join(" ")
}

pub fn has_limit_of_two(name: Str) -> Bool {
  read_file("course/{name}") is some(contents) and contents.contains(`"new_per_sentence": 2,`)
}

pub fn open_course(arguments: Str = "course") -> HostProcess {
  program = start_command(arguments, has_terminal: true)
  press(program, "", "Unused")
  program
}

// Starts with these rows and lessons. A word may rest for one lesson.
pub fn open_with(rows: Str, lessons: [Str]) -> HostProcess {
  write_rows(rows)
  write_outline(lessons, [("unused_lessons", 1)])
  open_course()
}

pub fn expect_refusal(arguments: Str, reason: Str) {
  outcome = run_command(arguments)
  expect outcome.exit_code == 1 and outcome.stderr.contains(reason)
}

pub fn screen_of(program: HostProcess) -> Screen {
  var pane = tui.Pane.new(80, 24, 0)
  _ = pane.push(program.terminal_output().bytes)
  Screen(pane.frame(0))
}

// Types the keys, and waits for the screen to show the text.
pub fn press(program: HostProcess, keys: Str, expected: Str) {
  program.type_text(keys)
  expect becomes_true(2s, () => screen_of(program).shows(expected))
}

pub fn quit(program: HostProcess) -> Int? {
  program.type_text("q")
  program.wait_for_exit(5s)
}
