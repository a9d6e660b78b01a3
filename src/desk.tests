// A Desk runs the view with no terminal and no files. Tests that need those use machine.tests.
import extra/term_ui as ui
import extra/tui
import ./app { App }
import ./collection { Sentence }
import ./outline { Outline }
import ./samples { lessons_of, outline_of }
import ./screen { Screen }
import ./view

pub type Desk { pub app: App, session: ui.Session, pub frame: tui.Frame }

pub fn Desk.new(outline: Outline, size: (Int, Int) = (80, 24)) -> Desk {
  var desk = Desk {
    app: App(outline),
    session: ui.Session.new(size, view.theme),
    frame: tui.Frame.new(size),
  }

  desk.press("")
  desk
}

// There's one empty lesson, and this sentence is unused.
pub fn desk_with(sentence: Sentence) -> Desk { Desk(Outline(Frozen.of([sentence]), "T")) }

// There's one empty lesson, and these rows, written as for `Desk.correct`, are unused.
pub fn desk_with_pile(rows: [Str]) -> Desk {
  var desk = Desk(outline_of([""]))
  desk.correct(rows)
  desk
}

pub fn Desk.press(edit self, keys: Str) {
  @session.send_keys(keys, uses_alt: false)
  @frame = @session.render((edit provider) => with ui.View = edit provider { view.show(edit @app) })
}

// Presses or clicks one of the things that the screen is listening for.
pub fn Desk.press_any(edit self, choice: u8) {
  events = @session.active_events()
  @session.send_event(events[choice % events.size])
  @press("")
}

// Takes these rows as the spreadsheet, as R would. Each is an id and a text whose words are all
// tagged, as in "2: kau nui".
pub fn Desk.correct(edit self, rows: [Str]) {
  var spreadsheet = "id,sentence,words\n"
  for row in rows {
    (id, some(text)) = row.cut_text(": ") else panic("{row} has no id")
    spreadsheet.add("{id},{text},{text.replace(" ", ";")}\n")
  }

  @app.replace_collection(collection.parse(spreadsheet).sentences)
  @press("")
}

pub fn Desk.screen(self) -> Screen { Screen(@frame) }

pub fn Desk.shows(self, text: Str) -> Bool { @screen().shows(text) }

pub fn Desk.lessons(self) -> List<Text> { lessons_of(@app.outline()) }

pub fn Desk.pile(self) -> List<Text> {
  @app.pile.sentences.map(index => @app.outline().collection[index].text)
}

// Each overdue warning, as its word and the number of the lesson where that's due.
pub fn Desk.overdue(self) -> Text {
  @app.warnings
    .filter_map(warning => if warning is :overdue(overdue) {
      "{overdue.word.name} {overdue.due + 1}"
    } else {
      none
    })
    .join(", ")
}

// The words that are colored as new, in the panels' rows that have this text.
pub fn Desk.colored_beside(self, text: Str) -> Text {
  rows = @frame.runs().filter(runs => {
    line = runs.map(run => run.text).join("")
    line.starts_with("│") and line.contains(text)
  })

  rows
    .flat_map(runs => runs.filter(run => run.style.color is :green).map(run => run.text))
    .join(" ")
}
