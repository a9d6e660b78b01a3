// A Session runs the view with no terminal.
import ./outline { Outline }
import ./samples { Drawn, lessons_of, outline_of }

const down = "\x1b[B"
const escape = "\x1b"

type Desk { app: App, session: ui.Session, frame: tui.Frame }

fn Desk.new(plan: Outline, size: (Int, Int) = (80, 24)) -> Desk {
  var desk = Desk {
    app: App(plan),
    session: ui.Session.new(size, theme),
    frame: tui.Frame.new(size),
  }

  desk.press("")
  desk
}

fn Desk.press(edit self, keys: Str) {
  @session.send_keys(keys, uses_alt: false)
  @frame = @session.render((edit provider) => with ui.View = edit provider { show(edit @app) })
}

fn Desk.shows(self, text: Str) -> Bool { @frame.text().contains(text) }

fn Desk.lessons(self) -> List<Text> { lessons_of(@app.outline()) }

fn Desk.pile(self) -> List<Text> { @app.pile.map(id => @app.outline().collection[id].text) }

// The words that are colored as new, in the rows that have this text.
fn Desk.colored_beside(self, text: Str) -> Text {
  rows = @frame.runs().filter(runs => runs.map(run => run.text).join("").contains(text))
  rows
    .flat_map(runs => runs.filter(run => run.style.color is :green).map(run => run.text))
    .join(" ")
}

test "the outline colors each word at its first appearance" {
  desk = Desk(outline_of(["he keke", "he kēkē, keke kēkē"]))
  expect desk.colored_beside("he keke") == "he keke"
  expect desk.colored_beside("he kēkē") == "kēkē"
  expect desk.shows("keke kēkē") and desk.colored_beside("keke kēkē") == ""
}

test "the pile is colored and sorted for the place that's selected" {
  var desk = Desk(outline_of(["he kurī pai"], unused: "te wai, he kurī nui"))
  expect desk.pile() == ["te wai", "he kurī nui"]
  desk.press(down)
  expect desk.pile() == ["he kurī nui", "te wai"]
  expect desk.colored_beside("he kurī nui") == "nui"
}

test "sentences are added below the selected row, and go back to the pile" {
  var desk = Desk(outline_of(["a, b"], unused: "c, d"))
  desk.press("{down}a{down}\r\r\r")
  expect desk.lessons() == ["a, d, c, b"] and desk.shows("Unused (0)")
  desk.press("{escape}x")
  expect desk.lessons() == ["a, d, b"] and desk.pile() == ["c"]
}

test "no keys or clicks make the screen panic, at any size" (
  drawn: Drawn,
  choices: List<u8>,
  columns: u8,
  rows: u8,
) {
  var desk = Desk(drawn.outline(), (Int(columns), Int(rows) / 4))
  for choice in choices {
    events = desk.session.active_events()
    desk.session.send_event(events[choice % events.size])
    desk.press("")
    expect desk.app.outline().can_insert_at(desk.app.cursor)
  }
}
