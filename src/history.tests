// Undo and redo, including while rows leave the spreadsheet and come back.
import server/scenarios
import ./app
import ./desk { Desk, desk_with_pile }
import ./machine { open_with, press, screen_of, with_course, write_rows }
import ./samples { Drawn, lessons_of, outline_of }
import ./screen { down, escape, right, up }

test "whatever was done can be undone, and redone" (drawn: Drawn, choices: List<u8>) {
  set_time_limit(120s)
  start = drawn.outline()
  var desk = Desk(start)
  for choice in choices { desk.press_any(choice) }

  var app = copy desk.app
  for _ in choices { app.redo() }
  end = copy app.outline()
  for _ in choices { app.undo() }
  expect app.outline().lessons == start.lessons and app.outline().limits == start.limits
  for _ in choices { app.redo() }
  expect app.outline().lessons == end.lessons and app.outline().limits == end.limits
}

test "a new change drops what was undone" {
  var desk = Desk(outline_of(["a, b"]))
  desk.press("{down}xuUu")
  expect desk.lessons() == ["a, b"]
  desk.press("jU")
  expect desk.lessons() == ["b, a"] and desk.shows("nothing to redo")
}

test "leaving a title as it was is no change" {
  var desk = Desk(outline_of(["a"]))
  desk.press("+ur\rU")
  expect desk.shows("New per sentence: 2")
  desk.press("u")
  expect desk.shows("New per sentence: 1")
  desk.press("u")
  expect desk.shows("There's nothing to undo.")
}

// The stored title may be one that can't be typed, if outline.json was edited by hand.
test "whatever the title, Enter in the rename box leaves it alone" (drawn: Text) {
  title = each(drawn, "", " Kai ", "Kai\nmoana", "Kai\tmoana")
  var outline = outline_of(["a"])
  outline.rename_lesson(0, title)
  var desk = Desk(outline)
  desk.press("+ur\rU")
  expect desk.app.outline().lessons[0].title == title and desk.shows("New per sentence: 2")
}

test "keys that end where they began keep redo, and need no save" {
  var outline = outline_of(["a", "", ""])
  for at in 0..3 { outline.rename_lesson(at, "Untitled") }
  var desk = Desk(outline)
  desk.press("+u")
  desk.app.mark_saved()
  desk.press(each("r \r", "r\x15\r", "rx\x7f\r", "{down}m\r", "{right}j"))
  expect desk.app.is_saved and desk.app.dialog is none
  desk.press("U")
  expect desk.shows("New per sentence: 2")
}

test "undo leaves out a sentence that was deleted, says so, and goes on to earlier steps" {
  var desk = desk_with_pile(["1: ika", "2: kau", "3: manu"])
  desk.press("a\r\r\r{escape}+{up}x")
  desk.correct(["3: manu", "1: ika"])
  desk.app.mark_saved()
  desk.press("u")
  expect desk.shows("deleted from the spreadsheet. It stays out.") and desk.app.is_saved
  expect desk.lessons() == ["ika, manu"] and desk.shows("▸  ika")
  desk.press("u")
  expect desk.shows("New per sentence: 1") and desk.shows("▸  manu") and not desk.app.is_saved
  desk.press("uuu")
  expect desk.lessons() == [""] and desk.pile() == ["manu", "ika"]
  desk.press("UUUUU")
  expect desk.lessons() == ["ika, manu"] and desk.shows("New per sentence: 2")
}

test "a row that's deleted and put back costs nothing that could be redone" {
  var desk = desk_with_pile(["1: ika", "2: kau"])
  desk.press("a\r\ruu")
  desk.correct([])
  expect desk.shows("The spreadsheet has 0 sentences now.")
  desk.correct(["2: kau", "1: ika nui"])
  desk.press("UU")
  expect desk.lessons() == ["ika nui, kau"] and not desk.shows("deleted")
}

// Presses the key, which has to leave this lesson and not say that a sentence was deleted.
fn Desk.steps_to(edit self, key: Str, lesson: Str) {
  @press(key)
  expect @lessons() == [lesson] and not @shows("deleted")
}

test "once its row is back, each step that had a sentence has it again" {
  var desk = desk_with_pile(["3: manu", "1: ika"])
  desk.press("a\r\ruu")
  desk.correct(["1: ika"])
  desk.press("UU")
  expect desk.lessons() == ["ika"]
  desk.correct(["3: manu", "1: ika"])
  expect desk.lessons() == ["ika"] and desk.pile() == ["manu"]
  desk.steps_to("u", "manu")
  desk.steps_to("u", "")
  desk.steps_to("U", "manu")
  desk.app.mark_saved()
  desk.steps_to("U", "manu, ika")
  expect not desk.app.is_saved
}

// Taking manu out of the lesson has been undone, but its row was deleted first.
fn desk_without_manu() -> Desk {
  var desk = desk_with_pile(["3: manu", "1: ika", "2: kau"])
  desk.press("a\r\r{escape}{up}x")
  desk.correct(["1: ika", "2: kau"])
  desk.press("u")
  expect desk.lessons() == ["ika"] and desk.shows("It stays out.")
  desk
}

test "a step that comes to nothing doesn't call a sentence deleted once its row is back" {
  var desk = desk_without_manu()
  desk.correct(["3: manu", "1: ika", "2: kau"])
  desk.steps_to("U", "ika")
  desk.steps_to("u", "manu, ika")
  expect desk.shows("▸1. L1")
}

test "undoing a change that was made without a sentence gives back just what we had" {
  var desk = desk_without_manu()
  desk.press("{down}a\r")
  expect desk.lessons() == ["ika, kau"]
  desk.correct(["3: manu", "1: ika", "2: kau"])
  desk.steps_to("u", "ika")

  // The steps from before that change had manu.
  desk.steps_to("u", "manu")
  desk.steps_to("U", "manu, ika")
  desk.steps_to("U", "ika, kau")
}

type Move = add | remove | shift | select(app.Direction) | undo | redo | switch_row(Row)

type Row = Int where 0 <= it <= 2

type Moves = List<Move> where it.size <= 40

fn Desk.first_lesson(self) -> List<Text> {
  @app.outline().lessons[0].sentences.map(index => @app.outline().collection[index].text)
}

// The model is the lesson before and after each change. Rows come and go as often as keys do.
test "undo and redo leave out, and say so, just the sentences whose rows are missing now" (
  moves: Moves,
) {
  set_time_limit(120s)
  var rows: List<Text> = ["a", "b", "c"]
  var desk = desk_with_pile(["a: a", "b: b", "c: c"])
  var past = List<(List<Text>, List<Text>)>(), undone = List<(List<Text>, List<Text>)>()
  (back_three, on_three) = (List.filled(3, Move.undo), List.filled(3, Move.redo))

  // It starts with a row that only undo or redo holds, and ends by putting that row back.
  start = List.filled(3, Move.add) + each(back_three, [:remove]) + [:switch_row(2)]
  for move in start + moves + [:switch_row(2)] + back_three + on_three + on_three + back_three {
    (shown, cursor) = (desk.first_lesson(), desk.app.cursor)
    match move {
      :undo | :redo => {
        edit from = if move is :undo { past } else { undone }
        (before, after) = from.pop() else continue
        (source, reached) = if move is :undo { (after, before) } else { (before, after) }
        if move is :undo { undone.push((before, after)) } else { past.push((before, after)) }
        desk.press(if move is :undo { "u" } else { "U" })
        kept = reached.filter(name => rows.has(name))
        expect desk.first_lesson() == kept

        // A press that changes nothing is explained too, if a deleted sentence is why.
        is_idle = kept == shown and not source.all(name => rows.has(name))
        expect desk.shows("deleted") == (kept != reached or is_idle)

        // Going straight back selects the same row, if it gives the same lesson.
        var back = copy desk.app
        if move is :undo { back.redo() } else { back.undo() }
        expect lessons_of(back.outline()) != [shown.join(", ")] or back.cursor == cursor
        continue
      }
      :switch_row(row) => {
        name = ["a", "b", "c"][row]
        if shown.has(name) { continue }
        if rows.find(name) is some(at) { rows.remove(at) } else { rows.push(name) }
        written = rows.map(kept => "{kept}: {kept}")
        desk.correct(written.map(text => text[..]))
        expect desk.first_lesson() == shown
      }
      :add => desk.press("a\r{escape}")
      :remove => desk.press("x")
      :shift => desk.press("j")
      :select(direction) => desk.press(if direction is :up { up } else { down })
    }

    if desk.first_lesson() != shown { (past, undone) = (past + [(shown, desk.first_lesson())], []) }
  }
}

test "undo and redo never take a correction back, however the rows are sorted" with scenarios {
  with_course(() => {
    program = open_with("1,kuri,kuri,\n2,ngeru,ngeru,\n", [""])
    press(program, "a\r\r", "Unused (0)")
    press(program, "u", "Unused (1)")
    write_rows(each("1,kurī,kurī,\n2,ngeru,ngeru,\n", "2,ngeru,ngeru,\n1,kurī,kurī,\n"))
    press(program, "RU", "Unused (0)")
    rows = screen_of(program).text.lines()
    expect rows[3].starts_with("│   kurī") and rows[4].starts_with("│▸  ngeru")
    press(program, "uu", "Unused (2)")
    expect screen_of(program).says(["│kurī +1", "│ngeru +1"])
      and not screen_of(program).shows("kuri")
  })
}
