import ./collection { Sentence }
import ./course { Course }
import ./desk { Desk, desk_with, desk_with_pile }
import ./outline { Outline }
import ./samples { Drawn, Few, Space, lessons_of, numbered, outline_of }
import ./saved
import ./screen { down, escape, right, up }

test "the top line has the limits and their keys, and the name if there's room" {
  var plan = outline_of(["a"])
  plan.set_limits(Limits { new_per_sentence: 10, unused_lessons: 10 })
  limits = "New per sentence: 10 (- +) Lessons a word may rest: 10 (< >) Rests fixed (g)"
  expect Desk(plan).screen().flowed().starts_with(limits)
  expect Desk(plan, (100, 24)).screen().flowed().starts_with("One New Word {limits}")
}

test "the help and the hints fit a small terminal" {
  var desk = Desk(outline_of(["a"]))
  desk.press(each("", down, "a", "w"))
  expect desk.shows("? help  q quit")
  desk.press("?")
  expect desk.shows("‹new pattern›") and desk.shows("saved as you go")
  expect ["│ p plan", "│ e E excuse", "│ g switch", "│ R read"].all(
    line => desk.screen().flowed().contains(line)
  )
  expect desk.shows("Esc close")
}

test "whatever was done can be undone, and redone" (drawn: Drawn, choices: List<u8>) {
  set_time_limit(120s)
  start = drawn.outline()
  var desk = Desk(start)
  for choice in choices { desk.press_any(choice) }

  var app = copy desk.app
  for _ in choices { app.redo() }
  end = copy app.outline()
  for _ in choices { app.undo() }
  expect app.outline().lessons == start.lessons and app.outline().limits == start.limits
  for _ in choices { app.redo() }
  expect app.outline().lessons == end.lessons and app.outline().limits == end.limits
}

test "a new change drops what was undone" {
  var desk = Desk(outline_of(["a, b"]))
  desk.press("{down}xuUu")
  expect desk.lessons() == ["a, b"]
  desk.press("jU")
  expect desk.lessons() == ["b, a"] and desk.shows("nothing to redo")
}

test "leaving a title as it was is no change" {
  var desk = Desk(outline_of(["a"]))
  desk.press("+ur\rU")
  expect desk.shows("New per sentence: 2")
  desk.press("u")
  expect desk.shows("New per sentence: 1")
  desk.press("u")
  expect desk.shows("There's nothing to undo.")
}

// The stored title may be one that can't be typed, if outline.json was edited by hand.
test "whatever the title, Enter in the rename box leaves it alone" (drawn: Text) {
  title = each(drawn, "", " Kai ", "Kai\nmoana", "Kai\tmoana")
  var plan = outline_of(["a"])
  plan.rename_lesson(0, title)
  var desk = Desk(plan)
  desk.press("+ur\rU")
  expect desk.app.outline().lessons[0].title == title and desk.shows("New per sentence: 2")
}

test "keys that end where they began keep redo, and need no save" {
  var plan = outline_of(["a", "", ""])
  for at in 0..3 { plan.rename_lesson(at, "Untitled") }
  var desk = Desk(plan)
  desk.press("+u")
  desk.app.mark_saved()
  desk.press(each("r \r", "r\x15\r", "rx\x7f\r", "{down}m\r", "{right}j"))
  expect desk.app.is_saved and desk.app.dialog is none
  desk.press("U")
  expect desk.shows("New per sentence: 2")
}

test "no keys or clicks make the screen panic or go stale, at any size" (
  drawn: Drawn,
  choices: List<u8>,
  columns: u8,
  rows: u8,
) {
  set_time_limit(120s)
  var desk = Desk(drawn.outline(), (Int(columns), Int(rows) / 4))
  for choice in choices {
    desk.press_any(choice)
    expect desk.app.outline().can_insert_at(desk.app.cursor)
    expect desk.app.warnings.value == warnings.find(Course(desk.app.outline()))
    key = desk.app.search?.text else ""
    expect desk.app.pile.value.sorted()
      == desk.app.outline().unused().filter(id => desk.app.outline().collection[id].mentions(key))
  }
}

test "a line break in a sentence isn't drawn as a question mark" {
  tagged = ["he", "kurī", "ngeru"].map(name => samples.word(name))
  expect desk_with(Sentence("1", "He kurī\nHe ngeru", tagged)).shows("│He kurī He ngeru ")
}

test "every list shows a sentence's own words, however they're spaced" (spaces: [Space; 3]) {
  names = ["a", "b", "c", "d"]
  text = "a{spaces[0].written}b{spaces[1].written}c{spaces[2].written}"
  sentences = [
    Sentence("1", text, names.map(name => samples.word(name))),
    Sentence("2", text, [samples.word("a")]),
  ]

  var plan = Outline(Frozen.of(sentences), "T")
  plan.insert(plan.end_of(0), 0)
  plan.set_limits(outline.Limits { new_per_sentence: 3 })
  var desk = Desk(plan, (120, 40))
  expect desk.screen().flowed().contains("a b c ‹d› ▲4")
    and desk.screen().flowed().contains("a b c ? +1")
  desk.press("w\r")
  expect desk.shows("Bridges (1)") and desk.screen().flowed().contains("│ a b c ? +1 │")
}

test "a long sentence and its translation can be read to the end" {
  text = "I te ata nei ka haere mātou ko ōku hoa ki te tātahi ki te kohi pipi mā tō mātou kuia."
  meaning = "This morning my friends and I went down to the beach to gather pipi for our nanny."
  var desk = desk_with(Sentence("1", text, [samples.word("ata")], meaning))
  desk.press("a")
  expect desk.screen()
    .flowed()
    .contains("{text} {meaning} (1) New here: ata No tag matches: I, te,")
  expect desk.screen().flowed().contains("tō, mātou, kuia")
}

type WordCount = Int where 1 <= it <= 25

test "whatever is selected can be read whole on a small terminal" (
  length: WordCount,
  translated: WordCount,
) {
  (text, meaning) = (numbered("kupu", length), numbered("word", translated))
  tagged = text.words().map(name => samples.word(name))
  sentences = List.filled_by(10, id => Sentence("{id}", text, tagged, meaning))
  steep = Sentence("steep", text, tagged + [samples.word("x")])
  left_out = each(0, 2)
  unfinished = List.filled_by(left_out, id => Sentence("u{id}", "{text} y", tagged))
  var plan = Outline(Frozen.of(sentences + [steep] + unfinished), "T")
  plan.insert(plan.end_of(0), 10)
  plan.set_limits(outline.Limits { new_per_sentence: length })
  var desk = Desk(plan)
  details = "{text} {meaning} (0) New here: {tags.listed(tagged)}"
  desk.press("a")
  expect desk.screen().flowed().contains(details)
  desk.press("w")
  expect desk.screen().flowed().contains(desk.app.warnings[0].explain(desk.app.course.value))
  desk.press("\r")
  expect desk.screen().in_dialog().contains(details) and desk.shows("Enter add  Esc cancel")
  expect desk.shows("2 sentences were left out for words with no tag.") == (left_out == 2)
}

test "a spreadsheet that lacks a sentence of a lesson is refused" {
  var desk = desk_with_pile(["1: ika", "2: kau"])
  desk.press("a\r\r")
  expect desk.correct(["1: ika nui"]) fails app.MissingSentence { lesson: 1, id: "2" }
  expect desk.lessons() == ["ika, kau"]
}

test "the selected unused sentence stays selected, or else its row does" {
  var desk = desk_with_pile(["1: ika", "2: kau", "3: manu"])
  desk.press("a{down}")
  desk.correct(["2: kau nui", "1: ika", "3: manu", "4: wai"])
  expect desk.pile()[desk.app.pile_row] == "kau nui" and desk.shows("New here: kau, nui")
  desk.correct(["1: ika", "3: manu"])
  desk.press("\r")
  expect desk.lessons() == ["manu"]
}

test "the selected warning stays selected, and the outline's row does even if the warning goes" {
  var desk = desk_with_pile(["1: a", "2: b", "3: c", "4: d"])
  desk.press("a\r\r\r\r")
  desk.correct(["1: a w", "2: b x", "3: c y", "4: d z"])
  desk.press("w{down}")
  desk.correct(["1: a", "2: b x", "3: c y", "4: d z"])
  expect desk.shows("“b x” brings 2") and desk.shows("▸  b x")
  desk.correct(["1: a", "2: b", "3: c y", "4: d z"])
  expect desk.shows("“c y” brings 2") and desk.shows("▸  b ")
}

test "undo leaves out a sentence that was deleted, says so, and goes on to earlier steps" {
  var desk = desk_with_pile(["1: ika", "2: kau", "3: manu"])
  desk.press("a\r\r\r{escape}+{up}x")
  desk.correct(["3: manu", "1: ika"])
  desk.app.mark_saved()
  desk.press("u")
  expect desk.shows("deleted from the spreadsheet. It stays out.") and desk.app.is_saved
  expect desk.lessons() == ["ika, manu"] and desk.shows("▸  ika")
  desk.press("u")
  expect desk.shows("New per sentence: 1") and desk.shows("▸  manu") and not desk.app.is_saved
  desk.press("uuu")
  expect desk.lessons() == [""] and desk.pile() == ["manu", "ika"]
  desk.press("UUUUU")
  expect desk.lessons() == ["ika, manu"] and desk.shows("New per sentence: 2")
}

test "a row that's deleted and put back costs nothing that could be redone" {
  var desk = desk_with_pile(["1: ika", "2: kau"])
  desk.press("a\r\ruu")
  desk.correct([])
  expect desk.shows("The spreadsheet has 0 sentences now.")
  desk.correct(["2: kau", "1: ika nui"])
  desk.press("UU")
  expect desk.lessons() == ["ika nui, kau"] and not desk.shows("deleted")
}

// Presses the key, which has to leave this lesson and not say that a sentence was deleted.
fn Desk.steps_to(edit self, key: Str, lesson: Str) {
  @press(key)
  expect @lessons() == [lesson] and not @shows("deleted")
}

test "once its row is back, each step that had a sentence has it again" {
  var desk = desk_with_pile(["3: manu", "1: ika"])
  desk.press("a\r\ruu")
  desk.correct(["1: ika"])
  desk.press("UU")
  expect desk.lessons() == ["ika"]
  desk.correct(["3: manu", "1: ika"])
  expect desk.lessons() == ["ika"] and desk.pile() == ["manu"]
  desk.steps_to("u", "manu")
  desk.steps_to("u", "")
  desk.steps_to("U", "manu")
  desk.app.mark_saved()
  desk.steps_to("U", "manu, ika")
  expect not desk.app.is_saved
}

// Taking manu out of the lesson has been undone, but its row was deleted first.
fn desk_without_manu() -> Desk {
  var desk = desk_with_pile(["3: manu", "1: ika", "2: kau"])
  desk.press("a\r\r{escape}{up}x")
  desk.correct(["1: ika", "2: kau"])
  desk.press("u")
  expect desk.lessons() == ["ika"] and desk.shows("It stays out.")
  desk
}

test "a step that comes to nothing doesn't call a sentence deleted once its row is back" {
  var desk = desk_without_manu()
  desk.correct(["3: manu", "1: ika", "2: kau"])
  desk.steps_to("U", "ika")
  desk.steps_to("u", "manu, ika")
  expect desk.shows("▸1. L1")
}

test "undoing a change that was made without a sentence gives back just what we had" {
  var desk = desk_without_manu()
  desk.press("{down}a\r")
  expect desk.lessons() == ["ika, kau"]
  desk.correct(["3: manu", "1: ika", "2: kau"])
  desk.steps_to("u", "ika")

  // The steps from before that change had manu.
  desk.steps_to("u", "manu")
  desk.steps_to("U", "manu, ika")
  desk.steps_to("U", "ika, kau")
}

type Move = add | remove | shift | select(app.Direction) | undo | redo | switch_row(Row)
type Row = Int where 0 <= it <= 2
type Moves = List<Move> where it.size <= 40

fn Desk.first_lesson(self) -> List<Text> {
  @app.outline().lessons[0].sentences.map(id => @app.outline().collection[id].text)
}

// The model is the lesson before and after each change. Rows come and go as often as keys do.
test "undo and redo leave out, and say so, just the sentences whose rows are missing now" (
  moves: Moves,
) {
  set_time_limit(120s)
  var rows: List<Text> = ["a", "b", "c"]
  var desk = desk_with_pile(["a: a", "b: b", "c: c"])
  var past = List<(List<Text>, List<Text>)>(), undone = List<(List<Text>, List<Text>)>()
  (back_three, on_three) = (List.filled(3, Move.undo), List.filled(3, Move.redo))

  // It starts with a row that only undo or redo holds, and ends by putting that row back.
  start = List.filled(3, Move.add) + each(back_three, [:remove]) + [:switch_row(2)]
  for move in start + moves + [:switch_row(2)] + back_three + on_three + on_three + back_three {
    (shown, cursor) = (desk.first_lesson(), desk.app.cursor)
    match move {
      :undo | :redo => {
        edit from = if move is :undo { past } else { undone }
        (before, after) = from.pop() else continue
        (source, reached) = if move is :undo { (after, before) } else { (before, after) }
        if move is :undo { undone.push((before, after)) } else { past.push((before, after)) }
        desk.press(if move is :undo { "u" } else { "U" })
        kept = reached.filter(name => rows.has(name))
        expect desk.first_lesson() == kept

        // A press that changes nothing is explained too, if a deleted sentence is why.
        is_idle = kept == shown and not source.all(name => rows.has(name))
        expect desk.shows("deleted") == (kept != reached or is_idle)

        // Going straight back selects the same row, if it gives the same lesson.
        var back = copy desk.app
        if move is :undo { back.redo() } else { back.undo() }
        expect lessons_of(back.outline()) != [shown.join(", ")] or back.cursor == cursor
        continue
      }
      :switch_row(row) => {
        name = ["a", "b", "c"][row]
        if shown.has(name) { continue }
        if rows.find(name) is some(at) { rows.remove(at) } else { rows.push(name) }
        written = rows.map(kept => "{kept}: {kept}")
        desk.correct(written.map(text => text[..]))
        expect desk.first_lesson() == shown
      }
      :add => desk.press("a\r{escape}")
      :remove => desk.press("x")
      :shift => desk.press("j")
      :select(direction) => desk.press(if direction is :up { up } else { down })
    }

    if desk.first_lesson() != shown { (past, undone) = (past + [(shown, desk.first_lesson())], []) }
  }
}

// Each edit takes the first spreadsheet, starts it at another row, deletes one and retags one.
data Edit { first: Few, deleted: Few?, retagged: Few }

fn Edit.applied_to(self, sentences: [Sentence]) -> Frozen<List<Sentence>> {
  var edited = sentences.map(was => if was.id == "s{@retagged}" {
    Sentence(was.id, "wai kēkē", [samples.word("wai"), samples.word("kēkē")])
  } else {
    was
  })

  if @deleted is some(number) { edited.retain(kept => kept.id != "s{number}") }
  first = min(@first, edited.size)
  Frozen.of(edited[first..] + edited[..first])
}

type Step = key(u8) | undo | redo | correct(Edit)
type Steps = List<Step> where it.size <= 30

// The model is the outline as it would be saved before and after each change, and a fresh start.
test "through any keys and corrections, it shows what a fresh start would" (
  drawn: Drawn,
  steps: Steps,
) {
  set_time_limit(120s)
  start = drawn.outline()
  var desk = Desk(start), accepted = start.collection
  var past = List<(Text, Text)>(), undone = List<(Text, Text)>(), now = saved.encode(start)
  for step in steps {
    desk.app.close_dialog()
    match step {
      :key(choice) => {
        desk.press(arranging_keys[choice % arranging_keys.size])
        after = saved.encode(desk.app.outline())
        if after != now { (past, undone, now) = (past + [(now, after)], [], after) }
      }
      :undo => {
        desk.press("u")
        if past.pop() is some(change) { (undone, now) = (undone + [change], change.0) }
      }
      :redo => {
        desk.press("U")
        if undone.pop() is some(change) { (past, now) = (past + [change], change.1) }
      }
      :correct(change) => {
        edited = change.applied_to(start.collection.value)
        before = copy desk.app
        if saved.decode(now, edited, drops_missing: true).1 > 0 {
          expect desk.app.replace_collection(edited) fails app.MissingSentence { .. }
          expect desk.app == before
        } else {
          desk.app.replace_collection(edited)
          accepted = edited
        }

        desk.press("")
        expect desk.app.cursor == before.cursor and desk.app.is_saved == before.is_saved
      }
    }

    fresh = App(saved.decode(now, accepted, drops_missing: true).0)
    now = saved.encode(fresh.outline())
    expect desk.app.course == fresh.course and desk.app.warnings == fresh.warnings
    expect fresh.outline().can_insert_at(desk.app.cursor)
    key = desk.app.search?.text else ""
    expect desk.app.pile.value.sorted()
      == fresh.outline().unused().filter(id => accepted[id].mentions(key))
  }
}

// Each makes one change at most.
const arranging_keys: List<Text> = [
  "a\r",
  "{escape}{down}",
  "{escape}{down}x",
  "{escape}x",
  "{escape}j",
  "{escape}nT\r",
  "g",
  "we",
  "wb\r{escape}",
  "wp\r{escape}",
  "/wai\r",
]

// A reason quotes at most 1,000 bytes of an id or a path.
test "the longest refusal can be read whole on a small terminal, beside any other message" {
  text = numbered("kupu", each(1, 60))
  var desk = desk_with(Sentence("1", text, [], text))
  desk.press("a")
  reason =
    "sentences.csv: line 20000 has the id {numbered("ingoa", 130)}, which an earlier sentence has"
  desk.app.refusal = reason
  desk.app.save_problem = each(none, some("the disk is full"))
  desk.press("")
  expect desk.screen().flowed().ends_with(reason)
  expect desk.shows("Not saved") == (desk.app.save_problem is not none)
  desk.press(down)
  expect desk.shows("q quit") and not desk.shows("ingoa")
}
