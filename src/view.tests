import ./collection { Sentence }
import ./course { Course }
import ./desk { Desk, desk_with, desk_with_pile }
import ./outline { Outline }
import ./samples { Drawn, Few, Space, numbered, outline_of }
import ./saved
import ./screen { down, escape }

test "the top line has the limits and their keys, and the name if there's room" {
  var plan = outline_of(["a"])
  plan.set_limits(Limits { new_per_sentence: 10, unused_lessons: 10 })
  limits = "New per sentence: 10 (- +) Lessons a word may rest: 10 (< >) Rests fixed (g)"
  expect Desk(plan).screen().flowed().starts_with(limits)
  expect Desk(plan, (100, 24)).screen().flowed().starts_with("One New Word {limits}")
}

test "the help and the hints fit a small terminal" {
  var desk = Desk(outline_of(["a"]))
  desk.press(each("", down, "a", "w"))
  expect desk.shows("? help  q quit")
  desk.press("?")
  expect desk.shows("‹new pattern›") and desk.shows("saved as you go")
  expect ["│ p plan", "│ e E excuse", "│ g switch", "│ R read"].all(
    line => desk.screen().flowed().contains(line)
  )
  expect desk.shows("Esc close")
}

test "no keys or clicks make the screen panic or go stale, at any size" (
  drawn: Drawn,
  choices: List<u8>,
  columns: u8,
  rows: u8,
) {
  set_time_limit(120s)
  var desk = Desk(drawn.outline(), (Int(columns), Int(rows) / 4))
  for choice in choices {
    desk.press_any(choice)
    expect desk.app.outline().can_insert_at(desk.app.cursor)
    expect desk.app.warnings.value == warnings.find(Course(desk.app.outline()))
    key = desk.app.search?.text else ""
    expect desk.app.pile.value.sorted()
      == desk.app.outline().unused().filter(id => desk.app.outline().collection[id].mentions(key))
  }
}

test "a line break in a sentence isn't drawn as a question mark" {
  tagged = ["he", "kurī", "ngeru"].map(name => samples.word(name))
  expect desk_with(Sentence("1", "He kurī\nHe ngeru", tagged)).shows("│He kurī He ngeru ")
}

test "every list shows a sentence's own words, however they're spaced" (spaces: [Space; 3]) {
  names = ["a", "b", "c", "d"]
  text = "a{spaces[0].written}b{spaces[1].written}c{spaces[2].written}"
  sentences = [
    Sentence("1", text, names.map(name => samples.word(name))),
    Sentence("2", text, [samples.word("a")]),
  ]

  var plan = Outline(Frozen.of(sentences), "T")
  plan.insert(plan.end_of(0), 0)
  plan.set_limits(outline.Limits { new_per_sentence: 3 })
  var desk = Desk(plan, (120, 40))
  expect desk.screen().flowed().contains("a b c ‹d› ▲4")
    and desk.screen().flowed().contains("a b c ? +1")
  desk.press("w\r")
  expect desk.shows("Bridges (1)") and desk.screen().flowed().contains("│ a b c ? +1 │")
}

test "a long sentence and its translation can be read to the end" {
  text = "I te ata nei ka haere mātou ko ōku hoa ki te tātahi ki te kohi pipi mā tō mātou kuia."
  meaning = "This morning my friends and I went down to the beach to gather pipi for our nanny."
  var desk = desk_with(Sentence("1", text, [samples.word("ata")], meaning))
  desk.press("a")
  expect desk.screen()
    .flowed()
    .contains("{text} {meaning} (1) New here: ata No tag matches: I, te,")
  expect desk.screen().flowed().contains("tō, mātou, kuia")
}

type WordCount = Int where 1 <= it <= 25

test "whatever is selected can be read whole on a small terminal" (
  length: WordCount,
  translated: WordCount,
) {
  (text, meaning) = (numbered("kupu", length), numbered("word", translated))
  tagged = text.words().map(name => samples.word(name))
  sentences = List.filled_by(10, id => Sentence("{id}", text, tagged, meaning))
  steep = Sentence("steep", text, tagged + [samples.word("x")])
  left_out = each(0, 2)
  unfinished = List.filled_by(left_out, id => Sentence("u{id}", "{text} y", tagged))
  var plan = Outline(Frozen.of(sentences + [steep] + unfinished), "T")
  plan.insert(plan.end_of(0), 10)
  plan.set_limits(outline.Limits { new_per_sentence: length })
  var desk = Desk(plan)
  details = "{text} {meaning} (0) New here: {tags.listed(tagged)}"
  desk.press("a")
  expect desk.screen().flowed().contains(details)
  desk.press("w")
  expect desk.screen().flowed().contains(desk.app.warnings[0].explain(desk.app.course.value))
  desk.press("\r")
  expect desk.screen().in_dialog().contains(details) and desk.shows("Enter add  Esc cancel")
  expect desk.shows("2 sentences were left out for words with no tag.") == (left_out == 2)
}

test "a spreadsheet that lacks a sentence of a lesson is refused" {
  var desk = desk_with_pile(["1: ika", "2: kau"])
  desk.press("a\r\r")
  expect desk.correct(["1: ika nui"]) fails app.MissingSentence { lesson: 1, id: "2" }
  expect desk.lessons() == ["ika, kau"]
}

test "the selected unused sentence stays selected, or else its row does" {
  var desk = desk_with_pile(["1: ika", "2: kau", "3: manu"])
  desk.press("a{down}")
  desk.correct(["2: kau nui", "1: ika", "3: manu", "4: wai"])
  expect desk.pile()[desk.app.pile_row] == "kau nui" and desk.shows("New here: kau, nui")
  desk.correct(["1: ika", "3: manu"])
  desk.press("\r")
  expect desk.lessons() == ["manu"]
}

test "the selected warning stays selected, and the outline's row does even if the warning goes" {
  var desk = desk_with_pile(["1: a", "2: b", "3: c", "4: d"])
  desk.press("a\r\r\r\r")
  desk.correct(["1: a w", "2: b x", "3: c y", "4: d z"])
  desk.press("w{down}")
  desk.correct(["1: a", "2: b x", "3: c y", "4: d z"])
  expect desk.shows("“b x” brings 2") and desk.shows("▸  b x")
  desk.correct(["1: a", "2: b", "3: c y", "4: d z"])
  expect desk.shows("“c y” brings 2") and desk.shows("▸  b ")
}

// Each edit takes the first spreadsheet, starts it at another row, deletes one and retags one.
data Edit { first: Few, deleted: Few?, retagged: Few }

fn Edit.applied_to(self, sentences: [Sentence]) -> Frozen<List<Sentence>> {
  var edited = sentences.map(was => if was.id == "s{@retagged}" {
    Sentence(was.id, "wai kēkē", [samples.word("wai"), samples.word("kēkē")])
  } else {
    was
  })

  if @deleted is some(number) { edited.retain(kept => kept.id != "s{number}") }
  first = min(@first, edited.size)
  Frozen.of(edited[first..] + edited[..first])
}

type Step = key(u8) | undo | redo | correct(Edit)
type Steps = List<Step> where it.size <= 30

// The model is the outline as it would be saved before and after each change, and a fresh start.
test "through any keys and corrections, it shows what a fresh start would" (
  drawn: Drawn,
  steps: Steps,
) {
  set_time_limit(120s)
  start = drawn.outline()
  var desk = Desk(start), accepted = start.collection
  var past = List<(Text, Text)>(), undone = List<(Text, Text)>(), now = saved.encode(start)
  for step in steps {
    desk.app.close_dialog()
    match step {
      :key(choice) => {
        desk.press(arranging_keys[choice % arranging_keys.size])
        after = saved.encode(desk.app.outline())
        if after != now { (past, undone, now) = (past + [(now, after)], [], after) }
      }
      :undo => {
        desk.press("u")
        if past.pop() is some(change) { (undone, now) = (undone + [change], change.0) }
      }
      :redo => {
        desk.press("U")
        if undone.pop() is some(change) { (past, now) = (past + [change], change.1) }
      }
      :correct(change) => {
        edited = change.applied_to(start.collection.value)
        before = copy desk.app
        if saved.decode(now, edited, drops_missing: true).1 > 0 {
          expect desk.app.replace_collection(edited) fails app.MissingSentence { .. }
          expect desk.app == before
        } else {
          desk.app.replace_collection(edited)
          accepted = edited
        }

        desk.press("")
        expect desk.app.cursor == before.cursor and desk.app.is_saved == before.is_saved
      }
    }

    fresh = App(saved.decode(now, accepted, drops_missing: true).0)
    now = saved.encode(fresh.outline())
    expect desk.app.course == fresh.course and desk.app.warnings == fresh.warnings
    expect fresh.outline().can_insert_at(desk.app.cursor)
    key = desk.app.search?.text else ""
    expect desk.app.pile.value.sorted()
      == fresh.outline().unused().filter(id => accepted[id].mentions(key))
  }
}

// Each makes one change at most.
const arranging_keys: List<Text> = [
  "a\r",
  "{escape}{down}",
  "{escape}{down}x",
  "{escape}x",
  "{escape}j",
  "{escape}nT\r",
  "g",
  "we",
  "wb\r{escape}",
  "wp\r{escape}",
  "/wai\r",
]

// A reason quotes at most 1,000 bytes of an id or a path.
test "the longest refusal can be read whole on a small terminal, beside any other message" {
  text = numbered("kupu", each(1, 60))
  var desk = desk_with(Sentence("1", text, [], text))
  desk.press("a")
  reason =
    "sentences.csv: line 20000 has the id {numbered("ingoa", 130)}, which an earlier sentence has"
  desk.app.refusal = reason
  desk.app.save_problem = each(none, some("the disk is full"))
  desk.press("")
  expect desk.screen().flowed().ends_with(reason)
  expect desk.shows("Not saved") == (desk.app.save_problem is not none)
  desk.press(down)
  expect desk.shows("q quit") and not desk.shows("ingoa")
}
