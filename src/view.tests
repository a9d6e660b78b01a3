import server/scenarios { HostProcess, write_file }
import ./collection { Sentence }
import ./course { Course }
import ./desk { Desk, desk_with }
import ./machine { no_patterns, open_course, open_with, press, quit, screen_of, with_course }
import ./outline { Outline }
import ./samples { Drawn, Space, numbered, outline_of }
import ./screen { down }

test "the top line has the limits and their keys, and the name if there's room" {
  var outline = outline_of(["a"])
  outline.set_limits(Limits { new_per_sentence: 10, unused_lessons: 10 })
  limits = "New per sentence: 10 (- +) Lessons a word may rest: 10 (< >) Rests fixed (g)"
  expect Desk(outline).screen().flowed().starts_with(limits)
  expect Desk(outline, (100, 24)).screen().flowed().starts_with("One New Word {limits}")
}

test "= raises the limit, as + does" {
  var desk = Desk(outline_of(["manu, ika"]))
  desk.press("=")
  expect desk.shows("New per sentence: 2")
}

test "the help and the hints fit a small terminal" {
  var desk = Desk(outline_of(["a"]))
  desk.press(each("", down, "a", "w"))
  expect desk.shows("? help  q quit")
  desk.press("?")
  expect desk.shows("‹new pattern›") and desk.shows("saved as you go")
  expect desk.screen().says(["│ p plan", "│ e E excuse", "│ g switch", "│ R read"])
  expect desk.shows("Esc close")
}

test "messages stand in order below a failed save, and the next key clears all but that"
    with scenarios {
  with_course(() => {
    (ours, theirs) = (open_with("1,manu,manu,\n", ["1"]), open_course())
    press(theirs, "g", "Rests grow")
    expect quit(theirs) == 0
    press(ours, "+", "Not saved")
    write_file("course/sentences.csv", "id,sentence,words\n1,manu,manu\n")
    press(ours, "R", "The spreadsheet has")
    not_saved = "Not saved: someone else has changed outline.json. Quit to keep a copy."
    expect last_lines(ours, 3) == [not_saved, no_patterns, "The spreadsheet has 1 sentence now."]
    press(ours, down, "q quit")
    expect last_lines(ours, 2)[0] == not_saved and not screen_of(ours).shows(no_patterns)
    press(ours, "UUU", "nothing to redo")
    expect last_lines(ours, 2) == [not_saved, "There's nothing to redo."] and quit(ours) == 1
  })
}

fn last_lines(program: HostProcess, count: Size) -> List<Text> {
  screen_of(program).text.lines().last_items(count).map(line => copy line.trim())
}

test "no keys or clicks make the screen panic or go stale, at any size" (
  drawn: Drawn,
  choices: List<u8>,
  columns: u8,
  rows: u8,
) {
  set_time_limit(120s)
  var desk = Desk(drawn.outline(), (Int(columns), Int(rows) / 4))
  for choice in choices {
    desk.press_any(choice)
    expect desk.app.outline().can_insert_at(desk.app.cursor)
    expect desk.app.warnings.value == warnings.find(Course(desk.app.outline()))
    key = desk.app.search?.text else ""
    expect desk.app.pile.sentences.value.sorted() == desk.app.outline()
      .unused()
      .filter(index => desk.app.outline().collection[index].mentions(key))
  }
}

test "a line break in a sentence isn't drawn as a question mark" {
  tagged = ["he", "kurī", "ngeru"].map(name => samples.word(name))
  expect desk_with(Sentence("1", "He kurī\nHe ngeru", tagged)).shows("│He kurī He ngeru ")
}

test "every list shows a sentence's own words, however they're spaced" (spaces: [Space; 3]) {
  names = ["a", "b", "c", "d"]
  text = "a{spaces[0].written}b{spaces[1].written}c{spaces[2].written}"
  sentences = [
    Sentence("1", text, names.map(name => samples.word(name))),
    Sentence("2", text, [samples.word("a")]),
  ]

  var outline = Outline(Frozen.of(sentences), "T")
  outline.insert(outline.end_of(0), 0)
  outline.set_limits(Limits { new_per_sentence: 3 })
  var desk = Desk(outline, (120, 40))
  expect desk.screen().says(["a b c ‹d› ▲4", "a b c ? +1"])
  desk.press("w\r")
  expect desk.shows("Bridges (1)") and desk.screen().says(["│ a b c ? +1 │"])
}

test "a long sentence and its translation can be read to the end" {
  text = "I te ata nei ka haere mātou ko ōku hoa ki te tātahi ki te kohi pipi mā tō mātou kuia."
  meaning = "This morning my friends and I went down to the beach to gather pipi for our nanny."
  var desk = desk_with(Sentence("1", text, [samples.word("ata")], meaning))
  desk.press("a")
  expect desk.screen().says(["{text} {meaning} (1) New here: ata No tag matches: I, te,"])
  expect desk.screen().says(["tō, mātou, kuia"])
}

type WordCount = Int where 1 <= it <= 25

test "whatever is selected can be read whole on a small terminal" (
  length: WordCount,
  translated: WordCount,
) {
  (text, meaning) = (numbered("kupu", length), numbered("word", translated))
  tagged = text.words().map(name => samples.word(name))
  sentences = List.filled_by(10, index => Sentence("{index}", text, tagged, meaning))
  steep = Sentence("steep", text, tagged + [samples.word("x")])
  left_out = each(0, 2)
  unfinished = List.filled_by(left_out, index => Sentence("u{index}", "{text} y", tagged))
  var outline = Outline(Frozen.of(sentences + [steep] + unfinished), "T")
  outline.insert(outline.end_of(0), 10)
  outline.set_limits(Limits { new_per_sentence: length })
  var desk = Desk(outline)
  details = "{text} {meaning} (0) New here: {tags.listed(tagged)}"
  desk.press("a")
  expect desk.screen().says([details])
  desk.press("w")
  expect desk.screen().flowed().contains(desk.app.warnings[0].explain(desk.app.course.value))
  desk.press("\r")
  expect desk.screen().in_dialog().contains(details) and desk.shows("Enter add  Esc cancel")
  expect desk.shows("2 sentences were left out for words with no tag.") == (left_out == 2)
}
