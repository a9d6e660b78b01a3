// Excusing a word from its overdue warnings, and taking that back.
import server/scenarios { read_file, write_file }
import ./course { Course }
import ./desk { Desk }
import ./machine { open_course, press, quit, screen_of, with_course, write_outline }
import ./outline { Limits }
import ./samples { outline_from, outline_of }
import ./screen { down, escape, up }
import ./sheets
import ./warnings

fn desk_with_keke() -> Desk {
  var outline = outline_of(["keke, kēkē", "", "", "keke", "", ""])
  outline.set_limits(Limits { unused_lessons: 1 })
  Desk(outline)
}

test "e excuses just that word from all its warnings, and Enter in the list takes it back" {
  var desk = desk_with_keke()
  expect desk.overdue() == "keke 3, kēkē 3, keke 6"
  printed = sheets.page(desk.app.course.value).text()
  desk.press("w{down}{down}e")
  expect desk.overdue() == "kēkē 3" and desk.shows("Warnings (1)")
  expect sheets.page(desk.app.course.value).text() == printed
  expect printed.contains("New words</h2><ul lang='mi'><li>keke</li>")
    and printed.contains("Review words</h2><ul lang='mi'><li>keke</li>")
  desk.press("E")
  expect desk.shows("Excused words (1)") and desk.screen().says(["│ keke │"])
  desk.press("\r")
  expect desk.overdue() == "keke 3, kēkē 3, keke 6"
  desk.press("u")
  expect desk.overdue() == "kēkē 3"
  desk.press("u")
  expect desk.overdue() == "keke 3, kēkē 3, keke 6"
  desk.press("U")
  expect desk.overdue() == "kēkē 3"
}

test "excused words are listed in the order of excusing, and outlast other changes" {
  var desk = Desk(outline_of(["a, b, c", "", ""]))
  desk.press("<<w{down}{down}eee+g>E")
  expect desk.screen().in_dialog().contains("c b a")
  desk.press("{down}\r<")
  expect desk.app.outline().limits.excused == ["c", "a"] and desk.overdue() == "b 3"
}

test "after an excuse the next warning is selected, so none is skipped" {
  var desk = Desk(outline_of(["a, b", "", "", "a, c", "d", "", ""]))
  desk.press("<<w{down}{down}e")
  expect desk.overdue() == "b 3, c 6, d 7" and desk.shows("“c” is used in lesson 4")
}

test "a steep step can't be excused, and an excused word still counts toward one" {
  var desk = Desk(outline_of(["a b", "", ""]))
  desk.press("<<w{down}e")
  expect desk.overdue() == "b 3" and desk.shows("1. steep   a, b") and desk.shows("▲2")
  desk.press("+u")
  desk.app.mark_saved()
  desk.press(each("w{up}e", "w{up}{escape}e"))
  expect desk.shows("Only an overdue word can") and desk.app.is_saved
  desk.press("U")
  expect desk.shows("New per sentence: 2") and desk.overdue() == "b 3"
}

test "with nothing to excuse or take back, the keys say so and change nothing" {
  var desk = Desk(outline_of(["a"]))
  desk.press("we")
  expect desk.shows("No word is overdue.")
  desk.press("E")
  expect desk.shows("No word is excused.")
  desk.press("\ru")
  expect desk.shows("There's nothing to undo.")
}

test "an excuse covers the very spellings that would be one tag with it" {
  spellings: List<Str> = [
    "keke",
    "Keke",
    "ke\u{200b}ke",
    "kēkē",
    "KE\u{304}KE\u{304}",
    "keeke",
    "këke",
    "ke ke",
    "-keke",
    "keke (cake)",
    "keke(cake)",
    "keke (other)",
  ]

  (was, now) = (each(spellings), each(spellings))
  is_one_tag = outline_from(["x,{was}; {now},"], [[0]]).collection[0].tags.size == 1
  var outline = outline_from(["x,{now},"], [[0], [], []])
  excused = outline_from(["x,{was},"], [[0]]).collection[0].tags[0].name
  outline.set_limits(Limits { unused_lessons: 1, excused: [excused] })
  expect warnings.find(Course(outline)).is_empty() == is_one_tag
}

test "a word stays excused through corrections, while it's the same word" with scenarios {
  with_course(() => {
    rows = "id,sentence,words\n1,keke,TAG\n2,kēkē,kēkē\n3,keke,TAG\n"
    write_file("course/sentences.csv", rows.replace("TAG", "keke"))
    write_outline(["1 2", "", "", "3", "", ""], [("unused_lessons", 1)])
    first = open_course()
    press(first, "weg", "Rests grow")
    expect quit(first) == 0

    write_file("course/sentences.csv", rows.replace("TAG", "Keke"))
    second = open_course()
    expect ["Rests grow", "Warnings (1)", "3. overdue kēkē"].all(
      text => screen_of(second).shows(text)
    )
    expect quit(second) == 0

    write_file("course/sentences.csv", rows.replace("TAG", "keeke"))
    third = open_course()
    expect ["Warnings (2)", "3. overdue keeke", "3. overdue kēkē"].all(
      text => screen_of(third).shows(text)
    )
    press(third, "+E", "│ keke ")
    press(third, escape, "q quit")
    expect quit(third) == 0
    expect read_file("course/outline.json") is some(contents) and contents.contains(`"keke"`)
  })
}
