import ./desk { Desk }
import ./outline { Limits }
import ./samples { Drawn, outline_of, place, word }
import ./screen { down }

fn warnings_for(
  lessons: [Str],
  new_per_sentence: outline.Limit = 9,
  unused_lessons: outline.Limit = 9,
  rests_grow: Bool = false,
) -> List<Warning> {
  var outline = outline_of(lessons)
  outline.set_limits(Limits { new_per_sentence, unused_lessons, rests_grow })
  find(Course(outline))
}

fn overdue(name: Str, last_used: Size, due: Size) -> Warning {
  :overdue(Overdue { word: word(name), last_used, due })
}

test "a step is steep only past the limit, and patterns count toward it" {
  lessons: List<Str> = ["a b, a b c d e", "f g #p, f g #p"]
  expect warnings_for(lessons, new_per_sentence: 3).is_empty()
  expect warnings_for(lessons, new_per_sentence: 2) == [:steep(place(0, 1)), :steep(place(1, 0))]
}

test "a word may rest for as many lessons as the limit, and no more" {
  expect warnings_for(["a", "", "", "a"], unused_lessons: 2).is_empty()
  expect warnings_for(["a", "", "", "", "a"], unused_lessons: 2) == [overdue("a", 0, 3)]
}

test "each long gap is reported once, even if the word never comes back" {
  expect warnings_for(["a, a #p", "", "", "", "a", "", "", "", ""], unused_lessons: 1)
    == [overdue("a", 0, 2), overdue("a", 4, 6)]
}

test "a word isn't kept fresh by one with another vowel length" {
  expect warnings_for(["kēkē", "keke", "keke"], unused_lessons: 1) == [overdue("kēkē", 0, 2)]
}

test "the largest limits give no warnings" {
  expect warnings_for(["a b", ""], Int.max_value(), Int.max_value()).is_empty()
  expect warnings_for(["a", "a", "a", ""], 1, Int.max_value(), rests_grow: true).is_empty()
}

test "a rest grows once for each lesson that has used the word, and not for later ones" {
  lessons: List<Str> = ["a, a, a b", "", "", "", "", "a", "a", "", "", "", "", "", "", ""]
  expect warnings_for(lessons, unused_lessons: 2, rests_grow: true)
    == [overdue("a", 0, 3), overdue("b", 0, 3), overdue("a", 6, 13)]
}

test "matches a learner who counts the lessons since each word" (drawn: Drawn) {
  outline = drawn.outline()
  var last_seen = Map<Text, Size>(), lessons_met = Map<Text, Int>(), expected = List<Warning>()
  for at, lesson in outline.lessons {
    for position, index in lesson.sentences {
      known = last_seen.size
      for name in outline.collection[index].text.words() { last_seen[name] = at }
      if last_seen.size - known > outline.limits.new_per_sentence {
        expected.push(:steep(place(at, position)))
      }
    }

    for name, last in last_seen {
      if last == at { lessons_met.get_or_insert(name, 0) += 1 }
      rest = outline.limits.unused_lessons
        * if outline.limits.rests_grow { lessons_met[name] } else { 1 }
      if outline.limits.excused.has(name) { continue }
      if not name.starts_with("#") and at - last == rest + 1 {
        expected.push(overdue(name, last, at))
      }
    }
  }

  found = find(Course(outline))
  expect found.size == expected.size and expected.all(warning => found.has(warning))
}

test "warnings follow the outline and the limits" {
  var desk = Desk(outline_of(["he, he kurī pai", "he pai", "he pai"]))
  expect desk.shows("Warnings (1)") and desk.shows("1. steep   kurī, pai") and desk.shows("▲2")
  desk.press("+")
  expect desk.shows("Warnings (0)") and desk.shows("New per sentence: 2")
  desk.press("<<<<")
  expect desk.shows("may rest: 1") and desk.shows("3. overdue kurī") and desk.shows("1 overdue")
  desk.press("{down}{down}j")
  expect desk.shows("Warnings (0)")
}

test "g makes rests grow with each lesson that uses a word, even late" {
  var desk = Desk(outline_of(["kurī, kurī, ngeru", "kurī", "", "", "", "kurī", "", "", "", ""]))
  desk.press("<<")
  expect desk.overdue() == "ngeru 3, kurī 4, kurī 8" and desk.shows("Rests fixed (g)")
  desk.press("g")
  expect desk.overdue() == "ngeru 3, kurī 5, kurī 10" and desk.shows("Rests grow (g)")
  desk.press(">")
  expect desk.overdue() == "ngeru 4" and desk.shows("Rests grow (g)")
  desk.press("uu")
  expect desk.overdue() == "ngeru 3, kurī 4, kurī 8" and desk.shows("Rests fixed (g)")
  desk.press("U")
  expect desk.overdue() == "ngeru 3, kurī 5, kurī 10"
}

test "a warning is explained, and leads to its place" {
  var desk = Desk(outline_of(["he, he kurī pai", "he pai", "he pai"]))
  desk.press("<<w")
  expect desk.shows("“he kurī pai” brings 2 new things at once, and the limit is 1")
  expect desk.app.cursor == Place { lesson: 0, position: 2 }
  desk.press(down)
  expect desk.shows("“kurī” is used in lesson 1, and should be back by the end of lesson 3.")
  expect desk.app.cursor == Place { lesson: 2, position: 0 }
}
