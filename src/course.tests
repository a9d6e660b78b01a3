import ./desk { Desk }
import ./samples { Drawn, names, outline_of, place }

test "a word is new in the first sentence that has it, and only there" {
  course = Course(outline_of(["he keke keke, he kēkē #he", "", "he keke wai"]))
  expect names(course.new_at(place(0, 0))) == "he keke"
  expect names(course.new_at(place(0, 1))) == "kēkē #he"
  expect names(course.new_at(place(2, 0))) == "wai"
}

test "what an unused sentence would bring depends on where it goes" {
  course = Course(outline_of(["he keke", "he wai"], unused: "he wai reka"))
  expect names(course.new_tags(2, place(0, 0))) == "he wai reka"
  expect names(course.new_tags(2, place(1, 0))) == "wai reka"
  expect names(course.new_tags(2, place(1, 1))) == "reka"
}

test "matches a learner who reads the course from the start" (drawn: Drawn) {
  course = Course(drawn.outline())
  var known = Set<Text>()
  for at, lesson in course.outline.lessons {
    for position, index in lesson.sentences {
      var fresh = List<Text>()
      for name in course.outline.collection[index].text.words() {
        if known.add(name) { fresh.push(name) }
      }

      expect names(course.new_at(place(at, position))) == fresh.join(" ")
      expect course.new_count(index, place(at, position)) == fresh.size
    }
  }
}

test "the outline colors each word at its first appearance" {
  desk = Desk(outline_of(["he keke", "he kēkē, keke kēkē"]))
  expect desk.colored_beside("he keke") == "he keke"
  expect desk.colored_beside("he kēkē") == "kēkē"
  expect desk.shows("keke kēkē") and desk.colored_beside("keke kēkē") == ""
}
