import ./samples { lessons_of, outline_of, place }

test "sentences go between the pile and the lessons" {
  var plan = outline_of(["a, b", "c"], unused: "d, e")
  expect plan.unused() == [3, 4]
  plan.insert(place(0, 1), 4)
  plan.remove(place(0, 0))
  expect lessons_of(plan) == ["e, b", "c"] and plan.unused() == [0, 3]
}

test "a sentence moves within its lesson, or to another" {
  var plan = outline_of(["a, b, c", "", "d"])
  plan.move_sentence(place(0, 0), place(0, 2))
  expect lessons_of(plan) == ["b, c, a", "", "d"]
  plan.move_sentence(place(0, 1), place(2, 1))
  plan.move_sentence(place(2, 0), place(1, 0))
  expect lessons_of(plan) == ["b, a", "d", "c"]
}

test "lessons keep their sentences, until they're removed" {
  var plan = outline_of(["a, b", "c"])
  plan.add_lesson(1, "Kai")
  plan.swap_lessons(0, 2)
  plan.rename_lesson(0, "Mihi")
  expect plan.lessons.map(lesson => lesson.title) == ["Mihi", "Kai", "L1"]
  expect lessons_of(plan) == ["c", "", "a, b"]
  plan.remove_lesson(2)
  expect lessons_of(plan) == ["c", ""] and plan.unused() == [0, 1]
}
