import ./desk { Desk }
import ./samples { lessons_of, outline_of, place }
import ./screen { down, escape, left, right, up }

test "sentences go between the pile and the lessons" {
  var outline = outline_of(["a, b", "c"], unused: "d, e")
  expect outline.unused() == [3, 4]
  outline.insert(place(0, 1), 4)
  outline.remove(place(0, 0))
  expect lessons_of(outline) == ["e, b", "c"] and outline.unused() == [0, 3]
}

test "a sentence moves within its lesson, or to another" {
  var outline = outline_of(["a, b, c", "", "d"])
  outline.move_sentence(place(0, 0), place(0, 2))
  expect lessons_of(outline) == ["b, c, a", "", "d"]
  outline.move_sentence(place(0, 1), place(2, 1))
  outline.move_sentence(place(2, 0), place(1, 0))
  expect lessons_of(outline) == ["b, a", "d", "c"]
}

test "lessons keep their sentences, until they're removed" {
  var outline = outline_of(["a, b", "c"])
  outline.add_lesson(1, "Kai")
  outline.swap_lessons(0, 2)
  outline.rename_lesson(0, "Mihi")
  expect outline.lessons.map(lesson => lesson.title) == ["Mihi", "Kai", "L1"]
  expect lessons_of(outline) == ["c", "", "a, b"]
  outline.remove_lesson(2)
  expect lessons_of(outline) == ["c", ""] and outline.unused() == [0, 1]
}

test "a sentence moves through the lessons, and the colors follow" {
  var desk = Desk(outline_of(["he kurī, he wai", "", "te wai"]))
  desk.press("{down}j")
  expect desk.lessons() == ["he wai, he kurī", "", "te wai"]
  expect desk.colored_beside("he wai") == "he wai" and desk.colored_beside("he kurī") == "kurī"
  desk.press("j")
  expect desk.lessons() == ["he wai", "he kurī", "te wai"]
  desk.press("jjjj")
  expect desk.lessons() == ["he wai", "", "te wai, he kurī"]
  desk.press("kkkkkkk")
  expect desk.lessons() == ["he kurī, he wai", "", "te wai"]
}

test "Shift and an arrow move a sentence too, and it stays selected" {
  var desk = Desk(outline_of(["manu, ika"]))
  desk.press("{down}\x1b[1;2B")
  expect desk.lessons() == ["ika, manu"] and desk.shows("▸  manu")
  desk.press("\x1b[1;2A")
  expect desk.lessons() == ["manu, ika"] and desk.shows("▸  manu")
}

test "m sends a sentence to the end of any lesson" {
  var desk = Desk(outline_of(["a, b", "c", "d"]))
  desk.press("{down}m\r")
  expect desk.lessons() == ["b, a", "c", "d"]
  desk.press("m{down}{down}\r")
  expect desk.lessons() == ["b", "c", "d, a"]
  desk.press("m{escape}{left}{left}{down}x")
  expect desk.lessons() == ["b", "", "d, a"]
}

test "lessons are added, renamed, moved and removed" {
  var desk = Desk(outline_of(["a", "b"]))
  desk.press("nNgā kai q\rk{right}r\x15Mihi\rn \r")
  expect desk.app.outline().lessons.map(lesson => lesson.title)
    == ["Ngā kai q", "Mihi", "Untitled", "L2"]
  desk.press("xxx")
  expect desk.lessons() == [""] and desk.pile() == ["a", "b"]
  desk.press("x")
  expect desk.shows("The only lesson can't be removed.")
  desk.press(down)
  expect desk.shows("q quit")
}

table Key   | typed: Str {
  go_up     | up
  go_down   | down
  move_up   | "k"
  move_down | "j"
  remove    | "x"
}

type Keys = List<Key> where it.size <= 30

// The model is the outline's rows from the top, with "#" for a lesson's heading.
test "keys move and remove sentences as they would rows in a plain list" (keys: Keys) {
  set_time_limit(120s)
  var desk = Desk(outline_of(["a, b", "", "c, d, e"]))
  var rows: List<Text> = ["#", "a", "b", "#", "#", "c", "d", "e"], at = 2
  desk.press("{down}{down}")
  for key in keys {
    // On a heading, j, k and x act on the whole lesson.
    if rows[at] == "#" and key is :move_up | :move_down | :remove { continue }
    desk.press(key.typed)
    was = at
    at = match key {
      :go_up | :remove => max(at - 1, 0)
      :move_up => max(at - 1, 1)
      :go_down | :move_down => min(at + 1, rows.size - 1)
    }

    if key is :move_up | :move_down { rows.swap(was, at) }
    if key is :remove { rows.remove(was) }
    expect desk.lessons() == rows[1..].split_where(row => row == "#").map(texts => texts.join(", "))
    expect desk.app.row_of(desk.app.cursor) == at
  }
}
