// Adding, moving and removing sentences and lessons.
part of app

pub fn App.add_from_pile(edit self) {
  claim if (old @pile).sentences.get(old @pile.row) is some(index) {
    is_with_sentence(@outline().lessons, (old self).outline().lessons, old @cursor, index)
  }

  index = @pile.selected() else return
  place = @cursor

  // allow(slow-guard): one pass over the outline for one key.
  @change(cursor_on(place), outline => outline.insert(place, index))
}

pub fn App.remove_selected(edit self) {
  // Only what's selected is removed.
  spec before = old @course.outline
  claim if sentence_under(old @cursor) is some(place) {
    is_with_sentence(before.lessons, @outline().lessons, place, before.index_at(place))
  } else {
    before.lessons.size == 1 or @outline().lessons == before.lessons.without(old @cursor.lesson)
  }

  place = sentence_under(@cursor) else return @remove_lesson()
  @change(place, outline => outline.remove(place))
}

fn App.remove_lesson(edit self) {
  at = @cursor.lesson
  count = @outline().lessons.size
  if count == 1 { return @say("The only lesson can't be removed.") }
  @change(heading_of(min(at, count - 2)), outline => outline.remove_lesson(at))
  @say("Lesson {at + 1} is removed, and its sentences are unused. Press u to undo.")
}

// Moves the selected sentence or lesson past its neighbor.
pub fn App.shift_selected(edit self, direction: Direction) {
  if sentence_under(@cursor) is some(from) {
    to = @place_beside(from, direction) else return
    @change(cursor_on(to), outline => outline.move_sentence(from, to))
  } else {
    at = @cursor.lesson
    other = neighbor(at, direction, @outline().lessons.size) else return
    @change(heading_of(other), outline => outline.swap_lessons(at, other))
  }
}

// Past the edge of its lesson, a sentence goes to the near end of the next one.
fn App.place_beside(self, place: Place, direction: Direction) -> Place? {
  lessons = @outline().lessons
  if neighbor(place.position, direction, lessons[place.lesson].sentences.size) is some(position) {
    return Place { ..place, position }
  }

  lesson = try neighbor(place.lesson, direction, lessons.size)
  if direction is :up { @outline().end_of(lesson) } else { Place { lesson, position: 0 } }
}

// The selected sentence goes to the end of that lesson.
pub fn App.move_to_lesson(edit self, lesson: Size) {
  from = sentence_under(@cursor) else return
  end = @outline().end_of(lesson)
  to = if lesson == from.lesson { Place { lesson, position: end.position - 1 } } else { end }
  @change(cursor_on(to), outline => outline.move_sentence(from, to))
}

// The new lesson follows the selected one.
pub fn App.add_lesson(edit self, typed: Str) {
  at = @cursor.lesson + 1
  @change(heading_of(at), outline => outline.add_lesson(at, title_from(typed)))
}

pub fn App.rename_lesson(edit self, typed: Str) {
  // A title from a file that was edited by hand may be one that `title_from` would tidy.
  cursor = @cursor
  if typed == @outline().lessons[cursor.lesson].title { return }
  @change(cursor, outline => outline.rename_lesson(cursor.lesson, title_from(typed)))
}

fn title_from(typed: Str) -> Str {
  title = unicode.trim(typed)
  if title.is_empty() { untitled } else { title }
}
