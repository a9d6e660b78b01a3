// Selecting in the outline, the pile and the warnings. None of this is a change.
part of app

// The outline is shown as a row for each lesson's heading, followed by one for each sentence.
pub fn App.row_count(self) -> Size {
  @row_of(Place { lesson: @outline().lessons.size, position: 0 })
}

pub fn App.row_of(self, cursor: Place) -> Size {
  @outline().lessons[..cursor.lesson].sum(lesson => lesson.sentences.size + 1) + cursor.position
}

pub fn App.cursor_at(self, row: Size) -> Place {
  var position = row
  for at, lesson in @outline().lessons {
    if position <= lesson.sentences.size { return Place { lesson: at, position } }
    position -= lesson.sentences.size + 1
  }

  panic("the row is below the outline")
}

// The place of the sentence that a cursor selects, or none if it's on a heading.
pub fn sentence_under(cursor: Place) -> Place? {
  Place { ..cursor, position: try Size.of(cursor.position - 1) }
}

fn cursor_on(sentence: Place) -> Place { Place { ..sentence, position: sentence.position + 1 } }

fn heading_of(lesson: Size) -> Place { Place { lesson, position: 0 } }

pub fn App.go_to(edit self, cursor: Place) {
  if cursor == @cursor { return }
  @cursor = cursor
  @sort_pile()
}

pub fn App.go_to_next_lesson(edit self, direction: Direction) {
  if direction is :up and @cursor.position > 0 { return @go_to(heading_of(@cursor.lesson)) }
  @go_to(heading_of(neighbor(@cursor.lesson, direction, @outline().lessons.size) else return))
}

fn neighbor(at: Size, direction: Direction, count: Size) -> Size? {
  next = if direction is :up { at - 1 } else { at + 1 }
  if 0 <= next < count { next } else { none }
}

pub fn App.select_in_pile(edit self, row: Size) { @pile.row = row }

pub fn App.search_pile(edit self, typed: Str) {
  @search = pile.search_for(typed, @outline().collection.value)
  @sort_pile()
}

fn App.sort_pile(edit self) { @pile = Pile(@course.value, @cursor, @search) }

// Selects a warning, and shows its place in the outline.
pub fn App.select_warning(edit self, row: Size) {
  cursor = @cursor_for(@warnings.get(row) else return)
  @warning_row = row
  @go_to(cursor)
}

fn App.cursor_for(self, warning: Warning) -> Place {
  match warning {
    :steep(place) => cursor_on(place)
    :overdue(overdue) => heading_of(overdue.due)
  }
}
