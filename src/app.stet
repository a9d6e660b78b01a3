// The state of the interface, and what a teacher can do to it. Nothing here draws or uses a file.
import ./course { Course }
import ./outline { Outline, Place, SentenceId }

pub const first_title = "Untitled"

// The state is copied for each key, so whatever is large is frozen.
pub type App {
  pub readonly course: Frozen<Course>,
  // The place just below the selected row of the outline, which is where a sentence would be added.
  // So position 0 selects a lesson's heading.
  pub readonly cursor: Place = Place { lesson: 0, position: 0 },
  // The unused sentences, starting with those that would bring least that's new at the cursor.
  pub readonly pile: Frozen<List<SentenceId>> = Frozen.of([]),
  pub pile_row: Size = 0,
}

pub fn App.new(take plan: Outline) -> App {
  var app = App { course: Frozen.of(Course(plan)) }
  app.sort_pile()
  app
}

pub fn App.outline(self) -> read Outline { @course.outline }

// The outline is shown as a row for each lesson's heading, followed by one for each sentence.
pub fn App.row_count(self) -> Size {
  @row_of(Place { lesson: @outline().lessons.size, position: 0 })
}

pub fn App.row_of(self, cursor: Place) -> Size {
  @outline().lessons[..cursor.lesson].sum(lesson => lesson.sentences.size + 1) + cursor.position
}

pub fn App.cursor_at(self, row: Size) -> Place {
  var position = row
  for at, lesson in @outline().lessons {
    if position <= lesson.sentences.size { return Place { lesson: at, position } }
    position -= lesson.sentences.size + 1
  }

  panic("the row is below the outline")
}

// The place of the sentence that a cursor selects, or none if it's on a heading.
pub fn sentence_under(cursor: Place) -> Place? {
  Place { ..cursor, position: try Size.of(cursor.position - 1) }
}

fn cursor_on(sentence: Place) -> Place { Place { ..sentence, position: sentence.position + 1 } }

pub fn App.go_to(edit self, cursor: Place) {
  if cursor == @cursor { return }
  @cursor = cursor
  @sort_pile()
}

fn App.sort_pile(edit self) {
  var pile = @outline().unused()
  pile.sort_by_int(id => @course.new_count(id, @cursor))
  @pile = Frozen.of(pile)
  @pile_row = 0
}

// Every change to the outline comes through here.
fn App.change(edit self, cursor_after: Place, apply: fn(edit Outline)) {
  var plan = copy @outline()
  apply(edit plan)
  @course = Frozen.of(Course(plan))
  @cursor = cursor_after
  @sort_pile()
}

pub fn App.add_from_pile(edit self) {
  id = @pile.get(@pile_row) else return
  place = @cursor
  @change(cursor_on(place), plan => plan.insert(place, id))
}

pub fn App.remove_selected(edit self) {
  place = sentence_under(@cursor) else return
  @change(place, plan => plan.remove(place))
}
