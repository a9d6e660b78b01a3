// What R does with a spreadsheet once it has been read.
part of app

// A lesson, counted from 1, has a sentence that an edited spreadsheet lacks.
pub data MissingSentence { lesson: Int, id: Text }

pub MissingSentence is Shown {
  fn text(self) -> LogLine {
    "lesson {@lesson} has the sentence {@id}, which isn't in the collection. Put it back, or take it out of the lesson first"
  }
}

// Goes by these sentences from now on, unless they lack one that's in a lesson.
pub fn App.replace_collection(edit self, sentences: Frozen<List<Sentence>>) {
  proved require has_distinct_ids(sentences.value)
  spec before = old @course.outline
  claim succeeds == every lesson in before.lessons {
    every index in lesson.sentences { is_known(before.collection[index].id, sentences.value) }
  }

  claim if fails { identical(self, old self) }
  claim if succeeds {
    identical(@outline().collection, sentences) and has_same_ids(@outline(), before)
  }

  // It isn't a change.
  claim identical(@history, old @history)
  claim @is_saved == old @is_saved and @cursor == old @cursor

  filled = @layout.fill_from(sentences)
  if filled.missing.first() is some(place) {
    fail MissingSentence { lesson: place.lesson + 1, id: @layout.id_at(place) }
  }

  selection = @selection()
  @search = @search.map(search => search.repeated_in(sentences.value))
  @set_outline(filled.outline, @cursor)
  @reselect(selection)
  @say("The spreadsheet has {sentences.size.with_noun("sentence", "sentences")} now.")
}

// What's selected in the pile and the warnings. `id` is the unused sentence's.
data Selection { id: Text?, pile_row: Size, warning: Warning? }

fn App.selection(self) -> Selection {
  Selection {
    id: @pile.selected().map(index => @outline().ids[index]),
    pile_row: @pile.row,
    warning: @warnings.get(@warning_row),
  }
}

// Where the sentence or the warning has gone, its row stays selected.
fn App.reselect(edit self, was: Selection) {
  @pile.row = @pile.sentences.find_where(index => @outline().ids[index] == was.id)
    else min(was.pile_row, max(@pile.sentences.size - 1, 0))
  @warning_row = @warnings.find_where(warning => warning == was.warning) else @warning_row
}

// Apart from any reason for a refusal, the two states are the same.
pub spec fn App.is_same_but_for_refusal(self, other: App) -> Bool {
  identical(self, App {
    ..other,
    feedback: Feedback { ..other.feedback, refusal: @feedback.refusal },
  })
}
