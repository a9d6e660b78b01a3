// An outline's lessons and limits without its sentences, so that they can be put back together
// with a spreadsheet that has been corrected, sorted or added to since.
part proofs/layout

import ./collection { Sentence, has_distinct_ids }
import ./outline { Lesson, Limits, Outline, Place, SentenceIndex, are_ids_of, is_known, times_used }

// The lessons hold indexes into `ids`, which has the teachers' ids in the spreadsheet's old order.
pub type Layout {
  pub readonly ids: Frozen<List<Text>>,
  pub readonly lessons: List<Lesson>,
  pub readonly limits: Limits,
}
  claim @lessons.size >= 1 and @ids.all_distinct(id => id)
  claim every lesson in @lessons {
    every index in lesson.sentences { index < @ids.size }
  }
  claim every index: SentenceIndex { times_used(@lessons, index) <= 1 }

pub fn Layout.new(outline: Outline) -> Layout {
  Layout { ids: outline.ids, lessons: outline.lessons, limits: outline.limits }
}

// The outline has the layout's limits and titles, and in each lesson the same ids in the same
// order, apart from those that its collection lacks.
pub spec fn has_layout(outline: Outline, layout: Layout) -> Bool {
  outline.limits == layout.limits
    and outline.lessons.size == layout.lessons.size
    and every at, lesson in outline.lessons {
      is_same_lesson(lesson, outline.collection.value, layout.lessons[at], layout.ids.value)
    }
}

spec fn is_same_lesson(now: Lesson, sentences: [Sentence], was: Lesson, ids: [Text]) -> Bool {
  now.title == was.title
    and now.sentences.map(index => sentences.get(index)?.id)
      == was.sentences
        .map(index => ids.get(index))
        .filter(found => found is some(id) and is_known(id, sentences))
}

pub spec fn has_rows(layout: Layout, sentences: [Sentence]) -> Bool {
  every lesson in layout.lessons {
    every index in lesson.sentences { is_known(layout.ids[index], sentences) }
  }
}

// The outlines have the same titles, and in each lesson the same ids in the same order.
pub spec fn has_same_ids(a: Outline, b: Outline) -> Bool {
  a.lessons.size == b.lessons.size and every at, lesson in a.lessons {
    lesson.title == b.lessons[at].title
      and lesson.sentences.map(index => a.collection.get(index)?.id)
        == b.lessons[at].sentences.map(index => b.collection.get(index)?.id)
  }
}

pub fn Layout.id_at(self, place: Place) -> Str {
  @ids[@lessons[place.lesson].sentences[place.position]]
}

// Where a place in `other` is in this layout. They're the same but for sentences that one of them
// leaves out.
pub fn Layout.place_of(self, place: Place, other: Layout) -> Place {
  above =
    Set.of(other.lessons[place.lesson].sentences[..place.position].map(index => other.ids[index]))
  last = @lessons[place.lesson].sentences.find_last_where(index => above.has(@ids[index]))
  Place { ..place, position: if last is some(at) { at + 1 } else { 0 } }
}

// `missing` has the places in the layout of the sentences that had to be left out, in order.
pub data Filled { outline: Outline, missing: List<Place> }

pub fn Layout.fill_from(self, sentences: Frozen<List<Sentence>>) -> Filled {
  proved require has_distinct_ids(sentences.value)
  claim identical(result.outline.collection, sentences) and has_layout(result.outline, self)
  claim result.missing.is_empty() == has_rows(self, sentences.value)

  // With the rows that it was made from, it's the very outline that it was.
  claim if are_ids_of(@ids.value, sentences.value) { result.outline.lessons == @lessons }

  indexes = outline.indexes_by_id(sentences.value)
  moved_to = @ids.map(id => indexes.get(id))
  lessons = @lessons.map(lesson => Lesson {
    title: lesson.title,
    sentences: lesson.sentences.filter_map(index => moved_to[index]),
  })

  proof all_renumbered(lessons, @lessons, moved_to, @ids.value, sentences.value)
  var missing = List<Place>()
  for at, lesson in @lessons {
    for position, index in lesson.sentences {
      if moved_to[index] is none { missing.push(Place { lesson: at, position }) }
    }
  }

  Filled { outline: Outline.of(sentences, lessons, @limits), missing }
}

// Where a place in the layout is, once the missing sentences before it are left out.
pub fn Filled.place_for(self, place: Place) -> Place {
  gone = @missing.count(other => other.lesson == place.lesson and other.is_before(place))
  Place { ..place, position: place.position - gone }
}
