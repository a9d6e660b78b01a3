// The outline as it's saved. It names sentences by the teachers' ids, so they can sort their
// spreadsheet and correct it without disturbing the lessons.
part proofs/saved

import json { Json }
import ./collection { Sentence, has_distinct_ids }
import ./outline { Lesson, Limits, Outline, is_known, indexes_by_id }

data SavedLesson { title: Text, sentences: List<Text> }
data SavedOutline { limits: Limits, lessons: List<SavedLesson> }

SavedOutline is Json { is_saved = true }

pub type Problem =
  | no_lessons
  | missing_sentence(lesson: Int, id: Text)
  | repeated_sentence(id: Text)

pub Problem is Shown {
  fn text(self) -> LogLine {
    match self {
      :no_lessons => "it has no lessons"
      :missing_sentence(lesson, id) => "lesson {lesson} has the sentence {id}, which isn't in the collection. Put it back, or run again with --drop-missing"
      :repeated_sentence(id) => "it has the sentence {id} twice"
    }
  }
}

// What's saved has the outline's limits and titles, and the ids of its sentences in their order.
spec fn describes(saved: SavedOutline, outline: Outline) -> Bool {
  saved.limits == outline.limits
    and saved.lessons.size == outline.lessons.size
    and every at, lesson in outline.lessons {
      describes_lesson(saved.lessons[at], lesson, outline.collection.value)
    }
}

spec fn describes_lesson(saved: SavedLesson, lesson: Lesson, sentences: [Sentence]) -> Bool {
  saved.title == lesson.title
    and saved.sentences.size == lesson.sentences.size
    and every position, index in lesson.sentences {
      index < sentences.size and saved.sentences[position] == sentences[index].id
    }
}

// The lesson has the saved title, and those of the first `count` saved ids that are still known.
spec fn keeps_known(saved: SavedLesson, count: Int, lesson: Lesson, sentences: [Sentence]) -> Bool {
  0 <= count <= saved.sentences.size
    and saved.title == lesson.title
    and lesson.sentences.map(index => sentences.get(index)?.id)
      == saved.sentences[..count].filter(id => is_known(id, sentences)).map(id => some(id))
}

spec fn names_nothing_twice(saved: SavedOutline) -> Bool {
  every a, first in saved.lessons {
    every b, second in saved.lessons {
      every i, id in first.sentences {
        every j, other in second.sentences {
          if id == other { a == b and i == j }
        }
      }
    }
  }
}

spec fn is_readable(saved: SavedOutline, sentences: [Sentence]) -> Bool {
  saved.lessons.size >= 1 and names_nothing_twice(saved) and every lesson in saved.lessons {
    every id in lesson.sentences { is_known(id, sentences) }
  }
}

fn to_saved(outline: Outline) -> SavedOutline {
  claim describes(result, outline)

  lessons = outline.lessons.map(lesson => SavedLesson {
    title: lesson.title,
    sentences: lesson.sentences.map(index => outline.collection[index].id),
  })

  SavedOutline { limits: outline.limits, lessons }
}

pub fn encode(outline: Outline) -> Text { json.pretty(json.encode(to_saved(outline))) + "\n" }

// With `drops_missing`, a sentence that has left the collection leaves its lesson too. Returns how
// many did.
pub fn decode(
  bytes: [u8],
  sentences: Frozen<List<Sentence>>,
  drops_missing: Bool = false,
) -> (Outline, Size) {
  proved require has_distinct_ids(sentences.value)

  from_saved(json.decode_saved<SavedOutline>(bytes), sentences, drops_missing)
}

fn from_saved(
  saved: SavedOutline,
  sentences: Frozen<List<Sentence>>,
  drops_missing: Bool,
) -> (Outline, Size) {
  proved require has_distinct_ids(sentences.value)
  claim if succeeds {
    identical(result.0.collection, sentences) and (drops_missing or result.1 == 0)
  }

  claim if succeeds and result.1 == 0 { describes(saved, result.0) }
  claim if is_readable(saved, sentences.value) { succeeds and result.1 == 0 }

  // --drop-missing drops only what has left the collection, and keeps the rest in order.
  claim if succeeds {
    result.0.limits == saved.limits
      and result.0.lessons.size == saved.lessons.size
      and every at, lesson in result.0.lessons {
        keeps_known(saved.lessons[at], saved.lessons[at].sentences.size, lesson, sentences.value)
      }
  }

  first = saved.lessons.first() else fail Problem.no_lessons
  indexes = indexes_by_id(sentences.value)
  var outline = Outline(sentences, first.title), dropped = 0
  outline.set_limits(saved.limits)
  spec must_keep_all = not drops_missing or is_readable(saved, sentences.value)
  for at, lesson in saved.lessons {
    // The lessons before this one are complete.
    invariant identical(outline.collection, sentences) and has_read(saved, at, outline, dropped)
    invariant if at == 0 {
      outline.lessons == [Lesson { title: first.title }]
    } else {
      outline.lessons.size == at
    }

    if at > 0 { outline.add_lesson(at, lesson.title) }
    for position, id in lesson.sentences {
      invariant identical(outline.collection, sentences) and has_read(saved, at, outline, dropped)
      invariant outline.lessons.size == at + 1
        and keeps_known(lesson, position, outline.lessons[at], sentences.value)
      invariant if must_keep_all { dropped == 0 }
      invariant if dropped == 0 {
        describes_lesson(
          SavedLesson { ..lesson, sentences: lesson.sentences[..position] },
          outline.lessons[at],
          sentences.value,
        )
      }

      index = indexes.get(id) else {
        if not drops_missing { fail Problem.missing_sentence(at + 1, id) }
        dropped += 1
        continue
      }

      if not outline.is_unused(index) { fail Problem.repeated_sentence(id) }
      outline.insert(outline.end_of(at), index)
    }
  }

  (outline, dropped)
}

// An outline that's saved is never refused, and reads back just as it was.
pub proof fn reads_back(outline: Outline, text: Str, drops_missing: Bool) {
  require encode(outline) returns _, encode(outline) == text
  claim not (decode(text, outline.collection, drops_missing) fails _)
  claim if decode(text, outline.collection, drops_missing) returns (loaded, dropped) {
    loaded.lessons == outline.lessons and loaded.limits == outline.limits and dropped == 0
  }

  survives_editing(outline, text, outline.collection, drops_missing)
  if decode(text, outline.collection, drops_missing) returns (loaded, _) {
    prove every at in 0..outline.lessons.size { loaded.lessons[at] == outline.lessons[at] } by {
      same_lesson(
        to_saved(outline).lessons[at],
        outline.lessons[at],
        loaded.lessons[at],
        outline.collection.value,
      )
    }
  }
}

// The lessons have the same ids after the spreadsheet is sorted, corrected or added to.
pub proof fn survives_editing(
  outline: Outline,
  text: Str,
  edited: Frozen<List<Sentence>>,
  drops_missing: Bool,
) {
  require encode(outline) returns _, encode(outline) == text
  require has_distinct_ids(edited.value)
  require every lesson in outline.lessons {
    every index in lesson.sentences { is_known(outline.collection[index].id, edited.value) }
  }

  claim not (decode(text, edited, drops_missing) fails _)
  claim if decode(text, edited, drops_missing) returns (loaded, dropped) {
    describes(to_saved(outline), loaded) and dropped == 0 and identical(loaded.collection, edited)
  }

  saved = to_saved(outline)
  prove names_nothing_twice(saved) by { no_id_twice(saved, outline) }
  prove is_readable(saved, edited.value)
  prove json.means_as_saved(text, saved)
}
