// Steps in the proof that an outline reads back.
part of saved

// The first `count` lessons have been read, and `dropped` sentences were missing so far.
spec fn has_read(saved: SavedOutline, count: Int, outline: Outline, dropped: Int) -> Bool {
  outline.limits == saved.limits
    and dropped >= 0
    and count <= saved.lessons.size
    and count <= outline.lessons.size
    and every at in 0..count {
      keeps_known(
        saved.lessons[at],
        saved.lessons[at].sentences.size,
        outline.lessons[at],
        outline.collection.value,
      )
        and (dropped > 0
          or describes_lesson(saved.lessons[at], outline.lessons[at], outline.collection.value))
    }
}

proof fn same_lesson(saved: SavedLesson, a: Lesson, b: Lesson, sentences: [Sentence]) {
  require has_distinct_ids(sentences),
    describes_lesson(saved, a, sentences),
    describes_lesson(saved, b, sentences)
  claim a == b
}

proof fn no_id_twice(saved: SavedOutline, outline: Outline) {
  require describes(saved, outline)
  claim names_nothing_twice(saved)

  prove every a, first in saved.lessons {
    every b, second in saved.lessons {
      every i, id in first.sentences {
        every j, other in second.sentences {
          if id == other { a == b and i == j }
        }
      }
    }
  } by {
    one_place(outline, a, i, b, j)
  }
}

proof fn one_place(outline: Outline, a: Int, i: Int, b: Int, j: Int) {
  require 0 <= a < outline.lessons.size, 0 <= i < outline.lessons[a].sentences.size
  require 0 <= b < outline.lessons.size, 0 <= j < outline.lessons[b].sentences.size
  claim if outline.lessons[a].sentences[i] == outline.lessons[b].sentences[j] { a == b and i == j }
}
