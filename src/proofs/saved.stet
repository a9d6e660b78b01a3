// Steps in the proof that an outline reads back.
part of saved

// The first `count` lessons have been read, and `dropped` sentences were missing so far.
spec fn has_read(saved: SavedOutline, count: Int, plan: Outline, dropped: Int) -> Bool {
  plan.limits == saved.limits
    and dropped >= 0
    and count <= saved.lessons.size
    and count <= plan.lessons.size
    and every at in 0..count {
      keeps_known(
        saved.lessons[at],
        saved.lessons[at].sentences.size,
        plan.lessons[at],
        plan.collection.value,
      )
        and (dropped > 0
          or describes_lesson(saved.lessons[at], plan.lessons[at], plan.collection.value))
    }
}

proof fn same_lesson(saved: SavedLesson, a: Lesson, b: Lesson, sentences: [Sentence]) {
  require has_distinct_ids(sentences),
    describes_lesson(saved, a, sentences),
    describes_lesson(saved, b, sentences)
  claim a == b
}

proof fn no_id_twice(saved: SavedOutline, plan: Outline) {
  require describes(saved, plan)
  claim names_nothing_twice(saved)

  prove every a, first in saved.lessons {
    every b, second in saved.lessons {
      every i, name in first.sentences {
        every j, other in second.sentences {
          if name == other { a == b and i == j }
        }
      }
    }
  } by {
    one_place(plan, a, i, b, j)
  }
}

proof fn one_place(plan: Outline, a: Int, i: Int, b: Int, j: Int) {
  require 0 <= a < plan.lessons.size, 0 <= i < plan.lessons[a].sentences.size
  require 0 <= b < plan.lessons.size, 0 <= j < plan.lessons[b].sentences.size
  claim if plan.lessons[a].sentences[i] == plan.lessons[b].sentences[j] { a == b and i == j }
}
