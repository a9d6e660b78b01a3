// Steps in the proof that a layout keeps its sentences, and doubles none.
part of layout

// For each of `ids`, `moved_to` has the index of its sentence, or none if it has gone.
spec fn are_moves(moved_to: [SentenceIndex?], ids: [Text], sentences: [Sentence]) -> Bool {
  ids.all_distinct(id => id)
    and has_distinct_ids(sentences)
    and moved_to.size == ids.size
    and every was, id in ids {
      if moved_to[was] is some(index) {
        index < sentences.size and sentences[index].id == id
      } else {
        not is_known(id, sentences)
      }
    }
}

spec fn is_renumbered(now: Lesson, was: Lesson, moved_to: [SentenceIndex?]) -> Bool {
  now.title == was.title
    and (every index in was.sentences { index < moved_to.size })
    and now.sentences == was.sentences.filter_map(index => moved_to[index])
}

proof fn one_renumbered(
  now: Lesson,
  was: Lesson,
  moved_to: [SentenceIndex?],
  ids: [Text],
  sentences: [Sentence],
) {
  require are_moves(moved_to, ids, sentences), is_renumbered(now, was, moved_to)
  decreases was.sentences.size
  claim is_same_lesson(now, sentences, was, ids)
  claim every index in now.sentences { index < sentences.size }
  claim if are_ids_of(ids, sentences) { now == was }
  claim every index: SentenceIndex {
    now.sentences.count(other => other == index)
      == if moved_to.find(index) is some(from) {
        was.sentences.count(other => other == from)
      } else {
        0
      }
  }

  if was.sentences.size > 0 {
    earlier = Lesson { ..was, sentences: was.sentences[..was.sentences.size - 1] }
    kept = Lesson { ..now, sentences: earlier.sentences.filter_map(index => moved_to[index]) }
    one_renumbered(kept, earlier, moved_to, ids, sentences)
  }
}

proof fn all_renumbered(
  now: [Lesson],
  was: [Lesson],
  moved_to: [SentenceIndex?],
  ids: [Text],
  sentences: [Sentence],
) {
  require are_moves(moved_to, ids, sentences), now.size == was.size
  require every at, lesson in now { is_renumbered(lesson, was[at], moved_to) }
  claim every at, lesson in now { is_same_lesson(lesson, sentences, was[at], ids) }
  claim every lesson in now {
    every index in lesson.sentences { index < sentences.size }
  }

  claim if are_ids_of(ids, sentences) { now == was }
  claim every index: SentenceIndex {
    times_used(now, index)
      == if moved_to.find(index) is some(from) { times_used(was, from) } else { 0 }
  }

  if now.size > 0 {
    last = now.size - 1
    all_renumbered(now[..last], was[..last], moved_to, ids, sentences)
    one_renumbered(now[last], was[last], moved_to, ids, sentences)
  }
}
