// Steps in the proof that a plan does what it says.
part of review

// `after` is `before` with the plan added.
spec fn is_added(after: Outline, before: Outline, found: Review) -> Bool {
  identical(after.collection, before.collection)
    and after.limits == before.limits
    and is_with_ending(
      after.lessons,
      before.lessons,
      found.lesson,
      found.entries.map(entry => entry.sentence),
    )
    and are_usable(found.entries, before, found.lesson, [])
}

proof fn keeps_promise(after: Outline, before: Outline, found: Review) {
  require is_added(after, before, found), are_staying(found, before)
  claim is_as_promised(after, before, found)

  prove every tag: Tag {
    every place: Place {
      is_new_at(after, tag, place) == is_new_at(before, tag, place)
    }
  } by {
    new_as_before(after, before, found, tag, place)
  }

  prove every overdue: Overdue {
    if overdue.due == found.lesson {
      is_overdue(after, overdue)
        == (is_overdue(before, overdue) and not brings_back(found.entries, overdue.word))
    }
  } by {
    overdue_as_before(after, before, found, overdue)
  }
}

proof fn new_as_before(after: Outline, before: Outline, found: Review, tag: Tag, place: Place) {
  require is_added(after, before, found)
  claim is_new_at(after, tag, place) == is_new_at(before, tag, place)

  // A tag is where it was, and anywhere else only after it has been met.
  prove every other: Place {
    (not appears_at(before, tag, other) or appears_at(after, tag, other))
      and (not appears_at(after, tag, other)
        or appears_at(before, tag, other)
        or is_met_before(before, tag, other))
  }
}

proof fn overdue_as_before(after: Outline, before: Outline, found: Review, overdue: Overdue) {
  require is_added(after, before, found), overdue.due == found.lesson
  claim is_overdue(after, overdue)
    == (is_overdue(before, overdue) and not brings_back(found.entries, overdue.word))

  word = overdue.word
  prove is_used_in(after, word, found.lesson)
    == (is_used_in(before, word, found.lesson)
      or any entry in found.entries { has_tag(before, entry.sentence, word) })

  // The earlier lessons are as they were, so the word's rest is too.
  warnings.overdue_until_used(after, before, overdue)
}
