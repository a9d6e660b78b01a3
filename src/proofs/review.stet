// Steps in the proof that a plan does what it says.
part of review

// `after` is `before` with the plan added.
spec fn is_added(after: Outline, before: Outline, found: Review) -> Bool {
  identical(after.collection, before.collection)
    and after.limits == before.limits
    and is_with_ending(
      after.lessons,
      before.lessons,
      found.lesson,
      found.entries.map(entry => entry.sentence),
    )
    and are_usable(found.entries, before, found.lesson, [])
}

proof fn keeps_promise(after: Outline, before: Outline, found: Review) {
  require is_added(after, before, found), are_staying(found, before)
  claim is_as_promised(after, before, found)

  prove every tag: Tag {
    every place: Place {
      is_new_at(after, tag, place) == is_new_at(before, tag, place)
    }
  } by {
    new_as_before(after, before, found, tag, place)
  }

  prove every overdue: Overdue {
    if overdue.due == found.lesson {
      is_overdue(after, overdue)
        == (is_overdue(before, overdue) and not brings_back(found.entries, overdue.word))
    }
  } by {
    overdue_as_before(after, before, found, overdue)
  }
}

// A tag is where it was, and anywhere else only after it has been met.
proof fn appears_as_before(after: Outline, before: Outline, found: Review, tag: Tag, place: Place) {
  require is_added(after, before, found)
  claim if appears_at(before, tag, place) { appears_at(after, tag, place) }
  claim if appears_at(after, tag, place) {
    appears_at(before, tag, place) or is_met_before(before, tag, place)
  }

  end = before.end_of(found.lesson)
  if after.has_sentence_at(place) and not before.has_sentence_at(place) {
    prove place.lesson == found.lesson and 0 <= place.position - end.position < found.entries.size
    entry = found.entries[place.position - end.position]
    prove after.id_at(place) == entry.sentence
    prove if appears_at(after, tag, place) { is_met_before(before, tag, end) }
  } else if before.has_sentence_at(place) {
    prove after.has_sentence_at(place) and after.id_at(place) == before.id_at(place)
  }
}

proof fn new_as_before(after: Outline, before: Outline, found: Review, tag: Tag, place: Place) {
  require is_added(after, before, found)
  claim is_new_at(after, tag, place) == is_new_at(before, tag, place)

  prove every other: Place {
    (not appears_at(before, tag, other) or appears_at(after, tag, other))
      and (not appears_at(after, tag, other)
        or appears_at(before, tag, other)
        or is_met_before(before, tag, other))
  } by {
    appears_as_before(after, before, found, tag, other)
  }

  prove is_met_before(after, tag, place) == is_met_before(before, tag, place)
}

proof fn overdue_as_before(after: Outline, before: Outline, found: Review, overdue: Overdue) {
  require is_added(after, before, found), overdue.due == found.lesson
  claim is_overdue(after, overdue)
    == (is_overdue(before, overdue) and not brings_back(found.entries, overdue.word))

  word = overdue.word
  prove every at in 0..found.lesson { is_used_in(after, word, at) == is_used_in(before, word, at) }
  prove is_used_in(after, word, found.lesson)
    == (is_used_in(before, word, found.lesson)
      or any entry in found.entries { has_tag(before, entry.sentence, word) })
  warnings.overdue_until_used(after, before, overdue)
  prove if is_overdue(before, overdue) { is_overdue_in(before, word, found.lesson) }
}
