// Steps in the proof that a plan does what it says.
part of plans

// `after` is `before` with the plan added.
spec fn is_added(after: Outline, before: Outline, plan: Plan) -> Bool {
  identical(after.collection, before.collection)
    and after.limits == before.limits
    and is_with_ending(
      after.lessons,
      before.lessons,
      plan.lesson,
      plan.entries.map(entry => entry.sentence),
    )
    and are_usable(plan.entries, before, plan.lesson, [])
}

proof fn keeps_promise(after: Outline, before: Outline, plan: Plan) {
  require is_added(after, before, plan), are_staying(plan, before)
  claim is_as_promised(after, before, plan)

  prove every tag: Tag {
    every place: Place {
      is_new_at(after, tag, place) == is_new_at(before, tag, place)
    }
  } by {
    new_as_before(after, before, plan, tag, place)
  }

  prove every overdue: Overdue {
    if overdue.due == plan.lesson {
      is_overdue(after, overdue)
        == (is_overdue(before, overdue) and not brings_back(plan.entries, overdue.word))
    }
  } by {
    overdue_as_before(after, before, plan, overdue)
  }
}

proof fn new_as_before(after: Outline, before: Outline, plan: Plan, tag: Tag, place: Place) {
  require is_added(after, before, plan)
  claim is_new_at(after, tag, place) == is_new_at(before, tag, place)

  // A tag is where it was, and anywhere else only after it has been met.
  prove every other: Place {
    (not appears_at(before, tag, other) or appears_at(after, tag, other))
      and (not appears_at(after, tag, other)
        or appears_at(before, tag, other)
        or is_met_before(before, tag, other))
  }
}

proof fn overdue_as_before(after: Outline, before: Outline, plan: Plan, overdue: Overdue) {
  require is_added(after, before, plan), overdue.due == plan.lesson
  claim is_overdue(after, overdue)
    == (is_overdue(before, overdue) and not brings_back(plan.entries, overdue.word))

  word = overdue.word
  prove is_used_in(after, word, plan.lesson)
    == (is_used_in(before, word, plan.lesson)
      or any entry in plan.entries { has_tag(before, entry.sentence, word) })

  // The earlier lessons are as they were, so the word's rest is too.
  warnings.overdue_until_used(after, before, overdue)
}
