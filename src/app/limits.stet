// Changing the limits, which include whether rests grow and which words are excused.
part of app

// Adds to each limit, unless that would take one out of range.
pub fn App.adjust_limits(edit self, new_per_sentence: Int = 0, unused_lessons: Int = 0) {
  spec before = old @course.outline.limits
  claim @outline().limits.rests_grow == before.rests_grow
    and @outline().limits.excused == before.excused

  limits = Limits {
    ..@outline().limits,
    new_per_sentence: adjusted(@outline().limits.new_per_sentence, new_per_sentence) else return,
    unused_lessons: adjusted(@outline().limits.unused_lessons, unused_lessons) else return,
  }

  @change_limits(limits)
}

fn adjusted(limit: Limit, change: Int) -> Limit? { Limit.of(try limit.checked_add(change)) }

pub fn App.switch_rests(edit self) {
  spec before = old @course.outline.limits
  claim @outline().limits == Limits { ..before, rests_grow: not before.rests_grow }

  @change_limits(Limits { ..@outline().limits, rests_grow: not @outline().limits.rests_grow })
}

// Excuses the word of the selected warning, and selects the next warning that's left.
pub fn App.excuse(edit self) {
  spec before = old @course.outline.limits
  claim if (old @warnings).get(old @warning_row) is some(:overdue(overdue)) {
    @outline().limits == Limits { ..before, excused: before.excused + [overdue.word.name] }
  } else {
    @outline().limits == before
  }

  warning = @warnings.get(@warning_row) else return @say("No word is overdue.")
  :overdue(overdue) =
    warning else return @say("A steep step can't be excused. Only an overdue word can.")
  word = copy overdue.word
  next = @warnings[..@warning_row].count(other => not (other is :overdue(gap) and gap.word == word))
  @change_limits(Limits { ..@outline().limits, excused: @outline().limits.excused + [word.name] })
  @select_warning(min(next, max(@warnings.size - 1, 0)))
  @say("“{word.name}” is excused. Press u to undo, or E for the list.")
}

// `row` is a position in the list of excused words.
pub fn App.take_back(edit self, row: Size) {
  spec before = old @course.outline.limits
  claim if row < before.excused.size {
    @outline().limits == Limits { ..before, excused: before.excused.without(row) }
  } else {
    @outline().limits == before
  }

  var limits = copy @outline().limits
  if row >= limits.excused.size { return }
  name = limits.excused.remove(row)
  @change_limits(limits)
  @say("“{name}” is no longer excused. Press u to undo.")
}

fn App.change_limits(edit self, limits: Limits) {
  cursor = @cursor
  @change(cursor, outline => outline.set_limits(limits))
}
