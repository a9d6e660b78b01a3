// Opening a review plan, ruling sentences out of it, and adding it.
part of app

// `selected` is in the list on the screen, where the words that stay overdue follow the sentences.
pub data ShownPlan { plan: Frozen<Plan>, ruled_out: List<SentenceIndex> = [], selected: Size = 0 }

// The plan is for the cursor's lesson.
pub fn App.open_plan(edit self) {
  // The claim that a plan is right would also hold if none were ever opened.
  claim every index: SentenceIndex {
    if plans.is_usable(old @course.outline, index, old @cursor.lesson, []) {
      @dialog is some(:plan(opened))
        and opened.plan.lesson == old @cursor.lesson
        and opened.ruled_out.is_empty()
    }
  }

  lesson = @cursor.lesson
  overdue = @overdue_in(lesson)
  if overdue.is_empty() { return @say("Nothing is overdue in lesson {lesson + 1}.") }

  plan = plans.make(@course.value, lesson, overdue, [])
  if plan.entries.is_empty() {
    return @say("No sentence would do. {left_out_note(plan.left_out)}")
  }

  @dialog = :plan(ShownPlan { plan: Frozen.of(plan) })
}

// A change can leave the cursor in another lesson than the selected warning.
pub fn App.open_plan_at_warning(edit self) {
  if @warnings.is_empty() { return @say("Nothing is overdue.") }
  @select_warning(@warning_row)
  @open_plan()
}

// This is blank if none was left out.
pub fn left_out_note(left_out: [SentenceIndex]) -> Text {
  if left_out.is_empty() { return "" }
  "{left_out.size.with_noun("sentence was", "sentences were")} left out for words with no tag."
}

pub fn App.select_in_plan(edit self, row: Size) {
  if edit @dialog is some(:plan(shown)) { shown.selected = row }
}

pub fn App.rule_out(edit self, index: SentenceIndex) {
  claim if old @dialog is some(:plan(was)) {
    @dialog is some(:plan(now))
      and now.plan.lesson == was.plan.lesson
      and now.ruled_out == was.ruled_out + [index]
  }

  some(:plan(shown)) = @dialog else return
  lesson = shown.plan.lesson
  ruled_out = shown.ruled_out + [index]
  plan = plans.make(@course.value, lesson, @overdue_in(lesson), ruled_out)
  selected = min(shown.selected, max(plan.entries.size - 1, 0))
  @dialog = :plan(ShownPlan { plan: Frozen.of(plan), ruled_out, selected })
}

pub fn App.add_plan(edit self) {
  // The sentences go in as they were shown, and nothing else moves.
  spec before = old @course.outline
  claim if old @dialog is some(:plan(shown)) {
    is_with_ending(@outline().lessons, before.lessons, shown.plan.lesson, shown.plan.sentences())
      and plans.is_as_promised(@outline(), before, shown.plan.value)
  }

  some(:plan(shown)) = @dialog else return
  plan = copy shown.plan
  count = plan.entries.size
  if count == 0 { return }
  end = @outline().end_of(plan.lesson)
  @change(Place { ..end, position: end.position + count }, outline => plan.add_to(edit outline))
  @say(
    "Lesson {end.lesson + 1} has {count.with_noun("more sentence", "more sentences")}. Press u to undo."
  )
}
