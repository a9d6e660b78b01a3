// The state of the interface, and what a teacher can do to it. Nothing here draws or uses a file.
part app/arranging, app/limits, app/undo

import unicode
import ./bridges { Bridge, Suggestion }
import ./collection { Sentence, has_distinct_ids }
import ./course { Course }
import ./history { Change, History, Step }
import ./layout { Layout, has_layout, has_rows, has_same_ids }
import ./outline {
  Limit, Limits, Outline, Place, SentenceIndex, is_known, is_with_ending, is_with_sentence,
  times_used, untitled,
}
import ./pile { Pile, Search }
import ./plans { Plan }
import ./tags { Tag }
import ./warnings { Warning, is_steep }

pub type Direction = up | down

pub data Offer { warning: Warning, suggestion: Frozen<Suggestion>, selected: Size = 0 }

// `selected` is in the list on the screen, where the words that stay overdue follow the sentences.
pub data ShownPlan { plan: Frozen<Plan>, ruled_out: List<SentenceIndex> = [], selected: Size = 0 }

// The box that's open over the screen, with whatever has been typed or selected in it.
pub type Dialog =
  | new_lesson(title: Text)
  | rename_lesson(title: Text)
  | move_to(lesson: Size)
  | search(typed: Text)
  | excused(selected: Size)
  | help
  | bridges(Offer)
  | plan(ShownPlan)

// A lesson, counted from 1, has a sentence that an edited spreadsheet lacks.
pub data MissingSentence { lesson: Int, id: Text }

pub MissingSentence is Shown {
  fn text(self) -> LogLine {
    "lesson {@lesson} has the sentence {@id}, which isn't in the collection. Put it back, or take it out of the lesson first"
  }
}

// What the bottom of the screen says about the last key, or about the start. The next key clears
// it.
pub data Feedback {
  notice: Text? = none,
  warns_of_no_patterns: Bool = false,
  // Why the spreadsheet that was just read can't be used.
  refusal: Text? = none,
}

// The state is copied for each key, so whatever is large is frozen.
pub type App {
  pub readonly course: Frozen<Course>,
  // The place just below the selected row of the outline, which is where a sentence would be added.
  // So position 0 selects a lesson's heading.
  pub readonly cursor: Place,
  pub readonly search: Search? = none,
  // It's narrowed to the search, and sorted for the cursor's place.
  pub readonly pile: Pile,
  pub readonly warnings: Frozen<List<Warning>>,
  pub readonly warning_row: Size = 0,
  pub readonly dialog: Dialog? = none,
  pub feedback: Feedback = Feedback {},
  pub readonly is_saved: Bool = true,
  // Why the last save failed, until one succeeds.
  pub save_problem: Text? = none,
  // The outline's layout, which is kept so that one change's `after` is the next one's `before`.
  layout: Frozen<Layout>,
  history: History = History(),
}
  claim identical(@layout.value, Layout(@course.outline))

  // The warnings, the bridges on offer and a plan are never left over from an earlier outline or
  // limit.
  claim warnings.are_exact(@warnings.value, @course.outline)
  claim if @dialog is some(:bridges(offer)) {
    @warnings.has(offer.warning)
      and bridges.are_exact(offer.suggestion.bridges, @course.outline, offer.warning)
      and bridges.are_left_out(offer.suggestion.left_out, @course.outline, offer.warning)
  }

  claim if @dialog is some(:plan(shown)) {
    plans.is_right(shown.plan.value, @course.outline, shown.ruled_out)
  }

  // The rules below leave out the private steps `change`, `change_limits`, `restore` and
  // `set_outline` where they have to, but cover every action that calls them. Where they leave out
  // `replace_collection`, which renumbers the sentences, it has a claim of its own.

  // Only reading the spreadsheet again changes the collection, and never undo or redo.
  claim every method except [replace_collection, set_outline, change] {
    identical(@course.outline.collection, old @course.outline.collection)
  }

  // A sentence leaves the lessons only when a teacher asks for that.
  claim every method except [
    remove_selected,
    remove_lesson,
    replace_collection,
    undo,
    redo,
    restore,
    set_outline,
    change,
  ] {
    every index: SentenceIndex {
      times_used(@course.outline.lessons, index) >= times_used(old @course.outline.lessons, index)
    }
  }

  // The limits change only when a teacher asks for that.
  claim every method except [
    adjust_limits,
    switch_rests,
    excuse,
    take_back,
    change_limits,
    undo,
    redo,
    restore,
    set_outline,
    change,
  ] { @course.outline.limits == old @course.outline.limits }

  // What was undone can be redone until the next change, and never over the top of that change.
  claim every method except [undo, redo, restore, set_outline, change] {
    if @history.past.size == old @history.past.size {
      identical(@history.undone, old @history.undone)
    } else {
      @history.undone.is_empty()
    }
  }

  // What leaves the lessons and the limits as they were is no change: it takes no step to undo,
  // keeps what can be redone, and needs no save.
  claim every method except [undo, redo, mark_saved, mark_unsaved, restore, set_outline, change] {
    if @course.outline.lessons == old @course.outline.lessons
        and @course.outline.limits == old @course.outline.limits {
      identical(@history, old @history) and @is_saved == old @is_saved
    }
  }

  // Any change can be undone.
  claim every method except [undo, redo, replace_collection, restore, set_outline, change] {
    (identical(@course.outline, old @course.outline)
        and identical(@history.past, old @history.past))
      or identical(
        @history.past,
        old @history.past + [Change { before: old @layout, after: @layout, cursor: old @cursor }],
      )
  }

  // No change goes unnoticed by the next save.
  claim every method except [mark_saved, replace_collection, set_outline, change] {
    if @is_saved {
      old @is_saved and identical(@course.outline, old @course.outline)
    }
  }

pub fn App.new(take outline: Outline) -> App {
  claim identical(result.outline(), outline)

  course = Frozen.of(Course(outline))
  cursor = heading_of(0)
  App {
    course,
    cursor,
    pile: Pile(course.value, cursor, none),
    warnings: Frozen.of(warnings.find(course.value)),
    layout: Frozen.of(Layout(course.outline)),
  }
}

pub fn App.outline(self) -> read Outline { @course.outline }

pub fn App.say(edit self, take notice: Text) { @feedback.notice = notice }

// Opens a box, or keeps what has been typed or selected in it.
pub fn App.set_dialog(edit self, take dialog: Dialog) {
  // These two have actions of their own, which work out what's in them.
  proved require dialog is not :bridges(_) | :plan(_)

  @dialog = dialog
}

pub fn App.close_dialog(edit self) { @dialog = none }

// The outline is shown as a row for each lesson's heading, followed by one for each sentence.
pub fn App.row_count(self) -> Size {
  @row_of(Place { lesson: @outline().lessons.size, position: 0 })
}

pub fn App.row_of(self, cursor: Place) -> Size {
  @outline().lessons[..cursor.lesson].sum(lesson => lesson.sentences.size + 1) + cursor.position
}

pub fn App.cursor_at(self, row: Size) -> Place {
  var position = row
  for at, lesson in @outline().lessons {
    if position <= lesson.sentences.size { return Place { lesson: at, position } }
    position -= lesson.sentences.size + 1
  }

  panic("the row is below the outline")
}

// The place of the sentence that a cursor selects, or none if it's on a heading.
pub fn sentence_under(cursor: Place) -> Place? {
  Place { ..cursor, position: try Size.of(cursor.position - 1) }
}

fn cursor_on(sentence: Place) -> Place { Place { ..sentence, position: sentence.position + 1 } }

fn heading_of(lesson: Size) -> Place { Place { lesson, position: 0 } }

pub fn App.go_to(edit self, cursor: Place) {
  if cursor == @cursor { return }
  @cursor = cursor
  @sort_pile()
}

fn App.sort_pile(edit self) { @pile = Pile(@course.value, @cursor, @search) }

pub fn App.select_in_pile(edit self, row: Size) { @pile.row = row }

pub fn App.search_pile(edit self, typed: Str) {
  @search = pile.search_for(typed, @outline().collection.value)
  @sort_pile()
}

fn App.set_outline(edit self, take outline: Outline, cursor: Place) {
  @layout = Frozen.of(Layout(outline))
  @course = Frozen.of(Course(outline))
  @warnings = Frozen.of(warnings.find(@course.value))
  @warning_row = min(@warning_row, max(@warnings.size - 1, 0))
  @close_dialog()
  @cursor = cursor
  @sort_pile()
}

// Goes by these sentences from now on, unless they lack one that's in a lesson.
pub fn App.replace_collection(edit self, sentences: Frozen<List<Sentence>>) {
  proved require has_distinct_ids(sentences.value)
  spec before = old @course.outline
  claim succeeds == every lesson in before.lessons {
    every index in lesson.sentences { is_known(before.collection[index].id, sentences.value) }
  }

  claim if fails { identical(self, old self) }
  claim if succeeds {
    identical(@outline().collection, sentences) and has_same_ids(@outline(), before)
  }

  // It isn't a change.
  claim identical(@history, old @history)
  claim @is_saved == old @is_saved and @cursor == old @cursor

  filled = @layout.fill_from(sentences)
  if filled.missing.first() is some(place) {
    fail MissingSentence { lesson: place.lesson + 1, id: @layout.id_at(place) }
  }

  selection = @selection()
  @search = @search.map(search => search.repeated_in(sentences.value))
  @set_outline(filled.outline, @cursor)
  @reselect(selection)
  @say("The spreadsheet has {sentences.size.with_noun("sentence", "sentences")} now.")
}

// What's selected in the pile and the warnings. `id` is the unused sentence's.
data Selection { id: Text?, pile_row: Size, warning: Warning? }

fn App.selection(self) -> Selection {
  Selection {
    id: @pile.selected().map(index => @outline().ids[index]),
    pile_row: @pile.row,
    warning: @warnings.get(@warning_row),
  }
}

// Where the sentence or the warning has gone, its row stays selected.
fn App.reselect(edit self, was: Selection) {
  @pile.row = @pile.sentences.find_where(index => @outline().ids[index] == was.id)
    else min(was.pile_row, max(@pile.sentences.size - 1, 0))
  @warning_row = @warnings.find_where(warning => warning == was.warning) else @warning_row
}

// Apart from any reason for a refusal, the two states are the same.
pub spec fn App.is_same_but_for_refusal(self, other: App) -> Bool {
  identical(self, App {
    ..other,
    feedback: Feedback { ..other.feedback, refusal: @feedback.refusal },
  })
}

// Every change to the outline comes through here, so every one can be undone.
fn App.change(edit self, cursor_after: Place, apply: fn(edit Outline)) {
  var outline = copy @outline()
  apply(edit outline)
  if not differs(outline, @outline()) { return @go_to(cursor_after) }
  (before, cursor) = (@layout, @cursor)
  @set_outline(outline, cursor_after)
  @history.record(Change { before, after: @layout, cursor })
  @is_saved = false
}

fn differs(a: Outline, b: Outline) -> Bool { a.lessons != b.lessons or a.limits != b.limits }

pub fn App.mark_saved(edit self) { (@is_saved, @save_problem) = (true, none) }

pub fn App.mark_unsaved(edit self) { @is_saved = false }

fn neighbor(at: Size, direction: Direction, count: Size) -> Size? {
  next = if direction is :up { at - 1 } else { at + 1 }
  if 0 <= next < count { next } else { none }
}

pub fn App.go_to_next_lesson(edit self, direction: Direction) {
  if direction is :up and @cursor.position > 0 { return @go_to(heading_of(@cursor.lesson)) }
  @go_to(heading_of(neighbor(@cursor.lesson, direction, @outline().lessons.size) else return))
}

// Selects a warning, and shows its place in the outline.
pub fn App.select_warning(edit self, row: Size) {
  cursor = @cursor_for(@warnings.get(row) else return)
  @warning_row = row
  @go_to(cursor)
}

fn App.cursor_for(self, warning: Warning) -> Place {
  match warning {
    :steep(place) => cursor_on(place)
    :overdue(overdue) => heading_of(overdue.due)
  }
}

pub fn App.overdue_in(self, lesson: Size) -> List<Tag> {
  warnings.overdue_in(@warnings.value, lesson)
}

pub fn App.offer_bridges(edit self, row: Size) {
  // The claim that an offer is exact would also hold if none were ever made.
  claim if (old @warnings).get(row) is some(warning) {
    @dialog is some(:bridges(offer)) and offer.warning == warning
  }

  @select_warning(row)
  warning = @warnings.get(row) else return
  @dialog =
    :bridges(Offer { warning, suggestion: Frozen.of(bridges.suggest(@course.value, warning)) })
}

pub fn App.offer_bridges_here(edit self) {
  row = @warnings.find_where(warning => @cursor_for(warning) == @cursor)
    else return @say("There's no warning on this row, so it needs no bridge.")
  @offer_bridges(row)
}

pub fn App.select_bridge(edit self, row: Size) {
  if edit @dialog is some(:bridges(offer)) { offer.selected = row }
}

pub fn App.selected_bridge(self) -> Bridge? {
  some(:bridges(offer)) = @dialog else return none
  offer.suggestion.bridges.get(offer.selected)
}

pub fn App.add_bridge(edit self) {
  // The selected sentence goes in, and is within the limit there. Nothing else moves.
  claim if (old self).selected_bridge() is some(bridge) {
    is_with_sentence(
      @outline().lessons,
      (old self).outline().lessons,
      bridge.place,
      bridge.sentence,
    )
      and @outline().limits == (old self).outline().limits
      and not is_steep(@outline(), bridge.place)
  }

  bridge = @selected_bridge() else return

  // allow(slow-guard): one pass over the outline for one key.
  @change(cursor_on(bridge.place), outline => bridge.add_to(edit outline))
  @say("The bridge is in lesson {bridge.place.lesson + 1}. Press u to undo.")
}

// A change can leave the cursor in another lesson than the selected warning.
pub fn App.open_plan_at_warning(edit self) {
  if @warnings.is_empty() { return @say("Nothing is overdue.") }
  @select_warning(@warning_row)
  @open_plan()
}

// The plan is for the cursor's lesson.
pub fn App.open_plan(edit self) {
  // The claim that a plan is right would also hold if none were ever opened.
  claim every index: SentenceIndex {
    if plans.is_usable(old @course.outline, index, old @cursor.lesson, []) {
      @dialog is some(:plan(opened))
        and opened.plan.lesson == old @cursor.lesson
        and opened.ruled_out.is_empty()
    }
  }

  lesson = @cursor.lesson
  overdue = @overdue_in(lesson)
  if overdue.is_empty() { return @say("Nothing is overdue in lesson {lesson + 1}.") }

  plan = plans.make(@course.value, lesson, overdue, [])
  if plan.entries.is_empty() {
    return @say("No sentence would do. {left_out_note(plan.left_out)}")
  }

  @dialog = :plan(ShownPlan { plan: Frozen.of(plan) })
}

// This is blank if none was left out.
pub fn left_out_note(left_out: [SentenceIndex]) -> Text {
  if left_out.is_empty() { return "" }
  "{left_out.size.with_noun("sentence was", "sentences were")} left out for words with no tag."
}

pub fn App.select_in_plan(edit self, row: Size) {
  if edit @dialog is some(:plan(shown)) { shown.selected = row }
}

pub fn App.rule_out(edit self, index: SentenceIndex) {
  claim if old @dialog is some(:plan(was)) {
    @dialog is some(:plan(now))
      and now.plan.lesson == was.plan.lesson
      and now.ruled_out == was.ruled_out + [index]
  }

  some(:plan(shown)) = @dialog else return
  lesson = shown.plan.lesson
  ruled_out = shown.ruled_out + [index]
  plan = plans.make(@course.value, lesson, @overdue_in(lesson), ruled_out)
  selected = min(shown.selected, max(plan.entries.size - 1, 0))
  @dialog = :plan(ShownPlan { plan: Frozen.of(plan), ruled_out, selected })
}

pub fn App.add_plan(edit self) {
  // The sentences go in as they were shown, and nothing else moves.
  spec before = old @course.outline
  claim if old @dialog is some(:plan(shown)) {
    is_with_ending(@outline().lessons, before.lessons, shown.plan.lesson, shown.plan.sentences())
      and plans.is_as_promised(@outline(), before, shown.plan.value)
  }

  some(:plan(shown)) = @dialog else return
  plan = copy shown.plan
  count = plan.entries.size
  if count == 0 { return }
  end = @outline().end_of(plan.lesson)
  @change(Place { ..end, position: end.position + count }, outline => plan.add_to(edit outline))
  @say(
    "Lesson {end.lesson + 1} has {count.with_noun("more sentence", "more sentences")}. Press u to undo."
  )
}
