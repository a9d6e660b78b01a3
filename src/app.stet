// The state of the interface, the rules that every action keeps, and the one way to change the
// outline. The actions are in the parts, by subject. Nothing here draws or uses a file.
part app/selecting, app/arranging, app/limits, app/bridges, app/plans, app/undo, app/rereading

import unicode
import ./bridges { Bridge, Suggestion }
import ./collection { Caution, Sentence, has_distinct_ids }
import ./course { Course }
import ./history { Change, History, Step }
import ./layout { Layout, has_layout, has_rows, has_same_ids }
import ./outline {
  Limit, Limits, Outline, Place, SentenceIndex, is_known, is_with_ending, is_with_sentence,
  times_used, untitled,
}
import ./pile { Pile, Search }
import ./plans { Plan }
import ./tags { Tag }
import ./warnings { Warning, is_steep }

pub type Direction = up | down

// The box that's open over the screen, with whatever has been typed or selected in it.
pub type Dialog =
  | new_lesson(title: Text)
  | rename_lesson(title: Text)
  | move_to(lesson: Size)
  | search(typed: Text)
  | excused(selected: Size)
  | help
  | bridges(Offer)
  | plan(ShownPlan)

// What the screen says about the last key, or about the start, until the next key.
pub data Feedback {
  notice: Text? = none,
  caution: Caution? = none,
  // Why the spreadsheet that was just read can't be used.
  refusal: Text? = none,
}

// The state is copied for each key, so whatever is large is frozen.
pub type App {
  pub readonly course: Frozen<Course>,
  // The place just below the selected row of the outline, which is where a sentence would be added.
  // So position 0 selects a lesson's heading.
  pub readonly cursor: Place,
  pub readonly search: Search? = none,
  // It's narrowed to the search, and sorted for the cursor's place.
  pub readonly pile: Pile,
  pub readonly warnings: Frozen<List<Warning>>,
  pub readonly warning_row: Size = 0,
  pub readonly dialog: Dialog? = none,
  pub feedback: Feedback = Feedback {},
  pub readonly is_saved: Bool = true,
  // Why the last save failed, until one succeeds.
  pub save_problem: Text? = none,
  // The outline's layout, which is kept so that one change's `after` is the next one's `before`.
  layout: Frozen<Layout>,
  history: History = History(),
}
  claim identical(@layout.value, Layout(@course.outline))

  // The warnings, the bridges on offer and a plan are never left over from an earlier outline or
  // limit.
  claim warnings.are_exact(@warnings.value, @course.outline)
  claim if @dialog is some(:bridges(offer)) {
    @warnings.has(offer.warning)
      and bridges.are_exact(offer.suggestion.bridges, @course.outline, offer.warning)
      and bridges.are_left_out(offer.suggestion.left_out, @course.outline, offer.warning)
  }

  claim if @dialog is some(:plan(shown)) {
    plans.is_right(shown.plan.value, @course.outline, shown.ruled_out)
  }

  // The rules below leave out the private steps `change`, `change_limits`, `restore` and
  // `set_outline` where they have to, but cover every action that calls them. Where they leave out
  // `replace_collection`, which renumbers the sentences, it has a claim of its own.

  // Only reading the spreadsheet again changes the collection, and never undo or redo.
  claim every method except [replace_collection, set_outline, change] {
    identical(@course.outline.collection, old @course.outline.collection)
  }

  // A sentence leaves the lessons only when a teacher asks for that.
  claim every method except [
    remove_selected,
    remove_lesson,
    replace_collection,
    undo,
    redo,
    restore,
    set_outline,
    change,
  ] {
    every index: SentenceIndex {
      times_used(@course.outline.lessons, index) >= times_used(old @course.outline.lessons, index)
    }
  }

  // The limits change only when a teacher asks for that.
  claim every method except [
    adjust_limits,
    switch_rests,
    excuse,
    take_back,
    change_limits,
    undo,
    redo,
    restore,
    set_outline,
    change,
  ] { @course.outline.limits == old @course.outline.limits }

  // What was undone can be redone until the next change, and never over the top of that change.
  claim every method except [undo, redo, restore, set_outline, change] {
    if @history.past.size == old @history.past.size {
      identical(@history.undone, old @history.undone)
    } else {
      @history.undone.is_empty()
    }
  }

  // What leaves the lessons and the limits as they were is no change: it takes no step to undo,
  // keeps what can be redone, and needs no save.
  claim every method except [undo, redo, mark_saved, mark_unsaved, restore, set_outline, change] {
    if @course.outline.lessons == old @course.outline.lessons
        and @course.outline.limits == old @course.outline.limits {
      identical(@history, old @history) and @is_saved == old @is_saved
    }
  }

  // Any change can be undone.
  claim every method except [undo, redo, replace_collection, restore, set_outline, change] {
    (identical(@course.outline, old @course.outline)
        and identical(@history.past, old @history.past))
      or identical(
        @history.past,
        old @history.past + [Change { before: old @layout, after: @layout, cursor: old @cursor }],
      )
  }

  // No change goes unnoticed by the next save.
  claim every method except [mark_saved, replace_collection, set_outline, change] {
    if @is_saved {
      old @is_saved and identical(@course.outline, old @course.outline)
    }
  }

pub fn App.new(take outline: Outline) -> App {
  claim identical(result.outline(), outline)

  course = Frozen.of(Course(outline))
  cursor = heading_of(0)
  App {
    course,
    cursor,
    pile: Pile(course.value, cursor, none),
    warnings: Frozen.of(warnings.find(course.value)),
    layout: Frozen.of(Layout(course.outline)),
  }
}

pub fn App.outline(self) -> read Outline { @course.outline }

pub fn App.say(edit self, take notice: Text) { @feedback.notice = notice }

// Opens a box, or keeps what has been typed or selected in it.
pub fn App.set_dialog(edit self, take dialog: Dialog) {
  // These two have actions of their own, which work out what's in them.
  proved require dialog is not :bridges(_) | :plan(_)

  @dialog = dialog
}

pub fn App.close_dialog(edit self) { @dialog = none }

fn App.set_outline(edit self, take outline: Outline, cursor: Place) {
  @layout = Frozen.of(Layout(outline))
  @course = Frozen.of(Course(outline))
  @warnings = Frozen.of(warnings.find(@course.value))
  @warning_row = min(@warning_row, max(@warnings.size - 1, 0))
  @dialog = none
  @cursor = cursor
  @sort_pile()
}

// Every change to the outline comes through here, so every one can be undone.
fn App.change(edit self, cursor_after: Place, apply: fn(edit Outline)) {
  var outline = copy @outline()
  apply(edit outline)
  if not differs(outline, @outline()) { return @go_to(cursor_after) }
  (before, cursor) = (@layout, @cursor)
  @set_outline(outline, cursor_after)
  @history.record(Change { before, after: @layout, cursor })
  @is_saved = false
}

fn differs(a: Outline, b: Outline) -> Bool { a.lessons != b.lessons or a.limits != b.limits }

pub fn App.mark_saved(edit self) { (@is_saved, @save_problem) = (true, none) }

pub fn App.mark_unsaved(edit self) { @is_saved = false }

pub fn App.overdue_in(self, lesson: Size) -> List<Tag> {
  warnings.overdue_in(@warnings.value, lesson)
}
