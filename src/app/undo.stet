// Undo and redo, which go by the spreadsheet as it is now.
part of app

// The outline has the layout's lessons and limits, which are the very same if the spreadsheet
// still has the same ids in the same order.
spec fn is_restored(outline: Outline, layout: Layout) -> Bool {
  has_layout(outline, layout)
    and (outline.ids.value != layout.ids.value or outline.lessons == layout.lessons)
}

// `now` has this change, with the same layouts, on top of what it had.
spec fn has_gained(now: [Change], was: [Change], change: Change) -> Bool {
  now.last() is some(last) and identical(now, was + [Change { ..change, cursor: last.cursor }])
}

// The spreadsheet has a row for every sentence on either side of the change.
spec fn has_its_rows(change: Change, sentences: [Sentence]) -> Bool {
  has_rows(change.before.value, sentences) and has_rows(change.after.value, sentences)
}

pub fn App.undo(edit self) {
  claim if (old @history.past).last() is some(change) {
    is_restored(@outline(), change.before.value)
      and identical(@history.past, (old @history.past)[..old @history.past.size - 1])
      and has_gained(@history.undone, old @history.undone, change)
  }

  // It never says that a sentence was deleted while the rows are all there.
  claim if (old @history.past).last() is some(change)
      and has_its_rows(change, @outline().collection.value) {
    @feedback == old @feedback
  }

  step = @history.undo(@cursor, @layout.value) else return @say("There's nothing to undo.")
  @restore(step)
}

pub fn App.redo(edit self) {
  claim if (old @history.undone).last() is some(change) {
    is_restored(@outline(), change.after.value)
      and identical(@history.undone, (old @history.undone)[..old @history.undone.size - 1])
      and has_gained(@history.past, old @history.past, change)
  }

  claim if (old @history.undone).last() is some(change)
      and has_its_rows(change, @outline().collection.value) {
    @feedback == old @feedback
  }

  step = @history.redo(@cursor, @layout.value) else return @say("There's nothing to redo.")
  @restore(step)
}

fn App.restore(edit self, step: Step) {
  sentences = @outline().collection
  filled = step.to.fill_from(sentences)

  // A step can come to nothing, if it was only about a sentence that was left out.
  is_change = differs(filled.outline, @outline())
  if is_change { @is_saved = false }
  if not filled.missing.is_empty()
      or (not is_change and not step.from.fill_from(sentences).missing.is_empty()) {
    @say("That step had a sentence that was deleted from the spreadsheet. It stays out.")
  }

  @set_outline(filled.outline, filled.place_for(step.cursor))
}
