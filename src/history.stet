// The changes that can be undone and redone.
import ./layout { Layout }
import ./outline { Place }

// A layout has no sentences of its own, so going back to it can't take a correction back. Undo and
// redo never alter one, so a sentence that they leave out has its place again once its row is back.
// `cursor` is a place in `before` while the change can be undone, and in `after` once it has been.
pub data Change { before: Frozen<Layout>, after: Frozen<Layout>, cursor: Place }

// The way from one side of a change to the other. `cursor` is a place in `to`.
pub data Step { from: Frozen<Layout>, to: Frozen<Layout>, cursor: Place }

pub type History { pub readonly past: List<Change> = [], pub readonly undone: List<Change> = [] }

pub fn History.new() -> History { History {} }

pub fn History.record(edit self, take change: Change) {
  @past.push(change)
  @undone.clear()
}

// `cursor` is the selected place in `shown`, which is kept for the way back.
pub fn History.undo(edit self, cursor: Place, shown: Layout) -> Step? {
  change = try @past.pop()
  @undone.push(Change { ..change, cursor: change.after.place_of(cursor, shown) })
  Step { from: change.after, to: change.before, cursor: change.cursor }
}

pub fn History.redo(edit self, cursor: Place, shown: Layout) -> Step? {
  change = try @undone.pop()
  @past.push(Change { ..change, cursor: change.before.place_of(cursor, shown) })
  Step { from: change.before, to: change.after, cursor: change.cursor }
}
