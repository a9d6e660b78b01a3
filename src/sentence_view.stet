// One sentence on the screen, wherever it's shown.
import extra/term_ui as ui
import extra/tui { Run, Style }
import ./course { Course }
import ./outline { Place, SentenceIndex }
import ./paint
import ./tags
import ./wording

// The sentence as a learner would meet it at this place, and how much of it is new.
pub fn row(course: Course, index: SentenceIndex, place: Place) {
  sentence = course.outline.collection[index]
  fresh = course.new_tags(index, place)
  ui.row(width: :fill, () => {
    ui.styled_text(on_one_line(paint.sentence(sentence, fresh)), wraps: false, width: :fill)
    if not wording.untagged(sentence).is_empty() { ui.label(" ?", style: paint.caution) }
    if not course.is_within_limit(index, place) {
      ui.label(" ▲{fresh.size}", style: paint.alert)
    } else if not fresh.is_empty() {
      ui.label(" +{fresh.size}", style: paint.muted)
    }
  })
}

// A row would draw a line break as "?".
fn on_one_line(runs: [Run]) -> List<Run> {
  runs.map(run => Run { ..run, text: run.text.replace("\r\n", " ").replace("\n", " ") })
}

// The room for details. It has four rows, so that the screen stays still from one short sentence to
// the next, and more for a long one.
pub fn details_area(content: fn()) {
  ui.row(height: :at_most(12), () => {
    ui.column(width: :fixed(0), height: :fixed(4), () => {})
    ui.column(width: :fill, content)
  })
}

pub fn details(course: Course, index: SentenceIndex, place: Place) {
  sentence = course.outline.collection[index]
  fresh = course.new_tags(index, place)
  ui.styled_text(paint.sentence(sentence, fresh))
  source = if sentence.speaker.is_empty() {
    sentence.id
  } else {
    "{sentence.speaker}, {sentence.id}"
  }

  ui.styled_text([
    Run { text: sentence.translation, style: Style { italic: true } },
    Run { text: " ({source})", style: paint.muted },
  ])
  ui.text(if fresh.is_empty() { "Nothing new here." } else { "New here: {tags.listed(fresh)}" })

  untagged = wording.untagged(sentence)
  if not untagged.is_empty() {
    ui.text("No tag matches: {untagged.join(", ")}", style: paint.caution)
  }
}
