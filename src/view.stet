// What the screen shows, and what each key does.
import extra/term_ui as ui
import extra/tui { Run, Style }
import ./app { App, Feedback, sentence_under }
import ./dialogs
import ./outline { Limits, Place }
import ./paint
import ./sentence_view
import ./tags
import ./warnings { Warning }

// The usual theme underlines the selection of a list without the focus, which would look new.
pub const theme = ui.Theme { inactive_selection: Style {} }

// This runs again after every key or timer, so change the state only inside a handler.
pub fn show(edit app: App) {
  ui.intercept_keys(_ => {
    app.feedback = Feedback {}
    false
  })

  limits_line(edit app)
  ui.row(height: :fill, () => {
    outline_panel(edit app)
    ui.column(width: :percent(42), () => {
      pile_panel(edit app)
      warnings_panel(edit app)
    })
  })

  ui.column(padding: (1, 0), () => sentence_view.details_area(() => details(app)))
  status_line(app)
  refusal(app)
  if ui.is_pressed(:char('a')) { ui.focus("pile") }
  if ui.is_pressed(:escape) { ui.focus("outline") }
  if ui.is_pressed(:char('w')) {
    ui.focus("warnings")
    app.select_warning(app.warning_row)
  }

  if ui.is_pressed(:char('/')) { app.set_dialog(:search("")) }
  if ui.is_pressed(:char('E')) { app.set_dialog(:excused(0)) }
  if ui.is_pressed(:char('?')) { app.set_dialog(:help) }
  if ui.is_pressed(:char('u')) { app.undo() }
  if ui.is_pressed(:char('U')) { app.redo() }
  if ui.is_pressed(:char('q')) { ui.quit() }
  dialogs.show(edit app)
}

// The program's name gives way to the limits on a narrow screen.
fn top_line(limits: Limits, columns: Size) {
  name = Run { text: " One New Word  ", style: paint.heading }
  var runs: List<Run> = [
    Run { text: " New per sentence: {limits.new_per_sentence}" },
    Run { text: " (- +)", style: paint.muted },
    Run { text: "  Lessons a word may rest: {limits.unused_lessons}" },
    Run { text: " (< >)", style: paint.muted },
    Run { text: if limits.rests_grow { "  Rests grow" } else { "  Rests fixed" } },
    Run { text: " (g)", style: paint.muted },
  ]

  if name.text.size + runs.sum(run => run.text.size) <= columns { runs.insert(0, name) }
  ui.styled_text(runs, wraps: false)
}

fn limits_line(edit app: App) {
  ui.with_size(height: :fixed(1), (columns, _) => top_line(app.outline().limits, columns))
  if ui.is_pressed(:char('g')) { app.switch_rests() }
  if ui.is_pressed(:char('-')) { app.adjust_limits(new_per_sentence: -1) }
  if ui.is_pressed(:char('+')) or ui.is_pressed(:char('=')) {
    app.adjust_limits(new_per_sentence: 1)
  }

  if ui.is_pressed(:char('<')) { app.adjust_limits(unused_lessons: -1) }
  if ui.is_pressed(:char('>')) { app.adjust_limits(unused_lessons: 1) }
}

fn outline_panel(edit app: App) {
  ui.panel("Outline", width: :fill, () => {
    row = ui.list("outline", app.row_count(), app.row_of(app.cursor), at => outline_row(app, at))
    app.go_to(app.cursor_at(row))
    outline_keys(edit app)
  })
}

fn outline_keys(edit app: App) {
  if ui.is_pressed(:left) { app.go_to_next_lesson(:up) }
  if ui.is_pressed(:right) { app.go_to_next_lesson(:down) }
  if ui.is_pressed(:char('b')) { app.offer_bridges_here() }
  if ui.is_pressed(:char('p')) { app.open_plan() }
  if ui.is_pressed(:char('e')) {
    app.say("Only an overdue word can be excused. Press w, and select its warning.")
  }

  if ui.is_pressed(:char('x')) { app.remove_selected() }
  if ui.is_pressed(:char('k')) or ui.is_pressed(:up, mods: :shift) { app.shift_selected(:up) }
  if ui.is_pressed(:char('j')) or ui.is_pressed(:down, mods: :shift) { app.shift_selected(:down) }
  if app.cursor.position > 0 and ui.is_pressed(:char('m')) {
    app.set_dialog(:move_to(app.cursor.lesson))
  }

  if ui.is_pressed(:char('n')) { app.set_dialog(:new_lesson("")) }
  if ui.is_pressed(:char('r')) {
    app.set_dialog(:rename_lesson(app.outline().lessons[app.cursor.lesson].title))
  }
}

fn outline_row(app: App, row: Size) {
  cursor = app.cursor_at(row)
  ui.row(() => {
    ui.label(if cursor == app.cursor { "▸" } else { " " })
    if sentence_under(cursor) is some(place) {
      ui.label("  ")
      sentence_view.row(app.course.value, app.outline().index_at(place), place)
    } else {
      heading_row(app, cursor.lesson)
    }
  })
}

fn heading_row(app: App, at: Size) {
  lesson = app.outline().lessons[at]
  var total = 0
  for position, index in lesson.sentences {
    total += app.course.new_count(index, Place { lesson: at, position })
  }

  ui.label("{at + 1}. {lesson.title}", style: paint.heading, width: :fill)
  overdue = app.overdue_in(at).size
  if overdue > 0 { ui.label(" {overdue} overdue ", style: paint.caution) }
  ui.label(" {total} new", style: paint.muted)
}

fn pile_panel(edit app: App) {
  ui.panel("Unused ({app.pile.sentences.size})", () => {
    if app.search is some(search) { ui.label("Only with “{search.text}”", style: paint.heading) }

    row = ui.list("pile", app.pile.sentences.size, app.pile.row, at => {
      sentence_view.row(app.course.value, app.pile.sentences[at], app.cursor)
    })

    app.select_in_pile(row)
    if ui.is_pressed(:enter) { app.add_from_pile() }
  })
}

fn warnings_panel(edit app: App) {
  ui.panel("Warnings ({app.warnings.size})", height: :percent(40), () => {
    row = ui.list(
      "warnings",
      app.warnings.size,
      app.warning_row,
      at => warning_row(app, app.warnings[at]),
    )
    if row != app.warning_row { app.select_warning(row) }
    if ui.is_pressed(:enter) or ui.is_pressed(:char('b')) { app.offer_bridges(app.warning_row) }
    if ui.is_pressed(:char('e')) { app.excuse() }
    if ui.is_pressed(:char('p')) { app.open_plan_at_warning() }
  })
}

fn warning_row(app: App, warning: Warning) {
  (label, style, subject) = match warning {
    :steep(place) => ("steep  ", paint.alert, tags.listed(app.course.new_at(place)))
    :overdue(overdue) => ("overdue", paint.caution, overdue.word.name)
  }

  ui.styled_text(
    [
      Run { text: "{warning.place(app.outline()).lesson + 1}. " },
      Run { text: label, style },
      Run { text: " {subject}" },
    ],
    wraps: false,
  )
}

// Says more about whatever is selected in the panel that has the focus.
fn details(app: App) {
  if ui.has_focus("pile") {
    if app.pile.selected() is some(index) {
      sentence_view.details(app.course.value, index, app.cursor)
    }
  } else if ui.has_focus("warnings") {
    ui.text(
      if app.warnings.get(app.warning_row) is some(warning) {
        warning.explain(app.course.value)
      } else {
        "No step is steep, and no word is overdue."
      }
    )
  } else if sentence_under(app.cursor) is some(place) {
    sentence_view.details(app.course.value, app.outline().index_at(place), place)
  } else if app.overdue_in(app.cursor.lesson) is [_, ..] {
    ui.text("Overdue by the end of this lesson: {tags.listed(app.overdue_in(app.cursor.lesson))}")
  } else if app.outline().lessons[app.cursor.lesson].sentences.is_empty() {
    ui.text("This lesson is empty. Press a to choose its sentences from the unused pile.")
  }
}

fn save_problem_line(app: App) {
  if app.save_problem is some(problem) { ui.label(" Not saved: {problem}", style: paint.alert) }
}

// It covers as much of the bottom of the screen as it needs, so that it can be read whole.
fn refusal(app: App) {
  reason = app.feedback.refusal else return
  ui.overlay(:bottom_left, width: :percent(100), () => {
    save_problem_line(app)
    ui.column(padding: (1, 0), () => {
      ui.text("The spreadsheet can't be used, so nothing has changed.", style: paint.alert)
      ui.text(reason, style: paint.alert)
    })
  })
}

fn status_line(app: App) {
  save_problem_line(app)
  if app.feedback.caution is some(caution) { ui.label(" {caution.message}", style: paint.caution) }

  if app.feedback.notice is some(notice) {
    return ui.label(" {notice}", style: Style { bold: true })
  }

  ui.label(" {key_hints(app)}  s sheets  ? help  q quit", style: paint.muted)
}

fn key_hints(app: App) -> Str {
  if ui.has_focus("pile") { return "Enter add below ▸  / search  Esc back  w warnings" }
  if ui.has_focus("warnings") { return "Enter find a bridge  p plan  e excuse  Esc back" }
  if app.cursor.position == 0 { return "a add  j/k move  n new lesson  r rename  w warnings" }
  "a add  j/k move  m to lesson  x remove  w warnings"
}
