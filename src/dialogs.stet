// The boxes that open over the screen.
import extra/term_ui as ui
import ./app { App, Offer }
import ./paint
import ./sentence_view

pub fn show(edit app: App) {
  match copy (app.dialog else return) {
    :new_lesson(title) => new_lesson(edit app, title)
    :rename_lesson(title) => rename_lesson(edit app, title)
    :move_to(lesson) => move_to(edit app, lesson)
    :offer(offer) => if offer.bridges.is_empty() {
      no_bridge(edit app, offer)
    } else {
      choose_bridge(edit app, offer)
    }
  }
}

// Draws a dialog that Esc closes. `content` returns true when it's finished, which closes it too.
fn modal(edit app: App, title: Str, keys: Str, content: fn(edit App) -> Bool) {
  ui.dialog(title, title, width: :percent(85), () => {
    is_finished = content(edit app)
    ui.label(keys, style: paint.muted)
    if is_finished or ui.is_pressed(:escape) { app.dialog = none }
  })
}

fn new_lesson(edit state: App, take title: Text) {
  modal(edit state, "New lesson", "Enter add  Esc cancel", (edit app) => {
    is_entered = ui.text_input("title", edit title, placeholder: "Title")
    app.dialog = :new_lesson(title)
    if is_entered { app.add_lesson(title) }
    is_entered
  })
}

fn rename_lesson(edit state: App, take title: Text) {
  modal(edit state, "Rename the lesson", "Enter rename  Esc cancel", (edit app) => {
    is_entered = ui.text_input("title", edit title)
    app.dialog = :rename_lesson(title)
    if is_entered { app.rename_lesson(title) }
    is_entered
  })
}

fn move_to(edit state: App, selected: Size) {
  modal(edit state, "Move to the end of", "Enter move  Esc cancel", (edit app) => {
    lessons = app.outline().lessons
    chosen = ui.list("lessons", lessons.size, selected, height: :at_most(12), at => {
      ui.label("{at + 1}. {lessons[at].title}")
    })

    app.dialog = :move_to(chosen)
    is_entered = ui.is_pressed(:enter)
    if is_entered { app.move_to_lesson(chosen) }
    is_entered
  })
}

fn choose_bridge(edit state: App, offer: Offer) {
  modal(edit state, "Bridges ({offer.bridges.size})", "Enter add  Esc cancel", (edit app) => {
    course = app.course.value
    ui.text(offer.warning.explain(course))
    ui.separator()
    selected = ui.list("bridges", offer.bridges.size, offer.selected, height: :at_most(8), at => {
      sentence_view.row(course, offer.bridges[at].sentence, offer.bridges[at].place)
    })

    bridge = offer.bridges[selected]
    ui.separator()
    ui.column(height: :fixed(4), () => sentence_view.details(course, bridge.sentence, bridge.place))
    app.dialog = :offer(Offer { ..offer, selected })
    is_entered = ui.is_pressed(:enter)
    if is_entered { app.add_bridge(bridge) }
    is_entered
  })
}

fn no_bridge(edit state: App, offer: Offer) {
  modal(edit state, "No bridge", "Esc close", (edit app) => {
    ui.text(offer.warning.explain(app.course.value))
    ui.separator()
    ui.text(
      "No unused sentence helps here within your limit. You could move a sentence, or ask a speaker for a new one."
    )
    ui.is_pressed(:enter)
  })
}
