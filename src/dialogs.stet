// The boxes that open over the screen.
import extra/term_ui as ui
import extra/tui { Run }
import ./app { App, Offer, ShownPlan, left_out_note }
import ./outline { Outline, SentenceIndex }
import ./plans { Plan }
import ./tags
import ./paint
import ./sentence_view

pub fn show(edit app: App) {
  match copy (app.dialog else return) {
    :new_lesson(title) => new_lesson(edit app, title)
    :rename_lesson(title) => rename_lesson(edit app, title)
    :move_to(lesson) => move_to(edit app, lesson)
    :search(typed) => search(edit app, typed)
    :excused(selected) => excused_words(edit app, selected)
    :help => help(edit app)
    :bridges(offer) if offer.suggestion.bridges.is_empty() => no_bridge(edit app, offer)
    :bridges(offer) => choose_bridge(edit app, offer)
    :plan(shown) => choose_plan(edit app, shown)
  }
}

// Draws a dialog that Esc closes. `content` returns true when it's finished, which closes it too.
fn modal(edit app: App, title: Str, keys: Str, content: fn(edit App) -> Bool) {
  ui.dialog(title, title, width: :percent(85), () => {
    is_finished = content(edit app)
    ui.label(keys, style: paint.muted)
    if is_finished or ui.is_pressed(:escape) { app.close_dialog() }
  })
}

fn new_lesson(edit state: App, take title: Text) {
  modal(edit state, "New lesson", "Enter add  Esc cancel", (edit app) => {
    is_entered = ui.text_input("title", edit title, placeholder: "Title")
    app.set_dialog(:new_lesson(title))
    if is_entered { app.add_lesson(title) }
    is_entered
  })
}

fn rename_lesson(edit state: App, take title: Text) {
  modal(edit state, "Rename the lesson", "Enter rename  Esc cancel", (edit app) => {
    is_entered = ui.text_input("title", edit title)
    app.set_dialog(:rename_lesson(title))
    if is_entered { app.rename_lesson(title) }
    is_entered
  })
}

fn move_to(edit state: App, selected: Size) {
  modal(edit state, "Move to the end of", "Enter move  Esc cancel", (edit app) => {
    lessons = app.outline().lessons
    chosen = ui.list("lessons", lessons.size, selected, height: :at_most(12), at => {
      ui.label("{at + 1}. {lessons[at].title}")
    })

    app.set_dialog(:move_to(chosen))
    is_entered = ui.is_pressed(:enter)
    if is_entered { app.move_to_lesson(chosen) }
    is_entered
  })
}

fn choose_bridge(edit state: App, offer: Offer) {
  bridges = offer.suggestion.bridges
  modal(edit state, "Bridges ({bridges.size})", "Enter add  Esc cancel", (edit app) => {
    course = app.course.value
    ui.text(offer.warning.explain(course))
    left_out_line(offer.suggestion.left_out)
    ui.separator()
    selected = ui.list("bridges", bridges.size, offer.selected, height: :at_most(8), at => {
      sentence_view.row(course, bridges[at].sentence, bridges[at].place)
    })

    bridge = bridges[selected]
    ui.separator()
    sentence_view.details_area(() => sentence_view.details(course, bridge.sentence, bridge.place))
    app.select_bridge(selected)
    is_entered = ui.is_pressed(:enter)
    if is_entered { app.add_bridge() }
    is_entered
  })
}

fn no_bridge(edit state: App, offer: Offer) {
  modal(edit state, "No bridge", "Esc close", (edit app) => {
    ui.text(offer.warning.explain(app.course.value))
    left_out_line(offer.suggestion.left_out)
    ui.separator()
    ui.text(
      "No unused sentence helps here within your limit. You could move a sentence, or ask a speaker for a new one."
    )
    ui.is_pressed(:enter)
  })
}

fn left_out_line(left_out: [SentenceIndex]) {
  if not left_out.is_empty() { ui.text(left_out_note(left_out), style: paint.caution) }
}

// The words that stay overdue follow the sentences in one list, so the arrows reach all of them.
fn choose_plan(edit state: App, shown: ShownPlan) {
  plan = shown.plan.value
  count = plan.entries.size
  keys = if count == 0 { "Esc close" } else { "Enter add all  x rule out  Esc cancel" }
  modal(edit state, "Review plan for lesson {plan.lesson + 1}", keys, (edit app) => {
    ui.text(plan_summary(plan))
    left_out_line(plan.left_out)
    ui.separator()
    ui.with_size(height: :fit, (columns, _) => {
      items = plan_items(plan, app.outline(), columns)
      selected = ui.list("plan", items.size, shown.selected, height: :at_most(16), at => {
        ui.styled_text(items[at].runs)
      })

      app.select_in_plan(selected)
      if ui.is_pressed(:char('x')) and items.get(selected)?.sentence is some(index) {
        app.rule_out(index)
      }
    })

    is_entered = ui.is_pressed(:enter)
    if is_entered { app.add_plan() }
    is_entered
  })
}

fn plan_summary(plan: Plan) -> Text {
  adding = if plan.entries.is_empty() {
    "No sentence would do."
  } else {
    "{plan.entries.size.with_noun("sentence", "sentences")} to add."
  }

  staying = if plan.staying.is_empty() {
    "Nothing"
  } else {
    plan.staying.size.with_noun("word", "words")
  }

  "{adding} {staying} will stay overdue."
}

// `sentence` is none for the words that stay overdue.
data Item { sentence: SentenceIndex?, runs: List<Run> }

fn plan_items(plan: Plan, outline: Outline, columns: Size) -> List<Item> {
  var items = plan.entries.flat_map(entry => items_of(entry.sentence, columns, [
    Run { text: outline.collection[entry.sentence].text },
    Run { text: "\n  brings back ", style: paint.muted },
    Run { text: tags.listed(entry.words) },
  ]))

  if not plan.staying.is_empty() {
    items.append(items_of(none, columns, [
      Run { text: "Will stay overdue: ", style: paint.caution },
      Run { text: tags.listed(plan.staying) },
    ]))
  }

  items
}

// A list shows only the top of an item that's taller than it is, so long text becomes several.
fn items_of(sentence: SentenceIndex?, columns: Size, runs: [Run]) -> List<Item> {
  beside_scroll_bar = max(columns - 1, 1)
  tui.wrap(runs, beside_scroll_bar)
    .chunks(8)
    .map(rows => Item { sentence, runs: rows.flat_map(row => row) })
}

fn search(edit state: App, take typed: Text) {
  modal(edit state, "Search the unused pile", "Enter search  Esc cancel", (edit app) => {
    is_entered =
      ui.text_input("search", edit typed, placeholder: "Leave this blank to see them all")
    app.set_dialog(:search(typed))
    if is_entered {
      app.search_pile(typed)
      ui.focus("pile")
    }

    is_entered
  })
}

fn excused_words(edit state: App, selected: Size) {
  count = state.outline().limits.excused.size
  keys = if count == 0 { "Esc close" } else { "Enter take back  Esc close" }
  modal(edit state, "Excused words ({count})", keys, (edit app) => {
    names = app.outline().limits.excused
    if names.is_empty() {
      ui.text("No word is excused. Press e on an overdue warning to excuse one.")
    }

    chosen =
      ui.list("excused", names.size, selected, height: :at_most(12), at => ui.label(names[at]))
    app.set_dialog(:excused(chosen))
    is_entered = ui.is_pressed(:enter)
    if is_entered { app.take_back(chosen) }
    is_entered
  })
}

const key_guide: List<(Text, Text)> = [
  ("↑ ↓", "select a row"),
  ("← →", "go to the lesson before or after"),
  ("a  w  Esc", "go to the unused pile, the warnings, or the outline"),
  ("Enter", "add an unused sentence below ▸, or bridge a warning"),
  ("/", "search the unused pile"),
  ("j  k", "move the selected sentence or lesson down or up"),
  ("m", "move the sentence to another lesson"),
  ("x", "return the sentence to the pile, or remove the lesson"),
  ("n  r", "add a lesson, or rename this one"),
  ("b", "find a bridge for the selected row"),
  ("p", "plan sentences to review a lesson's overdue words"),
  ("e  E", "excuse a warning's word, or list the excused words"),
  ("- +", "change how much may be new in one sentence"),
  ("< >", "change how many lessons a word may rest"),
  ("g", "switch between fixed rests and rests that grow"),
  ("u  U", "undo or redo"),
  ("R", "read the spreadsheet again, to see your corrections"),
  ("s", "write the lesson sheets"),
  ("q", "quit. Your work is saved as you go"),
]

fn help(edit state: App) {
  modal(edit state, "Help", "Esc close", (edit _) => {
    ui.styled_text([
      Run { text: "new word", style: paint.new_word },
      Run { text: "   " },
      Run { text: "‹new pattern›", style: paint.new_pattern },
      Run { text: "   +1 new   " },
      Run { text: "▲3 too steep", style: paint.alert },
      Run { text: "   " },
      Run { text: "? untagged", style: paint.caution },
    ])
    ui.separator()
    for (keys, action) in key_guide {
      ui.row(() => {
        ui.label(keys, style: paint.heading, width: :fixed(11))
        ui.text(action, width: :fill)
      })
    }

    ui.is_pressed(:enter) or ui.is_pressed(:char('?'))
  })
}
