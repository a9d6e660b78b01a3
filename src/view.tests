import ./collection { Sentence }
import ./course { Course }
import ./desk { Desk, desk_with, desk_with_pile }
import ./outline { Outline }
import ./samples {
  Drawn, Few, animal_rows, lessons_of, numbered, outline_from, outline_of, outline_with_animals,
  outline_with_hemi, overlapping_rows,
}
import ./saved
import ./screen { down, end_key, escape, home_key, right, up }
import ./sheets

test "a bridge goes where a longer rest ends" {
  var desk = Desk(outline_of(["a", "a", "", "", ""], unused: "a b"))
  desk.press("<<gw\r\r")
  expect desk.lessons() == ["a", "a", "", "", "a b"] and desk.shows("Warnings (0)")
}

test "the top line has the limits and their keys, and the name if there's room" {
  var plan = outline_of(["a"])
  plan.set_limits(Limits { new_per_sentence: 10, unused_lessons: 10 })
  limits = "New per sentence: 10 (- +) Lessons a word may rest: 10 (< >) Rests fixed (g)"
  expect Desk(plan).screen().flowed().starts_with(limits)
  expect Desk(plan, (100, 24)).screen().flowed().starts_with("One New Word {limits}")
}

test "a steep step is bridged a word at a time" {
  var desk = Desk(outline_of(["he, he kurī nui pai"], unused: "kurī nui, he kurī, he pai"))
  desk.press("w\r")
  expect desk.shows("Bridges (2)")
  desk.press("\r\r{down}\r")
  expect desk.lessons() == ["he, he kurī, he pai, he kurī nui pai"] and desk.shows("Warnings (0)")
  desk.press("\ruu")
  expect desk.lessons() == ["he, he kurī nui pai"]
}

test "b bridges the selected row, or says why it can't" {
  var desk = Desk(outline_of(["wai, he kurī", "he kurī", "he kurī"], unused: "he wai"))
  desk.press("<<b")
  expect desk.shows("There's no warning on this row")
  desk.press("{right}{right}b\r")
  expect desk.lessons() == ["wai, he kurī", "he kurī", "he kurī, he wai"]
  desk.press("w\r")
  expect desk.shows("No unused sentence helps")
}

test "the outline and the limits can't change under an open offer" {
  var desk = Desk(outline_of(["a b c"], unused: "a b"))
  desk.press("+w\r-uxj")
  expect desk.shows("Bridges (1)")
    and desk.shows("New per sentence: 2")
    and desk.lessons() == ["a b c"]
}

test "an offer is withdrawn by any change, so a bridge that no longer fits can't be added" {
  var plan = outline_of(["a b c"], unused: "a b")
  plan.set_limits(outline.Limits { new_per_sentence: 2 })
  var app = App(plan)
  app.offer_bridges(0)
  expect app.selected_bridge() is not none
  app.adjust_limits(new_per_sentence: -1)
  app.add_bridge()
  expect app.offer is none and lessons_of(app.outline()) == ["a b c"]
}

fn Desk.bridges(self) -> List<Text> {
  offer = @app.offer else panic("no offer is open")
  offer.found.bridges.map(bridge => @app.outline().collection[bridge.sentence].text)
}

test "a sentence isn't a bridge if its untagged words put it over the limit" {
  rows = ["He kurī.,he; kurī,", "He tino ātaahua rawa atu.,he,", "Kurī!,kurī,"]
  var desk = Desk(outline_from(rows, [[0]]))
  desk.press("w\r")
  expect desk.bridges() == ["Kurī!"]
  expect desk.shows("1 sentence was left out for words with no tag.")

  desk = Desk(outline_from(rows[..2], [[0]]))
  desk.press("w\r")
  expect desk.shows("No bridge") and desk.shows("1 sentence was left out for words with no tag.")
}

test "each different untagged word counts once, toward the limit and in the order of bridges" {
  var desk = Desk(outline_with_hemi())
  desk.press("w\r")
  expect desk.bridges() == ["Kurī, kurī!", "Kurī, Hemi!", "He kurī."]
  expect desk.shows("1 sentence was left out")
  desk.press("{escape}+\r")
  expect desk.bridges() == ["Kurī, kurī!", "Kurī, Hemi!", "He kurī.", "Hemi, HEMI, he kurī!"]
  expect not desk.shows("left out")
}

test "a tag for the ending -a doesn't let the word a slip into a bridge" {
  rows = ["Kitea!,kite; -a,", "Ka moe a Hemi.,ka; moe; a; Hemi,", "Kitea a Hemi.,kite; -a; Hemi,"]
  var desk = Desk(outline_from(rows, [[0, 1]]))
  desk.press("+w\r")
  expect desk.bridges().is_empty() and desk.shows("1 sentence was left out")
}

test "an ending with a pasted hyphen doesn't let the word a slip into a bridge" {
  hyphen = each("\u{2010}", "\u{2011}", "\u{2013}")
  rows = ["kite-a,kite; -a,", "Mere nui,Mere; nui,", "Kite-a a Mere,kite; -a; Mere,"].map(
    row => row.replace("-", hyphen)
  )
  var desk = Desk(outline_from(rows.map(row => row[..]), [[0, 1]]))
  expect desk.screen().flowed().contains("a a Mere ? ")
  desk.press("{down}{down}b")
  expect desk.bridges().is_empty() and desk.shows("1 sentence was left out")
  expect Desk(outline_from(["Kite{hyphen}a,kite; -a,"], [[]]))
    .screen()
    .flowed()
    .contains("Kite{hyphen}a ▲2")
}

test "a tag with a hyphen inside doesn't let separate words slip into a bridge" {
  rows = [
    "kite-a,kite-a,",
    "Mere pai,Mere; pai,",
    "Kite a Mere,kite-a; Mere,",
    "Kite-a Mere,kite-a; Mere,",
  ]

  var desk = Desk(outline_from(rows, [[0, 1]]))
  desk.press("a")
  expect desk.shows("No tag matches: Kite, a")
  desk.press("{escape}{down}{down}b")
  expect desk.bridges() == ["Kite-a Mere"] and desk.shows("1 sentence was left out")
}

test "a sentence that's no bridge can be added by hand, and then goes by its tags" {
  var desk = Desk(outline_with_hemi())
  desk.press("{right}{right}a{down}{down}\r")
  expect desk.lessons() == ["Kurī!", "", "Hemi, HEMI, he kurī!"]
  expect desk.screen().flowed().contains("Hemi, HEMI, he kurī! ? +1") and desk.shows("Warnings (0)")
}

test "the help and the hints fit a small terminal" {
  var desk = Desk(outline_of(["a"]))
  desk.press(each("", down, "a", "w"))
  expect desk.shows("? help  q quit")
  desk.press("?")
  expect desk.shows("‹new pattern›") and desk.shows("saved as you go")
  expect ["│ p plan", "│ e E excuse", "│ g switch", "│ R read"].all(
    line => desk.screen().flowed().contains(line)
  )
  expect desk.shows("Esc close")
}

test "whatever was done can be undone, and redone" (drawn: Drawn, choices: List<u8>) {
  set_time_limit(120s)
  start = drawn.outline()
  var desk = Desk(start)
  for choice in choices { desk.press_any(choice) }

  var app = copy desk.app
  for _ in choices { app.redo() }
  end = copy app.outline()
  for _ in choices { app.undo() }
  expect app.outline().lessons == start.lessons and app.outline().limits == start.limits
  for _ in choices { app.redo() }
  expect app.outline().lessons == end.lessons and app.outline().limits == end.limits
}

test "a new change drops what was undone" {
  var desk = Desk(outline_of(["a, b"]))
  desk.press("{down}xuUu")
  expect desk.lessons() == ["a, b"]
  desk.press("jU")
  expect desk.lessons() == ["b, a"] and desk.shows("nothing to redo")
}

test "leaving a title as it was is no change" {
  var desk = Desk(outline_of(["a"]))
  desk.press("+ur\rU")
  expect desk.shows("New per sentence: 2")
  desk.press("u")
  expect desk.shows("New per sentence: 1")
  desk.press("u")
  expect desk.shows("There's nothing to undo.")
}

// The stored title may be one that can't be typed, if outline.json was edited by hand.
test "whatever the title, Enter in the rename box leaves it alone" (drawn: Text) {
  title = each(drawn, "", " Kai ", "Kai\nmoana", "Kai\tmoana")
  var plan = outline_of(["a"])
  plan.rename_lesson(0, title)
  var desk = Desk(plan)
  desk.press("+ur\rU")
  expect desk.app.outline().lessons[0].title == title and desk.shows("New per sentence: 2")
}

test "keys that end where they began keep redo, and need no save" {
  var plan = outline_of(["a", "", ""])
  for at in 0..3 { plan.rename_lesson(at, "Untitled") }
  var desk = Desk(plan)
  desk.press("+u")
  desk.app.mark_saved()
  desk.press(each("r \r", "r\x15\r", "rx\x7f\r", "{down}m\r", "{right}j"))
  expect desk.app.is_saved and desk.app.dialog is none
  desk.press("U")
  expect desk.shows("New per sentence: 2")
}

test "no keys or clicks make the screen panic or go stale, at any size" (
  drawn: Drawn,
  choices: List<u8>,
  columns: u8,
  rows: u8,
) {
  set_time_limit(120s)
  var desk = Desk(drawn.outline(), (Int(columns), Int(rows) / 4))
  for choice in choices {
    desk.press_any(choice)
    expect desk.app.outline().can_insert_at(desk.app.cursor)
    expect desk.app.warnings.value == warnings.find(Course(desk.app.outline()))
    key = desk.app.search?.text else ""
    expect desk.app.pile.value.sorted()
      == desk.app.outline().unused().filter(id => desk.app.outline().collection[id].mentions(key))
  }
}

test "a line break in a sentence isn't drawn as a question mark" {
  tagged = ["he", "kurī", "ngeru"].map(name => samples.word(name))
  expect desk_with(Sentence("1", "He kurī\nHe ngeru", tagged)).shows("│He kurī He ngeru ")
}

table Space | written: Str {
  plain     | " "
  tab       | "\t"
  unix      | "\n"
  windows   | "\r\n"
}

test "every list shows a sentence's own words, however they're spaced" (spaces: [Space; 3]) {
  names = ["a", "b", "c", "d"]
  text = "a{spaces[0].written}b{spaces[1].written}c{spaces[2].written}"
  sentences = [
    Sentence("1", text, names.map(name => samples.word(name))),
    Sentence("2", text, [samples.word("a")]),
  ]

  var plan = Outline(Frozen.of(sentences), "T")
  plan.insert(plan.end_of(0), 0)
  plan.set_limits(outline.Limits { new_per_sentence: 3 })
  var desk = Desk(plan, (120, 40))
  expect desk.screen().flowed().contains("a b c ‹d› ▲4")
    and desk.screen().flowed().contains("a b c ? +1")
  desk.press("w\r")
  expect desk.shows("Bridges (1)") and desk.screen().flowed().contains("│ a b c ? +1 │")
}

test "a long sentence and its translation can be read to the end" {
  text = "I te ata nei ka haere mātou ko ōku hoa ki te tātahi ki te kohi pipi mā tō mātou kuia."
  meaning = "This morning my friends and I went down to the beach to gather pipi for our nanny."
  var desk = desk_with(Sentence("1", text, [samples.word("ata")], meaning))
  desk.press("a")
  expect desk.screen()
    .flowed()
    .contains("{text} {meaning} (1) New here: ata No tag matches: I, te,")
  expect desk.screen().flowed().contains("tō, mātou, kuia")
}

type WordCount = Int where 1 <= it <= 25

test "whatever is selected can be read whole on a small terminal" (
  length: WordCount,
  translated: WordCount,
) {
  (text, meaning) = (numbered("kupu", length), numbered("word", translated))
  tagged = text.words().map(name => samples.word(name))
  sentences = List.filled_by(10, id => Sentence("{id}", text, tagged, meaning))
  steep = Sentence("steep", text, tagged + [samples.word("x")])
  left_out = each(0, 2)
  unfinished = List.filled_by(left_out, id => Sentence("u{id}", "{text} y", tagged))
  var plan = Outline(Frozen.of(sentences + [steep] + unfinished), "T")
  plan.insert(plan.end_of(0), 10)
  plan.set_limits(outline.Limits { new_per_sentence: length })
  var desk = Desk(plan)
  details = "{text} {meaning} (0) New here: {tags.listed(tagged)}"
  desk.press("a")
  expect desk.screen().flowed().contains(details)
  desk.press("w")
  expect desk.screen().flowed().contains(desk.app.warnings[0].explain(desk.app.course.value))
  desk.press("\r")
  expect desk.screen().in_dialog().contains(details) and desk.shows("Enter add  Esc cancel")
  expect desk.shows("2 sentences were left out for words with no tag.") == (left_out == 2)
}

fn Desk.planned(self) -> List<Text> {
  proposal = @app.proposal else panic("no plan is open")
  proposal.found.ids().map(id => @app.outline().collection[id].text)
}

const all_animals = "kurī 3, ngeru 3, manu 3, ika 3, kau 3, poaka 3"

test "p shows a review plan, and Enter adds it as one change" {
  var desk = Desk(outline_with_animals(animal_rows))
  desk.press(each("", "++", "/poaka\r{escape}"))
  desk.press(each("{right}{right}p", "wp"))
  expect desk.screen()
    .in_dialog()
    .contains(
      "kurī ngeru brings back kurī, ngeru manu ika brings back manu, ika Will stay overdue: kau, poaka"
    )
  expect desk.shows("2 sentences to add. 2 words will stay overdue.")
    and desk.shows("1 sentence was left out for words with no tag.")
  desk.press("\r")
  expect desk.lessons()[2] == "kurī ngeru, manu ika" and desk.overdue() == "kau 3, poaka 3"
  expect sheets.page(desk.app.course.value).text().count("New words</h2><p>None.") == 2
  desk.press("u")
  expect desk.lessons()[2] == "" and desk.overdue() == all_animals
}

test "x rules a sentence out until the plan is closed, and Esc changes nothing" {
  var desk = Desk(outline_with_animals(animal_rows))
  desk.press("wpx")
  expect desk.planned() == ["manu ika", "kurī"] and desk.shows("stay overdue: ngeru, kau, poaka")
  desk.press("{escape}u")
  expect desk.shows("There's nothing to undo.")
  desk.press("p")
  expect desk.planned() == ["kurī ngeru", "manu ika"]
  desk.press("{down}x")
  expect desk.planned() == ["kurī ngeru"]
}

test "a plan that's ruled out to the last sentence stays open, so x removes nothing" {
  var desk = Desk(outline_with_animals(animal_rows))
  desk.press("{right}{right}pxxxxxx")
  expect desk.shows("No sentence would do. 6 words will stay overdue.")
  desk.press("\ru")
  expect desk.shows("There's nothing to undo.") and desk.overdue() == all_animals
}

test "a plan can use a sentence whose phrases overlap" {
  var desk = Desk(outline_from(overlapping_rows, [[0, 1], [], []]))
  desk.press("<<a")
  expect desk.screen().flowed().contains("│Kei te whare ▲2") and not desk.shows("No tag matches")
  desk.press("{escape}{right}{right}p")
  expect desk.planned() == ["Kei te whare"] and desk.shows("Nothing will stay overdue.")
}

test "a plan leaves excused words alone" {
  var desk = Desk(outline_with_animals(animal_rows))
  desk.press("w{down}{down}eep")
  expect desk.planned() == ["kurī ngeru"] and desk.shows("stay overdue: kau, poaka")
}

test "p says why there's no plan, and keeps redo" {
  var desk = Desk(outline_with_animals([2, 4, 5].map(at => animal_rows[at])))
  desk.press("+u{right}p")
  expect desk.shows("Nothing is overdue in lesson 2.")
  desk.press("{right}p")
  expect desk.shows("No sentence would do. 1 sentence was left out for words with no tag.")
  desk.press("U")
  expect desk.shows("New per sentence: 2")
  desk.press(">wp")
  expect desk.shows("Nothing is overdue.")
}

test "in the warnings, a plan is for the selected warning, wherever the cursor was left" {
  var desk = Desk(outline_of(["a", "b", "", ""], unused: "a, b"))
  desk.press("<<wp\rp")
  expect desk.shows("Review plan for lesson 4") and desk.planned() == ["b"]
  expect desk.shows("1 sentence to add. Nothing will stay overdue.")
}

test "on a sentence or a steep step, a plan is for the end of its lesson" {
  var desk = Desk(outline_of(["a", "", "b c, d"], unused: "a d"))
  desk.press("<<{each("w", "{right}{right}{down}")}p\r")
  expect desk.lessons() == ["a", "", "b c, d, a d"]
}

// Twenty sentences bring back so many words each, and 400 other words stay overdue.
fn desk_with_long_plan(length: Size) -> Desk {
  texts = List.filled_by(20, at => numbered("kupu{at}x", length))
  rows = (texts + [numbered("toe", 400)] + texts).map(text => "{text},{text.replace(" ", ";")},")
    + ["toe0 Hemi,toe0,"]
  var plan = outline_from(rows.map(row => row[..]), [List.filled_by(21, id => Size(id)), [], []])
  plan.set_limits(Limits { unused_lessons: 1 })
  var desk = Desk(plan)
  desk.press("{right}{right}p")
  desk
}

test "a long plan can be read to its end on a small terminal, however long its sentences" {
  set_time_limit(120s)
  length = each(1, 25, 60)
  var desk = desk_with_long_plan(length), seen = Set<Text>()
  for _ in 0..70 {
    for word in desk.screen().in_dialog().replace("┃", " ").words() { seen.add(word) }
    expect desk.shows("1 sentence was left out") and desk.shows("x rule out  Esc cancel")
    desk.press(down)
  }

  // A word is followed by a comma in a list, unless it's the last, and never in its sentence.
  for at in 0..20 {
    text = numbered("kupu{at}x", length)
    expect "{text} {text.replace(" ", ", ")}".words().all(word => seen.has(word))
  }

  expect numbered("toe", 400).replace(" ", ", ").words().all(word => seen.has(word))
}

test "x rules out the sentence that's selected, on any part of it, and nothing below the sentences" {
  var desk = desk_with_long_plan(60)
  all = desk.planned()
  desk.press("{end_key}x")
  expect desk.planned() == all
  desk.press("{home_key}{down}x")
  expect desk.planned() == all[1..]
}

test "a plan shows a sentence's own words, however they're spaced" (space: Space) {
  rows = ["a b,a; b,", "\"a{space.written}b\",a; b,"]
  var desk = Desk(outline_from(rows.map(row => row[..]), [[0], [], []]))
  desk.press("<<{right}{right}p")
  expect desk.screen().in_dialog().contains("─ a b brings back a, b Enter add all")
}

test "a spreadsheet that lacks a sentence of a lesson is refused" {
  var desk = desk_with_pile(["1: ika", "2: kau"])
  desk.press("a\r\r")
  expect desk.correct(["1: ika nui"]) fails app.MissingSentence { lesson: 1, id: "2" }
  expect desk.lessons() == ["ika, kau"]
}

test "the selected unused sentence stays selected, or else its row does" {
  var desk = desk_with_pile(["1: ika", "2: kau", "3: manu"])
  desk.press("a{down}")
  desk.correct(["2: kau nui", "1: ika", "3: manu", "4: wai"])
  expect desk.pile()[desk.app.pile_row] == "kau nui" and desk.shows("New here: kau, nui")
  desk.correct(["1: ika", "3: manu"])
  desk.press("\r")
  expect desk.lessons() == ["manu"]
}

test "the selected warning stays selected, and the outline's row does even if the warning goes" {
  var desk = desk_with_pile(["1: a", "2: b", "3: c", "4: d"])
  desk.press("a\r\r\r\r")
  desk.correct(["1: a w", "2: b x", "3: c y", "4: d z"])
  desk.press("w{down}")
  desk.correct(["1: a", "2: b x", "3: c y", "4: d z"])
  expect desk.shows("“b x” brings 2") and desk.shows("▸  b x")
  desk.correct(["1: a", "2: b", "3: c y", "4: d z"])
  expect desk.shows("“c y” brings 2") and desk.shows("▸  b ")
}

test "undo leaves out a sentence that was deleted, says so, and goes on to earlier steps" {
  var desk = desk_with_pile(["1: ika", "2: kau", "3: manu"])
  desk.press("a\r\r\r{escape}+{up}x")
  desk.correct(["3: manu", "1: ika"])
  desk.app.mark_saved()
  desk.press("u")
  expect desk.shows("deleted from the spreadsheet. It stays out.") and desk.app.is_saved
  expect desk.lessons() == ["ika, manu"] and desk.shows("▸  ika")
  desk.press("u")
  expect desk.shows("New per sentence: 1") and desk.shows("▸  manu") and not desk.app.is_saved
  desk.press("uuu")
  expect desk.lessons() == [""] and desk.pile() == ["manu", "ika"]
  desk.press("UUUUU")
  expect desk.lessons() == ["ika, manu"] and desk.shows("New per sentence: 2")
}

test "a row that's deleted and put back costs nothing that could be redone" {
  var desk = desk_with_pile(["1: ika", "2: kau"])
  desk.press("a\r\ruu")
  desk.correct([])
  expect desk.shows("The spreadsheet has 0 sentences now.")
  desk.correct(["2: kau", "1: ika nui"])
  desk.press("UU")
  expect desk.lessons() == ["ika nui, kau"] and not desk.shows("deleted")
}

// Presses the key, which has to leave this lesson and not say that a sentence was deleted.
fn Desk.steps_to(edit self, key: Str, lesson: Str) {
  @press(key)
  expect @lessons() == [lesson] and not @shows("deleted")
}

test "once its row is back, each step that had a sentence has it again" {
  var desk = desk_with_pile(["3: manu", "1: ika"])
  desk.press("a\r\ruu")
  desk.correct(["1: ika"])
  desk.press("UU")
  expect desk.lessons() == ["ika"]
  desk.correct(["3: manu", "1: ika"])
  expect desk.lessons() == ["ika"] and desk.pile() == ["manu"]
  desk.steps_to("u", "manu")
  desk.steps_to("u", "")
  desk.steps_to("U", "manu")
  desk.app.mark_saved()
  desk.steps_to("U", "manu, ika")
  expect not desk.app.is_saved
}

// Taking manu out of the lesson has been undone, but its row was deleted first.
fn desk_without_manu() -> Desk {
  var desk = desk_with_pile(["3: manu", "1: ika", "2: kau"])
  desk.press("a\r\r{escape}{up}x")
  desk.correct(["1: ika", "2: kau"])
  desk.press("u")
  expect desk.lessons() == ["ika"] and desk.shows("It stays out.")
  desk
}

test "a step that comes to nothing doesn't call a sentence deleted once its row is back" {
  var desk = desk_without_manu()
  desk.correct(["3: manu", "1: ika", "2: kau"])
  desk.steps_to("U", "ika")
  desk.steps_to("u", "manu, ika")
  expect desk.shows("▸1. L1")
}

test "undoing a change that was made without a sentence gives back just what we had" {
  var desk = desk_without_manu()
  desk.press("{down}a\r")
  expect desk.lessons() == ["ika, kau"]
  desk.correct(["3: manu", "1: ika", "2: kau"])
  desk.steps_to("u", "ika")

  // The steps from before that change had manu.
  desk.steps_to("u", "manu")
  desk.steps_to("U", "manu, ika")
  desk.steps_to("U", "ika, kau")
}

type Move = add | remove | shift | select(app.Direction) | undo | redo | switch_row(Row)
type Row = Int where 0 <= it <= 2
type Moves = List<Move> where it.size <= 40

fn Desk.first_lesson(self) -> List<Text> {
  @app.outline().lessons[0].sentences.map(id => @app.outline().collection[id].text)
}

// The model is the lesson before and after each change. Rows come and go as often as keys do.
test "undo and redo leave out, and say so, just the sentences whose rows are missing now" (
  moves: Moves,
) {
  set_time_limit(120s)
  var rows: List<Text> = ["a", "b", "c"]
  var desk = desk_with_pile(["a: a", "b: b", "c: c"])
  var past = List<(List<Text>, List<Text>)>(), undone = List<(List<Text>, List<Text>)>()
  (back_three, on_three) = (List.filled(3, Move.undo), List.filled(3, Move.redo))

  // It starts with a row that only undo or redo holds, and ends by putting that row back.
  start = List.filled(3, Move.add) + each(back_three, [:remove]) + [:switch_row(2)]
  for move in start + moves + [:switch_row(2)] + back_three + on_three + on_three + back_three {
    (shown, cursor) = (desk.first_lesson(), desk.app.cursor)
    match move {
      :undo | :redo => {
        edit from = if move is :undo { past } else { undone }
        (before, after) = from.pop() else continue
        (source, reached) = if move is :undo { (after, before) } else { (before, after) }
        if move is :undo { undone.push((before, after)) } else { past.push((before, after)) }
        desk.press(if move is :undo { "u" } else { "U" })
        kept = reached.filter(name => rows.has(name))
        expect desk.first_lesson() == kept

        // A press that changes nothing is explained too, if a deleted sentence is why.
        is_idle = kept == shown and not source.all(name => rows.has(name))
        expect desk.shows("deleted") == (kept != reached or is_idle)

        // Going straight back selects the same row, if it gives the same lesson.
        var back = copy desk.app
        if move is :undo { back.redo() } else { back.undo() }
        expect lessons_of(back.outline()) != [shown.join(", ")] or back.cursor == cursor
        continue
      }
      :switch_row(row) => {
        name = ["a", "b", "c"][row]
        if shown.has(name) { continue }
        if rows.find(name) is some(at) { rows.remove(at) } else { rows.push(name) }
        written = rows.map(kept => "{kept}: {kept}")
        desk.correct(written.map(text => text[..]))
        expect desk.first_lesson() == shown
      }
      :add => desk.press("a\r{escape}")
      :remove => desk.press("x")
      :shift => desk.press("j")
      :select(direction) => desk.press(if direction is :up { up } else { down })
    }

    if desk.first_lesson() != shown { (past, undone) = (past + [(shown, desk.first_lesson())], []) }
  }
}

// Each edit takes the first spreadsheet, starts it at another row, deletes one and retags one.
data Edit { first: Few, deleted: Few?, retagged: Few }

fn Edit.applied_to(self, sentences: [Sentence]) -> Frozen<List<Sentence>> {
  var edited = sentences.map(was => if was.id == "s{@retagged}" {
    Sentence(was.id, "wai kēkē", [samples.word("wai"), samples.word("kēkē")])
  } else {
    was
  })

  if @deleted is some(number) { edited.retain(kept => kept.id != "s{number}") }
  first = min(@first, edited.size)
  Frozen.of(edited[first..] + edited[..first])
}

type Step = key(u8) | undo | redo | correct(Edit)
type Steps = List<Step> where it.size <= 30

// The model is the outline as it would be saved before and after each change, and a fresh start.
test "through any keys and corrections, it shows what a fresh start would" (
  drawn: Drawn,
  steps: Steps,
) {
  set_time_limit(120s)
  start = drawn.outline()
  var desk = Desk(start), accepted = start.collection
  var past = List<(Text, Text)>(), undone = List<(Text, Text)>(), now = saved.encode(start)
  for step in steps {
    desk.app.close_dialog()
    match step {
      :key(choice) => {
        desk.press(arranging_keys[choice % arranging_keys.size])
        after = saved.encode(desk.app.outline())
        if after != now { (past, undone, now) = (past + [(now, after)], [], after) }
      }
      :undo => {
        desk.press("u")
        if past.pop() is some(change) { (undone, now) = (undone + [change], change.0) }
      }
      :redo => {
        desk.press("U")
        if undone.pop() is some(change) { (past, now) = (past + [change], change.1) }
      }
      :correct(change) => {
        edited = change.applied_to(start.collection.value)
        before = copy desk.app
        if saved.decode(now, edited, drops_missing: true).1 > 0 {
          expect desk.app.replace_collection(edited) fails app.MissingSentence { .. }
          expect desk.app == before
        } else {
          desk.app.replace_collection(edited)
          accepted = edited
        }

        desk.press("")
        expect desk.app.cursor == before.cursor and desk.app.is_saved == before.is_saved
      }
    }

    fresh = App(saved.decode(now, accepted, drops_missing: true).0)
    now = saved.encode(fresh.outline())
    expect desk.app.course == fresh.course and desk.app.warnings == fresh.warnings
    expect fresh.outline().can_insert_at(desk.app.cursor)
    key = desk.app.search?.text else ""
    expect desk.app.pile.value.sorted()
      == fresh.outline().unused().filter(id => accepted[id].mentions(key))
  }
}

// Each makes one change at most.
const arranging_keys: List<Text> = [
  "a\r",
  "{escape}{down}",
  "{escape}{down}x",
  "{escape}x",
  "{escape}j",
  "{escape}nT\r",
  "g",
  "we",
  "wb\r{escape}",
  "wp\r{escape}",
  "/wai\r",
]

// A reason quotes at most 1,000 bytes of an id or a path.
test "the longest refusal can be read whole on a small terminal, beside any other message" {
  text = numbered("kupu", each(1, 60))
  var desk = desk_with(Sentence("1", text, [], text))
  desk.press("a")
  reason =
    "sentences.csv: line 20000 has the id {numbered("ingoa", 130)}, which an earlier sentence has"
  desk.app.refusal = reason
  desk.app.save_problem = each(none, some("the disk is full"))
  desk.press("")
  expect desk.screen().flowed().ends_with(reason)
  expect desk.shows("Not saved") == (desk.app.save_problem is not none)
  desk.press(down)
  expect desk.shows("q quit") and not desk.shows("ingoa")
}
