import random
import ./desk { Desk }
import ./outline { Limits, Outline }
import ./samples {
  Drawn, Few, Space, animal_rows, names, numbered, outline_from, outline_of, outline_with_animals,
  overlapping_rows, place,
}
import ./screen { down, end_key, escape, home_key, right }
import ./sheets
import ./warnings

fn overdue_in(outline: Outline, lesson: Size) -> List<Tag> {
  warnings.overdue_in(warnings.find(Course(outline)), lesson)
}

// The plan for lesson 3, and after a slash the words that will stay overdue.
fn planned(outline: Outline) -> Text {
  plan = make(Course(outline), 2, overdue_in(outline, 2), [])
  texts = plan.entries.map(entry => outline.collection[entry.sentence].text)
  "{texts.join(", ")} / {names(plan.staying)}"
}

test "a plan has no new word, new pattern or untagged word, whatever the limit" {
  var outline = outline_with_animals(animal_rows)
  outline.set_limits(Limits { ..outline.limits, new_per_sentence: each(1, 3) })
  expect planned(outline) == "kurī ngeru, manu ika / kau poaka"
  expect make(Course(outline), 2, overdue_in(outline, 2), []).left_out == [10]
}

test "a word that the lesson itself teaches is known, and one that a later lesson does isn't" {
  var outline = outline_with_animals(animal_rows + ["nui,nui,"])
  outline.insert(place(2, 0), 12)
  expect planned(outline) == "kurī ngeru, manu ika nui / kau poaka"
  outline.add_lesson(3, "L4")
  outline.move_sentence(place(2, 0), place(3, 0))
  expect planned(outline) == "kurī ngeru, manu ika / kau poaka"
}

test "a sentence is dropped if the later ones bring back all its words" {
  texts = ["kurī ngeru manu ika", "kurī ngeru kau", "manu ika poaka"]
  outline = outline_with_animals(texts.map(text => "{text},{text.replace(" ", ";")},"))
  expect planned(outline) == "kurī ngeru kau, manu ika poaka / "
}

// The sentence in which a learner first meets each word and pattern, going by the text.
fn first_meetings(outline: Outline) -> Map<Text, SentenceIndex> {
  var firsts = Map<Text, SentenceIndex>()
  for index in outline.lessons.flat_map(lesson => lesson.sentences) {
    for name in outline.collection[index].text.words() {
      if not firsts.has(name) { firsts[name] = index }
    }
  }

  firsts
}

test "a plan teaches nothing, and leaves overdue just the words that it said" (drawn: Drawn) {
  // Single words and empty lessons are added, so that there's often something to plan.
  singles = List.filled_by(5, pick => List.filled(1, Few(pick)))
  spaced = drawn.lessons.flat_map(lesson => [lesson, [], []])
  outline =
    each(drawn, Drawn { ..drawn, lessons: spaced, unused: drawn.unused + singles }).outline()
  course = Course(outline)
  all_warnings = warnings.find(course)
  for lesson in 0..outline.lessons.size {
    plan = make(course, lesson, warnings.overdue_in(all_warnings, lesson), [])
    if plan.entries.is_empty() { continue }
    var reviewed = copy outline
    plan.add_to(edit reviewed)
    expect first_meetings(reviewed) == first_meetings(outline)
    expect overdue_in(reviewed, lesson) == plan.staying
  }
}

// A sentence. The pick 7 is a pattern, and the others are words.
data Said { picks: List<Few>, has_untagged: Bool, is_ruled_out: Bool }

fn Said.row(self) -> Text {
  words = @picks.filter(pick => pick < 7).map(pick => "w{pick}")
  text = "{words.join(" ")} {if @has_untagged { "Hemi" } else { "." }}"
  "{text},{words.join(";")},{if @picks.has(7) { "w7" } else { "" }}"
}

// Lesson 1 has `first`, lesson 3 has `last`, and lesson 4 has every word.
test "a plan is that of a teacher who follows the rule by hand" (
  first: List<Few>,
  last: List<Few>,
  unused: List<Said>,
) {
  all: List<Few> = [0, 1, 2, 3, 4, 5, 6, 7]
  (taught, revised) = each((first, last), (all, last), (all, List<Few>()))
  used =
    [taught, revised, all].map(picks => Said { picks, has_untagged: false, is_ruled_out: false })
  sentences = used + unused
  rows = sentences.map(said => said.row())
  var outline = outline_from(rows.map(row => row[..]), [[0], [], [1], [2]])
  outline.set_limits(Limits { unused_lessons: 1 })

  due = all.filter(pick => pick < 7 and taught.has(pick) and not revised.has(pick))
  indexes = List.filled_by(unused.size, at => Size(at + 3))
  helpful = indexes.filter(index => {
    sentences[index].picks.any(pick => due.has(pick))
      and sentences[index].picks.all(pick => taught.has(pick) or revised.has(pick))
  })

  usable =
    helpful.filter(index => not sentences[index].has_untagged and not sentences[index].is_ruled_out)
  var chosen = List<SentenceIndex>(), missing = copy due
  loop {
    var best: SentenceIndex? = none, most = 0
    for index in usable {
      count = missing.count(pick => sentences[index].picks.has(pick))
      if count > most { (best, most) = (index, count) }
    }

    index = best else break
    chosen.push(index)
    missing.retain(pick => not sentences[index].picks.has(pick))
  }

  for index in copy chosen {
    others = chosen.filter(other => other != index)
    brought = due.filter(pick => sentences[index].picks.has(pick))
    if brought.all(pick => others.any(other => sentences[other].picks.has(pick))) {
      chosen = others
    }
  }

  ruled_out = indexes.filter(index => sentences[index].is_ruled_out)
  plan = make(Course(outline), 2, overdue_in(outline, 2), ruled_out)
  expect plan.entries.map(entry => entry.sentence) == chosen
  expect plan.left_out == helpful.filter(index => sentences[index].has_untagged)
  expect plan.staying.map(word => word.name).sorted() == missing.map(pick => "w{pick}")
  for entry in plan.entries {
    expect entry.words.map(word => word.name).sorted()
      == due.filter(pick => sentences[entry.sentence].picks.has(pick)).map(pick => "w{pick}")
  }
}

// Courses with so few words seldom need a sentence dropped, so this draws wider ones.
test "taking and dropping follow the rule, however the sentences overlap" (seed: u64) {
  var rng = random.new(seed), usable = List<Entry>()
  for sentence in 0..30 {
    var words = List<Tag>()
    for _ in 0..=rng.below(7) { words.push_unique(samples.word("w{rng.below(25)}")) }
    usable.push(Entry { sentence, words })
  }

  var chosen = List<Entry>()
  loop {
    adds = usable.map(entry => entry.words.count(word => not is_in(chosen, word)))
    most = adds.max() else 0
    if most == 0 { break }
    chosen.push(usable[adds.find(most) else panic("it's in the list")])
  }

  expect most_useful_first(usable) == chosen
  for entry in copy chosen {
    others = chosen.filter(other => other != entry)
    if entry.words.all(word => is_in(others, word)) { chosen = others }
  }

  expect without_spares(most_useful_first(usable)) == chosen
}

fn is_in(entries: [Entry], word: Tag) -> Bool { entries.any(entry => entry.words.has(word)) }

fn Desk.planned(self) -> List<Text> {
  some(:plan(shown)) = @app.dialog else panic("no plan is open")
  shown.plan.sentences().map(index => @app.outline().collection[index].text)
}

const all_animals = "kurī 3, ngeru 3, manu 3, ika 3, kau 3, poaka 3"

test "p shows a review plan, and Enter adds it as one change" {
  var desk = Desk(outline_with_animals(animal_rows))
  desk.press(each("", "++", "/poaka\r{escape}"))
  desk.press(each("{right}{right}p", "wp"))
  expect desk.screen()
    .in_dialog()
    .contains(
      "kurī ngeru brings back kurī, ngeru manu ika brings back manu, ika Will stay overdue: kau, poaka"
    )
  expect desk.shows("2 sentences to add. 2 words will stay overdue.")
    and desk.shows("1 sentence was left out for words with no tag.")
  desk.press("\r")
  expect desk.lessons()[2] == "kurī ngeru, manu ika" and desk.overdue() == "kau 3, poaka 3"
  expect sheets.page(desk.app.course.value).text().count("New words</h2><p>None.") == 2
  desk.press("u")
  expect desk.lessons()[2] == "" and desk.overdue() == all_animals
}

test "x rules a sentence out until the plan is closed, and Esc changes nothing" {
  var desk = Desk(outline_with_animals(animal_rows))
  desk.press("wpx")
  expect desk.planned() == ["manu ika", "kurī"] and desk.shows("stay overdue: ngeru, kau, poaka")
  desk.press("{escape}u")
  expect desk.shows("There's nothing to undo.")
  desk.press("p")
  expect desk.planned() == ["kurī ngeru", "manu ika"]
  desk.press("{down}x")
  expect desk.planned() == ["kurī ngeru"]
}

test "a plan that's ruled out to the last sentence stays open, so x removes nothing" {
  var desk = Desk(outline_with_animals(animal_rows))
  desk.press("{right}{right}pxxxxxx")
  expect desk.shows("No sentence would do. 6 words will stay overdue.")
  desk.press("\ru")
  expect desk.shows("There's nothing to undo.") and desk.overdue() == all_animals
}

test "a plan can use a sentence whose phrases overlap" {
  var desk = Desk(outline_from(overlapping_rows, [[0, 1], [], []]))
  desk.press("<<a")
  expect desk.screen().says(["│Kei te whare ▲2"]) and not desk.shows("No tag matches")
  desk.press("{escape}{right}{right}p")
  expect desk.planned() == ["Kei te whare"] and desk.shows("Nothing will stay overdue.")
}

test "a plan leaves excused words alone" {
  var desk = Desk(outline_with_animals(animal_rows))
  desk.press("w{down}{down}eep")
  expect desk.planned() == ["kurī ngeru"] and desk.shows("stay overdue: kau, poaka")
}

test "p says why there's no plan, and keeps redo" {
  var desk = Desk(outline_with_animals([2, 4, 5].map(at => animal_rows[at])))
  desk.press("+u{right}p")
  expect desk.shows("Nothing is overdue in lesson 2.")
  desk.press("{right}p")
  expect desk.shows("No sentence would do. 1 sentence was left out for words with no tag.")
  desk.press("U")
  expect desk.shows("New per sentence: 2")
  desk.press(">wp")
  expect desk.shows("Nothing is overdue.")
}

test "in the warnings, a plan is for the selected warning, wherever the cursor was left" {
  var desk = Desk(outline_of(["a", "b", "", ""], unused: "a, b"))
  desk.press("<<wp\rp")
  expect desk.shows("Review plan for lesson 4") and desk.planned() == ["b"]
  expect desk.shows("1 sentence to add. Nothing will stay overdue.")
}

test "on a sentence or a steep step, a plan is for the end of its lesson" {
  var desk = Desk(outline_of(["a", "", "b c, d"], unused: "a d"))
  desk.press("<<{each("w", "{right}{right}{down}")}p\r")
  expect desk.lessons() == ["a", "", "b c, d, a d"]
}

// Twenty sentences bring back so many words each, and 400 other words stay overdue.
fn desk_with_long_plan(length: Size) -> Desk {
  texts = List.filled_by(20, at => numbered("kupu{at}x", length))
  rows = (texts + [numbered("toe", 400)] + texts).map(text => "{text},{text.replace(" ", ";")},")
    + ["toe0 Hemi,toe0,"]
  var outline =
    outline_from(rows.map(row => row[..]), [List.filled_by(21, index => Size(index)), [], []])
  outline.set_limits(Limits { unused_lessons: 1 })
  var desk = Desk(outline)
  desk.press("{right}{right}p")
  desk
}

test "a long plan can be read to its end on a small terminal, however long its sentences" {
  set_time_limit(120s)
  length = each(1, 25, 60)
  var desk = desk_with_long_plan(length), seen = Set<Text>()
  for _ in 0..70 {
    for word in desk.screen().in_dialog().replace("┃", " ").words() { seen.add(word) }
    expect desk.shows("1 sentence was left out") and desk.shows("x rule out  Esc cancel")
    desk.press(down)
  }

  // A word is followed by a comma in a list, unless it's the last, and never in its sentence.
  for at in 0..20 {
    text = numbered("kupu{at}x", length)
    expect "{text} {text.replace(" ", ", ")}".words().all(word => seen.has(word))
  }

  expect numbered("toe", 400).replace(" ", ", ").words().all(word => seen.has(word))
}

test "x rules out the sentence that's selected, on any part of it, and nothing below the sentences" {
  var desk = desk_with_long_plan(60)
  all = desk.planned()
  desk.press("{end_key}x")
  expect desk.planned() == all
  desk.press("{home_key}{down}x")
  expect desk.planned() == all[1..]
}

test "a plan shows a sentence's own words, however they're spaced" (space: Space) {
  rows = ["a b,a; b,", "\"a{space.written}b\",a; b,"]
  var desk = Desk(outline_from(rows.map(row => row[..]), [[0], [], []]))
  desk.press("<<{right}{right}p")
  expect desk.screen().in_dialog().contains("─ a b brings back a, b Enter add all")
}
