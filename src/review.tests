import random
import ./outline { Limits, Outline }
import ./samples { Drawn, Few, animal_rows, names, outline_from, outline_with_animals, place }
import ./warnings

fn overdue_in(plan: Outline, lesson: Size) -> List<Tag> {
  warnings.overdue_in(warnings.find(Course(plan)), lesson)
}

// The plan for lesson 3, and after a slash the words that will stay overdue.
fn planned(plan: Outline) -> Text {
  found = propose(Course(plan), 2, overdue_in(plan, 2), [])
  texts = found.entries.map(entry => plan.collection[entry.sentence].text)
  "{texts.join(", ")} / {names(found.staying)}"
}

test "a plan has no new word, new pattern or untagged word, whatever the limit" {
  var plan = outline_with_animals(animal_rows)
  plan.set_limits(Limits { ..plan.limits, new_per_sentence: each(1, 3) })
  expect planned(plan) == "kurī ngeru, manu ika / kau poaka"
  expect propose(Course(plan), 2, overdue_in(plan, 2), []).left_out == [10]
}

test "a word that the lesson itself teaches is known, and one that a later lesson does isn't" {
  var plan = outline_with_animals(animal_rows + ["nui,nui,"])
  plan.insert(place(2, 0), 12)
  expect planned(plan) == "kurī ngeru, manu ika nui / kau poaka"
  plan.add_lesson(3, "L4")
  plan.move_sentence(place(2, 0), place(3, 0))
  expect planned(plan) == "kurī ngeru, manu ika / kau poaka"
}

test "a sentence is dropped if the later ones bring back all its words" {
  texts = ["kurī ngeru manu ika", "kurī ngeru kau", "manu ika poaka"]
  plan = outline_with_animals(texts.map(text => "{text},{text.replace(" ", ";")},"))
  expect planned(plan) == "kurī ngeru kau, manu ika poaka / "
}

// The sentence in which a learner first meets each word and pattern, going by the text.
fn first_meetings(plan: Outline) -> Map<Text, SentenceId> {
  var firsts = Map<Text, SentenceId>()
  for id in plan.lessons.flat_map(lesson => lesson.sentences) {
    for name in plan.collection[id].text.words() {
      if not firsts.has(name) { firsts[name] = id }
    }
  }

  firsts
}

test "a plan teaches nothing, and leaves overdue just the words that it said" (drawn: Drawn) {
  // Single words and empty lessons are added, so that there's often something to plan.
  singles = List.filled_by(5, pick => List.filled(1, Few(pick)))
  spaced = drawn.lessons.flat_map(lesson => [lesson, [], []])
  plan = each(drawn, Drawn { ..drawn, lessons: spaced, unused: drawn.unused + singles }).outline()
  course = Course(plan)
  found = warnings.find(course)
  for lesson in 0..plan.lessons.size {
    proposed = propose(course, lesson, warnings.overdue_in(found, lesson), [])
    if proposed.entries.is_empty() { continue }
    var reviewed = copy plan
    proposed.add_to(edit reviewed)
    expect first_meetings(reviewed) == first_meetings(plan)
    expect overdue_in(reviewed, lesson) == proposed.staying
  }
}

// A sentence. The pick 7 is a pattern, and the others are words.
data Said { picks: List<Few>, has_untagged: Bool, is_ruled_out: Bool }

fn Said.row(self) -> Text {
  words = @picks.filter(pick => pick < 7).map(pick => "w{pick}")
  text = "{words.join(" ")} {if @has_untagged { "Hemi" } else { "." }}"
  "{text},{words.join(";")},{if @picks.has(7) { "w7" } else { "" }}"
}

// Lesson 1 has `first`, lesson 3 has `last`, and lesson 4 has every word.
test "a plan is that of a teacher who follows the rule by hand" (
  first: List<Few>,
  last: List<Few>,
  unused: List<Said>,
) {
  all: List<Few> = [0, 1, 2, 3, 4, 5, 6, 7]
  (taught, revised) = each((first, last), (all, last), (all, List<Few>()))
  used =
    [taught, revised, all].map(picks => Said { picks, has_untagged: false, is_ruled_out: false })
  sentences = used + unused
  rows = sentences.map(said => said.row())
  var plan = outline_from(rows.map(row => row[..]), [[0], [], [1], [2]])
  plan.set_limits(Limits { unused_lessons: 1 })

  due = all.filter(pick => pick < 7 and taught.has(pick) and not revised.has(pick))
  ids = List.filled_by(unused.size, at => Size(at + 3))
  helpful = ids.filter(id => {
    sentences[id].picks.any(pick => due.has(pick))
      and sentences[id].picks.all(pick => taught.has(pick) or revised.has(pick))
  })

  usable = helpful.filter(id => not sentences[id].has_untagged and not sentences[id].is_ruled_out)
  var chosen = List<SentenceId>(), missing = copy due
  loop {
    var best: SentenceId? = none, most = 0
    for id in usable {
      count = missing.count(pick => sentences[id].picks.has(pick))
      if count > most { (best, most) = (id, count) }
    }

    id = best else break
    chosen.push(id)
    missing.retain(pick => not sentences[id].picks.has(pick))
  }

  for id in copy chosen {
    others = chosen.filter(other => other != id)
    brought = due.filter(pick => sentences[id].picks.has(pick))
    if brought.all(pick => others.any(other => sentences[other].picks.has(pick))) {
      chosen = others
    }
  }

  ruled_out = ids.filter(id => sentences[id].is_ruled_out)
  found = propose(Course(plan), 2, overdue_in(plan, 2), ruled_out)
  expect found.entries.map(entry => entry.sentence) == chosen
  expect found.left_out == helpful.filter(id => sentences[id].has_untagged)
  expect found.staying.map(word => word.name).sorted() == missing.map(pick => "w{pick}")
  for entry in found.entries {
    expect entry.words.map(word => word.name).sorted()
      == due.filter(pick => sentences[entry.sentence].picks.has(pick)).map(pick => "w{pick}")
  }
}

// Courses with so few words seldom need a sentence dropped, so this draws wider ones.
test "taking and dropping follow the rule, however the sentences overlap" (seed: u64) {
  var rng = random.new(seed), usable = List<Entry>()
  for sentence in 0..30 {
    var words = List<Tag>()
    for _ in 0..=rng.below(7) { words.push_unique(samples.word("w{rng.below(25)}")) }
    usable.push(Entry { sentence, words })
  }

  var chosen = List<Entry>()
  loop {
    adds = usable.map(entry => entry.words.count(word => not is_in(chosen, word)))
    most = adds.max() else 0
    if most == 0 { break }
    chosen.push(usable[adds.find(most) else panic("it's in the list")])
  }

  expect most_useful_first(usable) == chosen
  for entry in copy chosen {
    others = chosen.filter(other => other != entry)
    if entry.words.all(word => is_in(others, word)) { chosen = others }
  }

  expect without_spares(most_useful_first(usable)) == chosen
}

fn is_in(entries: [Entry], word: Tag) -> Bool { entries.any(entry => entry.words.has(word)) }
