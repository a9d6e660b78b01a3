import unicode
import ./outline { Limits }
import ./samples { Drawn, Few, lessons_of, outline_from, outline_of, place }

fn offers(plan: Outline) -> List<Text> {
  course = Course(plan)
  suggest(course, warnings.find(course)[0]).bridges
    .map(bridge => plan.collection[bridge.sentence].text)
}

test "a steep step is offered what teaches part of it, within the limit" {
  var plan = outline_of(
    ["he, he kurī nui pai"],
    unused: "he, he wai, he kuri, kurī wai, he kurī, kurī nui, kurī nui pai",
  )
  expect offers(plan) == ["he kurī"]
  plan.set_limits(Limits { new_per_sentence: 2 })
  expect offers(plan) == ["kurī nui", "he kurī", "kurī wai"]
}

test "a word that's only taught later doesn't count as known" {
  expect offers(outline_of(["he kurī, pai"], unused: "kurī pai")).is_empty()
}

test "an overdue word comes back at the end of the lesson where it's due" {
  var plan =
    outline_of(["kēkē", "he", "he, he nui"], unused: "he keke, kēkē wai, kēkē nui, kēkē wai pai")
  plan.set_limits(Limits { unused_lessons: 1 })
  expect offers(plan) == ["kēkē nui", "kēkē wai"]
  suggest(Course(plan), warnings.find(Course(plan))[0]).bridges[0].add_to(edit plan)
  expect lessons_of(plan) == ["kēkē", "he", "he, he nui, kēkē nui"]
  expect warnings.find(Course(plan)).is_empty()
}

// How many new things each sentence in the lessons brings, worked out from its text.
fn steps(plan: Outline) -> Map<SentenceId, Int> {
  var known = Set<Text>(), counts = Map<SentenceId, Int>()
  for id in plan.lessons.flat_map(lesson => lesson.sentences) {
    before = known.size
    for name in plan.collection[id].text.words() { known.add(name) }
    counts[id] = known.size - before
  }

  counts
}

test "any bridge eases its warning, and makes no step steeper" (drawn: Drawn) {
  plan = drawn.outline()
  course = Course(plan)
  before = steps(plan)
  for warning in warnings.find(course) {
    for bridge in suggest(course, warning).bridges {
      var bridged = copy plan
      bridge.add_to(edit bridged)
      after = steps(bridged)
      expect after[bridge.sentence] <= plan.limits.new_per_sentence
      expect before.all((id, count) => after[id] <= count)
      match warning {
        :steep(step) => expect after[plan.id_at(step)] < before[plan.id_at(step)]
        :overdue(_) => expect not warnings.find(Course(bridged)).has(warning)
      }
    }
  }
}

// One word of a sentence. It has a tag if any of its uses there has.
data Use { pick: Few, is_tagged: Bool, is_shouted: Bool }

type Uses = List<Use> where 1 <= it.size <= 5

fn Use.word(self) -> Text {
  ["he", "keke", "kēkē", "kaka", "kākā", "wai", "hemi", "e"][@pick]
}

fn tagged(said: [Use]) -> Set<Text> {
  Set.of(said.filter(use => use.is_tagged).map(use => use.word()))
}

fn row_of(said: [Use]) -> Text {
  text = said.map(use => if use.is_shouted { unicode.upper(use.word()) } else { use.word() })
  "{text.join(" ")}.,{tagged(said).keys().join(";")},"
}

// Lesson 1 has `first` and lesson 3 has `last`, so there can be either kind of warning.
test "bridges are those of a teacher who takes every untagged word to be new" (
  first: Uses,
  last: Uses,
  unused: List<Uses>,
) {
  limit = each(1..=3)
  sentences = [first, last] + unused
  rows = sentences.map(said => row_of(said))
  var plan = outline_from(rows.map(row => row[..]), [[0], [], [1]])
  plan.set_limits(Limits { new_per_sentence: limit, unused_lessons: 1 })
  course = Course(plan)
  for warning in warnings.find(course) {
    (known, wanted) = match warning {
      :steep(step) => if step.lesson == 0 {
        (Set<Text>(), tagged(first))
      } else {
        (tagged(first), tagged(last).difference(tagged(first)))
      }
      :overdue(overdue) => (tagged(first).union(tagged(last)), Set.of([overdue.word.name]))
    }

    var ranked = List<(Int, Int, Int)>(), left_out = List<SentenceId>()
    for id in 2..sentences.size {
      taught = tagged(sentences[id])
      untagged = Set.of(sentences[id].map(use => use.word())).difference(taught).size
      fresh = taught.difference(known)
      useful = taught.intersection(wanted).size
      if useful == 0 or fresh.size > limit { continue }
      if fresh.size + untagged > limit {
        left_out.push(id)
      } else {
        ranked.push((fresh.difference(wanted).size + untagged, -useful, id))
      }
    }

    found = suggest(course, warning)
    expect found.left_out == left_out
    expect found.bridges.map(bridge => Int(bridge.sentence))
      == ranked.sorted().map(entry => entry.2)
  }
}
