import unicode
import ./app { App }
import ./desk { Desk }
import ./outline { Limits }
import ./samples { Drawn, Few, lessons_of, outline_from, outline_of, outline_with_hemi }
import ./screen { down, escape, right }

fn offers(outline: Outline) -> List<Text> {
  course = Course(outline)
  suggest(course, warnings.find(course)[0]).bridges
    .map(bridge => outline.collection[bridge.sentence].text)
}

test "a steep step is offered what teaches part of it, within the limit" {
  var outline = outline_of(
    ["he, he kurī nui pai"],
    unused: "he, he wai, he kuri, kurī wai, he kurī, kurī nui, kurī nui pai",
  )
  expect offers(outline) == ["he kurī"]
  outline.set_limits(Limits { new_per_sentence: 2 })
  expect offers(outline) == ["kurī nui", "he kurī", "kurī wai"]
}

test "a word that's only taught later doesn't count as known" {
  expect offers(outline_of(["he kurī, pai"], unused: "kurī pai")).is_empty()
}

test "an overdue word comes back at the end of the lesson where it's due" {
  var outline =
    outline_of(["kēkē", "he", "he, he nui"], unused: "he keke, kēkē wai, kēkē nui, kēkē wai pai")
  outline.set_limits(Limits { unused_lessons: 1 })
  expect offers(outline) == ["kēkē nui", "kēkē wai"]
  suggest(Course(outline), warnings.find(Course(outline))[0]).bridges[0].add_to(edit outline)
  expect lessons_of(outline) == ["kēkē", "he", "he, he nui, kēkē nui"]
  expect warnings.find(Course(outline)).is_empty()
}

// How many new things each sentence in the lessons brings, worked out from its text.
fn steps(outline: Outline) -> Map<SentenceIndex, Int> {
  var known = Set<Text>(), counts = Map<SentenceIndex, Int>()
  for index in outline.lessons.flat_map(lesson => lesson.sentences) {
    before = known.size
    for name in outline.collection[index].text.words() { known.add(name) }
    counts[index] = known.size - before
  }

  counts
}

test "any bridge eases its warning, and makes no step steeper" (drawn: Drawn) {
  outline = drawn.outline()
  course = Course(outline)
  before = steps(outline)
  for warning in warnings.find(course) {
    for bridge in suggest(course, warning).bridges {
      var bridged = copy outline
      bridge.add_to(edit bridged)
      after = steps(bridged)
      expect after[bridge.sentence] <= outline.limits.new_per_sentence
      expect before.all((index, count) => after[index] <= count)
      match warning {
        :steep(step) => expect after[outline.index_at(step)] < before[outline.index_at(step)]
        :overdue(_) => expect not warnings.find(Course(bridged)).has(warning)
      }
    }
  }
}

// One word of a sentence. It has a tag if any of its uses there has.
data Use { pick: Few, is_tagged: Bool, is_shouted: Bool }

type Uses = List<Use> where 1 <= it.size <= 5

fn Use.word(self) -> Text {
  ["he", "keke", "kēkē", "kaka", "kākā", "wai", "hemi", "e"][@pick]
}

fn tagged(said: [Use]) -> Set<Text> {
  Set.of(said.filter(use => use.is_tagged).map(use => use.word()))
}

fn row_of(said: [Use]) -> Text {
  text = said.map(use => if use.is_shouted { unicode.upper(use.word()) } else { use.word() })
  "{text.join(" ")}.,{tagged(said).keys().join(";")},"
}

// Lesson 1 has `first` and lesson 3 has `last`, so there can be either kind of warning.
test "bridges are those of a teacher who takes every untagged word to be new" (
  first: Uses,
  last: Uses,
  unused: List<Uses>,
) {
  limit = each(1..=3)
  sentences = [first, last] + unused
  rows = sentences.map(said => row_of(said))
  var outline = outline_from(rows.map(row => row[..]), [[0], [], [1]])
  outline.set_limits(Limits { new_per_sentence: limit, unused_lessons: 1 })
  course = Course(outline)
  for warning in warnings.find(course) {
    (known, wanted) = match warning {
      :steep(step) => if step.lesson == 0 {
        (Set<Text>(), tagged(first))
      } else {
        (tagged(first), tagged(last).difference(tagged(first)))
      }
      :overdue(overdue) => (tagged(first).union(tagged(last)), Set.of([overdue.word.name]))
    }

    var ranked = List<(Int, Int, Int)>(), left_out = List<SentenceIndex>()
    for index in 2..sentences.size {
      taught = tagged(sentences[index])
      untagged = Set.of(sentences[index].map(use => use.word())).difference(taught).size
      fresh = taught.difference(known)
      useful = taught.intersection(wanted).size
      if useful == 0 or fresh.size > limit { continue }
      if fresh.size + untagged > limit {
        left_out.push(index)
      } else {
        ranked.push((fresh.difference(wanted).size + untagged, -useful, index))
      }
    }

    found = suggest(course, warning)
    expect found.left_out == left_out
    expect found.bridges.map(bridge => Int(bridge.sentence))
      == ranked.sorted().map(entry => entry.2)
  }
}

test "a steep step is bridged a word at a time" {
  var desk = Desk(outline_of(["he, he kurī nui pai"], unused: "kurī nui, he kurī, he pai"))
  desk.press("w\r")
  expect desk.shows("Bridges (2)")
  desk.press("\r\r{down}\r")
  expect desk.lessons() == ["he, he kurī, he pai, he kurī nui pai"] and desk.shows("Warnings (0)")
  desk.press("\ruu")
  expect desk.lessons() == ["he, he kurī nui pai"]
}

test "b bridges the selected row, or says why it can't" {
  var desk = Desk(outline_of(["wai, he kurī", "he kurī", "he kurī"], unused: "he wai"))
  desk.press("<<b")
  expect desk.shows("There's no warning on this row")
  desk.press("{right}{right}b\r")
  expect desk.lessons() == ["wai, he kurī", "he kurī", "he kurī, he wai"]
  desk.press("w\r")
  expect desk.shows("No unused sentence helps")
}

test "a bridge goes where a longer rest ends" {
  var desk = Desk(outline_of(["a", "a", "", "", ""], unused: "a b"))
  desk.press("<<gw\r\r")
  expect desk.lessons() == ["a", "a", "", "", "a b"] and desk.shows("Warnings (0)")
}

test "the outline and the limits can't change under an open offer" {
  var desk = Desk(outline_of(["a b c"], unused: "a b"))
  desk.press("+w\r-uxj")
  expect desk.shows("Bridges (1)")
    and desk.shows("New per sentence: 2")
    and desk.lessons() == ["a b c"]
}

test "an offer is withdrawn by any change, so a bridge that no longer fits can't be added" {
  var outline = outline_of(["a b c"], unused: "a b")
  outline.set_limits(Limits { new_per_sentence: 2 })
  var app = App(outline)
  app.offer_bridges(0)
  expect app.selected_bridge() is not none
  app.adjust_limits(new_per_sentence: -1)
  app.add_bridge()
  expect app.dialog is none and lessons_of(app.outline()) == ["a b c"]
}

fn Desk.bridges(self) -> List<Text> {
  some(:bridges(offer)) = @app.dialog else panic("no offer is open")
  offer.suggestion.bridges.map(bridge => @app.outline().collection[bridge.sentence].text)
}

test "a sentence isn't a bridge if its untagged words put it over the limit" {
  rows = ["He kurī.,he; kurī,", "He tino ātaahua rawa atu.,he,", "Kurī!,kurī,"]
  var desk = Desk(outline_from(rows, [[0]]))
  desk.press("w\r")
  expect desk.bridges() == ["Kurī!"]
  expect desk.shows("1 sentence was left out for words with no tag.")

  desk = Desk(outline_from(rows[..2], [[0]]))
  desk.press("w\r")
  expect desk.shows("No bridge") and desk.shows("1 sentence was left out for words with no tag.")
}

test "each different untagged word counts once, toward the limit and in the order of bridges" {
  var desk = Desk(outline_with_hemi())
  desk.press("w\r")
  expect desk.bridges() == ["Kurī, kurī!", "Kurī, Hemi!", "He kurī."]
  expect desk.shows("1 sentence was left out")
  desk.press("{escape}+\r")
  expect desk.bridges() == ["Kurī, kurī!", "Kurī, Hemi!", "He kurī.", "Hemi, HEMI, he kurī!"]
  expect not desk.shows("left out")
}

test "a sentence that's no bridge can be added by hand, and then goes by its tags" {
  var desk = Desk(outline_with_hemi())
  desk.press("{right}{right}a{down}{down}\r")
  expect desk.lessons() == ["Kurī!", "", "Hemi, HEMI, he kurī!"]
  expect desk.screen().says(["Hemi, HEMI, he kurī! ? +1"]) and desk.shows("Warnings (0)")
}

test "a tag for the ending -a doesn't let the word a slip into a bridge" {
  rows = ["Kitea!,kite; -a,", "Ka moe a Hemi.,ka; moe; a; Hemi,", "Kitea a Hemi.,kite; -a; Hemi,"]
  var desk = Desk(outline_from(rows, [[0, 1]]))
  desk.press("+w\r")
  expect desk.bridges().is_empty() and desk.shows("1 sentence was left out")
}

test "an ending with a pasted hyphen doesn't let the word a slip into a bridge" {
  hyphen = each("\u{2010}", "\u{2011}", "\u{2013}")
  rows = ["kite-a,kite; -a,", "Mere nui,Mere; nui,", "Kite-a a Mere,kite; -a; Mere,"].map(
    row => row.replace("-", hyphen)
  )
  var desk = Desk(outline_from(rows.map(row => row[..]), [[0, 1]]))
  expect desk.screen().says(["a a Mere ? "])
  desk.press("{down}{down}b")
  expect desk.bridges().is_empty() and desk.shows("1 sentence was left out")
  expect Desk(outline_from(["Kite{hyphen}a,kite; -a,"], [[]])).screen().says(["Kite{hyphen}a ▲2"])
}

test "a tag with a hyphen inside doesn't let separate words slip into a bridge" {
  rows = [
    "kite-a,kite-a,",
    "Mere pai,Mere; pai,",
    "Kite a Mere,kite-a; Mere,",
    "Kite-a Mere,kite-a; Mere,",
  ]

  var desk = Desk(outline_from(rows, [[0, 1]]))
  desk.press("a")
  expect desk.shows("No tag matches: Kite, a")
  desk.press("{escape}{down}{down}b")
  expect desk.bridges() == ["Kite-a Mere"] and desk.shows("1 sentence was left out")
}
