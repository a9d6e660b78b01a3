import ./desk { Desk }
import ./outline { Outline }
import ./paint
import ./samples { outline_from, overlapping_rows, word }
import ./screen { end_key }
import ./sheets

// Puts [] around tagged words, and ? after untagged ones.
fn marked(text: Str, tagged: [Str]) -> Text {
  pieces(Sentence("1", text, tagged.map(name => word(name))))
    .chunks_by(piece => (piece.tags, piece.is_word and piece.tags.is_empty()))
    .map(run => {
      words = run.map(piece => piece.text).join("")
      if not run[0].tags.is_empty() {
        "[{words}]"
      } else if run[0].is_word {
        "{words}?"
      } else {
        words
      }
    })
    .join("")
}

expect marked("Āe, he kurī!", ["he", "āe", "kurī"]) == "[Āe], [he] [kurī]!"
expect marked("Kia ora, kia kaha.", ["kia", "kia ora"]) == "[Kia ora], [kia] kaha?."
expect marked("Ka kī ia", ["kī (say)"]) == "Ka? [kī] ia?"
expect marked("waiata-ā-ringa", ["ā", "waiata-ā-ringa"]) == "[waiata-ā-ringa]"

test "a tag doesn't match a word with another vowel length, or part of a word" {
  expect marked("keke kēkē ke\u{304}ke\u{304} keke\u{304} kekeno", ["keke"])
    == "[keke] kēkē? ke\u{304}ke\u{304}? keke\u{304}? kekeno?"
  expect marked("keke ke\u{304}ke\u{304}", ["kēkē"]) == "keke? [ke\u{304}ke\u{304}]"
}

test "coloring never alters a sentence" (parts: List<Text>) {
  text = parts.join(" ")
  sentence = Sentence("1", text, parts.map(name => word(name)))
  expect pieces(sentence).map(piece => piece.text).join("") == text
}

test "an invisible character isn't a word without a tag" {
  expect marked("He kurī.\u{200e}", ["he", "kurī"]) == "[He] [kurī].\u{200e}"
  expect marked("Kia \u{200b} ora", ["kia ora"]) == "[Kia \u{200b} ora]"
}

test "invisible characters change nothing about which words are found" (spots: List<u8>) {
  (text, tagged) = ("“Kia ora” , e hoa mā!", ["kia ora", "hoa", "mā"])
  hidden = each('\u{200b}', '\u{200e}', '\u{ad}', '\u{feff}')
  var letters = text.char_list()
  for spot in spots { letters.insert(Int(spot) % (letters.size + 1), hidden) }
  pasted = letters.map(c => "{c}").join("")
  expect marked(pasted, tagged).replace("{hidden}", "") == "“[Kia ora]” , e? [hoa] [mā]!"
}

test "a tag for part of a word matches only where a hyphen joins it on" {
  (before, after) = (each("", "-"), each("", "-"))
  (left, right) = (each("", "e ", "e-", "e - "), each(".", " ia", "-ia", " - ia"))
  is_joined = (before == "" or left == "e-") and (after == "" or right == "-ia")
  tag = "{before}kai{after}{each("", " (note)")}"
  expect marked("{left}Kai{right}", [tag]).contains("[Kai]") == is_joined
}

table Hyphen   | written: Str {
  keyboard     | "-"
  pasted       | "\u{2010}"
  non_breaking | "\u{2011}"
  en_dash      | "\u{2013}"
}

fn Hyphen.put_in(self, text: Str) -> Text { text.replace("-", @written) }

// The tags that could be meant for "Kite-a" or "Kite a". Where several fit a word, the first has
// it.
table Form | written: Str | words: Str | needs_hyphen: Bool {
  whole    | "kite-a"     | "Kite a"   | true
  phrase   | "kite a"     | "Kite a"   | false
  prefix   | "kite-"      | "Kite"     | true
  ending   | "-a"         | "a"        | true
  first    | "kite"       | "Kite"     | false
  second   | "a"          | "a"        | false
}

// The words of the sentence that are colored if just these tags are new.
fn colored(sentence: Sentence, fresh: [Tag]) -> List<Text> {
  runs = paint.sentence(sentence, fresh).filter(run => not run.text.starts_with("‹"))
  green = runs.filter(run => run.style == paint.new_word).map(run => run.text).join(" ")
  letters = green.char_list().map(c => if unicode.is_letter(c) { "{c}" } else { " " }).join("")
  letters.words().map(spelling => copy spelling)
}

test "each word belongs to the tag that fits it best, in any order and with any hyphens" (
  drawn: List<(Form, Hyphen)>,
  hyphen: Hyphen,
) {
  gap = each("-", " ", " - ", ", ")
  text = hyphen.put_in("Kite{gap}a.")
  tagged = drawn.map(((form, typed)) => (form, word(typed.put_in(form.written))))
  sentence = Sentence("1", text, tagged.map(pair => pair.1))
  expect pieces(sentence).map(piece => piece.text).join("") == text

  fitting = Form.all.filter(
    form => tagged.any(pair => pair.0 == form) and (gap == "-" or not form.needs_hyphen)
  )
  for spelling in ["Kite", "a"] {
    owner = fitting.first_where(form => form.words.words().has(spelling))
    expect untagged(sentence).has(spelling) == (owner is none)
    for form in Form.all {
      fresh = tagged.filter(pair => pair.0 == form).map(pair => pair.1)
      expect colored(sentence, fresh).has(spelling) == (owner == form)
    }
  }
}

test "a tag with spaces around its hyphen still needs a hyphen" {
  expect marked("kite-a, kite - a, kite a", ["kite - a"]) == "[kite-a], [kite - a], kite? a?"
}

type Pick = Int where 0 <= it <= 2
type Picks = List<Pick> where 1 <= it.size <= 8
type Length = Int where 1 <= it <= 4

// A tag that's copied from some words of the sentence. It may fit in other places too.
data Copied { start: u8, length: Length, is_new: Bool }

test "every tag has its words, unless they lie wholly inside a longer one" (
  picks: Picks,
  drawn: List<Copied>,
) {
  said = picks.map(pick => ["kei", "te", "whare"][pick])
  var tagged = List<Tag>(), fresh = List<Tag>(), spans = List<(Int, Int, Tag)>()
  for copied in drawn {
    phrase = said[copied.start % said.size..].first_items(copied.length)
    tag = word(phrase.join(" "))
    tagged.push(tag)
    if copied.is_new { fresh.push_unique(tag) }
    for at in 0..said.size {
      if said[at..].first_items(phrase.size) == phrase { spans.push((at, at + phrase.size, tag)) }
    }
  }

  outer = spans.filter(span => {
    not spans.any(other => other.0 <= span.0 and span.1 <= other.1 and other != span)
  })

  // What's green is in capitals, with _ for a space.
  var expected = "", uncovered = List<Text>()
  for at, spelling in said {
    green = outer.filter(span => span.0 <= at < span.1 and fresh.has(span.2))
    if at > 0 {
      expected.add(if green.any(span => span.0 < at) { "_" } else { " " })
    }

    expected.add(if green.is_empty() { "{spelling}" } else { as_green(spelling) })
    if not spans.any(span => span.0 <= at < span.1) { uncovered.push(spelling) }
  }

  for tag in fresh {
    if not outer.any(span => span.2 == tag) { expected.add(" {as_green("‹{tag.name}›")}") }
  }

  sentence = Sentence("1", said.join(" "), tagged)
  expect untagged(sentence) == uncovered
  runs = paint.sentence(sentence, fresh)
  expect runs
      .map(run => if run.style == paint.new_word { as_green(run.text) } else { run.text })
      .join("")
    == expected
}

fn as_green(text: Str) -> Text { text.upper_ascii().replace(" ", "_") }

test "a macron that's missing from a tag is pointed out" {
  var desk = Desk(Outline(Frozen.of([Sentence("1", "Kēkē.", [samples.word("keke")])]), "T"))
  desk.press("a")
  expect desk.shows("? +1") and desk.shows("No tag matches: Kēkē")
}

// The last sentence of the lessons, with [] around what's green. Its sheet has just that in bold.
fn last_marked(rows: [Str], lessons: [List<Size>]) -> Text {
  var desk = Desk(outline_from(rows, lessons))
  desk.press(end_key)

  // The details are just below the panels.
  details = desk.frame.runs()[19]
  green = details.map(run => if run.style.color is :green { "[{run.text}]" } else { run.text })
  printed = sheets.page(desk.app.course.value).text().split_text(`<p lang="mi">`).list()
  bold = printed[printed.size - 1].cut_text("</p>").0.replace("<b>", "[").replace("</b>", "]")
  expect green.join("").trim() == bold
  bold
}

test "an ending or a prefix is colored apart from the word that's spelled like it" {
  both = "Kite-a a Mere,{each("kite; a; Mere; -a", "kite; -a; Mere; a")},"
  rows = ["kite,kite,", "Mere,Mere,", "Kite-a,kite; -a,", "a,a,", both]
  expect last_marked(rows, [[0, 1, 2], [4]]) == "Kite-a [a] Mere"
  expect last_marked(rows, [[0, 1, 3], [4]]) == "Kite-[a] a Mere"
  expect last_marked(["kai-,kai-,", "mahi,mahi,", "Kai-mahi kai,kai; kai-; mahi,"], [[0, 1, 2]])
    == "Kai-mahi [kai]"
}

test "a word that two phrases share is green and bold if either is new" {
  expect last_marked(overlapping_rows, [[0, 2]]) == "Kei [te whare]"
  expect last_marked(overlapping_rows, [[1, 2]]) == "[Kei te] whare"
  expect last_marked(overlapping_rows, [[2]]) == "[Kei te whare]"
}

test "a tag that gets no word of its own follows the sentence, and is still counted" {
  (row, green, shown) = each(
    ("Kī kī,kī (say); kī (full),", "Kī kī ‹kī (full)›", "Kī kī ‹kī (full)› ▲2"),
    ("Te whare,(te) whare,", "‹(te) whare›", "Te whare ‹(te) whare› ? +1"),
    ("Kite\u{2212}a,kite-a,", "‹kite-a›", "Kite\u{2212}a ‹kite-a› ? +1"),
    ("Kite-a,kite a; -a,", "Kite-a ‹-a›", "Kite-a ‹-a› ▲2"),
  )
  desk = Desk(outline_from([row], [[0]]))
  expect desk.colored_beside("‹") == green and desk.screen().says([shown])
}
