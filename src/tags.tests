import ./desk { Desk }
import ./samples { outline_from }

table Vowel | short: Str | long: Str | capital_long: Str {
  a         | "a"        | "ā"       | "Ā"
  e         | "e"        | "ē"       | "Ē"
  i         | "i"        | "ī"       | "Ī"
  o         | "o"        | "ō"       | "Ō"
  u         | "u"        | "ū"       | "Ū"
}

type Typing = plain | capital | separate_macron

data Syllable { vowel: Vowel, is_long: Bool, typing: Typing }

fn spell(syllables: [Syllable]) -> Text {
  syllables
    .map(syllable => match (syllable.is_long, syllable.typing) {
      (false, :capital) => "K{syllable.vowel.short.upper_ascii()}"
      (false, _) => "k{syllable.vowel.short}"
      (true, :plain) => "k{syllable.vowel.long}"
      (true, :capital) => "K{syllable.vowel.capital_long}"
      (true, :separate_macron) => "k{syllable.vowel.short}\u{304}"
    })
    .join("")
}

test "one long vowel makes another word, however either is typed" (
  before: List<Syllable>,
  after: List<Syllable>,
) {
  vowel = each(Vowel.all)
  short = spell(before + [Syllable { vowel, is_long: false, typing: each(Typing.all) }] + after)
  long = spell(before + [Syllable { vowel, is_long: true, typing: each(Typing.all) }] + after)
  var spellings = Spellings.new()
  tags = spellings.read_tags(:word, "{short}; {long}")
  expect tags[0] != tags[1]
}

test "a word is the same word however it's typed" (word: List<Syllable>) {
  expect caseless_text(spell(word))
    == caseless_text(spell(word.map(part => Syllable { ..part, typing: :plain })))
}

test "a tag keeps its first spelling, without stray spaces" {
  var spellings = Spellings.new()
  tags = spellings.read_tags(:word, " Ma\u{304}ori ;; kia \u{a0} ora, māori;KIA ORA; ")
  expect tags.map(tag => tag.name) == ["Māori", "kia ora", "Māori", "kia ora"]
}

test "a cell gives the same tags when it's read again" (cell: Text, other: Text, kind: Kind) {
  var spellings = Spellings.new()
  first = spellings.read_tags(kind, cell)
  _ = spellings.read_tags(each(Kind.all), "{other};{cell}")
  expect spellings.read_tags(kind, cell) == first
}

test "other ways to write a long vowel aren't merged" {
  expect Set.of(["kākā", "kaka", "kakā", "kaakaa", "käkä"].map(word => caseless_text(word))).size
    == 5
}

test "a pattern may have a comma, and is never a word" {
  var spellings = Spellings.new()
  expect spellings.read_tags(:pattern, "Āe, he X") == [Tag { kind: :pattern, name: "Āe, he X" }]
  expect spellings.read_tags(:pattern, "he") != spellings.read_tags(:word, "he")
}

test "an invisible character doesn't make another word" {
  expect caseless_text("\u{200b}ku\u{ad}rī\u{feff}") == caseless_text("kurī")
}

test "a spelling's vowels are read with their lengths, however they're typed" {
  expect vowels(each("Kāka-pō", " KA\u{304}\u{200b}kapŌ")) == ['a', 0x304, 'a', 'o', 0x304]
}

test "a tag that's proposed with the wrong vowel length isn't used" {
  proposed = Tag { kind: :word, name: "kāka" }
  expect keeping_vowels(proposed, :word, "KA\u{304}KA") == proposed
  spelling = each("kaka", "kakā", "kākā")
  expect keeping_vowels(proposed, :word, spelling).name == spelling
}

// Otherwise `keeping_vowels` would count one word as two.
test "no Latin letter, mark, space or ligature changes its vowels on the way to a key" {
  for (first, last) in [(0, 0x36f), (0x1e00, 0x206f), (0xfb00, 0xfb06)] {
    for code in first..=last {
      spelling = "a{Char.of(u32(code)) else panic("it's a character")}\u{304}"
      expect vowels(visible_text(spelling)) == vowels(spelling)
      expect vowels(caseless_text(spelling)) == vowels(spelling)
      expect vowels(same_tag_key(spelling)) == vowels(spelling)
    }
  }
}

test "a note in brackets belongs to its tag, even with a comma or a semicolon" {
  var spellings = Spellings.new()
  tag = each("kī (say, speak)", "kī (say; speak)", "kī (say (formal), speak)")
  expect spellings.read_tags(:word, "ka; {tag}, ia").map(found => found.name) == ["ka", tag, "ia"]
}

test "a note in brackets may go on to another line" {
  var spellings = Spellings.new()
  expect spellings.read_tags(:word, "kī (say,{each("\n", "\r\n")}speak)").map(tag => tag.name)
    == ["kī (say, speak)"]
}

test "a bracket that's never closed doesn't swallow the tags after it" {
  var spellings = Spellings.new()
  expect spellings.read_tags(:word, "a); kī (say; he, kai (food)").map(tag => tag.name)
    == ["a)", "kī (say", "he", "kai (food)"]
}

table Headword | written: Str {
  short        | "ki"
  long         | "kī"
  other        | "tī"
  phrase       | "kia ora"
  joined       | "kiaora"
  hyphenated   | "waiata-ā-ringa"
}

table Gloss | written: Str {
  say       | "say"
  comma     | ","
  semicolon | ";"
  aside     | "(old,rare)"
}

data Entry { headword: Headword, note: List<Gloss>, ends_with_comma: Bool }

fn Entry.name(self) -> Text {
  note = @note.map(gloss => gloss.written).join("")
  if note.is_empty() { @headword.written } else { "{@headword.written} ({note})" }
}

test "a cell gives just the tags that were written in it" (kind: Kind, entries: List<Entry>) {
  cell = entries
    .map(entry => entry.name() + if entry.ends_with_comma and kind is :word { ", " } else { "; " })
    .join("")
  var spellings = Spellings.new()
  expect spellings.read_tags(kind, cell) == entries.map(entry => Tag { kind, name: entry.name() })
}

test "a space beside a bracket or a sign doesn't make another tag" {
  var spellings = Spellings.new()
  words = spellings.read_tags(:word, "kī (full); kī(full); kī ( full )")
  patterns = spellings.read_tags(:pattern, "He + X; He+X")
  expect words.all(tag => tag.name == "kī (full)") and patterns[0] == patterns[1]
}

table Gap | written: Str {
  nothing | ""
  space   | " "
  wide    | " \u{a0}"
}

// The spaces that a teacher might put around each mark of the entry.
fn Entry.typed(self, gaps: [Gap]) -> Text {
  var typed = "", next = 0
  for c in @name().replace(" (", "(").chars {
    if c is not '(' | ')' | ',' | ';' | '-' {
      typed.push_char(c)
      continue
    }

    typed.add("{gaps.get(next)?.written else ""}{c}{gaps.get(next + 1)?.written else ""}")
    next += 2
  }

  typed
}

test "two entries are one tag exactly when they differ only in spaces around their marks" (
  kind: Kind,
  drawn: List<(Entry, List<Gap>, List<Gap>)>,
) {
  var spellings = Spellings.new(), seen = List<(Text, List<Tag>)>()
  for (entry, gaps, other_gaps) in drawn {
    seen.push((entry.name(), spellings.read_tags(kind, entry.typed(gaps))))
    seen.push((entry.name(), spellings.read_tags(kind, entry.typed(other_gaps))))
  }

  for a in seen {
    for b in seen { expect (a.1 == b.1) == (a.0 == b.0) }
  }
}

table Stop    | written: Str {
  full_stop   | "."
  question    | "?"
  exclamation | "!"
  space       | " "
  wide_space  | "\u{a0}"
  invisible   | "\u{200b}"
}

fn ending(stops: [Stop]) -> Text { stops.map(stop => stop.written).join("") }

test "whatever stops follow each word, a cell gives the same tags" (
  drawn: List<(Entry?, List<Stop>)>,
) {
  cell = drawn.map(((entry, stops)) => (entry?.name() else "") + ending(stops)).join(";")
  var spellings = Spellings.new()
  expect spellings.read_tags(:word, cell).map(tag => tag.name)
    == drawn.filter_map(((entry, _)) => entry?.name())
}

test "every other mark stays in its tag, as does a stop that's not at the end" (stops: List<Stop>) {
  name = each("-tia", "whaka-", "tēnei:", "tēnei…", "“tēnei.”", "?he", "a.m", "kī (say.)")
  var spellings = Spellings.new()
  expect spellings.read_tags(:word, name + ending(stops)) == [Tag { kind: :word, name }]
  pattern = name + each(".", "?", " !")
  expect spellings.read_tags(:pattern, pattern) == [Tag { kind: :pattern, name: pattern }]
}

// Word ends a line with U+000B, and a Mac may with U+2028.
const line_breaks = ["\n", "\r\n", "\r", "\u{b}", "\u{c}", "\u{85}", "\u{2028}", "\u{2029}"]

test "a cell gives just the tags that were written on its lines" (
  kind: Kind,
  entries: List<Entry>,
) {
  line_break = each(line_breaks)
  cell = entries
    .map(entry => entry.name() + if entry.ends_with_comma { "; {line_break}" } else { line_break })
    .join("")
  var spellings = Spellings.new()
  expect spellings.read_tags(kind, cell) == entries.map(entry => Tag { kind, name: entry.name() })
}

test "a line break separates just where a semicolon would, whatever the brackets" (
  kind: Kind,
  picks: List<u8>,
) {
  cell = picks.map(pick => ["he", "kī", " ", ",", ";", "(", ")"][pick % 7]).join("")
  expect split(kind, cell.replace(";", "\n")).map(spelling => spelling.replace("\n", ";"))
    == split(kind, cell).map(spelling => copy spelling)
}

test "a full stop in a tag doesn't make a later sentence steep" {
  rows = ["He kurī tēnei.,he; kurī; tēnei.,", "He ngeru tēnei?,he; ngeru; tēnei ?!,"]
  screen = Desk(outline_from(rows, [[0], [1]])).screen().flowed()
  expect screen.contains("He kurī tēnei. ▲3") and screen.contains("He ngeru tēnei? +1")
}

test "tags on separate lines of a cell are counted separately" {
  row = "He manu nui.,\"he\nmanu\nnui\",\"He X\nX nui\"".replace("\n", each("\n", "\r\n"))
  desk = Desk(outline_from([row], [[0]]))
  expect desk.screen().says(["He manu nui. ‹He X› ‹X nui› ▲5"])
}
