table Vowel | short: Str | long: Str | capital_long: Str {
  a         | "a"        | "ā"       | "Ā"
  e         | "e"        | "ē"       | "Ē"
  i         | "i"        | "ī"       | "Ī"
  o         | "o"        | "ō"       | "Ō"
  u         | "u"        | "ū"       | "Ū"
}

type Typing = plain | capital | separate_macron

data Syllable { vowel: Vowel, is_long: Bool, typing: Typing }

fn spell(syllables: [Syllable]) -> Text {
  syllables
    .map(syllable => match (syllable.is_long, syllable.typing) {
      (false, :capital) => "K{syllable.vowel.short.upper_ascii()}"
      (false, _) => "k{syllable.vowel.short}"
      (true, :plain) => "k{syllable.vowel.long}"
      (true, :capital) => "K{syllable.vowel.capital_long}"
      (true, :separate_macron) => "k{syllable.vowel.short}\u{304}"
    })
    .join("")
}

test "one long vowel makes another word, however either is typed" (
  before: List<Syllable>,
  after: List<Syllable>,
) {
  vowel = each(Vowel.all)
  short = spell(before + [Syllable { vowel, is_long: false, typing: each(Typing.all) }] + after)
  long = spell(before + [Syllable { vowel, is_long: true, typing: each(Typing.all) }] + after)
  var spellings = Spellings.new()
  tags = spellings.read_tags(:word, "{short}; {long}")
  expect tags[0] != tags[1]
}

test "a word is the same word however it's typed" (word: List<Syllable>) {
  expect key(spell(word)) == key(spell(word.map(part => Syllable { ..part, typing: :plain })))
}

test "a tag keeps its first spelling, without stray spaces" {
  var spellings = Spellings.new()
  tags = spellings.read_tags(:word, " Ma\u{304}ori ;; kia \u{a0} ora, māori;KIA ORA; ")
  expect tags.map(tag => tag.name) == ["Māori", "kia ora", "Māori", "kia ora"]
}

test "other ways to write a long vowel aren't merged" {
  expect Set.of(["kākā", "kaka", "kakā", "kaakaa", "käkä"].map(word => key(word))).size == 5
}

test "a pattern may have a comma, and is never a word" {
  var spellings = Spellings.new()
  expect spellings.read_tags(:pattern, "Āe, he X") == [Tag { kind: :pattern, name: "Āe, he X" }]
  expect spellings.read_tags(:pattern, "he") != spellings.read_tags(:word, "he")
}

test "an invisible character doesn't make another word" {
  expect key("\u{200b}ku\u{ad}rī\u{feff}") == key("kurī")
}
