// Small outlines for tests.
import ./collection { Sentence }
import ./outline { Limits, Outline, Place }
import ./tags { Tag }

pub fn word(name: Str) -> Tag { Tag { kind: :word, name } }

pub fn place(lesson: Size, position: Size) -> Place { Place { lesson, position } }

// Each word of the text is tagged. One that starts with # is a pattern.
fn sentence(index: Int, text: Str) -> Sentence {
  tagged = text.words().map(name => {
    Tag { kind: if name.starts_with("#") { :pattern } else { :word }, name }
  })

  Sentence("s{index}", text, tagged)
}

// Each lesson is written as its sentences with commas between them, and so is the unused pile.
pub fn outline_of(lessons: [Str], unused: Str = "") -> Outline {
  var sentences = List<Sentence>()
  for group in lessons + [unused] {
    for text in texts(group) { sentences.push(sentence(sentences.size, text)) }
  }

  var built = Outline(Frozen.of(sentences), "L1"), index = 0
  for at, lesson in lessons {
    if at > 0 { built.add_lesson(at, "L{at + 1}") }
    for _ in texts(lesson) {
      built.insert(built.end_of(at), index)
      index += 1
    }
  }

  built
}

fn texts(group: Str) -> List<Text> {
  if group.is_empty() { [] } else { group.split(',').map(text => copy text.trim()) }
}

// `rows` are a spreadsheet's, without its headings. Each lesson lists the rows that it has, from 0.
pub fn outline_from(rows: [Str], lessons: [List<Size>]) -> Outline {
  var spreadsheet = "id,sentence,words,patterns\n"
  for at, row in rows { spreadsheet.add("{at},{row}\n") }
  var built = Outline(collection.parse(spreadsheet).sentences, "L1")
  for at, lesson in lessons {
    if at > 0 { built.add_lesson(at, "L{at + 1}") }
    for index in lesson { built.insert(built.end_of(at), index) }
  }

  built
}

// "kurī" is overdue in lesson 3, and nobody has tagged Hemi.
pub fn outline_with_hemi() -> Outline {
  rows = [
    "Kurī!,kurī,",
    `"Hemi, HEMI, he kurī!",he; kurī,`,
    `"Kurī, Hemi!",kurī,`,
    "He kurī.,he; kurī,",
    `"Kurī, kurī!",kurī,`,
  ]

  var built = outline_from(rows, [[0], [], []])
  built.set_limits(Limits { unused_lessons: 1 })
  built
}

// The lessons, written as `outline_of` takes them.
pub fn lessons_of(shown: Outline) -> List<Text> {
  shown.lessons.map(
    lesson => lesson.sentences.map(index => shown.collection[index].text).join(", ")
  )
}

pub fn names(tagged: [Tag]) -> Text { tagged.map(tag => tag.name).join(" ") }

// Generated courses have few words, so that their sentences often share some.
pub type Few = Int where 0 <= it <= 7

pub data Drawn {
  lessons: List<List<List<Few>>>,
  unused: List<List<Few>>,
  new_limit: Few,
  gap_limit: Few,
  rests_grow: Bool,
  excused: Few?,
}

const few_words = ["he", "keke", "kēkē", "kaka", "kākā", "wai", "#he", "#ko"]

fn written(group: [List<Few>]) -> Text {
  group.map(picks => picks.map(pick => few_words[pick]).join(" ")).join(", ")
}

pub fn Drawn.outline(self) -> Outline {
  groups = @lessons.map(lesson => written(lesson))
  var built = outline_of(groups.map(group => group[..]), written(@unused))
  built.set_limits(Limits {
    new_per_sentence: 1 + @new_limit / 3,
    unused_lessons: 1 + @gap_limit / 3,
    rests_grow: @rests_grow,
    excused: if @excused is some(pick) { [few_words[pick]] } else { [] },
  })

  built
}

// Rows A to F of a spreadsheet, for `outline_with_animals`.
pub const animal_rows: List<Text> = [
  "kurī,kurī,",
  "kurī ngeru,kurī; ngeru,",
  "manu ika nui,manu; ika; nui,",
  "manu ika,manu; ika,",
  `"Kau, Hemi!",kau,`,
  "poaka,poaka,He X",
]

// Lesson 1 has six animals, which are all overdue in lesson 3. The rows are unused, from index 6.
pub fn outline_with_animals(unused: [Text]) -> Outline {
  rows = ["kurī", "ngeru", "manu", "ika", "kau", "poaka"].map(name => "{name},{name},") + unused
  var built = outline_from(rows.map(row => row[..]), [[0, 1, 2, 3, 4, 5], [], []])
  built.set_limits(Limits { unused_lessons: 1 })
  built
}

// Rows with two phrases, and a sentence in which they overlap.
pub const overlapping_rows = [
  "kei te,kei te,",
  "te whare,te whare,",
  "Kei te whare,kei te; te whare,",
]

// "kupu0 kupu1 kupu2", for a text of any length.
pub fn numbered(stem: Str, count: Size) -> Text {
  List.filled_by(count, at => "{stem}{at}").join(" ")
}

pub table Space | written: Str {
  plain         | " "
  tab           | "\t"
  unix          | "\n"
  windows       | "\r\n"
}
