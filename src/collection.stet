// The teachers' collection of sentences, which they keep in a spreadsheet. Nothing can change a
// sentence once it has been read.
import csv
import unicode
import ./tags { Spellings, Tag }

pub type Sentence {
  pub readonly id: Text,
  pub readonly text: Text,
  pub readonly translation: Text,
  pub readonly speaker: Text,
  pub readonly tags: List<Tag>,
}
  // A word that's said or tagged twice in one sentence is still one word to learn.
  claim every tag in @tags { @tags.count(other => other == tag) == 1 }

pub fn Sentence.new(
  id: Str,
  text: Str,
  tagged: [Tag],
  translation: Str = "",
  speaker: Str = "",
) -> Sentence {
  claim result.text == text
  claim every tag: Tag { result.tags.has(tag) == tagged.has(tag) }

  var distinct = List<Tag>()
  for tag in tagged { distinct.push_unique(tag) }
  Sentence { id, text, translation, speaker, tags: distinct }
}

// `search_key` comes from `tags.key`, so capitals don't matter and macrons do.
pub fn Sentence.mentions(self, search_key: Str) -> Bool {
  tags.key("{@text} {@translation} {@speaker} {tags.listed(@tags)}").contains(search_key)
}

table Column  | is_required: Bool {
  id          | true
  sentence    | true
  words       | true
  patterns    | false
  translation | false
  speaker     | false
}

pub type Problem =
  | no_column(name: Text)
  | blank_cell(line: Int, column: Text)
  | repeated_column(name: Text)
  | wrong_cell_count(line: Int)
  | repeated_id(line: Int, id: Text)

pub Problem is Shown {
  fn text(self) -> LogLine {
    match self {
      :no_column(name) => "the first row has no column called {name}"
      :repeated_column(name) => "the first row has two columns called {name}"
      :wrong_cell_count(line) => "line {line} doesn't have one cell for each column"
      :blank_cell(line, column) => "line {line} has no {column}"
      :repeated_id(line, id) => "line {line} has the id {id}, which an earlier sentence has"
    }
  }
}

// Reads a spreadsheet that was saved as CSV. Columns that aren't named here are the teachers' own.
pub fn parse(text: Str) -> List<Sentence> {
  // Sentences and tags are full of commas and semicolons, so only the headings show the separator.
  var rows = csv.reader(text, csv.guess_separator(text.cut('\n').0))
  headings = if rows.next() { rows.row.map(heading => tags.key(heading)) } else { [] }
  check_headings(headings)

  var sentences = List<Sentence>(), ids = Set<Text>(), spellings = Spellings.new()
  while rows.next() {
    if rows.row.all(value => is_blank(value)) { continue }
    if rows.row.size != headings.size { fail Problem.wrong_cell_count(rows.line) }
    sentence = read_row(headings, rows.row, edit spellings)
    if sentence.id.is_empty() { fail Problem.blank_cell(rows.line, "id") }
    if is_blank(sentence.text) { fail Problem.blank_cell(rows.line, "sentence") }
    if not ids.add(sentence.id) { fail Problem.repeated_id(rows.line, sentence.id) }
    sentences.push(sentence)
  }

  sentences
}

fn check_headings(headings: [Text]) {
  for column in Column.all {
    count = headings.count(heading => heading == column.name)
    if count == 0 and column.is_required { fail Problem.no_column(column.name) }
    if count > 1 { fail Problem.repeated_column(column.name) }
  }
}

fn read_row(headings: [Text], row: [Text], edit spellings: Spellings) -> Sentence {
  words = spellings.read_tags(:word, cell(headings, row, :words))
  patterns = spellings.read_tags(:pattern, cell(headings, row, :patterns))
  Sentence(
    unicode.trim(cell(headings, row, :id)),
    cell(headings, row, :sentence),
    words + patterns,
    translation: unicode.trim(cell(headings, row, :translation)),
    speaker: unicode.trim(cell(headings, row, :speaker)),
  )
}

// An optional column that's left out is blank in every row.
fn cell(headings: [Text], row: [Text], column: Column) -> Str {
  if headings.find(column.name) is some(at) { row[at] } else { "" }
}

fn is_blank(text: Str) -> Bool { unicode.trim(text).is_empty() }
