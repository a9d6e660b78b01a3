// The teachers' collection of sentences, which they keep in a spreadsheet. Nothing can change a
// sentence once it has been read.
import csv
import unicode
import ./tags { Spellings, Tag }

pub type Sentence {
  pub readonly id: Text,
  pub readonly text: Text,
  pub readonly translation: Text,
  pub readonly speaker: Text,
  pub readonly tags: List<Tag>,
}
  // A word that's said or tagged twice in one sentence is still one word to learn.
  claim every tag in @tags { @tags.count(other => other == tag) == 1 }

pub fn Sentence.new(
  id: Str,
  text: Str,
  tagged: [Tag],
  translation: Str = "",
  speaker: Str = "",
) -> Sentence {
  claim result.id == id and result.text == text
  claim every tag: Tag { result.tags.has(tag) == tagged.has(tag) }

  var distinct = List<Tag>()
  for tag in tagged { distinct.push_unique(tag) }
  Sentence { id, text, translation, speaker, tags: distinct }
}

// `search_key` comes from `tags.key`, so capitals don't matter and macrons do.
pub fn Sentence.mentions(self, search_key: Str) -> Bool {
  tags.key("{@text} {@translation} {@speaker} {tags.listed(@tags)}").contains(search_key)
}

table Column  | is_required: Bool {
  id          | true
  sentence    | true
  words       | true
  patterns    | false
  translation | false
  speaker     | false
}

pub type Problem =
  | no_column(name: Text)
  | blank_cell(line: Int, column: Text)
  | repeated_column(name: Text)
  | wrong_cell_count(line: Int)
  | repeated_id(line: Int, id: Text)

pub Problem is Shown {
  fn text(self) -> LogLine {
    match self {
      :no_column(name) => "the first row has no column called {name}"
      :repeated_column(name) => "the first row has two columns called {name}"
      :wrong_cell_count(line) => "line {line} doesn't have one cell for each column"
      :blank_cell(line, column) => "line {line} has no {column}"
      :repeated_id(line, id) => "line {line} has the id {id}, which an earlier sentence has"
    }
  }
}

pub spec fn has_distinct_ids(sentences: [Sentence]) -> Bool {
  sentences.all_distinct(sentence => sentence.id)
}

spec fn is_heading(written: [u8], column: Column) -> Bool {
  written.size <= Size.max_items()
    and written.utf8() is some(heading)
    and tags.key(heading) == column.name
}

spec fn is_blank_cell(written: [u8]) -> Bool {
  written.size <= Size.max_items() and written.utf8() is some(value) and is_blank(value)
}

// The sentences are the cells in this column, of all the rows that aren't blank.
spec fn are_cells(sentences: [Sentence], rows: [List<List<u8>>], column: Int) -> Bool {
  filled = rows.filter(row => not row.all(written => is_blank_cell(written)))
  sentences.size == filled.size and every at, sentence in sentences {
    filled[at].get(column) is some(written) and written == sentence.text
  }
}

// Reads a spreadsheet that was saved as CSV. Columns that aren't named here are the teachers' own.
pub fn parse(text: Str) -> List<Sentence> {
  claim if succeeds { has_distinct_ids(result) }

  // Each sentence is, byte for byte, the cell of a row under the heading "sentence", in the order
  // of the rows. Only blank rows are left out.
  spec sheet = csv.table_of(csv.without_bom(text, true), separator_of(text))
  claim if succeeds {
    any column in 0..sheet[0].size {
      is_heading(sheet[0][column], :sentence) and are_cells(result, sheet[1..], column)
    }
  }

  var rows = csv.reader(text, separator_of(text))
  headings = if rows.next() { rows.row.map(heading => tags.key(heading)) } else { [] }
  check_headings(headings)

  var sentences = List<Sentence>(), ids = Set<Text>(), spellings = Spellings.new()
  spec text_column = headings.find("sentence") else 0
  spec var done = 1
  prove is_heading(sheet[0][text_column], :sentence)
  while rows.next() {
    invariant not rows.is_exact() and rows.separator_byte() == separator_of(text)
    invariant 1 <= done <= sheet.size
      and csv.table_of(rows.remaining(), separator_of(text)) == sheet[done..]
    invariant are_cells(sentences, sheet[1..done], text_column)
    invariant has_distinct_ids(sentences) and every earlier in sentences { ids.has(earlier.id) }

    prove done < sheet.size and rows.row.size == sheet[done].size
    prove every at, value in rows.row { sheet[done][at] == value }
    prove every at, value in rows.row { is_blank_cell(sheet[done][at]) == is_blank(value) }
    prove sheet[1..done + 1] == sheet[1..done] + [sheet[done]]
    spec done += 1
    if rows.row.all(value => is_blank(value)) { continue }
    if rows.row.size != headings.size { fail Problem.wrong_cell_count(rows.line) }
    sentence = read_row(headings, rows.row, edit spellings)
    if sentence.id.is_empty() { fail Problem.blank_cell(rows.line, "id") }
    if is_blank(sentence.text) { fail Problem.blank_cell(rows.line, "sentence") }
    if not ids.add(sentence.id) { fail Problem.repeated_id(rows.line, sentence.id) }
    sentences.push(sentence)
  }

  sentences
}

// Sentences and tags are full of commas and semicolons, so only the headings show the separator.
fn separator_of(text: Str) -> csv.Separator { csv.guess_separator(text.cut('\n').0) }

fn check_headings(headings: [Text]) {
  claim if succeeds { headings.has("sentence") }

  for column in Column.all {
    count = headings.count(heading => heading == column.name)
    if count == 0 and column.is_required { fail Problem.no_column(column.name) }
    if count > 1 { fail Problem.repeated_column(column.name) }
  }
}

fn read_row(headings: [Text], row: [Text], edit spellings: Spellings) -> Sentence {
  claim if headings.find("sentence") is some(at) { row.get(at) == result.text }

  words = spellings.read_tags(:word, cell(headings, row, :words))
  patterns = spellings.read_tags(:pattern, cell(headings, row, :patterns))
  Sentence(
    unicode.trim(cell(headings, row, :id)),
    cell(headings, row, :sentence),
    words + patterns,
    translation: unicode.trim(cell(headings, row, :translation)),
    speaker: unicode.trim(cell(headings, row, :speaker)),
  )
}

// An optional column that's left out is blank in every row.
fn cell(headings: [Text], row: [Text], column: Column) -> Str {
  if headings.find(column.name) is some(at) { row[at] } else { "" }
}

fn is_blank(text: Str) -> Bool { unicode.trim(text).is_empty() }
