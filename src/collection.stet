// The teachers' collection of sentences, which they keep in a spreadsheet. Nothing can change a
// sentence once it has been read.
part proofs/collection

import csv
import unicode
import ./tags { Spellings, Tag, are_tags_of }

pub type Sentence {
  pub readonly id: Text,
  pub readonly text: Text,
  pub readonly translation: Text,
  pub readonly speaker: Text,
  pub readonly tags: List<Tag>,
}
  // A word that's said or tagged twice in one sentence is still one word to learn.
  claim every tag in @tags { @tags.count(other => other == tag) == 1 }

pub fn Sentence.new(
  id: Str,
  text: Str,
  tagged: [Tag],
  translation: Str = "",
  speaker: Str = "",
) -> Sentence {
  claim result.id == id and result.text == text
  claim every tag: Tag { result.tags.has(tag) == tagged.has(tag) }

  var distinct = List<Tag>()
  for tag in tagged { distinct.push_unique(tag) }
  Sentence { id, text, translation, speaker, tags: distinct }
}

// `search_key` comes from `tags.caseless_text`, so capitals don't matter and macrons do.
pub fn Sentence.mentions(self, search_key: Str) -> Bool {
  tags.caseless_text("{@text} {@translation} {@speaker} {tags.listed(@tags)}").contains(search_key)
}

table Column  | is_required: Bool {
  id          | true
  sentence    | true
  words       | true
  patterns    | false
  translation | false
  speaker     | false
}

pub type Problem =
  | no_column(name: Text)
  | blank_cell(line: Int, column: Text)
  | repeated_column(name: Text)
  | wrong_cell_count(line: Int)
  | repeated_id(line: Int, id: Text)
  | lost_macrons(line: Int, tag: Text)

pub Problem is Shown {
  fn text(self) -> LogLine {
    match self {
      :no_column(name) => "the first row has no column called {name}"
      :repeated_column(name) => "the first row has two columns called {name}"
      :wrong_cell_count(line) => "line {line} doesn't have one cell for each column"
      :blank_cell(line, column) => "line {line} has no {column}"
      :repeated_id(line, id) => "line {line} has the id {id}, which an earlier sentence has"
      :lost_macrons(line, tag) =>
        "line {line} has the tag {tag}, so macrons may have been lost. Save it as CSV UTF-8"
    }
  }
}

// What a teacher should be told about a spreadsheet that's accepted.
pub table Caution    | message: Str {
  no_patterns_column | "There's no patterns column, so only words are counted."
}

pub data Spreadsheet { sentences: Frozen<List<Sentence>>, caution: Caution? }

pub spec fn has_distinct_ids(sentences: [Sentence]) -> Bool {
  sentences.all_distinct(sentence => sentence.id)
}

spec fn text_of(written: [u8]) -> Str {
  if written.size <= Size.max_items() and written.utf8() is some(value) { value } else { "" }
}

spec fn cell_under(headings: [List<u8>], row: [List<u8>], column: Column) -> Str {
  at = headings.find_where(heading => tags.caseless_text(text_of(heading)) == column.name)
    else return ""
  if at < row.size { text_of(row[at]) } else { "" }
}

// The sentence is its cell, byte for byte, and its tags keep the vowels that their cells have.
spec fn is_read_from(sentence: Sentence, headings: [List<u8>], row: [List<u8>]) -> Bool {
  opaque
  sentence.text == cell_under(headings, row, :sentence)
    and are_tags_of(sentence.tags, :word, cell_under(headings, row, :words))
    and are_tags_of(sentence.tags, :pattern, cell_under(headings, row, :patterns))
}

spec fn is_blank_row(row: [List<u8>]) -> Bool { row.all(written => is_blank(text_of(written))) }

// There's one sentence for each row that isn't blank, in the same order.
spec fn are_read_from(sentences: [Sentence], headings: [List<u8>], rows: [List<List<u8>>]) -> Bool {
  opaque
  filled = rows.filter(row => not is_blank_row(row))
  sentences.size == filled.size
    and every at, sentence in sentences { is_read_from(sentence, headings, filled[at]) }
}

// Reads a spreadsheet that was saved as CSV. Columns that aren't named here are the teachers' own.
pub fn parse(text: Str) -> Spreadsheet {
  spec sheet = csv.table_of(csv.without_bom(text, true), separator_of(text))
  claim if succeeds {
    sheet.size >= 1 and are_read_from(result.sentences.value, sheet[0], sheet[1..])
  }

  claim if succeeds { has_distinct_ids(result.sentences.value) }

  var rows = csv.reader(text, separator_of(text))
  headings = if rows.next() { rows.row.map(heading => tags.caseless_text(heading)) } else { [] }
  check_headings(headings)
  prove sheet.size >= 1 and headings.size == sheet[0].size
  prove every at, heading in headings { heading == tags.caseless_text(text_of(sheet[0][at])) }

  var sentences = List<Sentence>(), ids = Set<Text>(), spellings = Spellings.new()
  spec var done = 1
  while rows.next() {
    invariant not rows.is_exact() and rows.separator_byte() == separator_of(text)
    invariant 1 <= done <= sheet.size
      and csv.table_of(rows.remaining(), separator_of(text)) == sheet[done..]
    invariant are_read_from(sentences, sheet[0], sheet[1..done])
    invariant has_distinct_ids(sentences) and every earlier in sentences { ids.has(earlier.id) }

    prove done < sheet.size and rows.row.size == sheet[done].size
    prove every at, value in rows.row { text_of(sheet[done][at]) == value }
    spec written = sheet[done]
    prove is_blank_row(written) == rows.row.all(value => is_blank(value))
    proof one_more_row(sentences, sheet, done)
    spec done += 1
    if rows.row.all(value => is_blank(value)) { continue }
    if rows.row.size != headings.size { fail Problem.wrong_cell_count(rows.line) }
    sentence = read_row(headings, rows.row, edit spellings)
    prove is_read_from(sentence, sheet[0], written) by {
      same_cell(sheet[0], written, headings, rows.row, :sentence)
      same_cell(sheet[0], written, headings, rows.row, :words)
      same_cell(sheet[0], written, headings, rows.row, :patterns)
    }

    if sentence.id.is_empty() { fail Problem.blank_cell(rows.line, "id") }
    if is_blank(sentence.text) { fail Problem.blank_cell(rows.line, "sentence") }
    if not ids.add(sentence.id) { fail Problem.repeated_id(rows.line, sentence.id) }
    if tags.word_with_lost_macrons(cell(headings, rows.row, :words)) is some(tag) {
      fail Problem.lost_macrons(rows.line, tag)
    }

    sentences.push(sentence)
  }

  // Without that column no patterns are found, even if another column is full of them.
  caution: Caution? = if headings.has(Column.patterns.name) { none } else { :no_patterns_column }
  Spreadsheet { sentences: Frozen.of(sentences), caution }
}

const separators: List<csv.Separator> = [',', ';', '\t', '|']

// Any cell may be full of commas and semicolons, so this picks the one that shows our columns.
fn separator_of(text: Str) -> csv.Separator {
  separators.max_by(separator => columns_found(text, separator)) else panic("the list isn't empty")
}

// How many of our columns the first row has, or -1 if it can't be read with this separator.
fn columns_found(text: Str, separator: csv.Separator) -> Int {
  var rows = csv.reader(text, separator)
  _ = rows.next() catch _ { return -1 }
  rows.row.count(heading => Column.from_name(tags.caseless_text(heading)) is not none)
}

fn check_headings(headings: [Text]) {
  claim if succeeds { headings.has("sentence") }

  for column in Column.all {
    count = headings.count(heading => heading == column.name)
    if count == 0 and column.is_required { fail Problem.no_column(column.name) }
    if count > 1 { fail Problem.repeated_column(column.name) }
  }
}

fn read_row(headings: [Text], row: [Text], edit spellings: Spellings) -> Sentence {
  claim result.text == cell(headings, row, :sentence)
  claim are_tags_of(result.tags, :word, cell(headings, row, :words))
  claim are_tags_of(result.tags, :pattern, cell(headings, row, :patterns))

  words = spellings.read_tags(:word, cell(headings, row, :words))
  patterns = spellings.read_tags(:pattern, cell(headings, row, :patterns))
  Sentence(
    unicode.trim(cell(headings, row, :id)),
    cell(headings, row, :sentence),
    words + patterns,
    translation: unicode.trim(cell(headings, row, :translation)),
    speaker: unicode.trim(cell(headings, row, :speaker)),
  )
}

// An optional column that's left out is blank in every row.
fn cell(headings: [Text], row: [Text], column: Column) -> Str {
  if headings.find(column.name) is some(at) { row[at] } else { "" }
}

fn is_blank(text: Str) -> Bool { unicode.trim(text).is_empty() }
