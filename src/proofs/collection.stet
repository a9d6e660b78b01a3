// Steps in the proof that each sentence comes from its row.
part of collection

// The code finds the same cell in what it has read as the claim does in the file's bytes.
proof fn same_cell(
  top: [List<u8>],
  written: [List<u8>],
  headings: [Text],
  row: [Text],
  column: Column,
) {
  require headings.size == top.size, row.size == written.size, row.size == headings.size
  require headings.size <= Size.max_items()
  require every at, heading in headings { heading == tags.caseless_text(text_of(top[at])) }
  require every at, value in row { text_of(written[at]) == value }
  claim cell_under(top, written, column) == cell(headings, row, column)

  prove top.find_where(heading => tags.caseless_text(text_of(heading)) == column.name)
    == headings.find(column.name)
}

proof fn one_more_row(sentences: [Sentence], sheet: [List<List<u8>>], done: Int) {
  require 1 <= done < sheet.size, are_read_from(sentences, sheet[0], sheet[1..done])
  claim if is_blank_row(sheet[done]) { are_read_from(sentences, sheet[0], sheet[1..done + 1]) }
  claim every next: Sentence {
    if not is_blank_row(sheet[done]) and is_read_from(next, sheet[0], sheet[done]) {
      are_read_from(sentences + [next], sheet[0], sheet[1..done + 1])
    }
  }
}
