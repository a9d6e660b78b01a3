// The words and patterns that teachers tag in a sentence, and when two tags are the same one.
import unicode

pub type Kind = word | pattern

pub data Tag { kind: Kind, name: Text }

// Patterns go in angle quotes, to tell them from words.
pub fn listed(tagged: [Tag]) -> Text {
  tagged.map(tag => if tag.kind is :word { tag.name } else { "‹{tag.name}›" }).join(", ")
}

// Two spellings have the same key if they differ only in capitals, in spacing, or in whether a
// macron was typed as part of its vowel or after it. The macron itself always counts.
pub fn key(spelling: Str) -> Text { unicode.name_key(tidy(spelling)) }

// Pasted text can hold invisible characters, which would make a known word seem new.
fn tidy(spelling: Str) -> Text {
  var visible = ""
  for c in spelling.chars {
    if not unicode.is_default_ignorable(c) { visible.push_char(c) }
  }

  unicode.nfc(unicode.words(visible).join(" "))
}

// Gives every tag the spelling that it had when it was first seen, so that `==` can compare tags.
pub type Spellings { first_seen: Map<(Kind, Text), Tag> = Map() }

pub fn Spellings.new() -> Spellings { Spellings {} }

// Reads a cell such as "he; kurī; tēnei". Commas separate words too, but a pattern may have one.
pub fn Spellings.read_tags(edit self, kind: Kind, cell: Str) -> List<Tag> {
  var tags = List<Tag>()
  for spelling in unicode.split_where(cell, c => c == ';' or (c == ',' and kind is :word)) {
    name = tidy(spelling)
    if name.is_empty() { continue }
    tags.push(@first_seen.get_or_insert((kind, key(name)), Tag { kind, name }))
  }

  tags
}
