// The words and patterns that teachers tag in a sentence, and when two tags are the same one.
import unicode
import unicode/forms

pub type Kind = word | pattern

pub data Tag { kind: Kind, name: Text }

// Patterns go in angle quotes, to tell them from words.
pub fn listed(tagged: [Tag]) -> Text {
  tagged.map(tag => if tag.kind is :word { tag.name } else { "‹{tag.name}›" }).join(", ")
}

// Each of the next three leaves out more of how a spelling was typed than the one before it, but a
// macron always counts.

// Pasted text can hold invisible characters, which would make a known word seem new. This also
// evens out the spaces, and whether a macron was typed as part of its vowel or after it.
fn visible_text(spelling: Str) -> Text {
  var visible = ""
  for c in spelling.chars {
    if not unicode.is_default_ignorable(c) { visible.push_char(c) }
  }

  unicode.nfc(unicode.words(visible).join(" "))
}

// For searching, and for comparing headings or the words of a sentence.
pub fn caseless_text(spelling: Str) -> Text { unicode.name_key(visible_text(spelling)) }

// A space counts only between words, so "kī(say)" is the same tag as "kī (say)".
fn same_tag_key(spelling: Str) -> Text {
  var kept = "", is_after_word = false, is_after_space = false
  for c in caseless_text(spelling).chars {
    if c != ' ' {
      is_in_word = not unicode.is_punctuation_or_symbol(c)
      if is_after_space and is_after_word and is_in_word { kept.push(' ') }
      kept.push_char(c)
      is_after_word = is_in_word
    }

    is_after_space = c == ' '
  }

  kept
}

// A spelling's vowels in small letters, each followed by its macron (U+0304) if it has one.
// Unicode's decomposition takes "ā" apart, so it doesn't matter how that was typed.
pub spec fn vowels_of(spelling: [u8]) -> [Int] {
  forms.normalize_spec(:nfkd, utf8_chars(spelling))
    .map(code => if 'A' <= code <= 'Z' { code - 'A' + 'a' } else { code })
    .filter(code => code is 'a' | 'e' | 'i' | 'o' | 'u' | 0x304)
}

fn vowels(spelling: Str) -> List<Int> {
  claim result == vowels_of(spelling)

  proof forms.form_matches_spec(:nfkd, spelling)
  letters = unicode.nfkd(spelling).char_list()
  var codes = letters.map(c => Int(c.lower_ascii()))
  prove codes == letters
    .map(c => Int(u32(c)))
    .map(code => if 'A' <= code <= 'Z' { code - 'A' + 'a' } else { code })
  codes.retain(code => code is 'a' | 'e' | 'i' | 'o' | 'u' | 0x304)
  codes
}

// The tag has every long and short vowel just where the spelling has it.
pub spec fn stands_for(tag: Tag, kind: Kind, spelling: [u8]) -> Bool {
  tag.kind == kind and vowels_of(tag.name) == vowels_of(spelling)
}

// Words that differ by a long-vowel mark are never one tag.
pub proof fn lengths_stay_apart(tag: Tag, kind: Kind, a: Str, b: Str) {
  require vowels_of(a) != vowels_of(b)
  claim not (stands_for(tag, kind, a) and stands_for(tag, kind, b))
}

pub data ExcuseKey { tag_key: Text, vowels: List<Int> }

// An excuse is saved as its word's name. Names have one key if `read_tags` makes them one tag.
pub fn excuse_key(name: Str) -> ExcuseKey {
  // So words that differ by a long-vowel mark never have the same key.
  claim result.vowels == vowels_of(name)

  ExcuseKey { tag_key: same_tag_key(name), vowels: vowels(name) }
}

// Gives every tag the spelling that it had when it was first seen, so that `==` can compare tags.
pub type Spellings {
  first_seen: Map<(Kind, Text), Tag> = Map(),
  // The tag for each spelling that has been read. Most come up often, and are slow to work out.
  as_typed: Map<(Kind, Text), Tag> = Map(),
}
  claim every (kind, spelling), tag in @as_typed {
    stands_for(tag, kind, spelling) and not is_no_tag(kind, spelling)
  }

pub fn Spellings.new() -> Spellings { Spellings {} }

fn is_line_break(c: Char) -> Bool { c is '\n'..='\r' | '\u{85}' | '\u{2028}' | '\u{2029}' }

// Commas separate words too, but a pattern may have one. A note in brackets is never cut.
fn split(kind: Kind, cell: Str) -> List<Str> {
  // A closing bracket takes back the cuts since its opening one, so a stray bracket does no harm.
  var cuts = List<(Size, Char)>(), cuts_before_note = List<Size>()
  for (at, c) in unicode.char_indices(cell) {
    if c == ';' or is_line_break(c) or (c == ',' and kind is :word) { cuts.push((at, c)) }
    if c == '(' { cuts_before_note.push(cuts.size) }
    if c == ')' and cuts_before_note.pop() is some(count) { cuts.truncate(count) }
  }

  var spellings = List<Str>(), start = 0
  for (at, separator) in cuts {
    spellings.push(cell[start..at])
    start = at + separator.utf8_size()
  }

  spellings.push(cell[start..])
  spellings
}

// A word that's copied from the end of a sentence may bring the sentence's last mark with it.
fn shown_name(kind: Kind, spelling: Str) -> Text {
  claim result.is_empty() == is_no_tag(kind, spelling)

  name = visible_text(spelling)
  if kind is :word { name.trim_end_chars(ascii_set(".?! ")) } else { name }
}

spec fn is_no_tag(kind: Kind, spelling: Str) -> Bool {
  every byte in visible_text(spelling).bytes { kind is :word and byte is '.' | '?' | '!' | ' ' }
}

// An encoding with no long vowels saves each as "?". This finds the first word in a cell with one
// before a letter, as it's spelled there, since `read_tags` may know "k?k" as an earlier "k? k".
pub fn word_with_lost_macrons(cell: Str) -> Text? {
  if not has_lost_macron(cell) { return none }
  visible_text(try split(:word, cell).first_where(spelling => has_lost_macron(spelling)))
}

fn has_lost_macron(text: Str) -> Bool {
  var is_after_mark = false
  for c in text[text.find_or_end('?')..].chars {
    if is_after_mark and unicode.is_default_ignorable(c) { continue }
    if is_after_mark and unicode.is_letter(c) { return true }
    is_after_mark = c == '?'
  }

  false
}

// Each tag comes from a spelling in the cell, and each spelling has its tag, unless it's blank or
// is a word's and has only stops.
pub spec fn are_tags_of(tagged: [Tag], kind: Kind, cell: Str) -> Bool {
  (every tag in tagged {
    tag.kind != kind or any spelling in split(kind, cell) { stands_for(tag, kind, spelling) }
  })
    and every spelling in split(kind, cell) {
      is_no_tag(kind, spelling) or any tag in tagged { stands_for(tag, kind, spelling) }
    }
}

// Reads a cell such as "he; kurī; tēnei".
pub fn Spellings.read_tags(edit self, kind: Kind, cell: Str) -> List<Tag> {
  claim are_tags_of(result, kind, cell) and every tag in result { tag.kind == kind }

  var tags = List<Tag>()
  for spelling in split(kind, cell) {
    if @tag_for(kind, spelling) is some(tag) { tags.push(tag) }
  }

  tags
}

fn Spellings.tag_for(edit self, kind: Kind, spelling: Str) -> Tag? {
  claim (result is none) == is_no_tag(kind, spelling)
  claim if result is some(tag) { stands_for(tag, kind, spelling) }

  if @as_typed.get((kind, spelling)) is some(tag) { return tag }
  name = shown_name(kind, spelling)
  if name.is_empty() { return none }
  known = @first_seen.get_or_insert((kind, same_tag_key(name)), Tag { kind, name })
  tag = keeping_vowels(known, kind, spelling)
  @as_typed[(kind, spelling)] = tag
  tag
}

// `same_tag_key` rests on Unicode rules that a proof can't follow, so it only proposes a tag. If
// that ever had other vowels than the teacher wrote, the spelling would be a tag of its own.
fn keeping_vowels(proposed: Tag, kind: Kind, spelling: Str) -> Tag {
  claim stands_for(result, kind, spelling)
  claim if stands_for(proposed, kind, spelling) { result == proposed }

  has_same_vowels = proposed.name == spelling or vowels(proposed.name) == vowels(spelling)
  if proposed.kind == kind and has_same_vowels { proposed } else { Tag { kind, name: spelling } }
}
