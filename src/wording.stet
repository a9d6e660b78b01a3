// Finds a sentence's tagged words in its text, so that they can be colored. The tags alone decide
// what's new, so a tag that can't be found here is still counted.
import unicode
import ./collection { Sentence }
import ./tags { Tag }

// `between` is the spaces and punctuation around words.
pub type Role = tagged(Tag) | untagged | between

pub data Piece { text: Text, role: Role }

data Token { start: Size, end: Size, key: Text }

// Cuts the text into pieces, which give it back exactly when they're joined.
pub fn pieces(sentence: Sentence) -> List<Piece> {
  claim result.flat_map(piece => piece.text.bytes) == sentence.text.bytes

  text = sentence.text
  words = tokens(text)
  keys = words.map(word => word.key)
  phrases = sentence.tags.filter(tag => tag.kind is :word).map(tag => (tag, keys_of(tag)))
  var cut = List<Piece>(), next = 0, done = 0
  while next < words.size {
    invariant 0 <= done <= text.size
      and cut.flat_map(piece => piece.text.bytes) == text.bytes[..done]
    invariant 0 <= next and (next >= words.size or done <= words[next].start)

    (role, length) = longest_match(phrases, text, words[next..], keys[next..])
    (start, end) = (words[next].start, words[next + length - 1].end)
    if start > done { cut.push(Piece { text: text[done..start], role: :between }) }
    cut.push(Piece { text: text[start..end], role })
    (next, done) = (next + length, end)
  }

  if done < text.size { cut.push(Piece { text: text[done..], role: :between }) }
  cut
}

// Words that no tag matches. A learner meets them, but they count only in choosing bridges.
pub fn untagged(sentence: Sentence) -> List<Text> {
  pieces(sentence).filter(piece => piece.role is :untagged).map(piece => piece.text)
}

// Capitals don't make another word, and macrons do.
pub fn untagged_count(sentence: Sentence) -> Size {
  Set.of(untagged(sentence).map(word => tags.key(word))).size
}

// The role of the words that `words` starts with, and how many words that covers.
fn longest_match(
  phrases: [(Tag, List<Text>)],
  text: Str,
  words: [Token],
  keys: [Text],
) -> (Role, Size) {
  var role = Role.untagged, length = 0
  for (tag, phrase) in phrases {
    if phrase.size > length
        and keys.first_items(phrase.size) == phrase
        and has_its_hyphens(tag, text[..words[0].start], text[words[phrase.size - 1].end..]) {
      (role, length) = (:tagged(tag), phrase.size)
    }
  }

  (role, max(length, 1))
}

// The ending "-a" isn't the word "a", nor is the prefix "kai-" the word "kai".
fn has_its_hyphens(tag: Tag, before: Str, after: Str) -> Bool {
  (before.ends_with("-") or not spoken(tag).starts_with("-"))
    and (after.starts_with("-") or not spoken(tag).ends_with("-"))
}

// A note in brackets, as in "kī (say)", tells two meanings apart, and isn't in the sentence.
fn spoken(tag: Tag) -> Str { tag.name.cut('(').0.trim() }

fn keys_of(tag: Tag) -> List<Text> { tokens(spoken(tag)).map(token => token.key) }

fn tokens(text: Str) -> List<Token> {
  claim every at in 1..result.size { result[at - 1].end <= result[at].start }

  var found = List<Token>(), start = 0
  for (at, c) in unicode.char_indices("{text} ") {
    invariant found.is_empty() or found[found.size - 1].end <= start

    if not c.is_space() and not unicode.is_punctuation_or_symbol(c) { continue }
    if at > start {
      // What has only invisible characters isn't a word.
      key = tags.key(text[start..at])
      if not key.is_empty() { found.push(Token { start, end: at, key }) }
    }

    start = at + c.utf8_size()
  }

  found
}
