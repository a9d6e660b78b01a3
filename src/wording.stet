// Finds a sentence's tagged words in its text, so that they can be colored. The tags alone decide
// what's new, so a tag that can't be found here is still counted.
import unicode
import ./collection { Sentence }
import ./tags { Tag }

// A word, or the spaces and punctuation beside one. It has several tags where phrases overlap.
pub data Piece { text: Str, is_word: Bool, tags: List<Tag> }

pub fn Piece.is_new(self, fresh: [Tag]) -> Bool { @tags.any(tag => fresh.has(tag)) }

data Token { start: Size, end: Size, key: Text }

// A word's tag, as it would be written in a sentence.
data Phrase { tag: read Tag, text: Str, words: List<Token> }

// A tag that's been found. `end` is the position of the first word after it.
data Match { tag: read Tag, end: Size }

// Pasted text may have a hyphen, a non-breaking hyphen or an en dash for the keyboard's hyphen.
const hyphens = ["-", "\u{2010}", "\u{2011}", "\u{2013}"]

// Cuts the text into pieces, which give it back exactly when they're joined.
pub fn pieces(sentence: Sentence) -> List<Piece> {
  claim result.flat_map(piece => piece.text.bytes) == sentence.text.bytes

  text = sentence.text
  words = tokens(text)
  phrases = phrases_of(sentence.tags)
  var cut = List<Piece>(), open = List<Match>(), done = 0
  for at, word in words {
    invariant 0 <= done <= text.size
      and cut.flat_map(piece => piece.text.bytes) == text.bytes[..done]
    invariant at >= words.size or done <= words[at].start

    open.retain(earlier => earlier.end > at)
    if word.start > done {
      cut.push(Piece { text: text[done..word.start], is_word: false, tags: tags_of(open) })
    }

    // A tag that lies wholly inside a longer one isn't matched there.
    if best_match(phrases, text, words, at) is some(found)
        and open.all(earlier => earlier.end < found.end) {
      open.push(found)
    }

    cut.push(Piece { text: text[word.start..word.end], is_word: true, tags: tags_of(open) })
    done = word.end
  }

  if done < text.size {
    cut.push(Piece { text: text[done..], is_word: false, tags: [] })
  }

  cut
}

fn tags_of(matches: [Match]) -> List<Tag> { matches.map(found => copy found.tag) }

// Words that no tag matches. A learner meets them, but they count only in choosing bridges.
pub fn untagged(sentence: Sentence) -> List<Text> {
  pieces(sentence).filter(piece => piece.is_word and piece.tags.is_empty()).map(piece => piece.text)
}

// Capitals don't make another word, and macrons do.
pub fn untagged_count(sentence: Sentence) -> Size {
  Set.of(untagged(sentence).map(word => tags.caseless_text(word))).size
}

// Of the tags that start at this word, it's the longest, and then the one with most hyphens, so
// that "-a" and not "a" has the end of "kite-a".
fn best_match(phrases: [Phrase], text: Str, words: [Token], at: Size) -> Match? {
  key = words[at].key
  var best: read Phrase? = none
  for phrase in phrases {
    // Nearly every tag is ruled out by its first word, which is quick to see.
    if phrase.words[0].key != key or not phrase.matches(text, words[at..]) { continue }
    if best is not some(other) or phrase.rank() > other.rank() { best = phrase }
  }

  best.map(phrase => Match { tag: phrase.tag, end: at + phrase.words.size })
}

fn Phrase.rank(self) -> (Int, Int) { (@words.size, hyphen_count(@text)) }

fn phrases_of(tagged: [Tag]) -> List<Phrase> {
  var phrases = List<Phrase>()
  for tag in tagged {
    if tag.kind is not :word { continue }

    // A note in brackets, as in "kī (say)", tells two meanings apart, and isn't in the sentence.
    text = tag.name.cut('(').0.trim()
    words = tokens(text)
    if not words.is_empty() { phrases.push(Phrase { tag, text, words }) }
  }

  phrases
}

// Whether the text has this phrase at the start of `words`.
fn Phrase.matches(self, text: Str, words: [Token]) -> Bool {
  if @words.size > words.size { return false }
  for at, word in @words {
    if word.key != words[at].key { return false }
    if at > 0 and not fits(gap_before(@text, @words, at), gap_before(text, words, at)) {
      return false
    }
  }

  // The ending "-a" isn't the word "a", nor is the prefix "kai-" the word "kai".
  (before, after) = (text[..words[0].start], text[words[@words.size - 1].end..])
  (not starts_with_hyphen(@text) or ends_with_hyphen(before))
    and (not ends_with_hyphen(@text) or starts_with_hyphen(after))
}

fn gap_before(text: Str, words: [Token], at: Size) -> Str {
  text[words[at - 1].end..words[at].start]
}

// A hyphen inside a tag matches only a hyphen. If it joins two words there, it has to in the text,
// so "kite-a" is neither "kite a" nor "kite - a".
fn fits(in_tag: Str, in_text: Str) -> Bool {
  if hyphens.has(in_tag) { return hyphens.has(in_text) }
  hyphen_count(in_tag) == 0 or hyphen_count(in_text) > 0
}

fn hyphen_count(text: Str) -> Int { hyphens.sum(hyphen => text.count(hyphen)) }

fn starts_with_hyphen(text: Str) -> Bool { hyphens.any(hyphen => text.starts_with(hyphen)) }

fn ends_with_hyphen(text: Str) -> Bool { hyphens.any(hyphen => text.ends_with(hyphen)) }

fn tokens(text: Str) -> List<Token> {
  claim every at in 1..result.size { result[at - 1].end <= result[at].start }

  var found = List<Token>(), start = 0
  for (at, c) in unicode.char_indices("{text} ") {
    invariant found.is_empty() or found[found.size - 1].end <= start

    if not c.is_space() and not unicode.is_punctuation_or_symbol(c) { continue }
    if at > start {
      // What has only invisible characters isn't a word.
      key = tags.caseless_text(text[start..at])
      if not key.is_empty() { found.push(Token { start, end: at, key }) }
    }

    start = at + c.utf8_size()
  }

  found
}
