// Finds a sentence's tagged words in its text, so that they can be colored. The tags alone decide
// what's new, so a tag that can't be found here is still counted.
import unicode
import ./collection { Sentence }
import ./tags { Tag }

// A word, or the spaces and punctuation beside one. It has several tags where phrases overlap.
pub data Piece { text: Str, is_word: Bool, tags: List<Tag> }

pub fn Piece.is_new(self, fresh: [Tag]) -> Bool { @tags.any(tag => fresh.has(tag)) }

// Cuts the text into pieces, which give it back exactly when they're joined.
pub fn pieces(sentence: Sentence) -> List<Piece> {
  claim result.flat_map(piece => piece.text.bytes) == sentence.text.bytes

  text = sentence.text
  said = Wording(text)
  phrases = phrases_of(sentence.tags)
  matches = find_matches(phrases, said)
  var cut = List<Piece>(), done = 0
  cut.reserve(2 * said.words.size + 1)
  for at, word in said.words {
    invariant 0 <= done <= text.size
      and cut.flat_map(piece => piece.text.bytes) == text.bytes[..done]
    invariant at >= said.words.size or done <= said.words[at].start

    if word.start > done {
      across = tags_over(matches, at - 1, at)
      cut.push(Piece { text: text[done..word.start], is_word: false, tags: across })
    }

    over = tags_over(matches, at, at)
    cut.push(Piece { text: text[word.start..word.end], is_word: true, tags: over })
    done = word.end
  }

  if done < text.size {
    cut.push(Piece { text: text[done..], is_word: false, tags: [] })
  }

  cut
}

// Words that no tag matches. A learner meets them, so they count against a bridge and keep a
// sentence out of a plan. Everything else goes by the tags alone.
pub fn untagged(sentence: Sentence) -> List<Text> {
  pieces(sentence).filter(piece => piece.is_word and piece.tags.is_empty()).map(piece => piece.text)
}

// Capitals don't make another word, and macrons do.
pub fn untagged_count(sentence: Sentence) -> Size {
  Set.of(untagged(sentence).map(word => tags.caseless_text(word))).size
}

data Token { start: Size, end: Size, key: Text }

// The text of a sentence or a tag, and the words in it.
data Wording { text: Str, words: List<Token> }

fn Wording.new(text: Str) -> Wording { Wording { text, words: tokens(text) } }

// What comes just before this word. The gap after the last word is at `words.size`.
fn Wording.gap(self, at: Size) -> Str {
  start = if at == 0 { 0 } else { @words[at - 1].end }
  end = if at == @words.size { @text.size } else { @words[at].start }
  @text[start..end]
}

fn tokens(text: Str) -> List<Token> {
  claim every at in 1..result.size { result[at - 1].end <= result[at].start }

  var found = List<Token>(), start = 0
  for (at, c) in unicode.char_indices("{text} ") {
    invariant found.is_empty() or found[found.size - 1].end <= start

    if not c.is_space() and not unicode.is_punctuation_or_symbol(c) { continue }
    if at > start {
      // What has only invisible characters isn't a word.
      key = tags.caseless_text(text[start..at])
      if not key.is_empty() { found.push(Token { start, end: at, key }) }
    }

    start = at + c.utf8_size()
  }

  found
}

// A word's tag, as it would be written in a sentence.
data Phrase { tag: read Tag, wording: Wording }

fn phrases_of(tagged: [Tag]) -> List<Phrase> {
  var phrases = List<Phrase>()
  for tag in tagged {
    if tag.kind is not :word { continue }

    // A note in brackets, as in "kī (say)", tells two meanings apart, and isn't in the sentence.
    wording = Wording(tag.name.cut('(').0.trim())
    if not wording.words.is_empty() { phrases.push(Phrase { tag, wording }) }
  }

  phrases
}

// A tag that's found in the words `start..end` of a sentence.
data Match { tag: read Tag, start: Size, end: Size, closeness: Int }

// Matches may overlap, but none lies wholly inside another. So each starts and ends later than the
// one before it.
fn find_matches(phrases: [Phrase], said: Wording) -> List<Match> {
  var matches = List<Match>(), reached = 0
  matches.reserve(said.words.size)
  for start in 0..said.words.size {
    if best_match(phrases, said, start) is some(found) and found.end > reached {
      reached = found.end
      matches.push(found)
    }
  }

  matches
}

// The tags whose matches have all the words from `first` to `last`.
fn tags_over(matches: [Match], first: Int, last: Int) -> List<Tag> {
  started = matches[..matches.partition_point(found => found.start <= first)]
  started[started.partition_point(found => found.end <= last)..].map(found => copy found.tag)
}

// Of the tags that start at this word, it's the longest, then the closest, and then the first.
fn best_match(phrases: [Phrase], said: Wording, start: Size) -> Match? {
  key = said.words[start].key
  var best: Match? = none
  for phrase in phrases {
    // Nearly every tag is ruled out by its first word, which is quick to see.
    if phrase.wording.words[0].key != key { continue }
    found = phrase.match_at(said, start) else continue
    if best is not some(other) or (found.end, found.closeness) > (other.end, other.closeness) {
      best = found
    }
  }

  best
}

fn Phrase.match_at(self, said: Wording, start: Size) -> Match? {
  end = start + @wording.words.size
  if end > said.words.size { return none }
  for at, word in @wording.words {
    if word.key != said.words[start + at].key { return none }
  }

  Match { tag: @tag, start, end, closeness: try hyphen_closeness(@wording, said, start) }
}

// The whole rule for hyphens, for a tag whose words are in the sentence from `start` on. If the
// sentence lacks one of the tag's hyphens, there's no match. Otherwise more of them make a closer
// one, so "-a" and not "a" has the end of "kite-a".
fn hyphen_closeness(tag: Wording, said: Wording, start: Size) -> Int? {
  count = hyphen_count(tag.text)
  if count == 0 { return 0 }
  for at in 0..=tag.words.size {
    (in_tag, in_text) = (tag.gap(at), said.gap(start + at))
    is_there = if at == 0 {
      not starts_with_hyphen(in_tag) or ends_with_hyphen(in_text)  // "-a" isn't the word "a".
    } else if at == tag.words.size {
      not ends_with_hyphen(in_tag) or starts_with_hyphen(in_text)  // "kai-" isn't the word "kai".
    } else if hyphens.has(in_tag) {
      hyphens.has(in_text)  // "kite-a" is neither "kite a" nor "kite - a".
    } else {
      hyphen_count(in_tag) == 0 or hyphen_count(in_text) > 0  // "kite - a" isn't "kite a".
    }

    if not is_there { return none }
  }

  count
}

// Pasted text may have a hyphen, a non-breaking hyphen or an en dash for the keyboard's hyphen.
const hyphens = ["-", "\u{2010}", "\u{2011}", "\u{2013}"]

fn hyphen_count(text: Str) -> Int {
  // Most tags have none, and looking at their bytes is much quicker than four searches.
  if not text.bytes.any(byte => hyphens.any(hyphen => hyphen[0] == byte)) { return 0 }
  hyphens.sum(hyphen => text.count(hyphen))
}

fn starts_with_hyphen(text: Str) -> Bool { hyphens.any(hyphen => text.starts_with(hyphen)) }

fn ends_with_hyphen(text: Str) -> Bool { hyphens.any(hyphen => text.ends_with(hyphen)) }
