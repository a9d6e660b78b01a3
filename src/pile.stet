// The unused sentences, as they're listed beside the outline.
import ./collection { Sentence }
import ./course { Course }
import ./outline { Place, SentenceIndex }
import ./tags

// What the pile is narrowed to, and the sentences of the collection that mention it.
pub data Search { text: Text, found: Frozen<Set<SentenceIndex>> }

// `text` comes from `tags.caseless_text`.
fn Search.new(text: Str, collected: [Sentence]) -> Search {
  var found = Set<SentenceIndex>()
  for index, sentence in collected {
    if sentence.mentions(text) { found.add(index) }
  }

  Search { text, found: Frozen.of(found) }
}

// The search for what was typed. A blank one is no search, and shows the whole pile again.
pub fn search_for(typed: Str, collected: [Sentence]) -> Search? {
  text = tags.caseless_text(typed)
  if text.is_empty() { none } else { Search(text, collected) }
}

pub fn Search.repeated_in(self, collected: [Sentence]) -> Search { Search(@text, collected) }

pub type Pile { pub readonly sentences: Frozen<List<SentenceIndex>>, pub row: Size = 0 }

// It starts with the sentences that would bring least that's new at this place.
pub fn Pile.new(course: Course, place: Place, search: Search?) -> Pile {
  var unused = course.outline.unused()
  if search is some(narrowing) { unused.retain(index => narrowing.found.has(index)) }
  unused.sort_by_int(index => course.new_count(index, place))
  Pile { sentences: Frozen.of(unused) }
}

pub fn Pile.selected(self) -> SentenceIndex? { @sentences.get(@row) }
