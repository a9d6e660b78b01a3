// A review plan: unused sentences that bring back a lesson's overdue words, and teach nothing.
import ./course { Course }
import ./outline { Outline, SentenceId }
import ./tags { Tag }
import ./wording

// A sentence, and all the overdue words that it has.
pub data Entry { sentence: SentenceId, words: List<Tag> }

// `left_out` has the sentences that could be used too, but for their words with no tag.
pub data Review {
  lesson: Size,
  entries: List<Entry>,
  staying: List<Tag>,
  left_out: List<SentenceId>,
}

pub fn Review.ids(self) -> List<SentenceId> { @entries.map(entry => entry.sentence) }

pub fn Review.add_to(self, edit plan: Outline) { plan.append(@lesson, @ids()) }

pub fn propose(course: Course, lesson: Size, overdue: [Tag], ruled_out: [SentenceId]) -> Review {
  require lesson < course.outline.lessons.size

  sentences = course.outline.collection
  wanted = Set.of(overdue)
  place = course.outline.end_of(lesson)
  var usable = List<Entry>(), left_out = List<SentenceId>()
  for id in course.outline.unused() {
    words = sentences[id].tags.filter(tag => wanted.has(tag))
    if words.is_empty() or course.new_count(id, place) > 0 { continue }
    if not wording.untagged(sentences[id]).is_empty() {
      left_out.push(id)
    } else if not ruled_out.has(id) {
      usable.push(Entry { sentence: id, words })
    }
  }

  entries = without_spares(most_useful_first(usable))
  back = Set.of(entries.flat_map(entry => entry.words))
  Review { lesson, entries, staying: overdue.filter(word => not back.has(word)), left_out }
}

// Takes the entry that adds most words, with ties to the earliest, until none adds any. What an
// entry would add can only shrink, so one pass finds all those that are taken for the same number.
fn most_useful_first(usable: [Entry]) -> List<Entry> {
  var taken = List<Entry>(), back = Set<Tag>()

  // What each entry added when it was last counted, which saves counting most of them again.
  var at_most = usable.map(entry => entry.words.size)
  for most in reverse 1..(at_most.max() else 0) + 1 {
    for at, entry in usable {
      if at_most[at] < most { continue }
      at_most[at] = entry.words.count(word => not back.has(word))
      if at_most[at] < most { continue }
      taken.push(entry)
      back.extend(entry.words)
    }
  }

  taken
}

// From first to last, drops each entry whose words are all in one that's kept or is still to come.
fn without_spares(taken: [Entry]) -> List<Entry> {
  var last_with = Map<Tag, Size>()
  for at, entry in taken {
    for word in entry.words { last_with[word] = at }
  }

  var kept = List<Entry>(), back = Set<Tag>()
  for at, entry in taken {
    if entry.words.all(word => back.has(word) or last_with[word] > at) { continue }
    kept.push(entry)
    back.extend(entry.words)
  }

  kept
}
