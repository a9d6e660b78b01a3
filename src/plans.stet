// A review plan: unused sentences that bring back a lesson's overdue words, and teach nothing.
part proofs/plans

import ./collection { Sentence }
import ./course { Course, appears_at, is_met_before, is_new_at }
import ./outline { Outline, Place, SentenceIndex, is_used_in, is_with_ending }
import ./tags { Tag }
import ./warnings { Overdue, is_overdue, is_overdue_in }
import ./wording

// A sentence, and all the overdue words that it has.
pub data Entry { sentence: SentenceIndex, words: List<Tag> }

// `left_out` has the sentences that could be used too, but for their words with no tag.
pub data Plan {
  lesson: Size,
  entries: List<Entry>,
  staying: List<Tag>,
  left_out: List<SentenceIndex>,
}

pub fn Plan.sentences(self) -> List<SentenceIndex> { @entries.map(entry => entry.sentence) }

spec fn has_tag(outline: Outline, index: SentenceIndex, tag: Tag) -> Bool {
  index < outline.collection.size and outline.collection[index].tags.has(tag)
}

// Going by its tags, it brings back an overdue word at the end of the lesson, and nothing new.
spec fn helps(outline: Outline, index: SentenceIndex, lesson: Size) -> Bool {
  lesson < outline.lessons.size
    and outline.is_unused(index)
    and (any tag in outline.collection[index].tags { is_overdue_in(outline, tag, lesson) })
    and every tag in outline.collection[index].tags {
      is_met_before(outline, tag, outline.end_of(lesson))
    }
}

pub spec fn is_usable(
  outline: Outline,
  index: SentenceIndex,
  lesson: Size,
  ruled_out: [SentenceIndex],
) -> Bool {
  helps(outline, index, lesson)
    and is_fully_tagged(outline.collection[index])
    and not ruled_out.has(index)
}

fn is_fully_tagged(sentence: Sentence) -> Bool { wording.untagged(sentence).is_empty() }

// Each is a different usable sentence, with exactly its overdue words.
spec fn are_usable(
  entries: [Entry],
  outline: Outline,
  lesson: Size,
  ruled_out: [SentenceIndex],
) -> Bool {
  entries.all_distinct(entry => entry.sentence) and every entry in entries {
    is_usable(outline, entry.sentence, lesson, ruled_out) and every tag: Tag {
      entry.words.has(tag)
        == (has_tag(outline, entry.sentence, tag) and is_overdue_in(outline, tag, lesson))
    }
  }
}

spec fn brings_back(entries: [Entry], word: Tag) -> Bool {
  any entry in entries { entry.words.has(word) }
}

// The list has each sentence once that only its untagged words keep out.
spec fn are_left_out(indexes: [SentenceIndex], outline: Outline, lesson: Size) -> Bool {
  indexes.all_distinct(index => index) and every index: SentenceIndex {
    indexes.has(index)
      == (helps(outline, index, lesson) and not is_fully_tagged(outline.collection[index]))
  }
}

spec fn are_staying(plan: Plan, outline: Outline) -> Bool {
  every word: Tag {
    plan.staying.has(word)
      == (is_overdue_in(outline, word, plan.lesson) and not brings_back(plan.entries, word))
  }
}

// A word stays overdue only if no usable sentence has it.
pub spec fn is_right(plan: Plan, outline: Outline, ruled_out: [SentenceIndex]) -> Bool {
  plan.lesson < outline.lessons.size
    and are_usable(plan.entries, outline, plan.lesson, ruled_out)
    and are_left_out(plan.left_out, outline, plan.lesson)
    and are_staying(plan, outline)
    and every index: SentenceIndex {
      every word in plan.staying {
        not (is_usable(outline, index, plan.lesson, ruled_out) and has_tag(outline, index, word))
      }
    }
}

// The harms to avoid: a plan teaches something, or leaves other words overdue than it said.
// The earlier sentences keep their places, so each tag is new in the same sentence as before.
pub spec fn is_as_promised(after: Outline, before: Outline, plan: Plan) -> Bool {
  (every tag: Tag {
    every place: Place {
      is_new_at(after, tag, place) == is_new_at(before, tag, place)
    }
  })
    and every word: Tag {
      is_overdue_in(after, word, plan.lesson) == plan.staying.has(word)
    }
}

pub fn make(course: Course, lesson: Size, overdue: [Tag], ruled_out: [SentenceIndex]) -> Plan {
  require lesson < course.outline.lessons.size
  proved require every word: Tag {
    overdue.has(word) == is_overdue_in(course.outline, word, lesson)
  }

  claim result.lesson == lesson and is_right(result, course.outline, ruled_out)

  (usable, left_out) = candidates(course, lesson, Set.of(overdue), ruled_out)
  entries = without_spares(most_useful_first(usable))
  back = words_of(entries)
  Plan { lesson, entries, staying: overdue.filter(word => not back.has(word)), left_out }
}

fn words_of(entries: [Entry]) -> Set<Tag> {
  claim every word: Tag { result.has(word) == brings_back(entries, word) }

  var words = Set<Tag>()
  for entry in entries { words.extend(entry.words) }
  words
}

// The usable sentences, and those that are left out, each in the collection's order.
fn candidates(
  course: Course,
  lesson: Size,
  overdue: Set<Tag>,
  ruled_out: [SentenceIndex],
) -> (List<Entry>, List<SentenceIndex>) {
  require lesson < course.outline.lessons.size
  proved require every word: Tag {
    overdue.has(word) == is_overdue_in(course.outline, word, lesson)
  }

  claim are_usable(result.0, course.outline, lesson, ruled_out)
  claim every index: SentenceIndex {
    if is_usable(course.outline, index, lesson, ruled_out) {
      any entry in result.0 { entry.sentence == index }
    }
  }

  claim are_left_out(result.1, course.outline, lesson)

  sentences = course.outline.collection
  place = course.outline.end_of(lesson)
  helpful = course.outline.unused().filter(index => {
    sentences[index].tags.any(tag => overdue.has(tag))
      and not sentences[index].tags.any(tag => course.is_new(tag, place))
  })

  prove every index: SentenceIndex { helpful.has(index) == helps(course.outline, index, lesson) }
  left_out = helpful.filter(index => not is_fully_tagged(sentences[index]))
  barred = Set.of(left_out + ruled_out)
  indexes = helpful.filter(index => not barred.has(index))
  prove every index: SentenceIndex {
    indexes.has(index) == is_usable(course.outline, index, lesson, ruled_out)
  }

  usable = indexes.map(index => Entry {
    sentence: index,
    words: sentences[index].tags.filter(tag => overdue.has(tag)),
  })

  (usable, left_out)
}

// Each of `chosen` is a different one of `all`, and together they have all the same words.
spec fn stand_in_for(chosen: [Entry], all: [Entry]) -> Bool {
  chosen.all_distinct(entry => entry.sentence)
    and (every entry in chosen { all.has(entry) })
    and every word: Tag { brings_back(chosen, word) == brings_back(all, word) }
}

// Takes the entry that adds most words, with ties to the earliest, until none adds any. What an
// entry would add can only shrink, so one pass finds all those that are taken for the same number.
fn most_useful_first(usable: [Entry]) -> List<Entry> {
  proved require usable.all_distinct(entry => entry.sentence)
  claim stand_in_for(result, usable)

  var taken = List<Entry>(), back = Set<Tag>()

  // What each entry added when it was last counted, which saves counting most of them again.
  var at_most = usable.map(entry => entry.words.size)
  for most in reverse 1..(at_most.max() else 0) + 1 {
    invariant is_taking(usable, taken, back, at_most)
      and every count in at_most { count <= most - 1 }

    for at, entry in usable {
      invariant is_taking(usable, taken, back, at_most)
      invariant every other, count in at_most {
        count <= if other < at { most - 1 } else { most }
      }

      if at_most[at] < most { continue }
      at_most[at] = entry.words.count(word => not back.has(word))
      if at_most[at] < most { continue }
      at_most[at] = 0
      taken.push(entry)
      back.extend(entry.words)
    }
  }

  taken
}

spec fn is_taking(usable: [Entry], taken: [Entry], back: Set<Tag>, at_most: [Size]) -> Bool {
  at_most.size == usable.size
    and taken.all_distinct(entry => entry.sentence)
    and (every entry in taken { usable.has(entry) })
    and (every word: Tag { back.has(word) == brings_back(taken, word) })
    and every at, entry in usable { entry.words.count(word => not back.has(word)) <= at_most[at] }
}

// From first to last, drops each entry whose words are all in one that's kept or is still to come.
fn without_spares(taken: [Entry]) -> List<Entry> {
  proved require taken.all_distinct(entry => entry.sentence)
  claim stand_in_for(result, taken)

  var last_with = Map<Tag, Size>()
  for at, entry in taken {
    invariant every word, last in last_with { last < taken.size and taken[last].words.has(word) }

    for word in entry.words { last_with[word] = at }
  }

  var kept = List<Entry>(), back = Set<Tag>()
  for at, entry in taken {
    invariant kept.all_distinct(each => each.sentence)
      and every each in kept { taken[..at].has(each) }
    invariant every word: Tag { back.has(word) == brings_back(kept, word) }
    invariant every word: Tag {
      if brings_back(taken, word) { back.has(word) or brings_back(taken[at..], word) }
    }

    if entry.words.all(word => back.has(word) or last_with[word] > at) { continue }
    kept.push(entry)
    back.extend(entry.words)
  }

  kept
}

pub fn Plan.add_to(self, edit outline: Outline) {
  proved require @lesson < outline.lessons.size,
    are_usable(@entries, outline, @lesson, []),
    are_staying(self, outline)
  claim is_with_ending(outline.lessons, (old outline).lessons, @lesson, @sentences())
  claim is_as_promised(outline, old outline, self)

  outline.append(@lesson, @sentences())
  proof keeps_promise(outline, old outline, self)
}
