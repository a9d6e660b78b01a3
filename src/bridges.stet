// Sentences from the unused pile that would ease a warning.
import ./course { Course, is_met_before }
import ./outline { Outline, Place, SentenceIndex, is_with_sentence }
import ./tags { Tag }
import ./warnings { Warning, is_steep }
import ./wording

// A bridge only points into the collection, so it has no text of its own that could differ.
pub data Bridge { sentence: SentenceIndex, place: Place }

// `left_out` has the sentences that would be bridges too, but for their words with no tag.
pub data Suggestion { bridges: List<Bridge>, left_out: List<SentenceIndex> }

// The limit is stated from the outline alone, and not from the course's record of first places.
spec fn room_after_tags(outline: Outline, index: SentenceIndex, place: Place) -> Int {
  outline.limits.new_per_sentence
    - outline.collection[index].tags.count(tag => not is_met_before(outline, tag, place))
}

// Nobody knows whether a learner has met a word that has no tag, so it's taken to be new.
pub spec fn is_gentle(outline: Outline, index: SentenceIndex, place: Place) -> Bool {
  wording.untagged_count(outline.collection[index]) <= room_after_tags(outline, index, place)
}

// It teaches part of the steep step just before it, or uses the overdue word just in time.
spec fn helps(outline: Outline, bridge: Bridge, warning: Warning) -> Bool {
  brought = outline.collection[bridge.sentence].tags
  match warning {
    :steep(step) => bridge.place == step and any tag in brought {
      outline.tags_at(step).has(tag) and not is_met_before(outline, tag, step)
    }
    :overdue(overdue) => bridge.place.lesson == overdue.due
      and outline.lessons.get(overdue.due) is some(lesson)
      and bridge.place.position == lesson.sentences.size
      and brought.has(overdue.word)
  }
}

// Every sentence that would do is offered once, and no other.
pub spec fn are_exact(offered: [Bridge], outline: Outline, warning: Warning) -> Bool {
  offered.all_distinct(bridge => bridge.sentence) and every bridge: Bridge {
    offered.has(bridge)
      == (outline.is_unused(bridge.sentence)
        and is_gentle(outline, bridge.sentence, bridge.place)
        and helps(outline, bridge, warning))
  }
}

// The list has each sentence once that helps, and that only its untagged words put over the limit.
pub spec fn are_left_out(indexes: [SentenceIndex], outline: Outline, warning: Warning) -> Bool {
  (warning is not :overdue(overdue) or overdue.due < outline.lessons.size)
    and indexes.all_distinct(index => index)
    and every index: SentenceIndex {
      place = warning.place(outline)
      indexes.has(index)
        == (outline.is_unused(index)
          and room_after_tags(outline, index, place) >= 0
          and not is_gentle(outline, index, place)
          and helps(outline, Bridge { sentence: index, place }, warning))
    }
}

// Those that add least besides what's wanted come first, and then those that have most of it.
pub fn suggest(course: Course, warning: Warning) -> Suggestion {
  require match warning {
    :steep(step) => course.outline.has_sentence_at(step)
    :overdue(overdue) => overdue.due < course.outline.lessons.size
  }

  claim are_exact(result.bridges, course.outline, warning)
  claim are_left_out(result.left_out, course.outline, warning)

  place = warning.place(course.outline)
  wanted: List<Tag> = match warning {
    :steep(step) => course.new_at(step)
    :overdue(overdue) => [overdue.word]
  }

  helpful = candidates(course, place, wanted)
  gentle = gentle_among(course, helpful, place)
  bridges = gentle.keys()
    .sorted_by(index => rank(course, index, place, wanted, gentle[index]))
    .map(index => Bridge { sentence: index, place })
  prove every bridge: Bridge {
    bridges.has(bridge) == (bridge.place == place and gentle.has(bridge.sentence))
  }

  Suggestion { bridges, left_out: helpful.filter(index => not gentle.has(index)) }
}

// Each comes with its count of untagged words, since those are slow to find again.
fn gentle_among(
  course: Course,
  indexes: [SentenceIndex],
  place: Place,
) -> Map<SentenceIndex, Size> {
  proved require every index in indexes { index < course.outline.collection.size }
  claim every index: SentenceIndex {
    result.has(index) == (indexes.has(index) and is_gentle(course.outline, index, place))
  }

  var gentle = Map<SentenceIndex, Size>()
  for index in indexes {
    untagged = wording.untagged_count(course.outline.collection[index])
    if course.new_count(index, place) + untagged <= course.outline.limits.new_per_sentence {
      gentle[index] = untagged
    }
  }

  gentle
}

// The sentences that would do, going by their tags alone.
fn candidates(course: Course, place: Place, wanted: [Tag]) -> List<SentenceIndex> {
  claim every index: SentenceIndex {
    result.has(index)
      == (course.outline.is_unused(index)
        and room_after_tags(course.outline, index, place) >= 0
        and any tag in course.outline.collection[index].tags { wanted.has(tag) })
  }

  claim result.all_distinct(index => index)

  course.outline.unused().filter(index => {
    course.outline.collection[index].tags.any(tag => wanted.has(tag))
      and course.is_within_limit(index, place)
  })
}

fn rank(
  course: Course,
  index: SentenceIndex,
  place: Place,
  wanted: [Tag],
  untagged: Size,
) -> (Int, Int) {
  extra = course.new_tags(index, place).count(tag => not wanted.has(tag))
  useful = course.outline.collection[index].tags.count(tag => wanted.has(tag))
  (extra + untagged, -useful)
}

pub fn Bridge.add_to(self, edit outline: Outline) {
  require outline.can_insert_at(@place), outline.is_unused(@sentence)
  proved require is_gentle(outline, @sentence, @place)
  claim is_with_sentence(outline.lessons, (old outline).lessons, @place, @sentence)

  // The harm to avoid: a bridge that seemed gentle turns out to be a steep step once it's in.
  claim not is_steep(outline, @place)
  claim outline.has_sentence_at(@place)
    and outline.collection[outline.index_at(@place)].text
      == (old outline).collection[@sentence].text

  outline.insert(@place, @sentence)
}
