// Sentences from the unused pile that would ease a warning.
import ./course { Course, is_met_before }
import ./outline { Outline, Place, SentenceId, is_with_sentence }
import ./tags { Tag }
import ./warnings { Warning, is_steep }
import ./wording

// A bridge only points into the collection, so it has no text of its own that could differ.
pub data Bridge { sentence: SentenceId, place: Place }

// The limit is stated from the outline alone, and not from the course's record of first places.
// Nobody knows whether a learner has met a word that has no tag, so it's taken to be new.
pub spec fn is_gentle(plan: Outline, id: SentenceId, place: Place) -> Bool {
  plan.collection[id].tags.count(tag => not is_met_before(plan, tag, place))
      + wording.untagged_count(plan.collection[id])
    <= plan.limits.new_per_sentence
}

// It teaches part of the steep step just before it, or uses the overdue word just in time.
spec fn helps(plan: Outline, bridge: Bridge, warning: Warning) -> Bool {
  brought = plan.collection[bridge.sentence].tags
  match warning {
    :steep(step) => bridge.place == step and any tag in brought {
      plan.tags_at(step).has(tag) and not is_met_before(plan, tag, step)
    }
    :overdue(overdue) => bridge.place.lesson == overdue.due
      and plan.lessons.get(overdue.due) is some(lesson)
      and bridge.place.position == lesson.sentences.size
      and brought.has(overdue.word)
  }
}

// Every sentence that would do is offered once, and no other.
pub spec fn are_exact(offered: [Bridge], plan: Outline, warning: Warning) -> Bool {
  offered.all_distinct(bridge => bridge.sentence) and every bridge: Bridge {
    offered.has(bridge)
      == (plan.is_unused(bridge.sentence)
        and is_gentle(plan, bridge.sentence, bridge.place)
        and helps(plan, bridge, warning))
  }
}

// Those that add least besides what's wanted come first, and then those that have most of it.
pub fn suggest(course: Course, warning: Warning) -> List<Bridge> {
  require match warning {
    :steep(step) => course.outline.has_sentence_at(step)
    :overdue(overdue) => overdue.due < course.outline.lessons.size
  }

  claim are_exact(result, course.outline, warning)

  place = warning.place(course.outline)
  wanted: List<Tag> = match warning {
    :steep(step) => course.new_at(step)
    :overdue(overdue) => [overdue.word]
  }

  candidates(course, place, wanted)
    .sorted_by(id => rank(course, id, place, wanted))
    .map(id => Bridge { sentence: id, place })
}

fn candidates(course: Course, place: Place, wanted: [Tag]) -> List<SentenceId> {
  claim every id: SentenceId {
    result.has(id)
      == (course.outline.is_unused(id)
        and is_gentle(course.outline, id, place)
        and any tag in course.outline.collection[id].tags { wanted.has(tag) })
  }

  claim result.all_distinct(id => id)

  course.outline.unused().filter(id => {
    course.outline.collection[id].tags.any(tag => wanted.has(tag))
      and course.is_within_limit(id, place)
  })
}

fn rank(course: Course, id: SentenceId, place: Place, wanted: [Tag]) -> (Int, Int) {
  extra = course.new_tags(id, place).count(tag => not wanted.has(tag))
  useful = course.outline.collection[id].tags.count(tag => wanted.has(tag))
  (extra, -useful)
}

pub fn Bridge.add_to(self, edit plan: Outline) {
  require plan.can_insert_at(@place), plan.is_unused(@sentence)
  proved require is_gentle(plan, @sentence, @place)
  claim is_with_sentence(plan.lessons, (old plan).lessons, @place, @sentence)

  // The harm to avoid: a bridge that seemed gentle turns out to be a steep step once it's in.
  claim not is_steep(plan, @place)
  claim plan.has_sentence_at(@place)
    and plan.collection[plan.id_at(@place)].text == (old plan).collection[@sentence].text

  plan.insert(@place, @sentence)
}
