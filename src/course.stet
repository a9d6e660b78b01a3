// An outline as a learner meets it: what's new at each place, and what's already known.
import ./outline { Outline, Place, SentenceIndex }
import ./tags { Tag }

pub spec fn appears_at(outline: Outline, tag: Tag, place: Place) -> Bool {
  outline.has_sentence_at(place) and outline.tags_at(place).has(tag)
}

pub spec fn is_met_before(outline: Outline, tag: Tag, place: Place) -> Bool {
  any earlier: Place {
    earlier.is_before(place) and appears_at(outline, tag, earlier)
  }
}

pub spec fn is_new_at(outline: Outline, tag: Tag, place: Place) -> Bool {
  appears_at(outline, tag, place) and not is_met_before(outline, tag, place)
}

// Each tag that's met before `end` has an entry, and each entry is that tag's first appearance.
spec fn has_firsts(outline: Outline, first_places: Map<Tag, Place>, end: Place) -> Bool {
  (every tag, first in first_places {
    appears_at(outline, tag, first) and not is_met_before(outline, tag, first)
  })
    and every tag: Tag {
      if is_met_before(outline, tag, end) { first_places.has(tag) }
    }
}

pub type Course { pub readonly outline: Outline, first_places: Map<Tag, Place> }
  claim has_firsts(@outline, @first_places, Place { lesson: @outline.lessons.size, position: 0 })

pub fn Course.new(take outline: Outline) -> Course {
  claim identical(result.outline, outline)

  var first_places = Map<Tag, Place>()
  for at, lesson in outline.lessons {
    for position in 0..lesson.sentences.size {
      invariant has_firsts(outline, first_places, Place { lesson: at, position })

      place = Place { lesson: at, position }
      add_missing(edit first_places, outline.tags_at(place), place)
    }
  }

  Course { outline: outline, first_places }
}

fn add_missing(edit places: Map<Tag, Place>, tagged: [Tag], place: Place) {
  claim every tag: Tag {
    places.get(tag)
      == if tagged.has(tag) and not (old places).has(tag) {
        some(place)
      } else {
        (old places).get(tag)
      }
  }

  for tag in tagged {
    if not places.has(tag) { places[tag] = place }
  }
}

// Whether a learner who has reached this place has yet to meet the tag.
pub fn Course.is_new(self, tag: Tag, place: Place) -> Bool {
  claim result == not is_met_before(@outline, tag, place)

  first = @first_places.get(tag) else return true
  not first.is_before(place)
}

// What the sentence brings that's new, if it's at this place or were put there.
pub fn Course.new_tags(self, index: SentenceIndex, place: Place) -> List<Tag> {
  require index < @outline.collection.size
  claim every tag: Tag {
    result.has(tag)
      == (@outline.collection[index].tags.has(tag) and not is_met_before(@outline, tag, place))
  }

  claim every tag in result { result.count(other => other == tag) == 1 }

  @outline.collection[index].tags.filter(tag => @is_new(tag, place))
}

pub fn Course.new_count(self, index: SentenceIndex, place: Place) -> Size {
  require index < @outline.collection.size
  claim result
    == @outline.collection[index].tags.count(tag => not is_met_before(@outline, tag, place))

  @outline.collection[index].tags.count(tag => @is_new(tag, place))
}

pub fn Course.is_within_limit(self, index: SentenceIndex, place: Place) -> Bool {
  @new_count(index, place) <= @outline.limits.new_per_sentence
}

pub fn Course.new_at(self, place: Place) -> List<Tag> {
  require @outline.has_sentence_at(place)

  @new_tags(@outline.index_at(place), place)
}

// Nothing is counted as new in two places.
pub proof fn never_new_twice(course: Course, tag: Tag, a: Place, b: Place) {
  require course.outline.has_sentence_at(a), course.outline.has_sentence_at(b)
  claim if course.new_at(a).has(tag) and course.new_at(b).has(tag) { a == b }
}

// Nothing slips in without being counted as new, there or earlier.
pub proof fn always_introduced(course: Course, tag: Tag, place: Place) {
  require appears_at(course.outline, tag, place)
  claim any first: Place {
    not place.is_before(first)
      and appears_at(course.outline, tag, first)
      and course.is_new(tag, first)
  }
}
