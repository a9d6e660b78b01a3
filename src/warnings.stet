// Steep steps, and words that are left unused too long.
import ./course { Course, is_met_before }
import ./outline { Outline, Place, is_used_in }
import ./tags { Tag }

// A word that's used in one lesson, and then not again by the lesson in which it's due.
pub data Overdue { word: Tag, last_used: Size, due: Size }

pub type Warning = steep(Place) | overdue(Overdue)

// Where the trouble is. For an overdue word, that's the end of the lesson in which it was due.
pub fn Warning.place(self, outline: Outline) -> Place {
  match self {
    :steep(place) => place
    :overdue(overdue) => outline.end_of(overdue.due)
  }
}

pub fn Warning.explain(self, course: Course) -> Text {
  limits = course.outline.limits
  match self {
    :steep(place) => {
      text = course.outline.collection[course.outline.index_at(place)].text
      fresh = course.new_at(place)
      "“{text}” brings {fresh.size} new things at once, and the limit is {limits.new_per_sentence}: {tags.listed(fresh)}."
    }
    :overdue(overdue) => "“{overdue.word.name}” is used in lesson {overdue.last_used + 1}, and should be back by the end of lesson {overdue.due + 1}."
  }
}

// The list has each steep step and each overdue word once, and nothing else.
pub spec fn are_exact(found: [Warning], outline: Outline) -> Bool {
  (every place: Place { found.has(:steep(place)) == is_steep(outline, place) })
    and (every overdue: Overdue { found.has(:overdue(overdue)) == is_overdue(outline, overdue) })
    and found.all_distinct(warning => warning)
}

// Every warning, in the order of the course.
pub fn find(course: Course) -> List<Warning> {
  claim are_exact(result, course.outline)

  found = steep_steps(course).map(place => Warning.steep(place))
    + overdue_words(course.outline).map(overdue => Warning.overdue(overdue))
  found.sorted_by(warning => {
    place = warning.place(course.outline)
    (place.lesson, place.position)
  })
}

// The words whose warnings are at this lesson.
pub fn overdue_in(found: [Warning], lesson: Size) -> List<Tag> {
  claim every word: Tag {
    result.has(word) == any overdue: Overdue {
      found.has(:overdue(overdue)) and overdue.word == word and overdue.due == lesson
    }
  }

  found.filter_map(warning => if warning is :overdue(overdue) and overdue.due == lesson {
    overdue.word
  } else {
    none
  })
}

pub spec fn is_steep(outline: Outline, place: Place) -> Bool {
  outline.has_sentence_at(place)
    and outline.tags_at(place).count(tag => not is_met_before(outline, tag, place))
      > outline.limits.new_per_sentence
}

fn steep_steps(course: Course) -> List<Place> {
  claim every place: Place { result.has(place) == is_steep(course.outline, place) }
  claim result.all_distinct(place => place)

  var steep = List<Place>()
  for at, lesson in course.outline.lessons {
    for position, index in lesson.sentences {
      invariant every place: Place {
        steep.has(place)
          == (place.is_before(Place { lesson: at, position }) and is_steep(course.outline, place))
      }

      here = Place { lesson: at, position }
      if not course.is_within_limit(index, here) { steep.push(here) }
    }
  }

  steep
}

// How many of the lessons before `end` use the word.
spec fn lessons_using(outline: Outline, word: Tag, end: Int) -> Int {
  range_list(0, end).count(lesson => is_used_in(outline, word, lesson))
}

spec fn rest_after(outline: Outline, word: Tag, last_used: Int) -> Int {
  outline.limits.unused_lessons
    * if outline.limits.rests_grow { lessons_using(outline, word, last_used + 1) } else { 1 }
}

// The lessons after `last_used`, up to and including `due`, are one more than the word may rest.
spec fn is_long_gap(outline: Outline, overdue: Overdue) -> Bool {
  overdue.word.kind is :word
    and overdue.due < outline.lessons.size
    and overdue.due - overdue.last_used == rest_after(outline, overdue.word, overdue.last_used) + 1
    and is_used_in(outline, overdue.word, overdue.last_used)
    and every lesson in overdue.last_used + 1..=overdue.due {
      not is_used_in(outline, overdue.word, lesson)
    }
}

spec fn is_excused(outline: Outline, word: Tag) -> Bool {
  any name in outline.limits.excused { tags.excuse_key(name) == tags.excuse_key(word.name) }
}

pub spec fn is_overdue(outline: Outline, overdue: Overdue) -> Bool {
  is_long_gap(outline, overdue) and not is_excused(outline, overdue.word)
}

pub spec fn is_overdue_in(outline: Outline, word: Tag, lesson: Int) -> Bool {
  any overdue: Overdue {
    overdue.word == word and overdue.due == lesson and is_overdue(outline, overdue)
  }
}

// The harm to avoid: excusing "keke" silences the warnings for "kēkē".
pub proof fn excuses_mind_macrons(outline: Outline, overdue: Overdue) {
  require tags.excuse_key(overdue.word.name) returns _
  require every name in outline.limits.excused {
    tags.excuse_key(name) returns _ and tags.vowels_of(name) != tags.vowels_of(overdue.word.name)
  }

  claim is_overdue(outline, overdue) == is_long_gap(outline, overdue)
}

// Adding to the lesson where a word is due ends that warning if it uses the word, and starts none.
pub proof fn overdue_until_used(after: Outline, before: Outline, overdue: Overdue) {
  require after.limits == before.limits, after.lessons.size == before.lessons.size
  require every at in 0..overdue.due {
    is_used_in(after, overdue.word, at) == is_used_in(before, overdue.word, at)
  }

  require if is_used_in(before, overdue.word, overdue.due) {
    is_used_in(after, overdue.word, overdue.due)
  }

  claim is_overdue(after, overdue)
    == (is_overdue(before, overdue) and not is_used_in(after, overdue.word, overdue.due))
}

fn overdue_words(outline: Outline) -> List<Overdue> {
  claim every overdue: Overdue { result.has(overdue) == is_overdue(outline, overdue) }
  claim result.all_distinct(overdue => overdue)

  gaps = long_gaps(outline)
  if outline.limits.excused.is_empty() { return gaps }

  // A key is slow to make, so each word gets just one, however many gaps it has.
  keys = Set.of(outline.limits.excused.map(name => tags.excuse_key(name)))
  var words = Set.of(gaps.map(gap => gap.word))
  words.retain(word => not keys.has(tags.excuse_key(word.name)))
  gaps.filter(gap => words.has(gap.word))
}

fn long_gaps(outline: Outline) -> List<Overdue> {
  claim every overdue: Overdue { result.has(overdue) == is_long_gap(outline, overdue) }
  claim result.all_distinct(overdue => overdue)

  used = List.filled_by(outline.lessons.size, lesson => outline.tags_in(lesson))
  var found = List<Overdue>(), uses = Map<Tag, Int>()
  for last_used in 0..used.size {
    invariant every overdue: Overdue {
      found.has(overdue) == (overdue.last_used < last_used and is_long_gap(outline, overdue))
    }

    invariant if outline.limits.rests_grow { has_counts(uses, outline, last_used) }

    if outline.limits.rests_grow { count_once(edit uses, used[last_used]) }
    found.append(gaps_after(outline, used, last_used, uses))
  }

  found
}

spec fn has_counts(uses: Map<Tag, Int>, outline: Outline, end: Int) -> Bool {
  every word: Tag { (uses.get(word) else 0) == lessons_using(outline, word, end) }
}

fn count_once(edit uses: Map<Tag, Int>, words: Set<Tag>) {
  claim every word: Tag {
    (uses.get(word) else 0) == ((old uses).get(word) else 0) + if words.has(word) { 1 } else { 0 }
  }

  for word in words { uses.get_or_insert(word, 0) += 1 }
}

// The long gaps that follow one lesson. `used` has the tags of each lesson.
fn gaps_after(
  outline: Outline,
  used: [Set<Tag>],
  last_used: Size,
  uses: Map<Tag, Int>,
) -> List<Overdue> {
  proved require last_used < used.size and used.size == outline.lessons.size
  proved require every lesson, tagged in used {
    every tag: Tag { tagged.has(tag) == is_used_in(outline, tag, lesson) }
  }

  proved require if outline.limits.rests_grow { has_counts(uses, outline, last_used + 1) }
  claim every overdue: Overdue {
    result.has(overdue) == (overdue.last_used == last_used and is_long_gap(outline, overdue))
  }

  claim result.all_distinct(overdue => overdue)

  var found = List<Overdue>()
  words = used[last_used].keys()
  for at, word in words {
    invariant every overdue: Overdue {
      found.has(overdue)
        == (words[..at].has(overdue.word)
          and overdue.last_used == last_used
          and is_long_gap(outline, overdue))
    }

    times = if outline.limits.rests_grow { uses[word] } else { 1 }
    rest = i128(outline.limits.unused_lessons) * times
    prove rest == rest_after(outline, word, last_used)
    if long_gap(used, word, last_used, rest) is some(overdue) { found.push(overdue) }
  }

  found
}

// The gap that follows this use of a word, if it's longer than `rest`.
fn long_gap(used: [Set<Tag>], word: Tag, last_used: Size, rest: i128) -> Overdue? {
  proved require rest >= 0
  claim every overdue: Overdue {
    (result == some(overdue))
      == (word.kind is :word
        and overdue.word == word
        and overdue.last_used == last_used
        and overdue.due == last_used + rest + 1
        and overdue.due < used.size
        and every lesson in last_used + 1..=overdue.due { not used[lesson].has(word) })
  }

  if word.kind is not :word or rest >= used.size - last_used - 1 { return none }
  due = last_used + Int(rest) + 1
  if used[last_used + 1..due + 1].any(later => later.has(word)) { return none }
  Overdue { word, last_used, due }
}
