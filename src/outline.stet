// Which sentences are in which lesson, and in what order.
import ./collection { Sentence, has_distinct_ids }
import ./tags { Tag }

// Where a sentence is in the collection. Lessons hold these, and never a copy of the text. Sorting
// the spreadsheet changes a sentence's index, but not its id, which the teachers gave it.
pub type SentenceIndex = Size

pub const untitled = "Untitled"

pub data Lesson { title: Text, sentences: List<SentenceIndex> = [] }

// Where a sentence is, or where one could go. Both numbers count from 0.
pub data Place { lesson: Size, position: Size }

pub fn Place.is_before(self, other: Place) -> Bool {
  // Every claim about what's new rests on this order.
  claim result == ((@lesson, @position) < (other.lesson, other.position))

  @lesson < other.lesson or (@lesson == other.lesson and @position < other.position)
}

pub type Limit = Int where 1 <= it

pub data Limits {
  // The most new words and patterns that one sentence should bring.
  new_per_sentence: Limit = 1,
  // The most lessons in a row that a word should go unused.
  unused_lessons: Limit = 3,
  // Whether that's multiplied by the number of lessons that have used the word so far.
  rests_grow: Bool = false,
  // The words that are never overdue, in the order of excusing. Each is spelled as it was then,
  // which the spreadsheet may have changed since, so compare them by `tags.excuse_key`.
  excused: List<Text> = [],
}

pub type Outline {
  pub readonly collection: Frozen<List<Sentence>>,
  // The teachers' id of each sentence, in a list of its own that can outlast the collection.
  pub readonly ids: Frozen<List<Text>>,
  pub readonly lessons: List<Lesson>,
  pub readonly limits: Limits = Limits {},
}
  claim @lessons.size >= 1
  // A saved outline names its sentences by their ids.
  claim has_distinct_ids(@collection.value) and are_ids_of(@ids.value, @collection.value)
  // The lessons have only the teachers' own sentences, and none of them twice.
  claim every lesson in @lessons {
    every index in lesson.sentences { index < @collection.size }
  }
  claim every index: SentenceIndex { times_used(@lessons, index) <= 1 }
  // Arranging the lessons never changes the collection or the limits.
  claim every method { identical(@collection, old @collection) }
  claim every method except [set_limits] { @limits == old @limits }

pub spec fn are_ids_of(ids: [Text], sentences: [Sentence]) -> Bool {
  opaque
  ids == sentences.map(sentence => sentence.id)
}

pub spec fn times_used(lessons: [Lesson], index: Int) -> Int {
  lessons.sum(lesson => lesson.sentences.count(other => other == index))
}

// `after` has the sentence at this place, and is otherwise `before`, in the same order.
pub spec fn is_with_sentence(after: [Lesson], before: [Lesson], place: Place, index: Int) -> Bool {
  after.size == before.size
    and place.lesson < before.size
    and after[place.lesson].title == before[place.lesson].title
    and after[place.lesson].sentences.get(place.position) == index
    and after[place.lesson].sentences.without(place.position) == before[place.lesson].sentences
    and every at in 0..before.size { at == place.lesson or after[at] == before[at] }
}

// `after` has these sentences at the end of this lesson, and is otherwise `before`.
pub spec fn is_with_ending(
  after: [Lesson],
  before: [Lesson],
  lesson: Int,
  indexes: [SentenceIndex],
) -> Bool {
  after.size == before.size
    and 0 <= lesson < before.size
    and after[lesson].title == before[lesson].title
    and after[lesson].sentences == before[lesson].sentences + indexes
    and every at in 0..before.size { at == lesson or after[at] == before[at] }
}

// Every sentence that one has in its lessons, so has the other.
pub spec fn has_same_sentences(a: [Lesson], b: [Lesson]) -> Bool {
  every index: SentenceIndex { times_used(a, index) == times_used(b, index) }
}

pub fn Outline.new(take collection: Frozen<List<Sentence>>, first_title: Str) -> Outline {
  proved require has_distinct_ids(collection.value)
  claim identical(result.collection, collection)
  claim result.lessons == [Lesson { title: first_title }]

  Outline.of(collection, [Lesson { title: first_title }], Limits {})
}

pub fn Outline.of(
  take collection: Frozen<List<Sentence>>,
  take lessons: List<Lesson>,
  take limits: Limits,
) -> Outline {
  proved require has_distinct_ids(collection.value) and lessons.size >= 1
  proved require every lesson in lessons {
    every index in lesson.sentences { index < collection.size }
  }

  proved require every index: SentenceIndex { times_used(lessons, index) <= 1 }

  ids = Frozen.of(collection.map(sentence => sentence.id))
  Outline { collection, ids, lessons, limits }
}

pub fn Outline.set_limits(edit self, limits: Limits) {
  claim @limits == limits and @lessons == old @lessons

  @limits = limits
}

pub fn Outline.has_sentence_at(self, place: Place) -> Bool {
  place.lesson < @lessons.size and place.position < @lessons[place.lesson].sentences.size
}

pub fn Outline.can_insert_at(self, place: Place) -> Bool {
  place.lesson < @lessons.size and place.position <= @lessons[place.lesson].sentences.size
}

pub fn Outline.end_of(self, lesson: Size) -> Place {
  Place { lesson, position: @lessons[lesson].sentences.size }
}

pub fn Outline.index_at(self, place: Place) -> SentenceIndex {
  require @has_sentence_at(place)

  @lessons[place.lesson].sentences[place.position]
}

pub fn Outline.tags_at(self, place: Place) -> [Tag] {
  require @has_sentence_at(place)

  @collection[@index_at(place)].tags
}

pub spec fn is_used_in(outline: Outline, tag: Tag, lesson: Int) -> Bool {
  0 <= lesson < outline.lessons.size
    and any index in outline.lessons[lesson].sentences { outline.collection[index].tags.has(tag) }
}

// The lesson's words and patterns, in the order in which it first uses them.
pub fn Outline.tags_in(self, lesson: Size) -> Set<Tag> {
  require lesson < @lessons.size
  claim every tag: Tag { result.has(tag) == is_used_in(self, tag, lesson) }

  var used = Set<Tag>()
  for index in @lessons[lesson].sentences { used.extend(@collection[index].tags) }
  used
}

pub fn Outline.is_unused(self, index: SentenceIndex) -> Bool {
  claim result == (index < @collection.size and times_used(@lessons, index) == 0)

  index < @collection.size and not @lessons.any(lesson => lesson.sentences.has(index))
}

// The unused pile, in the collection's order.
pub fn Outline.unused(self) -> List<SentenceIndex> {
  claim every index: SentenceIndex { result.has(index) == @is_unused(index) }
  claim result.all_distinct(index => index)

  var is_used = List.filled(@collection.size, false)
  for at, lesson in @lessons {
    for position, used in lesson.sentences {
      invariant every index, flag in is_used {
        flag == (times_used(@lessons[..at], index) > 0 or lesson.sentences[..position].has(index))
      }

      is_used[used] = true
    }
  }

  var pile = List<SentenceIndex>()
  for index in 0..is_used.size {
    if not is_used[index] { pile.push(index) }
  }

  pile
}

pub fn Outline.insert(edit self, place: Place, index: SentenceIndex) {
  require @can_insert_at(place), @is_unused(index)
  claim @has_sentence_at(place) and @index_at(place) == index
  claim is_with_sentence(@lessons, old @lessons, place, index)
  claim every other: SentenceIndex {
    times_used(@lessons, other) == if other == index { 1 } else { times_used(old @lessons, other) }
  }

  @lessons[place.lesson].sentences.insert(place.position, index)
}

// The sentences go at the end of the lesson, in this order.
pub fn Outline.append(edit self, lesson: Size, indexes: [SentenceIndex]) {
  require lesson < @lessons.size
  proved require indexes.all_distinct(index => index), every index in indexes { @is_unused(index) }
  claim is_with_ending(@lessons, old @lessons, lesson, indexes)
  claim every index: SentenceIndex {
    times_used(@lessons, index) >= times_used(old @lessons, index)
  }

  @lessons[lesson].sentences.extend(indexes)
}

// Returns the sentence to the unused pile.
pub fn Outline.remove(edit self, place: Place) {
  require @has_sentence_at(place)
  claim is_with_sentence(old @lessons, @lessons, place, (old self).index_at(place))
  claim every index: SentenceIndex {
    times_used(@lessons, index)
      == if index == (old self).index_at(place) { 0 } else { times_used(old @lessons, index) }
  }

  @lessons[place.lesson].sentences.remove(place.position)
}

// `to` is where the sentence ends up.
pub fn Outline.move_sentence(edit self, from: Place, to: Place) {
  require @has_sentence_at(from),
    if to.lesson == from.lesson { @has_sentence_at(to) } else { @can_insert_at(to) }
  claim @has_sentence_at(to) and @index_at(to) == (old self).index_at(from)
  claim has_same_sentences(@lessons, old @lessons)

  // Apart from that sentence, each lesson has the same title and sentences, in the same order.
  claim @lessons.size == old @lessons.size and every at, lesson in @lessons {
    was = (old @lessons)[at]
    lesson.title == was.title
      and (if at == to.lesson { lesson.sentences.without(to.position) } else { lesson.sentences })
        == (if at == from.lesson { was.sentences.without(from.position) } else { was.sentences })
  }

  index = @lessons[from.lesson].sentences.remove(from.position)
  @lessons[to.lesson].sentences.insert(to.position, index)
}

pub fn Outline.add_lesson(edit self, at: Size, title: Str) {
  require at <= @lessons.size
  claim @lessons == (old @lessons)[..at] + [Lesson { title }] + (old @lessons)[at..]
  claim has_same_sentences(@lessons, old @lessons)

  @lessons.insert(at, Lesson { title })
}

pub fn Outline.rename_lesson(edit self, at: Size, title: Str) {
  require at < @lessons.size
  claim @lessons == (old @lessons).with_item_at(at, Lesson { ..(old @lessons)[at], title })
  claim has_same_sentences(@lessons, old @lessons)

  @lessons[at].title = title
}

// Its sentences return to the unused pile.
pub fn Outline.remove_lesson(edit self, at: Size) {
  require at < @lessons.size, @lessons.size > 1
  claim @lessons == (old @lessons).without(at)
  claim every index: SentenceIndex {
    times_used(@lessons, index)
      == if (old @lessons)[at].sentences.has(index) { 0 } else { times_used(old @lessons, index) }
  }

  @lessons.remove(at)
}

pub fn Outline.swap_lessons(edit self, a: Size, b: Size) {
  require a < @lessons.size, b < @lessons.size
  claim @lessons
    == (old @lessons).with_item_at(a, (old @lessons)[b]).with_item_at(b, (old @lessons)[a])
  claim has_same_sentences(@lessons, old @lessons)

  @lessons.swap(a, b)
}

pub spec fn is_known(id: Str, sentences: [Sentence]) -> Bool {
  any sentence in sentences { sentence.id == id }
}

pub fn indexes_by_id(sentences: [Sentence]) -> Map<Text, SentenceIndex> {
  claim every id, index in result { index < sentences.size and sentences[index].id == id }
  claim every sentence in sentences { result.has(sentence.id) }

  var indexes = Map<Text, SentenceIndex>()
  for index, sentence in sentences { indexes[sentence.id] = index }
  indexes
}
