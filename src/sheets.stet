// The lesson sheets: one page to print for each lesson, with its own lists of words.
import markup
import ./collection { Sentence }
import ./course { Course, is_met_before }
import ./outline { Outline, Place, is_used_in }
import ./tags { Kind, Tag }
import ./wording

const style: Html = embed "sheet_style.html"

// Each list is in the order in which the lesson first uses its tags.
data Lists { new: List<Tag>, review: List<Tag> }

fn lists(course: Course, lesson: Size, kind: Kind) -> Lists {
  require lesson < course.outline.lessons.size

  // New is what this lesson uses and no earlier one does. Review is the rest of what it uses.
  claim every tag: Tag {
    result.new.has(tag)
      == (tag.kind == kind
        and is_used_in(course.outline, tag, lesson)
        and not is_met_before(course.outline, tag, Place { lesson, position: 0 }))
  }

  claim every tag: Tag {
    result.review.has(tag)
      == (tag.kind == kind
        and is_used_in(course.outline, tag, lesson)
        and is_met_before(course.outline, tag, Place { lesson, position: 0 }))
  }

  claim result.new.all_distinct(tag => tag) and result.review.all_distinct(tag => tag)

  start = Place { lesson, position: 0 }
  used = course.outline.tags_in(lesson).keys().filter(tag => tag.kind == kind)
  Lists {
    new: used.filter(tag => course.is_new(tag, start)),
    review: used.filter(tag => not course.is_new(tag, start)),
  }
}

// No word or pattern is listed as new on two sheets.
pub proof fn never_listed_new_twice(course: Course, tag: Tag, a: Size, b: Size) {
  require a < course.outline.lessons.size, b < course.outline.lessons.size
  claim if lists(course, a, tag.kind).new.has(tag) and lists(course, b, tag.kind).new.has(tag) {
    a == b
  }

  // Whichever lesson comes first has taught it before the other starts.
  met_after_use(course.outline, tag, a, b)
  met_after_use(course.outline, tag, b, a)
}

proof fn met_after_use(outline: Outline, tag: Tag, lesson: Size, later: Size) {
  claim if lesson < later and is_used_in(outline, tag, lesson) {
    is_met_before(outline, tag, Place { lesson: later, position: 0 })
  }

  if lesson < outline.lessons.size
      and outline.lessons[lesson].sentences.find_where(
        index => outline.collection[index].tags.has(tag)
      ) is some(position) {
    prove course.appears_at(outline, tag, Place { lesson, position })
  }
}

// A sheet's new list agrees with the screen. So by `always_introduced`, some sheet lists each tag.
pub proof fn listed_where_new(course: Course, tag: Tag, place: Place) {
  require course.outline.has_sentence_at(place)
  claim if course.new_at(place).has(tag) { lists(course, place.lesson, tag.kind).new.has(tag) }
}

pub fn page(course: Course) -> Html {
  var sheets = List<Html>()
  for lesson in 0..course.outline.lessons.size { sheets.push(sheet(course, lesson)) }
  """
    <!doctype html>
    <html lang="en">
    <meta charset="utf-8">
    <title>Lesson sheets</title>
    {style}
    {sheets}</html>

    """
}

fn sheet(course: Course, at: Size) -> Html {
  lesson = course.outline.lessons[at]
  var items = List<Html>()
  for position, index in lesson.sentences {
    items.push(item(course.outline.collection[index], course.new_at(Place {
      lesson: at,
      position,
    })))
  }

  words = lists(course, at, :word)
  """
    <section>
    <h1>Lesson {at + 1}: {lesson.title}</h1>
    <ol>
    {items}</ol>
    {tag_list("New words", words.new)}
    {tag_list("Review words", words.review)}
    {tag_list("New patterns", lists(course, at, :pattern).new)}
    </section>

    """
}

// A word is in bold where it's new.
fn item(sentence: Sentence, fresh: [Tag]) -> Html {
  var text = List<Html>()
  for run in wording.pieces(sentence).chunks_by(piece => piece.is_new(fresh)) {
    words = run.map(piece => piece.text).join("")
    text.push(if run[0].is_new(fresh) { "<b>{words}</b>" } else { "{words}" })
  }

  """
    <li><p lang="mi">{text}</p><i>{sentence.translation}</i> <small>{sentence.speaker}</small></li>

    """
}

fn tag_list(heading: Str, tagged: [Tag]) -> Html {
  if tagged.is_empty() { return "<h2>{heading}</h2><p>None.</p>" }
  var items = List<Html>()
  for tag in tagged { items.push("<li>{tag.name}</li>") }
  "<h2>{heading}</h2><ul lang='mi'>{items}</ul>"
}
