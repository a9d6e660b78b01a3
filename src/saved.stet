// The outline as it's saved. It names sentences by the teachers' ids, so they can sort their
// spreadsheet and correct it without disturbing the lessons.
import json { Json }
import ./collection { Sentence }
import ./outline { Limits, Outline, SentenceId }

data SavedLesson { title: Text, sentences: List<Text> }
data SavedOutline { limits: Limits, lessons: List<SavedLesson> }

SavedOutline is Json { is_saved = true }

pub type Problem =
  | no_lessons
  | missing_sentence(lesson: Int, id: Text)
  | repeated_sentence(id: Text)

pub Problem is Shown {
  fn text(self) -> LogLine {
    match self {
      :no_lessons => "it has no lessons"
      :missing_sentence(lesson, id) => "lesson {lesson} has the sentence {id}, which isn't in the collection. Put it back, or run again with --drop-missing"
      :repeated_sentence(id) => "it has the sentence {id} twice"
    }
  }
}

pub fn encode(plan: Outline) -> Text {
  lessons = plan.lessons.map(lesson => SavedLesson {
    title: lesson.title,
    sentences: lesson.sentences.map(id => plan.collection[id].id),
  })

  json.pretty(json.encode(SavedOutline { limits: plan.limits, lessons })) + "\n"
}

// With `drops_missing`, a sentence that has left the collection leaves its lesson too. Returns how
// many did.
pub fn decode(
  bytes: [u8],
  sentences: Frozen<List<Sentence>>,
  drops_missing: Bool = false,
) -> (Outline, Size) {
  saved = json.decode_saved<SavedOutline>(bytes)
  first = saved.lessons.first() else fail Problem.no_lessons
  var ids = Map<Text, SentenceId>()
  for id, sentence in sentences.value { ids[sentence.id] = id }

  var plan = Outline(sentences, first.title), dropped = 0
  plan.set_limits(saved.limits)
  for at, lesson in saved.lessons {
    if at > 0 { plan.add_lesson(at, lesson.title) }
    for name in lesson.sentences {
      id = ids.get(name) else {
        if not drops_missing { fail Problem.missing_sentence(at + 1, name) }
        dropped += 1
        continue
      }

      if not plan.is_unused(id) { fail Problem.repeated_sentence(name) }
      plan.insert(plan.end_of(at), id)
    }
  }

  (plan, dropped)
}
