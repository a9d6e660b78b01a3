import server/scenarios { main_host, read_file, write_file }
import ./machine {
  expect_refusal, open_course, quit, saved_ids, screen_of, with_course, write_outline, write_rows,
}
import ./samples { Drawn, lessons_of, outline_of }

test "an outline reads back as it was, even after the spreadsheet is sorted" (
  drawn: Drawn,
  title: Text,
) {
  var outline = drawn.outline()
  outline.rename_lesson(0, title)
  (loaded, _) = decode(encode(outline), Frozen.of(outline.collection.reversed()))
  expect lessons_of(loaded) == lessons_of(outline) and encode(loaded) == encode(outline)
  expect loaded.limits == outline.limits and loaded.lessons[0].title == title
}

fn read_lessons(lessons: Str, limits: Str = "\{}", drops_missing: Bool = false) -> List<Text> {
  sentences = outline_of(["a, b"]).collection
  lessons_of(decode("\{\"limits\":{limits},\"lessons\":[{lessons}]}", sentences, drops_missing).0)
}

test "a sentence that has left the collection is dropped only on request" {
  lesson = `{"title":"T","sentences":["s1","gone","s0"]}`
  expect read_lessons(lesson) fails Problem.missing_sentence(1, "gone")
  expect read_lessons(lesson, drops_missing: true) == ["b, a"]
  emptied = `{"title":"U","sentences":["lost","gone"]}`
  expect read_lessons("{emptied},{lesson}", drops_missing: true) == ["", "b, a"]
}

test "an outline that an earlier version saved keeps its limits, with fixed rests and nothing excused" {
  earlier = `{"limits":{"new_per_sentence":2,"unused_lessons":4},"lessons":[{"title":"T","sentences":["s0"]}]}`
  limits = decode(earlier, outline_of(["a"]).collection).0.limits
  expect limits == Limits { new_per_sentence: 2, unused_lessons: 4, rests_grow: false, excused: [] }
}

test "a file that was edited badly is refused" {
  lesson = `{"title":"T","sentences":["s0"]}`
  expect read_lessons("") fails Problem.no_lessons
  expect read_lessons("{lesson},{lesson}") fails Problem.repeated_sentence("s0")
  expect read_lessons(lesson, limits: `{"new_per_sentence":0}`) fails json.Error { .. }
  expect read_lessons(lesson, limits: `{"misspelled":2}`) fails json.Error { .. }
}

const sample_sentences: Str = embed "../sample/sentences.csv"
const sample_outline: [u8] = embed "../sample/outline.json"

// `stet test --thorough` also reads damaged copies of both files.
test "the sample course is read, and saved again as it was" {
  (outline, _) = decode(sample_outline, collection.parse(sample_sentences).sentences)
  expect outline.collection.size == 36 and encode(outline).bytes == sample_outline
  expect lessons_of(outline)[3] == "He ringa tēnei., He kēkē tēnei., He nui te waewae."
}

test "an outline that can't be read is left alone" with scenarios {
  with_course(() => {
    write_file("course/outline.json", "shopping list")
    expect_refusal("course", "outline.json: ")
    expect read_file("course/outline.json") == "shopping list"
  })
}

test "an outline that can't be opened isn't taken for a new course" with scenarios {
  with_course(() => {
    write_file("course/outline.json/notes", "")
    expect_refusal("course", "can't read the outline")
  })
}

test "--drop-missing takes out a sentence that was withdrawn" with scenarios {
  with_course(() => {
    write_outline(["z c"])
    expect_refusal("course", "lesson 1 has the sentence z")
    before = read_file("course/outline.json")
    program = open_course("course --drop-missing")
    expect screen_of(program).shows("The old outline is in copies/outline-1.json")
    expect quit(program) == 0 and saved_ids() == "c"
    expect read_file("course/copies/outline-1.json") == before
  })
}

test "--drop-missing doesn't excuse a sentence that's there twice, and nothing is written"
    with scenarios {
  with_course(() => {
    write_rows("1,manu,manu,\n")
    write_outline(["9 1 1"])
    before = read_file("course/outline.json")
    expect_refusal("course", "lesson 1 has the sentence 9")
    expect_refusal("course --drop-missing", "it has the sentence 1 twice")
    expect read_file("course/outline.json") == before
      and read_file("course/copies/outline-1.json") is none
  })
}

test "--drop-missing drops a missing sentence each time that it comes, and keeps just one copy"
    with scenarios {
  with_course(() => {
    write_outline(["9 a 9"])
    before = read_file("course/outline.json")
    for drops in [true, false] {
      program = open_course("course --drop-missing")
      expect screen_of(program).shows("dropped") == drops and quit(program) == 0
      expect saved_ids() == "a" and read_file("course/copies/outline-1.json") == before
      expect read_file("course/copies/outline-2.json") is none
    }
  })
}

test "--drop-missing drops nothing unless it can keep a copy" with scenarios {
  with_course(() => {
    write_outline(["z c"])
    before = read_file("course/outline.json")
    main_host().edit_disk(disk => disk.free_bytes = 0)
    expect_refusal("course --drop-missing", "can't keep a copy of the outline")
    expect read_file("course/outline.json") == before
  })
}
