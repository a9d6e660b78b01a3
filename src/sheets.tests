import server/scenarios { main_host, read_file }
import ./machine { open_course, press, with_course }
import ./samples { Drawn, outline_from, outline_of, outline_with_hemi }

// Reads back the list under this heading from each sheet of the finished page.
fn printed(outline: Outline, heading: Str) -> List<Text> {
  page(Course(outline)).text().split_text("<h2>{heading}</h2>").list()[1..].map(rest => {
    items = rest.cut('\n').0.split_text("<li>").list()[1..]
    items.map(entry => copy entry.cut('<').0).join(" ")
  })
}

test "each sheet has its own new and review words" {
  outline =
    outline_of(["he keke #he, he wai", "", "he kēkē #he, te kēkē #te", "keke te"], unused: "pai")
  expect printed(outline, "New words") == ["he keke wai", "", "kēkē te", ""]
  expect printed(outline, "Review words") == ["", "", "he", "keke te"]
  expect printed(outline, "New patterns") == ["#he", "", "#te", ""]
}

test "a word is listed as new once, without the full stop of its tag" {
  rows = ["He kurī tēnei.,he; kurī; tēnei.,", "He ngeru tēnei?,he; ngeru; tēnei ?!,"]
  outline = outline_from(rows, [[0], [1]])
  expect printed(outline, "New words") == ["he kurī tēnei", "ngeru"]
  expect printed(outline, "Review words") == ["", "he tēnei"]
}

test "a word with no tag is on neither list" {
  var outline = outline_with_hemi()
  outline.insert(outline.end_of(2), 1)
  expect printed(outline, "New words")[2] == "he" and printed(outline, "Review words")[2] == "kurī"
}

test "a sentence is printed as it was given, with its new words in bold" {
  sentence =
    Sentence("1", "He <kurī> & he ngeru.", [samples.word("kurī")], "A dog & a cat.", "Mere")
  var outline = Outline(Frozen.of([sentence]), "<script>")
  outline.insert(outline.end_of(0), 0)
  html = page(Course(outline)).text()
  expect html.contains(
    "He &lt;<b>kurī</b>&gt; &amp; he ngeru.</p><i>A dog &amp; a cat.</i> <small>Mere"
  )
  expect html.contains("Lesson 1: &lt;script&gt;")
}

test "the printed lists match a learner who ticks off each word" (drawn: Drawn) {
  outline = drawn.outline()
  var known = Set<Text>(), new = List<Text>(), review = List<Text>()
  for lesson in outline.lessons {
    var used = List<Text>()
    for index in lesson.sentences {
      for name in outline.collection[index].text.words() {
        if not name.starts_with("#") { used.push_unique(name) }
      }
    }

    new.push(used.filter(name => not known.has(name)).join(" "))
    review.push(used.filter(name => known.has(name)).join(" "))
    known.extend(used)
  }

  expect printed(outline, "New words") == new and printed(outline, "Review words") == review
}

test "each sheet prints its own sentences in order, with a word in bold where it's new" (
  drawn: Drawn,
) {
  outline = drawn.outline()
  sheets = page(Course(outline)).text().split_text("<section>").list()[1..].map(html => copy html)
  expect sheets.size == outline.lessons.size
  var known = Set<Text>()
  for at, lesson in outline.lessons {
    var expected = List<Text>()
    for index in lesson.sentences {
      names = outline.collection[index].text.words().list()
      expected.push(names.map(name => marked(name, names, known)).join(" "))
      for name in names { known.add(name) }
    }

    items =
      sheets[at].split_text(`<p lang="mi">`).list()[1..].map(rest => copy rest.cut_text("</p>").0)
    expect sheets[at].contains("<h1>Lesson {at + 1}: {lesson.title}</h1>") and items == expected
  }
}

// The pattern "#he" is written like the word "he", so it's in bold along with that word.
fn marked(name: Str, names: [Str], known: Set<Text>) -> Text {
  bare = name.trim_prefix("#")
  if names.has(bare) and not known.has(bare) { name.replace(bare, "<b>{bare}</b>") } else { name }
}

test "s writes the sheets, or says that it couldn't" with scenarios {
  with_course(() => {
    program = open_course()
    press(program, "a\rs", "The sheets are in")
    main_host().edit_disk(disk => disk.free_bytes = 0)
    press(program, "\rs", "The sheets weren't written")
    expect read_file("course/sheets.html") is some(page)
      and page.contains("<b>kurī</b>")
      and not page.contains("ngeru")
  })
}
