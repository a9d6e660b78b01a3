import tasks
import server/scenarios { read_file, write_file }
import ./machine {
  expect_refusal, no_patterns, open_course, open_with, press, quit, screen_of, with_course,
  write_outline, write_rows,
}

fn sentences_in(text: Str) -> List<Sentence> { parse(text).sentences.value }

test "columns are found by name, as a spreadsheet saves them" {
  sentences = sentences_in(
    "\u{feff}Speaker,Notes, ID ,Sentence,Words,Patterns,Translation\r\n"
      + "Mere,ask again,7,\"Āe, he kurī.\",āe; he; kurī; He,He X,\"Yes, a dog.\"\r\n,,,,,,\r\n"
  )
  expect sentences.size == 1
  dog = sentences[0]
  expect dog.id == "7" and dog.text == "Āe, he kurī."
  expect dog.translation == "Yes, a dog." and dog.speaker == "Mere"
  expect dog.tags.map(tag => "{tag.kind.name} {tag.name}")
    == ["word āe", "word he", "word kurī", "pattern He X"]
}

test "semicolons between tags aren't mistaken for the separator" {
  separator = each(",", "\t")
  sentences =
    sentences_in("id,sentence,words\n1,a,a;b;c;d;e\n2,b,a;b;c;d;e\n".replace(",", separator))
  expect sentences.map(sentence => sentence.tags.size) == [5, 5]
}

test "nor are tabs inside a sentence" {
  expect sentences_in("id,sentence,words\r\n1,\" Kurī\t\n\t\n\ta\",kurī\r\n")[0].text
    == " Kurī\t\n\t\n\ta"
}

test "a spreadsheet may separate its cells with semicolons" {
  expect sentences_in("id;sentence;words\r\n1;Āe, āe, āe;\"āe; he\"\r\n")[0].tags.size == 2
}

test "a sentence is kept exactly as it was written" (text: Text) {
  written = " Kuri\u{304}{text}"
  var writer = csv.Writer.for_programs(',')
  writer.write_row(["id", "sentence", "words"])
  writer.write_row(["1", written, "kurī"])
  expect sentences_in(writer.take_text())[0].text == written
}

// Each inner list has ways to type one word.
const typings: List<List<Text>> = [
  ["kaka", "KAKA", "ka\u{200b}ka"],
  ["kāka", "KĀKA", "ka\u{304}ka"],
  ["kakā", " Kakā ", "kaka\u{ad}\u{304}"],
  ["kākā", "KA\u{304}KĀ", "\u{feff}kākā"],
  ["käkä", "KÄKÄ", "ka\u{308}kä"],
  ["kā kā", "Kā \u{a0}kā", "ka\u{304}\tkā"],
]

test "across rows, two spellings are one tag exactly when they're one word" {
  var rows = "id,sentence,words\n", words = List<Int>()
  first_way = each(0..3)
  for turn in 0..3 {
    for word, ways in typings {
      rows.add("{words.size},Kupu.,{ways[(first_way + turn) % 3]}\n")
      words.push(word)
    }
  }

  sentences = sentences_in(rows)
  for a, first in sentences {
    for b, second in sentences { expect (first.tags == second.tags) == (words[a] == words[b]) }
  }
}

test "a word's tag loses the marks that end a sentence, and a pattern keeps them" {
  sentences = sentences_in(
    "id,sentence,words,patterns\n1,Keke.,keke.; kēkē.; keke; -tia; tia; ?,He X.; He X?"
  )
  expect tags.listed(sentences[0].tags) == "keke, kēkē, -tia, tia, ‹He X.›, ‹He X?›"
}

test "a mistake in the spreadsheet is refused, with its line" {
  expect parse("") fails Problem.no_column("id")
  expect parse("id,sentence\n") fails Problem.no_column("words")
  expect parse("id;sentence\n") fails Problem.no_column("words")
  expect parse(`"tau";"rerenga"`) fails Problem.no_column("id")
  expect parse("id,sentence,words,Words\n") fails Problem.repeated_column("words")
  expect parse("id,sentence,words\n1,Āe, he kurī,he\n") fails Problem.wrong_cell_count(2)
  expect parse("id,sentence,words\n ,Āe,āe\n") fails Problem.blank_cell(2, "id")
  expect parse("id,sentence,words\n1, ,āe\n") fails Problem.blank_cell(2, "sentence")
  expect parse("id,sentence,words\n1,Āe,āe\n1 ,Kāo,kāo\n") fails Problem.repeated_id(3, "1")
}

test "a question mark that starts a word's tag is refused, and one in a text or a pattern isn't" {
  expect parse("id,sentence,words\n1,?ku,?ku\n") fails Problem.lost_macrons(2, "?ku")
  sentences =
    sentences_in("id,sentence,words,patterns\n1,Kei hea?Kei konei.,kei; hea?; konei,Kei hea?X")
  expect tags.listed(sentences[0].tags) == "kei, hea, konei, ‹Kei hea?X›"
}

test "the message names what to mend" {
  expect "{Problem.no_column("words")}" == "the first row has no column called words"
  expect "{Problem.repeated_column("id")}" == "the first row has two columns called id"
  expect "{Problem.wrong_cell_count(2)}" == "line 2 doesn't have one cell for each column"
  expect "{Problem.repeated_id(3, "s1")}" == "line 3 has the id s1, which an earlier sentence has"
}

test "no rows make it panic" (rows: Text) {
  _ = sentences_in("id,sentence,words\n{rows}") catch _ { [] }
}

test "the separator is found whatever the teachers' own headings hold" {
  text = each(
    "id;\"Date\nrecorded\";sentence;words\n1;May;Āe.;āe\n",
    "\nid;sentence;words\n1;Āe.;āe\n",
    "id,sentence,words,checked by A|B|C|D|E\n1,Āe.,āe,A\n",
    "id\tsentence\twords\twho, when, where, why, how\n1\tĀe.\tāe\tMere\n",
  )
  expect sentences_in(text)[0].text == "Āe."
}

type Pick = Int where 0 <= it <= 6

fn scribbled(picks: [Pick]) -> Text {
  picks.map(pick => ["kupu", ",", ";", "\t", "|", "\"", "\r\n"][pick]).join("")
}

test "any spreadsheet with our columns is read, whatever else it holds" (
  before: List<List<Pick>>,
  after: List<List<Pick>>,
  body: List<Pick>,
) {
  (left, right) = (before.map(picks => scribbled(picks)), after.map(picks => scribbled(picks)))
  said = "Āe{scribbled(body)}"
  var writer = csv.Writer.for_programs(each(',', ';', '\t', '|'))
  writer.write_row(left + ["id", "sentence", "words"] + right)
  writer.write_row(left + ["1", said, "āe; he"] + right)
  sentences = sentences_in(each("", "\u{feff}", "\r\n") + writer.take_text())
  expect sentences.map(sentence => (sentence.id, sentence.text, sentence.tags.size))
    == [("1", said, 2)]
}

table Mark  | written: Str | is_letter: Bool {
  consonant | "k"          | true
  long      | "Ō"          | true
  lost      | "?"          | false
  space     | " "          | false
  hyphen    | "-"          | false
  digit     | "1"          | false
  invisible | "\u{200b}"   | false
}

fn spelled(marks: [Mark]) -> Text { marks.map(mark => mark.written).join("") }

fn hides_a_vowel(marks: [Mark]) -> Bool {
  seen = marks.filter(mark => mark is not :invisible)
  for at, mark in seen {
    if mark.is_letter and seen.get(at - 1) is some(:lost) { return true }
  }

  false
}

// `other` is the row's text, translation and pattern.
data Row { words: List<List<Mark>>, other: List<Mark> }

test "a spreadsheet is refused at its first word with ? before a letter, and for no other ?" (
  rows: List<Row>,
) {
  separator = each(";", ",")
  var writer = csv.Writer.for_programs(',')
  writer.write_row(["id", "sentence", "translation", "patterns", "words"])
  for at, row in rows {
    other = "Āe{spelled(row.other)}"
    words = row.words.map(word => "t{spelled(word)}").join(separator)
    writer.write_row(["{at}", other, other, other, words])
  }

  sentences = sentences_in(writer.take_text()) catch e {
    at = rows.find_where(row => row.words.any(word => hides_a_vowel(word))) else panic("{e}")
    word = rows[at].words.first_where(marks => hides_a_vowel(marks)) else panic("the row has one")
    shown = "t{spelled(word.filter(mark => mark is not :invisible))}".words().list().join(" ")
    expect "{e}".starts_with("line {at + 2} has the tag") and "{e}".contains(shown)
    return
  }

  expect sentences.size == rows.size
  expect not rows.any(row => row.words.any(word => hides_a_vowel(word)))
}

test "the first screen says so if there's no patterns column, and not if it's blank"
    with scenarios {
  with_course(() => {
    heading = each("pattern", "patterns")
    write_file("course/sentences.csv", "id,sentence,words,{heading}\n1,He kurī.,he; kurī,\n")
    expect screen_of(open_course()).shows(no_patterns) == (heading == "pattern")
  })
}

test "patterns are counted or the first screen says not, beside any dropped sentences"
    with scenarios {
  with_course(() => {
    (heading, is_ours) = each(
      ("patterns", true),
      (" PATTERNS\u{200b}", true),
      ("Pattern", false),
      ("sentence patterns", false),
      ("", false),
    )
    rows = "\u{feff}{heading},id,sentence,words\nHe X,c,He keke.,he\npatterns,d,Āe.,āe\n"
    write_file("course/sentences.csv", rows.replace(",", each(",", ";", "\t")))
    drops = each(false, true)
    write_outline([if drops { "z c" } else { "c" }])
    program = open_course("course --drop-missing")

    // The save that follows a drop mustn't clear either message.
    _ = tasks.sleep(1s)
    first = screen_of(program)
    expect first.shows("‹He X›") == is_ours and first.shows(no_patterns) == not is_ours
    expect first.shows("dropped. The old outline is in copies/outline-1.json.") == drops
    expect first.shows("q quit") == not drops
    press(program, "w", "Enter find a bridge")
    expect not screen_of(program).shows(no_patterns)
  })
}

test "a spreadsheet that has lost its macrons is refused, by R and at the start" with scenarios {
  with_course(() => {
    rows = "1,nā,nā,\n2,nō,nō,\n3,kākā,kākā,\n4,He aha tēnei?,he; aha; tēnei?,\n"
    program = open_with(rows, ["1 2 3 4"])
    expect screen_of(program).says(["6 new"])
    before = read_file("course/outline.json")
    write_rows(rows.replace("ā", "?").replace("ō", "?").replace("ē", "?"))
    reason = ["line 4 has the tag", "k?k", "macrons may have been lost", "as CSV UTF-8"]
    press(program, "R", "The spreadsheet can't be used")
    expect screen_of(program).says(reason + ["6 new", "nā +1", "nō +1"]) and quit(program) == 0

    for part in reason { expect_refusal("course", part) }
    expect read_file("course/outline.json") == before
      and read_file("course/copies/outline-1.json") is none
  })
}
