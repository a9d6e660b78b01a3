// R, which reads the spreadsheet again.
import tasks
import server/scenarios { read_file, remove_file, write_file }
import ./app { App }
import ./collection { Sentence }
import ./desk { Desk, desk_with, desk_with_pile }
import ./machine {
  no_patterns, open_course, open_with, press, quit, saved_ids, screen_of, spreadsheet, with_course,
  write_rows,
}
import ./samples { Drawn, Few, numbered }
import ./saved
import ./screen { down, escape, right }

const mistyped = "1,kurī,kurī,\n2,Kuri nui,kuri; nui,\n"

const corrected = "1,kurī,kurī,\n2,Kurī nui,kurī; nui,\n"

test "R shows a correction on the same row, and isn't a change" with scenarios {
  with_course(() => {
    program = open_with(mistyped, ["1 2"])
    press(program, "{down}{down}", "New here: kuri, nui")
    (before, outline_before) = (screen_of(program), read_file("course/outline.json"))
    write_rows(corrected)
    _ = tasks.sleep(1m)
    expect screen_of(program) == before
    press(program, "R", "The spreadsheet has 2 sentences now.")
    expect screen_of(program).says(["▸ Kurī nui +1", "New here: nui", "Warnings (0)"])
    expect not screen_of(program).shows(no_patterns)
    press(program, "u", "There's nothing to undo.")
    expect read_file("course/sheets.html") is none
    press(program, "s", "The sheets are in")
    expect read_file("course/sheets.html") is some(page)
      and page.contains("New words</h2><ul lang='mi'><li>kurī</li><li>nui</li></ul>")
    expect quit(program) == 0 and read_file("course/outline.json") == outline_before
  })
}

test "a plan can use a sentence once its tags are finished" with scenarios {
  with_course(() => {
    rows = "1,kau,kau,\n2,Hemi,Hemi,\n3,\"Kau, Hemi!\",TAGS,\n"
    program = open_with(rows.replace("TAGS", "kau"), ["1 2", "", ""])
    keys = each("{right}{right}p", "wp")
    press(program, keys, "No sentence would do. 1 sentence was left out for words with no tag.")
    write_rows(rows.replace("TAGS", "kau; Hemi"))
    press(program, "Rp", "Review plan for lesson 3")
    expect screen_of(program)
      .says(["│ Kau, Hemi! │", "1 sentence to add. Nothing will stay overdue."])
  })
}

test "a search stays on, and narrows the new pile" with scenarios {
  with_course(() => {
    rows = "1,manu,manu,\n2,ika,ika,\n"
    program = open_with(rows, [""])
    press(program, "/manu\r", "Unused (1)")
    write_rows("{rows}3,manu nui,manu; nui,\n4,kau,kau,\n")
    press(program, "R", "The spreadsheet has 4 sentences now.")
    expect screen_of(program).says(["Unused (2)", "Only with “manu”", "│manu +1", "│manu nui ▲2"])
    press(program, down, "Enter add below ▸")
    press(program, "/\r", "Unused (4)")
  })
}

test "rests and excused words stay as they were set, and can still be undone" with scenarios {
  with_course(() => {
    rows = "1,keke,TAG,\n2,kēkē,kēkē,\n"
    program = open_with(rows.replace("TAG", "keke"), ["1 2", "", ""])
    press(program, "weg", "Rests grow")
    write_rows(rows.replace("TAG", "Keke"))
    press(program, "R", "The spreadsheet has")
    expect screen_of(program).says(["Rests grow", "Warnings (1)", "3. overdue kēkē"])
    press(program, "uu", "Warnings (2)")
    expect screen_of(program).says(["Rests fixed", "3. overdue Keke", "3. overdue kēkē"])
  })
}

test "the selected unused sentence stays selected, or else its row does" {
  var desk = desk_with_pile(["1: ika", "2: kau", "3: manu"])
  desk.press("a{down}")
  desk.correct(["2: kau nui", "1: ika", "3: manu", "4: wai"])
  expect desk.pile()[desk.app.pile.row] == "kau nui" and desk.shows("New here: kau, nui")
  desk.correct(["1: ika", "3: manu"])
  desk.press("\r")
  expect desk.lessons() == ["manu"]
}

test "the selected warning stays selected, and the outline's row does even if the warning goes" {
  var desk = desk_with_pile(["1: a", "2: b", "3: c", "4: d"])
  desk.press("a\r\r\r\r")
  desk.correct(["1: a w", "2: b x", "3: c y", "4: d z"])
  desk.press("w{down}")
  desk.correct(["1: a", "2: b x", "3: c y", "4: d z"])
  expect desk.shows("“b x” brings 2") and desk.shows("▸  b x")
  desk.correct(["1: a", "2: b", "3: c y", "4: d z"])
  expect desk.shows("“c y” brings 2") and desk.shows("▸  b ")
}

test "a refused spreadsheet changes nothing, and R says why" with scenarios {
  with_course(() => {
    program = open_with(mistyped, ["1 2"])
    old_course = ["Kuri nui ▲2", "1. steep kuri, nui", "Unused (0)"]
    write_rows("{corrected}1,ika,ika,\n")
    press(program, "R", "sentences.csv: line 4 has the id 1, which an earlier sentence has")
    expect screen_of(program).says(old_course)
    remove_file("course/sentences.csv")
    press(program, "R", "can't read the collection")
    expect screen_of(program).says(old_course + ["no such file or folder"])
    write_file("course/sentences.csv", [u8(0xe2)])
    press(program, "R", "UTF-8")
    expect screen_of(program).says(old_course + ["Save it as CSV UTF-8, to keep its macrons"])
    write_file("course/sentences.csv", "id,sentence,words\n2,Kurī nui,kurī; nui\n3,ika,ika\n")
    press(program, "R", "lesson 1 has the sentence 1, which isn't in the collection.")
    expect screen_of(program).says(old_course + ["Put it back, or take it out of the lesson first"])
    expect not screen_of(program).shows(no_patterns)
    write_rows("{corrected}3,ika,ika,\n")
    press(program, "R", "The spreadsheet has 3 sentences now.")
    expect screen_of(program).says(["Warnings (0)", "│ika +1"])
      and not screen_of(program).says(["can't be used"])
  })
}

test "a spreadsheet that lacks a sentence of a lesson is refused" {
  var desk = desk_with_pile(["1: ika", "2: kau"])
  desk.press("a\r\r")
  expect desk.correct(["1: ika nui"]) fails app.MissingSentence { lesson: 1, id: "2" }
  expect desk.lessons() == ["ika, kau"]
}

// A reason quotes at most 1,000 bytes of an id or a path.
test "the longest refusal can be read whole on a small terminal, beside any other message" {
  text = numbered("kupu", each(1, 60))
  var desk = desk_with(Sentence("1", text, [], text))
  desk.press("a")
  reason =
    "sentences.csv: line 20000 has the id {numbered("ingoa", 130)}, which an earlier sentence has"
  desk.app.feedback.refusal = reason
  desk.app.save_problem = each(none, some("the disk is full"))
  desk.press("")
  expect desk.screen().flowed().ends_with(reason)
  expect desk.shows("Not saved") == (desk.app.save_problem is not none)
  desk.press(down)
  expect desk.shows("q quit") and not desk.shows("ingoa")
}

test "R in a title is a letter, and outside it says that the patterns column has gone"
    with scenarios {
  with_course(() => {
    program = open_with("1,kurī,kurī,He X\n", ["1"])
    write_file("course/sentences.csv", "id,sentence,words,notes\n1,kurī,kurī,He X\n")
    press(program, "rR\r", "1. TR")
    expect screen_of(program).says(["Warnings (1)"])
    press(program, "R", no_patterns)
    expect screen_of(program).says(["Warnings (0)", "The spreadsheet has 1 sentence now."])
  })
}

test "R does nothing while any box is open" with scenarios {
  with_course(() => {
    program = open_with("{mistyped}3,nui,nui,\n", ["1 2", "", ""])
    write_rows(corrected)
    box = each("?", "E", "/", "n", "{down}m", "w\r", "w{down}\r", "w{down}p")
    press(program, "{box}R", "Esc c")
    press(program, escape, "q quit")
    expect screen_of(program).says(["Kuri nui ▲2", "Unused (1)"])
  })
}

test "R reads no colleague's outline, and work that's unsaved stays so" with scenarios {
  with_course(() => {
    (ours, theirs) = (open_course(), open_course())
    press(theirs, "a\r", "Unused (2)")
    _ = tasks.sleep(1s)
    press(ours, "a{down}\r", "someone else has changed")
    write_file("course/sentences.csv", spreadsheet.replace("words\n", "words\nz,Āe.,āe\n"))
    for teacher in [ours, theirs] { teacher.type_text("R") }
    for teacher in [ours, theirs] { press(teacher, "", "The spreadsheet has 4 sentences now.") }
    expect quit(theirs) == 0 and quit(ours) == 1
    expect saved_ids() == "a" and saved_ids("copies/outline-1.json") == "b"
  })
}

// Each edit takes the first spreadsheet, starts it at another row, deletes one and retags one.
data Edit { first: Few, deleted: Few?, retagged: Few }

fn Edit.applied_to(self, sentences: [Sentence]) -> Frozen<List<Sentence>> {
  var edited = sentences.map(was => if was.id == "s{@retagged}" {
    Sentence(was.id, "wai kēkē", [samples.word("wai"), samples.word("kēkē")])
  } else {
    was
  })

  if @deleted is some(number) { edited.retain(kept => kept.id != "s{number}") }
  first = min(@first, edited.size)
  Frozen.of(edited[first..] + edited[..first])
}

// Each makes one change at most.
const arranging_keys: List<Text> = [
  "a\r",
  "{escape}{down}",
  "{escape}{down}x",
  "{escape}x",
  "{escape}j",
  "{escape}nT\r",
  "g",
  "we",
  "wb\r{escape}",
  "wp\r{escape}",
  "/wai\r",
]

type Step = key(u8) | undo | redo | correct(Edit)

type Steps = List<Step> where it.size <= 30

// The model is the outline as it would be saved before and after each change, and a fresh start.
test "through any keys and corrections, it shows what a fresh start would" (
  drawn: Drawn,
  steps: Steps,
) {
  set_time_limit(120s)
  start = drawn.outline()
  var desk = Desk(start), accepted = start.collection
  var past = List<(Text, Text)>(), undone = List<(Text, Text)>(), now = saved.encode(start)
  for step in steps {
    desk.app.close_dialog()
    match step {
      :key(choice) => {
        desk.press(arranging_keys[choice % arranging_keys.size])
        after = saved.encode(desk.app.outline())
        if after != now { (past, undone, now) = (past + [(now, after)], [], after) }
      }
      :undo => {
        desk.press("u")
        if past.pop() is some(change) { (undone, now) = (undone + [change], change.0) }
      }
      :redo => {
        desk.press("U")
        if undone.pop() is some(change) { (past, now) = (past + [change], change.1) }
      }
      :correct(change) => {
        edited = change.applied_to(start.collection.value)
        before = copy desk.app
        if saved.decode(now, edited, drops_missing: true).1 > 0 {
          expect desk.app.replace_collection(edited) fails app.MissingSentence { .. }
          expect desk.app == before
        } else {
          desk.app.replace_collection(edited)
          accepted = edited
        }

        desk.press("")
        expect desk.app.cursor == before.cursor and desk.app.is_saved == before.is_saved
      }
    }

    fresh = App(saved.decode(now, accepted, drops_missing: true).0)
    now = saved.encode(fresh.outline())
    expect desk.app.course == fresh.course and desk.app.warnings == fresh.warnings
    expect fresh.outline().can_insert_at(desk.app.cursor)
    key = desk.app.search?.text else ""
    expect desk.app.pile.sentences.value.sorted()
      == fresh.outline().unused().filter(index => accepted[index].mentions(key))
  }
}
