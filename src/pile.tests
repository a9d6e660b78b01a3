// The unused pile: its order, adding from it, and searching it.
import ./collection
import ./desk { Desk }
import ./outline { Lesson, Limits, Outline }
import ./samples { outline_of }
import ./screen { down, escape }

test "the pile is colored and sorted for the place that's selected" {
  var desk = Desk(outline_of(["he kurī pai"], unused: "te wai, he kurī nui"))
  expect desk.pile() == ["te wai", "he kurī nui"]
  desk.press(down)
  expect desk.pile() == ["he kurī nui", "te wai"]
  expect desk.colored_beside("he kurī nui") == "nui"
}

test "sentences are added below the selected row, and go back to the pile" {
  var desk = Desk(outline_of(["a, b"], unused: "c, d"))
  desk.press("{down}a{down}\r\r\r")
  expect desk.lessons() == ["a, d, c, b"] and desk.shows("Unused (0)")
  desk.press("{escape}x")
  expect desk.lessons() == ["a, d, b"] and desk.pile() == ["c"]
}

test "a search narrows the pile, and minds macrons" {
  var desk = Desk(outline_of([""], unused: "he keke, he kēkē, te kēkē"))
  desk.press("/KĒKĒ\r")
  expect desk.pile() == ["he kēkē", "te kēkē"] and desk.shows("Only with “kēkē”")
  desk.press("\r")
  expect desk.lessons() == ["he kēkē"] and desk.pile() == ["te kēkē"]
  desk.press("/\r")
  expect desk.pile() == ["he keke", "te kēkē"]
}

// "kurī" is overdue in lesson 3.
fn desk_with_dog_and_fish() -> Desk {
  spreadsheet = collection.parse(
    "id,sentence,translation,speaker,words,patterns\n"
      + "1,kurī,,,kurī,\n2,Kurī!,A dog!,Mere,kurī,\n77,ika,,,ika (fish),naming\n"
  )
  lessons = [Lesson { title: "T", sentences: [0] }] + List.filled(2, Lesson { title: "T" })
  Desk(Outline.of(spreadsheet.sentences, lessons, Limits { unused_lessons: 1 }))
}

test "a search looks in the translation, the speaker and the tags, but not the id" {
  (typed, kept) =
    each(("dog", "Kurī!"), ("MERE", "Kurī!"), ("fish", "ika"), ("naming", "ika"), ("77", ""))
  var desk = desk_with_dog_and_fish()
  desk.press("/{typed}\r")
  expect desk.pile().join(", ") == kept
}

test "a search doesn't narrow the bridges or a plan" {
  var desk = desk_with_dog_and_fish()
  desk.press("/77\rw\r")
  expect desk.shows("Bridges (1)") and desk.screen().in_dialog().contains("Kurī! A dog!")
  desk.press("{escape}p")
  expect desk.screen().in_dialog().contains("Kurī! brings back kurī") and desk.pile().is_empty()
}
