// The unused pile: its order, adding from it, and searching it.
import ./desk { Desk }
import ./samples { outline_of }
import ./screen { down, escape }

test "the pile is colored and sorted for the place that's selected" {
  var desk = Desk(outline_of(["he kurī pai"], unused: "te wai, he kurī nui"))
  expect desk.pile() == ["te wai", "he kurī nui"]
  desk.press(down)
  expect desk.pile() == ["he kurī nui", "te wai"]
  expect desk.colored_beside("he kurī nui") == "nui"
}

test "sentences are added below the selected row, and go back to the pile" {
  var desk = Desk(outline_of(["a, b"], unused: "c, d"))
  desk.press("{down}a{down}\r\r\r")
  expect desk.lessons() == ["a, d, c, b"] and desk.shows("Unused (0)")
  desk.press("{escape}x")
  expect desk.lessons() == ["a, d, b"] and desk.pile() == ["c"]
}

test "a search narrows the pile, and minds macrons" {
  var desk = Desk(outline_of([""], unused: "he keke, he kēkē, te kēkē"))
  desk.press("/KĒKĒ\r")
  expect desk.pile() == ["he kēkē", "te kēkē"] and desk.shows("Only with “kēkē”")
  desk.press("\r")
  expect desk.lessons() == ["he kēkē"] and desk.pile() == ["te kēkē"]
  desk.press("/\r")
  expect desk.pile() == ["he keke", "te kēkē"]
}
