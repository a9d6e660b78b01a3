import ./samples { word }

test "only what's new is colored, and none of it is left out" {
  passive = Tag { kind: :pattern, name: "passive" }
  shown = Sentence("1", "I kitea te kurī.", [word("te"), word("kite"), word("kurī"), passive])
  runs = sentence(shown, [word("kite"), word("kurī"), passive])
  expect runs.map(run => run.text).join("") == "I kitea te kurī. ‹kite› ‹passive›"
  expect runs.filter(run => run.style != Style {}).map(run => (run.text, run.style))
    == [("kurī", new_word), ("‹kite›", new_word), ("‹passive›", new_pattern)]
}
