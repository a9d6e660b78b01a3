import ./samples { Drawn, Few, lessons_of, outline_from, outline_of, place }
import ./saved

test "lessons follow their ids into a spreadsheet that's sorted and corrected" {
  outline = outline_from(["kuri,kuri,", "ika,ika,", "manu,manu,"], [[2, 0], [], [1]])
  edited = collection.parse("id,sentence,words\n9,kau,kau\n2,manu,manu\n1,ika,ika\n0,kurī,kurī")
  filled = Layout(outline).fill_from(edited.sentences)
  expect lessons_of(filled.outline) == ["manu, kurī", "", "ika"]
  expect filled.outline.unused() == [0] and filled.missing.is_empty()
}

test "a sentence that has left the spreadsheet is left out, and the places after it move up" {
  outline = outline_of(["a, b, c", "d, e"])
  filled = Layout(outline).fill_from(Frozen.of(outline.collection.filter(kept => kept.text != "b")))
  expect lessons_of(filled.outline) == ["a, c", "d, e"] and filled.missing == [place(0, 1)]
  expect [0, 1, 2, 3].map(at => filled.place_for(place(0, at)).position) == [0, 1, 1, 2]
  expect filled.place_for(place(1, 2)) == place(1, 2)
}

test "a layout is filled as a saved outline would be read, with any rows deleted" (
  drawn: Drawn,
  deleted: List<Few>,
) {
  outline = drawn.outline()
  edited = Frozen.of(outline.collection.reversed()
    .filter(kept => { not deleted.any(number => kept.id == "s{number}") }))

  filled = Layout(outline).fill_from(edited)
  (loaded, dropped) = saved.decode(saved.encode(outline), edited, drops_missing: true)
  expect filled.outline == loaded and filled.missing.size == dropped
}
