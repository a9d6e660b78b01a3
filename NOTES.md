# Notes

## Open questions about the spec
- Should redo bring a sentence back in a step that a later change was made from, while it was left
  out? Say manu was added, then ika, and kau while manu was out. For now, once manu's row is back,
  undoing kau gives just ika, but redoing ika gives manu and ika, since that step had manu.
- Should other dashes, such as the minus sign, count as hyphens too? For now only the three that
  were named do, so an ending that's tagged with another one still passes for the separate word.

## Rules that must always hold
1. Each word is counted as new exactly once, in the first sentence that has it, however we have
   moved things around.
2. Words that differ by a long-vowel mark are different words.
3. A suggested bridge is one of our own unused sentences, exactly as the speaker gave it.
4. A suggested bridge stays within our limit on new material, in the place where it goes, even if
   every word that we didn't tag is new to the learner, and whichever hyphen was typed.
5. We're warned of every steep step, and of every word that's left unused beyond its own rest,
   unless we excused that very word. We're warned of nothing else.
6. A sheet's lists of new and review words are right for that lesson.
7. Our work is never lost: no move drops or doubles a sentence, a save never overwrites a
   colleague's, and our collection is never changed. Closing the terminal, or SIGTERM, never loses
   a change that the program has carried out, however far behind it is.
8. A review plan teaches nothing. Once it's added, every word and pattern is new in the same
   sentence as before, and that lesson's overdue words are exactly those that it said would stay.
   It brings no untagged word, whichever hyphen was typed.
9. Colors, warnings, bridges, plans and newly written sheets all go by the spreadsheet as it was
   last accepted, also after undo and redo.
10. A spreadsheet that's refused changes nothing. No part of it shows.
11. A sentence is left out by undo or redo only while its row is missing.

## Other rules
- The limit on new material is for one sentence, on its words and patterns together. It starts
  at 1. A whole lesson has no limit, but its total is shown.
- Rest is counted in lessons, and only for words. The limit on it starts at 3 lessons in a row.
- When rests grow, a word may rest for the limit times the number of lessons that have used it so
  far. A lesson counts once, and a late return counts too.
- An excused word has no overdue warning anywhere. It's still new once, counts toward steep steps
  and is on the sheets. Only an overdue warning can be excused, and the next one is then selected.
- A word stays excused under any spelling that makes the same tag, and even if it leaves the
  spreadsheet. The list has the words in the order of excusing, spelled as they were then.
- Whether rests grow and which words are excused are part of the limits, and so are saved, undone
  and redone. A new course, or one saved without them, has fixed rests and nothing excused.
- ā, aa and ä are three spellings, so a collection has to keep to one way of writing long vowels.
- Tags that differ only in capitals, spacing or invisible characters are one tag, spelled as the
  collection first has it. A space between two words does count, so `kia ora` isn't `kiaora`.
- Any run of full stops, question marks, exclamation marks and spaces at the end of a word's tag is
  no part of it, and isn't shown. If nothing is left, there's no tag. Patterns keep theirs.
- A word's tag with `?` directly before a letter refuses the spreadsheet, at the start and on `R`,
  even in a note in brackets or with invisible characters between. We're told the first such tag,
  and the line where its row starts. Text, translations and patterns aren't checked.
- A line break separates words, and patterns, as `;` does. So does a comma, but only words. None of
  them separates inside a pair of round brackets, so `kī (say, speak)` is one word.
- A word and a pattern with the same name are two things to learn.
- A sentence is in one lesson at most, and there's always at least one lesson.
- Undo goes back to the start of the session, and isn't kept after it.
- Whatever leaves the lessons and limits as they were is no change, such as keeping a title or
  moving a sentence to where it is. There's nothing to undo or save, and redo is kept.
- Headings are never guessed at. With no `patterns` column, the first screen says that only words
  are counted, until a key is pressed, and so does the one after `R` accepts such a spreadsheet.
  Any message about dropped sentences is shown as well.
- A mistake in either file stops the program at the start. After that, only `R` reads the
  spreadsheet, and it reads nothing else. It works in any pane, but not while a box is open.
- Reading again is no change. It keeps the pane, the outline's row, the search and the limits, and
  the selected unused sentence and warning if they're still there.
- `R` refuses what the start would, and so a spreadsheet that lacks a sentence of a lesson, even
  after `--drop-missing`. The reason stays until the next key, and can be read whole at 80 by 24.
- `R` accepts a spreadsheet that lacks a sentence which only undo or redo holds.
- Undo gives the lessons that we had just before a change, and redo those just after it, by id. They
  leave out a sentence whose row is missing, and say so, as they do if a step changes nothing for
  that reason. Each step still takes a press.
- Once a row is back, each step that had its sentence has it again, in its place. `R` itself changes
  no lesson, and a change that we made while the sentence was left out never had it.
- `R` takes under a second at 20,000 sentences.
- Work that a colleague's save blocks is copied on leaving, since the screen tells us to quit.
- A hang-up or SIGTERM drops the keys that are still waiting. Otherwise every key counts, in order.
  The program then ends once it has left the screen and kept its work, however long that takes. A
  hang-up, SIGTERM or Ctrl-C during that last save is ignored.
- A save that fails is tried again, and what it may have left in the file counts as our own work.
- A save fails if it takes over five seconds, as when a colleague's program is stuck in one.
  The next try is half a minute later, or on quitting.
- The exit code is 0 after q, 130 after Ctrl-C, 1 if it couldn't start or save, and 2 for a wrong
  command line.
- An empty lesson counts as a lesson in which every word rests.
- Each long gap gives one warning, at the lesson where the word was due, even if the word never
  comes back. The end of the course makes no word overdue.
- Neither limit goes below 1.
- A bridge for a steep step goes just before it, and teaches at least one of its new things. If the
  step is still steep, its warning stays, and another bridge can follow.
- A bridge for an overdue word goes at the end of the lesson where the word was due.
- In choosing bridges, each different word that no tag of its sentence matches is one more new
  thing, even if it's a name or was met earlier. Macrons make words different, and capitals don't.
  Colors, counts, warnings, the pile and the sheets go by tags alone.
- A number with no tag is an untagged word, and so is each part of an untagged name with hyphens.
  So "Whanganui-a-Tara" is three.
- A tag for part of a word, such as `-a` or `kai-`, matches only where a hyphen joins it on. It
  never matches the separate word "a" or "kai". A plain tag matches the part too, unless the
  sentence has a tag for that part. So does `kite a` match "kite-a", unless `kite-a` is tagged too.
- A hyphen inside a tag matches only a hyphen. `kite-a` matches neither "kite a" nor "kite - a".
- In matching tags to a sentence, U+2010, U+2011 and the en dash count as the keyboard's hyphen.
  Tags that are typed with different ones can still be different tags, and text is shown as typed.
- Phrases that partly overlap both match, as does one that overlaps itself. A word that they share
  is green and bold if either is new. A tag isn't matched where it lies wholly inside a longer one.
- Bridges that add least other new material come first, counting their untagged words. Then come
  those that help most, and ties keep the collection's order.
- An offer says how many sentences only their untagged words keep out, also when no bridge is left.
- A review plan is for the end of one lesson, and for the words whose overdue warnings are at that
  lesson. In the warnings, that's the selected warning's lesson, even if it's a steep step.
- A plan uses only unused sentences that have no new word, no new pattern and no untagged word,
  whatever the limit.
- A plan takes the sentence with most overdue words not yet brought back, with ties in the
  collection's order, until none adds any. Then, from first to last, it drops any whose overdue
  words the remaining ones all bring back.
- A plan shows each sentence with all its overdue words, the words that will stay overdue, and how
  many sentences with an overdue word only their untagged words keep out. It's added as one change.
- A sentence that's ruled out stays out until the plan is closed. The plan stays open even if that
  leaves it empty. But none opens if nothing is overdue or no sentence would do, and we're told which.
- A plan opens within a second at 20,000 sentences, and can be read to its end at 80 by 24.
- A sheet's review words are those that its sentences use and an earlier lesson taught. A word that
  is new in a lesson isn't also review there. Lists are in the order of the lesson.
- Sheets are written only on request, even if there are warnings, and replace the last ones. They
  aren't written if sheets.html is a symbolic link.
- A search looks in the text, translation, speaker and tags, and minds macrons. It narrows the pile,
  but not the bridges or a plan.
