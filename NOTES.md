# Notes

## Rules that must always hold
1. Each word is counted as new exactly once, in the first sentence that has it, however we have
   moved things around.
2. Words that differ by a long-vowel mark are different words.
3. A suggested bridge is one of our own unused sentences, exactly as the speaker gave it.
4. A suggested bridge stays within our limit on new material, in the place where it goes, even if
   every word that we didn't tag is new to the learner, and whichever hyphen was typed.
5. We're warned of every steep step, and of every word that's left unused beyond its own rest,
   unless we excused that very word. We're warned of nothing else.
6. A sheet's lists of new and review words are right for that lesson.
7. Our work is never lost: no move drops or doubles a sentence, a save never overwrites a
   colleague's, and our collection is never changed. Closing the terminal, or SIGTERM, never loses
   a change that the program has carried out, however far behind it is.
8. A review plan teaches nothing. Once it's added, every word and pattern is new in the same
   sentence as before, and that lesson's overdue words are exactly those that it said would stay.
   It brings no untagged word, whichever hyphen was typed.
9. Colors, warnings, bridges, plans and newly written sheets all go by the spreadsheet as it was
   last accepted, also after undo and redo. One that's refused changes nothing, and no part of it
   shows.
10. A sentence is left out by undo or redo only while its row is missing.

## Other rules
These are the rules that neither SPEC.md nor README.md gives.

### Tags
- Tags that differ only in capitals, spacing or invisible characters are one tag, spelled as the
  collection first has it. But `kia ora` isn't `kiaora`, ā, aa and ä are three spellings, and a word
  and a pattern with the same name are two things to learn.
- A comma separates words too, but not patterns. Nothing separates tags inside a pair of round
  brackets, so `kī (say, speak)` is one word.
- The whole run of stops and spaces at the end of a word's tag is dropped. If nothing is left,
  there's no tag.
- Lost macrons are looked for only in words' tags, including a note in brackets, and past any
  invisible characters. We're told the first such tag, and the line where its row starts.

### Matching tags to a sentence
- Each hyphen in a tag needs one in the sentence, and one that joins has to join there too. So `-a`
  and `kai-` never match the separate words "a" and "kai", and `kite-a` matches neither "kite a" nor
  "kite - a". A tag without hyphens matches across them, unless one with hyphens fits the same
  words. So `kite a` matches "kite-a", unless `kite-a` is tagged too.
- A phrase may overlap itself. A word that phrases share is green and bold if either is new. A tag
  isn't matched where it lies wholly inside a longer one.
- Any word that no tag of its sentence matches is untagged, even a name, a number or one that was
  met earlier. Each part of a name with hyphens is a word, so "Whanganui-a-Tara" is three. Macrons
  make such words different, and capitals don't. They count only for bridges and plans.

### Limits and warnings
- The limit on new material is for one sentence, on its words and patterns together. A whole lesson
  has no limit, but its total is shown.
- Rest is counted in lessons in a row, even empty ones, and only for words. When rests grow, a
  lesson that uses the word counts once, and a late return counts too.
- A new course allows 1 new thing and a fixed rest of 3 lessons, and excuses nothing. An outline
  that was saved without one of those settings has the same. Neither limit goes below 1.
- Each long gap gives one warning, at the lesson where the word was due, even if the word never
  comes back. The end of the course makes no word overdue.
- An excuse only silences overdue warnings, and the next warning is then selected. It holds under
  any spelling that makes the same tag, and even if the word leaves the spreadsheet. The list has
  the words in the order of excusing, spelled as they were then.

### Bridges and plans
- A bridge for a steep step goes just before it, and teaches at least one of its new things. If the
  step is still steep, its warning stays, and another bridge can follow. A bridge for an overdue
  word goes at the end of the lesson where the word was due.
- Bridges that add least other new material come first, counting their untagged words. Then come
  those that help most, and ties keep the collection's order.
- A plan takes the sentence with most overdue words not yet brought back, with ties in the
  collection's order, until none adds any. Then, from first to last, it drops any whose overdue
  words the remaining ones all bring back. It's added as one change.
- In the warnings, a plan is for the selected warning's lesson, even if that's a steep step. None
  opens if nothing is overdue or no sentence would do, and we're told which.
- A plan shows each sentence with all its overdue words, and can be read to its end at 80 by 24. A
  sentence that's ruled out stays out until the plan is closed, and the plan stays open even if that
  leaves it empty.
- Bridges and plans both say how many sentences only their untagged words keep out, also when there's
  nothing left to offer.
- A search looks in the text, translation, speaker and tags, and minds macrons. It narrows the pile,
  but not the bridges or a plan.

### Lessons, undo and `R`
- There's always at least one lesson.
- A change is whatever alters the lessons or the limits, which include growing rests and excuses.
  Anything else, such as `R`, keeping a title or moving a sentence to where it is, leaves nothing to
  undo or save, and keeps redo.
- Undo reaches back to the start of the session, and isn't kept after it. Each step takes a press,
  even one that comes to nothing because a row is missing, and then it says why. A step has just the
  sentences that it had when it was made. So if we add manu, then ika, and then kau while manu is left
  out, once manu's row is back undoing kau gives just ika, but redoing ika gives manu and ika.
- After the start, only `R` reads the spreadsheet, and it reads nothing else. It works in any
  pane, but not while a box is open. It keeps the pane, and the selected unused sentence and warning
  if they're still there. It refuses what the start would, even after `--drop-missing`, and its
  reason can be read whole at 80 by 24.
- A message stays until the next key, and "Not saved" until a save succeeds. The one about a missing
  `patterns` column also follows `R`, and is shown beside any other.

### Files, and leaving
- A mistake in either file stops the program at the start.
- A sheet's lists are in the order of the lesson. Sheets are written only on request, even if there
  are warnings, and not if sheets.html is a symbolic link.
- A save that fails is tried again, and what it may have left in the file counts as our own work. It
  fails if it takes over five seconds, as when a colleague's program is stuck in one, and the next
  try is then half a minute later, or on quitting.
- Until a hang-up or SIGTERM, every key counts, in order. The program ends by that signal once it has
  kept its work, however long that takes. A hang-up, SIGTERM or Ctrl-C during the last save is
  ignored.
- The exit code is 0 after q, 130 after Ctrl-C, 1 if it couldn't start or save, and 2 for a wrong
  command line.
