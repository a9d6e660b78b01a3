# Reviews

## 2027-01-09, at cf67c04

I found three bugs, all small. None touches the spreadsheet or a colleague's work.

### What I tried
All of it was on the built program, in a terminal.
- 30 random sessions of 250 steps, against a separate model of NOTES.md: adding, moving, removing,
  limits, bridges, plans, undo, redo, sheets, and `R` on sorted, corrected and shortened
  spreadsheets. The counts, pile, warnings, word lists and saved lessons all agreed.
- `R` on a file that's gone, empty, cut short, not UTF-8, wrongly quoted or behind a link, in a
  replaced folder, in four of the boxes, and when it empties the pane that we're in.
- Odd tags and text, searches with macrons, pasting, a cut outline.json, and no terminal.
- Two teachers at once, with the second one quitting, hung up on or killed.
- 20,000 sentences of 7 to 20 words, in 1 to 2,000 lessons. `R` took 0.35 s at most, with a search on.

### Bugs, worst first
A sentence is given by its word tags in square brackets, and its text is just those words unless it's
shown. The limit on new material is 1, a word may rest 1 lesson, and rests are fixed.

**1. Undo and redo go on leaving a sentence out after its row is back, and say that it's deleted.**
- Input: one empty lesson, with [manu] and [ika] unused. Add both, and press `u` twice. Delete manu's
  row, and press `R`, `U`, `U`. The lesson has just ika, as it should. Put the row back, and press
  `R`, so that manu is in the pile. Now press `u`, `u`, `U`, `U`.
- Right: the lesson has manu and ika. NOTES.md has undo and redo leave out a sentence "that's no
  longer in the spreadsheet", and this one was back before all four presses.
- Seen: the lesson has just ika, and that's saved. The second `u` and the first `U` change nothing,
  and say "That step had a sentence that was deleted from the spreadsheet. It stays out." No undo or
  redo gets manu's place back. The same happens if it was `u` that first left the sentence out.

**2. A bridge can be over the limit if an ending's hyphen isn't the keyboard's.**
- Input: the lesson has "kite‐a" [kite; ‐a] and then [Mere; nui], and "Kite‐a a Mere" [kite; ‐a; Mere]
  is unused. Every hyphen is U+2010, as in pasted text. Press `b` on "Mere nui".
- Right: no bridge, with 1 sentence left out, which is what the keyboard's hyphen gives. Mere is new
  and the separate word "a" has no tag, which makes 2. NOTES.md says that a tag for part of a word
  never matches the separate word, and its rule 4 counts untagged words.
- Seen: the sentence is offered as a bridge, and has no `?`. The same goes for a non-breaking hyphen
  (U+2011) and for an en dash.

**3. `R` moves the selection to another word's warning if a correction changes a tag's capitals.**
- Input: three lessons. The first has [kau], [hemi] and [kurī], and the second has [ika]. Press `w`,
  and select the warning for hemi. In the spreadsheet, change the tag `hemi` to `Hemi`, and make the
  second lesson's sentence [ika; kau]. Press `R`, and then `e`.
- Right: Hemi is still selected, and is excused. NOTES.md keeps the selected warning if it's still
  there, and capitals don't make another word. Without the change of capital, that's what happens.
- Seen: the selection moves to kurī, and `e` excuses kurī.

### For the owner to decide
Each of these may be as intended, and each could hurt a teacher or a learner.
- **Renumbered rows.** README.md says not to renumber, but if the ids do slip, as when a sort leaves
  out their column, `R` puts other sentences in the lessons. It says only how many the spreadsheet
  has. Should it say how many of the lessons' sentences now read differently?
- **A spreadsheet that's cut short** inside its last column is accepted, if the lessons' rows are
  there. Cut after `ika; n`, it gave the word "n".
- **Slips in a tag make a known word new again.** `tēnei:` and `tēnei` are both on a sheet's list of
  new words, and so are Māori, Maaori and Mäori. No `?` marks `tēnei:`, since it matches the text.
- **Two meanings with one tag.** "Kī kī" tagged only `kī (say)` goes into a review plan, though the
  second kī may be a word that the learner hasn't met.
- **Tags that overlap.** In "Kei te whare" [kei te; te whare], the screen says "No tag matches:
  whare", and a plan leaves the sentence out for words with no tag. `(te) whare` and `e ... ana` don't
  match their words either.
- **Work that a colleague's save blocks** is only in memory until we leave. Quitting, a hang-up and
  SIGTERM each kept a copy, but SIGKILL lost it, as a power cut would.
- **A long folder name hides why a save or the sheets failed.** At 80 columns the line ends inside
  the path, so the reason and "Quit to keep a copy" are cut off. "Not saved" still shows.

## 2027-01-09, a second review, at 313d620

I found four more bugs. The first loses work, but only in a very large course, and the rest are
small. The code is the same as in the review above, so its bugs and questions still stand.

### What I tried
All of it was on the built program, in a terminal, and where the review above didn't look.
- Keys that come faster than they're handled. 25 random runs of 150 keys saved the same outline and
  sheets whether they were typed one by one or all at once. Then held keys, with signals.
- The mouse, Tab, resizing down to 1 by 1, Ctrl-Z and then a hang-up, and terminals without color.
- Odd folder names and orders of arguments, a folder renamed or an outline deleted while in use,
  outlines edited by hand, a shared file's permissions, and other ways of saving a CSV.
- The sheets, with markup and control characters, and with two teachers. Apostrophes, hyphens inside
  a tag, and an ending beside the word that's spelled like it.
- 20,000 sentences in 1 to 4,000 lessons, with up to 231,000 warnings, or with nearly every sentence
  a bridge. Starting, sheets, bridges and a plan each took half a second at most.

### Bugs, worst first
Sentences and limits are as in the review above, unless they're given.

**1. Unsaved work is lost if the terminal is closed while the program is behind on its keys.**
- Input: 20,000 sentences of 15 words, drawn from 6,400 words, in 380 lessons of 50, and a word may
  rest 3 lessons. Start two copies, and in the second press `+` and `q`. In the first, rename lesson
  1, and see "Not saved". Select a sentence, and send 300 `j`s at once, as keys and not as a paste.
  A second later, while the screen stands still, close the terminal or send SIGTERM.
- Right: the outline with the new title is in `copies/`, as it is after only 100 `j`s. NOTES.md says
  that our work is never lost, and that work that a colleague's save blocks is copied on leaving.
- Seen: the program ends 15 s later, with nothing saved, copied or printed, in 4 runs of 4. After
  SIGTERM it says "stopped: the grace period after a signal ran out". So all the work since the
  colleague's save is gone. With no colleague, a rename made just before the `j`s was lost too.
- By hand: holding `j` for 20 s, at 30 keys a second, and then closing the terminal lost the work in
  2 runs of 6. With 2,000 sentences, the program kept up and made its copy.

**2. A hyphen inside a tag matches a space, so a bridge can be over the limit.**
- Input: the lesson has [kite-a] and then [Mere; pai], and "Kite a Mere" [kite-a; Mere] is unused.
  The hyphens are the keyboard's. Press `b` on "Mere pai".
- Right: no bridge, with 1 sentence left out. Mere is new, and the separate words "kite" and "a" have
  no tag, which makes 3. `kite-a` and `kite a` are different tags, and NOTES.md's rule 4 counts
  untagged words.
- Seen: it's offered as a bridge, with `+1` and no `?`. So is "Ika kite-a, ka kite a"
  [ika; ka; kite-a] for a step with ika, once ka and kite-a are known, though none of its tags is wrong.

**3. An ending is colored and printed as if it were the separate word, if the word is tagged first.**
- Input: lesson 1 has [kite], [Mere] and "Kite-a" [kite; -a]. Lesson 2 has "Kite-a a Mere"
  [kite; a; Mere; -a]. Press `s`.
- Right: in lesson 2, only the separate "a" is green and in bold. The ending was met in lesson 1, and
  SPEC.md colors what a learner is meeting for the first time.
- Seen: both are green, and the sheet has "Kite-**a** **a** Mere" above a list that has `-a` for
  review. If it's the ending that's new, nothing is in bold. With `-a` tagged before `a`, both cases
  come out right. The counts and the lists are right either way.

**4. An untagged word with an apostrophe counts as two, and keeps a good bridge out.**
- Input: the limit is 2. The lesson has [te] and then [ika; nui; pai], and "Te ika w'ero" [te; ika] is
  unused, with wh written as a Whanganui speaker might write it. Press `b` on "ika nui pai".
- Right: it's offered, as "Te ika whero" is. It brings ika and one untagged word. NOTES.md counts each
  untagged word once, and parts only those with hyphens.
- Seen: no bridge, with 1 sentence left out. For "w'enua" the screen says "No tag matches: w, enua".

### For the owner to decide
- **A colleague's newer sheets are replaced without warning.** We open the course, a colleague adds
  sentences and presses `s`, and then we press `s`. sheets.html goes back to the old lessons, which
  outline.json no longer has, and we're told only that the sheets are written.
- **Macrons that were saved as question marks are accepted.** Saving in Windows' Western encoding can
  turn each long vowel into `?`, which still passes for UTF-8. `R` then says only how many sentences
  there are. nā and nō become one word, "n", and the sheet lists "kur" and "k?k".
- **`w'are` and `w’are` are two words**, each new once, and the first is then overdue. A spreadsheet
  may curl an apostrophe by itself.
- **A mistake's line isn't its row** once cells have line breaks, which README.md suggests between
  tags. After two rows with three tags each, a blank sentence in row 4 is reported on "line 8".
- **`--drop-missing` doesn't say which sentences it drops, or how many**, and the message that
  suggests it names only the first. With no terminal, it drops them, saves, and says only that there's
  no terminal. It does keep its copy.
- **If the folder is renamed while we work**, quitting makes a new folder with the old name, and puts
  our copy there. The message says "copies/outline-1.json", which isn't in the course's folder.
- **Very long entries make every key slow.** With 30 passages of 5,000 words, two keys took 10 s.
