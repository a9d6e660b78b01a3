# Reviews

## 2027-01-09, at cf67c04

I found three bugs, all small. None touches the spreadsheet or a colleague's work.

### What I tried
All of it was on the built program, in a terminal.
- 30 random sessions of 250 steps, against a separate model of NOTES.md: adding, moving, removing,
  limits, bridges, plans, undo, redo, sheets, and `R` on sorted, corrected and shortened
  spreadsheets. The counts, pile, warnings, word lists and saved lessons all agreed.
- `R` on a file that's gone, empty, cut short, not UTF-8, wrongly quoted or behind a link, in a
  replaced folder, in four of the boxes, and when it empties the pane that we're in.
- Odd tags and text, searches with macrons, pasting, a cut outline.json, and no terminal.
- Two teachers at once, with the second one quitting, hung up on or killed.
- 20,000 sentences of 7 to 20 words, in 1 to 2,000 lessons. `R` took 0.35 s at most, with a search on.

### Bugs, worst first
A sentence is given by its word tags in square brackets, and its text is just those words unless it's
shown. The limit on new material is 1, a word may rest 1 lesson, and rests are fixed.

**1. Undo and redo go on leaving a sentence out after its row is back, and say that it's deleted.**
- Input: one empty lesson, with [manu] and [ika] unused. Add both, and press `u` twice. Delete manu's
  row, and press `R`, `U`, `U`. The lesson has just ika, as it should. Put the row back, and press
  `R`, so that manu is in the pile. Now press `u`, `u`, `U`, `U`.
- Right: the lesson has manu and ika. NOTES.md has undo and redo leave out a sentence "that's no
  longer in the spreadsheet", and this one was back before all four presses.
- Seen: the lesson has just ika, and that's saved. The second `u` and the first `U` change nothing,
  and say "That step had a sentence that was deleted from the spreadsheet. It stays out." No undo or
  redo gets manu's place back. The same happens if it was `u` that first left the sentence out.

**2. A bridge can be over the limit if an ending's hyphen isn't the keyboard's.**
- Input: the lesson has "kite‐a" [kite; ‐a] and then [Mere; nui], and "Kite‐a a Mere" [kite; ‐a; Mere]
  is unused. Every hyphen is U+2010, as in pasted text. Press `b` on "Mere nui".
- Right: no bridge, with 1 sentence left out, which is what the keyboard's hyphen gives. Mere is new
  and the separate word "a" has no tag, which makes 2. NOTES.md says that a tag for part of a word
  never matches the separate word, and its rule 4 counts untagged words.
- Seen: the sentence is offered as a bridge, and has no `?`. The same goes for a non-breaking hyphen
  (U+2011) and for an en dash.

**3. `R` moves the selection to another word's warning if a correction changes a tag's capitals.**
- Input: three lessons. The first has [kau], [hemi] and [kurī], and the second has [ika]. Press `w`,
  and select the warning for hemi. In the spreadsheet, change the tag `hemi` to `Hemi`, and make the
  second lesson's sentence [ika; kau]. Press `R`, and then `e`.
- Right: Hemi is still selected, and is excused. NOTES.md keeps the selected warning if it's still
  there, and capitals don't make another word. Without the change of capital, that's what happens.
- Seen: the selection moves to kurī, and `e` excuses kurī.

### For the owner to decide
Each of these may be as intended, and each could hurt a teacher or a learner.
- **Renumbered rows.** README.md says not to renumber, but if the ids do slip, as when a sort leaves
  out their column, `R` puts other sentences in the lessons. It says only how many the spreadsheet
  has. Should it say how many of the lessons' sentences now read differently?
- **A spreadsheet that's cut short** inside its last column is accepted, if the lessons' rows are
  there. Cut after `ika; n`, it gave the word "n".
- **Slips in a tag make a known word new again.** `tēnei:` and `tēnei` are both on a sheet's list of
  new words, and so are Māori, Maaori and Mäori. No `?` marks `tēnei:`, since it matches the text.
- **Two meanings with one tag.** "Kī kī" tagged only `kī (say)` goes into a review plan, though the
  second kī may be a word that the learner hasn't met.
- **Tags that overlap.** In "Kei te whare" [kei te; te whare], the screen says "No tag matches:
  whare", and a plan leaves the sentence out for words with no tag. `(te) whare` and `e ... ana` don't
  match their words either.
- **Work that a colleague's save blocks** is only in memory until we leave. Quitting, a hang-up and
  SIGTERM each kept a copy, but SIGKILL lost it, as a power cut would.
- **A long folder name hides why a save or the sheets failed.** At 80 columns the line ends inside
  the path, so the reason and "Quit to keep a copy" are cut off. "Not saved" still shows.
