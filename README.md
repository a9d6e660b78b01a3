# One New Word

A full-screen terminal program for arranging sentences from fluent speakers into lessons. It colors
whatever a learner would be meeting for the first time, warns of steep steps and of words left
unused too long, offers bridging sentences and review plans from your unused pile, and writes a sheet
for each lesson with its new and review words.

## Try it

    stet build
    cp -r sample tmp/course
    tmp/main tmp/course

Press `w` for the warnings, Enter to see bridges for the first one, and Enter again to add one. Then
press `s` and open tmp/course/sheets.html in a browser. `?` lists the keys, and `q` quits. The
sample's sentences were written for this demonstration, and no fluent speaker has checked them.

## Your own course
Make a folder, and save your spreadsheet in it as `sentences.csv` (CSV UTF-8):

    id,sentence,translation,speaker,words,patterns
    1,Kia ora!,Hello!,Mere,kia ora,
    2,He kurī tēnei.,This is a dog.,Mere,he; kurī; tēnei,He X tēnei

- `id`, `sentence` and `words` are required, and other columns of your own are ignored. Lessons
  remember sentences by id, so sort and correct the rows freely, but don't renumber them.
- Patterns are read only from a column headed `patterns`. If there's none, the first screen says so.
- Put `;` or a line break between tags. Spaces don't separate them, so `kia ora` is one word.
- Macrons count, and capitals don't. To tell two meanings apart, tag `kī (say)` and `kī (full)`.
  Where one sentence has both, the program can't tell which kī to color. And if you tag only one of
  them, both pass as tagged, so a bridge or a review plan can bring the other meaning unnoticed.
- Tag an ending as `-a` and a prefix as `kai-`. A hyphen in a tag matches only a hyphen in the
  sentence, and a pasted hyphen or en dash will do for either. But keep to one kind in your tags,
  since another can make another word.
- Phrases may overlap, as `kei te` and `te whare` do in "Kei te whare".
- `.`, `?` and `!` at the end of a word's tag are dropped, so `tēnei.` is `tēnei`. Other slips in a
  tag are read as typed, so `tēnei:` is another word.
- Saving in another encoding can turn each long vowel into `?`. So a spreadsheet is refused if a
  word's tag has `?` directly before a letter, as in `k?k?`. The loss goes unnoticed if it's only at
  the ends of words: nā and nō would then be one word, "n".

The program only reads that file. It saves the lessons, your limits and your excused words in
`outline.json` as you work. If a colleague has changed that meanwhile, it tells you, and puts your
version in `copies/` when you quit. To use that version, copy it over `outline.json`. If you delete a
sentence that a lesson uses, start the program once with `--drop-missing`. A version of the program
from before review plans refuses an outline that this one has saved, so update everyone's together.

Closing the terminal, or SIGTERM, keeps your work as quitting does. If the program is behind on your
keys, those that it hasn't reached are dropped.

## Seeing your corrections
Save the spreadsheet, and press `R` to read it again. You keep your place, your search, your limits
and all that you could undo or redo, and `u` never takes a correction back. Press `s` for new sheets.

If the spreadsheet can't be used, the bottom of the screen says why, and nothing changes. That
includes one that lacks a sentence of a lesson, so take a sentence out with `x` before you delete its
row. Undo and redo then leave that sentence out, and say so. Put the row back and press `R`, and each
step that had the sentence has it again. `R` itself changes no lesson.

## The screen
New words are green, and new ‹patterns› are magenta. `+1` is how much a sentence brings that's new,
`▲3` is more than your limit, and `?` marks a word that no tag matches. The unused pile is colored
and sorted for the place just below `▸`, which is where Enter would add a sentence. `j` and `k` move
the selected sentence or lesson, and `u` undoes. The top line has your limits and their keys.

In choosing bridges, each different word that no tag matches counts as new too. The offer says how
many sentences that leaves out. Finish their tags, or add one by hand from the pile.

## Keeping up with review
- `g` switches between fixed rests and rests that grow. When they grow, a word may rest for your
  limit times the number of lessons that have used it so far.
- `e` on an overdue warning excuses that word, such as a name, from all its overdue warnings. `E`
  lists the excused words, and Enter there takes one back.
- `p`, in the outline or the warnings, plans sentences for the end of the selected row's lesson, to
  bring back the words that are overdue there. They have nothing new, and no word without a tag. The
  arrows scroll through them, and on to the words that will stay overdue. `x` rules out a sentence
  and plans again, Enter adds them all, and Esc changes nothing.

## Known limits
- An apostrophe splits an untagged word in two, and `w'are` and `w’are` are different words.
- Tags like `(te) whare` and `e ... ana` don't match their words. Besides the keyboard's hyphen, only
  three dashes count as hyphens: U+2010, the non-breaking U+2011 and the en dash. A minus sign doesn't.
- `s` replaces the last sheets, even a colleague's newer ones.
- Work that can't be saved is only in memory until you leave, so SIGKILL or a power cut loses it.
  After SIGTERM, a stalled terminal delays the save.
- If the folder is renamed while you work, your copy goes under its old name. A long path can hide
  why a save failed.
- A spreadsheet that's cut short in its last column is accepted. Mistakes are given by line, and not
  by row, and those differ once a cell has a line break. `--drop-missing` doesn't list what it drops.
- `R` can select another warning if a correction changes the capitals of the selected one's word.
- Passages of thousands of words make each key take seconds.

## How far you can rely on it
Each proof is about work that the program finishes, and takes Stet's libraries for CSV, JSON, Unicode
and files on trust. None says that the program can't crash. Finding and counting the words that no tag
matches is only tested, so the rules for plans and bridges go by those that the program finds. Here
the limits include whether rests grow, and which words are excused.

| Proved | Where that stops, and tests take over |
|-|-|
| In a spreadsheet that's accepted, each row that isn't blank gives one sentence, which is its cell byte for byte. No two have the same id. | Opening the file, finding the separator, recognizing headings and blank cells, saying that there's no patterns column, reading ids, translations and speakers, refusing one whose macrons were lost, and accepting every good spreadsheet. |
| Each tag has the long and short vowels that you typed, so words that differ by a macron are never one word. | Splitting a cell into tags, keeping words apart that differ in other ways (ä too), and joining those that differ only in capitals, spacing, a word's closing `.`, `?` or `!`, or how a macron was typed. |
| Going by the tags, each word and pattern is counted as new exactly once, in the first sentence that has it. Coloring a sentence for the screen leaves its text as it is. | Which words the screen colors and the sheets put in bold, and drawing them. |
| After every change, each steep step has one warning, and so has each gap that's longer than its word's own rest, fixed or growing, unless that word is excused. Nothing else has any. An excuse never covers a word with other long vowels. | Their order and wording. That an excuse follows its word through a change of capitals or spacing, and covers no word that differs in another way. |
| Excusing adds just the selected warning's word to the end of the list. If that warning is a steep step, no limit changes. Taking back removes just the chosen word, and switching rests changes no other limit. | Showing the list and the top line, and saying why a steep step can't be excused. |
| A review plan has only unused sentences that you haven't ruled out, each once. Each has an overdue word, and nothing new or untagged. A plan opens if there's any such sentence, and a word stays overdue only if none has it. A sentence counts as left out exactly when untagged words are all that's wrong with it. | Which sentences are taken and dropped and in what order, which lesson the selected warning is in, showing the plan, and saying why there's none. |
| Adding a plan puts its sentences at the end of the lesson, in order, and moves nothing else. Every word and pattern is still new in the same sentence, and the lesson's overdue words are exactly those that the plan said would stay. | The key that adds it. |
| Asking for a warning's bridges offers exactly the unused sentences that help and are within your limit where they'd go, each once. Untagged words count as new, and a sentence counts as left out exactly when only they put it over the limit. Adding a bridge puts in the selected sentence of your collection, which isn't a steep step there, and moves nothing else. | The order of the bridges, showing how many were left out, and that adding one eases its warning and makes no other step steeper. |
| A lesson's new words are those that it uses and no earlier lesson does, and its review words are the rest of those that it uses. No list has a word twice, and each word is new in just one lesson. | The order of a list, and putting the lists and sentences on the printed page. |
| No sentence is in the lessons twice. Adding, moving or removing a sentence, and adding, renaming, moving or removing a lesson, change nothing else. The sentence that's added from the pile is the selected one. Apart from undo and redo, a sentence leaves the lessons only when you remove it or its lesson, and the limits change only when you change them. Only `R` changes the collection. | Which action a key asks for, and at which place. |
| Every change can be undone. Undo restores the limits, the titles and each lesson's sentences in their order, as they were just before that change, and redo as they were just after it. They leave out only sentences whose rows are missing now, and don't say that one was deleted if the step's rows are all there. What was undone can be redone until the next change, and not after it. An action that leaves the lessons and limits as they were adds no step to undo, and keeps redo. | Their keys, where the selection ends up, saying so when a sentence is left out, and that the rename box gives back a title that was left alone. |
| Once a spreadsheet has been read without a mistake, `R` accepts it exactly if it has every id that the lessons use. Its sentences are then the collection, which the rules above go by, also after undo and redo. The lessons keep their titles and ids, and the limits, the outline's selected row, the steps to undo and redo, and whether a save is due all stay as they were. A spreadsheet that's refused changes nothing but the reason that's shown. | The key and where it works, that it reads no other file, the pile and the search afterward, keeping the pane and the selected unused sentence and warning, and wording and showing the messages. |
| A saved outline is accepted and reads back as it was, even after the spreadsheet is sorted or corrected, if the ids that it uses are still there. `--drop-missing` drops only the missing sentences. | Opening the file, and the copy that's kept before dropping. |
| Work counts as saved only once that very outline has been written. A save asks to replace only what this program read or wrote itself. When the screen closes, unsaved work is saved, copied or printed, and a copy never replaces another. | The files' names, saving as you work, signals and closing the terminal, crashes, power cuts, disk errors, several teachers at once, and giving up on a save that hangs. |

Checked at run time: the program can't write to any file but `outline.json`, `sheets.html` and those
in `copies/`. If you make `outline.json` or `copies` a symbolic link, it's followed. The proof about
macrons rests on a check of each tag as it's read: a spelling whose vowels differ from those of the
tag that it seems to match would be a tag of its own.

Only tested, besides the right-hand column: the rest of the screen, searching, and that the pile
lists every unused sentence in the right order.

A script works on a course of 20,000 sentences, where a key was measured at about a tenth of a
second or less. Another checks that a review plan opens within a second at that size, where the
slowest was measured at about a fifth of a second. A third corrects and sorts a spreadsheet of that
size, where `R` was measured at about a third of a second. `slow/correction.sh` holds it to one
second. A fourth closes the terminal or sends SIGTERM while the program is up to 3,000 keys behind.

## The code
| In src/ | What it has |
|-|-|
| tags, collection | When two tags are the same, and the teachers' sentences |
| outline, course | The lessons, and what's new at each place in them |
| layout | The lessons without their sentences, for undo and for reading the spreadsheet again |
| warnings, bridges, review, sheets | What's worked out from a course |
| app | The state of the interface, and what each action does |
| view, dialogs, sentence_view, paint, wording | The screen and its keys |
| saved, folder, main | Files, and starting and stopping |
| proofs/ | Lemmas for the claims in collection, layout, review and saved |
