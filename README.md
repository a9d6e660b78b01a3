# One New Word

One New Word helps teachers of Māori to arrange sentences from fluent speakers into lessons, so that
learners meet little that's new at once, and see old words again in time. It's a full-screen terminal
program. You keep the sentences in a spreadsheet, and tag the words and patterns in each.

As you move sentences among the lessons, the program colors whatever a learner would be meeting for
the first time. It warns you of a *steep step*, which is a sentence that brings too much that's new,
and of an *overdue word*, which has gone unused for too many lessons. From the sentences that you
haven't used, it offers a *bridge* to ease one warning, or a *review plan* to bring back a lesson's
overdue words. Then it writes a sheet for each lesson, with its new and review words.

## Try it
You need the Stet toolchain. Run these commands in this folder, to build the program and open a copy
of the sample course:

    stet build
    cp -r sample tmp/course
    tmp/main tmp/course

1. Press `w` to go to the six warnings. The first one is explained at the bottom of the screen.
2. Press Enter to see its bridges, and Enter again to add "He manu tēnei." Five warnings are left.
3. Press `s` to write the sheets, and open tmp/course/sheets.html in a browser.
4. Press `q` to quit. Your work has been saved as you went.

`?` lists all the keys. The sample's sentences were written for this demonstration, and no fluent
speaker has checked them.

## Your own course
Make a folder, and save your spreadsheet in it as `sentences.csv` (CSV UTF-8):

    id,sentence,translation,speaker,words,patterns
    1,Kia ora!,Hello!,Mere,kia ora,
    2,He kurī tēnei.,This is a dog.,Mere,he; kurī; tēnei,He X tēnei

- `id`, `sentence` and `words` are required, and other columns of your own are ignored. Lessons
  remember sentences by id, so sort and correct the rows freely, but don't renumber them.
- Patterns are read only from a column headed `patterns`. If there's none, the first screen says so.
- Put `;` or a line break between tags. Spaces don't separate them, so `kia ora` is one word.
- Macrons count, and capitals don't. To tell two meanings apart, tag `kī (say)` and `kī (full)`.
  Where one sentence has both, the program can't tell which kī to color. And if you tag only one of
  them, both pass as tagged, so a bridge or a review plan can bring the other meaning unnoticed.
- Tag an ending as `-a` and a prefix as `kai-`. A hyphen in a tag matches only a hyphen in the
  sentence, and a pasted hyphen or en dash will do for either. But keep to one kind in your tags,
  since another can make another word.
- Phrases may overlap, as `kei te` and `te whare` do in "Kei te whare".
- `.`, `?` and `!` at the end of a word's tag are dropped, so `tēnei.` is `tēnei`. Other slips in a
  tag are read as typed, so `tēnei:` is another word.
- Saving in another encoding can turn each long vowel into `?`. So a spreadsheet is refused if a
  word's tag has `?` directly before a letter, as in `k?k?`. The loss goes unnoticed if it's only at
  the ends of words: nā and nō would then be one word, "n".

The program only reads that file. It saves the lessons, your limits and your excused words in
`outline.json` as you work. If a colleague has changed that meanwhile, it tells you, and puts your
version in `copies/` when you quit. To use that version, copy it over `outline.json`. If you delete a
sentence that a lesson uses, start the program once with `--drop-missing`. A version of the program
from before review plans refuses an outline that this one has saved, so update everyone's together.

Closing the terminal, or SIGTERM, keeps your work as quitting does. If the program is behind on your
keys, those that it hasn't reached are dropped.

## Seeing your corrections
Save the spreadsheet, and press `R` to read it again. You keep your place, your search, your limits
and all that you could undo or redo, and `u` never takes a correction back. Press `s` for new sheets.

If the spreadsheet can't be used, the bottom of the screen says why, and nothing changes. That
includes one that lacks a sentence of a lesson, so take a sentence out with `x` before you delete its
row. Undo and redo then leave that sentence out, and say so. Put the row back and press `R`, and each
step that had the sentence has it again. `R` itself changes no lesson.

## The screen
New words are green, and new ‹patterns› are magenta. `+1` is how much a sentence brings that's new,
`▲3` is more than your limit, and `?` marks a word that no tag matches. The unused pile is colored
and sorted for the place just below `▸`, which is where Enter would add a sentence. `j` and `k` move
the selected sentence or lesson, and `u` undoes. The top line has your limits and their keys.

In choosing bridges, each different word that no tag matches counts as new too. The offer says how
many sentences that leaves out. Finish their tags, or add one by hand from the pile.

## Keeping up with review
- `g` switches between fixed rests and rests that grow. When they grow, a word may rest for your
  limit times the number of lessons that have used it so far.
- `e` on an overdue warning excuses that word, such as a name, from all its overdue warnings. `E`
  lists the excused words, and Enter there takes one back.
- `p`, in the outline or the warnings, plans sentences for the end of the selected row's lesson, to
  bring back the words that are overdue there. Whatever your limit, they have nothing new, and no
  word without a tag. The arrows scroll through them, and on to the words that will stay overdue.
  `x` rules out a sentence and plans again, Enter adds them all, and Esc changes nothing.

## Known limits
- An apostrophe splits an untagged word in two, and `w'are` and `w’are` are different words.
- Tags like `(te) whare` and `e ... ana` don't match their words. Besides the keyboard's hyphen, only
  three dashes count as hyphens: U+2010, the non-breaking U+2011 and the en dash. A minus sign doesn't.
- `s` replaces the last sheets, even a colleague's newer ones.
- Work that can't be saved is only in memory until you leave, so SIGKILL or a power cut loses it.
  After SIGTERM, a stalled terminal delays the save.
- If the folder is renamed while you work, your copy goes under its old name. A long path can hide
  why a save failed.
- A spreadsheet that's cut short in its last column is accepted. Mistakes are given by line, and not
  by row, and those differ once a cell has a line break. `--drop-missing` doesn't list what it drops.
- `R` can select another warning if a correction changes the capitals of the selected one's word.
- Passages of thousands of words make each key take seconds.

## What is proved, and what is only tested
When a rule is *proved*, Stet's prover has shown that it holds for every input. When it's *only
tested*, it has held for the examples and the random cases that the tests try.

Each proof is about work that the program finishes, and takes Stet's libraries for CSV, JSON, Unicode
and files on trust. None says that the program can't crash. Finding and counting the words that no tag
matches is only tested, so the rules for plans and bridges go by those that the program finds. In this
section, "the limits" include whether rests grow, and which words are excused.

### Reading the spreadsheet
It's proved that in a spreadsheet that's accepted, each row that isn't blank gives one sentence, which
is its cell byte for byte, and that no two have the same id. Opening the file, finding its separator,
and recognizing headings and blank cells are only tested, as is reading ids, translations and
speakers. So are saying that there's no patterns column, refusing a spreadsheet that has lost its
macrons, and accepting every good one.

It's proved that each tag has the long and short vowels that you typed, so words that differ by a
macron are never one word. That rests on a check of each tag as it's read: a spelling whose vowels
differed from those of the tag that it seems to match would become a tag of its own. Splitting a cell
into tags is only tested, and so is keeping apart words that differ in other ways, such as by ä. It's
also only tested that capitals, spacing, a word's closing `.`, `?` or `!`, and the way that a macron
was typed don't make another word.

### New words and the sheets
It's proved that, going by the tags, each word and pattern is counted as new exactly once, in the
first sentence that has it, and that coloring a sentence for the screen leaves its text as it is.
Which words the screen colors and the sheets put in bold is only tested, as is drawing them.

It's proved that a lesson's new words are those that it uses and no earlier lesson does, and that its
review words are the rest of those that it uses. No list has a word twice, and each word is new in
just one lesson. The order of a list is only tested, and so is putting the lists and sentences on the
printed page.

### Warnings and excuses
It's proved that after every change, each steep step has one warning. So has each gap that's longer
than its word's own rest, fixed or growing, unless that word is excused. Nothing else has a warning,
and an excuse never covers a word with other long vowels. The order and wording of the warnings are
only tested. It's also only tested that an excuse follows its word through a change of capitals or
spacing, and covers no word that differs in another way.

It's proved that excusing adds just the selected warning's word to the end of the list, and changes
no limit if that warning is a steep step. Taking an excuse back removes just the chosen word, and
switching rests changes no other limit. Showing the list and the top line is only tested, as is saying
why a steep step can't be excused.

### Bridges
It's proved that you're offered exactly the unused sentences that help with the warning and are within
your limit where they'd go, each once. Untagged words count as new, and a sentence counts as left out
exactly when only they put it over the limit. Adding a bridge puts in the selected sentence of your
collection, which isn't a steep step there, and moves nothing else.

The order of the bridges is only tested, and so is showing how many were left out. It's also only
tested that adding one eases its warning, and makes no other step steeper.

### Review plans
It's proved that a plan has only unused sentences that you haven't ruled out, each once, and that each
has an overdue word and nothing new or untagged. A plan opens if there's any such sentence, and a word
stays overdue only if none has it. A sentence counts as left out exactly when untagged words are all
that's wrong with it.

It's proved that adding a plan puts its sentences at the end of the lesson, in order, and moves nothing
else. Every word and pattern is still new in the same sentence, and the lesson's overdue words are
exactly those that the plan said would stay.

Which sentences a plan takes and drops, and in what order, is only tested. So are finding the selected
warning's lesson, showing the plan, saying why there's none, and the key that adds it.

### Arranging, undo and redo
It's proved that no sentence is in the lessons twice, and that adding, moving or removing a sentence
changes nothing else. Nor does adding, renaming, moving or removing a lesson. The sentence that's added
from the pile is the selected one. Apart from undo and redo, a sentence leaves the lessons only when
you remove it or its lesson, and the limits change only when you change them. Only `R` changes the
collection. Which action a key asks for, and at which place, is only tested.

It's proved that every change can be undone. Undo restores the limits, the titles and each lesson's
sentences in their order, as they were just before that change, and redo as they were just after it.
They leave out only sentences whose rows are missing now, and don't say that one was deleted if the
step's rows are all there. What was undone can be redone until the next change, and not after it. An
action that leaves the lessons and limits as they were adds no step to undo, and keeps redo.

The keys for undo and redo are only tested, as are where the selection ends up and the message when a
sentence is left out. It's also only tested that the rename box gives back a title that was left alone.

### Reading the spreadsheet again
It's proved that once a spreadsheet has been read without a mistake, `R` accepts it exactly if it has
every id that the lessons use. Its sentences are then the collection, which the rules above go by, also
after undo and redo. The lessons keep their titles and ids. The limits, the outline's selected row, the
steps to undo and redo, and whether a save is due all stay as they were. A spreadsheet that's refused
changes nothing but the reason that's shown.

It's only tested where `R` works, that it reads no other file, and that the pile and the search are
right afterward. So is keeping the pane and the selected unused sentence and warning, and so are the
messages.

### Saving
It's proved that a saved outline is accepted and reads back as it was, even after the spreadsheet is
sorted or corrected, if the ids that it uses are still there. `--drop-missing` drops only the missing
sentences. Opening the file is only tested, as is the copy that's kept before dropping.

It's proved that work counts as saved only once that very outline has been written, and that a save
asks to replace only what this program read or wrote itself. When the screen closes, unsaved work is
saved, copied or printed, and a copy never replaces another. The files' names and saving as you work
are only tested. So is what happens with signals, a closed terminal, crashes, power cuts, disk errors,
several teachers at once and a save that hangs.

As the program runs, Stet stops it from writing to any file but `outline.json`, `sheets.html` and
those in `copies/`. If you make `outline.json` or `copies` a symbolic link, it's followed.

### The rest of the screen, and speed
The rest of the screen is only tested. That includes searching, and that the pile lists every unused
sentence in the right order.

Speed is only tested, on courses of 20,000 sentences. At that size, a key was measured at about a tenth
of a second or less. A review plan has to open within a second, and the slowest took about a fifth of
a second. `R` has to take under a second too, and took about a third. Another test closes the terminal
or sends SIGTERM while the program is up to 3,000 keys behind.

## Running the tests
While you work, `stet test --fix` formats the code and runs the tests. A change has to pass the first
two of these commands, which take a few minutes. The scripts in test/ need Python 3.

    stet prove --thorough
    stet test --thorough --scripts
    slow/correction.sh

The third holds `R` to one second in the real build, so run it on a machine that's otherwise idle.

## The code
SPEC.md is the brief, and NOTES.md has the rules that must always hold and the finer ones that this
page leaves out. In the code, an `Outline` is the lessons and their limits, and a `Plan` is a review
plan. A sentence's `id` is the teachers' own, and its `index` is its place in the collection.

| In src/ | What it has |
|-|-|
| tags, collection | When two tags are the same, and the teachers' sentences |
| wording | Which words of a sentence its tags match |
| outline, course | The lessons, and what's new at each place in them |
| layout, history | The lessons without their sentences, and the changes that can be undone |
| warnings, bridges, plans, sheets, pile | What's worked out from a course |
| app | The state of the interface, and the rules that every action keeps |
| app/ | What each action does, by subject |
| view, dialogs, sentence_view, paint | The screen and its keys |
| saved, folder, saving | The format of outline.json, the course's files, and when to save |
| main | Starting and stopping, including after a signal |
| proofs/ | Lemmas for the claims in collection, layout, plans and saved |

A rule's tests are in the .tests file for its subject, whether they call a function, press keys or run
the whole program. Most are named for a module, so history.tests has undo and redo, and outline.tests
has arranging. excuses.tests has excused words, and rereading.tests has `R`. A helper is beside the
tests that use it, unless several files do. Then it's in one of these:

| File | What it gives a test |
|-|-|
| src/samples.tests | Small outlines, and generated ones |
| src/desk.tests | The screen, with no terminal and no files |
| src/machine.tests | The whole program, on a simulated machine |
| src/screen.tests | Keys to press, and ways to read either screen |
| test/courses.py, test/keyboard.py | Large courses and a real terminal, for the scripts |
