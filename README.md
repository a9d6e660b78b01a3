# One New Word

A full-screen terminal program for arranging sentences from fluent speakers into lessons. It colors
whatever a learner would be meeting for the first time, warns of steep steps and of words left
unused too long, offers bridging sentences from your unused pile, and writes a sheet for each lesson
with its new and review words.

## Try it

    stet build
    cp -r sample tmp/course
    tmp/main tmp/course

Press `w` for the warnings, Enter to see bridges for the first one, and Enter again to add one. Then
press `s` and open tmp/course/sheets.html in a browser. `?` lists the keys, and `q` quits. The
sample's sentences were written for this demonstration, and no fluent speaker has checked them.

## Your own course
Make a folder, and save your spreadsheet in it as `sentences.csv` (CSV UTF-8):

    id,sentence,translation,speaker,words,patterns
    1,Kia ora!,Hello!,Mere,kia ora,
    2,He kurī tēnei.,This is a dog.,Mere,he; kurī; tēnei,He X tēnei

- `id`, `sentence` and `words` are required, and other columns of your own are ignored. Lessons
  remember sentences by id, so sort and correct the rows freely, but don't renumber them.
- Put `;` between tags. Spaces don't separate them, so `kia ora` is one word to learn.
- Macrons count, and capitals don't. To tell two meanings apart, tag `kī (say)` and `kī (full)`.

The program only reads that file. It saves the lessons and your limits in `outline.json` as you
work. If a colleague has changed that meanwhile, it tells you, and puts your version in `copies/`
when you quit. To use that version, copy it over `outline.json`. If you delete a sentence that a
lesson uses, start the program once with `--drop-missing`.

## The screen
New words are green, and new ‹patterns› are magenta. `+1` is how much a sentence brings that's new,
`▲3` is more than your limit, and `?` marks a word that no tag matches. The unused pile is colored
and sorted for the place just below `▸`, which is where Enter would add a sentence. `j` and `k` move
the selected sentence or lesson, and `u` undoes. The top line has your two limits and their keys.

## How far you can rely on it
Proved, for any outline, going by the sentences' tags:
- Each word and pattern is counted as new exactly once, in the first sentence that has it.
- Every steep step and every overdue word gets a warning, and nothing else does.
- The bridges that are suggested are exactly the unused sentences that help and are within your
  limit where they'd go. One that's added has the collection's text, and isn't a steep step.
- A lesson's new words are those that it uses and no earlier lesson does, and its review words are
  the rest of those that it uses.
- No sentence is in the lessons twice, and moving a sentence or a lesson loses none.

Checked at run time: the program can't write to any file but `outline.json`, `sheets.html` and
those in `copies/`.

Only tested: reading the spreadsheet, which includes keeping words with different macrons apart and
keeping each sentence as it was written; the order of bridges; the screen, its colors and its keys;
undo; saving; and putting the sentences and lists on the printed page. A script works on a course of
20,000 sentences, where a key was measured at about a tenth of a second or less.

## The code
| In src/ | What it has |
|-|-|
| tags, collection | When two tags are the same, and the teachers' sentences |
| outline, course | The lessons, and what's new at each place in them |
| warnings, bridges, sheets | What's worked out from a course |
| app | The state of the interface, and what each action does |
| view, dialogs, sentence_view, paint, wording | The screen and its keys |
| saved, folder, main | Files, and starting and stopping |
