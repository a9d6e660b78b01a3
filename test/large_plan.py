#!/usr/bin/env python3
"""Opens and adds review plans at 20,000 sentences, on a terminal of 80 by 24."""
import csv
import json
import os
import random

from keyboard import Terminal

random.seed(1)
syllables = [c + v for c in "h k m ng p r t w wh n".split() for v in "aeiouāēīōū"]
vocabulary = [a + b for a in syllables for b in syllables]


def review(folder, taught, unused):
    """Lesson 1 has `taught`, so all its words are overdue in lesson 3. Returns the plan's ids."""
    sentences = taught + unused
    assert len(sentences) == 20_000
    os.mkdir(folder)
    with open(f"{folder}/sentences.csv", "w", encoding="utf-8", newline="") as file:
        rows = csv.writer(file)
        rows.writerow(["id", "sentence", "words"])
        for number, words in enumerate(sentences):
            rows.writerow([number, " ".join(words).capitalize() + ".", "; ".join(words)])
    with open(f"{folder}/outline.json", "w") as file:
        lessons = [{"title": "T", "sentences": [str(n) for n in range(size)]} for size in (len(taught), 0, 0)]
        json.dump({"limits": {"new_per_sentence": 20, "unused_lessons": 1}, "lessons": lessons}, file)

    terminal = Terminal(folder, rows=24, columns=80)
    terminal.press("", f"Unused ({len(unused)})")
    terminal.press("w", "should be back")
    assert terminal.press("p", "Nothing will stay overdue") < 1
    terminal.press("\r", "Warnings (0)")
    terminal.press("u", f"Warnings ({len(vocabulary)})")
    terminal.press("U", "Warnings (0)")
    terminal.hang_up()
    with open(f"{folder}/outline.json", encoding="utf-8") as file:
        added = [int(id) for id in json.load(file)["lessons"][2]["sentences"]]
    assert {word for id in added for word in sentences[id]} == set(vocabulary)
    return added


# The longest plan, with a sentence for each word.
singles = [[word] for word in vocabulary]
assert review("longest", singles, singles) == list(range(10_000, 20_000))

# Nearly every sentence could be used, and they overlap.
taught = [vocabulary[at : at + 20] for at in range(0, len(vocabulary), 20)]
review("widest", taught, [random.sample(vocabulary, 7) for _ in range(19_500)])
