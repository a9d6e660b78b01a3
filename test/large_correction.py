#!/usr/bin/env python3
"""Corrects and sorts a spreadsheet of 20,000 sentences beside the built program, at 80 by 24."""
import csv
import json
import os
import random
import sys

from keyboard import Terminal

# `stet test` runs a draft build, at half the speed, beside three other scripts. The real build is
# held to one second by slow/correction.sh.
seconds_allowed = float(sys.argv[1]) if sys.argv[1:] else 4

random.seed(1)
syllables = [c + v for c in "h k m ng p r t wh".split() for v in "aeiouāēīōū"]
vocabulary = [a + b for a in syllables for b in syllables]
sentences = [(str(number), random.sample(vocabulary, 7)) for number in range(20_000)]


def save(rows):
    """As a spreadsheet program does, it puts a new file in the place of the old one."""
    with open("course/saving", "w", encoding="utf-8", newline="") as file:
        out = csv.writer(file)
        out.writerow(["id", "sentence", "translation", "speaker", "words", "patterns"])
        for id, words in rows:
            text = " ".join(words).capitalize() + "."
            out.writerow([id, text, "What that means in English.", "Mere", "; ".join(words), f"{words[0]} X"])
    os.replace("course/saving", "course/sentences.csv")


os.mkdir("course")
save(sentences)
lessons = [{"title": "T", "sentences": [str(n * 50 + i) for i in range(50)]} for n in range(380)]
with open("course/outline.json", "w") as file:
    json.dump({"limits": {"rests_grow": True, "excused": vocabulary[:50]}, "lessons": lessons}, file)

terminal = Terminal("course", rows=24, columns=80)
press = terminal.press
press("", "Unused (1000)")
press("\x1b[Bx", "Unused (1001)")
press("/wairua\r", "Unused (0)")

sentences[0] = ("0", ["wairua"])
save(sentences + sentences[:1])
assert press("R", "line 20002 has the id 0") < seconds_allowed
save(reversed(sentences))
assert press("R", "has 20,000 sentences now") < seconds_allowed
press("", "Unused (1)")
press("u", "▸  Wairua.")

terminal.hang_up()
with open("course/outline.json", encoding="utf-8") as file:
    assert json.load(file)["lessons"] == lessons
