#!/usr/bin/env python3
"""Works on a course of 20,000 sentences in the built program, $PROGRAM, and then hangs up on it."""
import csv
import html
import itertools
import json
import os
import random
import re

from keyboard import Terminal

random.seed(1)
syllables = [c + v for c in "h k m ng p r t wh".split() for v in "aeiouāēīōū"]
vocabulary = [a + b for a in syllables for b in syllables]
weights = list(itertools.accumulate(1 / rank for rank in range(1, len(vocabulary) + 1)))
sentences = [random.choices(vocabulary, cum_weights=weights, k=7) for _ in range(20_000)]

os.mkdir("course")
with open("course/sentences.csv", "w", encoding="utf-8", newline="") as file:
    rows = csv.writer(file)
    rows.writerow(["id", "sentence", "words"])
    for number, words in enumerate(sentences):
        rows.writerow([number, " ".join(words).capitalize() + ".", "; ".join(words)])
with open("course/outline.json", "w") as file:
    lessons = [{"title": "T", "sentences": [str(n * 50 + i) for i in range(50)]} for n in range(200)]
    json.dump({"limits": {"new_per_sentence": 3}, "lessons": lessons}, file)

terminal = Terminal("course", rows=50, columns=160)
press = terminal.press
press("", "Unused (10000)")
press("\x1b[B", "New here")
press("x", "Unused (10001)")
press("u", "Unused (10000)")
press("w\r", "Bridges")
press("\r", "The bridge is in")
press("g", "Rests grow")
press("\x1b[Fe", "is excused")
press("u", "Enter find a bridge")
press("u", "Rests fixed")
press("s", "a browser to print")
with open("course/sheets.html", encoding="utf-8") as file:
    sheets = html.unescape(file.read()).split("<section>")[1:]
press("\x1b\x1b[H/hāhā\r", "Only with")
press("\x1bnLast change\r", "This lesson is empty")

# The window is closed before the next save is due.
terminal.hang_up()
with open("course/outline.json", encoding="utf-8") as file:
    lessons = json.load(file)["lessons"]
assert lessons.pop(1)["title"] == "Last change"
assert sum(len(lesson["sentences"]) for lesson in lessons) == 10_001


def listed(sheet, heading):
    return re.findall("<li>(.*?)</li>", re.search(f"<h2>{heading}</h2>.*", sheet)[0])


known = set()
assert len(sheets) == len(lessons)
for sheet, lesson in zip(sheets, lessons):
    used = dict.fromkeys(word for id in lesson["sentences"] for word in sentences[int(id)])
    assert listed(sheet, "New words") == [word for word in used if word not in known]
    assert listed(sheet, "Review words") == [word for word in used if word in known]
    known.update(used)
