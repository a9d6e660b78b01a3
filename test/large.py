#!/usr/bin/env python3
"""Works on a course of 20,000 sentences in the built program, $PROGRAM, and then hangs up on it."""
import html
import itertools
import random
import re

from courses import Course, lessons_of_fifty, make_vocabulary
from keyboard import Terminal

random.seed(1)
vocabulary = make_vocabulary()
weights = list(itertools.accumulate(1 / rank for rank in range(1, len(vocabulary) + 1)))
sentences = [random.choices(vocabulary, cum_weights=weights, k=7) for _ in range(20_000)]
course = Course()
course.write_spreadsheet(enumerate(sentences))
course.write_outline(lessons_of_fifty(200), new_per_sentence=3)

terminal = Terminal(course.folder, rows=50, columns=160)
press = terminal.press
press("", "Unused (10000)")
press("\x1b[B", "New here")
press("x", "Unused (10001)")
press("u", "Unused (10000)")
press("w\r", "Bridges")
press("\r", "The bridge is in")
press("g", "Rests grow")
press("\x1b[Fe", "is excused")
press("u", "Enter find a bridge")
press("u", "Rests fixed")
press("s", "a browser to print")
sheets = html.unescape(course.read("sheets.html")).split("<section>")[1:]
press("\x1b\x1b[H/hāhā\r", "Only with")
press("\x1bnLast change\r", "This lesson is empty")

# The window is closed before the next save is due.
terminal.hang_up()
lessons = course.saved()["lessons"]
assert lessons.pop(1)["title"] == "Last change"
assert sum(len(lesson["sentences"]) for lesson in lessons) == 10_001


def listed(sheet, heading):
    return re.findall("<li>(.*?)</li>", re.search(f"<h2>{heading}</h2>.*", sheet)[0])


known = set()
assert len(sheets) == len(lessons)
for sheet, lesson in zip(sheets, lessons):
    used = dict.fromkeys(word for id in lesson["sentences"] for word in sentences[int(id)])
    assert listed(sheet, "New words") == [word for word in used if word not in known]
    assert listed(sheet, "Review words") == [word for word in used if word in known]
    known.update(used)
