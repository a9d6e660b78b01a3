#!/usr/bin/env python3
"""Works on a course of 20,000 sentences in the built program, $PROGRAM, and then hangs up on it."""
import csv
import fcntl
import html
import itertools
import json
import os
import pty
import random
import re
import select
import struct
import termios
import time

random.seed(1)
syllables = [c + v for c in "h k m ng p r t wh".split() for v in "aeiouāēīōū"]
vocabulary = [a + b for a in syllables for b in syllables]
weights = list(itertools.accumulate(1 / rank for rank in range(1, len(vocabulary) + 1)))
sentences = [random.choices(vocabulary, cum_weights=weights, k=7) for _ in range(20_000)]

os.mkdir("course")
with open("course/sentences.csv", "w", encoding="utf-8", newline="") as file:
    rows = csv.writer(file)
    rows.writerow(["id", "sentence", "words"])
    for number, words in enumerate(sentences):
        rows.writerow([number, " ".join(words).capitalize() + ".", "; ".join(words)])
with open("course/outline.json", "w") as file:
    lessons = [{"title": "T", "sentences": [str(n * 50 + i) for i in range(50)]} for n in range(200)]
    json.dump({"limits": {"new_per_sentence": 3}, "lessons": lessons}, file)

program, keyboard = pty.fork()
if program == 0:
    fcntl.ioctl(0, termios.TIOCSWINSZ, struct.pack("4H", 50, 160, 0, 0))
    os.execv(os.environ["PROGRAM"], ["one-new-word", "course"])


drawn = b""


def screen():
    """Only the cells that change are sent, so this plays back all that has been drawn."""
    cells, row, column = [[" "] * 160 for _ in range(50)], 0, 0
    for place, code, text in re.findall(r"\x1b\[([\d;?]*)(\w)|([^\x1b]+)", drawn.decode(errors="ignore")):
        if code == "H":
            row, column = (int(n) - 1 for n in (place or "1;1").split(";"))
        elif code == "K":
            cells[row][column:] = " " * (160 - column)
        cells[row][column : column + len(text)] = text
        column += len(text)
    return "\n".join("".join(line) for line in cells)


def press(keys, expected):
    global drawn
    start = time.monotonic()
    os.write(keyboard, keys.encode())
    while expected not in screen():
        assert select.select([keyboard], [], [], 30)[0], f"no {expected} in\n{screen()}"
        drawn += os.read(keyboard, 1 << 16)
    print(f"{keys!r}: {time.monotonic() - start:.3f} s")


press("", "Unused (10000)")
press("\x1b[B", "New here")
press("x", "Unused (10001)")
press("u", "Unused (10000)")
press("w\r", "Bridges")
press("\r", "The bridge is in")
press("s", "a browser to print")
with open("course/sheets.html", encoding="utf-8") as file:
    sheets = html.unescape(file.read()).split("<section>")[1:]
press("/hāhā\r", "Only with")
press("\x1bnLast change\r", "This lesson is empty")

# The window is closed before the next save is due.
os.close(keyboard)
os.waitpid(program, 0)
with open("course/outline.json", encoding="utf-8") as file:
    lessons = json.load(file)["lessons"]
assert lessons.pop(1)["title"] == "Last change"
assert sum(len(lesson["sentences"]) for lesson in lessons) == 10_001


def listed(sheet, heading):
    return re.findall("<li>(.*?)</li>", re.search(f"<h2>{heading}</h2>.*", sheet)[0])


known = set()
assert len(sheets) == len(lessons)
for sheet, lesson in zip(sheets, lessons):
    used = dict.fromkeys(word for id in lesson["sentences"] for word in sentences[int(id)])
    assert listed(sheet, "New words") == [word for word in used if word not in known]
    assert listed(sheet, "Review words") == [word for word in used if word in known]
    known.update(used)
