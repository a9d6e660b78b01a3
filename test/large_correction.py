#!/usr/bin/env python3
"""Corrects and sorts a spreadsheet of 20,000 sentences beside the built program, at 80 by 24."""
import random
import sys

from courses import Course, lessons_of_fifty, make_vocabulary
from keyboard import Terminal

# `stet test` runs a draft build, at half the speed, beside the other scripts. The real build is
# held to one second by slow/correction.sh.
seconds_allowed = float(sys.argv[1]) if sys.argv[1:] else 4

random.seed(1)
vocabulary = make_vocabulary()
sentences = [(str(number), random.sample(vocabulary, 7)) for number in range(20_000)]
lessons = lessons_of_fifty(380)
course = Course()


def save(rows):
    course.write_spreadsheet(
        rows,
        translation=lambda _: "What that means in English.",
        speaker=lambda _: "Mere",
        patterns=lambda words: f"{words[0]} X",
    )


save(sentences)
course.write_outline(lessons, rests_grow=True, excused=vocabulary[:50])

terminal = Terminal(course.folder, rows=24, columns=80)
press = terminal.press
press("", "Unused (1000)")
press("\x1b[Bx", "Unused (1001)")
press("/wairua\r", "Unused (0)")

sentences[0] = ("0", ["wairua"])
save(sentences + sentences[:1])
assert press("R", "line 20002 has the id 0") < seconds_allowed
save(reversed(sentences))
assert press("R", "has 20,000 sentences now") < seconds_allowed
press("", "Unused (1)")
press("u", "▸  Wairua.")

terminal.hang_up()
assert course.saved()["lessons"] == lessons
