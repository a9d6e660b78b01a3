#!/usr/bin/env python3
"""After SIGTERM, the built program keeps its work, and then ends by that signal, not with a code."""
import os
import signal

from courses import Course, lesson
from keyboard import Terminal

for has_colleague in False, True:
    course = Course(f"course-{has_colleague}")
    course.write_spreadsheet([(1, ["manu"])])
    course.write_outline([lesson([1])])
    terminal = Terminal(course.folder, rows=24, columns=80)
    terminal.press("", "Unused (0)")
    if has_colleague:
        course.write_outline([lesson([1]), lesson([])])
    terminal.press("+", "New per sentence: 2")

    status = terminal.terminate()
    assert os.WIFSIGNALED(status) and os.WTERMSIG(status) == signal.SIGTERM
    kept = "copies/outline-1.json" if has_colleague else "outline.json"
    assert course.saved(kept)["limits"]["new_per_sentence"] == 2
    assert (b"Your outline is in copies/outline-1.json" in terminal.drawn) == has_colleague
