#!/usr/bin/env python3
"""Stops the built program while it's far behind on its keys, at 20,000 sentences."""
import os
import random
import shutil
import signal
import termios
import time

from courses import Course, lessons_of_fifty, make_vocabulary
from keyboard import Terminal

random.seed(1)
vocabulary = make_vocabulary()
course = Course()
course.write_spreadsheet((id, random.sample(vocabulary, 15)) for id in range(20_000))
lessons = lessons_of_fifty(380)


def start():
    terminal = Terminal(course.folder, rows=24, columns=80)
    terminal.press("", "Unused (1000)")
    return terminal


def keeps_title(stop, backlog, has_colleague, held_up=0):
    shutil.rmtree(course.folder / "copies", ignore_errors=True)
    course.write_outline(lessons, unused_lessons=3)
    ours = start()
    ours.press("\x1b[Br\x15Ours", "Ours")
    if has_colleague:
        colleague = start()
        colleague.press("+q", "")
        colleague.wait()
        theirs = course.read("outline.json")
        ours.press("\r", "Not saved")
    else:
        backlog = "\r" + backlog

    os.write(ours.keyboard, backlog.encode())
    time.sleep(1)
    stopped = time.monotonic()
    stop(ours)
    assert time.monotonic() - stopped < held_up + 10, "it went on with what was waiting"
    kept = "copies/outline-1.json" if has_colleague else "outline.json"
    assert course.saved(kept)["lessons"][0]["title"] == "Ours"
    if has_colleague:
        assert course.read("outline.json") == theirs


for stop in Terminal.hang_up, Terminal.terminate:
    keeps_title(stop, "j" * 300, has_colleague=True)
    keeps_title(stop, "j" * 3000, has_colleague=True)
    keeps_title(stop, "j" * 3000, has_colleague=False)

# It's the same whatever is waiting: changes of limit, sheets or R.
for waiting in "+-", "s", "R":
    keeps_title(Terminal.hang_up, waiting * (3000 // len(waiting)), has_colleague=False)


def terminate_while_stuck(terminal):
    """The terminal takes no output for 20 seconds, as when its connection has stalled."""
    screen = os.open(f"/proc/{terminal.program}/fd/1", os.O_RDWR | os.O_NOCTTY)
    termios.tcflow(screen, termios.TCOOFF)
    os.kill(terminal.program, signal.SIGTERM)
    time.sleep(20)
    termios.tcflow(screen, termios.TCOON)
    os.close(screen)
    terminal.wait()


keeps_title(terminate_while_stuck, "j", has_colleague=True, held_up=20)

# With no signal, every key counts, in order.
course.write_outline(lessons)
ours = start()
ours.press("\x1b[B" + "jjk" * 10 + "q", "")
ours.wait()
first = lessons[0]["sentences"]
assert course.saved()["lessons"][0]["sentences"] == first[1:11] + first[:1] + first[11:]
