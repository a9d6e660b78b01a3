#!/usr/bin/env python3
"""Opens and adds review plans at 20,000 sentences, on a terminal of 80 by 24."""
import random

from courses import Course, lesson, make_vocabulary
from keyboard import Terminal

random.seed(1)
vocabulary = make_vocabulary("h k m ng p r t w wh n")


def add_plan(folder, taught, unused):
    """Lesson 1 has `taught`, so all its words are overdue in lesson 3. Returns the plan's ids."""
    sentences = taught + unused
    assert len(sentences) == 20_000
    course = Course(folder)
    course.write_spreadsheet(enumerate(sentences))
    lessons = [lesson(range(len(taught))), lesson([]), lesson([])]
    course.write_outline(lessons, new_per_sentence=20, unused_lessons=1)

    terminal = Terminal(folder, rows=24, columns=80)
    terminal.press("", f"Unused ({len(unused)})")
    terminal.press("w", "should be back")
    assert terminal.press("p", "Nothing will stay overdue") < 1
    terminal.press("\r", "Warnings (0)")
    terminal.press("u", f"Warnings ({len(vocabulary)})")
    terminal.press("U", "Warnings (0)")
    terminal.hang_up()
    added = [int(id) for id in course.saved()["lessons"][2]["sentences"]]
    assert {word for id in added for word in sentences[id]} == set(vocabulary)
    return added


# The longest plan, with a sentence for each word.
singles = [[word] for word in vocabulary]
assert add_plan("longest", singles, singles) == list(range(10_000, 20_000))

# Nearly every sentence could be used, and they overlap.
taught = [vocabulary[at : at + 20] for at in range(0, len(vocabulary), 20)]
add_plan("widest", taught, [random.sample(vocabulary, 7) for _ in range(19_500)])
