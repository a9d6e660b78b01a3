"""Makes and reads a course's files, for the scripts beside this file."""
import csv
import json
import os
import pathlib


def make_vocabulary(consonants="h k m ng p r t wh"):
    """Every word of two syllables, which is 6,400 words with these eight consonants."""
    syllables = [c + v for c in consonants.split() for v in "aeiouāēīōū"]
    return [a + b for a in syllables for b in syllables]


def lesson(ids):
    return {"title": "T", "sentences": [str(id) for id in ids]}


def lessons_of_fifty(count):
    """The lessons have the first sentences, in order, and the rest are unused."""
    return [lesson(range(n * 50, n * 50 + 50)) for n in range(count)]


class Course:
    def __init__(self, folder="course"):
        self.folder = pathlib.Path(folder)
        self.folder.mkdir()

    def write_spreadsheet(self, rows, **other_columns):
        """Each row is an id and its words. Another column's cell is a function of those words.

        As a spreadsheet program does, it puts a new file in the place of the old one.
        """
        with open(self.folder / "saving", "w", encoding="utf-8", newline="") as file:
            out = csv.writer(file)
            out.writerow(["id", "sentence", "words", *other_columns])
            for id, words in rows:
                others = [cell(words) for cell in other_columns.values()]
                out.writerow([id, " ".join(words).capitalize() + ".", "; ".join(words), *others])
        os.replace(self.folder / "saving", self.folder / "sentences.csv")

    def write_outline(self, lessons, **limits):
        (self.folder / "outline.json").write_text(json.dumps({"limits": limits, "lessons": lessons}))

    def read(self, name):
        return (self.folder / name).read_text(encoding="utf-8")

    def saved(self, name="outline.json"):
        return json.loads(self.read(name))
