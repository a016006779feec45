#!/usr/bin/env python3
"""Runs the built program on a novel that's long enough to be read in pieces from its file. Setting
either draft in a narrow column, with words hyphenated at any letter, must change no count."""
import os
import random
import re
import subprocess

WORDS = "the engine revs USA well-known café night said—and home Capt. Prof. Mrs. J. vs.".split()
NUMBERS = "Seventeen SIXTEEN Twenty-one FORTY-TWO XIV 9".split()
rng = random.Random(2)


def any_sentence():
    words = rng.choices(WORDS, k=rng.randint(3, 12))
    return f"Then {' '.join(words)} {rng.choice(['revs', 'USA', 'home'])}."


def novel(chapters, between):
    marked = [f"Chapter {NUMBERS[at % len(NUMBERS)]}. {' '.join(c)}" for at, c in enumerate(chapters)]
    return between.join(["Prologue. So it began."] + marked)


def narrow(text):
    text = re.sub(r"(?<=[^\W\d_])(?=[^\W\d_])", lambda _: "-\n" if rng.random() < 0.2 else "", text)
    return re.sub(" ", lambda _: rng.choice(" \n"), text)


def counts(old, new):
    for name, text in ("old.txt", old), ("new.txt", new):
        with open(name, "w", encoding="utf-8") as file:
            file.write(text)
    command = [os.environ["PROGRAM"], "compare", "old.txt", "new.txt"]
    output = subprocess.check_output(command, encoding="utf-8")
    sizes, table = output.split("\n\n")
    return sizes, [line.split()[-4:] for line in table.splitlines()[1:]]


old_chapters = [[any_sentence() for _ in range(100)] for _ in range(60)]
new_chapters = [[any_sentence() if rng.random() < 0.2 else s for s in c] for c in old_chapters]

# With no blank lines, the pieces have to be cut between sentences.
for between in "\n\n", " ":
    old, new = novel(old_chapters, between), novel(new_chapters, between)
    expected = counts(old, new)
    assert expected[0] == "The old draft has 6001 sentences, and the new one has 6001.", expected[0]
    assert [row[1] for row in expected[1]] == ["6001", "1"] + ["100"] * 60, expected
    assert counts(narrow(old), new) == expected
    assert counts(old, narrow(new)) == expected
