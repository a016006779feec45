#!/usr/bin/env python3
"""Runs the built program on a novel that's long enough to be read in pieces from its file. Setting
either draft in a narrow column, with words hyphenated at any letter, must change no count."""
import random
import re

from drafts import counts, revised

WORDS = "the engine revs USA well-known café night said—and home Capt. Prof. Mrs. J. vs.".split()
NUMBERS = "Seventeen SIXTEEN Twenty-one FORTY-TWO XIV 9".split()
rng = random.Random(2)


def any_sentence():
    words = rng.choices(WORDS, k=rng.randint(3, 12))
    return f"Then {' '.join(words)} {rng.choice(['revs', 'USA', 'home'])}."


def with_run_in_headings(chapters, between):
    marked = [f"Chapter {NUMBERS[at % len(NUMBERS)]}. {' '.join(c)}" for at, c in enumerate(chapters)]
    return between.join(["Prologue. So it began."] + marked)


def hyphenated(text):
    text = re.sub(r"(?<=[^\W\d_])(?=[^\W\d_])", lambda _: "-\n" if rng.random() < 0.2 else "", text)
    return re.sub(" ", lambda _: rng.choice(" \n"), text)


old_chapters = [[any_sentence() for _ in range(100)] for _ in range(60)]
new_chapters = [revised(chapter, any_sentence, rng) for chapter in old_chapters]

# With no blank lines, the pieces have to be cut between sentences.
for between in "\n\n", " ":
    old, new = (with_run_in_headings(chapters, between) for chapters in (old_chapters, new_chapters))
    expected = counts(old, new)
    assert expected[0] == "The old draft has 6001 sentences, and the new one has 6001.", expected[0]
    assert [row.length for row in expected[1]] == [6001, 1] + [100] * 60, expected
    assert counts(hyphenated(old), new) == expected
    assert counts(old, hyphenated(new)) == expected
