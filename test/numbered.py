#!/usr/bin/env python3
"""Runs the built program on a novel of 40,000 sentences whose chapters are headed by just a number.
It must get the counts that it gets with "Chapter", however it's numbered or wrapped. One # heading
at the very end must make sentences of that draft's numbers, and not of the other's."""
import random

from drafts import counts, novel, revised, run

CHAPTERS = 160
WORDS = "the night I 7 Seven XIV one said—and much-needed chapter of chapel home".split()
FORMS = ["9", "  120", "XIV", "I", "Seven", "TWENTY-ONE", "one hundred and two"]
rng = random.Random(4)


def any_sentence():
    return f"Then {' '.join(rng.choices(WORDS, k=rng.randint(3, 14)))} again."


def narrow(text):
    return "\n\n".join("\n".join(paragraph.split()) for paragraph in text.split("\n\n"))


old_chapters = [[any_sentence() for _ in range(250)] for _ in range(CHAPTERS)]
new_chapters = [revised(chapter, any_sentence, rng) for chapter in old_chapters]
new_chapters.insert(3, new_chapters.pop(100))


def headed_by(heading):
    return novel(old_chapters, heading, end="\n"), novel(new_chapters, heading, end="\n")


def chapter_counts(old, new):
    return counts(old, new, "-c", "chapter")


with_chapter, (old, new) = headed_by("Chapter {}".format), headed_by(str)
expected = chapter_counts(*with_chapter)
assert [row.length for row in expected[1]] == [40000] + [250] * CHAPTERS, expected
assert chapter_counts(old, new) == expected
assert chapter_counts(*map(narrow, headed_by(lambda _: rng.choice(FORMS)))) == expected

words = run("changes", *with_chapter, "-c", "4").replace("Chapter ", "").split()
assert run("changes", old, new, "-c", "4").split() == words

sizes, rows = chapter_counts(old + "\n# Thanks\n", new)
assert sizes == f"The old draft has {40001 + CHAPTERS} sentences, and the new one has 40000.", sizes
assert rows == expected[1]
