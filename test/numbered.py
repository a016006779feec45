#!/usr/bin/env python3
"""Runs the built program on a novel of 40,000 sentences whose chapters are headed by just a number.
It must get the counts that it gets with "Chapter", however it's numbered or wrapped. One # heading
at the very end must make sentences of that draft's numbers, and not of the other's."""
import os
import random
import subprocess

CHAPTERS = 160
WORDS = "the night I 7 Seven XIV one said—and much-needed chapter of chapel home".split()
FORMS = ["9", "  120", "XIV", "I", "Seven", "TWENTY-ONE", "one hundred and two"]
rng = random.Random(4)


def any_sentence():
    return f"Then {' '.join(rng.choices(WORDS, k=rng.randint(3, 14)))} again."


def novel(chapters, heading):
    paragraphs = []
    for number, chapter in enumerate(chapters, 1):
        paragraphs.append(heading(number))
        paragraphs += [" ".join(chapter[at : at + 5]) for at in range(0, len(chapter), 5)]
    return "\n\n".join(paragraphs) + "\n"


def narrow(text):
    return "\n\n".join("\n".join(paragraph.split()) for paragraph in text.split("\n\n"))


def run(command, old, new, *options):
    for name, text in ("old.txt", old), ("new.txt", new):
        with open(name, "w", encoding="utf-8") as file:
            file.write(text)
    args = [os.environ["PROGRAM"], command, "old.txt", "new.txt", *options]
    return subprocess.check_output(args, encoding="utf-8")


def counts(old, new):
    sizes, table = run("compare", old, new, "-c", "chapter").split("\n\n")
    return sizes, [line.split()[-4:] for line in table.splitlines()[1:]]


old_chapters = [[any_sentence() for _ in range(250)] for _ in range(CHAPTERS)]
new_chapters = [[any_sentence() if rng.random() < 0.2 else s for s in c] for c in old_chapters]
new_chapters.insert(3, new_chapters.pop(100))


def drafts(heading):
    return novel(old_chapters, heading), novel(new_chapters, heading)


named, (old, new) = drafts("Chapter {}".format), drafts(str)
expected = counts(*named)
assert [row[1] for row in expected[1]] == ["40000"] + ["250"] * CHAPTERS, expected
assert counts(old, new) == expected
assert counts(*map(narrow, drafts(lambda _: rng.choice(FORMS)))) == expected

words = run("changes", *named, "-c", "4").replace("Chapter ", "").split()
assert run("changes", old, new, "-c", "4").split() == words

sizes, rows = counts(old + "\n# Thanks\n", new)
assert sizes == f"The old draft has {40001 + CHAPTERS} sentences, and the new one has 40000.", sizes
assert rows == expected[1]
