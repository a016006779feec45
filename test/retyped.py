#!/usr/bin/env python3
"""Runs the built program on a novel of 40,000 sentences. Retyping the quotes, dots, dashes and
accents of either draft must change no count, and a retyped copy must survive whole. So must one
with British quotes and non-breaking hyphens, whose Markdown subheadings must stay in their chapters."""
import os
import random
import subprocess
import textwrap
import unicodedata

WORDS = "the night don’t café Zoë said—and well…no 1914–18 ‘home’ É. Zola Việt чай".split()
FORMS = ["Then {}.", "“Then {}?”", "‘Then {}…’", "„Then {}.“", "“—Then {}!”", "Then {} CAFÉS."]
STRAIGHT = str.maketrans(dict(zip("“”„‘’‚…–—", ['"'] * 3 + ["'"] * 3 + ["...", "--", "--"])))
BRITISH = str.maketrans("“”„‘’–", "‘’‚“”\u2011")
rng = random.Random(3)


def any_sentence():
    return rng.choice(FORMS).format(" ".join(rng.choices(WORDS, k=rng.randint(3, 14))) + " again")


def novel(chapters):
    return "".join(f"Chapter {at + 1}\n\n{' '.join(c)}\n\n" for at, c in enumerate(chapters))


def retyped(text):
    paragraphs = unicodedata.normalize("NFD", text.translate(STRAIGHT)).split("\n\n")
    return "\n\n".join(textwrap.fill(paragraph, 60) for paragraph in paragraphs)


def report(old, new):
    for name, text in ("old.txt", old), ("new.txt", new):
        with open(name, "w", encoding="utf-8") as file:
            file.write(text)
    command = [os.environ["PROGRAM"], "compare", "old.txt", "new.txt"]
    return subprocess.check_output(command, encoding="utf-8")


old_chapters = [[any_sentence() for _ in range(1000)] for _ in range(40)]
new_chapters = [[any_sentence() if rng.random() < 0.2 else s for s in c] for c in old_chapters]
old, new = novel(old_chapters), novel(new_chapters)
retyped_old, retyped_new = retyped(old), retyped(new)

whole_draft = report(old, retyped_old).splitlines()[3].split()
assert whole_draft[2:] == ["1-40000", "40000", "40000", "100%"], whole_draft
assert report(retyped_old, new) == report(old, retyped_new) == report(old, new)

sections = [
    [" ".join(chapter[at : at + 100]) + "\n\n## Later\n\n" for at in range(0, 1000, 100)]
    for chapter in old_chapters
]
british = novel(sections).replace("Chapter", "# Chapter").translate(BRITISH)
rows = [line.split()[-3:-1] for line in report(old, british).splitlines()[3:]]
assert rows == [["40400", "40000"]] + [["1010", "1000"]] * 40, rows
