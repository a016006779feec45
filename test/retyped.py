#!/usr/bin/env python3
"""Runs the built program on a novel of 40,000 sentences. Retyping the quotes, dots, dashes and
accents of either draft must change no count, and a retyped copy must survive whole. So must one
with British quotes and non-breaking hyphens, whose Markdown subheadings must stay in their chapters."""
import random

from drafts import Row, counts, in_groups, novel, retyped, revised, run

WORDS = "the night don’t café Zoë said—and well…no 1914–18 ‘home’ É. Zola Việt чай".split()
FORMS = ["Then {}.", "“Then {}?”", "‘Then {}…’", "„Then {}.“", "“—Then {}!”", "Then {} CAFÉS."]
BRITISH = str.maketrans("“”„‘’–", "‘’‚“”\u2011")
rng = random.Random(3)


def any_sentence():
    return rng.choice(FORMS).format(" ".join(rng.choices(WORDS, k=rng.randint(3, 14))) + " again")


def laid_out(chapters):
    return novel(chapters, paragraph_size=1000, end="\n\n")


old_chapters = [[any_sentence() for _ in range(1000)] for _ in range(40)]
new_chapters = [revised(chapter, any_sentence, rng) for chapter in old_chapters]
old, new = laid_out(old_chapters), laid_out(new_chapters)
retyped_old, retyped_new = retyped(old, 60), retyped(new, 60)

_, rows = counts(old, retyped_old)
assert rows[0] == Row("1-40000", 40000, 40000, "100%"), rows[0]
expected = run("compare", old, new)
assert run("compare", retyped_old, new) == run("compare", old, retyped_new) == expected

sections = [
    [" ".join(section) + "\n\n## Later\n\n" for section in in_groups(chapter, 100)]
    for chapter in old_chapters
]
british = laid_out(sections).replace("Chapter", "# Chapter").translate(BRITISH)
_, rows = counts(old, british)
assert [(row.length, row.survived) for row in rows] == [(40400, 40000)] + [(1010, 1000)] * 40, rows
