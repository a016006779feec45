#!/usr/bin/env python3
"""Runs the built program on drafts of 100,000 sentences, about three times War and Peace, that are
wrapped differently. Its counts are checked against another algorithm, on the sentences as they
were generated."""
import random
import sys

from drafts import counts, novel, revised, wrapped

SENTENCES = int(sys.argv[1]) if len(sys.argv) > 1 else 100_000
CHAPTER_SIZE = SENTENCES // 20
WORDS = "the a of river night well-known café she he walked never said—and slowly home door".split()
STOCK_LINES = ['"Yes."', '"No."', "He nodded.", "“Why?”", "Mr. Hale said nothing."]
rng = random.Random(1)


def any_sentence():
    if rng.random() < 0.03:
        return rng.choice(STOCK_LINES)
    return " ".join(rng.choices(WORDS, k=rng.randint(6, 22))).capitalize() + rng.choice("...?!")


def compare_directly(old, stretch):
    """The longest common subsequence, with a row of the usual table held as one integer's bits."""
    places = {}
    for at, sentence in enumerate(stretch):
        places.setdefault(sentence, []).append(at)
    repeated = {key: sum(1 << at for at in ats) for key, ats in places.items() if len(ats) > 1}
    row = full = (1 << len(stretch)) - 1
    for sentence in old:
        if sentence in places:
            matches = row & (repeated.get(sentence) or 1 << places[sentence][0])
            row = ((row + matches) | (row - matches)) & full
    return len(stretch) - bin(row).count("1")


old_chapters = [[any_sentence() for _ in range(CHAPTER_SIZE)] for _ in range(20)]
new_chapters = [revised(chapter, any_sentence, rng) for chapter in old_chapters]
new_chapters.insert(3, new_chapters.pop(15))

# The only 100 sentences in a row that are all new have kept ones on both sides.
middle = CHAPTER_SIZE // 2
new_chapters[10][middle - 1 : middle + 101] = (
    old_chapters[0][:1] + [f"Fresh line number {n}." for n in range(100)] + old_chapters[0][:1]
)
fresh = 10 * CHAPTER_SIZE + middle

old, new = sum(old_chapters, []), sum(new_chapters, [])
options = ["-c", "chapter", "-r", "100"]
stretches = [(0, len(new))] + [(at, at + CHAPTER_SIZE) for at in range(0, len(new), CHAPTER_SIZE)]
for _ in range(5):
    start, end = sorted(rng.sample(range(len(new) + 1), 2))
    options += ["-p", f"{start + 1}-{end}"]
    stretches.append((start, end))
stretches.append((fresh, fresh + 100))

before = wrapped(novel(old_chapters, end="\n\n"), 72)
after = wrapped(novel(new_chapters, end="\n\n"), 41)
sizes, rows = counts(before, after, *options)
assert sizes.startswith(f"The old draft has {len(old)} sentences,"), sizes
expected = [
    (f"{start + 1}-{end}", end - start, compare_directly(old, new[start:end]))
    for start, end in stretches
]
assert [(row.sentences, row.length, row.survived) for row in rows] == expected, (expected, rows)
