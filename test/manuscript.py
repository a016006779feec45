#!/usr/bin/env python3
"""Runs the built program on drafts of 100,000 sentences, about three times War and Peace, that are
wrapped differently. Its counts are checked against another algorithm, on the sentences as they
were generated."""
import os
import random
import subprocess
import sys
import textwrap
import time

SENTENCES = int(sys.argv[1]) if len(sys.argv) > 1 else 100_000
CHAPTER_SIZE = SENTENCES // 20
WORDS = "the a of river night well-known café she he walked never said—and slowly home door".split()
STOCK_LINES = ['"Yes."', '"No."', "He nodded.", "“Why?”", "Mr. Hale said nothing."]
rng = random.Random(1)


def any_sentence():
    if rng.random() < 0.03:
        return rng.choice(STOCK_LINES)
    return " ".join(rng.choices(WORDS, k=rng.randint(6, 22))).capitalize() + rng.choice("...?!")


def write_draft(name, chapters, width):
    with open(name, "w", encoding="utf-8") as file:
        for number, chapter in enumerate(chapters, 1):
            file.write(f"Chapter {number}\n\n")
            for at in range(0, len(chapter), 5):
                file.write(textwrap.fill(" ".join(chapter[at : at + 5]), width) + "\n\n")


def compare_directly(old, stretch):
    """The longest common subsequence, with a row of the usual table held as one integer's bits."""
    places = {}
    for at, sentence in enumerate(stretch):
        places.setdefault(sentence, []).append(at)
    repeated = {key: sum(1 << at for at in ats) for key, ats in places.items() if len(ats) > 1}
    row = full = (1 << len(stretch)) - 1
    for sentence in old:
        if sentence in places:
            matches = row & (repeated.get(sentence) or 1 << places[sentence][0])
            row = ((row + matches) | (row - matches)) & full
    return len(stretch) - bin(row).count("1")


old_chapters = [[any_sentence() for _ in range(CHAPTER_SIZE)] for _ in range(20)]
new_chapters = [[any_sentence() if rng.random() < 0.2 else s for s in c] for c in old_chapters]
new_chapters.insert(3, new_chapters.pop(15))

# The only 100 sentences in a row that are all new have kept ones on both sides.
middle = CHAPTER_SIZE // 2
new_chapters[10][middle - 1 : middle + 101] = (
    old_chapters[0][:1] + [f"Fresh line number {n}." for n in range(100)] + old_chapters[0][:1]
)
fresh = 10 * CHAPTER_SIZE + middle

write_draft("old.txt", old_chapters, 72)
write_draft("new.txt", new_chapters, 41)
old, new = sum(old_chapters, []), sum(new_chapters, [])

command = [os.environ["PROGRAM"], "compare", "old.txt", "new.txt", "-c", "chapter", "-r", "100"]
stretches = [(0, len(new))] + [(at, at + CHAPTER_SIZE) for at in range(0, len(new), CHAPTER_SIZE)]
for _ in range(5):
    start, end = sorted(rng.sample(range(len(new) + 1), 2))
    command += ["-p", f"{start + 1}-{end}"]
    stretches.append((start, end))
stretches.append((fresh, fresh + 100))

began = time.monotonic()
output = subprocess.run(command, check=True, capture_output=True, encoding="utf-8").stdout
print(f"{len(new)} sentences took {time.monotonic() - began:.3f} s")

assert output.startswith(f"The old draft has {len(old)} sentences,"), output
rows = [line.split()[-4:-1] for line in output.split("\n\n")[1].splitlines()[1:]]
expected = [
    [f"{start + 1}-{end}", str(end - start), str(compare_directly(old, new[start:end]))]
    for start, end in stretches
]
assert rows == expected, f"expected {expected}, but got\n{output}"
