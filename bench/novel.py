#!/usr/bin/env python3
"""Times builds of the program on two drafts of a very long novel, and checks that they agree.

    python3 bench/novel.py tmp/old tmp/main

Each draft has 40,000 sentences in 160 chapters. The new one has from 2% to 60% of each chapter
rewritten, and eight chapters moved."""
import os
import random
import statistics
import subprocess
import sys
import tempfile
import textwrap
import time

RUNS = 50
CHAPTERS = 160
CHAPTER_SIZE = 250
STOCK_LINES = ["“Yes.”", "“No.”", "He nodded.", "“Why?”", "Mr. Hale said nothing.", "She smiled."]
SYLLABLES = "ba ce di fo gu ha je ki lo mu na pe ri so tu ve wa th st ch an er in on".split()

rng = random.Random(7)
WORDS = (
    "the a of and to in he she it was I had".split() * 60
    + "café naïve fiancée well-known half-open said—and then—".split() * 4
    + ["".join(rng.choices(SYLLABLES, k=rng.randint(1, 4))) for _ in range(2000)]
)


def any_sentence():
    if rng.random() < 0.03:
        return rng.choice(STOCK_LINES)
    words = " ".join(rng.choices(WORDS, k=rng.randint(4, 22)))
    sentence = words[0].upper() + words[1:] + rng.choice("....?!")
    return f"“{sentence}”" if rng.random() < 1 / 3 else sentence


def rewritten(chapter):
    share = rng.uniform(0.02, 0.6)
    return [any_sentence() if rng.random() < share else sentence for sentence in chapter]


def write_draft(path, chapters, width):
    with open(path, "w", encoding="utf-8") as file:
        for number, chapter in enumerate(chapters, 1):
            file.write(f"Chapter {number}\n\n")
            for at in range(0, len(chapter), 5):
                file.write(textwrap.fill(" ".join(chapter[at : at + 5]), width) + "\n\n")


old = [[any_sentence() for _ in range(CHAPTER_SIZE)] for _ in range(CHAPTERS)]
new = [rewritten(chapter) for chapter in old]
for _ in range(8):
    new.insert(rng.randrange(CHAPTERS), new.pop(rng.randrange(CHAPTERS)))

questions = ["-c", "chapter", "-r", "20", "-r", "200", "-r", "2000"]
for _ in range(20):
    first, last = sorted(rng.sample(range(1, 39_000), 2))
    questions += ["-p", f"{first}-{last}"]

with tempfile.TemporaryDirectory() as folder:
    drafts = [os.path.join(folder, name) for name in ("old.txt", "new.txt")]
    write_draft(drafts[0], old, 72)
    write_draft(drafts[1], new, 60)

    times = {program: [] for program in sys.argv[1:]}
    outputs = set()
    for _ in range(RUNS):
        for program in times:
            began = time.perf_counter()
            outputs.add(subprocess.check_output([program, "compare", *drafts, *questions]))
            times[program].append(time.perf_counter() - began)

for program, runs in times.items():
    print(f"{program}: {1000 * statistics.median(runs):.2f} ms a run, {sum(runs):.3f} s in all")
assert len(outputs) == 1, "the outputs differ"
