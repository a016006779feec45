#!/usr/bin/env python3
"""Runs `changes` on drafts of 40,000 sentences that are revised, shuffled or nearly all repeats.
What it lists is checked against another algorithm, on the sentences as they were generated, and
wrapping or retyping either draft must change no number."""
import collections
import random
import re

from drafts import counts, in_groups, novel, retyped, revised, run

SENTENCES = 40_000
CHAPTER_SIZE = 2000
WORDS = "the a of river night well-known café don’t he walked never said—and well…no door".split()
STOCK_LINES = ["“Yes.”", "“No.”", "He nodded.", "Mr. Hale said nothing about it that night."]
TITLE = re.compile(r"(Cut old|New|Moved) (\d+)\S* \(Chapter \d+\)(?: from old (\d+).*)?:")
rng = random.Random(4)


def any_sentence():
    if rng.random() < 0.05:
        return rng.choice(STOCK_LINES)
    return f"Then {' '.join(rng.choices(WORDS, k=rng.randint(6, 22)))} again."


def mostly_repeats(stock, others):
    return rng.sample(rng.choices(stock, k=SENTENCES - len(others)) + others, SENTENCES)


def laid_out(sentences):
    return novel(in_groups(sentences, CHAPTER_SIZE))


def find_stayed(old, new):
    """Maps new places to old ones. A column of the usual table is held as one integer's bits."""
    masks = collections.defaultdict(int)
    for at, sentence in enumerate(reversed(old)):
        masks[sentence] |= 1 << at
    columns = [(1 << len(old)) - 1]
    for sentence in reversed(new):
        matches = columns[-1] & masks[sentence]
        columns.append(((columns[-1] + matches) | (columns[-1] - matches)) & columns[0])

    def longest_from(i, j):
        rest = len(old) - i
        return rest - (columns[len(new) - j] & ((1 << rest) - 1)).bit_count()

    stayed, start, longest = {}, 0, longest_from(0, 0)
    for j, sentence in enumerate(new):
        later = masks[sentence] & ((1 << (len(old) - start)) - 1)
        i = len(old) - later.bit_length()
        if later and len(stayed) + 1 + longest_from(i + 1, j + 1) == longest:
            stayed[j], start = i, i + 1
    return stayed


def find_moved(old, new, stayed):
    old_counts, new_counts = collections.Counter(old), collections.Counter(new)
    places = {sentence: at for at, sentence in enumerate(old) if old_counts[sentence] == 1}
    unique = {j: places[s] for j, s in enumerate(new) if s in places and new_counts[s] == 1}
    moved = {j: i for j, i in unique.items() if j not in stayed}
    taken = {*stayed.values(), *moved.values()}
    for first_j, first_i in list(moved.items()):
        for step in -1, 1:
            i, j = first_i + step, first_j + step
            while 0 <= i < len(old) and 0 <= j < len(new) and old[i] == new[j]:
                if i in taken or j in stayed or j in moved:
                    break
                moved[j] = i
                taken.add(i)
                i, j = i + step, j + step
    return moved


def listed_sentences(output):
    for line in output.split("\n\n")[2].splitlines():
        if title := TITLE.fullmatch(line):
            offset, (name, start, source) = -1, title.groups()
        else:
            yield name, int(start) + offset, source and int(source) + offset, line[2:]
            offset += 1


def check(old, new):
    stayed = find_stayed(old, new)
    moved = find_moved(old, new, stayed)
    cut = set(range(len(old))) - {*stayed.values(), *moved.values()}
    added = set(range(len(new))) - {*stayed, *moved}
    output = run("changes", laid_out(old), laid_out(new), "--full")
    totals = f"{len(stayed)} stayed, {len(moved)} moved, {len(cut)} cut, {len(added)} new."
    assert output.splitlines()[1] == totals, (totals, output[:200])
    assert sorted(listed_sentences(output)) == sorted(
        [("Cut old", i, None, old[i]) for i in cut]
        + [("New", j, None, new[j]) for j in added]
        + [("Moved", j, i, new[j]) for j, i in moved.items()]
    )
    _, rows = counts(laid_out(old), laid_out(new))
    assert rows[0].survived == len(stayed), rows[0]


def numbers(old, new):
    return [line.split(":")[0] for line in run("changes", old, new).splitlines()]


old = [any_sentence() for _ in range(SENTENCES)]
new = revised(old, any_sentence, rng)
new = new[:3000] + new[30_000:32_500] + new[3000:30_000] + new[32_500:]
check(old, new)
check(old, rng.sample(old, SENTENCES))
for stock in STOCK_LINES[:2], old[:1500]:
    check(mostly_repeats(stock, old[-100:]), mostly_repeats(stock, old[-100:]))

before, after = laid_out(old), laid_out(new)
expected = numbers(before, after)
assert numbers(retyped(before, 50), after) == expected
assert numbers(before, retyped(after, 50)) == expected
