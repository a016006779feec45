#!/usr/bin/env python3
"""Runs the built program on a draft of over 16 MB that has nowhere to cut it, so that its later
sentences are too far into their piece for the usual way of noting where they are. The draft is
given as a file and then through a pipe."""
from drafts import read_table, run

SENTENCES = 200
old = [f"第{number}句{'很长' * 20}。" for number in range(SENTENCES)]
new = old[:100] + ["长" * 6_000_000 + "。"] + old[100:]
options = "-p", "102-201", "-r", "1"

for is_new_piped in False, True:
    output = run("compare", "".join(old * 10), "".join(new), *options, is_new_piped=is_new_piped)
    rows = [(row.sentences, row.length, row.survived) for row in read_table(output)[1]]
    assert rows == [("1-201", 201, 200), ("102-201", 100, 100), ("101-101", 1, 0)], rows
