#!/usr/bin/env python3
"""Runs the built program on a draft of over 16 MB that has nowhere to cut it, so that its later
sentences are too far into their piece for the usual way of noting where they are. The draft is
given as a file and then through a pipe."""
import os
import subprocess

SENTENCES = 200
old = [f"第{number}句{'很长' * 20}。" for number in range(SENTENCES)]
new = old[:100] + ["长" * 6_000_000 + "。"] + old[100:]
for name, sentences in ("old.txt", old * 10), ("new.txt", new):
    with open(name, "w", encoding="utf-8") as file:
        file.write("".join(sentences))

for path, given in ("new.txt", None), ("/dev/stdin", "".join(new)):
    command = [os.environ["PROGRAM"], "compare", "old.txt", path, "-p", "102-201", "-r", "1"]
    output = subprocess.run(command, input=given, check=True, capture_output=True, encoding="utf-8")
    rows = [line.split()[-4:-1] for line in output.stdout.split("\n\n")[1].splitlines()[1:]]
    assert rows == [["1-201", "201", "200"], ["102-201", "100", "100"], ["101-101", "1", "0"]], rows
