"""What the scripts share: laying out a novel, running the built program and reading its table."""
import collections
import os
import subprocess
import textwrap
import time
import unicodedata

PLAIN_MARKS = str.maketrans(dict(zip("“”„‘’‚…–—", ['"'] * 3 + ["'"] * 3 + ["...", "--", "--"])))

Row = collections.namedtuple("Row", "sentences length survived share")


def in_groups(items, size):
    return [items[at : at + size] for at in range(0, len(items), size)]


def revised(sentences, any_sentence, rng):
    """Rewrites about a fifth of the sentences."""
    return [any_sentence() if rng.random() < 0.2 else sentence for sentence in sentences]


def novel(chapters, heading="Chapter {}".format, paragraph_size=5, end=""):
    """Lays out chapters, which are lists of sentences. `heading` is given each one's number."""
    paragraphs = []
    for number, chapter in enumerate(chapters, 1):
        paragraphs.append(heading(number))
        paragraphs += map(" ".join, in_groups(chapter, paragraph_size))
    return "\n\n".join(paragraphs) + end


def wrapped(text, width):
    return "\n\n".join(textwrap.fill(paragraph, width) for paragraph in text.split("\n\n"))


def retyped(text, width):
    """Types the quotes, dots and dashes plainly and the accents apart, and wraps the lines."""
    return wrapped(unicodedata.normalize("NFD", text.translate(PLAIN_MARKS)), width)


def run(command, old, new, *options, is_new_piped=False):
    """Returns what the program prints about two drafts. The time that it took only means something
    with `--thorough`, which optimizes the program."""
    for name, text in ("old.txt", old), ("new.txt", new):
        with open(name, "w", encoding="utf-8") as file:
            file.write(text)
    new_path, piped = ("/dev/stdin", new) if is_new_piped else ("new.txt", None)
    words = [os.environ["PROGRAM"], command, "old.txt", new_path, *options]
    began = time.monotonic()
    output = subprocess.check_output(words, input=piped, encoding="utf-8")
    print(f"{command} took {time.monotonic() - began:.3f} s")
    return output


def read_table(output):
    """Returns the first line of `compare`'s answer, and its rows without their labels."""
    sizes, table = output.split("\n\n")[:2]
    rows = []
    for line in table.splitlines()[1:]:
        *_, sentences, length, survived, share = line.split()
        rows.append(Row(sentences, int(length), int(survived), share))
    return sizes, rows


def counts(old, new, *options):
    return read_table(run("compare", old, new, *options))
