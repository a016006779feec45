# How much survived the rewrite

`survived` shows where a resubmitted manuscript really changed. It compares two drafts sentence by
sentence, and counts how much of the old one survives in any chapter or passage of the new. It can also
list what was cut, moved and added. Drafts are UTF-8 text files.

## Counting what survived
Build the program, which takes about a minute, and compare the two drafts in examples/.

    $ stet release -o out/survived
    $ out/survived compare examples/old.txt examples/new.txt
    The old draft has 9 sentences, and the new one has 10.

    Stretch      Sentences  Length  Survived  Share
    Whole draft       1-10      10         7    70%
    Chapter 1          1-4       4         4   100%
    Chapter 2         5-10       6         3    50%

"Survived" is the longest run of sentences that a stretch shares with the whole old draft, in order and
with gaps allowed. Three options choose other stretches, and each can be repeated.

    $ out/survived compare examples/old.txt examples/new.txt --chapter 2 --passage 3-6 --rewritten 3
    The old draft has 9 sentences, and the new one has 10.

    Stretch         Sentences  Length  Survived  Share
    Whole draft          1-10      10         7    70%
    Chapter 2            5-10       6         3    50%
    Passage               3-6       4         3    75%
    Most rewritten        6-8       3         0     0%

    The most rewritten stretch of 3 sentences
      from 6 (Chapter 2): The door stood open.
      to 8 (Chapter 2): Someone had laid the table for two.

- `--chapter` takes words from a heading, such as `prologue`, or a number, such as `2`, `7½`, `XIV` or
  `twenty-one`. A heading has to start with that whole number, after any "Chapter".
- `--passage` takes the sentence numbers that `out/survived sentences examples/new.txt` lists.
- `--rewritten` finds the first stretch of that many sentences in which the fewest survived.

The program exits with 1 if the draft has no such stretch, 2 for a wrong command line or a file that
can't be read, and 3 if output was lost.

## Listing what was cut, moved and added

    $ out/survived changes examples/old.txt examples/new.txt
    The old draft has 9 sentences, and the new one has 10.
    7 stayed, 0 moved, 2 cut, 3 new.

    Old chapter  Length  Stayed  Moved  Cut  Now in
    Chapter 1         4       4      0    0  Chapter 1
    Chapter 2         5       3      0    2  Chapter 2

    Cut old 6 (Chapter 2): Mr. Orr had left the key under a stone.
    New 6-8 (Chapter 2): The door stood open.
    Cut old 8 (Chapter 2): The clock had stopped.

The sentences that **stayed** are one longest run in order through both whole drafts. A sentence is
*unique* if each draft has it exactly once, and one of those that didn't stay has **moved**, along with
the neighbors that match in both its places. Every other sentence was **cut** or is **new**. "Now in" is
the new chapter that holds most of an old chapter's unique sentences.

The options change only the list of passages.
- `--least LENGTH` leaves out the passages that have fewer sentences.
- `--chapter WORDS` lists the new and moved passages of those new chapters, and the cuts from the old
  chapters that are "Now in" them. It can be repeated.
- `--full` shows all of each passage's sentences, unshortened.

A chapter that was only moved gets 100% from `compare`, which takes it by itself, though `changes` says
that it moved. So the chapters' counts can add up to more than the whole draft's.

## How a draft is read
Two sentences match if they differ only in the following ways. The output shows them as they were typed.
- White space, hyphens (`-`, U+2010, U+2011 and the soft one), `–` and `—` are ignored.
- The quotes `"` `“` `”` `„` `'` `‘` `’` `‚` are ignored wherever they are, so "its" matches "it's".
- `…` is the same as `...`, and an accent is the same whether or not it's a separate character.

Case, other punctuation and the accents themselves all count, so "café" isn't "cafe".

A chapter begins at a *marker*, which is one of these:
- A sentence starts with "Chapter" and a number, with "Prologue" or with "Epilogue".
- A paragraph starts with a Markdown `#`. Under a `#` heading that starts in one of those three ways, a
  deeper one that doesn't is a subheading. Its words are sentences of that chapter, and `--chapter`
  doesn't find it. So `## Later` stays inside `# Chapter 2`, but begins a chapter after `# The Storm`.
- A paragraph is a *lone number*, such as `7`, `VII` or `Seven`. In a draft that has a "Chapter" or `#`
  marker anywhere, these are sentences instead.

NOTES.md has the finer rules.

## Limits
- **A blank line ends a sentence,** so remove double spacing first.
- **An unlisted abbreviation, such as "Det.", ends a sentence.** Initials and common titles don't.
- **Cutting words with no hyphen, as plain `fold` does, isn't wrapping.** It can move a sentence's end.
- **Retyping quotes can move a sentence's end,** unless each quote touches what it encloses and a space
  parts the sentences. Beside Chinese, Japanese, Korean, Thai and the like, a curly quote also has to
  face the way that it does in English.
- **Retype a dash as `--`.** A single hyphen joins two words, which can move a sentence's end.
- **A missed heading, such as "Chapter 4, In Which", adds its text to the chapter before.**
- **A heading needs blank lines around it to be safe.** It's missed after a line with no stop, `##` needs
  a blank line before it, and a lone number needs both. "Chapter Twenty" takes "Two" from "Two Sisters" on
  the next line.
- **A table of contents can make false chapters.** So can page numbers, in a draft with no "Chapter" or
  `#` marker. Remove them first.
- **One stray marker, such as "Chapter 11." in the prose, turns off a draft's lone numbers.**
- **A number doesn't find a heading in which it goes on, even into the text's first words.** So `twenty`
  finds neither "Chapter Twenty-First" nor "Chapter Twenty" with "One day he left." on the next line. Ask
  for other words of the heading, or end its number with a colon, a dash or a blank line.
- **`changes --chapter` lists no cuts from a chapter that was wholly cut or rewritten,** since that's
  "Now in" none. The table still counts them.

## What's proved
`stet prove` checks these claims on the code that the command runs.

- **Every count of `compare` is what a direct comparison finds** between the old draft's sentences and
  the stretch's (`Draft.read`, `comparing.compare`, `Alignment.survivors`).
- **One more sentence at either end of a stretch adds zero or one.** A count is never more than the
  stretch or the old draft has, and is 0 exactly when they share nothing.
- **The most rewritten stretch** has the length that was asked for, and is the first with the lowest
  count (`Alignment.most_rewritten`).
- **Two sentences match exactly when they're the same apart from spaces, hyphens, dashes, quotes and how
  their dots and accents are typed** (src/key_spec.stet, `keys.is_same_sentence`). So wrapping a sentence,
  or changing its quotes or how an ellipsis or a dash is typed, never changes what it matches.
- **No letter or digit goes missing.** Each is in exactly one sentence or marker, and the sentences are
  all kept, in order (`Piece.read`, `Split.new`).
- **If a "Chapter" or `#` marker is found in a draft, no lone number begins a chapter there**
  (`pieces.numbers_are_markers`, `Split.new`).
- **Each sentence is in exactly one chapter,** if the draft has any (`chapters_of`).
- **A passage or a length that the draft hasn't got gets no answer,** and none that it has got is
  refused as too long (`report.answer`).
- **`changes` counts every sentence exactly once.** Those that stayed or moved pair off one to one with
  sentences that they match. Those that stayed are in order in both drafts, and their number is
  `compare`'s count for the whole draft (`changes.fates_of`).

The proofs take the sentences and markers as they were found, and suppose that a file doesn't change
while it's read. They're about runs that finish, and only looking up a count and finding the most
rewritten stretch are proved never to panic. They trust Stet's library for work on several cores, and for
which ways of typing an accent are the same.

## What's only tested
`stet test --scripts` checks the rest, with examples, generated drafts and plain models. Its scripts also
check the built program against other algorithms, on drafts of up to 100,000 sentences.

- It's only tested where a sentence ends, what counts as a marker, and that no marker is missed or takes
  a word that isn't its own. So it isn't proved that wrapping, retyping or renumbering a whole draft
  changes no count, or that retyping an accent changes no match.
- It's only tested that a chapter starts at its own marker and runs on past its subheadings, and which
  chapters `--chapter` finds or refuses.
- In `changes`, it's only tested which longest run stayed, which of the rest moved, where a chapter is
  "Now in" and which passages are listed.
- Reading the command line, handing the right drafts and stretches to the proved code, and all that's
  printed apart from the "Survived" column are only tested.

## How it works
Both drafts are read in pieces on every core (`STET_CORES` sets how many), and vector code splits each
piece into sentences. Seaweed combing, which src/plain.stet explains, reduces the two drafts to one
permutation. That's packed with a small table (src/counting.stet), which answers each count without
looking at the text. `changes` combs by halves, to find the run itself (src/staying.stet).

These are whole runs on four cores with AVX-512, for a revised novel like the one in bench/novel.py.

| Sentences | `compare` | `changes` |
|-|-|-|
| 40,000 | 5 ms and 5 MB | 0.1 s and 11 MB |
| 1,000,000 | 0.5 s and 33 MB | 4 s and 130 MB |

If the sentences are shuffled or nearly all repeats, the time grows with the two sizes multiplied. On
40,000, `compare` then takes up to 50 ms and `changes` 0.25 s. On a million repeats, `changes` takes 50 s.
