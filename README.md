# How much survived the rewrite

`survived` compares two drafts sentence by sentence, and says how much of the old one survives in
any chapter or passage of the new. A count is the longest run of shared sentences in order, with
gaps allowed, between that stretch and the whole old draft.

    $ stet release -o out/survived
    $ out/survived compare examples/old.txt examples/new.txt
    The old draft has 9 sentences, and the new one has 10.

    Stretch      Sentences  Length  Survived  Share
    Whole draft       1-10      10         7    70%
    Chapter 1          1-4       4         4   100%
    Chapter 2         5-10       6         3    50%

    $ out/survived compare examples/old.txt examples/new.txt --chapter 2 --passage 3-6 --rewritten 3
    The old draft has 9 sentences, and the new one has 10.

    Stretch         Sentences  Length  Survived  Share
    Whole draft          1-10      10         7    70%
    Chapter 2            5-10       6         3    50%
    Passage               3-6       4         3    75%
    Most rewritten        6-8       3         0     0%

    The most rewritten stretch of 3 sentences
      from 6 (Chapter 2): The door stood open.
      to 8 (Chapter 2): Someone had laid the table for two.

Each option can be repeated. `--chapter` takes words from a heading, such as `2`, `XIV` or
`prologue`. `out/survived sentences examples/new.txt` lists the numbers that `--passage` takes.
Drafts are UTF-8 text, and NOTES.md says where their sentences and chapters begin.

It exits with 1 if the draft has no such stretch, 2 for a wrong command line or a file that can't
be read, and 3 if output was lost.

## How it works
Both drafts are read in pieces of 32 KB on every core (`STET_CORES` sets how many). Vector code
splits each piece into sentences and hashes them. Only the place of each new sentence is kept, and a
match that a hash suggests is confirmed by reading that text again. Pipes and short files are read
whole.

Seaweed combing (src/plain.stet explains it) then reduces the two drafts to one permutation, with an
entry for each new sentence. src/seaweed.stet skips the columns in which no strand can bend, and
src/bands.stet combs the rest in vectors. The permutation and its inverse are packed with a small
table of counts (src/counting.stet), at about 34 bits a sentence for a novel. A count is one entry of
that table and two short scans, and never looks at the text.

These are whole runs on four cores with AVX-512, for a revised novel like the one in bench/novel.py:

| Sentences | Time | Memory |
|-|-|-|
| 10 | 0.6 ms | 2.2 MB |
| 10,000 | 3 ms | 3.7 MB |
| 40,000 | 5 ms | 4.6 MB |
| 100,000 | 12 ms | 6.6 MB |
| 1,000,000 | 0.5 s | 32 MB |

The 40,000 take 9 ms on one core, or 6 ms on four with AVX2. If the sentences are shuffled, or
nearly all are repeats, little can be skipped. Combing then takes time in proportion to the two sizes
multiplied, and a run on 40,000 takes 20 to 50 ms.

## What's proved
- Plain seaweed combing gives, for every stretch, the count that a direct comparison does. The
  command runs a faster version, whose rule for one cell is proved and whose loops are only tested.
- In a direct comparison, one more sentence at either end of a stretch adds zero or one. A count
  is never more than the stretch or the old draft has, and is 0 exactly when they share nothing.
- The search for the most rewritten stretch skips ahead, and still finds the first with the lowest
  count, provided that sliding a stretch by one sentence lowers its count by at most one.
- A passage is refused exactly when it runs past the end of the new draft.

## What's only tested
- The fast combing, with the columns that it skips, agrees with the plain one, and the table of
  counts agrees with counting one at a time.
- The counts that come out of the two agree with a direct comparison, and rise by zero or one. That's
  tried on every stretch of small generated drafts. Chapters and passages of manuscripts of 40,000
  and 100,000 sentences are also compared through the built program.
- Splitting in vectors, a piece at a time, finds the sentences and chapters that a plain loop over
  the paragraphs does. It loses no word, and wrapping lines at random changes no sentence.
- Two sentences match exactly when their texts do, apart from wrapping, even if their hashes collide.
- No answer comes from a long file whose size changes while it's read in pieces.
- Reading the command line, choosing chapters and printing the table.

Indexes and arithmetic that the compiler doesn't prove safe are checked at run time.
