# How much survived the rewrite

`survived` compares two drafts sentence by sentence, and says how much of the old one survives in
any chapter or passage of the new. A count is the longest run of shared sentences in order, with
gaps allowed, between that stretch and the whole old draft.

    $ stet release -o out/survived
    $ out/survived compare examples/old.txt examples/new.txt
    The old draft has 9 sentences, and the new one has 10.

    Stretch      Sentences  Length  Survived  Share
    Whole draft       1-10      10         7    70%
    Chapter 1          1-4       4         4   100%
    Chapter 2         5-10       6         3    50%

    $ out/survived compare examples/old.txt examples/new.txt --chapter 2 --passage 3-6 --rewritten 3
    The old draft has 9 sentences, and the new one has 10.

    Stretch         Sentences  Length  Survived  Share
    Whole draft          1-10      10         7    70%
    Chapter 2            5-10       6         3    50%
    Passage               3-6       4         3    75%
    Most rewritten        6-8       3         0     0%

    The most rewritten stretch of 3 sentences
      from 6 (Chapter 2): The door stood open.
      to 8 (Chapter 2): Someone had laid the table for two.

Each option can be repeated. `--chapter` takes words from a heading, such as `2`, `XIV` or
`prologue`. `out/survived sentences examples/new.txt` lists the numbers that `--passage` takes.
Drafts are UTF-8 text, and NOTES.md says where their sentences and chapters begin.

It exits with 1 if the draft has no such stretch, 2 for a wrong command line or a file that can't
be read, and 3 if output was lost.

## How it works
Seaweed combing (src/plain.stet explains it, and src/seaweed.stet does it in vectors) reduces the
two drafts to one permutation, with an entry for each new sentence. That's packed in a wavelet
matrix (src/wavelet.stet), at about 16 bits a sentence for a novel. Each count then takes one step
for each bit of an entry, and never looks at the text.

Combing takes time in proportion to the two sizes multiplied. On one core with AVX-512, a whole run
takes 15 ms for drafts of 10,000 sentences, 0.4 s for 100,000, and 22 s and 500 MB for a million.
With AVX2, the combing takes a little over twice as long.

## What's proved
- Plain seaweed combing gives, for every stretch, the count that a direct comparison does. The
  command runs a faster version, whose rule for one cell is proved and whose loops are only tested.
- In a direct comparison, one more sentence at either end of a stretch adds zero or one. A count
  is never more than the stretch or the old draft has, and is 0 exactly when they share nothing.
- The search for the most rewritten stretch skips ahead, and still finds the first with the lowest
  count, provided that sliding a stretch by one sentence lowers its count by at most one.
- A passage is refused exactly when it runs past the end of the new draft.

## What's only tested
- The vector combing agrees with the plain one, and the wavelet matrix with counting one at a time.
- The counts that come out of the two agree with a direct comparison, and rise by zero or one. That's
  tried on every stretch of small generated drafts. Chapters and passages of a 100,000-sentence
  manuscript are also compared through the built program.
- Finding sentences and chapters loses no word, and wrapping lines at random changes no sentence.
- Reading the command line, choosing chapters and printing the table.

Indexes and arithmetic that the compiler doesn't prove safe are checked at run time.
