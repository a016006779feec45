# How much survived the rewrite

`survived` compares two drafts sentence by sentence, and says how much of the old one survives in
any chapter or passage of the new. A count is the longest run of shared sentences in order, with
gaps allowed, between that stretch and the whole old draft. It can also list what was cut, moved and
added.

    $ stet release -o out/survived
    $ out/survived compare examples/old.txt examples/new.txt
    The old draft has 9 sentences, and the new one has 10.

    Stretch      Sentences  Length  Survived  Share
    Whole draft       1-10      10         7    70%
    Chapter 1          1-4       4         4   100%
    Chapter 2         5-10       6         3    50%

    $ out/survived compare examples/old.txt examples/new.txt --chapter 2 --passage 3-6 --rewritten 3
    The old draft has 9 sentences, and the new one has 10.

    Stretch         Sentences  Length  Survived  Share
    Whole draft          1-10      10         7    70%
    Chapter 2            5-10       6         3    50%
    Passage               3-6       4         3    75%
    Most rewritten        6-8       3         0     0%

    The most rewritten stretch of 3 sentences
      from 6 (Chapter 2): The door stood open.
      to 8 (Chapter 2): Someone had laid the table for two.

Each option can be repeated. `--chapter` takes words from a heading, such as `prologue`, or a number,
such as `2`, `12.5`, `7½`, `XIV` or `"chapter twenty-one"`. A heading has to start with that whole
number, after any "Chapter". `out/survived sentences examples/new.txt` lists the numbers that
`--passage` takes. Drafts are UTF-8 text, and NOTES.md says where their sentences and chapters begin.

It exits with 1 if the draft has no such stretch, 2 for a wrong command line or a file that can't
be read, and 3 if output was lost.

## Chapters that are headed by just a number
A line that holds nothing but a number, with a blank line before and after it, begins a chapter in all
three commands. It may be indented, and may be the draft's first line. The number is one to three
digits (`7`), a proper Roman number in capitals with no D or M (`VII`), or a number in words (`Seven`).
So `1914`, `3.5`, `CIVIL` and `Seven.` are sentences.

The number is the chapter's heading, and isn't a sentence. `--chapter` finds it as if "Chapter" came
before it, so `7` and `"chapter 7"` both find `7`, and `chapter` finds them all.

If a draft has a marker anywhere that begins with "Chapter" or `#`, its lone numbers are taken for
section or page numbers, and stay sentences. Each draft is judged by itself. **In a draft with no such
marker, page numbers are taken for chapters, so remove them first.**

## Markdown subheadings
In a chapter whose heading is `#`s and then "Chapter" with a number, "Prologue" or "Epilogue", a heading
with more `#`s is a subheading, unless it too starts with one of those. So `## Later` stays inside
`# Chapter 2`. A subheading begins no chapter, and `--chapter` doesn't find it. Its words are sentences.

**Under any other heading, a deeper one still begins a chapter,** so `# The Storm` and `## Later` are two.

## What was cut, moved and added
`changes` reads, matches and exits as `compare` does, and says what became of each sentence.

    $ out/survived changes examples/old.txt examples/new.txt
    The old draft has 9 sentences, and the new one has 10.
    7 stayed, 0 moved, 2 cut, 3 new.

    Old chapter  Length  Stayed  Moved  Cut  Now in
    Chapter 1         4       4      0    0  Chapter 1
    Chapter 2         5       3      0    2  Chapter 2

    Cut old 6 (Chapter 2): Mr. Orr had left the key under a stone.
    New 6-8 (Chapter 2): The door stood open.
    Cut old 8 (Chapter 2): The clock had stopped.

- The sentences that **stayed** are one longest run of shared sentences in order, so their number is
  `compare`'s count for the whole draft.
- A sentence that each draft has exactly once has **moved** if it didn't stay. It takes along the
  neighbors that match in both its places, so a stock "Yes." never moves alone. A moved passage is
  listed as `Moved 1-3 (Chapter 1) from old 7-9 (Chapter 3): It rained.`
- Every other old sentence was **cut**, and every other new one is **new**.

"Now in" is the new chapter that holds most of an old chapter's unique sentences, which are the ones
that each draft has exactly once. The options mix freely, and change only the list of passages:
- `-l`, `--least LENGTH` leaves out the passages that have fewer sentences.
- `-c`, `--chapter WORDS` finds chapters of the new draft as in `compare`, and can be repeated. It lists
  their new and moved passages, and the cuts from the old chapters that are "Now in" them.
- `-f`, `--full` shows all of each passage's sentences, unshortened.

**A moved chapter survives in its `compare` row, but hasn't "stayed".** That row compares the chapter
by itself with the whole old draft, so it finds the chapter wherever it used to be, and can say 100%.
What stayed is a single run through both whole drafts. A chapter that has changed places with others
can't be in order with them, so the run keeps the side that kept more sentences, and the other has
moved.

## When two sentences match
They match if they differ only in these ways, in any mixture. The output shows them as typed.
- White space, hyphens, `–` and `—` are ignored. The hyphens are `-`, U+2010, the non-breaking one
  (U+2011) and the soft one.
- So are `"` `“` `”` `„` `'` `‘` `’` `‚`, wherever they are. **So "its" matches "it's".**
- `…` is `...`.
- An accented letter is the same whether it's one character or a letter and a separate accent.

Case, other punctuation and the accents themselves all count, so "café" isn't "cafe".

## Limits
- **A blank line ends a sentence,** so remove double spacing first.
- **Cutting words with no hyphen, as plain `fold` does, isn't wrapping.** It can move a sentence's
  end, and so change a count.
- **A heading can be missed, or take a word, without blank lines around it.** It's missed after a line
  with no stop, `##` needs a blank line before it, and "Chapter Twenty" takes "Two" from "Two Sisters"
  on the next line. A lone number needs both blank lines, since wrapping can leave "I" or "Seven" alone
  on a line, and must never change a count.
- **A number doesn't find a heading in which it goes on, even into the text's first words.** It goes on
  if a fraction, or words that make a longer number or an ordinal, follow it after nothing but spaces or
  one hyphen. So `7` doesn't find "Chapter 7½", nor `twenty` "Chapter Twenty-First", nor "Chapter Twenty"
  with "One day he left." on the next line. A colon, a dash or a blank line ends the number, and other
  words, such as `twenty-first`, still find these chapters.
- **Retyping quotes can move a sentence's end, unless each quote touches what it encloses and a space
  parts the sentences.** Beside Chinese, Japanese, Korean, Thai and the like, a curly quote also has to
  face the way that it does in English.
- **Retype a dash as `--`.** A single hyphen still matches, but it joins two words, which can move a
  sentence's end.

## How it works
Both drafts are read in pieces of 32 KB on every core (`STET_CORES` sets how many). Vector code
splits each piece into sentences and hashes them. Only the place of each new sentence is kept, and a
match that a hash suggests is confirmed by reading that text again. Pipes and short files are read
whole. Before that, each draft is searched for a "Chapter" or `#` marker, until one is found.

Seaweed combing (src/plain.stet explains it) then reduces the two drafts to one permutation, with an
entry for each new sentence. src/seaweed.stet skips the columns in which no strand can bend, and
src/bands.stet combs the rest in vectors. The permutation and its inverse are packed with a small
table of counts (src/counting.stet), at about 34 bits a sentence for a novel. A count is one entry of
that table and two short scans, and never looks at the text.

These are whole runs on four cores with AVX-512, for a revised novel like the one in bench/novel.py:

| Sentences | Time | Memory |
|-|-|-|
| 10 | 0.6 ms | 2.4 MB |
| 10,000 | 3 ms | 3.8 MB |
| 40,000 | 5 ms | 5.0 MB |
| 100,000 | 12 ms | 7.1 MB |
| 1,000,000 | 0.5 s | 33 MB |

The 40,000 take 9 ms on one core, or 6 ms on four with AVX2. If the sentences are shuffled, or
nearly all are repeats, little can be skipped. Combing then takes time in proportion to the two sizes
multiplied, and a run on 40,000 takes 20 to 50 ms.

With no such marker, the search adds about a tenth, or a fifth on one core. If the word "chapter" or a
`#` is also on every few pages, it adds about a third, or 60% on one core.

Retyped quotes, dots and dashes add up to a fifth. A draft in Russian or Greek takes about 11 ms, as
each sentence is checked for separate accents, and one with such accents in most sentences about 9.

`changes` needs a run's sentences as well as its length, so it combs each half of the old draft, finds
where the run passes between them, and does the same on either side (src/staying.stet). On 40,000
sentences it takes about 0.1 s and 11 MB. Shuffled or nearly all repeats, they take up to 0.25 s and
15 MB, or 30 MB if each is a chapter. A revised million take 4 s and 130 MB, and a million repeats 50 s.

## What's proved
These are claims on the code that the command runs. The claims are beside the code, and most of their
lemmas are in src/proofs/.

- **Every count of `compare` is what a direct comparison finds** between the old draft's sentences and
  the stretch's (`Draft.read`, `comparing.compare`, `Alignment.survivors`).
- **One more sentence at either end of a stretch adds zero or one.** A count is never more than the
  stretch or the old draft has, and is 0 exactly when they share nothing.
- **The most rewritten stretch** has the length that was asked for, and is the first with the lowest
  count (`Alignment.most_rewritten`).
- **Two sentences match exactly when they're the same apart from spaces, hyphens, dashes, quotes and
  how their dots and accents are typed** (src/key_spec.stet, `keys.is_same_sentence`). So wrapping a
  sentence, adding or removing a quote, or retyping an ellipsis or a dash never changes what it matches.
  For retyping an accent, that's only tested. The hyphens, dashes and quotes are those listed above.
- **No letter or digit goes missing.** Each is in exactly one sentence or chapter marker, and the
  sentences are all kept, in order (`Piece.read`, `Split.new`). That a marker takes no words but its
  own, that no word is cut in two, and that punctuation and separate accents stay with their sentence
  are only tested.
- **If a "Chapter" or `#` marker is found anywhere in a draft, none of its lone numbers begins a
  chapter** (`pieces.numbers_are_markers`, `Split.new`). That no such marker is missed, and that lone
  numbers do begin chapters in other drafts, are only tested.
- **Each sentence is in exactly one chapter,** if the draft has any (`chapters_of`). That a chapter
  starts at its own marker, and runs on past its subheadings, is only tested.
- **A passage or a length that the draft hasn't got gets no answer,** and none that it has got is
  refused as too long (`report.answer`). Finding or refusing a chapter is only tested.
- **`changes` counts every sentence exactly once,** as stayed, moved, cut or new. Those that stayed or
  moved pair off one to one with sentences that they match. **Those that stayed are in order in both
  drafts, and their number is `compare`'s count for the whole draft** (`changes.fates_of`). Which longest
  run stayed, which of the rest moved, "Now in" and the list of passages are only tested.

The proofs stop here:
- **Where a sentence ends, and what counts as a chapter's marker, are only tested.** The rules above
  take the sentences as they were found. So it isn't proved that wrapping, retyping or renumbering a
  whole draft changes no count.
- Handing the right drafts and stretches to the proved code (src/main.stet, src/report.stet and
  src/changes.stet) is only tested. So is all that's printed, apart from `compare`'s "Survived" column.
- A long file is read more than once, and the proofs suppose that it doesn't change meanwhile.
- They're about runs that finish. Only looking up a count and searching for the most rewritten
  stretch are proved never to panic. Other indexes and arithmetic are checked at run time, unless the
  compiler finds them safe.
- They trust Stet's library that work on several cores gives the same result as on one, and for which
  ways of typing an accent are the same (Unicode's NFC).

## What's only tested
- Splitting in vectors, a piece at a time, finds the sentences and chapters that a plain loop over
  the paragraphs does. The two share their rules.
- The rules themselves: a draft that's drawn from known sentences gives them back, in many styles of
  quoting, and every stop that Unicode lists ends one. A chapter's number changes none of its sentences.
- Wrapping changes no sentence and no chapter. Generated prose is broken at spaces, beside dashes and
  Chinese characters, and with a hyphen inside any word, and each abbreviation and kind of marker at
  every letter. A hyphenated novel also goes through the built program.
- Retyping changes no sentence and no chapter. Dots, dashes and accents are retyped in generated prose,
  quotes in drawn quotations, and every accented letter in a dozen places. A retyped novel also goes
  through the built program.
- U+2010 and U+2011 act as `-` does, in drawn drafts and in `--chapter`.
- Sentences that are drawn into other speeches, with other quotes, all survive.
- A drawn Markdown chapter is all of its sections, however it's wrapped or cut into pieces.
- A number finds just the chapters that were given it, among drawn headings with similar numbers,
  ordinals and fractions. A chapter keeps its number and its whole heading, even if it's titled
  "Prologue" or "Epilogue".
- Renumbering or wrapping a draft that's headed by lone numbers changes no sentence and no chapter, and
  each is found as "Chapter" with its number is. Such a novel gets the same counts from the built program
  as it does with "Chapter".
- Any mixture of questions gets each one's own row and excerpts, or else a refusal.
- The built program's counts agree with another algorithm's, on manuscripts of 40,000 and 100,000
  sentences. Each proved stage is also still tested against a plain version.
- The run that stayed is the earliest of all the longest, for every pair of drafts with up to four
  sentences of three kinds. Drawn revisions get a plain model's whole answer from `changes`, with any
  mixture of options.
- The built `changes` lists the sentences that another algorithm does, for 40,000 that are revised,
  shuffled or nearly all repeats. Wrapping and retyping either draft of the revised novel changes none
  of its numbers.
- No answer comes from a long file whose size changes while it's read in pieces.
- Reading the command line, choosing chapters by their words and printing the table.
