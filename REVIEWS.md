# Reviews

## 2027-01-09, of 4e581e3
Two bugs, both from unusual characters. In the inputs below, `\n` is a line break, and `\u2011` is the
character with that code.

### Bugs
1. **A non-breaking hyphen (U+2011) isn't taken for a hyphen.** It looks like any other, and is typed to
   keep a word from being wrapped.
   - Old `A well-known man came.`, new `A well\u2011known man came.` One sentence should survive, since
     README.md says that hyphens are ignored. `compare` gives 0, and `changes` lists the sentence as both
     cut and new.
   - Old `Ann woke. Bob ran.`, new `Chapter Twenty\u2011One\n\nAnn woke. Bob ran.` `-c twenty` should be
     refused (rule 8), and `-c twenty-one` should give 2 of 2, as with `-`. Instead `-c twenty` prints
     Chapter Twenty-One's row and exits with 0, and `-c twenty-one` is refused. The row says 2 of 3, with
     "One" counted as a sentence.
   - In `Twenty\n\nAnn woke.\n\nTwenty\u2011One\n\nBob ran.`, the second number should begin a chapter.
     It's a sentence, and chapter Twenty takes both chapters' text.
2. **`-c 7` gives "Chapter 7½".** Old `Ann woke.`, new `Chapter 7½\n\nAnn woke.` There's no chapter 7, so
   it should be refused (rule 8), as it is for "Chapter 7.5". It prints that chapter's row and exits
   with 0. The row does show the true heading. "Chapter 7 1/2" is found too.

### For the owner to decide
README.md or NOTES.md allows each of these, but each can mislead, and none gives a warning.
1. **A lone number needs a blank line on both sides,** though the ticket says any line (NOTES.md's open
   question). A draft with one paragraph to a line gets no chapters, and each number joins the next
   sentence. So `1\nAnn woke.\n2\nBob ran.` keeps 0 of 2 when it's renumbered 2 and 3. In
   `1\n\nAnn woke.\n\n2\nThe Storm\n\nBob ran.`, `-c 1` counts both chapters.
2. **One line of ordinary prose can turn off every numbered chapter.** `We were broke. Chapter 11.` in
   mid-paragraph is a marker. So is `“They went bust. Chapter Eleven.”`, and a scene break of `#` with
   text on the next line. All before it is then "Opening", and `changes` lists each chapter's number as
   new. The sentence "Chapter 11." is neither counted nor listed.
3. **Renumbering Markdown chapters changes counts.** `# 1\n\nAnn woke.\n\n# 2\n\nBob ran.` keeps 2 of 4
   when it's renumbered 2 and 3. NOTES.md makes that number a sentence, but its rule 12 has no such
   exception. Headings such as `1.` do the same, and begin no chapters.
4. **A missed heading adds its text to the chapter before.** That happens with `Chapter 2: iPhone Days`,
   `Chapter 4, In Which`, `Chapter 7a` and `ONE-HUNDRED`, though `One-Hundred` is found.
5. **A scene break of `XXX` or `X-X-X`, or a letter that's signed `C`, begins a chapter** in a numbered
   draft. So does a sentence that's just `Prologue.`, in any draft.
6. **`changes -c` never lists a chapter that was cut whole,** even with `-c chapter`, since it's "Now in"
   none. The table still counts it.
7. **Text that moved and was also repeated is called cut.** Old `Ann woke. Bob ran. Cal hid. Dee sang.`
   against new `Dee sang. Dee sang. Ann woke. Bob ran. Cal hid.` lists "Dee sang." as cut, and both
   copies as new.
8. **Some differences of layout still spoil a match:** a rewrapped Markdown quotation (`> ` on each line),
   a word joiner (U+2060) before a dash, `―` for `—`, and the ligature `ﬁ`.

### Tried, with nothing wrong
- 700 drawn revisions with numbered chapters, against a separate model: every chapter's count, the most
  rewritten stretch, and the sentences that `changes` lists. Also drafts of 65,534 to 65,537 sentences.
- 4,200 drawn drafts, wrapped and retyped, with LF, CRLF and CR. Real prose through `fmt` and `fold -s`.
  60 long drafts, shifted so that their pieces are cut in other places.
- 20 odd shapes of up to 10 MB, such as all markers, all initials, no stops, and Chinese on one line.
  None took much over a second.
- Pipes, links, a file that's replaced during the run or cut inside a character, UTF-16, empty drafts,
  control characters, a full disk, 1 to 64 cores, and options at and past their limits.

## 2027-01-09, second review, of 36728a1
Two more bugs, both in finding a chapter by its number. The code hasn't changed since the review above,
so its bugs and gaps still stand. `\n` is a line break.

### Bugs
1. **A chapter whose title is "Epilogue" or "Prologue" loses its number.** Both drafts are
   `Chapter 1: Home\n\nAnn woke.\n\nChapter 2: Epilogue\n\nBob ran.`
   - `-c 2` should give the last chapter, since its heading starts with "Chapter 2" and it has text.
     `compare` and `changes` both exit with 1, saying `no chapter of the new draft has "2" in its
     heading`. They also refuse `-c "Chapter 2: Epilogue"`.
   - `-c chapter` should give both chapters. `compare` gives only the first, and exits with 0.
   - `-c 2` is also refused for `# Chapter 2: Epilogue`, `CHAPTER 2 — EPILOGUE` and
     `Chapter 2: Prologue To War`, though it finds `Chapter 2: The Epilogue`.
2. **A number in words can find a chapter with a longer number** (rule 8). Minor, as the row shows the
   true heading. Old is `Ann woke.`, and new is a heading and then `\n\nAnn woke.` Each of these should
   be refused, but prints that chapter's row and exits with 0:
   - `-c twenty` for `Chapter Twenty-First`. "First" is also counted as a sentence.
   - `-c twenty` for `Chapter Twenty One, In Which`, for which `-c "twenty one"` is refused. So too for
     `Chapter Twenty One: iPhone Days`.
   - `-c "one hundred"` for `Chapter One Hundred Twenty-One, In Which`.

### For the owner to decide
README.md or NOTES.md allows each of these, but each can mislead.
1. **A Markdown subheading ends its chapter.** In
   `# Chapter 2\n\nBob ran.\n\n## Later\n\nCal hid. Dee sang.`, against old `Bob ran.`, `-c 2` says 100%,
   though two of the chapter's three sentences are new. With `# Chapter 1\n\n## The Storm`, `-c 1` is
   refused. If each chapter has sections `## 1` and `## 2`, `-c 2` gives chapter 1's second section.
2. **An unchanged line of dialogue counts as rewritten when its quote mark moves.** Old
   `“Go home. It is late.”` against new `“Please. Go home. It is late. Now.”` keeps 0, and `changes`
   calls both old sentences cut. Changing a draft from `“ ”` to British `‘ ’` spoils matches too.
3. **`changes -c` lists no cuts for a chapter that was wholly rewritten.** If chapter 2 goes from
   `Bob ran.` to `Cal hid.`, `-c 2` lists only the new sentence, as the old chapter is "Now in" none.
   That's gap 6 above, but for a chapter that's still there under the same heading.
4. **An abbreviation can raise or lower a count.** `Det. Cole ran. Mme. Roux hid.` against
   `Det. Ray sang. Mme. Blanc wept.` keeps 2 of 4, since each title is a sentence.
   `He left at 5 P.M. Ann woke.` against `He left at 5 P.M. Bob ran.` keeps 0 of 1.
5. **A table of contents makes false chapters.** An entry with a title, such as `Chapter 2: Away` in a
   paragraph of its own, gets a row, so `-c 2` gives two. Even with no titles, a dedication after the
   list becomes a chapter with the last entry's number.
6. **A refusal can say that a heading lacks a word that it has.** `-c 1944` is refused for
   `Chapter 3: June 1944`, and `-c liv` for `Chapter 3: Liv`, as both are taken for numbers. `-c home` is
   refused for `# 3. Home`, whose heading is just "3.". And `-c 7` doesn't find `07`.
7. **A scene break with no blank lines joins the next sentence.** Adding a line of `* * *` between
   `Ann woke.` and `Bob ran.` makes the second one cut and new. A paragraph separator (U+2029), or a line
   with only a zero-width space, looks like a paragraph's end but isn't one, so a title above it joins
   the text below.

### Tried, with nothing wrong
- Every chapter number from 1 to 999 in digits and in words, and Roman ones to 399, in 320 styles of
  heading. Each found just its own chapter, when asked for as it was typed.
- 9,900 random mixtures of markers, stops, quotes, spaces and a dozen scripts, through all three
  commands. None panicked, each matched itself whole, and moving the cuts between pieces changed nothing.
- Drafts of up to 54 MB that can't be cut into pieces, with 300,000 sentences and moved passages, against
  a known count. Also a reversed draft, one that holds the old ten times, 2,000,000 sentences against
  one, a 1 MB heading, and 200,000 accents on one letter. None took over 4 s, and `stet release` and
  `stet build` gave programs that printed the same.
- Terminal escapes in a heading, a folder or `-` for a draft, and a closed standard output.
