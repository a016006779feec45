# Reviews

## 2027-01-09, of 4e581e3
Two bugs, both from unusual characters. In the inputs below, `\n` is a line break, and `\u2011` is the
character with that code.

### Bugs
1. **A non-breaking hyphen (U+2011) isn't taken for a hyphen.** It looks like any other, and is typed to
   keep a word from being wrapped.
   - Old `A well-known man came.`, new `A well\u2011known man came.` One sentence should survive, since
     README.md says that hyphens are ignored. `compare` gives 0, and `changes` lists the sentence as both
     cut and new.
   - Old `Ann woke. Bob ran.`, new `Chapter Twenty\u2011One\n\nAnn woke. Bob ran.` `-c twenty` should be
     refused (rule 8), and `-c twenty-one` should give 2 of 2, as with `-`. Instead `-c twenty` prints
     Chapter Twenty-One's row and exits with 0, and `-c twenty-one` is refused. The row says 2 of 3, with
     "One" counted as a sentence.
   - In `Twenty\n\nAnn woke.\n\nTwenty\u2011One\n\nBob ran.`, the second number should begin a chapter.
     It's a sentence, and chapter Twenty takes both chapters' text.
2. **`-c 7` gives "Chapter 7½".** Old `Ann woke.`, new `Chapter 7½\n\nAnn woke.` There's no chapter 7, so
   it should be refused (rule 8), as it is for "Chapter 7.5". It prints that chapter's row and exits
   with 0. The row does show the true heading. "Chapter 7 1/2" is found too.

### For the owner to decide
README.md or NOTES.md allows each of these, but each can mislead, and none gives a warning.
1. **A lone number needs a blank line on both sides,** though the ticket says any line (NOTES.md's open
   question). A draft with one paragraph to a line gets no chapters, and each number joins the next
   sentence. So `1\nAnn woke.\n2\nBob ran.` keeps 0 of 2 when it's renumbered 2 and 3. In
   `1\n\nAnn woke.\n\n2\nThe Storm\n\nBob ran.`, `-c 1` counts both chapters.
2. **One line of ordinary prose can turn off every numbered chapter.** `We were broke. Chapter 11.` in
   mid-paragraph is a marker. So is `“They went bust. Chapter Eleven.”`, and a scene break of `#` with
   text on the next line. All before it is then "Opening", and `changes` lists each chapter's number as
   new. The sentence "Chapter 11." is neither counted nor listed.
3. **Renumbering Markdown chapters changes counts.** `# 1\n\nAnn woke.\n\n# 2\n\nBob ran.` keeps 2 of 4
   when it's renumbered 2 and 3. NOTES.md makes that number a sentence, but its rule 12 has no such
   exception. Headings such as `1.` do the same, and begin no chapters.
4. **A missed heading adds its text to the chapter before.** That happens with `Chapter 2: iPhone Days`,
   `Chapter 4, In Which`, `Chapter 7a` and `ONE-HUNDRED`, though `One-Hundred` is found.
5. **A scene break of `XXX` or `X-X-X`, or a letter that's signed `C`, begins a chapter** in a numbered
   draft. So does a sentence that's just `Prologue.`, in any draft.
6. **`changes -c` never lists a chapter that was cut whole,** even with `-c chapter`, since it's "Now in"
   none. The table still counts it.
7. **Text that moved and was also repeated is called cut.** Old `Ann woke. Bob ran. Cal hid. Dee sang.`
   against new `Dee sang. Dee sang. Ann woke. Bob ran. Cal hid.` lists "Dee sang." as cut, and both
   copies as new.
8. **Some differences of layout still spoil a match:** a rewrapped Markdown quotation (`> ` on each line),
   a word joiner (U+2060) before a dash, `―` for `—`, and the ligature `ﬁ`.

### Tried, with nothing wrong
- 700 drawn revisions with numbered chapters, against a separate model: every chapter's count, the most
  rewritten stretch, and the sentences that `changes` lists. Also drafts of 65,534 to 65,537 sentences.
- 4,200 drawn drafts, wrapped and retyped, with LF, CRLF and CR. Real prose through `fmt` and `fold -s`.
  60 long drafts, shifted so that their pieces are cut in other places.
- 20 odd shapes of up to 10 MB, such as all markers, all initials, no stops, and Chinese on one line.
  None took much over a second.
- Pipes, links, a file that's replaced during the run or cut inside a character, UTF-16, empty drafts,
  control characters, a full disk, 1 to 64 cores, and options at and past their limits.
