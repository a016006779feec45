# Notes

## Open questions
- **Should `-c "twenty one"` find "Chapter Twenty One, In Which"?** Taken as no, so no number finds it,
  though `"twenty one in which"` does. It can't be told from "Chapter Twenty" with "One, two, three." on
  the next line, and rule 8 comes first.

## Rules that must always hold
1. A count is what I'd get by comparing the old draft with that stretch directly: the longest run of
   shared sentences in order, with gaps allowed.
2. Making a stretch one sentence longer, at either end, raises its count by zero or one.
3. Wrapping either draft's lines differently never changes a count.
4. No stretch of the length that I asked for kept fewer sentences than the one that's called the most
   heavily rewritten.
5. No text goes missing: every word of a draft is in exactly one sentence or chapter marker.
6. If I ask about something that isn't in the draft, I'm told so, and never get a count for
   something else.
7. Retyping either draft's quotes, dots, dashes or accents never changes a count, within the limits
   that README.md gives.
8. If I ask for a chapter by number, I never get one with another number.
9. `changes` counts every old sentence exactly once, as stayed, moved or cut, and every new one as
   stayed, moved or new. Those that stayed or moved pair off one to one with sentences that they match.
10. The number that stayed is always `compare`'s count for the whole draft.
11. Wrapping or retyping either draft changes no number in `changes`, within the limits that README.md
    gives.
12. Renumbering chapters changes no count, even if they're headed by just a number.
13. In a draft that has a "Chapter" or `#` marker anywhere, a lone number is a sentence, and changes
    neither its chapters nor the words that find them.
14. A sentence that differs only in the quote marks that README.md lists, or in its kind of hyphen, still
    matches.

## Other rules
- Matching ignores every space, so "a part" matches "apart". Two ways of typing an accent are the same
  if Unicode's NFC makes them so, which also covers Korean syllables and signs such as the ohm.
- A chapter that was only moved survives whole, so the chapters' counts can add up to more than the
  whole draft's.
- A stretch's length is measured in sentences of the new draft.
- Nothing is saved between runs. One run of `compare` answers any number of questions, all about
  stretches of the new draft.
- A zero-width space or a byte-order mark is ignored in matching, and before a chapter's marker.
- A sentence ends with its paragraph, or at `.`, `!`, `?`, `…` or another script's form of them
  (Unicode's Sentence_Terminal), with any closing quotes and brackets.
- A quote closes if it touches the stop, or is a closing one with space on both sides, as in French.
  Where a space parts two sentences, one that touches the next word opens.
- A straight or curly quote between a space and a dash opens, unless it's the outer one of a single
  and a double, as in `‘Go.’ ” —Ann`.
- Where a line may end beside any letter, as in Chinese, Japanese, Korean and Thai, a curly quote goes
  by the way that it faces, even with a space there. `。“` and a space can't be told from a line that
  was wrapped after an opening quote, and rule 3 comes before rule 7.
- A sentence doesn't end if a lowercase word, a comma, a colon or a semicolon comes next, nor at the
  period of a decimal, an initial, "e.g.", "i.e.", "vs." or a common title such as "Mr.". A full-width
  period can be a decimal point, but isn't taken for an abbreviation's.
- One hyphen between two letters doesn't part words, even with white space after it. So "re-vs."
  isn't "vs.", and a sentence ends at "ex-Mrs." or "Jean-P.". Two hyphens are a dash.
- A letter of a script with no capitals, such as Chinese, is never part of an abbreviation or a
  marker, since a line may end beside it. So "是J." ends with an initial.
- A paragraph with no letter or digit, such as `* * *` or a lone `#`, isn't a sentence.
- A chapter begins at a paragraph that starts with one or more `#` and a space or a dash, unless
  that's a subheading. It also begins at a sentence that starts with "Prologue", "Epilogue" or "Chapter"
  and a number (7, 7.5, VII, Seven or One Hundred and Seven), unless a comma or a lowercase word follows,
  as in "Chapter 3 was dull". A dash ends the number, so "Chapter Twenty - One Last Chance" is chapter 20.
- "Prologue" or "Epilogue" straight after "Chapter" and its number, in the same paragraph, is part of
  that marker. So "Chapter 2: Epilogue" is one heading, which `2`, `chapter` and `epilogue` each find,
  and "Epilogue" isn't a sentence. In a paragraph of its own, it begins another chapter.
- In telling subheadings, only a heading's first words count, whatever follows. So "# Chapter 4, In Which"
  and "# Prologue to a war" can have subheadings, and can't be one.
- A paragraph that holds nothing but a number is a marker too, unless its draft has one that begins with
  "Chapter" or `#`. That one counts even if its chapter is empty, or it's "# Prologue" or "**Chapter 2**".
  Each draft is judged by itself.
- Such a lone number is one to three digits, a proper Roman number in capitals with no D or M, or a
  number in words, in any case. It may be indented or wrapped. With any mark, as in "7.", "- 7 -" or
  "**7**", it's a sentence. The numbers needn't be in order, and mix with "Prologue" and "Epilogue".
- Nothing else is a marker. The number in "# 3. Home" or "# Chapter 3: home" is part of a sentence.
  "Chapter 3 I liked." begins a chapter.
- A non-breaking hyphen (U+2011) acts as `-` does, in the drafts and in `--chapter`.
- A hyphen doesn't part a marker's words either, but a capital beside a lowercase letter does. So
  "Chapter IV-The Storm" begins a chapter, and "CHAPTER IV-THE STORM" doesn't.
- A marker isn't a sentence, but a title after it is one.
- Text before the first chapter is called "Opening". A chapter with no sentences isn't listed.
- `--chapter` gives every chapter whose heading has those whole words together, in any case. Accents
  and vowel signs count, however they're typed. The heading is the marker, and the next sentence if
  that's in the same paragraph. A title's word that's hyphenated at the end of a line is found whole,
  and by either half.
- A number for `--chapter` is one that a marker could have, perhaps with a fraction in figures, in any
  case and with any punctuation around it. A Roman one has to be proper, and has no D or M, so "civil",
  "IIII" and "mix" are just words, as are "1/2" and "twenty-first". `7` doesn't find "Seven", `7½`
  doesn't find "Chapter 7 1/2", and `3` doesn't find "# Part 3" or "# 3,000 Miles".
- Any number goes on with a fraction, such as "½", "1/2", "and a half" or "Three-Quarters", and `1`
  doesn't find "Chapter 1/2". A date such as 12/25/1990 isn't a fraction. Only a number in words goes on
  with other words, as in "One Thousand", "One Half" or "Seven Point Five". So `7` finds "Chapter 7
  Hundred Acres", and `seven` finds "Chapter Seven First Light".
- A lone number's heading is that number, and `--chapter` finds it as if "Chapter" came before it. That
  isn't so for "# 7", which `chapter` and `"chapter 7"` don't find.
- `--passage` includes both ends, and a single number is one sentence.
- If stretches tie for most rewritten, the earliest is given. It may run across chapters.
- A share is of the stretch's own length, and is rounded down, so 100% means every sentence.
- If any question is refused, nothing is printed but the reason.
- The new draft may have up to 4,294,967,295 sentences, as a strand's number has 32 bits.
- Of several longest runs, the one that stayed has the sentences that come earliest in the new draft,
  and then earliest in the old.
- A sentence is unique if each draft has it exactly once, and one that didn't stay has moved. In the
  new draft's order, each of those takes along its neighbors on both sides, even across chapters, for
  as long as they match in its two places and neither has already stayed or moved.
- "Now in" is the new chapter that holds most of an old one's unique sentences, and the earliest on a
  tie. It's `-` if none holds any, as when the new draft has no chapters.
- A passage of `changes` is a run of cut, new or moved sentences, as long as possible while consecutive
  and within one chapter. A moved one must be so in both drafts, and is shown as the new one types it.
- Before, between and after the sentences that stayed, cuts are listed first, in the old draft's order,
  and then the rest, in the new draft's.
- If the old draft has no chapters, `changes --chapter` lists no cuts, though its second line counts them.
- The options of `changes` change only its list, which has no passage twice. `--least` must be at least
  1, and may exceed the draft's size. `--full` still shortens headings.
