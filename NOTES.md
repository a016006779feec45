# Notes

## Rules that must always hold
1. A count is what I'd get by comparing the old draft with that stretch directly: the longest run of
   shared sentences in order, with gaps allowed.
2. Making a stretch one sentence longer, at either end, raises its count by zero or one.
3. Wrapping either draft's lines differently never changes a count, or any number in `changes`. Nor does
   retyping its quotes, dots, dashes, hyphens or accents, unless that moves a sentence's end in a way
   that README.md's limits give. A sentence that differs only in these ways always matches.
4. No stretch of the length that I asked for kept fewer sentences than the one that's called the most
   heavily rewritten.
5. No text goes missing: every word of a draft is in exactly one sentence or chapter marker.
6. If I ask about something that isn't in the draft, I'm told so, and never get a count for something
   else. So a number never finds a chapter that has another number.
7. `changes` counts every old sentence exactly once, as stayed, moved or cut, and every new one as
   stayed, moved or new. Those that stayed or moved pair off one to one with sentences that they match,
   and the number that stayed is `compare`'s count for the whole draft.
8. Changing the number in a chapter's marker changes no count, even if the marker is a lone number. The
   number in "# 1" isn't in the marker, and is a sentence.
9. No lone number begins a chapter in a draft that has a "Chapter" or `#` marker anywhere.

## Other rules

### Matching
- Two ways of typing an accent are the same if Unicode's NFC makes them so, which also covers Korean
  syllables and signs such as the ohm.
- A zero-width space or a byte-order mark is ignored in matching, and before a chapter's marker.
- U+2010 and the non-breaking hyphen (U+2011) act as `-` does, in the drafts and in `--chapter`.

### Where a sentence ends
- A sentence ends at `.`, `!`, `?`, `…` or another script's form of them (Unicode's Sentence_Terminal),
  with any closing quotes and brackets.
- It doesn't end if a lowercase word, a comma, a colon or a semicolon comes next, nor at the period of a
  decimal, an initial, "e.g.", "i.e.", "vs." or a common title such as "Mr.". A full-width period can be
  a decimal point, but isn't taken for an abbreviation's.
- A quote closes if it touches the stop, or is a closing one with space on both sides, as in French.
  Where a space parts two sentences, one that touches the next word opens.
- A straight or curly quote between a space and a dash opens, unless it's the outer one of a single
  and a double, as in `‘Go.’ ” —Ann`.
- Where a line may end beside any letter, as in Chinese, Japanese, Korean and Thai, a curly quote goes
  by the way that it faces, even with a space there. `。“` and a space can't be told from a line that
  was wrapped after an opening quote, and wrapping comes before retyping.
- One hyphen between two letters doesn't part words, even with white space after it. So "re-vs."
  isn't "vs.", and a sentence ends at "ex-Mrs." or "Jean-P.". Two hyphens are a dash.
- A letter of a script with no capitals, such as Chinese, is never part of an abbreviation or a
  marker, since a line may end beside it. So "是J." ends with an initial.
- A paragraph with no letter or digit, such as `* * *` or a lone `#`, isn't a sentence.

### Where a chapter begins
- A marker's `#`s begin a paragraph, and have a space or a dash after them.
- "Prologue", "Epilogue" or "Chapter" and a number (7, 7.5, VII, Seven or One Hundred and Seven) is a
  marker at the start of any sentence, unless a comma or a lowercase word follows. So "Chapter 3 I liked."
  begins a chapter, "Chapter 3 was dull." doesn't, and the number in "# Chapter 3: home" or "# 3. Home"
  is part of a sentence.
- A dash ends the number, so "Chapter Twenty - One Last Chance" is chapter 20. A hyphen doesn't part a
  marker's words, but a capital beside a lowercase letter does. So "Chapter IV-The Storm" begins a
  chapter, and "CHAPTER IV-THE STORM" doesn't.
- "Prologue" or "Epilogue" straight after "Chapter" and its number, in the same paragraph, is part of
  that marker. So "Chapter 2: Epilogue" is one heading, which `2`, `chapter` and `epilogue` each find,
  and "Epilogue" isn't a sentence. In a paragraph of its own, it begins another chapter.
- A lone number is one to three digits, a proper Roman number in capitals with no D or M, or a number in
  words, in any case. So "1914", "3.5" and "CIVIL" are sentences, as is a number with any mark, such as
  "7.", "- 7 -" or "**7**". It may be indented or wrapped, and may be the draft's first line. The numbers
  needn't be in order, and mix with "Prologue" and "Epilogue".
- A marker turns off its own draft's lone numbers even if its chapter is empty, or it's "# Prologue" or
  "**Chapter 2**".
- In telling subheadings, only a heading's first words count, whatever follows. So "# Chapter 4, In Which"
  and "# Prologue to a war" can have subheadings, and can't be one.
- A marker isn't a sentence, but a title after it is one. The heading is the marker, and the next
  sentence if that's in the same paragraph.
- Text before the first chapter is called "Opening". A chapter with no sentences isn't listed.

### Finding a chapter
- `--chapter` gives every chapter whose heading has those whole words together, in any case. Accents
  and vowel signs count, however they're typed. A title's word that's hyphenated at the end of a line is
  found whole, and by either half.
- A number for `--chapter` is one that a marker could have, perhaps with a fraction in figures, in any
  case and with any punctuation around it. A Roman one has to be proper, and has no D or M, so "civil",
  "IIII" and "mix" are just words, as are "1/2" and "twenty-first". `7` doesn't find "Seven", `7½`
  doesn't find "Chapter 7 1/2", and `3` doesn't find "# Part 3" or "# 3,000 Miles".
- A heading's number goes on if more of it follows after nothing but spaces or one hyphen. Any number
  goes on with a fraction, such as "½", "1/2", "and a half" or "Three-Quarters", and `1` doesn't find
  "Chapter 1/2". A date such as 12/25/1990 isn't a fraction.
- Only a number in words goes on with other words, as in "Twenty-First", "One Thousand", "One Half" or
  "Seven Point Five". So `7` finds "Chapter 7 Hundred Acres", and `seven` finds "Chapter Seven First Light".
- No number finds "Chapter Twenty One, In Which", though `"twenty one in which"` does. It can't be told
  from "Chapter Twenty" with "One, two, three." on the next line.
- `--chapter` finds a lone number as if "Chapter" came before it, so `7`, `"chapter 7"` and `chapter` all
  find "7". Only the first of those finds "# 7".

### The answers
- A stretch is always of the new draft, and its length is measured in sentences.
- `--passage` includes both ends, and a single number is one sentence.
- The most rewritten stretch may run across chapters.
- A share is of the stretch's own length, and is rounded down, so 100% means every sentence.
- If any question is refused, nothing is printed but the reason.
- Nothing is saved between runs.
- The new draft may have up to 4,294,967,295 sentences, as a strand's number has 32 bits.
- Of several longest runs, the one that stayed has the sentences that come earliest in the new draft,
  and then earliest in the old.
- In the new draft's order, each unique sentence that moved takes along its neighbors on both sides, even
  across chapters, for as long as they match in its two places and neither has already stayed or moved.
- On a tie, "Now in" is the earliest chapter. It's `-` if none holds any of the unique sentences, as when
  the new draft has no chapters.
- A passage of `changes` is a run of cut, new or moved sentences, as long as possible while consecutive
  and within one chapter. A moved one must be so in both drafts, and is shown as the new one types it.
- Before, between and after the sentences that stayed, cuts are listed first, in the old draft's order,
  and then the rest, in the new draft's. No passage is listed twice.
- If the old draft has no chapters, `changes --chapter` lists no cuts, though its second line counts them.
- `--least` must be at least 1, and may exceed the draft's size. `--full` still shortens headings.
