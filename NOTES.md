# Notes

## Open questions
- **Is a blank line part of line wrapping?** Taken as no: it ends a paragraph, and so a sentence.
  A draft with a blank line after every line is therefore split at every line, and little of it
  survives. `fold -s` also makes a blank line from a long run of spaces, as in a table. The
  alternative is to end sentences only at stops, which would join a title to the sentence after it.
- **Is cutting a word at any letter, with no hyphen, line wrapping?** Taken as no. Sentences still
  match across such a cut, but one that lands in an abbreviation, a number or a chapter marker, or
  between a full stop and a straight quote, can move the end of a sentence. Plain `fold` cuts that
  way, and changed about 1 sentence in 400 of a real book. The alternative is to ignore spaces when
  finding a sentence's end, which couldn't tell "3.5" from "3. 5".
- **Is a hyphen between two letters part of the word?** Taken as yes, even with white space after it,
  since nothing says whether wrapping added it, and rule 3 comes first. The cost is that a sentence
  ends at "ex-Mrs." or "Jean-P.", and that "CHAPTER IV-THE STORM" begins no chapter.
- **May a heading share a paragraph with the text around it?** Taken as yes, but a line break can't
  show where it starts or ends. So it's missed after a line with no stop, `##` needs a blank line
  before it, and "Chapter Twenty" takes "Two" from "Two Sisters" on the next line. The alternative is
  to go by lines, which breaks rule 3.
- **What else is a chapter's marker?** Taken as only the forms below. "IV" alone isn't one, the
  number in "# 3. Home" or "# Chapter 3: home" is part of a sentence, and "Chapter 3 I liked." begins a
  chapter. The alternative is an option that says how a draft marks its chapters.
- **Should `--chapter` take a number exactly?** Taken as no: it's words like any others, so `twenty`
  also gives "Chapter Twenty-One", even if there's no chapter 20. Each row shows its heading. The
  alternative is to match a number only against a marker's whole number.
- **Do two ways of typing the same thing match?** Taken as no, for straight and curly quotes and for
  an accent as one character or two. A draft that was converted then looks rewritten. The alternative
  is to make them alike in a sentence's key.
- **Should the permutation be saved between runs?** Taken as no, since a novel is combed in
  milliseconds. One run answers any number of questions from it. It keeps only what stretches of the
  new draft need, so all the strands that enter from the old draft's side share the number 0.
- **Is a stretch compared with all of the old draft?** Taken as yes. A chapter that was only moved
  survives whole, so the chapters' counts can add up to more than the whole draft's.
- **What is a stretch's length measured in?** Taken as sentences of the new draft.

## Rules that must always hold
1. A count is what I'd get by comparing the old draft with that stretch directly: the longest run of
   shared sentences in order, with gaps allowed.
2. Making a stretch one sentence longer, at either end, raises its count by zero or one.
3. Wrapping either draft's lines differently never changes a count.
4. No stretch of the length that I asked for kept fewer sentences than the one that's called the most
   heavily rewritten.
5. No text goes missing: every word of a draft is in exactly one sentence or chapter marker.
6. If I ask about something that isn't in the draft, I'm told so, and never get a count for
   something else.

## Other rules
- Two sentences match if they're the same apart from white space and hyphens, which wrapping can add
  or remove. So "a part" matches "apart". Case, accents, punctuation and the style of quotes all count.
- A zero-width space or a byte-order mark is ignored in matching, and before a chapter's marker.
- A sentence ends with its paragraph, or at `.`, `!`, `?`, `…` or another script's form of them
  (Unicode's Sentence_Terminal), with any closing quotes and brackets.
- A quote closes if it touches the stop, or is a closing one with space on both sides, as in French.
  Beside a script with no capitals, such as Chinese, a curly quote goes by the way that it faces.
- A sentence doesn't end if a lowercase word, a comma, a colon or a semicolon comes next, nor at the
  period of a decimal, an initial, "e.g.", "i.e.", "vs." or a common title such as "Mr.". A full-width
  period can be a decimal point, but isn't taken for an abbreviation's.
- One hyphen between two letters doesn't part words, so "re-vs." isn't "vs.". Two hyphens do.
- A letter of a script with no capitals, such as Chinese, is never part of an abbreviation or a
  marker, since a line may end beside it. So "是J." ends with an initial.
- A paragraph with no letter or digit, such as `* * *` or a lone `#`, isn't a sentence.
- A chapter begins at a paragraph that starts with one or more `#` and a space or a dash. It also
  begins at a sentence that starts with "Prologue", "Epilogue" or "Chapter" and a number (7, 7.5, VII,
  Seven or One Hundred and Seven), unless a comma or a lowercase word follows, as in "Chapter 3 was
  dull". A dash ends the number, so "Chapter Twenty - One Last Chance" is chapter 20.
- A hyphen doesn't part a marker's words either, but a capital beside a lowercase letter does. So
  "Chapter IV-The Storm" begins a chapter, and "CHAPTER TEN-ANTS" doesn't.
- That marker isn't a sentence, so renumbering chapters changes no count. A title after it is one.
- Text before the first chapter is called "Opening". A chapter with no sentences isn't listed.
- `--chapter` gives every chapter whose heading has those whole words together, in any case. Accents
  and vowel signs count, however they're typed. The heading is the marker, and the next sentence if
  that's in the same paragraph. A title's word that's hyphenated at the end of a line is found whole,
  and by either half.
- `--passage` includes both ends, and a single number is one sentence.
- If stretches tie for most rewritten, the earliest is given. It may run across chapters.
- A share is of the stretch's own length, and is rounded down, so 100% means every sentence.
- If any question is refused, nothing is printed but the reason.
- The new draft may have up to 4,294,967,295 sentences, as a strand's number has 32 bits.
