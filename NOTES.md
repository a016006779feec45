# Notes

## Open questions
- **Is a blank line part of line wrapping?** Taken as no: it ends a paragraph, and so a sentence.
  A draft with a blank line after every line is therefore split at every line.
- **Is a stretch compared with all of the old draft?** Taken as yes. A chapter that was only moved
  survives whole, so the chapters' counts can add up to more than the whole draft's.
- **What is a stretch's length measured in?** Taken as sentences of the new draft.

## Rules that must always hold
1. A count is what I'd get by comparing the old draft with that stretch directly: the longest run of
   shared sentences in order, with gaps allowed.
2. Making a stretch one sentence longer, at either end, raises its count by zero or one.
3. Wrapping either draft's lines differently never changes a count.
4. No stretch of the length that I asked for kept fewer sentences than the one that's called the most
   heavily rewritten.
5. No text goes missing: every word of a draft is in exactly one sentence or chapter marker.
6. If I ask about something that isn't in the draft, I'm told so, and never get a count for
   something else.
