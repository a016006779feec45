// The answer of `compare`, which is a table with a row for each stretch that was asked about.
import unicode
import ./alignment { Alignment, Stretch }
import ./chapters { Chapter }
import ./comparing { Comparison }
import ./display { chapter_note, draft_sizes, sentence_count, short_heading, short_sentence }
import ./draft { Draft }
import ./plain
import ./requests { Length, Refusal, SentenceRange, find_chapters }
import ./source { Source, Window }

// If nothing is asked, the answer has every chapter.
pub data Questions {
  chapters: List<Text> = [],
  passages: List<SentenceRange> = [],
  lengths: List<Length> = [],
}

data Row { label: Text, stretch: Stretch }

pub fn answer(before: Source, after: Draft, questions: Questions) -> Text {
  // There's no answer about a passage or a length that the draft hasn't got.
  claim if succeeds {
    every passage in questions.passages { passage.last <= after.size }
  }

  claim if succeeds {
    every length in questions.lengths { length <= after.size }
  }

  claim if fails Refusal.past_the_end(passage, _) { passage.last > after.size }
  claim if fails Refusal.too_long(length, _) { length > after.size }

  if after.size > plain.max_sentences { fail Refusal.too_many_sentences }
  var rows: List<Row> = [
    Row { label: "Whole draft", stretch: Stretch { start: 0, end: after.size } },
  ]
  for chapter in chosen_chapters(after, questions) {
    rows.push(Row { label: short_heading(chapter.heading), stretch: chapter.stretch })
  }

  for passage in questions.passages {
    rows.push(Row { label: "Passage", stretch: passage.within(after.size) })
  }

  for length in questions.lengths {
    if length > after.size { fail Refusal.too_long(length, after.size) }
  }

  Comparison { old_size, alignment } = comparing.compare(before, after)
  var excerpts = ""
  for length in questions.lengths {
    stretch = alignment.most_rewritten(length)
    rows.push(Row { label: "Most rewritten", stretch })
    excerpts.add("\nThe most rewritten stretch of {sentence_count(length)}\n")
    excerpts.add("  from {excerpt(after, stretch.start)}\n  to {excerpt(after, stretch.end - 1)}\n")
  }

  "{draft_sizes(old_size, after.size)}\n\n{table_of(rows, alignment)}{excerpts}"
}

fn chosen_chapters(draft: Draft, questions: Questions) -> List<Chapter> {
  if questions == Questions {} { return draft.chapters }
  find_chapters(draft, questions.chapters).map(at => draft.chapters[at])
}

fn table_of(rows: [Row], alignment: Alignment) -> Text {
  var cells: List<List<Text>> = [["Stretch", "Sentences", "Length", "Survived", "Share"]]
  for row in rows { cells.push(row.cells(alignment)) }
  unicode.format_table(cells, [:left, :right, :right, :right, :right])
}

fn Row.cells(self, alignment: Alignment) -> List<Text> {
  require @stretch.end <= alignment.size()
  claim result.size == 5
    and result[3].bytes == signed_decimal(alignment.in_order(@stretch.start, @stretch.end))

  (length, survivors) = (@stretch.size(), alignment.survivors(@stretch))
  numbers = if length == 0 { "-" } else { "{@stretch.start + 1}-{@stretch.end}" }

  // It's rounded down, so that 100% means every sentence.
  share = if length == 0 { "-" } else { "{100 * survivors / length}%" }
  [@label, numbers, "{length}", "{survivors}", share]
}

// Gives a sentence's number, chapter and first words, so that a reader can find it.
fn excerpt(draft: Draft, at: Size) -> Text {
  var window = Window()
  "{at + 1}{chapter_note(draft, at)}: {short_sentence(draft.sentence(at, edit window))}"
}
