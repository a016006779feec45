// The questions that can be asked about two drafts, and the table that answers them.
import unicode
import ./alignment { Alignment, Stretch }
import ./chapters { Chapter }
import ./comparing { Comparison }
import ./contents { Contents }
import ./display { chapter_note, draft_sizes, sentence_count, short_heading, short_sentence }
import ./draft { Draft }
import ./plain
import ./source { Source, Window }

// Sentences as a user numbers them: from 1, and including the last.
pub data Passage { first: Int, last: Int } where 1 <= first <= last

Passage is Shown {
  fn text(self) -> Text { "{@first}-{@last}" }
}

pub Passage is FromText {
  misfit = "must be FIRST-LAST, such as 10-25, counting sentences from 1"

  fn read(text: Str) -> Passage? {
    (from, to) = text.cut('-')
    first = try from.to_int()
    last = try (to else from).to_int()
    if 1 <= first <= last { Passage { first, last } } else { none }
  }
}

// The length of a stretch, in sentences.
pub type Length = Int where it >= 1, "must be at least 1"

// If nothing is asked, the answer has every chapter.
pub data Questions {
  chapters: List<Text> = [],
  passages: List<Passage> = [],
  lengths: List<Length> = [],
}

pub type Refusal =
  | too_many_sentences
  | no_chapter(Text)
  | past_the_end(Passage, draft_size: Size)
  | too_long(Length, draft_size: Size)

Refusal is Shown {
  fn text(self) -> Text {
    match self {
      :too_many_sentences => "the new draft has more than {sentence_count(plain.max_sentences)}"
      :no_chapter(query) => "no chapter of the new draft has \"{query}\" in its heading"
      :past_the_end(passage, draft_size) =>
        "there's no passage {passage}: the new draft has {sentence_count(draft_size)}"
      :too_long(length, draft_size) =>
        "there's no stretch of {sentence_count(length)}: the new draft has {draft_size}"
    }
  }
}

data Row { label: Text, stretch: Stretch }

pub fn answer(before: Source, after: Draft, questions: Questions) -> Text {
  // There's no answer about a passage or a length that the draft hasn't got.
  claim if succeeds {
    every passage in questions.passages { passage.last <= after.size }
  }

  claim if succeeds {
    every length in questions.lengths { length <= after.size }
  }

  claim if fails Refusal.past_the_end(passage, _) { passage.last > after.size }
  claim if fails Refusal.too_long(length, _) { length > after.size }

  if after.size > plain.max_sentences { fail Refusal.too_many_sentences }
  var rows: List<Row> = [
    Row { label: "Whole draft", stretch: Stretch { start: 0, end: after.size } },
  ]
  for chapter in chosen_chapters(after, questions) {
    rows.push(Row { label: short_heading(chapter.heading), stretch: chapter.stretch })
  }

  for passage in questions.passages {
    rows.push(Row { label: "Passage", stretch: passage.within(after.size) })
  }

  for length in questions.lengths {
    if length > after.size { fail Refusal.too_long(length, after.size) }
  }

  Comparison { old_size, alignment } = comparing.compare(before, after)
  var excerpts = ""
  for length in questions.lengths {
    stretch = alignment.most_rewritten(length)
    rows.push(Row { label: "Most rewritten", stretch })
    excerpts.add("\nThe most rewritten stretch of {sentence_count(length)}\n")
    excerpts.add("  from {excerpt(after, stretch.start)}\n  to {excerpt(after, stretch.end - 1)}\n")
  }

  "{draft_sizes(old_size, after.size)}\n\n{table_of(rows, alignment)}{excerpts}"
}

fn chosen_chapters(draft: Draft, questions: Questions) -> List<Chapter> {
  if questions == Questions {} { return draft.chapters }
  find_chapters(draft, questions.chapters).map(at => draft.chapters[at])
}

// Returns the places of the chapters that each query finds, and refuses one that finds none.
pub fn find_chapters(draft: Draft, queries: [Text]) -> List<Size> {
  claim succeeds or fails Refusal.no_chapter(_)

  if queries.is_empty() { return [] }
  contents = Contents.of(draft.chapters)
  queries.flat_map(query => {
    found = contents.find(query)
    if found.is_empty() { fail Refusal.no_chapter(query) }
    found
  })
}

fn Passage.within(self, draft_size: Size) -> Stretch {
  claim fails == (@last > draft_size)
  claim if succeeds { result.start + 1 == @first and result.end == @last }

  if @last > draft_size { fail Refusal.past_the_end(self, draft_size) }
  Stretch { start: @first - 1, end: @last }
}

fn table_of(rows: [Row], alignment: Alignment) -> Text {
  var cells: List<List<Text>> = [["Stretch", "Sentences", "Length", "Survived", "Share"]]
  for row in rows { cells.push(row.cells(alignment)) }
  unicode.format_table(cells, [:left, :right, :right, :right, :right])
}

fn Row.cells(self, alignment: Alignment) -> List<Text> {
  require @stretch.end <= alignment.size()
  claim result.size == 5
    and result[3].bytes == signed_decimal(alignment.in_order(@stretch.start, @stretch.end))

  (length, survivors) = (@stretch.size(), alignment.survivors(@stretch))
  numbers = if length == 0 { "-" } else { "{@stretch.start + 1}-{@stretch.end}" }

  // It's rounded down, so that 100% means every sentence.
  share = if length == 0 { "-" } else { "{100 * survivors / length}%" }
  [@label, numbers, "{length}", "{survivors}", share]
}

// Gives a sentence's number, chapter and first words, so that a reader can find it.
fn excerpt(draft: Draft, at: Size) -> Text {
  var window = Window()
  "{at + 1}{chapter_note(draft, at)}: {short_sentence(draft.sentence(at, edit window))}"
}
