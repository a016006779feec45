// The questions that can be asked about two drafts, and the table that answers them.
import unicode
import ./alignment { Alignment, Stretch }
import ./draft { Chapter, Draft }
import ./plain

const heading_columns = 36

// Sentences as a user numbers them: from 1, and including the last.
pub data Passage { first: Int, last: Int } where 1 <= first <= last

Passage is Shown {
  fn text(self) -> Text { "{@first}-{@last}" }
}

pub Passage is FromText {
  misfit = "must be FIRST-LAST, such as 10-25, counting sentences from 1"

  fn read(text: Str) -> Passage? {
    (from, to) = text.cut('-')
    first = try from.to_int()
    last = try (to else from).to_int()
    if 1 <= first <= last { Passage { first, last } } else { none }
  }
}

// If nothing is asked, the answer has every chapter.
pub data Questions { chapters: List<Text> = [], passages: List<Passage> = [] }

pub type Refusal = too_many_sentences | no_chapter(Text) | past_the_end(Passage, sentences: Size)

Refusal is Shown {
  fn text(self) -> Text {
    match self {
      :too_many_sentences => "the new draft has more than {counted(plain.max_sentences)}"
      :no_chapter(name) => "no chapter of the new draft has \"{name}\" in its heading"
      :past_the_end(passage, sentences) =>
        "there's no passage {passage}: the new draft has {counted(sentences)}"
    }
  }
}

data Row { label: Text, stretch: Stretch }

pub fn answer(before: Draft, after: Draft, questions: Questions) -> Text {
  if after.size() > plain.max_sentences { fail Refusal.too_many_sentences }
  var rows: List<Row> = [
    Row { label: "Whole draft", stretch: Stretch { start: 0, end: after.size() } },
  ]
  for chapter in chosen_chapters(after, questions) {
    rows.push(Row { label: shortened(chapter.heading), stretch: chapter.stretch })
  }

  for passage in questions.passages {
    rows.push(Row { label: "Passage", stretch: passage.within(after.size()) })
  }

  (old_keys, new_keys) = (before.keys(), after.keys())
  alignment = Alignment(old_keys.map(key => key[..]), new_keys.map(key => key[..]))
  sizes = "The old draft has {counted(before.size())}, and the new one has {after.size()}."
  "{sizes}\n\n{table_of(rows, alignment)}"
}

fn chosen_chapters(draft: Draft, questions: Questions) -> List<Chapter> {
  if questions == Questions {} { return draft.chapters }
  questions.chapters.flat_map(name => {
    named = draft.chapters.filter(chapter => chapter.is_named(name))
    if named.is_empty() { fail Refusal.no_chapter(name) }
    named
  })
}

fn Passage.within(self, sentences: Size) -> Stretch {
  claim fails == (@last > sentences)
  claim if succeeds { result.start + 1 == @first and result.end == @last }

  if @last > sentences { fail Refusal.past_the_end(self, sentences) }
  Stretch { start: @first - 1, end: @last }
}

fn table_of(rows: [Row], alignment: Alignment) -> Text {
  var cells: List<List<Text>> = [["Stretch", "Sentences", "Length", "Survived", "Share"]]
  for row in rows {
    (length, survivors) = (row.stretch.size(), alignment.survivors(row.stretch))
    numbers = if length == 0 { "-" } else { "{row.stretch.start + 1}-{row.stretch.end}" }

    // It's rounded down, so that 100% means every sentence.
    share = if length == 0 { "-" } else { "{100 * survivors / length}%" }
    cells.push([row.label, numbers, "{length}", "{survivors}", share])
  }

  unicode.format_table(cells, [:left, :right, :right, :right, :right])
}

fn shortened(heading: Str) -> Text { unicode.truncate(heading, heading_columns) }

fn counted(sentences: Int) -> Text { sentences.with_noun("sentence", "sentences") }
