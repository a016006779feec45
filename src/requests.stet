// What the options of `compare` and `changes` can ask about, and why a question is refused.
import ./alignment { Stretch }
import ./contents { Contents }
import ./display { sentence_count }
import ./draft { Draft }
import ./plain

// Sentences as a user numbers them: from 1, and including the last.
pub data SentenceRange { first: Int, last: Int } where 1 <= first <= last

SentenceRange is Shown {
  fn text(self) -> Text { "{@first}-{@last}" }
}

pub SentenceRange is FromText {
  misfit = "must be FIRST-LAST, such as 10-25, counting sentences from 1"

  fn read(text: Str) -> SentenceRange? {
    (from, to) = text.cut('-')
    first = try from.to_int()
    last = try (to else from).to_int()
    if 1 <= first <= last { SentenceRange { first, last } } else { none }
  }
}

pub fn SentenceRange.within(self, draft_size: Size) -> Stretch {
  claim fails == (@last > draft_size)
  claim if succeeds { result.start + 1 == @first and result.end == @last }

  if @last > draft_size { fail Refusal.past_the_end(self, draft_size) }
  Stretch { start: @first - 1, end: @last }
}

// The length of a stretch, in sentences.
pub type Length = Int where it >= 1, "must be at least 1"

pub type Refusal =
  | too_many_sentences
  | no_chapter(Text)
  | past_the_end(SentenceRange, draft_size: Size)
  | too_long(Length, draft_size: Size)

Refusal is Shown {
  fn text(self) -> Text {
    match self {
      :too_many_sentences => "the new draft has more than {sentence_count(plain.max_sentences)}"
      :no_chapter(query) => "no chapter of the new draft has \"{query}\" in its heading"
      :past_the_end(passage, draft_size) =>
        "there's no passage {passage}: the new draft has {sentence_count(draft_size)}"
      :too_long(length, draft_size) =>
        "there's no stretch of {sentence_count(length)}: the new draft has {draft_size}"
    }
  }
}

// Returns the places of the chapters that each query finds, and refuses one that finds none.
pub fn find_chapters(draft: Draft, queries: [Text]) -> List<Size> {
  claim succeeds or fails Refusal.no_chapter(_)

  if queries.is_empty() { return [] }
  contents = Contents.of(draft.chapters)
  queries.flat_map(query => {
    found = contents.find(query)
    if found.is_empty() { fail Refusal.no_chapter(query) }
    found
  })
}
