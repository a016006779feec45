// Reads a text as a draft, for the tests of what that finds.
import ./draft { Draft }
import ./keys
import ./pieces
import ./sentences
import ./source { Source, Window }

pub fn draft_of(text: Str) -> Draft { Draft.read(Source.of(text)) }

pub fn written_sentences(draft: Draft) -> List<Text> {
  var window = Window()
  List.filled_by(draft.size, at => draft.sentence(at, edit window))
}

pub fn plain_keys(draft: Draft) -> List<Text> {
  written_sentences(draft).map(text => keys.key(text))
}

pub fn shown(text: Str) -> List<Text> {
  written_sentences(draft_of(text)).map(it => sentences.on_one_line(it))
}

pub fn outline(text: Str) -> List<Text> {
  draft_of(text).chapters
    .map(chapter => "{chapter.heading} {chapter.stretch.start}..{chapter.stretch.end}")
}

// Expects the other text, read in pieces of this size, to have the same sentences and chapters.
pub fn expect_same_reading(text: Str, other: Str, piece_size: Size = pieces.usual_size) {
  (original, draft) = (draft_of(text), Draft.read(Source.of(other), piece_size))
  expect plain_keys(draft) == plain_keys(original)
  expect draft.chapters.map(it => it.stretch) == original.chapters.map(it => it.stretch)
}
