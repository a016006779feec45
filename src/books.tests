// A draft whose sentences and chapters are known, for the tests of whole answers.
import random

// It has the number of each sentence's chapter. They're all 0 if it has none.
pub data Book { lines: List<Text>, chapters: List<Int> }

// Parts this many sentences among chapters 1 to 4, any of which may get none.
pub fn any_chapters(size: Size, edit rng: random.Rng) -> List<Int> {
  List<Int>.filled_by(size, _ => 1 + rng.below(4)).sorted()
}

pub fn Book.text(self) -> Text {
  var text = ""
  for at, chapter in @chapters {
    if chapter != (@chapters.get(at - 1) else 0) { text.add("\n\nChapter {chapter}\n\n") }
    text.add("{@lines[at]} ")
  }

  text
}
