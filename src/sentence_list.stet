// The answer of `sentences`, which numbers a draft's sentences for choosing a passage.
import printf
import ./display
import ./draft { Draft }
import ./source { Window }

pub fn answer(draft: Draft) -> Text {
  headings = Map.of(draft.chapters, chapter => (chapter.stretch.start, chapter.heading[..]))
  width = "{draft.size}".size
  var lines = "", window = Window()
  for at in 0..draft.size {
    if headings.get(at) is some(heading) {
      lines.add("[{printf.replace_control_chars(heading)}]\n")
    }

    number = "{at + 1}".pad_start(width)
    sentence = draft.sentence(at, edit window)
    lines.add("{number}  {display.whole_sentence(sentence)}\n")
  }

  lines
}
