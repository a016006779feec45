// A manuscript, read as sentences and chapters.
import unicode
import ./alignment { Stretch }
import ./scan { Scan }
import ./sentences
import ./splitting { Heading, Split }

pub data Chapter { heading: Text, stretch: Stretch }

// A chapter's marker isn't a sentence, so renumbering chapters changes no count. Its title is one.
// A chapter with no sentences, as in a table of contents, is left out.
pub type Draft { pub readonly sentences: List<Str> = [], pub readonly chapters: List<Chapter> = [] }

pub fn Draft.new(whole_text: Str) -> Draft {
  text = whole_text.trim_prefix("\u{feff}")
  split = Split(text, Scan(text))
  Draft {
    sentences: split.sentences.map(span => text[span.start..span.end]),
    chapters: chapters_of(split.headings, split.sentences.size),
  }
}

fn has_word(text: Str) -> Bool { not sentences.split_at_word(text).1.is_empty() }

fn chapters_of(starts: [Heading], size: Size) -> List<Chapter> {
  first = starts.first() else return []
  var chapters: List<Chapter> = [
    Chapter { heading: "Opening", stretch: Stretch { start: 0, end: first.start } },
  ]
  for at, heading in starts {
    end = starts.get(at + 1)?.start else size
    chapters.push(Chapter { heading: heading.text, stretch: Stretch { start: heading.start, end } })
  }

  chapters.retain(chapter => chapter.stretch.size() > 0)
  chapters
}

// Whether the heading has these whole words together, whatever their case and punctuation.
pub fn Chapter.is_named(self, name: Str) -> Bool {
  has_word(name) and padded_words(@heading).contains(padded_words(name))
}

fn padded_words(text: Str) -> Text {
  lowered = unicode.lower(text)
  words = unicode.split_where(lowered, c => not sentences.is_in_word(c))
  " {words.filter(word => not word.is_empty()).join(" ")} "
}

pub fn Draft.size(self) -> Size { @sentences.size }

pub fn Draft.keys(self) -> List<Text> { @sentences.map(sentences.key) }
