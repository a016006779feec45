// A manuscript, read as sentences and chapters.
import unicode
import ./alignment { Stretch }
import ./headings
import ./sentences

const hashes_and_spaces = ascii_set("# ")

pub data Chapter { heading: Text, stretch: Stretch }

// A chapter's marker isn't a sentence, so renumbering chapters changes no count. Its title is one.
// A chapter with no sentences, as in a table of contents, is left out.
pub type Draft { pub readonly sentences: List<Str> = [], pub readonly chapters: List<Chapter> = [] }

data Heading { text: Text, start: Size }

pub fn Draft.new(text: Str) -> Draft {
  var found = List<Str>(), starts = List<Heading>()
  for paragraph in sentences.paragraphs(text.trim_prefix("\u{feff}")) {
    var rest = paragraph

    // A paragraph with no word in it, such as "* * *", isn't a sentence.
    while has_word(rest) {
      if headings.after_marker(rest, rest.size == paragraph.size) is some(following) {
        starts.push(Heading { text: heading_text(rest, following), start: found.size })
        rest = following
      } else {
        (sentence, following) = sentences.split_first(rest)
        found.push(sentence)
        rest = following
      }
    }
  }

  chapters = chapters_of(starts, found.size)
  Draft { sentences: found, chapters }
}

fn has_word(text: Str) -> Bool { not sentences.split_at_word(text).1.is_empty() }

// Returns a marker, and the title if one follows it in the same paragraph.
fn heading_text(from_marker: Str, following: Str) -> Text {
  is_title = headings.after_marker(following, false) is none
  rest = if is_title { sentences.split_first(following).1 } else { following }
  sentences.unwrapped(from_marker[..from_marker.size - rest.size]).trim_chars(hashes_and_spaces)
}

fn chapters_of(starts: [Heading], size: Size) -> List<Chapter> {
  first = starts.first() else return []
  var chapters: List<Chapter> = [
    Chapter { heading: "Opening", stretch: Stretch { start: 0, end: first.start } },
  ]
  for at, heading in starts {
    end = starts.get(at + 1)?.start else size
    chapters.push(Chapter { heading: heading.text, stretch: Stretch { start: heading.start, end } })
  }

  chapters.retain(chapter => chapter.stretch.size() > 0)
  chapters
}

// Whether the heading has these whole words together, whatever their case and punctuation.
pub fn Chapter.is_named(self, name: Str) -> Bool {
  has_word(name) and padded_words(@heading).contains(padded_words(name))
}

fn padded_words(text: Str) -> Text {
  lowered = unicode.lower(text)
  words = unicode.split_where(lowered, c => not sentences.is_in_word(c))
  " {words.filter(word => not word.is_empty()).join(" ")} "
}

pub fn Draft.size(self) -> Size { @sentences.size }

pub fn Draft.keys(self) -> List<Text> { @sentences.map(sentences.key) }
