// A manuscript, read as sentences.
import ./sentences

pub type Draft { pub readonly sentences: List<Str> = [] }

pub fn Draft.new(text: Str) -> Draft {
  var found = List<Str>()
  for paragraph in sentences.paragraphs(text.trim_prefix("\u{feff}")) {
    var rest = paragraph

    // A paragraph with no word in it, such as "* * *", isn't a sentence.
    while not sentences.split_at_word(rest).1.is_empty() {
      (sentence, following) = sentences.split_first(rest)
      found.push(sentence)
      rest = following
    }
  }

  Draft { sentences: found }
}

pub fn Draft.size(self) -> Size { @sentences.size }

pub fn Draft.keys(self) -> List<Text> { @sentences.map(sentences.key) }
