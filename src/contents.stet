// Finds the chapters that --chapter asks for.
import unicode
import ./chapters { Chapter }
import ./characters { is_accent, is_hyphen, is_in_word }
import ./headings { number_of, only_number_in }
import ./sentences

// The words of every heading in one text, so that a query takes one search however many there are.
pub type Contents { words: Text, ends: List<Size>, numbers: List<Text?> }

pub fn Contents.of(chapters: [Chapter]) -> Contents {
  var words = "", ends = List<Size>(), numbers = List<Text?>()
  for chapter in chapters {
    is_lone = chapter.marker is some(:lone_number)
    numbers.push(if is_lone { only_number_in(chapter.heading) } else { number_of(chapter.heading) })
    heading = if is_lone { "Chapter {chapter.heading}" } else { chapter.heading }
    words.add("{padded_words(heading)}\n")

    // A hyphen that ended a line may be inside a word, so the heading is read that way too.
    joined = without_line_end_hyphens(heading)
    if joined != heading { words.add("{padded_words(joined)}\n") }
    ends.push(words.size)
  }

  Contents { words, ends, numbers }
}

// Returns the places of the chapters whose headings have these whole words together, whatever their
// case and punctuation. If the query is just a number, a heading also has to start with all of it.
pub fn Contents.find(self, query: Str) -> List<Size> {
  if not has_word(query) { return [] }
  (wanted, number) = (padded_words(query), only_number_in(query))
  var found = List<Size>(), from: Size = 0
  while @words.bytes[from..].find_bytes(wanted) is some(at) {
    chapter = @ends.partition_point(end => end <= from + at)
    if number is none or @numbers[chapter] == number { found.push(chapter) }
    from = @ends[chapter]
  }

  found
}

fn has_word(text: Str) -> Bool { not sentences.split_at_word(text).1.is_empty() }

// Only a hyphen between two letters can be inside a word.
fn without_line_end_hyphens(heading: Str) -> Text {
  var joined = "", rest = heading
  while rest.decode_char(0) is some((c, size)) {
    joined.push_char(c)
    rest = rest[size..]
    if not (unicode.is_letter(c) or is_accent(c)) { continue }
    following = after_line_end_hyphen(rest) else continue
    if sentences.starts_with_letter(following) { rest = following }
  }

  joined
}

// A heading has a space where its line ended. A soft hyphen needs none.
fn after_line_end_hyphen(text: Str) -> Str? {
  (c, size) = try text.decode_char(0)
  if not is_hyphen(c) { return none }
  text[size..].strip_prefix(" ") else text.strip_prefix("\u{ad}")
}

fn padded_words(text: Str) -> Text {
  folded = unicode.name_key(text)
  words = unicode.split_where(folded, c => not (is_in_word(c) or is_accent(c)))
  " {words.filter(word => not word.is_empty()).join(" ")} "
}
