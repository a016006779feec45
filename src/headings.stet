// Recognizes the marker that begins a chapter, such as "Chapter Twenty-One:" or "## Prologue".
//
// A marker is some #s, or a *keyword* (Chapter with its number, Prologue or Epilogue), or both. It
// can also be a lone number, which numerals.stet knows.
//
// It goes by words and never by lines, since wrapping can put any word at the start of a line.
import unicode
import ./characters { is_blank, is_dash, is_hyphen, is_space_or_dash }
import ./numerals { Number }
import ./sentences
import ./words { after_letters, from_first_word, is_one_of, skip, split_word, word_list }

const unnumbered_keywords = word_list("prologue epilogue")

// If a chapter begins where this sentence does, returns what follows its marker.
pub fn after_marker(text: Str, starts_paragraph: Bool) -> Str? {
  if starts_paragraph and after_hashes(text) is some(title) {
    return after_keyword_marker(title) else title
  }

  after_keyword_marker(text)
}

// What a marker begins with. One of the first kind makes sentences of its draft's lone numbers.
pub type MarkerKind = chapter_or_hash | prologue_or_epilogue | lone_number

// Takes a marker that `after_marker` found.
pub fn kind_of(marker: Str) -> MarkerKind {
  if marker.has('#') or starts_with_chapter(from_first_word(marker)) { return :chapter_or_hash }
  :prologue_or_epilogue
}

pub fn starts_with_chapter(text: Str) -> Bool {
  var rest = text
  for letter in "chapter".chars {
    (c, _, following) = sentences.next_in_word(rest) else return false
    if c.lower_ascii() != letter { return false }
    rest = following
  }

  true
}

// Returns a marker without the hyphens inside its words, so that "Seven-teen" isn't found as
// "seven".
pub fn mended(marker: Str) -> Text {
  var whole = "", rest = marker
  while not rest.is_empty() {
    (gap, from_word) = sentences.split_at_word(rest)
    (word, following) = numerals.split_number_word(from_word)
    whole.add("{gap}{word}")
    rest = following
  }

  whole
}

// Whether a marker can have this as its last word.
pub fn may_end_marker(word: Str) -> Bool {
  numerals.read(word, :after_chapter) is not none
    or word.equals_no_case_ascii("hundred")
    or is_one_of(word, unnumbered_keywords)
}

// After #s a keyword needn't be part of the marker, as in "# Chapter 4, In Which".
pub fn starts_with_keyword(heading: Str) -> Bool {
  start = from_first_word(heading)
  is_one_of(split_word(start).0, unnumbered_keywords)
    or after_keyword_marker(start) is not none
    or (starts_with_chapter(start) and leading_number(start) is not none)
}

// Returns the key of the whole number that a heading starts with, after any "Chapter".
//
// If it goes on past its marker in words, there's no telling whether those belong to it or to the
// text, as in "Chapter Twenty One day he left". Then neither number may find it.
pub fn number_of(heading: Str) -> Text? {
  marker = heading[..heading.size - (after_keyword_marker(heading) else "").size]
  whole = try leading_number(marker)
  number = Number { key: whole.key, rest: heading[marker.size - whole.rest.size..] }.with_fraction()
  if number.goes_on() { none } else { number.key }
}

// Returns the same for a text in any case, if it has no other word.
pub fn only_number_in(text: Str) -> Text? {
  folded = unicode.name_key(text)
  number = (try leading_number(folded)).with_fraction()
  if from_first_word(number.rest).is_empty() { number.key } else { none }
}

// Reads the number at the start of a text, or after its "Chapter", as a search does.
fn leading_number(text: Str) -> Number? {
  var start = from_first_word(text)
  if split_word(start).0.lower_ascii().starts_with("chapter") {
    start = from_first_word(after_letters(start, "chapter".size))
  }

  numerals.read(start, :in_search)
}

fn after_hashes(text: Str) -> Str? {
  (hashes, rest) = unicode.split_prefix_where(skip(text, is_blank), c => c == '#')
  (following, _) = try rest.decode_char(0)

  // A line may be wrapped before a dash, which puts a space there.
  if not hashes.is_empty() and (following.is_space() or starts_with_dash(rest)) {
    rest
  } else {
    none
  }
}

// Two hyphens are a dash, even if a line ends between them.
fn starts_with_dash(text: Str) -> Bool {
  marks = unicode.split_prefix_where(text, is_space_or_dash).0
  marks.chars.any(is_dash) or marks.char_list().count(is_hyphen) >= 2
}

fn after_keyword_marker(text: Str) -> Str? {
  (keyword, after_word) = split_keyword(text)
  if not keyword.equals_no_case_ascii("chapter") { return after_prologue_or_epilogue(text) }

  (spaces, numbered) = unicode.split_prefix_where(after_word, c => c.is_space())
  if spaces.is_empty() { return none }
  var title = try after_number(numbered)

  // "Chapter 2: Epilogue" is one marker.
  while after_prologue_or_epilogue(title) is some(rest) { title = rest }
  title
}

fn after_prologue_or_epilogue(text: Str) -> Str? {
  (keyword, after_word) = split_keyword(text)
  if is_one_of(keyword, unnumbered_keywords) { after_separator(after_word) } else { none }
}

fn split_keyword(text: Str) -> (Text, Str) {
  split_word(skip(text, c => is_blank(c) or is_emphasis(c)))
}

// Passes over the longest number that can end a marker, and the punctuation after it.
fn after_number(text: Str) -> Str? {
  readings = numerals.readings(text, :after_chapter)
  for at, number in reverse readings {
    may_end = at == readings.size - 1 or number.may_end_early()
    if may_end and after_separator(number.rest) is some(title) { return title }
  }

  none
}

// Passes over the punctuation that ends a marker. Returns none if the sentence goes on instead, as
// in "Chapter 3 was dull".
fn after_separator(text: Str) -> Str? {
  (gap, following) = sentences.split_at_word(text)
  if skip(gap, is_emphasis).starts_with(",") or sentences.starts_with_lowercase(following) {
    return none
  }

  ending = skip(text, c => is_emphasis(c) or c is '.' | '…' | ':')
  skip(ending, is_space_or_dash)
}

fn is_emphasis(c: Char) -> Bool { c is '*' | '_' }
