// Recognizes the marker that begins a chapter, such as "Chapter Twenty-One:" or "## Prologue".
//
// It goes by words and never by lines, since wrapping can put any word at the start of a line.
import unicode
import ./sentences
import ./words { after_letters, from_first_word, is_one_of, skip, split_word, word_list }

const unnumbered = word_list("prologue epilogue")
const units = word_list("one two three four five six seven eight nine")

const teens =
  word_list("ten eleven twelve thirteen fourteen fifteen sixteen seventeen eighteen nineteen")

const tens = word_list("twenty thirty forty fifty sixty seventy eighty ninety")
const below_hundred = units + teens + tens
const hundred = word_list("hundred")
const conjunction = word_list("and")
const number_words = below_hundred + hundred + conjunction

// The numbers that are written in letters, in lowercase and with their words run together.
const spelled_below_hundred = below_hundred + each_with_each(tens, units)
const spelled_hundreds = each_with_each(units, hundred)

const spelled_numbers = Set.of(
  spelled_below_hundred
    + spelled_hundreds
    + each_with_each(spelled_hundreds, spelled_below_hundred)
    + each_with_each(spelled_hundreds, each_with_each(conjunction, spelled_below_hundred))
)

// A marker's number never has these words, but a heading's may go on with them.
const unit_ordinals = word_list("first second third fourth fifth sixth seventh eighth ninth")

const ordinals = unit_ordinals
  + word_list("tenth eleventh twelfth")
  + each_with_each(teens[3..], word_list("th"))
  + tens.map(ten => ten.replace("ty", "tieth"))

const multipliers = each_with_each(word_list("hundred thousand million billion"), or_nothing("th"))
const articles = word_list("a an")
const denominators = word_list("half quarter") + ordinals[2..]
const plural_denominators = each_with_each(denominators[1..], word_list("s"))

const longer_number_words = Set.of(
  number_words
    + ordinals
    + multipliers
    + articles
    + denominators
    + plural_denominators
    + word_list("point zero")
)

// Only the proper ones, so that "civil" is still a word. Markers have no D or M.
const roman_numerals = Set.of(
  each_with_each(
    each_with_each(or_nothing("c cc ccc"), or_nothing("x xx xxx xl l lx lxx lxxx xc")),
    or_nothing("i ii iii iv v vi vii viii ix"),
  ).filter(numeral => not numeral.is_empty())
)

// As in "One Hundred and Twenty One".
const max_number_words = 5

// No number's words are longer than this when they're run together.
const max_number_letters = 100

// A longer number that stands by itself is more likely a year.
const max_lone_digits = 3

// Nearly any other paragraph has one of these.
const in_no_number = ascii_set("bjkmpqzBJKMPQZ,'")

// If a chapter begins where this sentence does, returns what follows its marker.
pub fn after_marker(text: Str, starts_paragraph: Bool) -> Str? {
  if starts_paragraph and after_hashes(text) is some(title) { return after_name(title) else title }
  after_name(text)
}

// A named marker begins with "Chapter" or #. An unnumbered one is "Prologue" or "Epilogue".
pub type MarkerKind = named | unnumbered | just_a_number

// Takes a marker that `after_marker` found.
pub fn kind_of(marker: Str) -> MarkerKind {
  if marker.has('#') or starts_with_chapter(from_first_word(marker)) { :named } else { :unnumbered }
}

pub fn starts_with_chapter(text: Str) -> Bool {
  var rest = text
  for letter in "chapter".chars {
    (c, _, following) = sentences.next_in_word(rest) else return false
    if c.lower_ascii() != letter { return false }
    rest = following
  }

  true
}

// Whether a paragraph holds nothing but a number that could head a chapter.
pub fn is_just_a_number(paragraph: Str) -> Bool {
  text = unicode.trim_where(paragraph, sentences.is_blank)
  if is_digits(text) { return text.size <= max_lone_digits }
  if not (text.bytes.last() is some(last) and last.is_letter()) { return false }
  if text.find_in(in_no_number) is not none { return false }

  // Capitals can part words, which "One-Hundred" needs and "sEVEN" doesn't.
  is_just_roman(text) or is_just_spelled(text) or is_just_spelled(text.lower_ascii())
}

fn is_just_roman(text: Str) -> Bool {
  (word, rest) = split_word(text)
  rest.is_empty() and word == word.upper_ascii() and roman_numerals.has(word.lower_ascii())
}

fn is_just_spelled(text: Str) -> Bool {
  is_one_of(split_number_word(text).0, below_hundred) and after_number(text) == ""
}

// Returns a marker without the hyphens inside its words, so that "Seven-teen" isn't found as
// "seven".
pub fn mended(marker: Str) -> Text {
  var whole = "", rest = marker
  while not rest.is_empty() {
    (gap, from_word) = sentences.split_at_word(rest)
    (word, following) = split_number_word(from_word)
    whole.add("{gap}{word}")
    rest = following
  }

  whole
}

// Whether a marker can have this as its last word.
pub fn may_end_marker(word: Str) -> Bool {
  is_number(split_number_word(word).0) or is_one_of(word, hundred) or is_one_of(word, unnumbered)
}

// Whether a heading starts with "Chapter" and a number, "Prologue" or "Epilogue". After #s those
// words needn't be a marker, as in "# Chapter 4, In Which".
pub fn names_a_chapter(heading: Str) -> Bool {
  start = from_first_word(heading)
  is_one_of(split_word(start).0, unnumbered)
    or after_name(start) is not none
    or (starts_with_chapter(start) and split_number(start) is not none)
}

// Returns the whole number that a heading starts with, after any "Chapter". Two are equal if they
// differ only in case, spaces and hyphens.
//
// If it goes on past its marker in words, there's no telling whether those belong to it or to the
// text, as in "Chapter Twenty One day he left". Then neither number may find it.
pub fn number_of(heading: Str) -> Text? {
  marker = heading[..heading.size - (after_name(heading) else "").size]
  (whole, ending) = try split_number(marker)
  (number, rest) = with_fraction(whole, heading[marker.size - ending.size..])
  if after_denominator(rest) is none and not goes_on_in_words(number, rest) { number } else { none }
}

// Returns the same for a name, if it has no other word.
pub fn lone_number(name: Str) -> Text? {
  folded = unicode.name_key(name)
  (whole, following) = try split_number(folded)
  (number, rest) = with_fraction(whole, following)
  if from_first_word(rest).is_empty() { number } else { none }
}

fn split_number(text: Str) -> (Text, Str)? {
  var start = from_first_word(text)
  if split_word(start).0.lower_ascii().starts_with("chapter") {
    start = from_first_word(after_letters(start, "chapter".size))
  }

  (word, rest) = split_word(start)
  if is_digits(word) { return split_decimal(start) }
  numeral = word.lower_ascii()
  if roman_numerals.has(numeral) { (numeral, rest) } else { split_spelled(start) }
}

// Returns none for "3.5b" and "3,000", which aren't 3.
fn split_decimal(text: Str) -> (Text, Str)? {
  (last_part, rest) = split_last_part(text)
  if not is_digits(last_part) or after_mark_in_digits(rest, ",") is not none { return none }
  ("{text[..text.size - rest.size]}", rest)
}

// Takes as many words as make a number.
fn split_spelled(text: Str) -> (Text, Str)? {
  var (word, rest) = split_number_word(text)
  var letters = "", longest: (Text, Str)? = none
  for _ in 0..max_number_words {
    lowered = word.lower_ascii()
    if not number_words.any(start => lowered.starts_with(start)) { break }
    letters.add(lowered)
    if spelled_numbers.has(letters) { longest = (letters, rest) }
    (word, rest) = joined_word(rest) else break
  }

  longest
}

// If the text after a number begins with a fraction in figures, moves that into the number.
fn with_fraction(number: Str, text: Str) -> (Text, Str) {
  from text

  if after_joint(text) is some(start) and after_fraction(start) is some(rest) {
    fraction = start[..start.size - rest.size].replace(fraction_slash, "/")
    return ("{number} {fraction}", rest)
  }

  ("{number}", text)
}

const fraction_slash = "\u{2044}"

// It may be one character, as "½" is.
fn after_fraction(text: Str) -> Str? {
  (c, size) = try text.decode_char(0)
  if not is_figure(c) { return none }
  if unicode.nfkd("{c}").contains(fraction_slash) { return text[size..] }
  after_denominator(skip(text, is_figure))
}

// A date such as 12/25/1990 is no fraction.
fn after_denominator(text: Str) -> Str? {
  rest = try after_slashed_figures(text)
  if after_slashed_figures(rest) is none { rest } else { none }
}

fn after_slashed_figures(text: Str) -> Str? {
  slashed = try (text.strip_prefix("/") else text.strip_prefix(fraction_slash))
  (figures, rest) = unicode.split_prefix_where(slashed, is_figure)
  if figures.is_empty() { none } else { rest }
}

// A digit, which may be raised or lowered, or a fraction.
fn is_figure(c: Char) -> Bool { unicode.category(c) is :decimal_number | :other_number }

// Whether the words after a number are a fraction, or make a longer number or an ordinal of it.
fn goes_on_in_words(number: Str, text: Str) -> Bool {
  words = leading_number_words(text)
  next = words.first() else return false
  added = if next == "and" { words[1..] } else { words[..] }

  // "A third" needs its "and", as it more often begins a sentence.
  if added is [top, bottom, ..] and is_fraction(top, bottom) and not articles.has(next) {
    return true
  }

  if not spelled_numbers.has(number) { return false }
  is_unit = units.has(next) or unit_ordinals.has(next)
  is_below_hundred = added is [first, ..] and (below_hundred.has(first) or ordinals.has(first))
  (is_unit and tens.any(ten => number.ends_with(ten)))
    or (is_below_hundred and number.ends_with("hundred"))
    or multipliers.has(next)
    or (is_fraction(number, next) and not ordinals.has(next))
    or (words is ["point", digit, ..] and (units.has(digit) or digit == "zero"))
}

fn is_fraction(top: Str, bottom: Str) -> Bool {
  if top == "one" or is_one_of(top, articles) { return is_one_of(bottom, denominators) }
  is_one_of(top, below_hundred) and is_one_of(bottom, plural_denominators)
}

// Returns the first few words after a number, in lowercase, for as long as a number could have
// them.
fn leading_number_words(text: Str) -> List<Text> {
  var words = List<Text>(), rest = text
  while words.size < max_number_words and joined_word(rest) is some((word, following)) {
    if word.is_empty() or word.size > max_number_letters { break }
    words.append(taken_apart(word.lower_ascii()) else break)
    rest = following
  }

  words
}

// Parts the number words that have been run together in this one, as they are in "twentyfirst".
fn taken_apart(word: Str) -> List<Text>? {
  if word.is_empty() { return [] }
  for first in longer_number_words {
    if word.strip_prefix(first) is some(rest) and taken_apart(rest) is some(others) {
      return [first] + others
    }
  }

  none
}

fn after_hashes(text: Str) -> Str? {
  (hashes, rest) = unicode.split_prefix_where(skip(text, sentences.is_blank), c => c == '#')
  (following, _) = try rest.decode_char(0)

  // A line may be wrapped before a dash, which puts a space there.
  if not hashes.is_empty() and (following.is_space() or starts_with_dash(rest)) {
    rest
  } else {
    none
  }
}

// Two hyphens are a dash, even if a line ends between them.
fn starts_with_dash(text: Str) -> Bool {
  marks = unicode.split_prefix_where(text, sentences.is_space_or_dash).0
  marks.chars.any(sentences.is_dash) or marks.char_list().count(sentences.is_hyphen) >= 2
}

fn after_name(text: Str) -> Str? {
  (name, after_word) = split_name(text)
  if not name.equals_no_case_ascii("chapter") { return after_unnumbered(text) }

  (spaces, numbered) = unicode.split_prefix_where(after_word, c => c.is_space())
  if spaces.is_empty() { return none }
  var title = try after_number(numbered)

  // "Chapter 2: Epilogue" is one marker.
  while after_unnumbered(title) is some(rest) { title = rest }
  title
}

fn after_unnumbered(text: Str) -> Str? {
  (name, after_word) = split_name(text)
  if is_one_of(name, unnumbered) { after_separator(after_word) } else { none }
}

fn split_name(text: Str) -> (Text, Str) {
  split_word(skip(text, c => sentences.is_blank(c) or is_emphasis(c)))
}

fn after_number(text: Str) -> Str? {
  (number, rest) = split_last_part(text)
  if is_one_of(number, units) and next_word(rest, hundred) is some((_, following)) {
    return after_hundred(following)
  }

  if is_number(number) { after_unit(number, rest) } else { none }
}

// Returns the first word and what follows it. For a number such as 12.5, it's the word after the
// last point.
fn split_last_part(text: Str) -> (Text, Str) {
  var (part, rest) = split_number_word(text)
  while is_digits(part) and after_mark_in_digits(rest, ".") is some(fraction) {
    (part, rest) = split_number_word(fraction)
  }

  (part, rest)
}

// If the text begins with this mark and a digit, returns it from the digit on.
fn after_mark_in_digits(text: Str, mark: Str) -> Str? {
  from text

  rest = try text.strip_prefix(mark)
  if (try rest.get(0)).is_digit() { rest } else { none }
}

fn after_hundred(text: Str) -> Str? {
  if next_word(text, conjunction) is some((_, after_and))
      and next_word(after_and, below_hundred) is some((number, rest)) {
    return after_unit(number, rest)
  }

  (number, rest) = next_word(text, below_hundred) else return after_separator(text)
  after_unit(number, rest) else after_separator(text)
}

// Takes the text after a number's word, which may go on as "twenty" does with "-one".
fn after_unit(number: Str, text: Str) -> Str? {
  from text

  if not is_one_of(number, tens) { return after_separator(text) }
  (_, rest) = next_word(text, units) else return after_separator(text)

  // After a space it may begin a sentence instead, as in "Chapter Twenty One day he left".
  is_spaced = text.decode_char(0) is some((first, _)) and first.is_space()
  after_separator(rest) else if is_spaced { after_separator(text) } else { none }
}

// If a number goes on with one of these words, returns it and what follows.
fn next_word(text: Str, choices: [Text]) -> (Text, Str)? {
  (word, rest) = try joined_word(text)
  if is_one_of(word, choices) { (word, rest) } else { none }
}

// Splits off the next word, unless a dash comes first.
fn joined_word(text: Str) -> (Text, Str)? { split_number_word(try after_joint(text)) }

// Passes over what may join the parts of a number. Two hyphens are a dash, and so is one after a
// space.
fn after_joint(text: Str) -> Str? {
  (hyphens, spaced) = unicode.split_prefix_where(text, sentences.is_hyphen)
  if hyphens.char_count() <= 1 { skip(spaced, c => c.is_space()) } else { none }
}

// Passes over the punctuation that ends a marker. Returns none if the sentence goes on instead, as
// in "Chapter 3 was dull".
fn after_separator(text: Str) -> Str? {
  (gap, following) = sentences.split_at_word(text)
  if skip(gap, is_emphasis).starts_with(",") or sentences.starts_with_lowercase(following) {
    return none
  }

  ending = skip(text, c => is_emphasis(c) or c is '.' | '…' | ':')
  skip(ending, sentences.is_space_or_dash)
}

fn is_number(word: Str) -> Bool {
  is_roman = not word.is_empty() and word.bytes.all(c => "IVXLC".has(c))
  is_digits(word) or is_roman or is_one_of(word, below_hundred)
}

fn is_digits(word: Str) -> Bool { not word.is_empty() and word.bytes.all(c => c.is_digit()) }

fn or_nothing(words: Str) -> List<Text> { [""] + word_list(words) }

fn each_with_each(firsts: [Text], seconds: [Text]) -> List<Text> {
  firsts.flat_map(first => seconds.map(second => "{first}{second}"))
}

fn is_emphasis(c: Char) -> Bool { c is '*' | '_' }

// Splits off the first word, or just the "twenty" of "twenty-one".
fn split_number_word(text: Str) -> (Text, Str) {
  (word, rest) = split_word(text)
  for ten in tens {
    start = word.first_bytes(ten.size)
    if start.equals_no_case_ascii(ten) and is_one_of(word[start.size..], units) {
      return (start, after_letters(text, ten.size))
    }
  }

  (word, rest)
}
