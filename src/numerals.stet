// Reads a chapter's number, which is in digits, in Roman letters or in words.
import unicode
import ./characters { is_accent, is_blank, is_caseless, is_hyphen, is_in_word }
import ./sentences
import ./words { after_letters, is_one_of, skip, split_word, word_list }

// A number is read in three places: after "Chapter" in a marker, alone in a paragraph, and in a
// search by --chapter. They differ only in which of these doubtful forms they take:
// - Long digits, such as 1914 or 3.5, which by themselves are more likely a year or a section.
// - Loose Roman, such as IIII or CIVIL, which is more likely a word unless "Chapter" comes first.
// - Lowercase Roman, which in a draft is taken for a word. A search has no case.
// - Words that are run together, as they are in ONE-HUNDRED once its hyphen is dropped.
pub table Place | long_digits: Bool | loose_roman: Bool | lower_roman: Bool | run_together: Bool {
  after_chapter | true              | true              | false             | false
  alone         | false             | false             | false             | false
  in_search     | true              | false             | true              | true
}

// Two numbers have the same key if they differ only in case, spaces and hyphens. `rest` is the text
// that follows the number.
pub data Number { key: Text, rest: Str }

const units = word_list("one two three four five six seven eight nine")

const teens =
  word_list("ten eleven twelve thirteen fourteen fifteen sixteen seventeen eighteen nineteen")

const tens = word_list("twenty thirty forty fifty sixty seventy eighty ninety")
const below_hundred = units + teens + tens
const hundred = word_list("hundred")
const conjunction = word_list("and")
const number_words = below_hundred + hundred + conjunction

// The numbers that are written in letters, in lowercase and with their words run together.
const spelled_below_hundred = below_hundred + each_with_each(tens, units)
const spelled_hundreds = each_with_each(units, hundred)

const spelled_numbers = Set.of(
  spelled_below_hundred
    + spelled_hundreds
    + each_with_each(spelled_hundreds, spelled_below_hundred)
    + each_with_each(spelled_hundreds, each_with_each(conjunction, spelled_below_hundred))
)

// A number is never read with the words from here on, but it may go on with them. The ordinals are
// in the order of `below_hundred`.
const ordinals = word_list("first second third fourth fifth sixth seventh eighth ninth")
  + word_list("tenth eleventh twelfth")
  + each_with_each(teens[3..], word_list("th"))
  + tens.map(ten => ten.replace("ty", "tieth"))

const multipliers = each_with_each(word_list("hundred thousand million billion"), or_nothing("th"))
const articles = word_list("a an")
const denominators = word_list("half quarter") + ordinals[2..]
const plural_denominators = each_with_each(denominators[1..], word_list("s"))

const longer_number_words = Set.of(
  number_words
    + ordinals
    + multipliers
    + articles
    + denominators
    + plural_denominators
    + word_list("point zero")
)

// No chapter's number has a D or an M, so that "mix" is a word.
const roman_capitals = ascii_set("IVXLC")
const roman_letters = ascii_set("IVXLCivxlc")

const proper_roman = Set.of(
  each_with_each(
    each_with_each(or_nothing("c cc ccc"), or_nothing("x xx xxx xl l lx lxx lxxx xc")),
    or_nothing("i ii iii iv v vi vii viii ix"),
  ).filter(numeral => not numeral.is_empty())
)

// As in "One Hundred and Twenty One".
const max_number_words = 5

// No number's words are longer than this when they're run together.
const max_number_letters = 100

const digits = ascii_set("0123456789")
const max_lone_digits = 3

// Nearly any other paragraph has one of these.
const in_no_number = ascii_set("bjkmpqzBJKMPQZ,'")

// Reads as much of the text as makes a number.
pub fn read(text: Str, place: Place) -> Number? {
  var found = readings(text, place)
  found.pop()
}

// Returns each number that the text starts with, from the shortest. Only words can make several, as
// "Twenty One" does.
pub fn readings(text: Str, place: Place) -> List<Number> {
  if read_digits(text, place) is some(number) { return [number] }
  (word, rest) = split_number_word(text)
  if roman_key(word, place) is some(key) { return [Number { key, rest }] }
  read_words(word, rest, place)
}

// Goes on past any points, as in 12.5. Returns none for "3.5b" and "3,000", which aren't 3.
fn read_digits(text: Str, place: Place) -> Number? {
  var rest = try after_digits(text)
  while after_mark_in_digits(rest, ".") is some(part) { rest = try after_digits(part) }
  if after_mark_in_digits(rest, ",") is not none { return none }
  key = text[..text.size - rest.size]
  is_long = key.size > max_lone_digits or key.has('.')
  if place.long_digits or not is_long { Number { key, rest } } else { none }
}

// Passes over the first word, if it has nothing but digits.
fn after_digits(text: Str) -> Str? {
  rest = text[text.skip(0, digits)..]
  if rest.size == text.size { return none }
  (next, _) = rest.decode_char(0) else return rest
  if is_accent(next) or (is_in_word(next) and not is_caseless(next)) { none } else { rest }
}

fn roman_key(word: Str, place: Place) -> Text? {
  letters = if place.lower_roman { roman_letters } else { roman_capitals }
  if word.is_empty() or word.skip(0, letters) < word.size { return none }
  key = word.lower_ascii()
  if place.loose_roman or proper_roman.has(key) { key } else { none }
}

fn read_words(first: Str, after_first: Str, place: Place) -> List<Number> {
  from after_first

  var found = List<Number>(), key = "", word = first.lower_ascii(), rest = after_first
  for _ in 0..max_number_words {
    is_taken = number_words.any(known => {
      if place.run_together { word.starts_with(known) } else { word == known }
    })

    if not is_taken { break }
    key.add(word)
    if spelled_numbers.has(key) { found.push(Number { key, rest }) }
    (next, following) = joined_word(rest) else break
    (word, rest) = (next.lower_ascii(), following)
  }

  found
}

// Takes a reading that isn't the longest, and says whether the number's other words may begin a
// sentence instead, as in "Chapter Twenty One day he left" or "Chapter One Hundred Two men came".
pub fn Number.may_end_early(self) -> Bool {
  if @key.ends_with("hundred") {
    return joined_word(@rest) is some((next, _)) and not is_one_of(next, conjunction)
  }

  is_spaced = @rest.decode_char(0) is some((first, _)) and first.is_space()
  is_spaced and tens.any(ten => @key.ends_with(ten))
}

// Whether a paragraph holds nothing but a number that could head a chapter.
pub fn is_lone_number(paragraph: Str) -> Bool {
  text = unicode.trim_where(paragraph, is_blank)
  if not may_be_lone_number(text) { return false }

  // Capitals can part words, which "One-Hundred" needs and "sEVEN" doesn't.
  read(text, :alone)?.rest == "" or read(text.lower_ascii(), :alone)?.rest == ""
}

// This is only a quick way to rule out most paragraphs.
fn may_be_lone_number(text: Str) -> Bool {
  last = text.bytes.last() else return false
  if last.is_digit() { return text.size <= max_lone_digits }
  last.is_letter() and text.find_in(in_no_number) is none
}

// If a fraction in figures comes next, makes that part of the number.
pub fn Number.with_fraction(take self) -> Number {
  start = after_joint(@rest) else return self
  rest = after_fraction(start) else return self
  fraction = start[..start.size - rest.size].replace(fraction_slash, "/")
  Number { key: "{@key} {fraction}", rest }
}

const fraction_slash = "\u{2044}"

// It may be one character, as "½" is.
fn after_fraction(text: Str) -> Str? {
  (c, size) = try text.decode_char(0)
  if not is_figure(c) { return none }
  if unicode.nfkd("{c}").contains(fraction_slash) { return text[size..] }
  after_denominator(skip(text, is_figure))
}

// A date such as 12/25/1990 is no fraction.
fn after_denominator(text: Str) -> Str? {
  rest = try after_slashed_figures(text)
  if after_slashed_figures(rest) is none { rest } else { none }
}

fn after_slashed_figures(text: Str) -> Str? {
  slashed = try (text.strip_prefix("/") else text.strip_prefix(fraction_slash))
  (figures, rest) = unicode.split_prefix_where(slashed, is_figure)
  if figures.is_empty() { none } else { rest }
}

// A digit, which may be raised or lowered, or a fraction.
fn is_figure(c: Char) -> Bool { unicode.category(c) is :decimal_number | :other_number }

// Whether more of the number follows than was read, so that it's really another one.
pub fn Number.goes_on(self) -> Bool {
  following = leading_number_words(@rest)
  after_denominator(@rest) is not none
    or starts_with_fraction(following)
    or (spelled_numbers.has(@key) and makes_another_number(@key, following))
}

// "A third" needs its "and", as it more often begins a sentence.
fn starts_with_fraction(following: [Text]) -> Bool {
  match following {
    ["and", top, bottom, ..] => is_fraction(top, bottom)
    [top, bottom, ..] => is_fraction(top, bottom) and not articles.has(top)
    else => false
  }
}

// Takes a number in words, and says whether these make it longer, an ordinal or a fraction.
fn makes_another_number(key: Str, following: [Text]) -> Bool {
  match following {
    [] => false
    ["and", next, ..] => spelled_numbers.has("{key}and{cardinal(next)}")
    ["point", digit, ..] => units.has(digit) or digit == "zero"
    [next, ..] => spelled_numbers.has("{key}{cardinal(next)}")
      or multipliers.has(next)
      or (is_fraction(key, next) and not ordinals.has(next))
  }
}

// Returns "one" for "first", and a word that's no ordinal as it is.
fn cardinal(word: Str) -> Str {
  below_hundred[ordinals.find_where(it => it == word) else return word]
}

fn is_fraction(top: Str, bottom: Str) -> Bool {
  if top == "one" or is_one_of(top, articles) { return is_one_of(bottom, denominators) }
  is_one_of(top, below_hundred) and is_one_of(bottom, plural_denominators)
}

// Returns the first few words after a number, in lowercase, for as long as a number could have
// them.
fn leading_number_words(text: Str) -> List<Text> {
  var words = List<Text>(), rest = text
  while words.size < max_number_words and joined_word(rest) is some((word, following)) {
    if word.is_empty() or word.size > max_number_letters { break }
    words.append(taken_apart(word.lower_ascii()) else break)
    rest = following
  }

  words
}

// Parts the number words that have been run together in this one, as they are in "twentyfirst".
fn taken_apart(word: Str) -> List<Text>? {
  if word.is_empty() { return [] }
  for first in longer_number_words {
    if word.strip_prefix(first) is some(rest) and taken_apart(rest) is some(others) {
      return [first] + others
    }
  }

  none
}

// Splits off the first word, or just the "twenty" of "twenty-one".
pub fn split_number_word(text: Str) -> (Text, Str) {
  (word, rest) = split_word(text)
  for ten in tens {
    start = word.first_bytes(ten.size)
    if start.equals_no_case_ascii(ten) and is_one_of(word[start.size..], units) {
      return (start, after_letters(text, ten.size))
    }
  }

  (word, rest)
}

// Splits off the next word, unless a dash comes first.
fn joined_word(text: Str) -> (Text, Str)? { split_number_word(try after_joint(text)) }

// Passes over what may join the parts of a number. Two hyphens are a dash, and so is one after a
// space.
fn after_joint(text: Str) -> Str? {
  (hyphens, spaced) = unicode.split_prefix_where(text, is_hyphen)
  if hyphens.char_count() <= 1 { skip(spaced, c => c.is_space()) } else { none }
}

// If the text begins with this mark and a digit, returns it from the digit on.
fn after_mark_in_digits(text: Str, mark: Str) -> Str? {
  from text

  rest = try text.strip_prefix(mark)
  if (try rest.get(0)).is_digit() { rest } else { none }
}

fn or_nothing(words: Str) -> List<Text> { [""] + word_list(words) }

fn each_with_each(firsts: [Text], seconds: [Text]) -> List<Text> {
  firsts.flat_map(first => seconds.map(second => "{first}{second}"))
}
