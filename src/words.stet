// Reads the words of a heading, however they've been hyphenated.
//
// Wrapping can put a hyphen in any word, so "Seven-teen" has to be read just as "Seventeen" is.
import unicode
import ./characters { is_accent, is_capital, is_caseless, is_in_word }
import ./sentences

// Returns the first word without its hyphens, and what follows it. As a hyphen tells nothing, it's
// the letters that show where "One-The" and "IV-The" come apart.
pub fn split_word(text: Str) -> (Text, Str) {
  var letters = "", rest = text
  while sentences.next_in_word(rest) is some((c, accents, following)) {
    letters.push_char(c)
    letters.add(accents)
    if starts_new_word(c, following) { break }
    rest = following
  }

  (letters, after_letters(text, letters.size))
}

// Whether the text begins with a capital that follows a letter, and is beside a lowercase one. A
// caseless letter is a word by itself.
fn starts_new_word(previous: Char, text: Str) -> Bool {
  (c, _, following) = sentences.next_in_word(text) else return false
  if is_caseless(previous) or is_caseless(c) { return true }
  is_beside_lowercase = unicode.is_lower(previous) or sentences.starts_with_lowercase(following)
  unicode.is_letter(previous) and is_capital(c) and is_beside_lowercase
}

// Passes over this many bytes of letters, accents and digits, and the hyphens and spaces among
// them.
pub fn after_letters(text: Str, size: Size) -> Str {
  var passed = 0
  for (at, c) in unicode.char_indices(text) {
    if passed == size { return text[at..] }
    if is_in_word(c) or is_accent(c) { passed += c.utf8_size() }
  }

  ""
}

pub fn from_first_word(text: Str) -> Str { sentences.split_at_word(text).1 }

pub fn skip(text: Str, is_skipped: fn(Char) -> Bool) -> Str {
  unicode.split_prefix_where(text, is_skipped).1
}

pub fn word_list(words: Str) -> List<Text> { words.words().map(word => "{word}") }

pub fn is_one_of(word: Str, choices: [Text]) -> Bool {
  choices.any(choice => choice.equals_no_case_ascii(word))
}
