// The kinds of character that the rules for sentences, headings and keys go by.
import unicode
import ./key_spec { is_wrapping }

pub const line_breaks = ascii_set("\r\n")

pub fn is_in_word(c: Char) -> Bool { unicode.is_letter(c) or unicode.is_digit(c) }

// An accent or a vowel sign that's written as a character of its own.
pub fn is_accent(c: Char) -> Bool {
  c >= '\u{300}'
    and unicode.category(c) is :nonspacing_mark | :spacing_mark
    and not unicode.is_default_ignorable(c)
}

// Whether this is a letter of a script that has no capitals, such as Chinese. It may need no space
// before another word, so it's never part of an abbreviation or a marker. The letters below U+0300
// that have no case are apostrophes and the like.
pub fn is_caseless(c: Char) -> Bool {
  c >= '\u{300}' and unicode.is_letter(c) and not is_capital(c) and not unicode.is_lower(c)
}

// Unicode doesn't call a Greek capital with an iota under it uppercase, unless the iota is
// separate.
pub fn is_capital(c: Char) -> Bool {
  unicode.is_upper(c) or (c >= '\u{300}' and unicode.category(c) is :titlecase_letter)
}

const stop_ranges = unicode.property_ranges("Sentence_Terminal") else panic("it's a property")
const pause_ranges = unicode.property_ranges("Terminal_Punctuation") else panic("it's a property")

pub fn is_stop(c: Char) -> Bool { c == '…' or is_mark_in(stop_ranges, c) }

// A comma, a colon or a semicolon, in any script.
pub fn is_pause(c: Char) -> Bool { is_mark_in(pause_ranges, c) and not is_stop(c) }

// The ranges are in order, each as its first and last code.
fn is_mark_in(ranges: [Int], c: Char) -> Bool {
  if unicode.category(c) is not :other_punctuation { return false }
  at = ranges.partition_point(code => code < Int(c))
  at % 2 == 1 or ranges.get(at) == Int(c)
}

pub fn is_hyphen(c: Char) -> Bool { c is '-' | '\u{2010}' | '\u{2011}' | '\u{ad}' }
pub fn is_dash(c: Char) -> Bool { c is '–' | '—' }

// If this is a quote that could have been typed straight, returns the straight one.
pub table straight_quote(c: Char) -> Char? {
  '"' or '“' or '”' or '„'  => '"'
  '\'' or '‘' or '’' or '‚' => '\''
  else                      => none
}

// Whether a line may end here in any script.
pub fn is_space_or_dash(c: Char) -> Bool { c.is_space() or is_hyphen(c) or is_dash(c) }

// White space, or a space with no width. One of those is the byte-order mark, which is left inside
// a draft that was joined from several files.
pub fn is_blank(c: Char) -> Bool { c.is_space() or c is '\u{200b}' | '\u{feff}' }

// Whether laying a text out can add this character or take it away.
pub fn comes_with_wrapping(c: Char) -> Bool {
  claim result == is_wrapping(Int(c))

  is_blank(c) or is_hyphen(c)
}

// Whether a key leaves this character out.
pub fn is_ignored(c: Char) -> Bool {
  comes_with_wrapping(c) or is_dash(c) or straight_quote(c) is not none
}

// Whether start..end is inside the text, and cuts no character in two.
pub spec fn is_between_chars(text: [u8], start: Int, end: Int) -> Bool {
  0 <= start <= end <= text.size
    and not is_continuation_byte(text, start)
    and not is_continuation_byte(text, end)
}

// Whether a letter or a digit starts at this byte.
pub spec fn is_letter_at(text: [u8], at: Int) -> Bool {
  0 <= at < text.size and utf8_whole(text, at) and is_letter_code(utf8_point(text, at))
}

spec fn is_letter_code(code: Int) -> Bool {
  0 <= code <= 0x10_ffff and Char.of(u32(code)) is some(c) and is_in_word(c)
}

pub spec fn has_no_word(text: [u8], start: Int, end: Int) -> Bool {
  every at in start..end { not is_letter_at(text, at) }
}

pub proof fn spaces_are_not_letters(code: Int) {
  require is_wrapping(code)
  claim not is_letter_code(code)
}
