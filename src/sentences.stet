// Where a sentence ends.
//
// A line can be wrapped at a space, beside a dash, after a hyphen that the wrapping added, or
// beside a Chinese or Japanese character. So nothing here tells a line break from a space, or needs
// a space between two sentences, or takes a hyphen between two letters for the end of a word.
import unicode
import ./characters {
  has_no_word, is_accent, is_between_chars, is_capital, is_caseless, is_hyphen, is_in_word,
  is_pause, is_space_or_dash, is_stop, spaces_are_not_letters, straight_quote,
}
import ./keys { bare_key }

const never_a_stop = ascii_set_where(c => c is not '.' | '!' | '?')

pub const titles: List<Text> = [
  "Mr", "Mrs", "Ms", "Mx", "Dr", "Prof", "St", "Mt", "Rev", "Capt", "Col", "Gen", "Lt", "Sgt", "vs",
]

fn is_in_cased_word(c: Char) -> Bool { is_in_word(c) and not is_caseless(c) }

// Splits off the letters and digits at the end, with their accents, back to any caseless letter.
fn split_cased_end(text: Str) -> (Str, Str) {
  end = unicode.split_suffix_where(text, c => is_in_cased_word(c) or is_accent(c)).1
  word = unicode.split_prefix_where(end, is_accent).1
  (text[..text.size - word.size], word)
}

// Splits off what comes before the first letter or digit.
pub fn split_at_word(text: Str) -> (Str, Str) {
  claim result.0.size <= text.size and has_no_word(text, 0, result.0.size)

  var at: Size = 0
  while text.decode_char(at) is some((c, size)) and not is_in_word(c) {
    invariant at <= text.size and has_no_word(text, 0, at)

    prove Int(c) == utf8_point(text, at)
    at += size
  }

  (text[..at], text[at..])
}

// Returns where the white space that begins at `start` ends.
pub fn after_spaces(text: Str, start: Size) -> Size {
  proved require is_between_chars(text, start, start)
  claim is_between_chars(text, start, result) and has_no_word(text, start, result)

  var at = start
  while text.decode_char(at) is some((c, size)) and c.is_space() {
    proof spaces_are_not_letters(utf8_point(text, at))
    proof utf8_part(text, at, text.size)
    at += size
  }

  at
}

// Returns where the white space at the end of text[start..end] begins.
pub fn before_spaces(text: Str, start: Size, end: Size) -> Size {
  proved require is_between_chars(text, start, end)
  claim is_between_chars(text, start, result) and result <= end and has_no_word(text, result, end)

  var first = end
  for at in reverse start..end {
    invariant at <= first <= end
      and is_between_chars(text, start, first)
      and has_no_word(text, at, end)

    (c, _) = text.decode_char(at) else continue
    if not c.is_space() { break }
    proof spaces_are_not_letters(utf8_point(text, at))
    first = at
  }

  first
}

// Splits the first sentence from the rest of its paragraph.
pub fn split_first(paragraph: Str) -> (Str, Str) {
  claim result.0.bytes + result.1.bytes == paragraph.bytes

  end = first_end(paragraph)
  (paragraph[..end], paragraph[end..])
}

fn first_end(paragraph: Str) -> Size {
  var at = split_at_word(paragraph).0.size
  loop {
    at = paragraph.skip(at, never_a_stop)
    (c, size) = paragraph.decode_char(at) else return paragraph.size
    if not is_stop(c) {
      at += size
      continue
    }

    (gap, following) = split_at_word(paragraph[at..])
    if following.is_empty() { return paragraph.size }
    if ending_size(paragraph[..at], gap, following) is some(ending) { return at + ending }
    at += gap.size
  }
}

// Takes a gap between two words, which begins with a stop. If a sentence ends there, returns how
// much of the gap belongs to it.
pub fn ending_size(preceding: Str, gap: Str, following: Str) -> Size? {
  claim if result is some(size) { is_between_chars(gap, 0, size) }

  if starts_with_lowercase(following) or gap.chars.any(is_pause) { return none }
  if is_decimal_point(preceding, gap, following) { return none }
  closing = gap[..closing_size(gap, is_spaced(preceding, gap, following))]
  if closing == "." and ends_with_abbreviation(preceding) { none } else { closing.size }
}

// A line may end on either side of a full-width one.
fn is_decimal_point(preceding: Str, gap: Str, following: Str) -> Bool {
  if unicode.trim(gap) != "．" { return gap == "." and following[0].is_digit() }
  not unicode.split_suffix_where(unicode.trim(preceding), unicode.is_digit).1.is_empty()
    and not unicode.split_prefix_where(following, unicode.is_digit).0.is_empty()
}

// Whether the spaces in this gap are the writer's. In Chinese, wrapping may have added any of them.
fn is_spaced(preceding: Str, gap: Str, following: Str) -> Bool {
  to_last_word = unicode.split_suffix_where(preceding, c => not is_in_word(c)).0
  gap.chars.all(c => unicode.char_width(c) < 2 or unicode.category(c) is :other_symbol)
    and not (last_char(to_last_word) is some(last) and needs_no_space(last))
    and not (following.decode_char(0) is some((first, _)) and needs_no_space(first))
}

// Whether a line may end beside this letter. Hebrew, Arabic and Hindi have no capitals either, but
// their lines end at spaces.
fn needs_no_space(c: Char) -> Bool {
  is_caseless(c)
    and (unicode.char_width(c) == 2
      or unicode.script(c) is :common | :katakana | :hangul | :thai | :lao | :khmer | :myanmar
        | :tibetan | :tai_le | :new_tai_lue | :tai_tham | :tai_viet | :ahom | :javanese | :balinese)
}

fn last_char(text: Str) -> Char? {
  for at in reverse 0..text.size {
    if text.decode_char(at) is some((c, _)) { return c }
  }

  none
}

// Unicode calls Georgian's letters lowercase, but its sentences begin with them too.
pub fn starts_with_lowercase(text: Str) -> Bool {
  (first, _) = text.decode_char(0) else return false
  unicode.is_lower(first) and (first < '\u{80}' or unicode.script(first) is not :georgian)
}

fn ends_with_abbreviation(text: Str) -> Bool {
  rest = before_last_word(text)
  word = bare_key(text[rest.size..])
  letters = without_last_accents(word)
  is_initial = letters.char_count() == 1
    and letters.chars.all(is_capital)
    and word != "I"
    and not ends_inside_contraction(rest)
  is_initial or is_title(word) or text.ends_with("e.g") or text.ends_with("i.e")
}

// If the text begins with a letter or a digit, returns that, its separate accents, and the text
// from which its word may go on, which is past any hyphen between two letters.
pub fn next_in_word(text: Str) -> (Char, Str, Str)? {
  (c, size) = try text.decode_char(0)
  if not is_in_word(c) { return none }
  (accents, rest) = unicode.split_prefix_where(text[size..], is_accent)
  (c, accents, if unicode.is_letter(c) { after_hyphen(rest) else rest } else { rest })
}

// If the text begins with a hyphen, any white space and a letter, returns it from that letter on.
fn after_hyphen(text: Str) -> Str? {
  (hyphens, spaced) = unicode.split_prefix_where(text, is_hyphen)
  rest = unicode.split_prefix_where(spaced, c => c.is_space()).1
  if hyphens.char_count() == 1 and starts_with_letter(rest) { rest } else { none }
}

// The word goes back over its hyphens, as "re-" and "vs" on two lines may be "revs".
fn before_last_word(text: Str) -> Str {
  var rest = text
  loop {
    (before, part) = split_cased_end(rest)
    if not starts_with_letter(part) { return before }
    rest = before_hyphen(before) else return before
  }
}

// If the text ends in a letter, a hyphen and any white space, returns it as far as that letter.
fn before_hyphen(text: Str) -> Str? {
  trimmed = unicode.split_suffix_where(text, c => c.is_space()).0
  (stem, hyphens) = unicode.split_suffix_where(trimmed, is_hyphen)
  if hyphens.char_count() == 1 and ends_with_letter(stem) { stem } else { none }
}

pub fn starts_with_letter(text: Str) -> Bool {
  text.decode_char(0) is some((first, _)) and unicode.is_letter(first)
}

fn ends_with_letter(text: Str) -> Bool {
  last_char(without_last_accents(text)) is some(last) and unicode.is_letter(last)
}

fn without_last_accents(text: Str) -> Str { unicode.split_suffix_where(text, is_accent).0 }

pub fn is_title(word: Str) -> Bool { titles.any(title => title == word) }

// As after the N and the apostrophe of DON'T.
fn ends_inside_contraction(text: Str) -> Bool {
  apostrophe = last_char(text) else return false
  if straight_quote(apostrophe) != '\'' { return false }
  stem = text[..text.size - apostrophe.utf8_size()]
  not split_cased_end(stem).1.is_empty()
}

// Returns the size of a gap's stops, and of the quotes and brackets that close after them.
fn closing_size(gap: Str, has_spaces: Bool) -> Size {
  last_run = unicode.split_suffix_where(gap, c => not is_space_or_dash(c)).0.size
  var end: Size = 0
  for (at, c) in unicode.char_indices(gap) {
    next = at + c.utf8_size()
    (touches_ending, touches_word) = (at == end, at >= last_run)
    is_closing = if has_spaces and last_run > 0 and straight_quote(c) is not none {
      not touches_word and (touches_ending or closes_after_space(gap[..end], c, gap[next..]))
    } else {
      closes(c, touches_ending, touches_word, gap[next..], has_spaces)
    }

    if is_stop(c) or is_closing { end = next } else if not c.is_space() { break }
  }

  end
}

// A quote that can be retyped goes by the way that it faces only if it touches nothing. A line may
// end before a dash, so there it's taken to open, unless it can be the outer one of two that close.
fn closes_after_space(ending: Str, quote: Char, following: Str) -> Bool {
  rest = unicode.split_prefix_where(following, may_close).1
  space = unicode.split_prefix_where(rest, is_space_or_dash).0
  if unicode.trim(space).is_empty() { return not space.is_empty() and quote is '”' | '’' }
  inner = straight_quote(last_char(ending) else ' ')
  inner is not none and inner != straight_quote(quote)
}

fn may_close(c: Char) -> Bool {
  straight_quote(c) is not none or unicode.category(c) is :close_punctuation | :final_punctuation
}

// Languages disagree on which way a quote faces, as in »Geh.« and « Va. ». So where there are
// spaces to go by, what it touches counts for more.
fn closes(c: Char, touches_ending: Bool, touches_word: Bool, rest: Str, has_spaces: Bool) -> Bool {
  match unicode.category(c) {
    :close_punctuation => true
    :final_punctuation =>
      touches_ending or not (has_spaces and (touches_word or starts_with_ellipsis(rest)))
    :initial_punctuation => touches_ending and has_spaces and not touches_word
    else => touches_ending and c is '"' | '\'' | '*' | '_'
  }
}

fn starts_with_ellipsis(text: Str) -> Bool {
  dots = unicode.split_prefix_where(text, c => c is '.' | '…').0
  dots.size >= "...".size
}

// Puts a sentence on one line, for showing it.
pub fn on_one_line(sentence: Str) -> Text { unicode.words(sentence).join(" ") }
