// What a sentence's key is, for the proofs, and why wrapping and retyping can't change one.
import unicode

// Unicode's white space, the four hyphens and the two zero-width spaces.
pub spec fn is_wrapping(code: Int) -> Bool {
  code is 0x09..=0x0d | 0x20 | 0x85 | 0xa0 | 0x1680 | 0x2000..=0x200a | 0x2028 | 0x2029 | 0x202f
      | 0x205f | 0x3000
    or code is 0x2d | 0xad | 0x2010 | 0x2011 | 0x200b | 0xfeff
}

// Which sentence a quote touches depends on the rest of its speech, so no key has one.
pub spec fn is_quote(code: Int) -> Bool { code is 0x22 | 0x27 | 0x2018..=0x201a | 0x201c..=0x201e }

// What a key has for this character.
pub spec fn key_of_char(code: Int, written: [u8]) -> [u8] {
  if is_wrapping(code) or is_quote(code) or code == Int('–') or code == Int('—') { return [] }
  if code == Int('…') { ['.', '.', '.'] } else { written }
}

// A key whose accents are still as they were typed.
pub spec fn bare_key_of(text: [u8]) -> [u8] {
  decreases text.size

  if text.size == 0 or not utf8_whole(text, 0) { return [] }
  width = utf8_width(text[0])
  key_of_char(utf8_point(text, 0), text[..width]) + bare_key_of(text[width..])
}

// In NFC, the ways to type an accented letter are all one.
pub spec fn key_of(text: [u8]) -> [u8] {
  opaque
  unicode.nfc_spec(bare_key_of(text))
}

pub spec fn keys_of(sentences: [List<u8>]) -> List<List<u8>> {
  sentences.map(sentence => key_of(sentence))
}

// Adding white space or hyphens anywhere, or taking them away, leaves the key as it was.
pub proof fn wrapping_changes_no_key(before: [u8], added: [u8], after: [u8]) {
  require is_utf8(before), is_utf8(added), utf8_chars(added).all(code => is_wrapping(code))
  claim key_of(before + added + after) == key_of(before + after)

  keys_join(before, after)
  wrapping_has_no_key(added)
}

spec fn is_quote_mark(mark: [u8]) -> Bool {
  mark == `"`.bytes
    or mark == "“".bytes
    or mark == "”".bytes
    or mark == "„".bytes
    or mark == "'".bytes
    or mark == "‘".bytes
    or mark == "’".bytes
    or mark == "‚".bytes
}

// Adding a quote or taking one away leaves the key as it was, and so does swapping it for another.
pub proof fn quoting_changes_no_key(before: [u8], quote: [u8], after: [u8]) {
  require is_utf8(before), is_quote_mark(quote)
  claim key_of(before + quote + after) == key_of(before + after)

  keys_join(before, quote + after)
}

// These are the ways to type one mark.
spec fn is_retyping(typeset: [u8], plain: [u8]) -> Bool {
  (plain == "...".bytes and typeset == "…".bytes)
    or (plain == "--".bytes and (typeset == "–".bytes or typeset == "—".bytes))
}

// Typing any one of them the other way leaves the key as it was.
pub proof fn retyping_changes_no_key(before: [u8], typeset: [u8], plain: [u8], after: [u8]) {
  require is_utf8(before), is_retyping(typeset, plain)
  claim key_of(before + typeset + after) == key_of(before + plain + after)

  keys_join(before, typeset + after)
  keys_join(before, plain + after)
  keys_join(typeset, after)
  keys_join(plain, after)
}

pub proof fn keys_join(first: [u8], second: [u8]) {
  require is_utf8(first)
  claim bare_key_of(first + second) == bare_key_of(first) + bare_key_of(second)
  decreases first.size

  if first.size > 0 {
    width = utf8_width(first[0])
    keys_join(first[width..], second)
  }
}

proof fn wrapping_has_no_key(text: [u8]) {
  require utf8_chars(text).all(code => is_wrapping(code))
  claim bare_key_of(text) == []
  decreases text.size

  if text.size > 0 and utf8_whole(text, 0) { wrapping_has_no_key(text[utf8_width(text[0])..]) }
}
