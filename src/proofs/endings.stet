// Why a usual ending passes over nothing but white space.
part of endings

spec fn word_near(text: [u8], at: Int, word: Int) -> u32 {
  require 0 <= word < 4

  if 4 <= at <= text.size - 12 { text.load_le32(at - 4 + 4 * word) } else { 0 }
}

// The byte that's this far after the stop.
spec fn byte_after(at_stop: u32, next: u32, last: u32, k: Int) -> u32 {
  require 0 <= k < 12

  word = if k < 4 { at_stop } else if k < 8 { next } else { last }
  (word >> (8 * (k % 4))) & 0xff
}

proof fn ending_has_spaces(before: u32, at_stop: u32, next: u32, last: u32) {
  spec found = Ending { packed: ending(before, at_stop, next, last) }
  claim if found.is_usual() {
    at_stop != 0 and 0 < found.end() < found.next_start() <= found.next_word() < 12
  } by bits

  claim every k in 0..12 {
    byte = byte_after(at_stop, next, last, k)
    if found.is_usual() {
      (byte == ' ' or '\t' <= byte <= '\r' or k < found.end() or k >= found.next_start())
        and (k != found.next_start() or byte < 128 or byte == 0xe2)
    }
  } by bits
}

proof fn usual_ending_has_spaces(text: [u8], at: Int) {
  spec (before, at_stop, next, last) =
    (word_near(text, at, 0), word_near(text, at, 1), word_near(text, at, 2), word_near(text, at, 3))
  spec found = Ending { packed: ending(before, at_stop, next, last) }
  claim if found.is_usual() { parts_at_spaces(text, at, found) }

  ending_has_spaces(before, at_stop, next, last)
  if found.is_usual() {
    prove every k in 0..12 { byte_after(at_stop, next, last, k) == text[at + k] }
  }
}
