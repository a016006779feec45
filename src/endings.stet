// Recognizes the usual ways for a sentence to end, at many stops side by side.
//
// A usual ending is an ASCII stop, up to four bytes of white space and an ASCII capital, with
// perhaps a quote on either side of the space. Unless an abbreviation or a chapter marker may be
// there, it ends a sentence whether or not it ends a paragraph.
//
// Bytes are held four to a u32 with the first one lowest, and nothing branches on them.
part proofs/endings

pub const batch_size = 64

// An ending's three places, in bytes after its stop. If it isn't usual, they're all 0.
pub data Ending { packed: u32 = 0 }

pub inline fn Ending.is_usual(self) -> Bool { @packed != 0 }
pub inline fn Ending.end(self) -> u8 { u8.wrap(@packed) }
pub inline fn Ending.next_start(self) -> u8 { u8.wrap(@packed >> 8) }
pub inline fn Ending.next_word(self) -> u8 { u8.wrap(@packed >> 16) }

// Whether there's some ASCII white space and nothing else between the two sentences, and the second
// starts with a whole character.
pub spec fn parts_at_spaces(text: [u8], at: Int, found: Ending) -> Bool {
  (end, next_start) = (at + found.end(), at + found.next_start())
  0 <= at < end < next_start <= at + found.next_word()
    and next_start < text.size
    and not is_continuation_byte(text, next_start)
    and every k in end..next_start { text[k] is ' ' | '\t'..='\r' }
}

// Finds the ending at each of these places, which needn't be stops.
pub simd fn recognize(text: [u8], places: [Size], edit endings: [Ending; batch_size]) {
  require places.size <= batch_size
  claim every k, at in places {
    if endings[k].is_usual() { parts_at_spaces(text, at, endings[k]) }
  }

  var words = [[u32(0); batch_size]; 4]
  for k, at in places {
    invariant every done in 0..k {
      every word in 0..4 { words[word][done] == word_near(text, places[done], word) }
    }

    invariant every later in k..batch_size {
      every word in 0..4 { words[word][later] == 0 }
    }

    if 4 <= at <= text.size - 12 {
      for word in 0..4 { words[word][k] = text.load_le32(at - 4 + 4 * word) }
    }
  }

  for k in 0..places.size {
    proof usual_ending_has_spaces(text, places[k])
    endings[k].packed = ending(words[0][k], words[1][k], words[2][k], words[3][k])
  }
}

// Takes 16 bytes, of which the stop is the fifth.
inline fn ending(before: u32, at_stop: u32, next: u32, last: u32) -> u32 {
  stop = at_stop & 0xff
  closing = quote_size(at_stop >> 8, 0x99)
  gap = skip_one_and(closing, at_stop, next)
  more_spaces = count_more_spaces(gap)
  start = skip_one_and(more_spaces, gap, skip_one_and(closing, next, last))
  opening = quote_size(start, 0x98)
  is_usual = ((stop == '.') | (stop == '!') | (stop == '?'))
    & is_space(gap)
    & (((start >> (8 * opening)) & 0xff) -% 'A' < 26)
    & (not may_be_marker(start))
    & (not ((stop == '.')
      & (closing == 0)
      & (may_end_abbreviation(before) | may_be_hyphenated(before))))

  end = 1 + closing
  next_start = end + 1 + more_spaces
  if is_usual { end | (next_start << 8) | ((next_start + opening) << 16) } else { 0 }
}

// Of the eight bytes in `first` and `second`, returns the four that come after `1 + more`.
inline fn skip_one_and(more: u32, first: u32, second: u32) -> u32 {
  require more <= 3

  ((first >> 8) >> (8 * more)) | (second <<% (24 - 8 * more))
}

inline fn is_space(bytes: u32) -> Bool {
  (bytes & 0xff == ' ') | ((bytes & 0xff) -% '\t' <= '\r' - '\t')
}

// Counts the white space that follows the first byte.
inline fn count_more_spaces(bytes: u32) -> u32 {
  claim result <= 3

  from_third: u32 = if is_space(bytes >> 24) { 3 } else { 2 }
  from_second = if is_space(bytes >> 16) { from_third } else { 1 }
  if is_space(bytes >> 8) { from_second } else { 0 }
}

// Returns the size of the quote that these bytes begin with, or 0. It may be straight, or curly
// and facing the way that's given by the last byte of the single one: ‘ is E2 80 98, and ’ ends in
// 99. The double ones are four higher.
inline fn quote_size(bytes: u32, curl: u8) -> u32 {
  claim result <= 3

  is_straight = (bytes & 0xff == '"') | (bytes & 0xff == '\'')
  is_curly = bytes & 0xfb_ffff == (u32(curl) << 16) | 0x80e2
  if is_curly { 3 } else if is_straight { 1 } else { 0 }
}

const marker_starts = ["chap", "prol", "epil"].map(start => start.bytes.load_le32(0))
const versus = u32("vs".bytes.load_le16(0))
const title_ends = [" apt", " rof"].map(end => end.bytes.load_le32(0) >> 8)

// Whether these bytes may begin "Chapter", "Prologue" or "Epilogue". From a hyphen on, they may be
// anything.
pub inline fn may_be_marker(bytes: u32) -> Bool {
  from_fourth: u32 = if may_be_hyphen(bytes >> 24) { 0xff_ffff } else { 0xffff_ffff }
  from_third = if may_be_hyphen(bytes >> 16) { 0xffff } else { from_fourth }
  known = if may_be_hyphen(bytes >> 8) { 0xff } else { from_third }
  lowered = bytes | 0x2020_2020
  ((lowered ^ marker_starts[0]) & known == 0)
    | ((lowered ^ marker_starts[1]) & known == 0)
    | ((lowered ^ marker_starts[2]) & known == 0)
}

// A soft hyphen begins with C2, and U+2010 and U+2011 with E2.
inline fn may_be_hyphen(bytes: u32) -> Bool { (bytes & 0xff == '-') | (bytes & 0xdf == 0xc2) }

// Whether these bytes may end an initial, a title, "vs", "e.g" or "i.e".
inline fn may_end_abbreviation(bytes: u32) -> Bool {
  has_capital = (bytes >> 1) & ~bytes & 0x2020_2020 != 0
  ends_beyond_ascii = bytes >= 0x8000_0000
  has_capital | ends_beyond_ascii | (bytes >> 16 == versus) | ((bytes >> 16) & 0xff == '.')
}

// Whether these bytes may end a title that has a hyphen in it, and perhaps white space after that.
// One or two letters then follow a hyphen or two bytes that aren't ASCII letters, and three letters
// can only be the end of "Capt" or "Prof".
inline fn may_be_hyphenated(bytes: u32) -> Bool {
  others = ((bytes >> 1) | ~bytes) & 0x40_4040
  has_hyphen = ((bytes >> 8) & 0xff == '-') | ((bytes >> 16) & 0xff == '-')
  has_gap = others & (others >> 8) != 0
  has_hyphen | has_gap | (bytes >> 8 == title_ends[0]) | (bytes >> 8 == title_ends[1])
}
