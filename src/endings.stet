// Recognizes the usual ways for a sentence to end, at many stops side by side.
//
// A usual ending is an ASCII stop, up to four bytes of white space and an ASCII capital, with
// perhaps a quote on either side of the space. Unless an abbreviation or a chapter marker may be
// there, it ends a sentence whether or not it ends a paragraph.
//
// Bytes are held eight to a u64 with the first one lowest, and nothing branches on them.

pub const batch_size = 64

// An ending's three places, in bytes after its stop. If it isn't usual, they're all 0.
pub data Ending { packed: u64 = 0 }

pub inline fn Ending.is_usual(self) -> Bool { @packed != 0 }
pub inline fn Ending.end(self) -> u8 { u8.wrap(@packed) }
pub inline fn Ending.next_start(self) -> u8 { u8.wrap(@packed >> 8) }
pub inline fn Ending.next_word(self) -> u8 { u8.wrap(@packed >> 16) }

// Finds the ending at each of these places, which needn't be stops.
pub simd fn recognize(text: [u8], places: [Size], edit endings: [Ending; batch_size]) {
  require places.size <= batch_size

  var fronts = [u64(0); batch_size], backs = [u64(0); batch_size]
  for k, at in places {
    if 4 <= at <= text.size - 12 {
      (fronts[k], backs[k]) = (text.load_le64(at - 4), text.load_le64(at + 4))
    }
  }

  for k in 0..batch_size { endings[k].packed = ending(fronts[k], backs[k]) }
}

// `front` has four bytes, the stop and three more. `back` has the eight after those.
inline fn ending(front: u64, back: u64) -> u64 {
  (stop, after_stop) = ((front >> 32) & 0xff, front >> 40)
  closing = quote_size(after_stop, 0x99)
  var rest = (after_stop >> (8 * closing)) | (back <<% (24 - 8 * closing)), spaces = u64(0)
  for _ in 0..4 {
    is_space = (rest & 0xff == ' ') | ((rest & 0xff) -% '\t' <= '\r' - '\t')
    rest = if is_space { rest >> 8 } else { rest }
    spaces = if is_space { spaces + 1 } else { spaces }
  }

  opening = quote_size(rest, 0x98)
  is_usual = ((stop == '.') | (stop == '!') | (stop == '?'))
    & (spaces > 0)
    & (((rest >> (8 * opening)) & 0xff) -% 'A' < 26)
    & (not may_be_marker(rest))
    & (not ((stop == '.') & (closing == 0) & may_end_abbreviation(front)))

  end = 1 + closing
  if is_usual {
    end | ((end + spaces) << 8) | ((end + spaces + opening) << 16)
  } else {
    0
  }
}

// Returns the size of the quote that these bytes begin with, or 0. It may be straight, or curly
// and facing the way that's given by the last byte of the single one: ‘ is E2 80 98, and ’ ends in
// 99. The double ones are four higher.
inline fn quote_size(bytes: u64, curl: u8) -> u64 {
  claim result <= 3

  is_straight = (bytes & 0xff == '"') | (bytes & 0xff == '\'')
  is_curly = bytes & 0xfb_ffff == (u64(curl) << 16) | 0x80e2
  if is_curly { 3 } else if is_straight { 1 } else { 0 }
}

const marker_starts = ["chap", "prol", "epil"].map(start => start.bytes.load_le64_padded())
const versus = "vs".bytes.load_le64_padded()

// Whether these bytes may begin "Chapter", "Prologue" or "Epilogue".
pub inline fn may_be_marker(bytes: u64) -> Bool {
  lowered = (bytes & 0xffff_ffff) | 0x2020_2020
  (lowered == marker_starts[0]) | (lowered == marker_starts[1]) | (lowered == marker_starts[2])
}

// Whether the first four of these bytes may end an initial, a title, "vs", "e.g" or "i.e".
inline fn may_end_abbreviation(bytes: u64) -> Bool {
  has_capital = (bytes >> 1) & ~bytes & 0x2020_2020 != 0
  ends_beyond_ascii = bytes & 0x8000_0000 != 0
  last_two = (bytes >> 16) & 0xffff
  has_capital | ends_beyond_ascii | (last_two == versus) | (last_two & 0xff == '.')
}
