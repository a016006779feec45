// Looks through a text in vectors, so that one which can have no "Chapter" or # marker needn't be
// split to find that out.
import masks
import ./headings

// Whether a text has a # or the letters of "chapter". This is far quicker than splitting it.
pub simd fn may_have_chapter_or_hash(text: Str) -> Bool {
  if text.has('#') { return true }
  padded = concat([text, [u8(0); 66]])
  for start in 0..text.size by 64 {
    window = padded[start..][..66]
    var places = masks.bitmask_x64(k => may_start_chapter(window[k], window[k + 1], window[k + 2]))
    while places != 0 {
      if headings.starts_with_chapter(text[start + masks.first_set_bit(places)..]) { return true }
      places = masks.clear_first_set_bit(places)
    }
  }

  false
}

inline fn may_start_chapter(first: u8, second: u8, third: u8) -> Bool {
  goes_on = (second | 0x20 == 'h') & ((third | 0x20 == 'a') | may_be_hyphen(third))
  (first | 0x20 == 'c') & (goes_on | may_be_hyphen(second))
}

inline fn may_be_hyphen(byte: u8) -> Bool { (byte == '-') | (byte >= 0x80) }
