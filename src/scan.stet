// One pass over a text in vectors, which finds where a sentence may end and makes the keys.
import masks
import ./keys { Padded, stride }
import ./sentences

// A block is 64 bytes, and is read with a few of the bytes after it.
const block_reach = 72

// Which of a block's bytes are in a key, and how many were before it.
data Block { kept: u64, kept_before: Size }

pub type Scan {
  // Every stop, and the start of every line that begins with white space and so may be blank.
  pub readonly events: List<Size>,

  // The text without what `sentences.key` leaves out, and then padding.
  keys: List<u8>,
  blocks: List<Block>,
}

// What one block tells the next.
data Progress {
  events: Size = 0,
  kept: Size = 0,
  after_lf: u64 = 0,
  after_cr: u64 = 0,
  dropped: u64 = 0,  // The rest of a character that began in the block before.
}

pub fn Scan.new(text: Str) -> Scan {
  var scan = Scan {
    events: List.filled(text.size / 32 + 64, 0),
    keys: List.filled(text.size + 64 + stride, u8(0)),
    blocks: List.filled(text.size / 64 + 1, Block { kept: 0, kept_before: 0 }),
  }

  // The last block or two are read from a copy, which is padded with what no key has.
  whole = max(text.size - 8, 0) / 64
  var tail = [u8('-'); 64 + block_reach]
  tail[..text.size - 64 * whole].copy_from(text.bytes[64 * whole..])

  var progress = Progress {}
  progress =
    add_blocks(text, 0, progress, edit scan.blocks[..whole], edit scan.events, edit scan.keys)
  progress = add_blocks(
    tail,
    64 * whole,
    progress,
    edit scan.blocks[whole..],
    edit scan.events,
    edit scan.keys,
  )
  scan.events.truncate(progress.events)
  scan
}

// Returns the key of the text at start..end.
pub inline fn Scan.key(self, start: Size, end: Size) -> Padded {
  from = @key_offset(start)
  Padded { bytes: @keys[from..], size: @key_offset(end) - from }
}

// Returns where a place in the text is among the keys.
inline fn Scan.key_offset(self, at: Size) -> Size {
  block = @blocks[at / 64]
  block.kept_before + (block.kept & ((u64(1) << (at % 64)) - 1)).count_ones()
}

pub inline fn is_ascii_space(c: u8) -> Bool { (c == ' ') | (c -% '\t' <= '\r' - '\t') }
pub inline fn is_ascii_stop(c: u8) -> Bool { (c == '.') | (c == '!') | (c == '?') }

// Whether a character with these first and third bytes may be a stop, or be left out of a key. Most
// alphabets, Chinese characters, long dashes and curly quotes are known to be neither.
inline fn is_unusual(first: u8, third: u8) -> Bool {
  is_punctuation = (first == 0xe2) & (third -% 0x93 <= 0x9e - 0x93)
  (first >= 0xc0)
    & (first -% 0xc3 > 0xd7 - 0xc3)
    & (first -% 0xe4 > 0xee - 0xe4)
    & (not is_punctuation)
}

simd fn add_blocks(
  bytes: [u8],
  offset: Size,
  before: Progress,
  edit blocks: [Block],
  edit events: List<Size>,
  edit keys: [u8],
) -> Progress {
  var now = before
  for number, edit block in blocks {
    window = bytes[64 * number..][..block_reach]
    var row = [u8(0); 64]
    for k in 0..64 { row[k] = window[k] }

    var spaces = masks.bitmask_x64(k => is_ascii_space(row[k]))
    var stops = masks.bitmask_x64(k => is_ascii_stop(row[k]))
    var dropped = spaces | masks.bitmask_x64(k => row[k] == '-') | now.dropped
    now.dropped = 0
    unusual = masks.bitmask_x64(k => is_unusual(row[k], window[k + 2]))
    if unusual != 0 {
      found = classify(window, unusual)
      (spaces, stops) = (spaces | found.spaces, stops | found.stops)
      (dropped, now.dropped) = (dropped | found.dropped, found.dropped_after)
    }

    (lfs, crs) = (masks.bitmask_x64(k => row[k] == '\n'), masks.bitmask_x64(k => row[k] == '\r'))
    line_starts = (lfs <<% 1) | now.after_lf | (((crs <<% 1) | now.after_cr) & ~lfs)
    (now.after_lf, now.after_cr) = (lfs >> 63, crs >> 63)

    if events.size < now.events + 64 { events.grow_to(2 * now.events + 64, 0) }
    found = stops | (line_starts & spaces)
    list_bits(found, offset + 64 * number, edit events[now.events..][..64])
    now.events += found.count_ones()

    block = Block { kept: ~dropped, kept_before: now.kept }
    pack(window, ~dropped, edit keys[now.kept..][..block_reach])
    now.kept += (~dropped).count_ones()
  }

  now
}

data Unusual { stops: u64 = 0, spaces: u64 = 0, dropped: u64 = 0, dropped_after: u64 = 0 }

// Decodes the characters that begin at these bits.
fn classify(window: [u8], starts: u64) -> Unusual {
  var found = Unusual {}, rest = starts
  while rest != 0 {
    at = masks.first_set_bit(rest)
    (c, size) = window.decode_char(at) else panic("a Str is valid UTF-8")
    if sentences.is_stop(c) { found.stops |= u64(1) << at }
    if c.is_space() { found.spaces |= u64(1) << at }
    if sentences.comes_with_wrapping(c) {
      for byte in at..at + size {
        if byte < 64 {
          found.dropped |= u64(1) << byte
        } else {
          found.dropped_after |= u64(1) << (byte - 64)
        }
      }
    }

    rest = masks.clear_first_set_bit(rest)
  }

  found
}

// Lists the positions of a word's set bits, and may overwrite what's after them. It always does
// three, since a loop that stopped at the last one would mispredict for most words.
inline fn list_bits(word: u64, start: Size, edit positions: [Size]) {
  require positions.size == 64

  var rest = word
  for at in 0..3 {
    positions[at] = start + masks.first_set_bit(rest)
    rest = masks.clear_first_set_bit(rest)
  }

  var at = 3
  while rest != 0 {
    positions[at] = start + masks.first_set_bit(rest)
    (rest, at) = (masks.clear_first_set_bit(rest), at + 1)
  }
}

// For each mask of eight bytes, the shuffle that brings the kept ones to the front.
const shuffles: List<[u8; 8]> = List.filled_by(256, kept => {
  var order = [u8(0); 8], count = 0
  for k in 0..8 {
    order[count] = u8(k)
    count += (kept >> k) & 1
  }

  order
})

// Copies a block's kept bytes, and may overwrite what's after them.
inline fn pack(window: [u8], kept: u64, edit packed: [u8]) {
  require window.size == block_reach, packed.size == block_reach

  var count = 0
  for group in 0..8 {
    var source = [u8(0); 16]
    for k in 0..16 { source[k] = window[8 * group + k] }
    mask = u8.wrap(kept >> (8 * group))
    order = shuffles[mask]
    for k in 0..8 { packed[count + k] = source[order[k] & 15] }
    count += mask.count_ones()
  }
}
