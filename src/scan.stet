// Reads a text in vectors, to find where a sentence may end and to make the keys.
part proofs/scan

import masks
import ./characters { comes_with_wrapping, is_between_chars, is_stop, line_breaks }
import ./key_spec { bare_key_of, is_wrapping }
import ./keys { Padded, stride }
import ./sentences

// A block is 64 bytes, and is read with a few of the bytes after it.
const block_reach = 72

// The masks have a bit for each byte.
data Block {
  kept: u64 = 0,  // The bytes that are in a key.
  events: u64 = 0,
  unusual: u64 = 0,  // The characters that have to be decoded before the other masks are right.
  kept_before: Size = 0,
}

pub type Scan {
  // Every stop, and every line break that a blank line may follow. Each byte of `…` is one.
  pub readonly events: List<Size>,

  // The whole text's bare key, and then padding.
  keys: List<u8>,
  blocks: List<Block>,
  pub readonly text: ProofOnly<List<u8>>,
  substituted: ProofOnly<List<u8>>,
}
  claim is_utf8(@text) and is_substituted(@substituted, @text)
  claim @blocks.size == @substituted.size / 64 + 1 and are_settled(@blocks, @substituted, 0)
  claim is_packed(@keys, @substituted, @substituted.size)

pub fn Scan.new(written: Str) -> Scan {
  claim result.text == written.bytes

  text = with_substitutes(written)

  // The last block or two are read from a copy, which is padded with what no key has.
  whole = max(text.size - 8, 0) / 64
  var tail = [u8('-'); 64 + block_reach]
  tail[..text.size - 64 * whole].copy_from(text[64 * whole..])

  var blocks = List.filled(text.size / 64 + 1, Block {})
  mark(text, edit blocks[..whole], proof_only(text), proof_only(0))
  mark(tail, edit blocks[whole..], proof_only(text), proof_only(whole))

  (kept, event_count) = settle(text, edit blocks)

  var keys = List.filled(kept + stride, u8(0))
  pack(text, blocks[..whole], edit keys, proof_only(text), proof_only(0))
  pack(tail, blocks[whole..], edit keys, proof_only(text), proof_only(whole))
  Scan {
    events: list_events(blocks, event_count),
    keys,
    blocks,
    text: proof_only(written.bytes),
    substituted: proof_only(text),
  }
}

// Returns the key of the text at start..end, with its accents as they were typed.
pub inline fn Scan.bare_key(self, start: Size, end: Size) -> Padded {
  claim if is_between_chars(@text, start, end) { result.text() == bare_key_of(@text[start..end]) }

  proof if is_between_chars(@text, start, end) {
    substitution_keeps_the_key(@substituted, @text, start, end)
    substitution_keeps_the_key(@substituted, @text, 0, @text.size)
    packed_bytes_are_the_key(@keys, @substituted, @text, start, end)
  }

  from = @key_offset(start)
  Padded { bytes: @keys[from..], size: @key_offset(end) - from }
}

// Returns where a place in the text is among the keys.
inline fn Scan.key_offset(self, at: Size) -> Size {
  claim result == kept_before(@substituted, at)

  block = @blocks[at / 64]
  proof mask_counts_kept(
    block.kept & ((u64(1) << (at % 64)) - 1),
    @substituted,
    at - at % 64,
    at % 64,
    64,
  )
  block.kept_before + (block.kept & ((u64(1) << (at % 64)) - 1)).count_ones()
}

// Returns the text with a hyphen for each byte of its quotes and dashes, and a dot for each byte of
// an ellipsis, so that nothing moves and a key only has to leave bytes out.
simd fn with_substitutes(text: [u8]) -> List<u8> {
  claim is_substituted(result, text)

  padded = concat(["--", text, "--"])
  var substituted = List.filled(text.size, u8(0))
  for at, edit byte in substituted {
    byte =
      substitute_byte(padded[at], padded[at + 1], padded[at + 2], padded[at + 3], padded[at + 4])
  }

  substituted
}

// Takes a byte, with the two on each side of it.
inline fn substitute_byte(earlier: u8, previous: u8, c: u8, next: u8, later: u8) -> u8 {
  from_ascii = if (c == '"') | (c == '\'') { '-' } else { c }
  from_third = if is_typeset(earlier, previous, c) { filler(c) } else { from_ascii }
  from_second = if is_typeset(previous, c, next) { filler(next) } else { from_third }
  if is_typeset(c, next, later) { filler(later) } else { from_second }
}

// Each is E2 80 and then a byte that differs from the others' in its low four bits.
const typeset_ends = byte_set("“”„‘’‚…–—".char_list().map(c => "{c}"[2]))

inline fn filler(end: u8) -> u8 {
  if end == "…"[2] { '.' } else { '-' }
}

inline fn is_typeset(first: u8, second: u8, third: u8) -> Bool {
  (first == 0xe2) & (second == 0x80) & is_in(typeset_ends, third)
}

// Sets the masks as if every character beyond ASCII were an ordinary letter.
simd fn mark(bytes: [u8], edit blocks: [Block], text: ProofOnly<List<u8>>, first: ProofOnly<Size>) {
  proved require is_copy(bytes, text, first)
  claim every number in 0..blocks.size { is_marked(blocks[number], text, first + number) }

  for number, edit block in blocks {
    // Each block is marked by itself.
    invariant every done in 0..number { is_marked(blocks[done], text, first + done) }

    window = bytes[64 * number..][..block_reach]
    var row = [u8(0); 64]
    for k in 0..64 { row[k] = window[k] }

    block.kept = masks.bitmask_x64(k => (not is_in(spaces, row[k])) & (row[k] != '-'))
    block.events = masks.bitmask_x64(k => is_event(row[k], window[k + 1]))
    block.unusual = masks.bitmask_x64(k => is_unusual(row[k]))
  }
}

// A set of bytes that all differ in their low four bits, so that one shuffle can look them up.
type ByteSet = [u8; 16]

fn byte_set(members: [u8]) -> ByteSet {
  var set = [members[0]; 16]
  for member in members { set[member & 15] = member }
  set
}

inline fn is_in(set: ByteSet, c: u8) -> Bool { set[c & 15] == c }

const spaces = byte_set(" \t\n\u{b}\u{c}\r")
const stops = byte_set(".!?")
const unusual_first_bytes = byte_set([0xc2, 0xd6, 0xd8, 0xdb, 0xdc, 0xe0, 0xe1, 0xe3, 0xea, 0xef])
const more_unusual_first_bytes = byte_set([0xdf, 0xe2, 0xf0])

inline fn is_event(c: u8, next: u8) -> Bool {
  ends_line = (c == '\n') | ((c == '\r') & (next != '\n'))
  is_in(stops, c) | (ends_line & (next <= ' '))
}

// Whether a character that begins with this byte may be a stop, or be left out of a key.
inline fn is_unusual(first: u8) -> Bool {
  is_in(unusual_first_bytes, first) | is_in(more_unusual_first_bytes, first)
}

// Corrects the masks for the unusual characters, and counts the kept bytes and the events.
simd fn settle(text: [u8], edit blocks: [Block]) -> (Size, Size) {
  proved require every number in 0..blocks.size { is_marked(blocks[number], text, number) }
  claim are_settled(blocks, text, 0)

  for number in 0..blocks.size {
    // Every unusual character before this block has been decoded.
    invariant have_kept(blocks, text, 64 * number)

    var rest = blocks[number].unusual
    spec var done = 64 * number
    while rest != 0 {
      invariant 64 * number <= done <= 64 * number + 64 and have_kept(blocks, text, done)
      invariant every k in 0..64 {
        has_bit(rest, k) == (has_bit(blocks[number].unusual, k) and 64 * number + k >= done)
      }

      spec place = 64 * number + masks.first_set_bit(rest)
      prove every at in done..place { wrapping_at(text, at) <= 1 } by {
        prove not has_bit(rest, at - 64 * number)
      }

      mark_char(text, 64 * number + masks.first_set_bit(rest), edit blocks)
      rest = masks.clear_first_set_bit(rest)
      spec done = place + 1
    }

    prove every at in done..64 * number + 64 { wrapping_at(text, at) <= 1 } by {
      prove not has_bit(rest, at - 64 * number)
    }
  }

  var kept: Size = 0, events: Size = 0
  for _number, edit block in blocks {
    invariant kept == kept_before(text, 64 * _number)

    proof mask_counts_kept(block.kept, text, 64 * _number, 64, 64)
    block.kept_before = kept
    kept += block.kept.count_ones()
    events += block.events.count_ones()
  }

  (kept, events)
}

fn mark_char(text: [u8], at: Size, edit blocks: [Block]) {
  proved require have_kept(blocks, text, at)
  claim have_kept(blocks, text, at + 1)
  claim every number in 0..blocks.size { blocks[number].unusual == (old blocks)[number].unusual }

  (c, size) = text.decode_char(at) else panic("the text is valid UTF-8")
  prove wrapping_at(text, at) == if is_wrapping(Int(c)) { size } else { 0 }
  if is_stop(c) { blocks[at / 64].events |= bit(at) }
  if c.is_space() and at > 0 and line_breaks.has(text[at - 1]) {
    blocks[(at - 1) / 64].events |= bit(at - 1)
  }

  if comes_with_wrapping(c) {
    for byte in at..at + size {
      invariant every other in 0..64 * blocks.size {
        has_kept(blocks, other) == (is_kept_by(text, at, other) and not (at <= other < byte))
      }

      blocks[byte / 64].kept &= ~bit(byte)
    }
  }
}

inline fn bit(at: Size) -> u64 { u64(1) << (at % 64) }

// It stores three for every block and lets the next overwrite the spare ones, since a loop that
// stopped at the last would mispredict for most blocks.
simd fn list_events(blocks: [Block], count: Size) -> List<Size> {
  var events = List<Size>.filled(count + 3, 0), listed = 0
  for number, block in blocks {
    var rest = block.events
    edit three = events[listed..][..3]
    for k in 0..3 {
      three[k] = 64 * number + masks.first_set_bit(rest)
      rest = masks.clear_first_set_bit(rest)
    }

    listed += block.events.count_ones() - rest.count_ones()
    while rest != 0 {
      events[listed] = 64 * number + masks.first_set_bit(rest)
      (rest, listed) = (masks.clear_first_set_bit(rest), listed + 1)
    }
  }

  events.truncate(count)
  events
}

// For each mask of eight bytes, the shuffle that brings the kept ones to the front.
const shuffles: List<[u8; 8]> = List.filled_by(256, kept => {
  var order = [u8(0); 8], count = 0
  for k in 0..8 {
    order[count] = u8(k)
    count += (kept >> k) & 1
  }

  order
})

// Copies the blocks' kept bytes to their places among the keys.
simd fn pack(
  bytes: [u8],
  blocks: [Block],
  edit keys: [u8],
  text: ProofOnly<List<u8>>,
  first: ProofOnly<Size>,
) {
  proved require is_copy(bytes, text, first)
    and are_settled(blocks, text, first)
    and is_packed(keys, text, 64 * first)
  claim is_packed(keys, text, 64 * (first + blocks.size))

  for number, block in blocks {
    spec (start, earlier) = (64 * (first + number), keys)
    window = bytes[64 * number..][..block_reach]
    edit packed = keys[block.kept_before..][..64]
    var count = 0
    for group in 0..8 {
      invariant count == kept_before(text, start + 8 * group) - block.kept_before
      invariant has_packed(packed, text, start, start + 8 * group)

      var source = [u8(0); 16]
      for k in 0..16 { source[k] = window[8 * group + k] }
      mask = u8.wrap(block.kept >> (8 * group))
      order = shuffles[mask]
      spec (from, unpacked) = (start + 8 * group, packed)
      prove every k in 0..8 { source[k] == (text.get(from + k) else '-') }
      proof byte_of_mask(block.kept, group)
      for k in 0..8 { packed[count + k] = source[order[k] & 15] }
      proof group_is_packed(unpacked, packed, source, mask, text, start, from)
      proof mask_counts_kept(mask, text, from, 8, 64)
      count += mask.count_ones()
    }

    proof block_is_packed(earlier, keys, text, start)
  }
}
