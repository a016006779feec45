// Which bytes are kept, and why packing them makes the keys. Nothing is proved of the events.
part of scan

spec fn byte_or_hyphen(text: [u8], at: Int) -> u8 { text.get(at) else '-' }

spec fn is_substituted(substituted: [u8], text: [u8]) -> Bool {
  substituted.size == text.size and every at in 0..text.size {
    substituted[at] == substitute_byte(
      byte_or_hyphen(text, at - 2),
      byte_or_hyphen(text, at - 1),
      text[at],
      byte_or_hyphen(text, at + 1),
      byte_or_hyphen(text, at + 2),
    )
  }
}

proof fn substitution_keeps_the_key(substituted: [u8], text: [u8], start: Int, end: Int) {
  require is_utf8(text), is_substituted(substituted, text), is_between_chars(text, start, end)
  claim is_utf8(substituted[start..end])
    and bare_key_of(substituted[start..end]) == bare_key_of(text[start..end])
  decreases end - start

  if start < end {
    next = start + utf8_width(text[start])
    substitution_keeps_the_key(substituted, text, next, end)
    char_is_substituted(substituted, text, start)
    utf8_join(substituted[start..next], substituted[next..end])
    key_spec.keys_join(substituted[start..next], substituted[next..end])
  }
}

proof fn char_is_substituted(substituted: [u8], text: [u8], at: Int) {
  require is_substituted(substituted, text), 0 <= at < text.size, utf8_whole(text, at)

  spec end = at + utf8_width(text[at])
  claim is_utf8(substituted[at..end])
  claim bare_key_of(substituted[at..end])
    == key_spec.key_of_char(utf8_point(text, at), text[at..end])

  typeset_bytes(text[at], byte_or_hyphen(text, at + 1), byte_or_hyphen(text, at + 2))
  if is_typeset(text[at], byte_or_hyphen(text, at + 1), byte_or_hyphen(text, at + 2)) {
    byte = filler(text[at + 2])
    prove substituted[at..end] == [byte, byte, byte]
  } else if text[at] is '"' | '\'' {
    prove substituted[at..end] == ['-']
  } else {
    prove substituted[at..end] == text[at..end]
  }
}

proof fn typeset_bytes(first: u8, second: u8, third: u8) {
  claim is_typeset(first, second, third)
    == (first == 0xe2
      and second == 0x80
      and third is 0x93 | 0x94 | 0x98..=0x9a | 0x9c..=0x9e | 0xa6)
}

// A key either has this character as it is, or leaves it out.
proof fn char_is_kept_or_left_out(substituted: [u8], text: [u8], at: Int) {
  require is_substituted(substituted, text), 0 <= at < substituted.size, utf8_whole(substituted, at)

  spec written = substituted[at..at + utf8_width(substituted[at])]
  claim key_spec.key_of_char(utf8_point(substituted, at), written)
    == if wrapping_at(substituted, at) == 0 { written } else { [] }
}

// The size of the character that starts here if keys leave it out, and otherwise 0.
spec fn wrapping_at(text: [u8], at: Int) -> Int {
  claim 0 <= result <= 3

  is_left_out = 0 <= at < text.size and utf8_whole(text, at) and is_wrapping(utf8_point(text, at))
  if is_left_out { utf8_width(text[at]) } else { 0 }
}

// Whether a byte is kept, once the characters beyond ASCII that start before `done` are decoded.
spec fn is_kept_by(text: [u8], done: Int, at: Int) -> Bool {
  0 <= at < text.size
    and wrapping_at(text, at) != 1
    and (at >= done or wrapping_at(text, at) == 0)
    and (at - 1 >= done or wrapping_at(text, at - 1) <= 1)
    and (at - 2 >= done or wrapping_at(text, at - 2) <= 2)
}

spec fn is_kept(text: [u8], at: Int) -> Bool { is_kept_by(text, at + 1, at) }

spec fn kept_before(text: [u8], end: Int) -> Int {
  decreases end
  claim result >= 0

  if end <= 0 { 0 } else { kept_before(text, end - 1) + Int(is_kept(text, end - 1)) }
}

// The bytes are the text's from this block on, and then padding.
spec fn is_copy(bytes: [u8], text: [u8], first: Int) -> Bool {
  every at in 0..bytes.size { bytes[at] == (text.get(64 * first + at) else '-') }
}

spec fn is_marked(block: Block, text: [u8], number: Int) -> Bool {
  every k in 0..64 {
    has_bit(block.kept, k) == is_kept_by(text, 0, 64 * number + k)
      and (has_bit(block.unusual, k) or wrapping_at(text, 64 * number + k) <= 1)
  }
}

spec fn has_kept(blocks: [Block], at: Int) -> Bool {
  0 <= at < 64 * blocks.size and has_bit(blocks[at / 64].kept, at % 64)
}

spec fn have_kept(blocks: [Block], text: [u8], done: Int) -> Bool {
  every at in 0..64 * blocks.size { has_kept(blocks, at) == is_kept_by(text, done, at) }
}

spec fn are_settled(blocks: [Block], text: [u8], first: Int) -> Bool {
  every number in 0..blocks.size {
    start = 64 * (first + number)
    blocks[number].kept_before == kept_before(text, start)
      and every k in 0..64 { has_bit(blocks[number].kept, k) == is_kept(text, start + k) }
  }
}

// The kept bytes of start..end are at the front of `packed`.
spec fn has_packed(packed: [u8], text: [u8], start: Int, end: Int) -> Bool {
  every at in start..end {
    if is_kept(text, at) {
      packed.get(kept_before(text, at) - kept_before(text, start)) == text[at]
    }
  }
}

spec fn is_packed(keys: [u8], text: [u8], end: Int) -> Bool { has_packed(keys, text, 0, end) }

proof fn mask_counts_kept(mask: u64, text: [u8], start: Int, size: Int, bits: Int) {
  require 0 <= start, 0 <= size, 0 <= bits <= 64
  require every k in 0..64 { has_bit(mask, k) == (k < size and is_kept(text, start + k)) }
  claim count_ones(mask, bits)
    == kept_before(text, start + min(size, bits)) - kept_before(text, start)
  decreases bits

  if bits > 0 {
    mask_counts_kept(mask, text, start, size, bits - 1)
    prove count_ones(mask, bits) == count_ones(mask, bits - 1) + Int(has_bit(mask, bits - 1))
  }
}

proof fn byte_of_mask(mask: u64, group: Int) {
  require 0 <= group < 8
  claim every k in 0..64 {
    has_bit(u8.wrap(mask >> (8 * group)), k) == (k < 8 and has_bit(mask, 8 * group + k))
  }
}

fn is_shuffled_forward(mask: u8, k: Int) -> Bool {
  require 0 <= k < 8

  (mask >> k) & 1 == 0 or shuffles[mask][(u64(mask) & ((u64(1) << k) - 1)).count_ones()] == k
}

const are_shuffles_right =
  List.filled_by(256 * 8, n => n).all(n => is_shuffled_forward(u8(n / 8), n % 8))

proof fn shuffle_finds_kept_byte(mask: u8, k: Int) {
  require 0 <= k < 8, has_bit(mask, k)
  claim shuffles[mask][count_ones(mask, k)] == k

  prove are_shuffles_right
  prove List.filled_by(256 * 8, n => n)[8 * mask + k] == 8 * mask + k
  prove is_shuffled_forward(mask, k)
  prove (u64(mask) & ((u64(1) << k) - 1)).count_ones() == count_ones(mask, k) by { cases k }
}

proof fn group_is_packed(
  before: [u8],
  after: [u8],
  source: [u8; 16],
  mask: u8,
  text: [u8],
  start: Int,
  from: Int,
) {
  spec count = kept_before(text, from) - kept_before(text, start)

  require 0 <= start <= from, 0 <= count, count + 8 <= after.size, before.size == after.size
  require has_packed(before, text, start, from), every at in 0..count { after[at] == before[at] }
  require every k in 0..64 { has_bit(mask, k) == (k < 8 and is_kept(text, from + k)) }
  require every k in 0..8 { source[k] == (text.get(from + k) else '-') }
  require every k in 0..8 { after[count + k] == source[shuffles[mask][k] & 15] }

  claim has_packed(after, text, start, from + 8)

  prove every at in start..from + 8 {
    if is_kept(text, at) {
      after.get(kept_before(text, at) - kept_before(text, start)) == text[at]
    }
  } by {
    if at < from {} else {
      mask_counts_kept(mask, text, from, 8, at - from)
      shuffle_finds_kept_byte(mask, at - from)
    }
  }
}

proof fn block_is_packed(before: [u8], after: [u8], text: [u8], start: Int) {
  spec count = kept_before(text, start)

  require 0 <= start, count + 64 <= after.size, before.size == after.size
  require is_packed(before, text, start), every at in 0..count { after[at] == before[at] }
  require has_packed(after[count..][..64], text, start, start + 64)

  claim is_packed(after, text, start + 64)
}

proof fn packed_bytes_are_the_key(keys: [u8], text: [u8], written: [u8], start: Int, end: Int) {
  require is_substituted(text, written)
  require is_utf8(text), is_packed(keys, text, text.size), is_between_chars(text, start, end)

  spec key = bare_key_of(text[start..end])
  claim key.size == kept_before(text, end) - kept_before(text, start)
  claim every k in 0..key.size { keys.get(kept_before(text, start) + k) == key[k] }

  decreases end - start

  if start < end {
    utf8_rest(text[start..end])
    width = utf8_width(text[start])
    packed_bytes_are_the_key(keys, text, written, start + width, end)
    char_is_kept_or_left_out(text, written, start)
    prove every at in start..start + width { is_kept(text, at) == (wrapping_at(text, start) == 0) }
    prove every at in start..start + width + 1 {
      kept_before(text, at)
        == kept_before(text, start) + if wrapping_at(text, start) == 0 { at - start } else { 0 }
    }
  }
}
