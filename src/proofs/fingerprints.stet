// A fingerprint, worked out from the key alone. All that matters is that it never sees the padding.
part of keys

pub spec fn fingerprint_of(key: [u8]) -> u32 {
  u32.wrap(state_after(key, key.size.ceil_div(stride)))
}

spec fn state_after(key: [u8], strides: Int) -> u64 {
  decreases strides

  if strides <= 0 { return u64.wrap(key.size) }
  mixed(state_after(key, strides - 1) +% lanes_total(key, (strides - 1) * stride, 8))
}

spec fn lanes_total(key: [u8], at: Int, lanes: Int) -> u64 {
  require lanes <= 8
  decreases lanes

  if lanes <= 0 {
    0
  } else {
    lanes_total(key, at, lanes - 1) +% lane_sum(key, at, lanes - 1, 2)
  }
}

spec fn lane_sum(key: [u8], at: Int, lane: Int, halves: Int) -> u64 {
  require 0 <= lane < 8, halves <= 2
  decreases halves

  if halves <= 0 { return 0 }
  word = 8 * (halves - 1) + lane
  salted = word_at(key, at + 8 * word) ^ salts[word]
  lane_sum(key, at, lane, halves - 1) +% u64((salted & 0xffff_ffff) * (salted >> 32))
}

spec fn byte_at(key: [u8], at: Int) -> u8 { key.get(at) else 0 }

spec fn word_at(key: [u8], at: Int) -> u64 {
  range_list(at, at + 8).map(k => byte_at(key, k)).load_le64(0)
}

proof fn tail_masks_are_ones_and_zeros() {
  claim tail_masks.size == 2 * stride
  claim every k in 0..2 * stride {
    tail_masks[k] == if k < stride { 255 } else { 0 }
  }
}

proof fn mask_hides_padding(bytes: [u8], mask: [u8], from: Int, key: [u8], at: Int) {
  require 0 <= from, from + 8 <= bytes.size, from + 8 <= mask.size
  require every k in 0..8 { bytes[from + k] & mask[from + k] == byte_at(key, at + k) }
  claim bytes.load_le64(from) & mask.load_le64(from) == word_at(key, at)
}
