// Makes a sentence's key, and hashes and compares keys in vectors without building a Text for
// each. key_spec.stet defines a key for the proofs.
part proofs/fingerprints, proofs/keys

import masks
import unicode
import ./characters { is_ignored }
import ./key_spec { bare_key_of, key_of }

// Two sentences match when their keys are equal. Spaces and hyphens are left out altogether, as
// nothing in a wrapped text says whether "re-" and "cover" were "recover" or "re-cover". So are
// dashes, which may be typed as hyphens, and quotes, which move when a speech gains a sentence.
//
// This is the plain way to make one. Most are made in scan.stet, and compared below as written.
pub fn key(sentence: Str) -> Text {
  claim result.bytes == key_of(sentence)

  unicode.nfc(bare_key(sentence))
}

// A key whose accents are still as they were typed.
pub fn bare_key(sentence: Str) -> Text {
  claim result.bytes == bare_key_of(sentence)

  var kept = ""
  kept.reserve(sentence.size)
  for c in sentence.chars {
    invariant kept.bytes + bare_key_of(_rest) == bare_key_of(sentence)

    if c == '…' { kept.add("...") } else if not is_ignored(c) { kept.push_char(c) }
  }

  kept
}

// Most sentences are shorter than this, so their loops here have one pass and never mispredict.
pub const stride = 128

// The first `size` bytes are the text. The rest mean nothing, but let it be read in whole vectors.
pub data Padded { bytes: [u8], size: Size } where size + stride <= bytes.size

pub spec fn Padded.text(self) -> [u8] { @bytes[..@size] }

// Ones and then zeros, from which a mask of any length can be read.
const tail_masks: List<u8> = List.filled(stride, u8(255)) + List.filled(stride, u8(0))

// Arbitrary numbers, so that a word counts differently in each place.
const salts: List<u64> = List.filled_by(stride / 8, at => mixed(mixed(u64(at + 1))))

inline fn mixed(value: u64) -> u64 {
  spread = value *% 0x9e37_79b9_7f4a_7c15
  spread ^ (spread >> 32)
}

// Whatever their padding is, equal keys have equal fingerprints.
pub proof fn equal_keys_have_equal_fingerprints(left: Padded, right: Padded) {
  require left.text() == right.text()
  claim fingerprint(left) == fingerprint(right)
}

// Other keys seldom have the same fingerprint, but it never decides a match by itself.
pub inline fn fingerprint(key: Padded) -> u32 {
  claim result == fingerprint_of(key.text())

  var state = u64(key.size)
  spec var done = 0
  for at in 0..key.size by stride {
    invariant at == done * stride
      and done <= key.size.ceil_div(stride)
      and state == state_after(key.text(), done)

    bytes = key.bytes[at..at + stride]
    mask = tail_masks[stride - min(key.size - at, stride)..][..stride]

    prove every k in 0..stride {
      mask[k] == if at + k < key.size { 255 } else { 0 }
    } by {
      tail_masks_are_ones_and_zeros()
    }

    // As in the NH hash, each salted word's halves are multiplied together.
    var sums = [u64(0); 8]
    for half in 0..2 {
      for k in 0..8 {
        invariant every lane in 0..8 {
          sums[lane] == lane_sum(key.text(), at, lane, half + Int(lane < k))
        }

        word = 8 * half + k
        proof mask_hides_padding(bytes, mask, 8 * word, key.text(), at + 8 * word)
        salted = (bytes.load_le64(8 * word) & mask.load_le64(8 * word)) ^ salts[word]
        sums[k] +%= (salted & 0xffff_ffff) * (salted >> 32)
      }
    }

    var total = u64(0)
    for k in 0..8 {
      invariant total == lanes_total(key.text(), at, k)

      total +%= sums[k]
    }

    state = mixed(state +% total)
    spec done += 1
  }

  u32.wrap(state)
}

// Returns the fingerprint of the key that a bare one becomes once its accents are composed.
pub inline fn composed_fingerprint(bare: Padded) -> u32 {
  claim result == fingerprint_of(unicode.nfc_spec(bare.text()))

  if may_have_separate_accent(bare) { fingerprint_in_nfc(bare) } else { fingerprint(bare) }
}

// The separate accents start at U+0300, whose first byte is CC. Looking at the padding too saves a
// branch, and at worst composes a key that didn't need it.
inline fn may_have_separate_accent(bare: Padded) -> Bool {
  claim result or every byte in bare.text() { byte < 0xcc }

  for at in 0..bare.size by stride {
    bytes = bare.bytes[at..at + stride]
    found = masks.bitmask_x64(k => max(bytes[k], bytes[64 + k]) >= 0xcc)
    if found != 0 { return true }
  }

  false
}

simd fn fingerprint_in_nfc(bare: Padded) -> u32 {
  claim result == fingerprint_of(unicode.nfc_spec(bare.text()))

  text = bare.bytes[..bare.size].utf8() else panic("a key has whole characters")
  composed = unicode.nfc(text)
  if composed == text { return fingerprint(bare) }
  fingerprint(Padded { bytes: concat([composed, [u8(0); stride]]), size: composed.size })
}

// Whether two sentences, as they're written, have the same key.
pub inline fn is_same_sentence(left: Padded, right: Padded) -> Bool {
  claim if is_utf8(left.text()) and is_utf8(right.text()) {
    result == (key_of(left.text()) == key_of(right.text()))
  }

  proof alike_start_is_ignored(left.text(), right.text(), left.size)
  if left.size == right.size and alike_size(left.bytes, right.bytes) >= left.size { return true }
  is_same_but_for_typing(left, right)
    or have_same_key(left.bytes[..left.size], right.bytes[..right.size])
}

// Passes over wrapping, dashes, quotes and retyped dots, and gives up at any other difference.
simd fn is_same_but_for_typing(left: Padded, right: Padded) -> Bool {
  spec are_valid = is_utf8(left.text()) and is_utf8(right.text())
  spec is_same = bare_key_of(left.text()) == bare_key_of(right.text())
  claim if are_valid and result { is_same }

  (left_text, right_text) = (left.bytes[..left.size], right.bytes[..right.size])
  var i: Size = 0, j: Size = 0
  loop {
    invariant if are_valid { is_utf8(left_text[i..]) and is_utf8(right_text[j..]) }
    invariant if are_valid {
      is_same == (bare_key_of(left_text[i..]) == bare_key_of(right_text[j..]))
    }

    spec (left_rest, right_rest) = (left_text[i..], right_text[j..])
    var alike =
      min(alike_size(left.bytes[i..], right.bytes[j..]), min(left.size - i, right.size - j))
    spec most = alike
    while alike > 0 and i + alike < left.size and is_inside_char(left_text[i + alike]) {
      invariant 0 <= alike <= most
        and every k in alike + 1..most + 1 { is_continuation_byte(left_rest, k) }

      alike -= 1
    }

    proof alike_start_is_ignored(left_rest, right_rest, alike)
    (i, j) = (i + alike, j + alike)
    if i == left.size and j == right.size { return true }

    are_dots = starts_with_dots(left_text[i..]) and starts_with_dots(right_text[j..])
    (left_skip, right_skip) = if are_dots {
      (3, 3)
    } else {
      (ignored_size(left_text, i), ignored_size(right_text, j))
    }

    if alike + left_skip + right_skip == 0 { return false }
    (i, j) = (i + left_skip, j + right_skip)
  }
}

// It's slow, but as the fingerprints agree, it seldom comes to this unless accents were retyped. A
// text isn't UTF-8 only if its file has changed.
fn have_same_key(left: [u8], right: [u8]) -> Bool {
  claim if is_utf8(left) and is_utf8(right) { result == (key_of(left) == key_of(right)) }

  key(left.utf8() else return false) == key(right.utf8() else return false)
}

// Returns how many of the first `stride` bytes agree, taking a line feed for a space.
inline fn alike_size(left: [u8], right: [u8]) -> Size {
  require left.size >= stride, right.size >= stride
  claim result <= stride and are_alike(left, right, result)
  claim result == stride or line_feed_as_space(left[result]) != line_feed_as_space(right[result])

  first = masks.first_set_bit(
    masks.bitmask_x64(k => line_feed_as_space(left[k]) != line_feed_as_space(right[k]))
  )
  second =
    masks.bitmask_x64(k => line_feed_as_space(left[64 + k]) != line_feed_as_space(right[64 + k]))
  first + (first / 64) * masks.first_set_bit(second)
}

inline fn line_feed_as_space(c: u8) -> u8 {
  if c == '\n' { ' ' } else { c }
}

fn is_inside_char(c: u8) -> Bool { c & 0xc0 == 0x80 }

// Returns the size of the character here if keys leave it out, and otherwise 0.
fn ignored_size(text: [u8], at: Size) -> Size {
  proved require at <= text.size
  claim at + result <= text.size and bare_key_of(text[at + result..]) == bare_key_of(text[at..])
  claim if is_utf8(text[at..]) { is_utf8(text[at + result..]) }

  if text.decode_char(at) is some((c, size)) and is_ignored(c) { size } else { 0 }
}

// An ellipsis has three bytes, however it's typed.
inline fn starts_with_dots(text: [u8]) -> Bool {
  claim if is_utf8(text) and result {
    text.size >= 3
      and is_utf8(text[3..])
      and bare_key_of(text) == "...".bytes + bare_key_of(text[3..])
  }

  text.starts_with("...") or text.starts_with("…")
}
