// A row of bits that counts the ones before any position in constant time.

// Each run of four words has a running total, which adds an eighth to the size.
const words_per_total = 4

pub type Bits { words: List<u64>, totals: List<u32> }

// Packs one bit of each value, where 0 is the lowest.
pub simd fn Bits.of(values: [u32], bit: Int) -> Bits {
  require values.size <= u32.max_value(), 0 <= bit < 32

  // There's always a word and a total for the position after the last bit.
  var words = List<u64>(), totals = List<u32>(), ones = 0
  for start in 0..=values.size by 64 {
    if words.size % words_per_total == 0 { totals.push(u32(ones)) }
    var word = u64(0)
    for k, value in values[start..min(start + 64, values.size)] {
      word |= u64((value >> bit) & 1) << k
    }

    words.push(word)
    ones += word.count_ones()
  }

  Bits { words, totals }
}

pub fn Bits.ones_before(self, at: Size) -> Size {
  word = at / 64
  var ones = Int(@totals[word / words_per_total])
  for whole in @words[word - word % words_per_total..word] { ones += whole.count_ones() }
  ones + (@words[word] & ((u64(1) << (at % 64)) - 1)).count_ones()
}
