// A wavelet matrix: a packed list of numbers that counts those up to a limit in any range.
//
// It has a level for each bit of the numbers, highest first. After each level the numbers are put
// in a new order, with those that had a 0 there before those that had a 1. The part of a range that
// had either bit is then a range again, so a count takes one step for each level.
import ./bits { Bits }

data Level { bits: Bits, zeros: Size }

pub type Matrix { pub readonly size: Size, levels: List<Level> }

pub fn Matrix.new(take values: List<u32>) -> Matrix {
  require values.size <= u32.max_value()
  claim result.size == old values.size

  size = values.size
  width = u64(values.max() else 0).bit_width()
  var levels = List<Level>(), spare = List.filled(size, u32(0))
  for bit in reverse 0..width {
    bits = Bits.of(values, bit)
    zeros = size - bits.ones_before(size)
    partition(values, bit, zeros, edit spare)
    swap(edit values, edit spare)
    levels.push(Level { bits, zeros })
  }

  Matrix { size, levels }
}

// Copies the values that have a 0 at this bit and then those that have a 1, each in their order.
fn partition(values: [u32], bit: Int, zeros: Size, edit ordered: [u32]) {
  require 0 <= bit < 32

  var ones = 0
  for at, value in values {
    digit = Int((value >> bit) & 1)
    ordered[if digit == 1 { zeros + ones } else { at - ones }] = value
    ones += digit
  }
}

// Returns how many of the numbers at start..end are no more than the limit.
pub fn Matrix.count_at_most(self, start: Size, end: Size, limit: Size) -> Size {
  require start <= end <= @size

  if limit >> @levels.size > 0 { return end - start }

  // The range holds the numbers whose bits have all equaled the limit's so far.
  var low = start, high = end, smaller = 0
  for depth, level in @levels {
    (ones_low, ones_high) = (level.bits.ones_before(low), level.bits.ones_before(high))
    if (limit >> (@levels.size - 1 - depth)) & 1 == 1 {
      smaller += (high - low) - (ones_high - ones_low)
      (low, high) = (level.zeros + ones_low, level.zeros + ones_high)
    } else {
      (low, high) = (low - ones_low, high - ones_high)
    }
  }

  smaller + (high - low)
}
