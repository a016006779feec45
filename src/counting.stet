// The packed permutation, and a small table that counts its strands for any stretch.
//
// Picture a point for each strand, at the column where it leaves and the number that it has. The
// table counts the points below and to the left of each corner of a coarse grid. A count is one of
// its entries, and the points in two strips that are each less than a block wide.
import masks
import ./labels { Label }

// Both lists are padded to a multiple of 64, for `count_at_most`.
pub type Counter<T: Label> {
  pub readonly size: Size,
  strands: List<T>,  // The strand that leaves each column.
  exits: List<T>,    // The column that each strand leaves, or the highest label if it leaves none.
  block_bits: Int where 6 <= it <= 32,
  corners: List<u32>,  // A row for each block of columns, with an entry for each block of strands.
}

// Takes what combing left: no strand but 0 leaves twice, and none leaves left of where it entered.
pub fn Counter.new(take strands: List<T>) -> Counter<T> {
  claim result.size == old strands.size

  size = strands.size
  strands.grow_to(size.round_up(64), T.highest())

  // With blocks of about four times the size's square root, there's an entry for every 16 strands.
  block_bits = max(size.bit_width() / 2 + 2, 6)
  block_size = 1 << block_bits
  side = size / block_size + 1
  var exits = List.filled((size + 1).round_up(64), T.highest()), corners = List<u32>()
  var seen = List.filled(side + 1, u32(0))
  corners.reserve_exact(side * side)
  for block in 0..side {
    var total = u32(0)
    for count in seen[..side] {
      total += count
      corners.push(total)
    }

    start = block * block_size
    tally(strands, start, min(start + block_size, size), block_bits, edit exits, edit seen)
  }

  Counter { size, strands, exits, block_bits, corners }
}

// Notes where the strands of start..end leave, and counts them by their blocks, rounded up.
simd fn tally<T: Label>(
  strands: [T],
  start: Size,
  end: Size,
  block_bits: Int,
  edit exits: [T],
  edit seen: [u32],
) {
  require 6 <= block_bits <= 32

  for first in start..end by 64 {
    word = strands[first..first + 64]
    zeros = masks.bitmask_x64(k => word[k] == T.of(0))
    seen[0] += u32(zeros.count_ones())
    var others = ~zeros & lowest_bits(end - first)
    while others != 0 {
      k = masks.first_set_bit(others)
      exits[word[k].to_size()] = T.of(first + k)
      seen[((word[k].to_size() - 1) >> block_bits) + 1] += 1
      others = masks.clear_first_set_bit(others)
    }
  }
}

// Returns how many strands leave through start..end, having entered to the left of it.
pub fn Counter.count(self, start: Size, end: Size) -> Size {
  require start <= end <= @size

  if end - start <= 1 << @block_bits { return count_at_most(@strands, start, end, T.of(start)) }

  (columns, strands) = (end >> @block_bits, start >> @block_bits)
  (corner_column, corner_strand) = (columns << @block_bits, strands << @block_bits)
  up_to_corner = Int(@corners[columns * ((@size >> @block_bits) + 1) + strands])
  higher = count_at_most(@exits, corner_strand + 1, start + 1, T.of(corner_column - 1))
  further = count_at_most(@strands, corner_column, end, T.of(start))

  // Those include every column before the stretch, as its strand entered no later than it left.
  up_to_corner + higher + further - start
}

simd fn count_at_most<T: Label>(values: [T], start: Size, end: Size, limit: T) -> Size {
  var count: Size = 0, wanted = ~lowest_bits(start % 64)
  for first in start - start % 64..end by 64 {
    word = values[first..first + 64]
    found = masks.bitmask_x64(k => word[k] <= limit)
    count += (found & wanted & lowest_bits(end - first)).count_ones()
    wanted = u64.max_value()
  }

  count
}

inline fn lowest_bits(count: Size) -> u64 {
  if count >= 64 { u64.max_value() } else { (u64(1) << count) - 1 }
}
