// The packed permutation, and a small table that counts its strands for any stretch.
//
// Picture a point for each strand, at the column where it leaves and the number that it has. The
// table counts the points below and to the left of each corner of a coarse grid. A count is one of
// its entries, and the points in two strips that are each less than a block wide.
part proofs/counting

import masks
import ./labels { Label }

// Both lists are padded to a multiple of 64, for `count_at_most`.
pub type Counter<T: Label> {
  pub readonly size: Size,
  pub readonly strands: List<T>,  // The strand that leaves each column.
  exits: List<T>,  // The column that each strand leaves, or the highest label if it leaves none.
  block_bits: Int where 6 <= it <= 32,
  corners: List<u32>,  // A row for each block of columns, with an entry for each block of strands.
}
  claim @size <= @strands.size and @size <= T.highest().to_size()
  claim @strands.size % 64 == 0 and @exits.size % 64 == 0
  claim is_permutation_of_strands(@strands, @size)
  claim has_exits(@strands, @exits, @size, @size)
  claim has_corners(@strands, @corners, (@size >> @block_bits) + 1, 1 << @block_bits)
  claim @corners.size == ((@size >> @block_bits) + 1) * ((@size >> @block_bits) + 1)

// What combing leaves: no strand but 0 leaves twice, and none leaves left of where it entered.
pub spec fn is_permutation_of_strands<T: Label>(strands: [T], size: Int) -> Bool {
  size <= strands.size and every later in 0..size {
    strands[later].to_size() <= later + 1 and every column in 0..later {
      strands[column].to_size() == 0 or strands[column].to_size() != strands[later].to_size()
    }
  }
}

// How many of values[..end] are no higher than the limit.
pub spec fn at_most<T: Label>(values: [T], end: Int, limit: Int) -> Int {
  require end <= values.size
  decreases end

  claim 0 <= result <= max(end, 0)

  if end <= 0 {
    0
  } else {
    at_most(values, end - 1, limit) + Int(values[end - 1].to_size() <= limit)
  }
}

pub fn Counter.new(take strands: List<T>) -> Counter<T> {
  proved require strands.size <= T.highest().to_size()
  proved require is_permutation_of_strands(strands, strands.size)
  claim result.size == strands.size
  claim every column in 0..strands.size { result.strands[column] == strands[column] }

  size = strands.size
  strands.grow_to(size.round_up(64), T.highest())

  // With blocks of about four times the size's square root, there's an entry for every 16 strands.
  block_bits = max(size.bit_width() / 2 + 2, 6)
  block_size = 1 << block_bits
  side = size / block_size + 1
  var exits = List.filled((size + 1).round_up(64), T.highest()), corners = List<u32>()
  var seen = List.filled(side + 1, u32(0))
  corners.reserve_exact(side * side)
  for block in 0..side {
    invariant seen.size == side + 1 and corners.size == block * side
    invariant has_exits(strands, exits, size, min(block * block_size, size))
    invariant has_totals(strands, seen, min(block * block_size, size), block_size)

    prove block * block_size <= size
    var total = u32(0)
    for at, count in seen[..side] {
      invariant total == at_most(strands, block * block_size, (at - 1) * block_size)
      invariant has_corners(strands, corners, side, block_size)

      total += count
      corners.push(total)
    }

    start = block * block_size
    tally(
      strands,
      proof_only(size),
      start,
      min(start + block_size, size),
      block_bits,
      edit exits,
      edit seen,
    )
  }

  Counter { size, strands, exits, block_bits, corners }
}

// Notes where the strands of start..end leave, and counts them by their blocks, rounded up.
simd fn tally<T: Label>(
  strands: [T],
  size: ProofOnly<Size>,
  start: Size,
  end: Size,
  block_bits: Int,
  edit exits: [T],
  edit seen: [u32],
) {
  require 6 <= block_bits <= 32
  proved require start <= end <= size <= T.highest().to_size()
  proved require start % 64 == 0 and (end % 64 == 0 or end == size)
  proved require is_permutation_of_strands(strands, size)
  proved require every pad in size..strands.size { strands[pad] == T.highest() }
  proved require has_exits(strands, exits, size, start)
  proved require has_totals(strands, seen, start, 1 << block_bits)
  claim has_exits(strands, exits, size, end) and has_totals(strands, seen, end, 1 << block_bits)

  spec block_size = 1 << block_bits
  spec var done = start
  for first in start..end by 64 {
    invariant done == min(first, end) and first % 64 == 0
    invariant has_exits(strands, exits, size, done) and has_totals(strands, seen, done, block_size)

    word = strands[first..first + 64]
    zeros = masks.bitmask_x64(k => word[k] == T.of(0))
    spec last = min(first + 64, end)
    proof mask_counts(zeros, 64, strands, first, first, last, 0)
    seen[0] += u32(zeros.count_ones())
    var others = ~zeros & lowest_bits(end - first)
    while others != 0 {
      invariant first <= done <= last and seen.size > 0
      invariant every k in 0..64 {
        has_bit(others, k) == (done <= first + k < last and strands[first + k].to_size() != 0)
      }

      invariant has_exits(strands, exits, size, done)
      invariant seen[0] == at_most(strands, last, 0)
      invariant every block in 1..seen.size {
        seen[block] == in_block(strands, done, block, block_size)
      }

      k = masks.first_set_bit(others)

      proof zeros_are_in_no_block(strands, done, first + k, block_size)
      proof one_more_in_block(strands, first + k, block_bits)
      exits[word[k].to_size()] = T.of(first + k)
      seen[((word[k].to_size() - 1) >> block_bits) + 1] += 1
      others = masks.clear_first_set_bit(others)
      spec done = first + k + 1
    }

    proof zeros_are_in_no_block(strands, done, last, block_size)
    spec done = last
  }
}

// Returns how many strands leave through start..end, having entered to the left of it.
pub fn Counter.count(self, start: Size, end: Size) -> Size {
  require start <= end <= @size
  claim result == at_most(@strands, end, start) - at_most(@strands, start, start)
  claim never panics

  if end - start <= 1 << @block_bits { return count_at_most(@strands, start, end, T.of(start)) }

  (columns, strands) = (end >> @block_bits, start >> @block_bits)
  (corner_column, corner_strand) = (columns << @block_bits, strands << @block_bits)
  up_to_corner = Int(@corners[columns * ((@size >> @block_bits) + 1) + strands])
  higher = count_at_most(@exits, corner_strand + 1, start + 1, T.of(corner_column - 1))
  further = count_at_most(@strands, corner_column, end, T.of(start))

  proof corner_place(columns, strands, (@size >> @block_bits) + 1)
  prove up_to_corner == at_most(@strands, corner_column, corner_strand)
  proof exits_count_strands(@strands, @exits, @size, corner_column, corner_strand, start)

  // Those include every column before the stretch, as its strand entered no later than it left.
  prove every column in 0..start + 1 { at_most(@strands, column, start) == column }
  up_to_corner + higher + further - start
}

simd fn count_at_most<T: Label>(values: [T], start: Size, end: Size, limit: T) -> Size {
  proved require start <= end <= values.size and values.size % 64 == 0
  claim never panics
  claim result == at_most(values, end, limit.to_size()) - at_most(values, start, limit.to_size())

  var count: Size = 0, wanted = ~lowest_bits(start % 64)
  spec var done = start
  for first in start - start % 64..end by 64 {
    invariant first % 64 == 0 and first > start - 64 and done == min(max(first, start), end)
    invariant count
      == at_most(values, done, limit.to_size()) - at_most(values, start, limit.to_size())
    invariant every k in 0..64 { has_bit(wanted, k) == (first + k >= start) }

    word = values[first..first + 64]
    found = masks.bitmask_x64(k => word[k] <= limit)
    counted = found & wanted & lowest_bits(end - first)
    proof mask_counts(counted, 64, values, first, done, min(first + 64, end), limit.to_size())
    count += counted.count_ones()
    spec done = min(first + 64, end)
    wanted = u64.max_value()
  }

  count
}

inline fn lowest_bits(count: Size) -> u64 {
  claim every k in 0..64 { has_bit(result, k) == (k < count) }

  if count >= 64 { u64.max_value() } else { (u64(1) << count) - 1 }
}
