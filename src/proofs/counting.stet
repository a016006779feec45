// What the table and the exits hold, and why their counts add up.
part of counting

// The exits are those of the strands in the first `done` columns.
spec fn has_exits<T: Label>(strands: [T], exits: [T], size: Int, done: Int) -> Bool {
  done <= size <= strands.size
    and size < exits.size
    and (every column in 0..done {
      strand = strands[column].to_size()
      strand == 0 or (strand <= size and exits[strand].to_size() == column)
    })
    and every strand in 1..size + 1 {
      exit = exits[strand].to_size()
      exit == T.highest().to_size() or (exit < done and strands[exit].to_size() == strand)
    }
}

// How many of strands[..end] are in a block of strands. Block 0 has only strand 0.
spec fn in_block<T: Label>(strands: [T], end: Int, block: Int, block_size: Int) -> Int {
  require end <= strands.size

  at_most(strands, end, block * block_size) - at_most(strands, end, (block - 1) * block_size)
}

spec fn has_totals<T: Label>(strands: [T], seen: [u32], done: Int, block_size: Int) -> Bool {
  done <= strands.size
    and every block in 0..seen.size { seen[block] == in_block(strands, done, block, block_size) }
}

spec fn has_corners<T: Label>(strands: [T], corners: [u32], side: Int, block_size: Int) -> Bool {
  side > 0 and every at in 0..corners.size {
    at / side * block_size <= strands.size
      and corners[at] == at_most(strands, at / side * block_size, at % side * block_size)
  }
}

proof fn corner_place(row: Int, at: Int, side: Int) {
  require 0 <= row, 0 <= at < side
  claim (row * side + at) / side == row and (row * side + at) % side == at
}

proof fn none_below_zero<T: Label>(values: [T], end: Int, limit: Int) {
  about at_most(values, end, limit)

  require end <= values.size

  claim if limit < 0 { at_most(values, end, limit) == 0 }
}

// A mask of the values in start..end that are within the limit has as many bits as there are.
proof fn mask_counts<T: Label>(
  mask: u64,
  bits: Int,
  values: [T],
  first: Int,
  start: Int,
  end: Int,
  limit: Int,
) {
  require 0 <= bits <= 64, 0 <= first <= start <= end <= values.size
  require every k in 0..64 {
    has_bit(mask, k) == (start <= first + k < end and values[first + k].to_size() <= limit)
  }

  claim count_ones(mask, bits)
    == at_most(values, min(max(first + bits, start), end), limit) - at_most(values, start, limit)
  decreases bits

  if bits > 0 {
    mask_counts(mask, bits - 1, values, first, start, end, limit)
  }
}

proof fn zeros_are_in_no_block<T: Label>(strands: [T], start: Int, end: Int, block_size: Int) {
  require 0 <= start <= end <= strands.size, block_size > 0
  require every at in start..end { strands[at].to_size() == 0 }
  claim every block: Size {
    if block > 0 {
      in_block(strands, end, block, block_size) == in_block(strands, start, block, block_size)
    }
  }

  decreases end

  if start < end { zeros_are_in_no_block(strands, start, end - 1, block_size) }
}

proof fn one_more_in_block<T: Label>(strands: [T], at: Int, block_bits: Int) {
  require 0 <= at < strands.size, 6 <= block_bits <= 32, strands[at].to_size() > 0
  claim every block: Size {
    in_block(strands, at + 1, block, 1 << block_bits)
      == in_block(strands, at, block, 1 << block_bits)
        + Int(block == ((strands[at].to_size() - 1) >> block_bits) + 1)
  }
}

// Raising the limit by one counts one more strand, if that one leaves before `end`.
proof fn exit_counts_strand<T: Label>(strands: [T], exits: [T], size: Int, end: Int, strand: Int) {
  require has_exits(strands, exits, size, size), size <= T.highest().to_size()
  require 0 <= end <= size, 1 <= strand <= size
  claim at_most(strands, end, strand)
    == at_most(strands, end, strand - 1) + Int(exits[strand].to_size() < end)
  decreases end

  if end > 0 { exit_counts_strand(strands, exits, size, end - 1, strand) }
}

proof fn exits_count_strands<T: Label>(
  strands: [T],
  exits: [T],
  size: Int,
  end: Int,
  low: Int,
  high: Int,
) {
  require has_exits(strands, exits, size, size), size <= T.highest().to_size()
  require 0 <= end <= size, 0 <= low <= high <= size
  claim at_most(strands, end, high) - at_most(strands, end, low)
    == at_most(exits, high + 1, end - 1) - at_most(exits, low + 1, end - 1)
  decreases high

  if low < high {
    exits_count_strands(strands, exits, size, end, low, high - 1)
    exit_counts_strand(strands, exits, size, end, high)
  }
}
