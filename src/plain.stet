// What a count means, and seaweed combing as a textbook has it.
//
// Picture a grid with a row for each old sentence and a column for each new one. A strand of
// seaweed enters each row from the left, and each column from the top. Two strands meet in every
// cell. They cross, unless the cell's sentences match or the two have crossed before, and then each
// bends and takes the other's way out. The order in which the strands reach the bottom is the
// permutation that answers every question about a stretch of the new draft.
//
// The strand that enters column k is numbered k + 1. No stretch can tell apart the strands that
// enter from the left, so they are all numbered 0. A stretch's count is then the number of strands
// that leave through its columns, having entered to the left of it.
//
// The command doesn't run this module. The fast code is proved against `in_order`, and tested
// against `comb`.

// A strand's number has to fit in a u32.
pub const max_sentences = (1 << 32) - 1

// The direct comparison: the length of the longest common subsequence of before[..rows] and
// after[start..end].
pub spec fn in_order<T: Equal + Exact>(
  before: [T],
  rows: Int,
  after: [T],
  start: Int,
  end: Int,
) -> Int {
  require rows <= before.size, 0 <= start, end <= after.size
  decreases rows + end

  if rows <= 0 or end <= start { return 0 }
  without_old = in_order(before, rows - 1, after, start, end)
  without_new = in_order(before, rows, after, start, end - 1)
  without_both = in_order(before, rows - 1, after, start, end - 1)
  max(max(without_old, without_new), without_both + Int(before[rows - 1] == after[end - 1]))
}

// Whether a strand that leaves this column tells which stretches gain a sentence from the column.
pub spec fn tells_column<T: Equal + Exact>(
  before: [T],
  rows: Int,
  after: [T],
  column: Int,
  strand: Int,
) -> Bool {
  require rows <= before.size, 0 <= column < after.size

  strand <= column + 1 and every start in 0..column + 1 {
    in_order(before, rows, after, start, column + 1)
      == in_order(before, rows, after, start, column) + Int(strand <= start)
  }
}

// Whether a strand that has come along a row as far as `end` tells which stretches that end there
// gain a sentence from the row.
pub spec fn tells_row<T: Equal + Exact>(
  before: [T],
  row: Int,
  after: [T],
  end: Int,
  strand: Int,
) -> Bool {
  require row < before.size, 0 <= end <= after.size

  strand <= end and every start in 0..end + 1 {
    in_order(before, row + 1, after, start, end)
      == in_order(before, row, after, start, end) + Int(strand > start)
  }
}

// Returns the strand that leaves the bottom of each column.
pub fn comb(before: [Str], after: [Str]) -> List<u32> {
  require after.size <= max_sentences
  claim result.size == after.size
  claim every k in 0..after.size { tells_column(before, before.size, after, k, result[k]) }

  var strands = List.filled_by(after.size, column => u32(column + 1))
  for row in 0..before.size {
    // After each row, the strands answer every stretch for the old sentences so far.
    invariant every k in 0..after.size { tells_column(before, row, after, k, strands[k]) }

    var carried = u32(0)
    for column in 0..after.size {
      invariant tells_row(before, row, after, column, carried)

      // The columns that this row hasn't reached still answer for the rows above it.
      invariant every k in column..after.size { tells_column(before, row, after, k, strands[k]) }

      if before[row] == after[column] or carried > strands[column] {
        swap(edit carried, edit strands[column])
      }
    }
  }

  strands
}

pub fn count(strands: [u32], start: Size, end: Size) -> Size {
  require start <= end <= strands.size

  strands[start..end].count(strand => strand <= start)
}

// Combing once answers every stretch as a direct comparison would.
pub proof fn combing_is_exact(before: [Str], after: [Str], start: Size, end: Size) {
  require start <= end <= after.size <= max_sentences
  claim count(comb(before, after), start, end) == in_order(before, before.size, after, start, end)
}

// A stretch that's one sentence longer, at either end, keeps the same number or one more.
pub proof fn one_more_adds_zero_or_one<T: Equal + Exact>(
  before: [T],
  rows: Int,
  after: [T],
  start: Int,
  end: Int,
) {
  require 0 <= rows <= before.size, 0 <= start < end <= after.size
  claim 0
    <= in_order(before, rows, after, start, end) - in_order(before, rows, after, start, end - 1)
    <= 1
  claim 0
    <= in_order(before, rows, after, start, end) - in_order(before, rows, after, start + 1, end)
    <= 1
  decreases rows + end

  if rows > 0 {
    one_more_adds_zero_or_one(before, rows - 1, after, start, end)
  }

  if start < end - 1 {
    one_more_adds_zero_or_one(before, rows, after, start, end - 1)
  }

  if rows > 0 and start < end - 1 {
    one_more_adds_zero_or_one(before, rows - 1, after, start, end - 1)
  }
}

// No count is more than the stretch or the old draft has, and none is made up: it's 0 exactly when
// the two share no sentence.
pub proof fn nothing_is_invented<T: Equal + Exact>(
  before: [T],
  rows: Int,
  after: [T],
  start: Int,
  end: Int,
) {
  require 0 <= rows <= before.size, 0 <= start <= end <= after.size
  claim 0 <= in_order(before, rows, after, start, end) <= min(rows, end - start)
  claim (in_order(before, rows, after, start, end) == 0) == every row in 0..rows {
    every column in start..end { before[row] != after[column] }
  }

  decreases rows + end

  if rows > 0 and start < end {
    nothing_is_invented(before, rows - 1, after, start, end)
    nothing_is_invented(before, rows, after, start, end - 1)
    nothing_is_invented(before, rows - 1, after, start, end - 1)
  }
}

// A count depends only on which sentences match, and not on how they're given or where they start.
pub proof fn same_matches_give_same_count<T: Equal + Exact, U: Equal + Exact>(
  before: [T],
  after: [T],
  start: Int,
  other_before: [U],
  other_after: [U],
  rows: Int,
  size: Int,
) {
  require 0 <= rows <= min(before.size, other_before.size)
  require 0 <= start, 0 <= size <= min(after.size - start, other_after.size)
  require every row in 0..rows {
    every k in 0..size {
      (before[row] == after[start + k]) == (other_before[row] == other_after[k])
    }
  }

  claim in_order(before, rows, after, start, start + size)
    == in_order(other_before, rows, other_after, 0, size)
  decreases rows + size

  if rows > 0 and size > 0 {
    same_matches_give_same_count(before, after, start, other_before, other_after, rows - 1, size)
    same_matches_give_same_count(before, after, start, other_before, other_after, rows, size - 1)
    same_matches_give_same_count(
      before,
      after,
      start,
      other_before,
      other_after,
      rows - 1,
      size - 1,
    )
  }
}

// The direct comparison of two whole drafts.
pub spec fn longest<T: Equal + Exact>(before: [T], after: [T]) -> Int {
  in_order(before, before.size, after, 0, after.size)
}
