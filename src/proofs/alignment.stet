// Why counting the combed strands is a direct comparison.
part of alignment

import ../grid

spec fn is_counter_of<T: Label>(counter: Counter<T>, rows: [Int], columns: [Int]) -> Bool {
  counter.size == columns.size and seaweed.are_combed(counter.strands, rows, columns)
}

proof fn combing_leaves_a_permutation<T: Label>(strands: [T], rows: [Int], columns: [Int]) {
  require seaweed.are_combed(strands, rows, columns)
  claim counting.is_permutation_of_strands(strands, columns.size)

  prove every column in 0..columns.size { strands[column].to_size() <= column + 1 } by {
    grid.bottom_tells(rows, columns, column)
  }

  prove every later in 0..columns.size {
    every column in 0..later {
      strands[column].to_size() == 0 or strands[column].to_size() != strands[later].to_size()
    }
  } by {
    grid.no_strand_leaves_twice(rows, columns, column, later)
  }
}

proof fn strands_count_survivors<T: Label>(
  strands: [T],
  rows: [Int],
  columns: [Int],
  start: Int,
  end: Int,
) {
  require seaweed.are_combed(strands, rows, columns), 0 <= start <= end <= columns.size
  claim counting.at_most(strands, end, start) - counting.at_most(strands, start, start)
    == plain.in_order(rows, rows.size, columns, start, end)
  decreases end

  if start < end {
    strands_count_survivors(strands, rows, columns, start, end - 1)
    grid.bottom_tells(rows, columns, end - 1)
  }
}

proof fn sliding_loses_one_at_most(alignment: Alignment, from: Int, to: Int, length: Int) {
  require 0 <= from <= to, 0 <= length, to + length <= alignment.columns.size
  claim alignment.in_order(to, to + length) >= alignment.in_order(from, from + length) - (to - from)
  decreases to

  if from < to {
    sliding_loses_one_at_most(alignment, from, to - 1, length)
    plain.one_more_adds_zero_or_one(
      alignment.rows,
      alignment.rows.size,
      alignment.columns,
      to - 1,
      to + length,
    )
  }
}
