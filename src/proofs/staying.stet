// Why the halves' longest runs make up a longest run of the whole.
part of staying

// Whether the pairs from `first` on are a run of these parts of the drafts, which start at
// `origin`.
spec fn is_run_from(run: [Pair], first: Int, before: [u32], after: [u32], origin: Pair) -> Bool {
  0 <= first and every k in first..run.size {
    (row, column) = (run[k].row - origin.row, run[k].column - origin.column)
    0 <= row < before.size
      and 0 <= column < after.size
      and before[row] == after[column]
      and every earlier in first..k { run[earlier].is_before(run[k]) }
  }
}

// The length of the longest run that passes from the upper half to the lower at this column.
spec fn through(upper: Alignment, lower: Alignment, column: Int) -> Int {
  require 0 <= column <= upper.columns.size, upper.columns.size == lower.columns.size

  upper.in_order(0, column) + lower.in_order(column, upper.columns.size)
}

// The same, for the first `rows` rows of the lower half and the columns before `end`.
spec fn crossing(
  upper: [u32],
  lower: [u32],
  rows: Int,
  after: [u32],
  column: Int,
  end: Int,
) -> Int {
  require rows <= lower.size, 0 <= column <= end <= after.size

  in_order(upper, upper.size, after, 0, column) + in_order(lower, rows, after, column, end)
}

proof fn halves_add_up(before: [u32], after: [u32], row: Int, column: Int) {
  require 0 <= row <= before.size, 0 <= column <= after.size

  spec (upper, lower) = (before[..row], before[row..])
  spec most = crossing(upper, lower, lower.size, after, column, after.size)

  require every other in 0..after.size + 1 {
    crossing(upper, lower, lower.size, after, other, after.size) <= most
  }

  claim longest(before, after) == longest(upper, after[..column]) + longest(lower, after[column..])

  no_crossing_is_longer(before, row, lower.size, after, column, after.size)
  some_crossing_is_as_long(before, row, lower.size, after, after.size, most)
  plain.same_matches_give_same_count(upper, after, 0, upper, after[..column], row, column)
  plain.same_matches_give_same_count(
    lower,
    after,
    column,
    lower,
    after[column..],
    lower.size,
    after.size - column,
  )
}

proof fn no_crossing_is_longer(
  before: [u32],
  row: Int,
  rows: Int,
  after: [u32],
  column: Int,
  end: Int,
) {
  require 0 <= row, 0 <= rows <= before.size - row, 0 <= column <= end <= after.size
  claim crossing(before[..row], before[row..], rows, after, column, end)
    <= in_order(before, row + rows, after, 0, end)
  decreases rows + end

  plain.same_matches_give_same_count(before, after, 0, before[..row], after, row, column)
  if rows > 0 {
    no_crossing_is_longer(before, row, rows - 1, after, column, end)
  }

  if end > column {
    no_crossing_is_longer(before, row, rows, after, column, end - 1)
  }

  if rows > 0 and end > column {
    no_crossing_is_longer(before, row, rows - 1, after, column, end - 1)
  }
}

proof fn some_crossing_is_as_long(
  before: [u32],
  row: Int,
  rows: Int,
  after: [u32],
  end: Int,
  most: Int,
) {
  require 0 <= row, 0 <= rows <= before.size - row, 0 <= end <= after.size
  require every column in 0..end + 1 {
    crossing(before[..row], before[row..], rows, after, column, end) <= most
  }

  claim in_order(before, row + rows, after, 0, end) <= most
  decreases rows + end

  plain.same_matches_give_same_count(before, after, 0, before[..row], after, row, end)
  if rows > 0 and end > 0 {
    some_crossing_is_as_long(before, row, rows - 1, after, end, most)
    some_crossing_is_as_long(before, row, rows, after, end - 1, most)
    gain = Int(before[row + rows - 1] == after[end - 1])
    some_crossing_is_as_long(before, row, rows - 1, after, end - 1, most - gain)
  }
}

// Whether the map has the first column of each sentence before `end`, and nothing else.
spec fn has_first_columns(kinds: Map<u32, u32>, after: [u32], end: Int) -> Bool {
  every sentence: u32 {
    match kinds.get(sentence) {
      some(kind) => kind < end and after.find(sentence) == kind
      none => every column in 0..min(end, after.size) { after[column] != sentence }
    }
  }
}

// Whether these are the columns before `end` that repeat an earlier one, each with the first.
spec fn has_repeats(repeats: [Repeat], after: [u32], end: Int) -> Bool {
  (every repeat in repeats {
    repeat.column < after.size and after.find(after[repeat.column]) == repeat.kind
  })
    and every column in 0..min(end, after.size) {
      after.find(after[column]) == column or any repeat in repeats { repeat.column == column }
    }
}

proof fn first_columns_are_kinds(kinds: Map<u32, u32>, before: [u32], after: [u32]) {
  require has_first_columns(kinds, after, after.size)
  claim numbers(before.filter_map(sentence => kinds.get(sentence))) == kinds_of(before, after)
  decreases before.size

  if before.size > 0 {
    first_columns_are_kinds(kinds, before[..before.size - 1], after)
  }
}
