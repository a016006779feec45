// What a Comber knows of its kinds, and why its batches add up to the whole grid.
part of seaweed

// A kind is the first column that has it.
spec fn are_kinds<T: Label>(kinds: [T], size: Int) -> Bool {
  size <= kinds.size and every column in 0..size {
    kinds[column].to_size() <= column and kinds[kinds[column].to_size()] == kinds[column]
  }
}

spec fn is_by_kind(repeats: [Repeat]) -> Bool {
  every later in 0..repeats.size {
    every at in 0..later { repeats[at].kind <= repeats[later].kind }
  }
}

spec fn only_has_repeats<T: Label>(kinds: [T], size: Int, common: [u64], rare: [Repeat]) -> Bool {
  size <= kinds.size
    and (every column in 0..size {
      not is_in(common, column) or kinds[column].to_size() != column
    })
    and every repeat in rare {
      repeat.column < size and kinds[repeat.column].to_size() == repeat.kind
    }
}

// A repeat is either marked in every batch, or can be found from its kind.
spec fn is_indexed(column: Int, kind: Int, common: [u64], rare: [Repeat], has_rare: [u64]) -> Bool {
  is_in(common, column)
    or (is_in(has_rare, kind) and any repeat in rare { repeat.column == column })
}

// The common repeats are marked, and so is every column of a kind whose first one is.
spec fn is_marked_by_kind<T: Label>(matched: [u64], kinds: [T], size: Int, common: [u64]) -> Bool {
  size <= kinds.size and matched.size == common.size and every column in 0..size {
    if is_in(common, column) or is_in(matched, kinds[column].to_size()) { is_in(matched, column) }
  }
}

// A column stays marked, and only a repeat's becomes so.
spec fn keeps_or_repeats(before: [u64], after: [u64], repeats: [Repeat], column: Int) -> Bool {
  is_in(after, column) == is_in(before, column)
    or (is_in(after, column) and any repeat in repeats { repeat.column == column })
}

proof fn first_run(repeats: [Repeat]) {
  require repeats.size > 0

  spec runs = repeats.chunks_by(repeat => repeat.kind)
  claim runs[0] == repeats[..runs[0].size]
  claim runs[1..] == repeats[runs[0].size..].chunks_by(repeat => repeat.kind)
  claim every repeat in runs[0] { repeat.kind == repeats[0].kind }
}

// Combing a batch from where the earlier rows left off is combing them all.
proof fn batch_carries_on(earlier: [Int], batch: Grid) {
  require every column in 0..batch.width() {
    batch.strands[column] == whole(earlier, batch.kinds).bottom(column)
  }

  claim is_bounded(batch)
  claim every column in 0..batch.width() {
    batch.bottom(column) == whole(earlier + batch.rows, batch.kinds).bottom(column)
  } by {
    batch_has_the_same_cells(earlier, batch, batch.rows.size, column)
  }

  prove every column in 0..batch.width() { 0 <= batch.strands[column] <= column + 1 } by {
    strands_stay_bounded(whole(earlier, batch.kinds), earlier.size, column)
  }
}

proof fn batch_has_the_same_cells(earlier: [Int], batch: Grid, row: Int, column: Int) {
  require every at in 0..batch.width() {
    batch.strands[at] == whole(earlier, batch.kinds).bottom(at)
  }

  require 0 <= row <= batch.rows.size, 0 <= column < batch.width()

  spec both = whole(earlier + batch.rows, batch.kinds)
  claim batch.down(row, column) == both.down(earlier.size + row, column)
  claim batch.across(row, column) == both.across(earlier.size + row, column)

  decreases row + column

  if row > 0 {
    batch_has_the_same_cells(earlier, batch, row - 1, column)
  } else {
    later_rows_change_no_cell(earlier, batch.rows, batch.kinds, earlier.size, column)
  }

  if column > 0 { batch_has_the_same_cells(earlier, batch, row, column - 1) }
}

proof fn later_rows_change_no_cell(rows: [Int], later: [Int], kinds: [Int], row: Int, column: Int) {
  require 0 <= row <= rows.size, 0 <= column < kinds.size

  spec (short, long) = (whole(rows, kinds), whole(rows + later, kinds))
  claim short.down(row, column) == long.down(row, column)
  claim row == rows.size or short.across(row, column) == long.across(row, column)

  decreases row + column

  if row > 0 {
    later_rows_change_no_cell(rows, later, kinds, row - 1, column)
  }

  if column > 0 {
    later_rows_change_no_cell(rows, later, kinds, row, column - 1)
  }
}
