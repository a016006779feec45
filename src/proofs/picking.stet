// Why the columns that aren't picked are idle.
part of seaweed

spec fn is_matched(grid: Grid, column: Int) -> Bool {
  require 0 <= column < grid.width()

  any row in 0..grid.rows.size { grid.rows[row] == grid.kinds[column] }
}

// No column's strand came from its right.
spec fn is_bounded(grid: Grid) -> Bool {
  every column in 0..grid.width() { 0 <= grid.strands[column] <= column + 1 }
}

proof fn strands_stay_bounded(grid: Grid, row: Int, column: Int) {
  require is_bounded(grid), 0 <= row, 0 <= column <= grid.width()
  claim 0 <= grid.across(row, column) <= column
  claim if column < grid.width() { 0 <= grid.down(row, column) <= column + 1 }
  decreases row + column

  if row > 0 { strands_stay_bounded(grid, row - 1, column) }
  if column > 0 { strands_stay_bounded(grid, row, column - 1) }
}

// How many of the first rows are loaded as they reach a column.
spec fn loaded(grid: Grid, rows: Int, column: Int) -> Int {
  require column <= grid.width()
  decreases rows
  claim 0 <= result <= max(rows, 0)

  if rows <= 0 {
    0
  } else {
    loaded(grid, rows - 1, column) + Int(grid.across(rows - 1, column) != 0)
  }
}

proof fn none_start_loaded(grid: Grid, rows: Int) { claim loaded(grid, rows, 0) == 0 }

// What the first rows do to a column, and it to them.
proof fn column_passes(grid: Grid, rows: Int, column: Int) {
  require is_bounded(grid), 0 <= rows <= grid.rows.size, 0 <= column < grid.width()

  spec (top, bottom) = (grid.strands[column], grid.down(rows, column))
  spec is_unmatched = not is_matched(grid, column)

  // Strands only change places.
  claim loaded(grid, rows, column + 1) + Int(bottom != 0)
    == loaded(grid, rows, column) + Int(top != 0)
  claim if is_unmatched and (top != 0 or loaded(grid, rows, column) > 0) { bottom != 0 }
  claim if (is_unmatched and top > column)
      or (loaded(grid, rows, column) == 0 and (is_unmatched or top == 0)) {
    bottom == top
      and every row in 0..rows { grid.across(row, column + 1) == grid.across(row, column) }
  }

  decreases rows

  if rows > 0 {
    column_passes(grid, rows - 1, column)
    strands_stay_bounded(grid, rows - 1, column)
  }
}

proof fn column_is_idle(grid: Grid, column: Int) {
  require is_bounded(grid), 0 <= column < grid.width()

  spec (top, is_unmatched) = (grid.strands[column], not is_matched(grid, column))
  claim if (is_unmatched and top > column)
      or (loaded(grid, grid.rows.size, column) == 0 and (is_unmatched or top == 0)) {
    grid.is_idle(column)
  }

  column_passes(grid, grid.rows.size, column)
}

// The most rows that may be loaded at each column of one word.
spec data Load { loaders: u64, unloaders: u64, at_start: Int }

spec fn Load.at(self, k: Int) -> Int {
  decreases k
  claim result >= min(@at_start, 0)

  if k <= 0 { return @at_start }
  if has_bit(@loaders, k - 1) { return @at(k - 1) + 1 }
  if has_bit(@unloaders, k - 1) { max(@at(k - 1) - 1, 0) } else { @at(k - 1) }
}

proof fn load_is_a_bound(grid: Grid, load: Load, first: Int, end: Int) {
  require is_bounded(grid), 0 <= first, 0 <= end <= 64
  require first > grid.width() or loaded(grid, grid.rows.size, first) <= load.at_start
  require every k in 0..min(64, grid.width() - first) {
    (is_zero, has_match) = (grid.strands[first + k] == 0, is_matched(grid, first + k))
    (has_bit(load.loaders, k) or is_zero or not has_match)
      and (not has_bit(load.unloaders, k) or (is_zero and not has_match))
  }

  claim every k in 0..min(end, grid.width() - first) + 1 {
    loaded(grid, grid.rows.size, first + k) <= load.at(k)
  }

  decreases end

  if end > 0 {
    load_is_a_bound(grid, load, first, end - 1)
    if first + end <= grid.width() { column_passes(grid, grid.rows.size, first + end - 1) }
  }
}

proof fn load_stays_positive(load: Load, end: Int) {
  require 0 <= end <= 64, load.at_start > count_ones(load.unloaders, end)
  require every k in 0..64 {
    not (has_bit(load.loaders, k) and has_bit(load.unloaders, k))
  }

  claim load.at(end)
    == load.at_start - count_ones(load.unloaders, end) + count_ones(load.loaders, end)
  decreases end

  if end > 0 { load_stays_positive(load, end - 1) }
}

// A word with no loaded row, and nothing to load one, can be passed over.
proof fn quiet_word_is_idle(grid: Grid, picked: [Int], first: Int) {
  require is_bounded(grid), 0 <= first, grid.has_busy_columns_in(picked, first)
  require first > grid.width() or loaded(grid, grid.rows.size, first) == 0
  require every k in 0..min(64, grid.width() - first) {
    grid.strands[first + k] == 0 or not is_matched(grid, first + k)
  }

  claim grid.has_busy_columns_in(picked, first + 64)
  claim first + 64 > grid.width() or loaded(grid, grid.rows.size, first + 64) == 0

  load = Load { loaders: 0, unloaders: 0, at_start: 0 }
  load_is_a_bound(grid, load, first, 64)
  prove every column in first..min(first + 64, grid.width()) { grid.is_idle(column) } by {
    column_is_idle(grid, column)
  }
}

proof fn lowest_bit_masks(word: u64, other: u64) {
  require word != 0

  spec place = masks.first_set_bit(word)
  claim every k in 0..64 { has_bit(word & (0 -% word), k) == (k == place) } by bits
  claim every k in 0..64 { has_bit(~(word ^ (word -% 1)), k) == (k > place) } by bits
  claim (word & (0 -% word) & other != 0) == has_bit(other, place) by bits
}

// `rest` has the word's bits from this rank on. A set bit's *rank* is the number of those below it,
// and is its place in their list.
spec fn is_left(word: u64, rest: u64, rank: Int) -> Bool {
  every k in 0..64 {
    has_bit(rest, k) == (has_bit(word, k) and count_ones(word, k) >= rank)
  }
}

// Each of the word's bits is in its place, apart from those in `rest`.
spec fn has_listed<T: Label>(positions: [T], word: u64, start: Int, rest: u64) -> Bool {
  positions.size == 64 and every k in 0..64 {
    if has_bit(word, k) and not has_bit(rest, k) {
      positions[count_ones(word, k)].to_size() == start + k
    }
  }
}

proof fn next_bit_is_next_in_rank(word: u64, rest: u64, rank: Int) {
  require rank >= 0, is_left(word, rest, rank)

  spec place = masks.first_set_bit(rest)
  claim rest == 0
    or (count_ones(word, place) == rank and masks.first_set_bit(rest | (u64(1) << 63)) == place)
  claim is_left(word, masks.clear_first_set_bit(rest), rank + 1)

  if rest != 0 {
    prove every k in 0..place + 1 { count_ones(word, k) <= rank }

    prove every k in place + 1..64 { count_ones(word, k) > rank }
  }
}

proof fn word_is_listed<T: Label>(
  grid: Grid,
  picked: [T],
  count: Int,
  chosen: u64,
  first: Int,
  end: Int,
) {
  require 0 <= count, count + 64 <= picked.size, 0 <= first, 0 <= end <= 64
  require grid.has_busy_columns_in(numbers(picked[..count]), first)
  require has_listed(picked[count..count + 64], chosen, first, 0)
  require every k in 0..min(64, grid.width() - first) {
    has_bit(chosen, k) or grid.is_idle(first + k)
  }

  claim grid.has_busy_columns_in(numbers(picked[..count + count_ones(chosen, end)]), first + end)
  decreases end

  if end > 0 { word_is_listed(grid, picked, count, chosen, first, end - 1) }
}
