// The strands in every cell of a grid, as a model for the proofs of the fast combing.
//
// plain.stet explains the grid. Here a sentence is known by a number, which is its kind.
import ./plain { in_order, tells_column, tells_row }

// The kind of each row and each column, and the strands that enter from the top.
pub spec data Grid { rows: List<Int>, kinds: List<Int>, strands: List<Int> }
  where kinds.size == strands.size

pub spec fn Grid.width(self) -> Int { @kinds.size }

// The strand that enters a cell from the top. Rows outside the grid leave it alone.
pub spec fn Grid.down(self, row: Int, column: Int) -> Int {
  require 0 <= column < @width()
  decreases max(row, 0) + column

  if row <= 0 { return @strands[column] }
  (left, top) = (@across(row - 1, column), @down(row - 1, column))
  if row <= @rows.size and (@rows[row - 1] == @kinds[column] or left > top) { left } else { top }
}

// The strand that enters a cell from the left. It's 0 in the rows outside the grid.
pub spec fn Grid.across(self, row: Int, column: Int) -> Int {
  require column <= @width()
  decreases max(row, 0) + max(column, 0)

  if column <= 0 or row < 0 or row >= @rows.size { return 0 }
  (left, top) = (@across(row, column - 1), @down(row, column - 1))
  if @rows[row] == @kinds[column - 1] or left > top { top } else { left }
}

// The strand that leaves the bottom of a column.
pub spec fn Grid.bottom(self, column: Int) -> Int {
  require 0 <= column < @width()

  @down(@rows.size, column)
}

// Whether no row changes a column's strand, and the column changes no row's.
pub spec fn Grid.is_idle(self, column: Int) -> Bool {
  require 0 <= column < @width()

  @bottom(column) == @strands[column]
    and every row in 0..@rows.size { @across(row, column + 1) == @across(row, column) }
}

// Whether `picked` lists columns in order, and leaves out none before `end` that isn't idle. It
// may go on past the last column.
pub spec fn Grid.has_busy_columns_in(self, picked: [Int], end: Int) -> Bool {
  every k in 0..picked.size + 1 {
    from = if k == 0 { 0 } else { picked[k - 1] + 1 }
    to = if k == picked.size { end } else { picked[k] }
    0 <= from <= to and every column in from..min(to, @width()) { @is_idle(column) }
  }
}

// The grid of two drafts.
pub spec fn whole(rows: [Int], kinds: [Int]) -> Grid {
  Grid { rows, kinds, strands: range_list(1, kinds.size + 1) }
}

// A strand that leaves a column says which stretches gain a sentence from that column.
pub proof fn bottom_tells(rows: [Int], kinds: [Int], column: Int) {
  require 0 <= column < kinds.size
  claim tells_column(rows, rows.size, kinds, column, whole(rows, kinds).bottom(column))
  claim whole(rows, kinds).bottom(column) >= 0

  down_tells(rows, kinds, rows.size, column)
}

proof fn down_tells(rows: [Int], kinds: [Int], row: Int, column: Int) {
  require 0 <= row <= rows.size, 0 <= column < kinds.size
  claim tells_column(rows, row, kinds, column, whole(rows, kinds).down(row, column))
  claim whole(rows, kinds).down(row, column) >= 0
  decreases row + column

  if row > 0 {
    down_tells(rows, kinds, row - 1, column)
    across_tells(rows, kinds, row - 1, column)
  }
}

proof fn across_tells(rows: [Int], kinds: [Int], row: Int, column: Int) {
  require 0 <= row < rows.size, 0 <= column <= kinds.size
  claim tells_row(rows, row, kinds, column, whole(rows, kinds).across(row, column))
  claim whole(rows, kinds).across(row, column) >= 0
  decreases row + column

  if column > 0 {
    down_tells(rows, kinds, row, column - 1)
    across_tells(rows, kinds, row, column - 1)
  }
}

// No strand but 0 leaves twice.
pub proof fn no_strand_leaves_twice(rows: [Int], kinds: [Int], first: Int, second: Int) {
  require 0 <= first < second < kinds.size
  claim differ(whole(rows, kinds).bottom(first), whole(rows, kinds).bottom(second))

  row_keeps_apart(rows, kinds, rows.size)
}

spec fn differ(first: Int, second: Int) -> Bool { first == 0 or first != second }

spec fn Grid.are_apart(self, row: Int) -> Bool {
  every second in 0..@width() {
    every first in 0..second { differ(@down(row, first), @down(row, second)) }
  }
}

proof fn row_keeps_apart(rows: [Int], kinds: [Int], row: Int) {
  require 0 <= row <= rows.size
  claim whole(rows, kinds).are_apart(row)
  decreases row

  if row > 0 {
    row_keeps_apart(rows, kinds, row - 1)
    cell_keeps_apart(whole(rows, kinds), row - 1, kinds.size)
  }
}

// Partway along a row, the strands that have left it, the one that it carries and the ones that
// are still to enter all differ.
proof fn cell_keeps_apart(grid: Grid, row: Int, column: Int) {
  require 0 <= row < grid.rows.size, 0 <= column <= grid.width(), grid.are_apart(row)
  claim every done in 0..column { differ(grid.down(row + 1, done), grid.across(row, column)) }
  claim every later in column..grid.width() {
    differ(grid.across(row, column), grid.down(row, later))
  }

  claim every done in 0..column {
    every later in column..grid.width() { differ(grid.down(row + 1, done), grid.down(row, later)) }
  }

  claim every second in 0..column {
    every first in 0..second {
      differ(grid.down(row + 1, first), grid.down(row + 1, second))
    }
  }

  decreases column

  if column > 0 { cell_keeps_apart(grid, row, column - 1) }
}

// The kinds of those of these sentences that are in the new draft. A kind is the first column that
// has the sentence.
pub spec fn kinds_of<T: Equal + Exact>(sentences: [T], after: [T]) -> List<Int> {
  decreases sentences.size

  last = sentences.last() else return []
  earlier = kinds_of(sentences[..sentences.size - 1], after)
  if after.find(last) is some(kind) { earlier + [kind] } else { earlier }
}

// Comparing the kinds gives the count that comparing the sentences does, although the old
// sentences that have no kind are left out.
pub proof fn kinds_stand_for_sentences<T: Equal + Exact>(
  before: [T],
  after: [T],
  start: Int,
  end: Int,
) {
  require 0 <= start <= end <= after.size

  spec (rows, kinds) = (kinds_of(before, after), kinds_of(after, after))
  claim kinds.size == after.size
    and in_order(rows, rows.size, kinds, start, end)
      == in_order(before, before.size, after, start, end)

  every_column_has_a_kind(after, after.size)
  first_rows_agree(before, after, before.size, start, end)
}

pub proof fn every_column_has_a_kind<T: Equal + Exact>(after: [T], size: Int) {
  require 0 <= size <= after.size
  claim kinds_of(after[..size], after).size == size
  claim every column in 0..size {
    after.find(after[column]) == kinds_of(after[..size], after)[column]
  }

  decreases size

  if size > 0 { every_column_has_a_kind(after, size - 1) }
}

proof fn first_rows_agree<T: Equal + Exact>(
  before: [T],
  after: [T],
  size: Int,
  start: Int,
  end: Int,
) {
  require 0 <= size <= before.size, 0 <= start <= end <= after.size

  spec (rows, kinds) = (kinds_of(before[..size], after), kinds_of(after, after))

  require kinds.size == after.size
  require every column in 0..after.size { after.find(after[column]) == kinds[column] }

  claim in_order(rows, rows.size, kinds, start, end) == in_order(before, size, after, start, end)

  decreases size + end

  if size > 0 and start < end {
    first_rows_agree(before, after, size - 1, start, end)
    first_rows_agree(before, after, size, start, end - 1)
    first_rows_agree(before, after, size - 1, start, end - 1)
    earlier = kinds_of(before[..size - 1], after)
    later_rows_are_ignored(earlier, rows, earlier.size, kinds, start, end)
    later_rows_are_ignored(earlier, rows, earlier.size, kinds, start, end - 1)
  }
}

proof fn later_rows_are_ignored(
  rows: [Int],
  longer: [Int],
  size: Int,
  kinds: [Int],
  start: Int,
  end: Int,
) {
  require size <= rows.size, rows.is_prefix_of(longer), 0 <= start, end <= kinds.size
  claim in_order(longer, size, kinds, start, end) == in_order(rows, size, kinds, start, end)
  decreases size + end

  if size > 0 and start < end {
    later_rows_are_ignored(rows, longer, size - 1, kinds, start, end)
    later_rows_are_ignored(rows, longer, size, kinds, start, end - 1)
    later_rows_are_ignored(rows, longer, size - 1, kinds, start, end - 1)
  }
}
