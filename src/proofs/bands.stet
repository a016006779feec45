// What each lane holds, in terms of the grid.
part of bands

// The picked columns of a grid. The one in slot `lane * band_size + at` is combed in that lane of
// the tile's column `at`. Nothing is said of a slot that's padding.
spec data Slots { grid: Grid, columns: List<Int> }

spec fn Slots.is_real(self, slot: Int) -> Bool {
  0 <= slot < @columns.size and 0 <= @columns[slot] < @grid.width()
}

spec fn Slots.has_down<T: Label>(self, strand: T, row: Int, slot: Int) -> Bool {
  not @is_real(slot) or strand.to_size() == @grid.down(row, @columns[slot])
}

spec fn Slots.has_across<T: Label>(self, strand: T, row: Int, slot: Int) -> Bool {
  not @is_real(slot) or strand.to_size() == @grid.across(row, @columns[slot])
}

spec fn Slots.has_kind<T: Label>(self, kind: T, slot: Int) -> Bool {
  not @is_real(slot) or (kind.to_size() == @grid.kinds[@columns[slot]] and kind != T.highest())
}

// Each row enters a slot with the strand that it took from the one before.
spec fn Slots.follow_on(self) -> Bool {
  every slot in 0..@columns.size {
    if @is_real(slot) {
      (slot == 0 or @is_real(slot - 1)) and every row in 0..@grid.rows.size {
        @grid.across(row, @columns[slot])
          == if slot == 0 { 0 } else { @grid.across(row, @columns[slot - 1] + 1) }
      }
    }
  }
}

proof fn slots_follow_on(slots: Slots, end: Int) {
  require slots.grid.has_busy_columns_in(slots.columns, end)
  claim slots.follow_on()

  prove every slot in 0..slots.columns.size {
    every row in 0..slots.grid.rows.size {
      if slots.is_real(slot) {
        slots.grid.across(row, slots.columns[slot])
          == slots.grid.across(row, if slot == 0 { 0 } else { slots.columns[slot - 1] + 1 })
      }
    }
  } by {
    idle_columns_pass_rows_on(
      slots.grid,
      row,
      if slot == 0 { 0 } else { slots.columns[slot - 1] + 1 },
      slots.columns[slot],
    )
  }
}

proof fn idle_columns_pass_rows_on(grid: Grid, row: Int, start: Int, end: Int) {
  require 0 <= start <= end <= grid.width(), 0 <= row < grid.rows.size
  require every column in start..end { grid.is_idle(column) }
  claim grid.across(row, end) == grid.across(row, start)
  decreases end

  if start < end { idle_columns_pass_rows_on(grid, row, start, end - 1) }
}

proof fn slots_end_at_bottom(slots: Slots, row: Int, slot: Int) {
  require row >= slots.grid.rows.size
  claim if slots.is_real(slot) {
    slots.grid.down(row, slots.columns[slot]) == slots.grid.bottom(slots.columns[slot])
  }

  decreases row

  if row > slots.grid.rows.size { slots_end_at_bottom(slots, row - 1, slot) }
}

// The tile has the columns of the first `full` lanes, and `more` of the next.
spec fn is_loaded<T: Label, lanes>(
  columns: [Columns<T, lanes>],
  slots: Slots,
  full: Int,
  more: Int,
) -> Bool {
  every at in 0..columns.size {
    every lane in 0..lanes {
      if lane < full or (lane == full and at < more) {
        slots.has_kind(columns[at].kinds[lane], lane * columns.size + at)
          and slots.has_down(columns[at].strands[lane], 0, lane * columns.size + at)
      }
    }
  }
}

// The columns before this slot have their last strands, and the others their first.
spec fn is_stored<T: Label>(strands: [T], slots: Slots, slot: Int) -> Bool {
  0 <= slot <= slots.columns.size
    and slots.grid.width() <= strands.size
    and every column in 0..slots.grid.width() {
      is_done = slot > 0 and column <= slots.columns[slot - 1]
      strands[column].to_size()
        == if is_done { slots.grid.bottom(column) } else { slots.grid.strands[column] }
    }
}

// In these four, `row` is lane 0's, and each lane is a group behind the one before it.
spec fn has_kinds<T: Label, lanes>(
  kinds: [T; lanes],
  slots: Slots,
  band_size: Int,
  at: Int,
) -> Bool {
  every lane in 0..lanes { slots.has_kind(kinds[lane], lane * band_size + at) }
}

spec fn has_rows<T: Label, lanes>(kinds: [T; lanes], rows: [T], row: Int) -> Bool {
  every lane in 0..lanes {
    kinds[lane] == (rows.get(row - lane * group_size) else T.highest())
  }
}

spec fn has_falling<T: Label, lanes>(
  strands: [T; lanes],
  slots: Slots,
  band_size: Int,
  at: Int,
  row: Int,
) -> Bool {
  every lane in 0..lanes {
    slots.has_down(strands[lane], row - lane * group_size, lane * band_size + at)
  }
}

spec fn has_carried<T: Label, lanes>(
  strands: [T; lanes],
  slots: Slots,
  band_size: Int,
  at: Int,
  row: Int,
) -> Bool {
  every lane in 0..lanes {
    slots.has_across(strands[lane], row - lane * group_size, lane * band_size + at)
  }
}

// One vector of cells does what the grid's do.
proof fn cells_meet<T: Label, lanes>(
  left: [T; lanes],
  top: [T; lanes],
  right: [T; lanes],
  bottom: [T; lanes],
  row_kinds: [T; lanes],
  kinds: [T; lanes],
  rows: [T],
  slots: Slots,
  band_size: Int,
  at: Int,
  row: Int,
) {
  require numbers(rows) == slots.grid.rows, slots.follow_on(), band_size > 0, at >= 0
  require has_kinds(kinds, slots, band_size, at), has_rows(row_kinds, rows, row)
  require has_carried(left, slots, band_size, at, row), has_falling(top, slots, band_size, at, row)
  require every k in 0..lanes {
    (right[k], bottom[k]) == meet(left[k], top[k], row_kinds[k] == kinds[k])
  }

  claim has_carried(right, slots, band_size, at + 1, row)
  claim has_falling(bottom, slots, band_size, at, row + 1)
}
