// Combs every cell where some rows cross some columns, in vectors.
//
// Each cell waits for the one to its left, so neighbors can't share a vector. Instead the columns
// are cut into bands, one for each lane, and the rows into groups. A group is combed through one
// band in each pass, and then moves on to the next lane:
//
//             lane 0    lane 1    lane 2
//   pass 0    group 0
//   pass 1    group 1   group 0
//   pass 2    group 2   group 1   group 0
//
// So the inner loop has no shuffles, branches or ragged edges.
part proofs/bands

import ./grid { Grid }
import ./labels { Label, numbers }

// The rows of a group share each load and store of a column.
pub const group_size = 4

// A column in each lane: the kind of its sentence, and the strand that's in it now.
data Columns<T: Label, lanes> { kinds: [T; lanes], strands: [T; lanes] }

// Scratch space, which is kept from one batch of rows to the next.
pub type Tile<T: Label, lanes> { columns: List<Columns<T, lanes>> }

pub fn Tile.new() -> Tile<T, lanes> { Tile { columns: [] } }

// Combs the rows through the picked columns, as if there were no others. If the others are idle,
// that combs the whole grid.
//
// The highest number is no sentence's kind, and pads the last band and the first and last passes. A
// row of it matches no real column, so its strand stays 0 and bends nothing. The columns of it are
// to the right of all the real ones.
pub fn Tile.comb(
  edit self,
  rows: [T],
  picked: [T],
  kinds: [T],
  edit strands: [T],
  grid: ProofOnly<Grid>,
) {
  require kinds.size == strands.size
  proved require numbers(rows) == grid.rows and grid.width() <= kinds.size
  proved require every column in 0..grid.width() {
    kinds[column].to_size() == grid.kinds[column]
      and kinds[column] != T.highest()
      and strands[column].to_size() == grid.strands[column]
  }

  proved require grid.has_busy_columns_in(numbers(picked), kinds.size)
  claim every column in 0..grid.width() { strands[column].to_size() == grid.bottom(column) }

  spec slots = Slots { grid, columns: numbers(picked) }
  proof slots_follow_on(slots, kinds.size)
  if picked.is_empty() { return }
  band_size = picked.size.ceil_div(lanes)
  @columns.clear()
  @columns.grow_to(band_size, Columns { kinds: [T.highest(); lanes], strands: [T.of(0); lanes] })
  edit columns = @columns[..]
  for lane in 0..picked.size.ceil_div(band_size) {
    invariant is_loaded(columns, slots, lane, 0)

    for at, column in picked[lane * band_size..].first_items(band_size) {
      columns[at].kinds[lane] = kinds[column.to_size()]
      columns[at].strands[lane] = strands[column.to_size()]
    }
  }

  comb_bands(rows, edit columns, proof_only(slots))
  for lane in 0..picked.size.ceil_div(band_size) {
    invariant is_stored(strands, slots, min(lane * band_size, picked.size))

    for at, column in picked[lane * band_size..].first_items(band_size) {
      invariant is_stored(strands, slots, lane * band_size + at)

      strands[column.to_size()] = columns[at].strands[lane]
    }
  }
}

simd fn comb_bands<T: Label, lanes>(
  rows: [T],
  edit columns: [Columns<T, lanes>],
  slots: ProofOnly<Slots>,
) {
  proved require numbers(rows) == slots.grid.rows and slots.follow_on() and columns.size > 0
  proved require is_loaded(columns, slots, lanes, 0)
  claim every at in 0..columns.size {
    every lane in 0..lanes {
      slots.has_down(columns[at].strands[lane], rows.size, lane * columns.size + at)
    }
  }

  spec band_size = columns.size
  var kinds = [[T.highest(); lanes]; group_size], carried = [[T.of(0); lanes]; group_size]
  for pass in 0..rows.size.ceil_div(group_size) + lanes - 1 {
    // The first lane still has the last pass's group, and each later lane the group before.
    invariant every row in 0..group_size {
      has_rows(kinds[row], rows, (pass - 1) * group_size + row)
    }

    spec first = pass * group_size
    for row in 0..group_size {
      invariant every done in 0..row { has_rows(kinds[done], rows, first + done) }
      invariant every done in 0..row {
        has_carried(carried[done], slots, band_size, 0, first + done)
      }

      // The rows that haven't advanced yet still have the last pass's group.
      invariant every later in row..group_size {
        has_rows(kinds[later], rows, first - group_size + later)
      }

      invariant every later in row..group_size {
        has_carried(carried[later], slots, band_size, band_size, first - group_size + later)
      }

      kinds[row] = advanced(kinds[row], rows.get(pass * group_size + row) else T.highest())
      carried[row] = advanced(carried[row], T.of(0))
    }

    for _at, edit column in columns {
      invariant every at in 0.._at {
        has_falling(columns[at].strands, slots, band_size, at, first + group_size)
      }

      invariant every at in _at..band_size {
        has_falling(columns[at].strands, slots, band_size, at, first)
      }

      invariant every row in 0..group_size {
        has_carried(carried[row], slots, band_size, _at, first + row)
      }

      var falling = column.strands
      for row in 0..group_size {
        invariant has_falling(falling, slots, band_size, _at, first + row)

        invariant every later in row..group_size {
          has_carried(carried[later], slots, band_size, _at, first + later)
        }

        spec (left, top, others) = (carried[row], falling, carried)
        for lane in 0..lanes {
          invariant every k in lane..lanes { carried[row][k] == left[k] and falling[k] == top[k] }
          invariant every k in 0..lane {
            (carried[row][k], falling[k]) == meet(left[k], top[k], kinds[row][k] == column.kinds[k])
          }

          is_match = kinds[row][lane] == column.kinds[lane]
          (carried[row][lane], falling[lane]) = meet(carried[row][lane], falling[lane], is_match)
        }

        proof cells_meet(
          left,
          top,
          carried[row],
          falling,
          kinds[row],
          column.kinds,
          rows,
          slots,
          band_size,
          _at,
          first + row,
        )
      }

      column.strands = falling
    }
  }

  prove every at in 0..band_size {
    every lane in 0..lanes {
      slots.has_down(columns[at].strands[lane], rows.size, lane * band_size + at)
    }
  } by {
    slots_end_at_bottom(
      slots,
      (rows.size.ceil_div(group_size) + lanes - 1 - lane) * group_size,
      lane * band_size + at,
    )
  }
}

// Moves each row on to the next lane, and starts a new one in the first.
inline fn advanced<T: Label, lanes>(row: [T; lanes], first: T) -> [T; lanes] {
  claim result[0] == first and every lane in 1..lanes { result[lane] == row[lane - 1] }

  var moved = [first; lanes]
  for lane in 0..lanes {
    moved[lane] = if lane == 0 { first } else { row[(lane + lanes - 1) % lanes] }
  }

  moved
}

// Returns the strands that leave a cell to the right and at the bottom.
inline fn meet<T: Label>(left: T, top: T, is_match: Bool) -> (T, T) {
  claim result == if is_match or left > top { (top, left) } else { (left, top) }

  // This is one comparison, a masked minimum and a masked maximum.
  (lower, higher) = (min(left, top), max(left, top))
  (if is_match { top } else { lower }, if is_match { left } else { higher })
}
