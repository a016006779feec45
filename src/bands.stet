// Combs every cell where some rows cross some columns, in vectors.
//
// Each cell waits for the one to its left, so neighbors can't share a vector. Instead the columns
// are cut into bands, one for each lane, and the rows into groups. A group is combed through one
// band in each pass, and then moves on to the next lane:
//
//             lane 0    lane 1    lane 2
//   pass 0    group 0
//   pass 1    group 1   group 0
//   pass 2    group 2   group 1   group 0
//
// So the inner loop has no shuffles, branches or ragged edges.
import ./labels { Label }

// The rows of a group share each load and store of a column.
pub const group_size = 4

// A column in each lane: the kind of its sentence, and the strand that's in it now.
data Columns<T: Label, lanes> { kinds: [T; lanes], strands: [T; lanes] }

// Scratch space, which is kept from one batch of rows to the next.
pub type Tile<T: Label, lanes> { columns: List<Columns<T, lanes>> }

pub fn Tile.new() -> Tile<T, lanes> { Tile { columns: [] } }

// Combs the rows through the picked columns, as if there were no others.
//
// The highest number is no sentence's kind, and pads the last band and the first and last passes. A
// row of it matches no real column, so its strand stays 0 and bends nothing. The columns of it are
// to the right of all the real ones.
pub fn Tile.comb(edit self, rows: [T], picked: [T], kinds: [T], edit strands: [T]) {
  require kinds.size == strands.size

  if picked.is_empty() { return }
  band_size = picked.size.ceil_div(lanes)
  @columns.clear()
  @columns.grow_to(band_size, Columns { kinds: [T.highest(); lanes], strands: [T.of(0); lanes] })
  edit columns = @columns[..]
  for lane in 0..picked.size.ceil_div(band_size) {
    for at, column in picked[lane * band_size..].first_items(band_size) {
      columns[at].kinds[lane] = kinds[column.to_size()]
      columns[at].strands[lane] = strands[column.to_size()]
    }
  }

  comb_bands(rows, edit columns)
  for lane in 0..picked.size.ceil_div(band_size) {
    for at, column in picked[lane * band_size..].first_items(band_size) {
      strands[column.to_size()] = columns[at].strands[lane]
    }
  }
}

simd fn comb_bands<T: Label, lanes>(rows: [T], edit columns: [Columns<T, lanes>]) {
  var kinds = [[T.highest(); lanes]; group_size], carried = [[T.of(0); lanes]; group_size]
  for pass in 0..rows.size.ceil_div(group_size) + lanes - 1 {
    for row in 0..group_size {
      kinds[row] = advanced(kinds[row], rows.get(pass * group_size + row) else T.highest())
      carried[row] = advanced(carried[row], T.of(0))
    }

    for edit column in columns {
      var falling = column.strands
      for row in 0..group_size {
        for lane in 0..lanes {
          is_match = kinds[row][lane] == column.kinds[lane]
          (carried[row][lane], falling[lane]) = meet(carried[row][lane], falling[lane], is_match)
        }
      }

      column.strands = falling
    }
  }
}

// Moves each row on to the next lane, and starts a new one in the first.
inline fn advanced<T: Label, lanes>(row: [T; lanes], first: T) -> [T; lanes] {
  var moved = [first; lanes]
  for lane in 0..lanes {
    moved[lane] = if lane == 0 { first } else { row[(lane + lanes - 1) % lanes] }
  }

  moved
}

// Returns the strands that leave a cell to the right and at the bottom.
inline fn meet<T: Label>(left: T, top: T, is_match: Bool) -> (T, T) {
  claim result == if is_match or left > top { (top, left) } else { (left, top) }

  // This is one comparison, a masked minimum and a masked maximum.
  (lower, higher) = (min(left, top), max(left, top))
  (if is_match { top } else { lower }, if is_match { left } else { higher })
}
