// Seaweed combing in vectors. plain.stet explains the grid and its strands.
//
// Each cell waits for the one to its left, so neighbors can't share a vector. Instead the columns
// are cut into 16 bands, one for each lane, and the rows into groups. A group is combed through one
// band in each pass, and then moves on to the next lane:
//
//             lane 0    lane 1    lane 2
//   pass 0    group 0
//   pass 1    group 1   group 0
//   pass 2    group 2   group 1   group 0
//
// So the inner loop has no shuffles, branches or ragged edges, and its time doesn't depend on what
// the drafts say.
import ./plain

const lanes = 16

// The rows of a group share each load and store of a column.
const group_size = 4

// Pads the last band and the first and last passes. A row of it matches no real column, so its
// strand stays 0 and bends nothing. The columns of it are to the right of all the real ones.
const no_sentence = u32.max_value()

type Vector = [u32; lanes]

// A row or a column in each lane: the number of its sentence, and the strand that's in it now.
data Lines { sentences: Vector = [no_sentence; lanes], strands: Vector = [0; lanes] }

// Returns the strand that leaves the bottom of each column.
pub fn comb(before: [Str], after: [Str]) -> List<u32> {
  require after.size <= plain.max_sentences
  tested claim same as plain.comb

  band_size = after.size.ceil_div(lanes)
  var numbers = Map<Str, u32>(), columns = List.filled(band_size, Lines {})
  for at, sentence in after {
    edit column = columns[at % band_size]
    column.sentences[at / band_size] = numbers.get_or_insert(sentence, u32(at))
    column.strands[at / band_size] = u32(at + 1)
  }

  // A row whose sentence isn't in the new draft would bend nothing, so it's left out.
  rows = before.filter_map(sentence => numbers.get(sentence))
  var group = [Lines {}; group_size]
  for pass in 0..rows.size.ceil_div(group_size) + lanes - 1 {
    for k, edit row in group {
      row.advance(rows.get(pass * group_size + k) else no_sentence)
    }

    comb_bands(edit group, edit columns)
  }

  List.filled_by(after.size, at => columns[at % band_size].strands[at / band_size])
}

// Moves each row on to the next lane, and starts a new one in the first.
fn Lines.advance(edit self, sentence: u32) {
  for lane in reverse 1..lanes {
    @sentences[lane] = @sentences[lane - 1]
    @strands[lane] = @strands[lane - 1]
  }

  @sentences[0] = sentence
  @strands[0] = 0
}

// Combs each lane's group of rows through that lane's band of columns.
simd fn comb_bands(edit group: [Lines; group_size], edit columns: [Lines]) {
  // Local arrays can stay in registers.
  var sentences = [[no_sentence; lanes]; group_size], carried = [[u32(0); lanes]; group_size]
  for row in 0..group_size {
    sentences[row] = group[row].sentences
    carried[row] = group[row].strands
  }

  for edit column in columns {
    var falling = column.strands
    for row in 0..group_size {
      for lane in 0..lanes {
        is_match = sentences[row][lane] == column.sentences[lane]
        (carried[row][lane], falling[lane]) = meet(carried[row][lane], falling[lane], is_match)
      }
    }

    column.strands = falling
  }

  for row in 0..group_size { group[row].strands = carried[row] }
}

// Returns the strands that leave a cell to the right and at the bottom.
inline fn meet(left: u32, top: u32, is_match: Bool) -> (u32, u32) {
  claim result == if is_match or left > top { (top, left) } else { (left, top) }

  right = if is_match { top } else { min(left, top) }
  (right, left ^ top ^ right)
}
