// What became of each sentence: it stayed, it moved, or it was cut or is new.
//
// Sentences are given as numbers, which are equal if the sentences match.
import ./plain
import ./staying { Pair }

// A sentence that stayed or moved has its place in the other draft. An unpaired one was cut from
// the old draft, or is new in the new one.
pub type Fate = stayed(Size) | moved(Size) | unpaired

pub type Fates {
  pub readonly before: List<Fate>,
  pub readonly after: List<Fate>,

  // The sentences that each draft has exactly once, in the new draft's order.
  pub readonly unique: List<Pair>,
}

pub fn Fates.of(before: [u32], after: [u32]) -> Fates {
  require after.size <= plain.max_sentences

  var fates = Fates {
    before: List.filled(before.size, Fate.unpaired),
    after: List.filled(after.size, Fate.unpaired),
    unique: unique_pairs(before, after),
  }

  for pair in staying.longest_run(before, after) {
    fates.before[pair.row] = :stayed(pair.column)
    fates.after[pair.column] = :stayed(pair.row)
  }

  for pair in copy fates.unique { fates.move_with_neighbors(before, after, pair) }
  fates
}

// A unique sentence that an earlier one took along has no more neighbors to take.
fn Fates.move_with_neighbors(edit self, before: [u32], after: [u32], pair: Pair) {
  if not @try_move(before, after, pair.row, pair.column) { return }
  for step in [-1, 1] {
    var offset = step
    while @try_move(before, after, pair.row + offset, pair.column + offset) { offset += step }
  }
}

// Pairs two sentences as moved, if they match and neither has already stayed or moved.
fn Fates.try_move(edit self, before: [u32], after: [u32], row: Int, column: Int) -> Bool {
  are_free = @before.get(row) is some(:unpaired) and @after.get(column) is some(:unpaired)
  if not are_free or before[row] != after[column] { return false }
  @before[row] = :moved(column)
  @after[column] = :moved(row)
  true
}

fn unique_pairs(before: [u32], after: [u32]) -> List<Pair> {
  (rows, columns) = (only_places(before), only_places(after))
  after.filter_map(sentence => Pair {
    row: try (try rows.get(sentence)),
    column: try (try columns.get(sentence)),
  })
}

// Returns each sentence's place in the draft, which is none if it has several.
fn only_places(draft: [u32]) -> Map<u32, Size?> {
  var places = Map<u32, Size?>()
  for at, sentence in draft {
    places[sentence] = if places.has(sentence) { none } else { at }
  }

  places
}

pub data Tally { stayed: Size, moved: Size, unpaired: Size }

pub fn Tally.of(fates: [Fate]) -> Tally {
  Tally {
    stayed: fates.count(fate => fate is :stayed(_)),
    moved: fates.count(fate => fate is :moved(_)),
    unpaired: fates.count(fate => fate is :unpaired),
  }
}
