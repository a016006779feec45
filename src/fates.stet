// What became of each sentence: it stayed, it moved, or it was cut or is new.
//
// Sentences are given as numbers, which are equal if the sentences match.
import ./plain { longest }
import ./staying { Pair }

// A sentence that stayed or moved has its place in the other draft. An unpaired one was cut from
// the old draft, or is new in the new one.
pub type Fate = stayed(Size) | moved(Size) | unpaired

pub type Fates {
  pub readonly before: List<Fate>,
  pub readonly after: List<Fate>,

  // The sentences that each draft has exactly once, in the new draft's order.
  pub readonly unique: List<Pair>,
}

// Whether every sentence has one fate, and those that stayed or moved pair off one to one with
// sentences that they match.
pub spec fn Fates.pair_off<T: Equal + Exact>(self, before: [T], after: [T]) -> Bool {
  lead_back(@before, before, @after, after)
    and lead_back(@after, after, @before, before)
    and @before.count(fate => fate is :moved(_)) == @after.count(fate => fate is :moved(_))
}

spec fn lead_back<T: Equal + Exact>(
  fates: [Fate],
  draft: [T],
  other_fates: [Fate],
  other: [T],
) -> Bool {
  fates.size == draft.size and other_fates.size == other.size and every at, fate in fates {
    match fate {
      :stayed(to) => to < other.size
        and other[to] == draft[at]
        and other_fates[to] is :stayed(back)
        and back == at
      :moved(to) => to < other.size
        and other[to] == draft[at]
        and other_fates[to] is :moved(back)
        and back == at
      :unpaired => true
    }
  }
}

// Whether this many sentences of each draft stayed, and they're in the same order in both.
pub spec fn Fates.keep_in_order(self, count: Int) -> Bool {
  @before.count(fate => fate is :stayed(_)) == count
    and @after.count(fate => fate is :stayed(_)) == count
    and every later in 0..@before.size {
      every row in 0..later {
        if @before[row] is :stayed(first) and @before[later] is :stayed(second) { first < second }
      }
    }
}

pub fn Fates.of(before: [u32], after: [u32]) -> Fates {
  require after.size <= plain.max_sentences
  claim result.pair_off(before, after) and result.keep_in_order(longest(before, after))

  var fates = Fates {
    before: List.filled(before.size, Fate.unpaired),
    after: List.filled(after.size, Fate.unpaired),
    unique: unique_pairs(before, after),
  }

  run = staying.longest_run(before, after)
  for _k, pair in run {
    invariant fates.pair_off(before, after) and fates.keep_in_order(_k)
    invariant every row, fate in fates.before {
      fate is :unpaired or (_k > 0 and row <= run[_k - 1].row)
    }

    invariant every column, fate in fates.after {
      fate is :unpaired or (_k > 0 and column <= run[_k - 1].column)
    }

    fates.before[pair.row] = :stayed(pair.column)
    fates.after[pair.column] = :stayed(pair.row)
  }

  for pair in copy fates.unique { fates.move_with_neighbors(before, after, pair) }
  fates
}

// A unique sentence that an earlier one took along has no more neighbors to take.
fn Fates.move_with_neighbors(edit self, before: [u32], after: [u32], pair: Pair) {
  proved require @pair_off(before, after) and @keep_in_order(longest(before, after))
  claim @pair_off(before, after) and @keep_in_order(longest(before, after))

  if not @try_move(before, after, pair.row, pair.column) { return }
  for step in [-1, 1] {
    var offset = step
    while @try_move(before, after, pair.row + offset, pair.column + offset) { offset += step }
  }
}

// Pairs two sentences as moved, if they match and neither has already stayed or moved.
fn Fates.try_move(edit self, before: [u32], after: [u32], row: Int, column: Int) -> Bool {
  proved require @pair_off(before, after) and @keep_in_order(longest(before, after))
  claim @pair_off(before, after) and @keep_in_order(longest(before, after))

  are_free = @before.get(row) is some(:unpaired) and @after.get(column) is some(:unpaired)
  if not are_free or before[row] != after[column] { return false }
  @before[row] = :moved(column)
  @after[column] = :moved(row)
  true
}

fn unique_pairs(before: [u32], after: [u32]) -> List<Pair> {
  (rows, columns) = (only_places(before), only_places(after))
  after.filter_map(sentence => Pair {
    row: try (try rows.get(sentence)),
    column: try (try columns.get(sentence)),
  })
}

// Returns each sentence's place in the draft, which is none if it has several.
fn only_places(draft: [u32]) -> Map<u32, Size?> {
  var places = Map<u32, Size?>()
  for at, sentence in draft {
    places[sentence] = if places.has(sentence) { none } else { at }
  }

  places
}

pub data Tally { stayed: Size, moved: Size, unpaired: Size }

pub fn Tally.of(fates: [Fate]) -> Tally {
  claim result.stayed + result.moved + result.unpaired == fates.size

  Tally {
    stayed: fates.count(fate => fate is :stayed(_)),
    moved: fates.count(fate => fate is :moved(_)),
    unpaired: fates.count(fate => fate is :unpaired),
  }
}
