import random
import ./model

fn pairs(before: [u32], after: [u32]) -> List<(Size, Size)> {
  longest_run(before, after).map(pair => (pair.row, pair.column))
}

test pairs {
  [], [1]                 => []
  [1], []                 => []
  [1, 2], [3]             => []
  [1, 2, 3], [3, 1, 2]    => [(0, 1), (1, 2)]
  [1, 2], [2, 1]          => [(1, 0)]
  [1, 1, 1], [1]          => [(0, 0)]
  [1], [2, 1, 1]          => [(0, 1)]
  [1, 2, 1, 2], [2, 1, 1] => [(1, 0), (2, 1)]
}

// Every list of up to this many sentences, of three kinds.
fn all_drafts(max_size: Size) -> List<List<u32>> {
  if max_size == 0 { return [[]] }
  var drafts: List<List<u32>> = [[]]
  for rest in all_drafts(max_size - 1) {
    for first in 0..3 { drafts.push([u32(first)] + rest) }
  }

  drafts
}

// Every run of shared sentences in order that starts at this row and column, or later.
fn all_runs(before: [u32], after: [u32], from: (Int, Int)) -> List<List<(Size, Size)>> {
  var runs: List<List<(Size, Size)>> = [[]]
  for row in from.0..before.size {
    for column in from.1..after.size {
      if before[row] != after[column] { continue }
      for rest in all_runs(before, after, (row + 1, column + 1)) {
        runs.push([(Size(row), Size(column))] + rest)
      }
    }
  }

  runs
}

test "of all runs, it's the longest, then earliest in the new draft, then earliest in the old" {
  set_time_limit(120s)
  drafts = all_drafts(4)
  for before in drafts {
    for after in drafts {
      runs = all_runs(before, after, (0, 0))
      expect runs.min_by(run => (-run.size, run.map(it => it.1), run.map(it => it.0)))
        == pairs(before, after)
    }
  }
}

test "longer drafts get the run that a table of counts gives" (seed: u32) {
  var rng = random.new(seed)
  variety = 1 + rng.below([3, 20, 150][rng.below(3)])
  before = List.filled_by(rng.below(150), _ => u32(rng.below(variety)))
  after = List.filled_by(rng.below(150), _ => u32(rng.below(variety)))
  expect pairs(before, after) == model.stayed(before, after)
}
