// Finds the sentences that stayed, which are one longest run of shared sentences in order.
//
// A permutation gives a run's length, but not its sentences. So, as in Hirschberg's algorithm, each
// half of the old draft is combed against the new one. Their counts say where the run passes from
// one half to the other, which leaves two smaller comparisons. That's about twice the combing in
// all, and no table of the two sizes multiplied is ever kept.
//
// Sentences are given as numbers, which are equal if the sentences match.
part proofs/staying

import ./alignment { Aligner, Alignment, Stretch }
import ./grid { kinds_of }
import ./labels { numbers }
import ./plain { in_order, longest }
import ./seaweed { Repeat }

// A sentence's place in the old draft, and in the new one.
pub data Pair { row: Size, column: Size }

// Whether these are pairs of matching sentences, in both drafts' order.
pub spec fn is_run(run: [Pair], before: [u32], after: [u32]) -> Bool {
  every k, pair in run {
    pair.row < before.size
      and pair.column < after.size
      and before[pair.row] == after[pair.column]
      and every earlier in 0..k { run[earlier].is_before(pair) }
  }
}

pub spec fn Pair.is_before(self, other: Pair) -> Bool {
  @row < other.row and @column < other.column
}

// Of several longest runs, returns the one that's earliest in the new draft, and then in the old.
pub fn longest_run(before: [u32], after: [u32]) -> List<Pair> {
  require after.size <= plain.max_sentences
  claim is_run(result, before, after) and result.size == longest(before, after)

  var run = List<Pair>(), from: Size = 0
  add_run(before, after, Pair { row: 0, column: 0 }, edit run)

  // Being early in the new draft has made it late in the old one.
  for _k, edit pair in run {
    invariant is_run(run, before, after) and from == if _k == 0 { 0 } else { run[_k - 1].row + 1 }

    if before[from..pair.row].find(after[pair.column]) is some(at) { pair.row = from + at }
    from = pair.row + 1
  }

  run
}

// Adds a longest run of these parts of the drafts, which start at `origin`.
fn add_run(before: [u32], after: [u32], origin: Pair, edit run: List<Pair>) {
  require after.size <= plain.max_sentences
  claim run.size == (old run).size + longest(before, after) and (old run).is_prefix_of(run)
  claim is_run_from(run, (old run).size, before, after, origin)

  proof plain.nothing_is_invented(before, before.size, after, 0, after.size)
  if before.is_empty() or after.is_empty() { return }
  if before.size == 1 {
    at = after.find(before[0]) else return
    run.push(Pair { ..origin, column: origin.column + at })
    return
  }

  row = before.size / 2
  column = first_crossing(align(before[..row], after), align(before[row..], after))
  proof halves_add_up(before, after, row, column)
  add_run(before[..row], after[..column], origin, edit run)
  middle = Pair { row: origin.row + row, column: origin.column + column }
  add_run(before[row..], after[column..], middle, edit run)
}

// Returns the first column at which a longest run can pass from the upper half to the lower.
fn first_crossing(upper: Alignment, lower: Alignment) -> Size {
  require upper.size() == lower.size()
  claim result <= upper.columns.size and every column in 0..upper.columns.size + 1 {
    through(upper, lower, column) <= through(upper, lower, result)
  }

  size = upper.size()
  var best: Size = 0, most = lower.survivors(Stretch { start: 0, end: size })
  for column in 1..size + 1 {
    invariant best < column and most == through(upper, lower, best)

    length = upper.survivors(Stretch { start: 0, end: column })
      + lower.survivors(Stretch { start: column, end: size })
    if length > most { (best, most) = (column, length) }
  }

  best
}

// Combing knows a sentence by its first column, so the sentences are numbered again.
fn align(before: [u32], after: [u32]) -> Alignment {
  require after.size <= plain.max_sentences
  claim result.columns.size == after.size and every end in 0..after.size + 1 {
    every start in 0..end + 1 {
      result.in_order(start, end) == in_order(before, before.size, after, start, end)
    }
  }

  var kinds = Map<u32, u32>(), repeats = List<Repeat>()
  for column, sentence in after {
    invariant has_first_columns(kinds, after, column) and has_repeats(repeats, after, column)

    kind = kinds.get_or_insert(sentence, u32(column))
    if kind != column { repeats.push(Repeat { column: u32(column), kind }) }
  }

  var aligner = Aligner(after.size, repeats)
  rows = before.filter_map(sentence => kinds.get(sentence))
  proof first_columns_are_kinds(kinds, before, after)
  proof grid.every_column_has_a_kind(after, after.size)
  prove numbers(rows) == kinds_of(before, after)
  prove aligner.columns() == kinds_of(after, after)
  aligner.add(rows)
  prove every end in 0..after.size + 1 {
    every start in 0..end + 1 {
      in_order(numbers(rows), rows.size, aligner.columns(), start, end)
        == in_order(before, before.size, after, start, end)
    }
  } by {
    grid.kinds_stand_for_sentences(before, after, start, end)
  }

  aligner.finish()
}
