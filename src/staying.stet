// Finds the sentences that stayed, which are one longest run of shared sentences in order.
//
// A permutation gives a run's length, but not its sentences. So, as in Hirschberg's algorithm, each
// half of the old draft is combed against the new one. Their counts say where the run passes from
// one half to the other, which leaves two smaller comparisons. That's about twice the combing in
// all, and no table of the two sizes multiplied is ever kept.
//
// Sentences are given as numbers, which are equal if the sentences match.
import ./alignment { Aligner, Alignment, Stretch }
import ./plain
import ./seaweed { Repeat }

// A sentence's place in the old draft, and in the new one.
pub data Pair { row: Size, column: Size }

// Of several longest runs, returns the one that's earliest in the new draft, and then in the old.
pub fn longest_run(before: [u32], after: [u32]) -> List<Pair> {
  require after.size <= plain.max_sentences

  var run = List<Pair>(), from: Size = 0
  add_run(before, after, Pair { row: 0, column: 0 }, edit run)

  // Being early in the new draft has made it late in the old one.
  for edit pair in run {
    if before[from..pair.row].find(after[pair.column]) is some(at) { pair.row = from + at }
    from = pair.row + 1
  }

  run
}

// Adds a longest run of these parts of the drafts, which start at `origin`.
fn add_run(before: [u32], after: [u32], origin: Pair, edit run: List<Pair>) {
  require after.size <= plain.max_sentences

  if before.is_empty() or after.is_empty() { return }
  if before.size == 1 {
    at = after.find(before[0]) else return
    run.push(Pair { ..origin, column: origin.column + at })
    return
  }

  row = before.size / 2
  column = first_crossing(align(before[..row], after), align(before[row..], after))
  add_run(before[..row], after[..column], origin, edit run)
  middle = Pair { row: origin.row + row, column: origin.column + column }
  add_run(before[row..], after[column..], middle, edit run)
}

// Returns the first column at which a longest run can pass from the upper half to the lower.
fn first_crossing(upper: Alignment, lower: Alignment) -> Size {
  require upper.size() == lower.size()

  size = upper.size()
  var best: Size = 0, longest = lower.survivors(Stretch { start: 0, end: size })
  for column in 1..size + 1 {
    length = upper.survivors(Stretch { start: 0, end: column })
      + lower.survivors(Stretch { start: column, end: size })
    if length > longest { (best, longest) = (column, length) }
  }

  best
}

// Combing knows a sentence by its first column, so the sentences are numbered again.
fn align(before: [u32], after: [u32]) -> Alignment {
  require after.size <= plain.max_sentences

  var kinds = Map<u32, u32>(), repeats = List<Repeat>()
  for column, sentence in after {
    kind = kinds.get_or_insert(sentence, u32(column))
    if kind != column { repeats.push(Repeat { column: u32(column), kind }) }
  }

  var aligner = Aligner(after.size, repeats)
  aligner.add(before.filter_map(sentence => kinds.get(sentence)))
  aligner.finish()
}
