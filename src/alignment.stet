// Two drafts, reduced to one packed permutation. It keeps none of their text.
part proofs/alignment

import ./counting { Counter }
import ./labels { Label, numbers }
import ./plain
import ./seaweed { Comber, Repeat }

// The new draft's sentences at start..end, counting from 0.
pub data Stretch { start: Size, end: Size } where start <= end

pub fn Stretch.size(self) -> Size { @end - @start }

// An alignment that's still being given the old draft.
pub type Aligner = narrow(Comber<u16, 32>) | wide(Comber<u32, 16>)

// The kinds of the old sentences so far.
pub spec fn Aligner.rows(self) -> List<Int> {
  match self {
    :narrow(comber) => comber.rows()
    :wide(comber) => comber.rows()
  }
}

// The kind of each new sentence.
pub spec fn Aligner.columns(self) -> List<Int> {
  match self {
    :narrow(comber) => comber.columns()
    :wide(comber) => comber.columns()
  }
}

pub fn Aligner.new(size: Size, take repeats: List<Repeat>) -> Aligner {
  require size <= plain.max_sentences
  claim result.rows() == [] and result.columns().size == size
  claim seaweed.follow_repeats(result.columns(), repeats)

  if size <= u16.max_value() { return :narrow(Comber.new(size, repeats)) }
  :wide(Comber.new(size, repeats))
}

// Adds the old draft's next sentences, given by their kinds.
pub fn Aligner.add(edit self, rows: [u32]) {
  claim @rows() == (old self).rows() + numbers(rows) and @columns() == (old self).columns()

  match edit self {
    :narrow(comber) => comber.add(rows)
    :wide(comber) => comber.add(rows)
  }
}

pub fn Aligner.finish(take self) -> Alignment {
  claim result.rows == @rows() and result.columns == @columns()

  spec (rows, columns) = (@rows(), @columns())
  counts: Counts = match take self {
    :narrow(comber) => :narrow(counter_of(comber))
    :wide(comber) => :wide(counter_of(comber))
  }

  Alignment { counts, rows: proof_only(rows), columns: proof_only(columns) }
}

fn counter_of<T: Label, lanes>(take comber: Comber<T, lanes>) -> Counter<T> {
  claim is_counter_of(result, comber.rows(), comber.columns())

  spec (rows, columns) = (comber.rows(), comber.columns())
  strands = comber.finish()
  proof combing_leaves_a_permutation(strands, rows, columns)
  Counter.new(strands)
}

type Counts = narrow(Counter<u16>) | wide(Counter<u32>)

// The proofs remember the kinds of both drafts' sentences, which the program doesn't.
pub type Alignment {
  counts: Counts,
  pub readonly rows: ProofOnly<List<Int>>,
  pub readonly columns: ProofOnly<List<Int>>,
}
  claim match @counts {
    :narrow(counter) => is_counter_of(counter, @rows, @columns)
    :wide(counter) => is_counter_of(counter, @rows, @columns)
  }

// What a direct comparison of the kinds finds in start..end.
pub spec fn Alignment.in_order(self, start: Int, end: Int) -> Int {
  require 0 <= start, end <= @columns.size

  plain.in_order(@rows, @rows.size, @columns, start, end)
}

// The number of sentences in the new draft.
pub fn Alignment.size(self) -> Size {
  claim result == @columns.size

  match @counts {
    :narrow(counter) => counter.size
    :wide(counter) => counter.size
  }
}

// Returns how many of the old draft's sentences survive in order within the stretch.
pub fn Alignment.survivors(self, stretch: Stretch) -> Size {
  require stretch.end <= @size()
  claim result == @in_order(stretch.start, stretch.end)
  claim never panics

  match @counts {
    :narrow(counter) => {
      proof strands_count_survivors(counter.strands, @rows, @columns, stretch.start, stretch.end)
      counter.count(stretch.start, stretch.end)
    }
    :wide(counter) => {
      proof strands_count_survivors(counter.strands, @rows, @columns, stretch.start, stretch.end)
      counter.count(stretch.start, stretch.end)
    }
  }
}

// A stretch that's one sentence longer, at either end, has the same count or one more.
pub proof fn survivors_rise_by_zero_or_one(alignment: Alignment, start: Size, end: Size) {
  require start < end <= alignment.columns.size

  spec longer = alignment.survivors(Stretch { start, end })
  claim 0 <= longer - alignment.survivors(Stretch { start, end: end - 1 }) <= 1
  claim 0 <= longer - alignment.survivors(Stretch { start: start + 1, end }) <= 1

  plain.one_more_adds_zero_or_one(
    alignment.rows, alignment.rows.size, alignment.columns, start, end,
  )
}

// Returns the earliest stretch of this length that has the fewest survivors.
//
// A stretch that slides along by one sentence loses at most one survivor, so after a count that's n
// above the lowest so far, the next n places can be skipped.
pub fn Alignment.most_rewritten(self, length: Size) -> Stretch {
  require length <= @size()
  claim result.end - result.start == length and result.end <= @columns.size
  claim @is_first_lowest(result.start, length, @columns.size - length)
  claim never panics
  claim terminates

  last = @size() - length
  var best: Size = 0, lowest = @survivors(Stretch { start: 0, end: length }), at = 1
  while at <= last {
    invariant best < at and best <= last and lowest == @in_order(best, best + length)
    invariant @is_first_lowest(best, length, min(at - 1, last))

    here = @survivors(Stretch { start: at, end: at + length })
    if here < lowest { (best, lowest) = (at, here) }
    prove every later in at..last + 1 {
      @in_order(later, later + length) >= here - (later - at)
    } by {
      sliding_loses_one_at_most(self, at, later, length)
    }

    at += 1 + here - lowest
  }

  Stretch { start: best, end: best + length }
}

// Of the stretches of this length that start in 0..=last, none has fewer survivors than the one at
// `best`, and each earlier one has more.
pub spec fn Alignment.is_first_lowest(self, best: Int, length: Int, last: Int) -> Bool {
  require 0 <= best <= last, last + length <= @columns.size

  lowest = @in_order(best, best + length)
  (every at in 0..=last { lowest <= @in_order(at, at + length) })
    and every at in 0..best { lowest < @in_order(at, at + length) }
}
