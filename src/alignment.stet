// Two drafts, reduced to one packed permutation. It keeps none of their text.
import ./counting { Counter }
import ./grid
import ./labels { Label }
import ./plain
import ./seaweed { Comber, Repeat }

// The new draft's sentences at start..end, counting from 0.
pub data Stretch { start: Size, end: Size } where start <= end

pub fn Stretch.size(self) -> Size { @end - @start }

// An alignment that's still being given the old draft.
pub type Aligner = narrow(Comber<u16, 32>) | wide(Comber<u32, 16>)

pub fn Aligner.new(size: Size, take repeats: List<Repeat>) -> Aligner {
  require size <= plain.max_sentences

  if size <= u16.max_value() { return :narrow(Comber.new(size, repeats)) }
  :wide(Comber.new(size, repeats))
}

// Adds the old draft's next sentences, given by their kinds.
pub fn Aligner.add(edit self, rows: [u32]) {
  match edit self {
    :narrow(comber) => comber.add(rows)
    :wide(comber) => comber.add(rows)
  }
}

pub fn Aligner.finish(take self) -> Alignment {
  match take self {
    :narrow(comber) => :narrow(counter_of(comber))
    :wide(comber) => :wide(counter_of(comber))
  }
}

fn counter_of<T: Label, lanes>(take comber: Comber<T, lanes>) -> Counter<T> {
  spec (rows, columns) = (comber.rows(), comber.columns())
  strands = comber.finish()
  proof combing_leaves_a_permutation(strands, rows, columns)
  Counter.new(strands)
}

pub type Alignment = narrow(Counter<u16>) | wide(Counter<u32>)

// The number of sentences in the new draft.
pub fn Alignment.size(self) -> Size {
  match self {
    :narrow(counter) => counter.size
    :wide(counter) => counter.size
  }
}

// Returns how many of the old draft's sentences survive in order within the stretch.
pub fn Alignment.survivors(self, stretch: Stretch) -> Size {
  require stretch.end <= @size()

  match self {
    :narrow(counter) => counter.count(stretch.start, stretch.end)
    :wide(counter) => counter.count(stretch.start, stretch.end)
  }
}

// Returns the earliest stretch of this length that has the fewest survivors.
pub fn Alignment.most_rewritten(self, length: Size) -> Stretch {
  require length <= @size()
  claim result.size() == length and result.end <= @size()

  start =
    first_lowest(@size() - length, at => { @survivors(Stretch { start: at, end: at + length }) })

  Stretch { start, end: start + length }
}

// Returns the first place in 0..=last that has the lowest count. A stretch that slides along by one
// sentence loses at most one survivor, so after a count that's n above the lowest so far, the next
// n places can be skipped.
fn first_lowest(last: Size, count: pure fn(Size) -> Size) -> Size {
  claim result <= last
  claim if falls_slowly(last, count) { is_first_lowest(result, last, count) }

  var best: Size = 0, lowest = count(0), at = 1
  while at <= last {
    invariant best < at and best <= last and lowest == count(best)
    invariant if falls_slowly(last, count) { is_first_lowest(best, min(at - 1, last), count) }

    here = count(at)
    if here < lowest { (best, lowest) = (at, here) }
    prove if falls_slowly(last, count) {
      every later in at..last + 1 { count(later) >= here - (later - at) }
    }

    at += 1 + here - lowest
  }

  best
}

spec fn falls_slowly(last: Size, count: fn(Size) -> Size) -> Bool {
  every at in 0..last { count(at + 1) >= count(at) - 1 }
}

spec fn is_first_lowest(best: Size, last: Size, count: fn(Size) -> Size) -> Bool {
  (every at in 0..=last { count(best) <= count(at) })
    and every at in 0..best { count(best) < count(at) }
}

proof fn combing_leaves_a_permutation<T: Label>(strands: [T], rows: [Int], columns: [Int]) {
  require seaweed.are_combed(strands, rows, columns)
  claim counting.is_permutation_of_strands(strands, columns.size)

  prove every column in 0..columns.size { strands[column].to_size() <= column + 1 } by {
    grid.bottom_tells(rows, columns, column)
  }

  prove every later in 0..columns.size {
    every column in 0..later {
      strands[column].to_size() == 0 or strands[column].to_size() != strands[later].to_size()
    }
  } by {
    grid.no_strand_leaves_twice(rows, columns, column, later)
  }
}
