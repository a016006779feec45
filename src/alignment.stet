// Two drafts, reduced to one packed permutation. It keeps none of their text.
import ./plain
import ./seaweed
import ./wavelet

// The new draft's sentences at start..end, counting from 0.
pub data Stretch { start: Size, end: Size } where start <= end

pub fn Stretch.size(self) -> Size { @end - @start }

pub type Alignment { strands: wavelet.Matrix }

pub fn Alignment.new(before: [Str], after: [Str]) -> Alignment {
  require after.size <= plain.max_sentences

  Alignment { strands: wavelet.Matrix(seaweed.comb(before, after)) }
}

// Returns how many of the old draft's sentences survive in order within the stretch.
pub fn Alignment.survivors(self, stretch: Stretch) -> Size {
  require stretch.end <= @strands.size

  @strands.count_at_most(stretch.start, stretch.end, stretch.start)
}

// Returns the earliest stretch of this length that has the fewest survivors.
pub fn Alignment.most_rewritten(self, length: Size) -> Stretch {
  require length <= @strands.size
  claim result.size() == length and result.end <= @strands.size

  start = first_lowest(@strands.size - length, at => {
    @survivors(Stretch { start: at, end: at + length })
  })

  Stretch { start, end: start + length }
}

// Returns the first place in 0..=last that has the lowest count. A stretch that slides along by one
// sentence loses at most one survivor, so after a count that's n above the lowest so far, the next
// n places can be skipped.
fn first_lowest(last: Size, count: pure fn(Size) -> Size) -> Size {
  claim result <= last
  claim if falls_slowly(last, count) { is_first_lowest(result, last, count) }

  var best: Size = 0, lowest = count(0), at = 1
  while at <= last {
    invariant best < at and best <= last and lowest == count(best)
    invariant if falls_slowly(last, count) { is_first_lowest(best, min(at - 1, last), count) }

    here = count(at)
    if here < lowest { (best, lowest) = (at, here) }
    prove if falls_slowly(last, count) {
      every later in at..last + 1 { count(later) >= here - (later - at) }
    }

    at += 1 + here - lowest
  }

  best
}

spec fn falls_slowly(last: Size, count: fn(Size) -> Size) -> Bool {
  every at in 0..last { count(at + 1) >= count(at) - 1 }
}

spec fn is_first_lowest(best: Size, last: Size, count: fn(Size) -> Size) -> Bool {
  (every at in 0..=last { count(best) <= count(at) })
    and every at in 0..best { count(best) < count(at) }
}
