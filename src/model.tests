// The direct comparison that tests check counts against, written from the spec's words.
import random
import ./seaweed { Repeat }

// With so few sentences to choose from, generated drafts share and repeat many of them.
pub type Sentence = a | b | c | d | e

pub fn texts(sentences: [Sentence]) -> List<Str> { sentences.map(sentence => sentence.name) }

// Returns the longest run of shared sentences in order, with gaps allowed.
pub fn compare_directly(before: [Str], stretch: [Str]) -> Int {
  longest_from(before, stretch)[0][0]
}

// Returns the length of that run for before[i..] and stretch[j..], at [i][j].
fn longest_from<T: Equal>(before: [T], stretch: [T]) -> List<List<Int>> {
  var longest = List.filled(before.size + 1, List.filled(stretch.size + 1, 0))
  for i in reverse 0..before.size {
    for j in reverse 0..stretch.size {
      longest[i][j] = if before[i] == stretch[j] {
        1 + longest[i + 1][j + 1]
      } else {
        max(longest[i + 1][j], longest[i][j + 1])
      }
    }
  }

  longest
}

// Returns the old and new places of the sentences that stayed. Each new sentence in turn is taken
// if a longest run can go on from it, with the first old one that allows that.
pub fn stayed<T: Equal>(before: [T], after: [T]) -> List<(Size, Size)> {
  longest = longest_from(before, after)
  var run = List<(Size, Size)>(), from: Size = 0
  for j in 0..after.size {
    for i in from..before.size {
      if before[i] == after[j] and run.size + 1 + longest[i + 1][j + 1] == longest[0][0] {
        run.push((i, j))
        from = i + 1
        break
      }
    }
  }

  run
}

// Returns the places of the sentences that each draft has exactly once, in the new draft's order.
pub fn unique(before: [u32], after: [u32]) -> List<(Size, Size)> {
  after
    .filter(
      it => before.count(other => other == it) == 1 and after.count(other => other == it) == 1
    )
    .filter_map(it => (try before.find(it), try after.find(it)))
}

// Returns the old and new places of the sentences that moved.
pub fn moved(before: [u32], after: [u32]) -> List<(Size, Size)> {
  run = stayed(before, after)
  leaders = unique(before, after).filter(pair => not run.has(pair))
  var paired = run + leaders
  for leader in leaders {
    for step in [1, -1] {
      var i = leader.0 + step, j = leader.1 + step
      while 0 <= i < before.size and 0 <= j < after.size {
        if before[i] != after[j] or paired.any(pair => pair.0 == i or pair.1 == j) { break }
        paired.push((i, j))
        (i, j) = (i + step, j + step)
      }
    }
  }

  paired[run.size..]
}

// Half of these are stock sentences, and most of the rest are drawn only once.
pub fn any_sentence(edit rng: random.Rng) -> u32 { u32(rng.below([2, 200][rng.below(2)])) }

// Cuts, moves, copies and adds a few passages.
pub fn revised(before: [u32], edit rng: random.Rng) -> List<u32> {
  var after = copy before
  for _ in 0..rng.below(8) {
    start = rng.below(after.size + 1)
    end = min(start + rng.below(7), after.size)
    var passage = copy after[start..end]
    if rng.below(4) > 0 { after.remove_range(start, end) }
    if rng.below(3) == 0 {
      passage = List.filled_by(rng.below(4), _ => any_sentence(edit rng))
    }

    at = rng.below(after.size + 1)
    after = after[..at] + passage + after[at..]
  }

  after
}

// Returns the kinds of the old sentences that are in the new draft, and the new draft's repeats.
pub fn find_kinds(before: [Str], after: [Str]) -> (List<u32>, List<Repeat>) {
  var kinds = Map<Str, u32>(), repeats = List<Repeat>()
  for column, sentence in after {
    kind = kinds.get_or_insert(sentence, u32(column))
    if kind != column { repeats.push(Repeat { column: u32(column), kind }) }
  }

  (before.filter_map(sentence => kinds.get(sentence)), repeats)
}
