import random
import ./model { Sentence, compare_directly, texts }

fn align(before: [Str], after: [Str]) -> Alignment {
  (rows, repeats) = model.find_kinds(before, after)
  var aligner = Aligner(after.size, repeats)
  aligner.add(rows)
  aligner.finish()
}

test "every stretch agrees with a direct comparison" (
  before: List<Sentence>,
  after: List<Sentence>,
) {
  set_time_limit(120s)
  (old_texts, new_texts) = (texts(before), texts(after))
  alignment = align(old_texts, new_texts)
  for end in 0..=after.size {
    for start in 0..=end {
      expect alignment.survivors(Stretch { start, end })
        == compare_directly(old_texts, new_texts[start..end])
    }
  }
}

test "one more sentence at either end adds zero or one" (
  before: List<Sentence>,
  after: List<Sentence>,
) {
  alignment = align(texts(before), texts(after))
  for end in 1..=after.size {
    for start in 0..end {
      longer = alignment.survivors(Stretch { start, end })
      expect 0 <= longer - alignment.survivors(Stretch { start, end: end - 1 }) <= 1
      expect 0 <= longer - alignment.survivors(Stretch { start: start + 1, end }) <= 1
    }
  }
}

test "the most rewritten stretch is the first with the fewest" (
  before: List<Sentence>,
  after: List<Sentence>,
) {
  set_time_limit(120s)
  (old_texts, new_texts) = (texts(before), texts(after))
  alignment = align(old_texts, new_texts)
  for length in 0..=after.size {
    counts = List.filled_by(after.size - length + 1, start => {
      compare_directly(old_texts, new_texts[start..start + length])
    })

    expect alignment.most_rewritten(length).start == counts.find_min_by(count => count)
  }
}

test "a long draft with repeats, edits and a moved part" (seed: u32) {
  var rng = random.new(seed)
  sentences = List.filled_by(400, number => "{number}")
  before =
    List.filled_by(300, at => sentences[if rng.below(5) == 0 { rng.below(4) } else { at }][..])
  cut = rng.below(before.size)
  var after = before[cut..] + before[..cut]
  for _ in 0..60 {
    after[rng.below(after.size)] = sentences[rng.below(sentences.size)]
  }

  end = rng.below(after.size + 1)
  start = rng.below(end + 1)
  expect align(before, after).survivors(Stretch { start, end })
    == compare_directly(before, after[start..end])
}

test "a moved part survives by itself, but not in order with the rest" {
  alignment = align(["a", "b", "c", "d", "e"], ["d", "e", "a", "b", "c"])
  expect alignment.survivors(Stretch { start: 0, end: 2 }) == 2
  expect alignment.survivors(Stretch { start: 2, end: 5 }) == 3
  expect alignment.survivors(Stretch { start: 0, end: 5 }) == 3
  expect alignment.most_rewritten(2) == Stretch { start: 1, end: 3 }
}

test "drafts on either side of the limit for narrow strands" {
  size = each(65_535, 65_536)
  var aligner = Aligner(size, [])
  aligner.add([0, u32(size - 1), 9, u32(size - 2), u32(size - 1)])
  alignment = aligner.finish()
  expect alignment.survivors(Stretch { start: 0, end: size }) == 4
  expect alignment.survivors(Stretch { start: 10, end: size }) == 2
  expect alignment.survivors(Stretch { start: size - 1, end: size }) == 1
}
