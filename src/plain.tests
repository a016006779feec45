import ./model { Sentence, compare_directly, texts }

test "a grid that's combed by hand" {
  expect comb([], ["a", "b"]) == [1, 2]
  expect comb(["a", "b"], ["a", "b"]) == [0, 0]

  // Only one of the two sentences can survive in order, though each does by itself.
  expect comb(["a", "b"], ["b", "a"]) == [0, 1]
}

test "every stretch agrees with a direct comparison" (
  before: List<Sentence>,
  after: List<Sentence>,
) {
  set_time_limit(120s)
  (old_texts, new_texts) = (texts(before), texts(after))
  strands = comb(old_texts, new_texts)
  for end in 0..=after.size {
    for start in 0..=end {
      expect count(strands, start, end) == compare_directly(old_texts, new_texts[start..end])
    }
  }
}

test "no strand from the top leaves twice" (before: List<Sentence>, after: List<Sentence>) {
  from_top = comb(texts(before), texts(after)).filter(strand => strand > 0)
  expect Set.of(from_top).size == from_top.size
}
