import random
import ./model { Sentence, texts }

test "short drafts comb as in the plain version" (before: List<Sentence>, after: List<Sentence>) {
  expect comb(texts(before), texts(after)) == plain.comb(texts(before), texts(after))
}

fn expect_plain_answer(seed: Int, rows: Size, columns: Size, kinds: Int) {
  var rng = random.new(seed)
  sentences = List.filled_by(kinds, kind => "{kind}")
  before = List.filled_by(rows, _ => sentences[rng.below(kinds)][..])
  after = List.filled_by(columns, _ => sentences[rng.below(kinds)][..])
  expect comb(before, after) == plain.comb(before, after)
}

test "every way to pad the last band and the last group" {
  for rows in 0..=2 * group_size + 1 {
    for columns in 0..=3 * lanes + 1 { expect_plain_answer(rows * 100 + columns, rows, columns, 3) }
  }
}

test "drafts that fill every lane, with many matches or few" (seed: u32, extra: u8, kinds: u8) {
  expect_plain_answer(seed, lanes * group_size + extra, 100 + seed % 100, 1 + Int(kinds))
}
