import random
import ./model { Sentence, find_kinds }
import ./plain

test "short drafts comb as in the plain version" (before: List<Sentence>, after: List<Sentence>) {
  expect_plain_answer(before.map(it => Int(it)), after.map(it => Int(it)))
}

fn expect_plain_answer(before: [Int], after: [Int]) {
  (old_numbers, new_numbers) = (before.map(it => "{it}"), after.map(it => "{it}"))
  (old_texts, new_texts) = (old_numbers.map(it => it[..]), new_numbers.map(it => it[..]))
  (rows, repeats) = find_kinds(old_texts, new_texts)
  var narrow = Comber<u16, 32>.new(after.size, repeats)
  var wide = Comber<u32, 16>.new(after.size, repeats)
  for some_rows in rows.chunks(150) {
    narrow.add(some_rows)
    wide.add(some_rows)
  }

  expected = plain.comb(old_texts, new_texts)
  expect narrow.finish().map(strand => u32(strand)) == expected
  expect wide.finish() == expected
}

fn expect_plain_answer_at_random(seed: Int, rows: Size, columns: Size, kinds: Int) {
  var rng = random.new(seed)
  before = List.filled_by(rows, _ => rng.below(kinds))
  expect_plain_answer(before, List.filled_by(columns, _ => rng.below(kinds)))
}

test "every way to pad the last band and the last group" {
  for rows in 0..=2 * bands.group_size + 1 {
    for columns in 0..=3 * 32 + 1 {
      expect_plain_answer_at_random(rows * 100 + columns, rows, columns, 3)
    }
  }
}

test "drafts that fill every lane, with many matches or few" (seed: u32, extra: u8, kinds: u8) {
  set_time_limit(120s)
  rows = 32 * bands.group_size + Int(extra)
  expect_plain_answer_at_random(seed, rows, 100 + seed % 100, 1 + Int(kinds))
}

// Returns sentences in rising order, with stock lines and rarer repeats among them.
fn any_novel(size: Size, edit rng: random.Rng) -> List<Int> {
  List.filled_by(size, at => match rng.below(20) {
    0 => rng.below(3)
    1 => rng.below(size)
    else => at
  })
}

test "a revised novel, where most columns are skipped" (seed: u32) {
  set_time_limit(120s)
  var rng = random.new(seed)
  after = any_novel(2 * common_one_in + rng.below(200), edit rng)
  var before = List<Int>()
  while before.size < 600 {
    before.extend(after[rng.below(after.size)..].first_items(rng.below(300)))
  }

  before.retain(_ => rng.below(4) > 0)
  expect_plain_answer(before, after)
}

test "the last column that narrow strands can number" {
  size = 65_535
  var after = List.filled_by(size, at => at)
  after[size - 2] = 7
  expect_plain_answer([size - 1, 7, size - 3, 7, size - 1], after)
}

test "a batch picks only the columns that it may change" {
  // Column 1 loads a row, column 2 passes it by, and column 4 unloads it.
  var strands = List.filled_by(128, column => u16(column + 1)), picked = List<u16>()
  (strands[0], strands[3], strands[4], strands[5], strands[70]) = (0, 1, 0, 0, 0)
  count = pick(strands, [0b10, 1 << 6], 1, edit picked, proof_only(grid.whole([0], [])))
  expect picked[..count] == [1, 3, 4]
}
