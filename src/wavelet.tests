import random

fn expect_count(matrix: Matrix, values: [u32], start: Size, end: Size, limit: Size) {
  expect matrix.count_at_most(start, end, limit) == values[start..end].count(it => it <= limit)
}

test "every range agrees with counting one at a time" (values: List<u32>, limit: u32) {
  matrix = Matrix(values)
  for end in 0..=values.size {
    for start in 0..=end {
      expect_count(matrix, values, start, end, limit)
      if start < end { expect_count(matrix, values, start, end, values[start]) }
    }
  }
}

test "limits below, among and above the numbers" {
  values: List<u32> = [3, 0, 7, 0, 4]
  matrix = Matrix(values)
  expect List.filled_by(10, limit => matrix.count_at_most(0, 5, limit))
    == [2, 2, 2, 3, 4, 4, 4, 5, 5, 5]
  expect Matrix([0, 0]).count_at_most(0, 2, 0) == 2
  expect Matrix([]).count_at_most(0, 0, 0) == 0
}

test "ranges of a long permutation" (seed: u32) {
  var rng = random.new(seed), values = List.filled_by(600 + seed % 500, at => u32(at))
  rng.shuffle(edit values)
  matrix = Matrix(values)
  for _ in 0..20 {
    end = rng.below(values.size + 1)
    expect_count(matrix, values, rng.below(end + 1), end, rng.below(values.size + 1))
  }
}

test "a number takes only as many bits as the largest needs" {
  expect Matrix(List.filled_by(1024, at => u32(at))).levels.size == 10
}
