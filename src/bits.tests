import random

fn expect_every_count(values: [u32], bit: Int) {
  bits = Bits.of(values, bit)
  var ones = 0
  for at, value in values {
    expect bits.ones_before(at) == ones
    ones += (Int(value) / 2.pow(bit)) % 2
  }

  expect bits.ones_before(values.size) == ones
}

test "counts agree with counting one at a time" (values: List<u32>, bit: u8) {
  expect_every_count(values, bit % 32)
}

test "rows that end at the edge of a word or of a total" {
  size = each(0, 1, 63, 64, 65, 255, 256, 257, 512, 1000)
  var rng = random.new(size)
  expect_every_count(List.filled(size, u32(1)), 0)
  expect_every_count(List.filled_by(size, _ => u32(rng.below(2))), 0)
}
