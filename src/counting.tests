import random
import ./plain

// Returns strands as combing might leave them. Each is 0, or a strand that has entered by then.
fn any_strands(size: Size, edit rng: random.Rng) -> List<u32> {
  zeros_in_eight = rng.below(9)
  var entered = List<u32>()
  List.filled_by(size, column => {
    entered.push(u32(column + 1))
    if rng.below(8) < zeros_in_eight { 0 } else { entered.swap_remove(rng.below(entered.size)) }
  })
}

test "every stretch agrees with counting one at a time" {
  set_time_limit(120s)
  size = each(0, 1, 63, 64, 65, 127, 128, 129, 200)
  var rng = random.new(size)
  strands = any_strands(size, edit rng)
  counter = Counter<u16>.new(strands.map(strand => u16(strand)))
  for end in 0..=size {
    for start in 0..=end {
      expect counter.count(start, end) == plain.count(strands, start, end)
    }
  }
}

test "stretches of a long permutation, in either width" (seed: u32) {
  var rng = random.new(seed)
  strands = any_strands(200 + seed % 3000, edit rng)
  narrow = Counter<u16>.new(strands.map(strand => u16(strand)))
  wide = Counter<u32>.new(strands)
  for _ in 0..20 {
    end = rng.below(strands.size + 1)
    start = rng.below(end + 1)
    expect narrow.count(start, end) == plain.count(strands, start, end)
    expect wide.count(start, end) == plain.count(strands, start, end)
  }
}

test "the longest permutation that narrow strands can number" {
  counter = Counter<u16>.new(List.filled_by(65_535, column => u16(column + 1)))
  expect counter.count(each(0, 1, 1024, 60_000, 65_534, 65_535), 65_535) == 0
}

test "the table is small beside the permutation" {
  expect Counter<u16>.new(List.filled(40_000, u16(0))).corners.size == 40 * 40
}
