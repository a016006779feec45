import random
import ./alignment { Stretch }
import ./prose
import ./sentences

fn plain_keys(text: Str) -> List<Text> { prose.split_plainly(text).sentences.map(sentences.key) }

fn expect_plain_answer(before: Str, after: Str, piece_size: Size) {
  (old_keys, new_keys) = (plain_keys(before), plain_keys(after))
  strands = plain.comb(old_keys.map(key => key[..]), new_keys.map(key => key[..]))
  comparison = compare(Source.of(before), Draft.read(Source.of(after), piece_size), piece_size)
  expect comparison.old_size == old_keys.size
  expect comparison.alignment.size() == new_keys.size
  for end in 0..=new_keys.size {
    for start in [0, end / 2, max(end - 3, 0)] {
      expect comparison.alignment.survivors(Stretch { start, end })
        == plain.count(strands, start, end)
    }
  }
}

test "a revised draft gets the plain version's counts" (seed: u32, extra: u8) {
  set_time_limit(120s)
  var rng = random.new(seed)
  passages = List.filled_by(12, _ => prose.any_prose(rng.below(800), edit rng))
  before = List.filled_by(8, _ => passages[rng.below(passages.size)][..]).join(" ")
  after = List.filled_by(8, _ => passages[rng.below(passages.size)][..]).join("\n\n")
  expect_plain_answer(before, after.replace(" ", ["\n", " ", "  "][rng.below(3)]), 50 + Int(extra))
}

test "a sentence doesn't survive as another with the same fingerprint" {
  twins = prose.twins
  expect_plain_answer("{twins[0]} {twins[2]}", "{twins[1]} {twins[3]}", 100)
  expect_plain_answer("{twins[1]} {twins[3]}", twins.join(" "), 100)
}

test "sentences that are far apart, or out of order, are read separately" {
  lines = List.filled_by(400, number => "This is the sentence that has the number {number}!")
  before = [0, 1, 399, 200, 201, 203, 202, 5].map(number => lines[number][..]).join(" ")
  expect_plain_answer(before, lines.join(" "), pieces.usual_size)
}

test "the counts don't depend on which core finishes first" {
  lines = List.filled_by(30, number => "This is the line with the number {number % 25}!")
  simulate(only: [], () => {
    expect_plain_answer(lines.join("\n\n"), (lines[10..] + lines[..10]).join("\n\n"), 200)
  })
}
