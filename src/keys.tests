import random

test "a key ignores what wrapping does" {
  expect key("A well-known\texample—here.") == key(" A well-\nknown exam-\r\n  ple—\nhere.\n")
  expect key("No\u{a0}hy\u{ad}phen.") == key("No hyphen.")
}

test "a key keeps letters, case and punctuation" {
  expect key("He ran.") != key(each("He run.", "he ran.", "He ran!", "He, ran.", "Hé ran."))
}

fn with_padding(text: Str, filler: u8) -> List<u8> { concat([text, List.filled(stride, filler)]) }

fn padded_fingerprint(key: Str, filler: u8) -> u32 {
  bytes = with_padding(key, filler)
  fingerprint(Padded { bytes, size: key.size })
}

test "a fingerprint doesn't depend on the padding" (key: Text, indent: u8, filler: u8) {
  long_key = "x".repeat(indent) + key
  expect padded_fingerprint(long_key, filler) == padded_fingerprint(long_key, 0)
}

test "keys that differ in one place, or only in size, have different fingerprints" {
  var seen = Set<u32>()
  for at in 0..300 {
    seen.add(padded_fingerprint("x".repeat(at) + "y" + "x".repeat(299 - at), 0))
    seen.add(padded_fingerprint("\u{0}".repeat(at), 0))
  }

  expect seen.size == 600
}

fn expect_plain_answer(left: Str, right: Str, filler: u8) {
  (left_bytes, right_bytes) = (with_padding(left, filler), with_padding(right, filler))
  expect is_same_sentence(
    Padded { bytes: left_bytes, size: left.size },
    Padded { bytes: right_bytes, size: right.size },
  ) == (key(left) == key(right))
}

test "any two texts compare as their keys do" (left: Text, right: Text, filler: u8) {
  expect_plain_answer(left, right, filler)
  expect_plain_answer(left + right, left, filler)
  expect_plain_answer(left, left + right, filler)
}

// Several of these begin with the same bytes, and differ only in their last.
const letters: List<Text> = [
  "a",
  "b",
  "*",
  "é",
  "è",
  "e",
  "\u{301}",
  "—",
  "“",
  "”",
  `"`,
  "’",
  ".",
  "…",
  "¡",
  "😀",
]

const wrappings: List<Text> = [
  " ",
  "\n",
  "\r\n",
  "-",
  "\u{a0}",
  "\u{ad}",
  "\u{2010}",
  "\u{2011}",
  "\u{200b}",
]

test "a sentence that's wrapped another way, and perhaps edited" (seed: u32, filler: u8) {
  var rng = random.new(seed), left = "", right = ""
  rarity = 2 + rng.below(100)
  for _ in 0..rng.below(200) {
    letter = letters[rng.below(letters.size)]
    left.add(letter)
    right.add(if rng.below(200) == 0 { letters[rng.below(letters.size)] } else { letter })
    if rng.below(5) == 0 {
      (left, right) = (left + wrappings[rng.below(2)], right + " ")
    }

    if rng.below(rarity) == 0 { left.add(wrappings[rng.below(wrappings.size)]) }
    if rng.below(rarity) == 0 { right.add(wrappings[rng.below(wrappings.size)]) }
  }

  expect_plain_answer(left, right, filler)
}

test "one letter differs, at every place in a long sentence" {
  for at in 0..300 {
    expect_plain_answer("x".repeat(at) + "y" + "x".repeat(299 - at), "x".repeat(300), 0)
  }
}
