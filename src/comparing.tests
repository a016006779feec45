import random
import ./alignment { Stretch }
import ./prose

fn plain_keys(text: Str) -> List<Text> { prose.split_draft(text).sentences.map(keys.key) }

fn expect_plain_answer(before: Str, after: Str, piece_size: Size) {
  (old_keys, new_keys) = (plain_keys(before), plain_keys(after))
  strands = plain.comb(old_keys.map(key => key[..]), new_keys.map(key => key[..]))
  comparison = compare(Source.of(before), Draft.read(Source.of(after), piece_size), piece_size)
  expect comparison.old_size == old_keys.size
  expect comparison.alignment.size() == new_keys.size
  for end in 0..=new_keys.size {
    for start in [0, end / 2, max(end - 3, 0)] {
      expect comparison.alignment.survivors(Stretch { start, end })
        == plain.count(strands, start, end)
    }
  }
}

test "a revised draft gets the plain version's counts" (seed: u32, extra: u8) {
  set_time_limit(120s)
  var rng = random.new(seed)
  passages = List.filled_by(12, _ => prose.any_prose(rng.below(800), edit rng))
  before = List.filled_by(8, _ => passages[rng.below(passages.size)][..]).join(" ")
  after = List.filled_by(8, _ => passages[rng.below(passages.size)][..]).join("\n\n")
  expect_plain_answer(before, after.replace(" ", ["\n", " ", "  "][rng.below(3)]), 50 + Int(extra))
}

test "each draft's numbers are judged by its own markers" (seed: u32, extra: u8) {
  var rng = random.new(seed)
  (before, after) =
    (prose.any_numbered_draft(600, edit rng), prose.any_numbered_draft(600, edit rng))
  expect_plain_answer(before, after, 20 + Int(extra))
}

test "a sentence doesn't survive as another with the same fingerprint" {
  twins = prose.twins
  expect_plain_answer("{twins[0]} {twins[2]}", "{twins[1]} {twins[3]}", 100)
  expect_plain_answer("{twins[1]} {twins[3]}", twins.join(" "), 100)
}

test "sentences that are far apart, or out of order, are read separately" {
  lines = List.filled_by(400, number => "This is the sentence that has the number {number}!")
  before = [0, 1, 399, 200, 201, 203, 202, 5].map(number => lines[number][..]).join(" ")
  expect_plain_answer(before, lines.join(" "), pieces.usual_size)
}

test "the counts don't depend on which core finishes first" {
  lines = List.filled_by(30, number => "This is the line with the number {number % 25}!")
  simulate(only: [], () => {
    expect_plain_answer(lines.join("\n\n"), (lines[10..] + lines[..10]).join("\n\n"), 200)
  })
}

// Each row has the ways to type one thing. Those that begin with "" count for nothing.
const spellings: List<List<Text>> = [
  ["", `"`, "“", "”", "„", "'", "‘", "’", "‚"],
  ["...", "…"],
  ["", "–", "—", "-", "\u{2011}", "--", " — ", "—\n"],
  ["."],
  ["«"],
  ["\u{201f}"],
  ["―"],
  ["a"],
  ["e"],
  ["é", "e\u{301}"],
  ["è", "e\u{300}"],
  ["й", "и\u{306}"],
  ["ệ", "ê\u{323}", "ẹ\u{302}", "e\u{323}\u{302}", "e\u{302}\u{323}"],
  ["the door stood open"],
]

// Returns a sentence for each list of rows, with each thing typed in any of its ways.
fn typed(lines: [List<Size>], edit rng: random.Rng) -> Text {
  var text = ""
  for rows in lines {
    text.add("So ")
    for row in rows { text.add(spellings[row][rng.below(spellings[row].size)]) }
    text.add(" on\n\n")
  }

  text
}

test "sentences match just when they say the same, however they're typed" (seed: u32) {
  var rng = random.new(seed)
  before = List.filled_by(20, _ => {
    List<Size>.filled_by(rng.below(40), _ => rng.below(spellings.size))
  })

  after = before.map(rows => {
    rows.map(row => if rng.below(30) == 0 { Size(rng.below(spellings.size)) } else { row })
  })

  (old_text, new_text) = (typed(before, edit rng), typed(after, edit rng))
  comparison = compare(Source.of(old_text), Draft.read(Source.of(new_text), 300), 300)
  said = (before + after).map(rows => rows.map(row => spellings[row][0].replace(" ", "")).join(""))
  for at in 0..after.size {
    expect comparison.alignment.survivors(Stretch { start: at, end: at + 1 })
      == Int(said[..before.size].has(said[before.size + at]))
  }
}

// Gathers the sentences into speeches at random, each in its own style of quotes.
fn as_dialogue(lines: [Text], edit rng: random.Rng) -> Text {
  styles = [("", ""), (`"`, `"`), ("'", "'"), ("“", "”"), ("‘", "’"), ("„", "“"), ("“‚", "‘”")]
  var text = "", rest = lines
  while not rest.is_empty() {
    (opening, closing) = styles[rng.below(styles.size)]
    size = 1 + rng.below(min(rest.size, 4))
    text.add("{opening}{rest[..size].join(" ")}{closing}{[" ", "\n", "\n\n"][rng.below(3)]}")
    rest = rest[size..]
  }

  text
}

test "every sentence survives, whichever speech it's in and however that's quoted" (seed: u32) {
  var rng = random.new(seed)
  lines = List.filled_by(40, at => "It's {at} o'clock{[".", "?", "!", "…"][rng.below(4)]}")
  retyped = lines.map(line => line.replace("'", ["'", "’", ""][rng.below(3)]))
  (before, after) = (as_dialogue(lines, edit rng), as_dialogue(retyped, edit rng))
  comparison = compare(Source.of(before), Draft.read(Source.of(after), 300), 300)
  expect comparison.old_size == lines.size and comparison.alignment.size() == lines.size
  expect comparison.alignment.survivors(Stretch { start: 0, end: lines.size }) == lines.size
}
