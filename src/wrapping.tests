// Tests that wrapping a draft's lines changes none of its sentences or chapters.
import random
import unicode
import ./keys
import ./pieces
import ./prose { any_paragraphs, joints, markers, rewrapped_draft, vocabulary, wrapped_paragraph }
import ./reading { draft_of, expect_same_reading, outline, plain_keys, shown }
import ./sentences

test "wrapping never changes the sentences that are compared" (seed: u32) {
  var rng = random.new(seed)
  paragraphs = any_paragraphs(vocabulary + markers, edit rng)
  rewrapped = paragraphs.map(paragraph => wrapped_paragraph(paragraph, edit rng)).join("\r\n \r\n")
  expect_same_reading(paragraphs.join("\n\n"), rewrapped)
}

test "wrapping changes no sentence of disorderly prose" (seed: u32, extra: u8) {
  var rng = random.new(seed)
  text = prose.any_prose(rng.below(1500), edit rng)
  expect_same_reading(text, rewrapped_draft(text, edit rng), 20 + Int(extra))
}

test "wrapping or retyping a numbered draft changes no sentence or chapter" (seed: u32, extra: u8) {
  var rng = random.new(seed)
  text = prose.any_numbered_draft(rng.below(1000), edit rng)
  retyped = prose.with_dots_and_dashes_retyped(text, edit rng)
  for other in [rewrapped_draft(text, edit rng), retyped] {
    expect_same_reading(text, other, 20 + Int(extra))
  }
}

test "a number that wrapping leaves alone on a line begins no chapter" {
  text = "1\n\nI ran. Seven Sisters came. She counted to Twenty One\n\n2\n\nHe was 7 then. 12"
  narrow = text.replace(" ", "\n")
  expect_same_reading(text, narrow)
  expect outline(narrow) == ["1 0..3", "2 3..5"]
}

test "a chapter that's only mentioned begins nothing, wherever the line breaks" {
  expect outline("She read\nChapter 2\nTwice. Chapter 3 was dull, and\n# 4 worse.").is_empty()
}

test "an invisible character at the start of a paragraph changes nothing" (seed: u32) {
  var rng = random.new(seed)
  paragraphs = any_paragraphs(vocabulary + markers, edit rng)
  clean = draft_of(paragraphs.join("\n\n"))
  for invisible in ["\u{feff}", "\u{200b}"] {
    draft = draft_of(paragraphs.map(paragraph => "{invisible}{paragraph}").join("\n\n"))
    expect plain_keys(draft) == plain_keys(clean) and draft.chapters == clean.chapters
  }
}

// Whole sentences, each quoted in one of the ways that books do.
const quoted: List<Text> = [
  "He went.",
  `"Go."`,
  "'Go!'",
  "“Go?”",
  "‘Go…’",
  "“He said, ‘Go.’ ”",
  "‘He said, “Go.” ’",
  "’Tis late.",
  "„Geh.“",
  "„Er sagte: ‚Geh.‘“",
  "»Geh!«",
  "»›Geh‹, sagte er.«",
  "»… Geh.«",
  "« Va. »",
  "«\u{a0}Va\u{202f}!\u{a0}»",
  "(‹ Va. ›)",
  "«Иди».",
  "”Gå.”",
  "—Vete.",
  "¿Por qué?",
  "\{Go.}",
  "*Go.*",
]

const quoted_without_spaces: List<Text> = [
  "他走了。", "“好。”", "“他说‘好。’”", "「好！」", "《走吧！》", "【好？】", "“好……”", "“OK。”",
]

test "a sentence is the same whatever its neighbors are, and however they're wrapped" (seed: u32) {
  var rng = random.new(seed)
  written = List.filled_by(12, _ => quoted[rng.below(quoted.size)][..])
  expect plain_keys(draft_of(wrapped_paragraph(written.join(" "), edit rng)))
    == written.map(keys.key)

  // These need no spaces, and their lines may end anywhere but in a Latin word.
  unspaced =
    List.filled_by(12, _ => quoted_without_spaces[rng.below(quoted_without_spaces.size)][..])
  var text = ""
  for c in unspaced.join("").chars {
    text.add(if c != 'O' and rng.below(3) == 0 { "{c}\n" } else { "{c}" })
  }

  expect plain_keys(draft_of(text)) == unspaced.map(keys.key)
}

// Returns the text with a word broken at each place in turn where two letters meet.
fn hyphenations(text: Str, joint: Str) -> List<Text> {
  chars = unicode.char_indices(text).list()
  List.filled_by(chars.size - 1, k => k).filter_map(k => {
    ((_, left), (at, right)) = (chars[k], chars[k + 1])
    if not (unicode.is_letter(left) and unicode.is_letter(right)) { return none }
    "{text[..at]}{joint}{text[at..]}"
  })
}

// The small pieces put a cut at every place that allows one.
fn expect_same_when_hyphenated(text: Str) {
  for joint in joints {
    for broken in hyphenations(text, joint) {
      for piece_size in [pieces.usual_size, 19, 31] {
        expect_same_reading(text, broken, piece_size)
      }
    }
  }
}

test "a hyphen at the end of a line neither makes nor breaks an abbreviation" {
  set_time_limit(120s)
  for word in sentences.titles + ["revs", "USA", "NextGen", "DMs", "ÉTÉ", "DON'T", "ex-Mrs"] {
    expect_same_when_hyphenated("So we ask {word}. He is not at home.")
  }

  expect shown("It re-\nvs. Ask Ca-\npt. Hale.") == ["It re- vs.", "Ask Ca- pt. Hale."]
}

test "a hyphen at the end of a line neither makes nor breaks a chapter's marker" {
  set_time_limit(120s)
  marker = each(
    "Chapter 3",
    "Chapter Seventeen",
    "chapter twenty-one.",
    "CHAPTER SIXTY SIX",
    "Chapter XIV-The",
    "Prologue:",
    "EPILOGUE",
    "PROLOGUES",
    "CHAPTER TENANTS",
    "CHAPTER CIVIC",
  )
  expect_same_when_hyphenated("So it ended. {marker} Dawn came. It went.")
}

test "a line may end between a Chinese character and an initial" {
  expect shown("作者是\nJ.K.罗琳。") == ["作者是 J.K.罗琳。"]
  expect shown("作者是J.K.罗琳。") == ["作者是J.K.罗琳。"]
}

// Letters of scripts that have no spaces, so that a line may end on either side of one.
const unspaced_letters: List<Text> = ["是", "の", "ー", "々", "ｱ", "가", "ก"]

test "a line break beside a letter that needs no space changes no sentence or chapter" {
  set_time_limit(120s)
  letter = each(0..unspaced_letters.size)
  for word in vocabulary + markers + ["vs.", "'J.", "-J.", "Chapter Six", "Chapter IV"] {
    parts = ["So.", word[..], unspaced_letters[letter][..], word[..], " Ann came."]
    for at in [2, 3] {
      expect_same_reading(parts.join(""), "{parts[..at].join("")}\n{parts[at..].join("")}")
    }
  }
}
