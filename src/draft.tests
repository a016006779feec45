import random

fn shown(text: Str) -> List<Text> { Draft(text).sentences.map(sentences.unwrapped) }

test "paragraphs, scene breaks and a byte-order mark" {
  expect shown("\u{feff}A title\n\nOne is\nhere. Two\n\n* * *\n\n#\n\nThree.")
    == ["A title", "One is here.", "Two", "Three."]
  expect shown("").is_empty()
}

fn outline(text: Str) -> List<Text> {
  Draft(text).chapters
    .map(chapter => "{chapter.heading} {chapter.stretch.start}..{chapter.stretch.end}")
}

test "chapters run from one marker to the next" {
  text = "By Ann\n\nChapter 1\nChapter 2\n\nChapter 1\n\nA. b. Go.\n\n## Chapter 2: Home\n\nEnd."
  expect outline(text) == ["Opening 0..1", "Chapter 1 1..3", "Chapter 2: Home 3..5"]
  expect shown(text) == ["By Ann", "A. b.", "Go.", "Home", "End."]
  expect outline("No heading.").is_empty()
}

test "a draft with no blank lines has chapters too" {
  expect outline("Chapter One\nGo. Stop.\nChapter Two\nEnd.")
    == ["Chapter One Go. 0..2", "Chapter Two End. 2..3"]
}

test "a chapter that's only mentioned begins nothing, wherever the line breaks" {
  expect outline("She read\nChapter 2\nTwice. Chapter 3 was dull, and\n# 4 worse.").is_empty()
}

test "a chapter is named by whole words of its heading" {
  chapter = Chapter { heading: "Chapter 12: The Storm", stretch: Stretch { start: 0, end: 1 } }
  for name in ["12", "chapter 12", "the STORM", "12: The"] { expect chapter.is_named(name) }
  for name in ["1", "2", "Stor", "chapter storm", "", ":"] { expect not chapter.is_named(name) }
}

// These are the words and marks that the splitting rules look at.
const vocabulary: List<Text> = [
  "he",
  "Ann",
  "I",
  "J.",
  "Mr.",
  "ran.",
  "Why?",
  "no!",
  "3.5",
  "12",
  ".",
  "…",
  "etc.,",
  "e.g.",
  `"Go`,
  `home."`,
  `"`,
  "'No.'",
  "“Élan.”",
  "(so.)",
  ")",
  "*",
  "well-known",
  `stop!"—He`,
  "—",
  "wonder\u{ad}ful.",
  "他走了。「好。」",
]

const markers: List<Text> = ["Chapter 7", "Chapter Forty-Two:", "Prologue", "#"]

fn any_paragraphs(words: [Text], edit rng: random.Rng) -> List<Text> {
  List.filled_by(1 + rng.below(4), _ => {
    List.filled_by(1 + rng.below(20), _ => words[rng.below(words.size)][..]).join(" ")
  })
}

// Breaks lines at random, in the places where an editor or a typesetter might.
fn wrapped(paragraph: Str, edit rng: random.Rng) -> Text {
  var text = ""
  for c in paragraph.chars {
    line_break = ["\n", "\r\n", " \n", "\n\t"][rng.below(4)]
    if rng.below(2) == 0 or text.is_empty() or text.last_bytes(2).contains("\n") {
      text.push_char(c)
      continue
    }

    text.add(match c {
      ' ' => "{line_break}"
      '\u{ad}' => "-{line_break}"
      '-' => "-{line_break}"
      '—' | '走' | '「' | '」' | '。' => "{line_break}{c}"
      else => "{c}"
    })
  }

  text
}

test "wrapping never changes the sentences that are compared" (seed: u32) {
  var rng = random.new(seed)
  paragraphs = any_paragraphs(vocabulary + markers, edit rng)
  rewrapped = paragraphs.map(paragraph => wrapped(paragraph, edit rng)).join("\r\n \r\n")
  unbroken = paragraphs.join("\n\n")
  expect Draft(rewrapped).keys() == Draft(unbroken).keys()
  expect Draft(rewrapped).chapters.map(it => it.stretch)
    == Draft(unbroken).chapters.map(it => it.stretch)
}

fn letters_and_digits(text: Str) -> List<Char> {
  text.char_list().filter(c => unicode.is_letter(c) or unicode.is_digit(c))
}

test "no word is lost or repeated" (seed: u32, noise: Text) {
  var rng = random.new(seed)
  text = any_paragraphs(vocabulary, edit rng).join("\n\n") + noise
  expect letters_and_digits(Draft(text).keys().join("")) == letters_and_digits(text)
}

test "markers take no words but their own" (seed: u32) {
  var rng = random.new(seed)
  paragraphs = any_paragraphs(vocabulary, edit rng)
  headed = paragraphs.map(paragraph => "Chapter 7. Title. {paragraph}").join("\n\n")
  titled = paragraphs.map(paragraph => "Title. {paragraph}").join("\n\n")
  expect Draft(headed).keys() == Draft(titled).keys()
}

test "if there are chapters, each sentence is in exactly one" (seed: u32) {
  var rng = random.new(seed)
  text = any_paragraphs(vocabulary + markers, edit rng).join("\n\n") + "\n\nEpilogue"
  draft = Draft(text)
  var covered = 0
  for chapter in draft.chapters {
    expect chapter.stretch.start == covered
    covered = chapter.stretch.end
  }

  expect covered == draft.size()
}
