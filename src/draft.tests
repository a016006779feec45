import random
import unicode

fn shown(text: Str) -> List<Text> { Draft(text).sentences.map(sentences.unwrapped) }

test "paragraphs, scene breaks and a byte-order mark" {
  expect shown("\u{feff}A title\n\nOne is\nhere. Two\n\n* * *\n\n#\n\nThree.")
    == ["A title", "One is here.", "Two", "Three."]
  expect shown("").is_empty()
}

// These are the words and marks that the splitting rules look at.
const vocabulary: List<Text> = [
  "he",
  "Ann",
  "I",
  "J.",
  "Mr.",
  "ran.",
  "Why?",
  "no!",
  "3.5",
  "12",
  ".",
  "…",
  "etc.,",
  "e.g.",
  `"Go`,
  `home."`,
  `"`,
  "'No.'",
  "“Élan.”",
  "(so.)",
  ")",
  "*",
  "well-known",
  `stop!"—He`,
  "—",
  "wonder\u{ad}ful.",
  "他走了。「好。」",
]

fn any_paragraphs(edit rng: random.Rng) -> List<Text> {
  List.filled_by(1 + rng.below(4), _ => {
    List.filled_by(1 + rng.below(20), _ => vocabulary[rng.below(vocabulary.size)][..]).join(" ")
  })
}

// Breaks lines at random, in the places where an editor or a typesetter might.
fn wrapped(paragraph: Str, edit rng: random.Rng) -> Text {
  var text = ""
  for c in paragraph.chars {
    line_break = ["\n", "\r\n", " \n", "\n\t"][rng.below(4)]
    if rng.below(2) == 0 or text.is_empty() or text.last_bytes(2).contains("\n") {
      text.push_char(c)
      continue
    }

    text.add(match c {
      ' ' => "{line_break}"
      '\u{ad}' => "-{line_break}"
      '-' => "-{line_break}"
      '—' | '走' | '「' | '」' | '。' => "{line_break}{c}"
      else => "{c}"
    })
  }

  text
}

test "wrapping never changes the sentences that are compared" (seed: u32) {
  var rng = random.new(seed)
  paragraphs = any_paragraphs(edit rng)
  rewrapped = paragraphs.map(paragraph => wrapped(paragraph, edit rng)).join("\r\n \r\n")
  expect Draft(rewrapped).keys() == Draft(paragraphs.join("\n\n")).keys()
}

fn letters_and_digits(text: Str) -> List<Char> {
  text.char_list().filter(c => unicode.is_letter(c) or unicode.is_digit(c))
}

test "no word is lost or repeated" (seed: u32, noise: Text) {
  var rng = random.new(seed)
  text = any_paragraphs(edit rng).join("\n\n") + noise
  expect letters_and_digits(Draft(text).keys().join("")) == letters_and_digits(text)
}
