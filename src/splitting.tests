import random
import ./prose

fn expect_plain_answer(text: Str, numbers_are_markers: Bool = false) {
  split = Split(text, Context { numbers_are_markers })
  plain = prose.split_plainly(text, numbers_are_markers)
  expect split.sentences.map(span => text[span.start..span.end]) == plain.sentences
  expect split.headings == plain.headings
}

test "any text splits as in the plain version" (text: Text) { expect_plain_answer(text) }

test "prose splits as in the plain version" (seed: u32) {
  var rng = random.new(seed)
  for _ in 0..5 {
    expect_plain_answer(prose.any_prose(rng.below(1000), edit rng))
  }
}

test "numbered prose splits as in the plain version" (seed: u32, numbers_are_markers: Bool) {
  var rng = random.new(seed)
  expect_plain_answer(prose.any_numbered_prose(rng.below(2000), edit rng), numbers_are_markers)
}

fn headings_in(text: Str, starts_draft: Bool) -> Text {
  split = Split(text, Context { numbers_are_markers: true, starts_draft })
  split.headings.map(heading => heading.text).join(", ")
}

test headings_in {
  "1\n\nShe ran home.\n\n  Two\n\nHe hid.\n\nIII", true => "1, Two, III"
  "Prologue\r\n\r\nSeven-\r\nteen\r\n \r\nGo.", true    => "Prologue, Seventeen"
  "Prologue\n7\n\nGo.", true                            => "Prologue 7"
  "She ran.\n7\n\nHe hid.", true                        => ""
  "She ran.\n\nI\nhid.", true                           => ""
  "* * *\n7\n\nHe hid.", true                           => ""
  "\n7\n\n8", true                                      => "7, 8"
  "\n7\n\n8", false                                     => "8"
  "\n\n7\n\n8", false                                   => "7, 8"
}

const rest_of_page = " and so on, to the end of the page."

test "every way that an ending can be nearly usual" {
  set_time_limit(120s)
  last = each("went", "Mr", "Capt", "J", "Ж", "I", "vs", "e.g", "i.e", "café", "3")
  for stop in [".", "?", "…", ".."] {
    for closing in ["", `"`, "'", "”", "’", "“", ")", `""`] {
      for space in ["", " ", "\n\n", "\r\n", "    ", "     ", "\u{1}"] {
        for next in ["He", "he", "3", `"He`, "‘He", "”He", "Prologue", "# He", "@he", "[he"] {
          expect_plain_answer("So he {last}{stop}{closing}{space}{next}.{rest_of_page}")
        }
      }
    }
  }
}

test "markers that are joined by hyphens are read in linear time" {
  expect Split("Prologue- ".repeat(20_000)).headings.size == 20_000
  expect Split("Chapter 1- " + "Prologue- ".repeat(20_000)).headings.size == 1
}

test "no title is taken for the end of a sentence" {
  for title in sentences.titles {
    expect_plain_answer("Ask the {title}. He knows{rest_of_page}")
  }
}

test "a Chapter or # marker is found just when the plain version finds one" (seed: u32) {
  var rng = random.new(seed)
  for _ in 0..20 {
    text = prose.any_prose(rng.below(300), edit rng).replace("#", "")
    plain = prose.split_plainly(text)
    expect has_chapter_or_hash(text)
      == plain.headings.any(heading => heading.kind is :chapter_or_hash)
  }
}

test "a Chapter or # marker is found wherever it lies in a vector, and however it's hyphenated" {
  word = each("Chapter", "CHAPTER", "chapter")
  joint = each("", "-", "-\r\n  ", "\u{ad}", "\u{2010}\n")
  for at in 1..word.size {
    for indent in 0..130 {
      expect has_chapter_or_hash("{" ".repeat(indent)}{word[..at]}{joint}{word[at..]} 7")
    }
  }
}

test "a long word is searched for a Chapter or # marker in linear time" {
  expect not has_chapter_or_hash("c-cha".repeat(100_000))
}
