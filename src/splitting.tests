import random
import ./prose

fn expect_plain_answer(text: Str) {
  split = Split(text)
  plain = prose.split_plainly(text)
  expect split.sentences.map(span => text[span.start..span.end]) == plain.sentences
  expect split.headings.map(heading => (heading.text, heading.start)) == plain.headings
}

test "any text splits as in the plain version" (text: Text) { expect_plain_answer(text) }

test "prose splits as in the plain version" (seed: u32) {
  var rng = random.new(seed)
  for _ in 0..5 {
    expect_plain_answer(prose.any_prose(rng.below(1000), edit rng))
  }
}

const rest_of_page = " and so on, to the end of the page."

test "every way that an ending can be nearly usual" {
  set_time_limit(120s)
  last = each("went", "Mr", "Capt", "J", "Ж", "I", "vs", "e.g", "i.e", "café", "3")
  for stop in [".", "?", "…", ".."] {
    for closing in ["", `"`, "'", "”", "’", "“", ")", `""`] {
      for space in ["", " ", "\n\n", "\r\n", "    ", "     ", "\u{1}"] {
        for next in ["He", "he", "3", `"He`, "‘He", "”He", "Prologue", "# He", "@he", "[he"] {
          expect_plain_answer("So he {last}{stop}{closing}{space}{next}.{rest_of_page}")
        }
      }
    }
  }
}

test "markers that are joined by hyphens are read in linear time" {
  expect Split("Prologue- ".repeat(20_000)).headings.size == 20_000
}

test "no title is taken for the end of a sentence" {
  for title in sentences.titles {
    expect_plain_answer("Ask the {title}. He knows{rest_of_page}")
  }
}
