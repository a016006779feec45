import random
import unicode
import ./headings
import ./numerals { is_lone_number }
import ./prose { any_paragraphs, chars_with, vocabulary }
import ./reading { draft_of, plain_keys, shown, written_sentences }
import ./sentences

test "paragraphs, scene breaks and a byte-order mark" {
  expect shown("\u{feff}A title\n\nOne is\nhere. Two\n\n* * *\n\n#\n\nThree.")
    == ["A title", "One is here.", "Two", "Three."]
  expect shown("").is_empty()
}

test "every stop that Unicode lists ends a sentence, unless one of its commas comes next" {
  stops = chars_with("Sentence_Terminal")
  for stop in stops { expect shown("Go{stop} He went") == ["Go{stop}", "He went"] }
  for comma in chars_with("Terminal_Punctuation") {
    expect stops.has(comma) or shown("“Go!”{comma} Ann said").size == 1
  }
}

test "a sentence can begin with any letter, in the form that it takes there" {
  for letter in chars_with("Lowercase_Letter") {
    if unicode.upper_char(letter) != letter {
      expect shown("Go. {unicode.title_char(letter)}{letter}")
        == ["Go.", "{unicode.title_char(letter)}{letter}"]
    }
  }
}

fn letters_and_digits(text: Str) -> List<Char> {
  text.char_list().filter(c => unicode.is_letter(c) or unicode.is_digit(c))
}

fn without_markers(paragraph: Str) -> Text {
  var kept = "", rest = paragraph
  while not rest.is_empty() {
    if headings.after_marker(rest, rest.size == paragraph.size) is some(following) {
      rest = following
    } else {
      (sentence, following) = sentences.split_first(rest)
      kept.add(sentence)
      rest = following
    }
  }

  kept
}

fn expect_every_word(text: Str) {
  kept = written_sentences(draft_of(text)).map(sentence => keys.bare_key(sentence))
  keeps_numbers =
    prose.split_plainly(text).headings.any(heading => heading.kind is :chapter_or_hash)
  unmarked = prose.paragraphs(text).filter(it => keeps_numbers or not is_lone_number(it))
  expect letters_and_digits(kept.join(""))
    == letters_and_digits(unmarked.map(without_markers).join(" "))
}

test "no word is lost or repeated" (seed: u32, noise: Text) {
  var rng = random.new(seed)
  expect_every_word(any_paragraphs(vocabulary, edit rng).join("\n\n") + noise)
}

test "a marker's words are in no sentence" { expect_every_word("He ran.\n\rchapter 0") }

test "markers take no words but their own" (seed: u32) {
  var rng = random.new(seed)
  paragraphs = any_paragraphs(vocabulary, edit rng)
  headed = paragraphs.map(paragraph => "Chapter 7. Title. {paragraph}").join("\n\n")
  titled = paragraphs.map(paragraph => "Title. {paragraph}").join("\n\n")
  expect plain_keys(draft_of(headed)) == plain_keys(draft_of(titled))
}

fn expect_plain_answer(text: Str, piece_size: Size) {
  draft = Draft.read(Source.of(text), piece_size)
  plain = prose.split_draft(text)
  expect written_sentences(draft) == plain.sentences.map(sentence => "{sentence}")
  expect draft.chapters == chapters_of(plain.headings, plain.sentences.size)
}

test "a draft that's read in pieces has the plain version's sentences" (seed: u32, extra: u8) {
  var rng = random.new(seed)
  expect_plain_answer(prose.any_prose(rng.below(8000), edit rng), 20 + Int(extra))
}

test "a numbered draft is judged as a whole, however it's cut" (seed: u32, extra: u8) {
  var rng = random.new(seed)
  expect_plain_answer(prose.any_numbered_draft(rng.below(2000), edit rng), 20 + Int(extra))
}

test "sentences of every size that's stored in its own way" {
  text = List.filled_by(300, size => "A{"a".repeat(size)}!").join(" ")
  expect_plain_answer(text, each(100, 100_000))
}

test "a piece with more sentences than one part holds" {
  set_time_limit(120s)
  text = List.filled_by(max_part_size + 10, number => "N{number}!").join(" ")
  expect_plain_answer(text, pieces.usual_size)
}
