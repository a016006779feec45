// Generated text, and the plain way to split it, for the tests of the code that reads a draft.
import random
import unicode
import ./characters
import ./headings { MarkerKind }
import ./keys
import ./numerals { is_lone_number }
import ./sentences
import ./splitting { Heading }

pub data PlainSplit { sentences: List<Str> = [], headings: List<Heading> = [] }

// Lone numbers are a whole draft's markers, unless it has one that begins with "Chapter" or #.
pub fn split_draft(text: Str) -> PlainSplit {
  found = split_plainly(text)
  if found.headings.any(heading => heading.kind is :chapter_or_hash) {
    found
  } else {
    split_plainly(text, true)
  }
}

// Goes through each paragraph, taking a marker or a sentence from its front.
pub fn split_plainly(text: Str, numbers_are_markers: Bool = false) -> PlainSplit {
  var found = PlainSplit {}
  for paragraph in paragraphs(text) {
    if numbers_are_markers and is_lone_number(paragraph) {
      found.add_heading(heading_text(paragraph, ""), :lone_number, 0)
      continue
    }

    var rest = paragraph

    // A paragraph with no word in it, such as "* * *", isn't a sentence.
    while not sentences.split_at_word(rest).1.is_empty() {
      if headings.after_marker(rest, rest.size == paragraph.size) is some(following) {
        marker = keys.bare_key(rest[..rest.size - following.size]).lower_ascii()
        kind: MarkerKind = if marker.starts_with("#") or marker.contains("chapter") {
          :chapter_or_hash
        } else {
          :prologue_or_epilogue
        }

        depth = marker.size - marker.trim_chars("#").size
        found.add_heading(heading_text(rest, following), kind, depth)
        rest = following
      } else {
        (sentence, following) = sentences.split_first(rest)
        found.sentences.push(unicode.trim(sentence))
        rest = following
      }
    }
  }

  found
}

fn PlainSplit.add_heading(edit self, take text: Text, kind: MarkerKind, depth: Size) {
  @headings.push(Heading { text, start: @sentences.size, kind, depth })
}

fn heading_text(from_marker: Str, following: Str) -> Text {
  is_title = headings.after_marker(following, false) is none
  title = if is_title { sentences.split_first(following).0 } else { "" }
  marker = headings.mended(from_marker[..from_marker.size - following.size])
  unicode.trim_where(
    sentences.on_one_line("{marker}{title}"),
    c => c == '#' or characters.is_blank(c),
  )
}

// Splits the text at its blank lines.
pub fn paragraphs(text: Str) -> List<Str> {
  var found = List<Str>(), start: Size = 0, at: Size = 0
  while at < text.size {
    end = at + text[at..].find_in_or_end(characters.line_breaks)
    next = if text[end..].starts_with("\r\n") { end + 2 } else { min(end + 1, text.size) }
    if unicode.trim(text[at..end]).is_empty() {
      if start < at { found.push(text[start..at]) }
      start = next
    }

    at = next
  }

  if start < text.size { found.push(text[start..]) }
  found
}

test "a blank line ends a paragraph, however lines end" {
  line_end = each("\n", "\r\n", "\r")
  text = "\n a\nb\n \t\u{a0}\nc\n\n\nd".replace("\n", line_end)
  expect paragraphs(text).map(sentences.on_one_line) == ["a b", "c", "d"]
  expect paragraphs("").is_empty()
}

const words = """
  he ran home a it Ann The He I J É été Ж 他 3 12 VII one Twenty forty Mr Mrs Prof Capt vs e.g i.e
  DON'T N’T Chapter chapter CHAPTER Prologue epilogue Chaplin well-known Ca- pt re- P‐ rof Ch- apter E‐ pilogue Pro- logue Six- teen twentyone
  Hundred hundred and AND ONE 3.5 ３
  """

const marks = `. . . . ! ? … 。 ؟ ։ ． ， " ' “ ” ‘ ’ » « 》 ) ( * _ # ## , : ; - — ‐`

const spaces: List<Text> = [
  " ",
  " ",
  " ",
  "\n",
  "\n",
  "\n\n",
  "\n\n",
  "\r\n",
  "\r\n\r\n",
  "\r",
  "\t",
  "\n \n",
  "\u{a0}",
  "\u{2028}",
  "\u{c}",
  "\u{1}",
  "\u{ad}",
  " \u{feff}",
  "                 ",
]

// Returns words with every sort of gap between them, most of which are nearly ordinary.
pub fn any_prose(size: Size, edit rng: random.Rng) -> Text {
  (all_words, all_marks) = (words.words().list(), marks.words().list())
  disorder = 2 + rng.below(12)
  var text = ""
  while text.size < size {
    if rng.below(disorder) > 0 { text.add(all_words[rng.below(all_words.size)]) }
    if rng.below(2) == 0 { text.add(all_marks[rng.below(6)]) }
    while rng.below(disorder) == 0 { text.add(all_marks[rng.below(all_marks.size)]) }
    if rng.below(disorder) > 0 { text.add(spaces[rng.below(7)]) }
    while rng.below(disorder) == 0 { text.add(spaces[rng.below(spaces.size)]) }
    if rng.below(disorder) == 0 { text.add(all_marks[rng.below(all_marks.size)]) }
  }

  text
}

const numbers: List<Text> = [
  "7",
  "120",
  "I",
  "XIV",
  "Seven",
  "Six-\nteen",
  "TWENTY-ONE",
  "one hundred\nand two",
  "1914",
  "IIII",
]

// Returns prose with no "Chapter" or #, and with numbers in it, many of which stand alone.
pub fn any_numbered_prose(size: Size, edit rng: random.Rng) -> Text {
  var text = ""
  while text.size < size {
    for at in 0..2 {
      if rng.below(4) == 0 { text.add(spaces[rng.below(spaces.size)]) }
      text.add(["\n\n", "\n\n", "\r\n\r\n", "\n \n", "\r\r", "\n", " ", ""][rng.below(8)])
      if rng.below(4) == 0 { text.add(spaces[rng.below(spaces.size)]) }
      if at == 0 { text.add(numbers[rng.below(numbers.size)]) }
    }

    passage = any_prose(rng.below(60), edit rng)
    text.add(passage.replace("#", "").replace("pter", "p").replace("PTER", "P"))
    if rng.below(3) == 0 { text.add(" she ran home.") }
  }

  if rng.below(2) == 0 { text.add("\n\n{numbers[rng.below(numbers.size)]}") }
  text
}

// Half of these have one Chapter or # marker somewhere.
pub fn any_numbered_draft(size: Size, edit rng: random.Rng) -> Text {
  ways = ["Chapter 7", "Go. **CHAP-\nTER TWO**", "C\u{ad}hapter I: Home", "# Prologue", "## 7"]
  middle = if rng.below(2) == 0 { "" } else { ways[rng.below(ways.size)] }
  front = any_numbered_prose(rng.below(size + 1), edit rng)
  "{front}\n\n{middle}\n\n{any_numbered_prose(max(size - front.size, 0), edit rng)}"
}

// Each pair has one fingerprint. The first two are short enough to be kept, and the others aren't.
pub const twins: List<Text> = [
  "Room 84686!",
  "Room 92434!",
  "The door of room 173158 stood open all night!",
  "The door of room 174562 stood open all night!",
]

// Types each ellipsis in either way, and perhaps each dash as two hyphens.
pub fn with_dots_and_dashes_retyped(text: Str, edit rng: random.Rng) -> Text {
  var retyped = ""
  for c in text.replace("...", "…").chars {
    ways: List<Text> = match c {
      '…' => ["…", "..."]
      '–' | '—' => ["–", "—", "--"]
      else => ["{c}"]
    }

    retyped.add(ways[rng.below(ways.size)])
  }

  retyped
}

// Types each straight quote in any of its ways, whichever end of a quotation it's at.
pub fn with_quotes_retyped(text: Str, edit rng: random.Rng) -> Text {
  var retyped = ""
  for c in text.chars {
    retyped.push_char(match c {
      '"' => ['"', '“', '”', '„'][rng.below(4)]
      '\'' => ['\'', '‘', '’', '‚'][rng.below(4)]
      else => c
    })
  }

  retyped
}

// These are the words and marks that the splitting rules look at.
pub const vocabulary: List<Text> = [
  "he",
  "Ann",
  "I",
  "J.",
  "Mr.",
  "Capt.",
  "ex-Mrs.",
  "revs.",
  "USA.",
  "DON'T.",
  "ran.",
  "Why?",
  "no!",
  "3.5",
  "12",
  ".",
  "…",
  "etc.,",
  "e.g.",
  `"Go`,
  `home."`,
  `"`,
  "'No.'",
  "“Élan.”",
  "(so.)",
  ")",
  "*",
  "well-known",
  `stop!"—He`,
  "—",
  "wonder\u{ad}ful.",
  "他走了。「好。」",
]

pub const markers: List<Text> = [
  "Chapter 7", "Chapter Forty-Two:", "CHAPTER SIXTEEN", "Prologue", "#",
]

pub fn any_paragraphs(choices: [Text], edit rng: random.Rng) -> List<Text> {
  List.filled_by(1 + rng.below(4), _ => {
    List.filled_by(1 + rng.below(20), _ => choices[rng.below(choices.size)][..]).join(" ")
  })
}

// Breaks one tidy paragraph into lines at random, where an editor or a typesetter might.
pub fn wrapped_paragraph(paragraph: Str, edit rng: random.Rng) -> Text {
  var text = "", previous = ' '
  for c in paragraph.chars {
    line_break = ["\n", "\r\n", " \n", "\n\t"][rng.below(4)]
    is_in_word = unicode.is_letter(previous) and unicode.is_letter(c)
    if is_in_word and rng.below(4) == 0 { text.add("-{line_break}") }
    previous = c
    is_line_blank = unicode.split_suffix_where(text, it => it.is_space()).1.has('\n')
    if rng.below(2) == 0 or text.is_empty() or is_line_blank {
      text.push_char(c)
      continue
    }

    text.add(match c {
      ' ' => "{line_break}"
      '\u{ad}' => "-{line_break}"
      '-' => "-{line_break}"
      '—' | '走' | '「' | '」' | '。' => "{line_break}{c}"
      else => "{c}"
    })
  }

  text
}

pub const joints: List<Text> = [
  "-\n",
  "-\r\n",
  "- \n    ",
  "\u{2010}\n",
  "\u{2011}\n",
  "\u{ad}\n",
  "\u{ad}",
  "-",
]

// Adds line breaks to a whole draft that has some already, however disorderly: at a space, after a
// hyphen, beside a dash or inside a word. It never puts two together, which would end a paragraph.
pub fn rewrapped_draft(text: Str, edit rng: random.Rng) -> Text {
  chars = text.char_list()
  var result = ""
  for at, c in chars {
    (previous, next) = (chars.get(at - 1) else ' ', chars.get(at + 1) else ' ')
    if previous.is_space() or rng.below(3) > 0 {
      result.push_char(c)
    } else if c == ' ' and not next.is_space() {
      result.add("\n")
    } else if unicode.is_letter(previous) and unicode.is_letter(c) {
      result.add("{joints[rng.below(joints.size)]}{c}")
    } else if not c.is_space() and (previous is '-' | '‐' | '\u{ad}' | '—' or c == '—') {
      result.add("\n{c}")
    } else {
      result.push_char(c)
    }
  }

  result
}

pub fn spelled(number: Int) -> Text {
  small = """
    One Two Three Four Five Six Seven Eight Nine Ten Eleven Twelve Thirteen Fourteen Fifteen Sixteen
    Seventeen Eighteen Nineteen
    """
  tens = "Twenty Thirty Forty Fifty Sixty Seventy Eighty Ninety"
  if number < 20 { return small.words().list()[number - 1] }
  (first, joint, rest) = if number < 100 {
    ("{tens.words().list()[number / 10 - 2]}", "-", number % 10)
  } else {
    ("{spelled(number / 100)} Hundred", " and ", number % 100)
  }

  if rest == 0 { first } else { "{first}{joint}{spelled(rest)}" }
}

// Returns the characters that have a Unicode property.
pub fn chars_with(property: Str) -> List<Char> {
  ranges = unicode.property_ranges(property) else panic("Unicode has this property")
  var chars = List<Char>()
  for range in ranges.chunks(2) {
    for code in range[0]..=range[1] { chars.push(Char.of(u32(code)) else continue) }
  }

  chars
}
