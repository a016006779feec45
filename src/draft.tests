import random
import unicode
import ./alignment { Stretch }
import ./contents { Contents }
import ./headings
import ./numerals { is_lone_number }
import ./prose {
  any_paragraphs, chars_with, markers, rewrapped_draft, spelled, vocabulary, wrapped_paragraph,
}
import ./reading { draft_of, expect_same_reading, outline, plain_keys, shown, written_sentences }
import ./sentences

test "paragraphs, scene breaks and a byte-order mark" {
  expect shown("\u{feff}A title\n\nOne is\nhere. Two\n\n* * *\n\n#\n\nThree.")
    == ["A title", "One is here.", "Two", "Three."]
  expect shown("").is_empty()
}

test "chapters run from one marker to the next" {
  text = "By Ann\n\nChapter 1\nChapter 2\n\nChapter 1\n\nA. b. Go.\n\n## Chapter 2: Home\n\nEnd."
  expect outline(text) == ["Opening 0..1", "Chapter 1 1..3", "Chapter 2: Home 3..5"]
  expect shown(text) == ["By Ann", "A. b.", "Go.", "Home", "End."]
  expect outline("No heading.").is_empty()
}

test "a marker is its whole number, and none of the title" {
  expect shown("Chapter Twenty - One Last Chance") == ["One Last Chance"]
  expect shown("CHAPTER THIRTY--TWO SISTERS") == ["TWO SISTERS"]
  expect shown("Chapter One Hundred and Two\n\nChapter 12.5").is_empty()
  for mention in [
    "Chapter Twenty-One was dull.",
    "Chapter 3.5 was dull.",
    "*Prologue*, Ann typed.",
  ] {
    expect shown(mention) == [mention] and outline(mention).is_empty()
  }
}

test "a draft may be files that were joined, each with its byte-order mark" {
  text = "\u{feff}Chapter 1\n\nGo.\n\n\u{feff}Chapter 2\n\nStop.\n\n\u{feff}# Home\n\nEnd."
  expect outline(text) == ["Chapter 1 0..1", "Chapter 2 1..2", "Home 2..4"]
}

test "a draft with no blank lines has chapters too" {
  expect outline("Chapter One\nGo. Stop.\nChapter Two\nEnd.")
    == ["Chapter One Go. 0..2", "Chapter Two End. 2..3"]
}

test "a chapter is found by whole words of its heading" {
  chapter = Chapter { heading: "Chapter 12: The Storm", stretch: Stretch { start: 0, end: 1 } }
  contents = Contents.of([chapter])
  for query in ["12", "chapter 12", "the STORM", "12: The"] { expect contents.find(query) == [0] }
  for query in ["1", "2", "Stor", "chapter storm", "", ":"] {
    expect contents.find(query).is_empty()
  }
}

test "a query finds each chapter that has it once, and can't run from one heading to the next" {
  contents = Contents.of(draft_of("# A a\n\nGo.\n\n# B\n\nGo.\n\n# B a\n\nGo.").chapters)
  expect contents.find("a") == [0, 2]
  expect contents.find("b") == [1, 2]
  expect contents.find("b a") == [2]
  expect contents.find("a b").is_empty()
}

test "a chapter is found by its words when they're hyphenated" {
  text = "Chap-\nter Seven-\nteen: Home-\nward\n\nGo.\n\nChapter Twen-\nty-\none\n\nGo."
  contents = Contents.of(draft_of(text).chapters)
  expect contents.find(each("chapter seventeen", "homeward")) == [0]
  expect contents.find("twenty-one") == [1]
  expect contents.find("seven").is_empty()
}

test "a query doesn't find a chapter that only looks a little like it" {
  text = "# काल\n\nGo.\n\n# Cafe\u{301}\n\nGo.\n\nChapter 1-\n2 Days\n\nGo.\n\n# Straße\n\nGo."
  contents = Contents.of(draft_of(text).chapters)
  for query in ["कुल", "cafe", "12"] { expect contents.find(query).is_empty() }
  expect contents.find("café") == [1] and contents.find("STRASSE") == [3]
}

// These are all different words, though many differ only by a sign or by where they're divided.
const lookalikes = "cafe café cafés s काल कील कुल क ล ลิ straße İz z 1 2 12 1a a ΟΔΟΣ ёж еж"

test "a query finds just the chapters that have its words" (seed: u32) {
  var rng = random.new(seed)
  words = lookalikes.words().list()
  titles = List.filled_by(8, _ => List.filled_by(3, _ => words[rng.below(words.size)]))
  var text = ""
  for title in titles {
    // A hyphen that ends a line would join two letters, but nothing else.
    joint = if title[1][0].is_digit() { "-\n" } else { "\n" }
    heading = "# {title[0]}{joint}{title[1]} {title[2]}\n\n"
    text.add(if rng.below(2) == 0 { unicode.nfd(heading) } else { heading })
  }

  contents = Contents.of(draft_of(text).chapters)
  for word in words {
    is_number = word.to_int() is not none
    expected = List
      .filled_by(titles.size, at => at)
      .filter(at => if is_number { titles[at][0] == word } else { titles[at].has(word) })
    for query in [unicode.nfd(word), unicode.upper(word), unicode.lower(word)] {
      expect contents.find(query) == expected
    }
  }
}

test "every stop that Unicode lists ends a sentence, unless one of its commas comes next" {
  stops = chars_with("Sentence_Terminal")
  for stop in stops { expect shown("Go{stop} He went") == ["Go{stop}", "He went"] }
  for comma in chars_with("Terminal_Punctuation") {
    expect stops.has(comma) or shown("“Go!”{comma} Ann said").size == 1
  }
}

test "a sentence can begin with any letter, in the form that it takes there" {
  for letter in chars_with("Lowercase_Letter") {
    if unicode.upper_char(letter) != letter {
      expect shown("Go. {unicode.title_char(letter)}{letter}")
        == ["Go.", "{unicode.title_char(letter)}{letter}"]
    }
  }
}

fn letters_and_digits(text: Str) -> List<Char> {
  text.char_list().filter(c => unicode.is_letter(c) or unicode.is_digit(c))
}

fn without_markers(paragraph: Str) -> Text {
  var kept = "", rest = paragraph
  while not rest.is_empty() {
    if headings.after_marker(rest, rest.size == paragraph.size) is some(following) {
      rest = following
    } else {
      (sentence, following) = sentences.split_first(rest)
      kept.add(sentence)
      rest = following
    }
  }

  kept
}

fn expect_every_word(text: Str) {
  kept = written_sentences(draft_of(text)).map(sentence => keys.bare_key(sentence))
  keeps_numbers =
    prose.split_plainly(text).headings.any(heading => heading.kind is :chapter_or_hash)
  unmarked = prose.paragraphs(text).filter(it => keeps_numbers or not is_lone_number(it))
  expect letters_and_digits(kept.join(""))
    == letters_and_digits(unmarked.map(without_markers).join(" "))
}

test "no word is lost or repeated" (seed: u32, noise: Text) {
  var rng = random.new(seed)
  expect_every_word(any_paragraphs(vocabulary, edit rng).join("\n\n") + noise)
}

test "a marker's words are in no sentence" { expect_every_word("He ran.\n\rchapter 0") }

test "markers take no words but their own" (seed: u32) {
  var rng = random.new(seed)
  paragraphs = any_paragraphs(vocabulary, edit rng)
  headed = paragraphs.map(paragraph => "Chapter 7. Title. {paragraph}").join("\n\n")
  titled = paragraphs.map(paragraph => "Title. {paragraph}").join("\n\n")
  expect plain_keys(draft_of(headed)) == plain_keys(draft_of(titled))
}

test "any number below a thousand can stand alone, in digits or in words" (seed: u32) {
  var rng = random.new(seed)
  for _ in 0..20 {
    number = 1 + rng.below(999)
    words = spelled(number)
    for way in ["{number}", words, words.upper_ascii(), words.lower_ascii().replace("-", " ")] {
      expect is_lone_number(wrapped_paragraph(way, edit rng))
    }
  }
}

// Some ways to write a number, with their lines broken at random.
fn any_marker(number: Int, edit rng: random.Rng) -> Text {
  words = spelled(number)
  ways: List<Text> = ["{number}", "{number}.5", words, words.upper_ascii(), words.lower_ascii()]
  wrapped_paragraph("Chapter {ways[rng.below(ways.size)]}", edit rng)
}

test "a chapter has the same sentences whatever its number is" (seed: u32) {
  var rng = random.new(seed)
  marker = any_marker(1 + rng.below(250), edit rng)
  for title in ["Home", "One Last Chance", "TWO SISTERS", "Hundred Acres", "And Then", "5 Days"] {
    for separator in [". ", ": ", " - ", " -\n", "--", " -- ", "—", " – ", "\n\n"] {
      text = "{marker}{separator}{title}"
      expect shown(text) == [title] and outline(text).size == 1
    }
  }
}

test "a chapter keeps its number and its whole heading, whatever its title is" (seed: u32) {
  var rng = random.new(seed)
  words = ["Prologue", "PROLOGUE", "Epilogue", "EPILOGUE", "*Epilogue*", "Home", "Chapter"]
  for separator in [". ", ": ", " - ", "--", " — ", "\n"] {
    number = 1 + rng.below(250)
    word = words[rng.below(words.size)]
    title = "{word}{["", " To War", ": Later", " of sorts"][rng.below(4)]}"
    heading = "Chapter {number}{separator}{title}"
    text = "{["", "# "][rng.below(2)]}{heading}\n\nShe ran."
    expect outline(text) == ["{sentences.on_one_line(heading)} 0..{shown(title).size + 1}"]
    expect shown(text) == shown(title) + ["She ran."]

    contents = Contents.of(draft_of("{wrapped_paragraph(heading, edit rng)}\n\nShe ran.").chapters)
    for query in ["{number}", "chapter", "{word}"] { expect contents.find(query) == [0] }
  }
}

test "a mention begins no chapter, whatever its number is" (seed: u32) {
  var rng = random.new(seed)
  marker = any_marker(1 + rng.below(250), edit rng)
  for text in ["{marker} was dull.", "{marker}, Ann said.", "_{marker}_, Ann said."] {
    expect shown(text) == [sentences.on_one_line(text)] and outline(text).is_empty()
  }
}

test "if there are chapters, each sentence is in exactly one" (seed: u32) {
  var rng = random.new(seed)
  text = any_paragraphs(vocabulary + markers, edit rng).join("\n\n") + "\n\nEpilogue"
  draft = draft_of(text)
  var covered = 0
  for chapter in draft.chapters {
    expect chapter.stretch.start == covered
    covered = chapter.stretch.end
  }

  expect covered == draft.size
}

fn expect_plain_answer(text: Str, piece_size: Size) {
  draft = Draft.read(Source.of(text), piece_size)
  plain = prose.split_draft(text)
  expect written_sentences(draft) == plain.sentences.map(sentence => "{sentence}")
  expect draft.chapters == chapters_of(plain.headings, plain.sentences.size)
}

test "a draft that's read in pieces has the plain version's sentences" (seed: u32, extra: u8) {
  var rng = random.new(seed)
  expect_plain_answer(prose.any_prose(rng.below(8000), edit rng), 20 + Int(extra))
}

test "a numbered draft is judged as a whole, however it's cut" (seed: u32, extra: u8) {
  var rng = random.new(seed)
  expect_plain_answer(prose.any_numbered_draft(rng.below(2000), edit rng), 20 + Int(extra))
}

test "a number that ends a paragraph is a sentence, even if a piece begins with it" {
  for piece_size in pieces.min_size..40 {
    draft = Draft.read(Source.of("He asked how many were left. Seven\n \nGo."), piece_size)
    expect draft.size == 3 and draft.chapters.is_empty()
  }
}

test "only a marker that begins with Chapter or # keeps lone numbers as sentences" {
  for marker in [
    "Chapter 2",
    "_chapter two_",
    "Go. Chapter II",
    "# Prologue",
    "Prologue: Chapter 2",
  ] {
    expect shown("7\n\nShe ran.\n\n{marker}")[0] == "7"
  }

  for other in ["Epilogue", "Chapter 2 was dull.", "Chapter", "#", "#1 fan", "Go. # Home"] {
    expect outline("7\n\nShe ran.\n\n{other}")[0].starts_with("7 0..")
  }
}

test "sentences of every size that's stored in its own way" {
  text = List.filled_by(300, size => "A{"a".repeat(size)}!").join(" ")
  expect_plain_answer(text, each(100, 100_000))
}

test "a piece with more sentences than one part holds" {
  set_time_limit(120s)
  text = List.filled_by(max_part_size + 10, number => "N{number}!").join(" ")
  expect_plain_answer(text, pieces.usual_size)
}

// These are all different numbers, though many are a part of another.
const alike_numbers = """
  1,2,5,12,1.2,12.5,1.2.5,I,II,IV,X,XIV,XC,CCCXCIX,One,Two,Seven,Seventeen,Twenty,Twenty-One
  One Hundred,Two Hundred,One Hundred and Two,One Hundred and Twenty,One Hundred and Twenty-One
  """

test "a number finds the chapters that were given it, and no others" (seed: u32) {
  var rng = random.new(seed), text = ""
  numbers = unicode.split_where(alike_numbers, c => c is ',' | '\n')
  given = List.filled_by(12, _ => numbers[rng.below(numbers.size)])
  for number in given {
    start = [
      wrapped_paragraph("Chapter {number}", edit rng),
      "**CHAPTER {number.upper_ascii()}**",
      "# {number}",
      "## chapter {number.lower_ascii()}",
    ][rng.below(4)]
    separator = [": ", ". ", " - ", "--", "—", "… "][rng.below(6)]
    other = numbers[rng.below(numbers.size)]
    text.add("{start}{separator}{other} Days Before Chapter {other}\n\n")
  }

  contents = Contents.of(draft_of(text).chapters)
  for number in numbers {
    expected = List.filled_by(given.size, at => at).filter(at => given[at] == number)
    hyphenated = number.lower_ascii().replace(" ", "-")
    for query in ["{number}", "{number}.", number.upper_ascii(), hyphenated] {
      expect contents.find(query) == expected
      expect contents.find("chapter {query}").all(at => expected.has(at))
    }
  }
}

fn ordinal(number: Int) -> Text {
  words = spelled(number)
  irregular = [
    ("One", "First"),
    ("Two", "Second"),
    ("Three", "Third"),
    ("Five", "Fifth"),
    ("Eight", "Eighth"),
    ("Nine", "Ninth"),
    ("Twelve", "Twelfth"),
    ("ty", "tieth"),
  ]
  for (ending, replacement) in irregular {
    if words.strip_suffix(ending) is some(stem) { return "{stem}{replacement}" }
  }

  "{words}th"
}

// Returns a chapter that's headed by this, with its words joined and its lines broken at random.
fn any_contents(number: Str, title: Str, edit rng: random.Rng) -> Contents {
  var typed = if rng.below(2) == 0 { "{number}" } else { number.replace(" and", "") }
  typed = [typed, typed.upper_ascii(), typed.lower_ascii()][rng.below(3)]
  words = unicode.split_where(typed, c => c is ' ' | '-')
  joined = words[0] + words[1..].map(word => "{[" ", "-"][rng.below(2)]}{word}").join("")
  heading = "{["Chapter", "# Chapter", "#"][rng.below(3)]} {joined}{title}"
  Contents.of(draft_of("{wrapped_paragraph(heading, edit rng)}\n\nShe ran.").chapters)
}

const fractions: List<Text> = [
  "½",
  "¾",
  "⅓",
  "⅞",
  "1/2",
  "3/4",
  "1\u{2044}3",
  "²\u{2044}₃",
  "11/12",
]

test "no number finds a chapter that has another, however that's written" (seed: u32) {
  var rng = random.new(seed)
  number = 1 + rng.below([99, 999][rng.below(2)])
  (words, fraction) = (spelled(number), fractions[rng.below(fractions.size)])
  more = [
    "Thousand", "Thousand And One", "Millionth", "And a Half", "And Three-Quarters", "Point Five",
  ][rng.below(6)]

  // A number that finds a heading has to be among its words, so it's one of these.
  parts = [number / 100, number - number % 100, number - number % 10, number % 100, number % 10]
  queries = (parts[..] + [number]).filter(it => it > 0).flat_map(it => ["{it}", spelled(it)])
  for written in [
    words,
    ordinal(number),
    "{words} {more}",
    "{words} {fraction}",
    "{number} {fraction}",
    "{number}/7",
  ] {
    for title in ["", ", In Which", ": iPhone Days", " day he left.", " Home"] {
      contents = any_contents(written, title, edit rng)
      for query in queries {
        if query == written { continue }
        expect contents.find(query).is_empty()
          and contents.find(query.replace(" and", "")).is_empty()
      }
    }
  }
}

test "a number with a fraction finds the chapters that were given it, and no others" {
  numbers: List<Text> = ["7", "7½", "7¼", "17½", "7 1/2", "7 1/20", "7.1.2", "VII", "VII½"]
  text = numbers.map(number => "Chapter {number}: 7½ or 7 1/2 Weeks\n\n").join("")
  contents = Contents.of(draft_of(text).chapters)
  for at, number in numbers {
    expect contents.find(number) == [at] and contents.find("chapter {number}.") == [at]
  }
}

test "a number still finds its chapter if the title can't be more of it" (seed: u32) {
  var rng = random.new(seed)
  number = 1 + rng.below(999)
  for written in ["{number}", spelled(number)] {
    var titles: List<Text> = [
      " Hundreds Came", " Ones", " And Then", " A Third Man", " Second-hand", " 12/25/1990",
      " 2 Days",
    ]

    if written[0].is_digit() { titles.push(" Hundred Acres") }

    // Only "Twenty", "One Hundred" and the like go on with a smaller number.
    if number % 10 != 0 or written[0].is_digit() {
      titles.extend([" One day he left.", " First Light", " Ten Men"])
    }

    for separator in [": ", ". ", " - ", "--", "—", "\n\n"] {
      for start in ["One day", "First", "Thousand", "½", "1/2"] {
        titles.push("{separator}{start}")
      }
    }

    for title in titles {
      text = "{wrapped_paragraph("Chapter {written}", edit rng)}{title}\n\nShe ran."
      expect Contents.of(draft_of(text).chapters).find(written) == [0]
    }
  }
}

test "a lone number is found just as Chapter with that number is" (seed: u32) {
  var rng = random.new(seed), lone = "Prologue\n\nGo.\n\n", headed = "Prologue\n\nGo.\n\n"
  numbers = unicode.split_where(alike_numbers, c => c is ',' | '\n').filter(it => not it.has('.'))
  given = List.filled_by(12, _ => numbers[rng.below(numbers.size)])
  for number in given {
    typed =
      wrapped_paragraph(if rng.below(2) == 0 { number } else { number.upper_ascii() }, edit rng)
    lone.add("{typed}\n\nGo.\n\n")
    headed.add("Chapter {typed}\n\nGo.\n\n")
  }

  (contents, other) = (Contents.of(draft_of(lone).chapters), Contents.of(draft_of(headed).chapters))
  for number in numbers {
    expected = List.filled_by(given.size, at => at + 1).filter(at => given[at - 1] == number)
    for query in ["{number}", "chapter {number}", number.lower_ascii().replace(" ", "-")] {
      expect contents.find(query) == expected and other.find(query) == expected
    }
  }

  expect contents.find("chapter") == List.filled_by(given.size, at => at + 1)
  for query in ["prologue", "hundred", "and two", "go"] {
    expect contents.find(query) == other.find(query)
  }
}

test "a lone number in odd capitals is found by all of it" {
  contents = Contents.of(draft_of("sevenTEEN\n\nGo.\n\nsEVEN\n\nGo.").chapters)
  expect contents.find("seventeen") == [0] and contents.find("seven") == [1]
}

test "a # heading that's just a number isn't found by the word chapter" {
  contents = Contents.of(draft_of("# 7\n\nGo.").chapters)
  expect contents.find("7") == [0] and contents.find(each("chapter", "chapter 7")).is_empty()
}

fn any_lone_number(edit rng: random.Rng) -> Text {
  number = 1 + rng.below(999)
  numeral = ["I", "V", "XL", "C", "CCCXCIX"][rng.below(5)]
  ways: List<Text> = ["{number}", numeral, spelled(number), spelled(number).lower_ascii()]
  wrapped_paragraph(ways[rng.below(ways.size)], edit rng)
}

test "renumbering lone numbers changes no sentence or chapter" (seed: u32, extra: u8) {
  var rng = random.new(seed), text = "", renumbered = ""
  for _ in 0..8 {
    body = prose.any_numbered_prose(rng.below(100), edit rng)
    text.add("1\n\n{body}\n\n")
    renumbered.add("{" ".repeat(rng.below(9))}{any_lone_number(edit rng)}\n\n{body}\n\n")
  }

  expect_same_reading(text, renumbered, 20 + Int(extra))
}

// Each of these starts with "Chapter" and a number, "Prologue" or "Epilogue".
const chapter_headings: List<Text> = [
  "Chapter 7",
  "CHAPTER TWENTY-ONE: HOME",
  "**Chapter XIV**",
  "Chapter IIII",
  "Chapter 3: home",
  "Chapter Four, In Which",
  "chapter iv",
  "Prologue",
  "Prologue to a war",
  "_Epilogue_: Later",
]

const other_headings: List<Text> = [
  "The Storm", "2", "Two", "3. Home", "Chapter", "Chapter Meetings", "Prologues", "The Epilogue",
]

test "a Markdown chapter is all of its sections, and nothing else" (seed: u32, extra: u8) {
  var rng = random.new(seed), text = "", chapters = List<Text>(), deepest = 3
  for _ in 0..8 {
    has_keyword = rng.below(3) > 0
    depth = 1 + rng.below(if has_keyword { 3 } else { deepest })
    deepest = if has_keyword { depth } else { 5 }
    choices = if has_keyword { chapter_headings } else { other_headings }
    heading = choices[rng.below(choices.size)]
    var chapter = "{"#".repeat(depth)} {heading}\n\n", unsectioned = chapter
    for _ in 0..rng.below(4) {
      if has_keyword and rng.below(3) > 0 {
        section = other_headings[rng.below(other_headings.size)]
        chapter.add("{"#".repeat(depth + 1 + rng.below(3))} {section}\n\n")
        unsectioned.add("{section}\n\n")
      } else {
        (chapter, unsectioned) = (chapter + "She ran.\n\n", unsectioned + "She ran.\n\n")
      }
    }

    text.add(chapter)
    chapters.push(unsectioned)
  }

  draft = Draft.read(Source.of(text), 20 + Int(extra))
  expect written_sentences(draft) == written_sentences(draft_of(chapters.join("")))
  expect draft.chapters.map(it => (it.heading, it.stretch.size()))
    == chapters.flat_map(it => draft_of(it).chapters).map(it => (it.heading, it.stretch.size()))
  expect_same_reading(text, rewrapped_draft(text, edit rng), 20 + Int(extra))
}
