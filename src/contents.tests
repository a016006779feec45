import random
import ./alignment { Stretch }
import ./prose { spelled, wrapped_paragraph }
import ./reading { draft_of }

// Finding by words

test "a chapter is found by whole words of its heading" {
  chapter = Chapter { heading: "Chapter 12: The Storm", stretch: Stretch { start: 0, end: 1 } }
  contents = Contents.of([chapter])
  for query in ["12", "chapter 12", "the STORM", "12: The"] { expect contents.find(query) == [0] }
  for query in ["1", "2", "Stor", "chapter storm", "", ":"] {
    expect contents.find(query).is_empty()
  }
}

test "a query finds each chapter that has it once, and can't run from one heading to the next" {
  contents = Contents.of(draft_of("# A a\n\nGo.\n\n# B\n\nGo.\n\n# B a\n\nGo.").chapters)
  expect contents.find("a") == [0, 2]
  expect contents.find("b") == [1, 2]
  expect contents.find("b a") == [2]
  expect contents.find("a b").is_empty()
}

test "a chapter is found by its words when they're hyphenated" {
  text = "Chap-\nter Seven-\nteen: Home-\nward\n\nGo.\n\nChapter Twen-\nty-\none\n\nGo."
  contents = Contents.of(draft_of(text).chapters)
  expect contents.find(each("chapter seventeen", "homeward")) == [0]
  expect contents.find("twenty-one") == [1]
  expect contents.find("seven").is_empty()
}

test "a query doesn't find a chapter that only looks a little like it" {
  text = "# काल\n\nGo.\n\n# Cafe\u{301}\n\nGo.\n\nChapter 1-\n2 Days\n\nGo.\n\n# Straße\n\nGo."
  contents = Contents.of(draft_of(text).chapters)
  for query in ["कुल", "cafe", "12"] { expect contents.find(query).is_empty() }
  expect contents.find("café") == [1] and contents.find("STRASSE") == [3]
}

// These are all different words, though many differ only by a sign or by where they're divided.
const lookalikes = "cafe café cafés s काल कील कुल क ล ลิ straße İz z 1 2 12 1a a ΟΔΟΣ ёж еж"

test "a query finds just the chapters that have its words" (seed: u32) {
  var rng = random.new(seed)
  words = lookalikes.words().list()
  titles = List.filled_by(8, _ => List.filled_by(3, _ => words[rng.below(words.size)]))
  var text = ""
  for title in titles {
    // A hyphen that ends a line would join two letters, but nothing else.
    joint = if title[1][0].is_digit() { "-\n" } else { "\n" }
    heading = "# {title[0]}{joint}{title[1]} {title[2]}\n\n"
    text.add(if rng.below(2) == 0 { unicode.nfd(heading) } else { heading })
  }

  contents = Contents.of(draft_of(text).chapters)
  for word in words {
    is_number = word.to_int() is not none
    expected = List
      .filled_by(titles.size, at => at)
      .filter(at => if is_number { titles[at][0] == word } else { titles[at].has(word) })
    for query in [unicode.nfd(word), unicode.upper(word), unicode.lower(word)] {
      expect contents.find(query) == expected
    }
  }
}

// Finding by number

// These are all different numbers, though many are a part of another.
const alike_numbers = """
  1,2,5,12,1.2,12.5,1.2.5,I,II,IV,X,XIV,XC,CCCXCIX,One,Two,Seven,Seventeen,Twenty,Twenty-One
  One Hundred,Two Hundred,One Hundred and Two,One Hundred and Twenty,One Hundred and Twenty-One
  """

test "a number finds the chapters that were given it, and no others" (seed: u32) {
  var rng = random.new(seed), text = ""
  numbers = unicode.split_where(alike_numbers, c => c is ',' | '\n')
  given = List.filled_by(12, _ => numbers[rng.below(numbers.size)])
  for number in given {
    start = [
      wrapped_paragraph("Chapter {number}", edit rng),
      "**CHAPTER {number.upper_ascii()}**",
      "# {number}",
      "## chapter {number.lower_ascii()}",
    ][rng.below(4)]
    separator = [": ", ". ", " - ", "--", "—", "… "][rng.below(6)]
    other = numbers[rng.below(numbers.size)]
    text.add("{start}{separator}{other} Days Before Chapter {other}\n\n")
  }

  contents = Contents.of(draft_of(text).chapters)
  for number in numbers {
    expected = List.filled_by(given.size, at => at).filter(at => given[at] == number)
    hyphenated = number.lower_ascii().replace(" ", "-")
    for query in ["{number}", "{number}.", number.upper_ascii(), hyphenated] {
      expect contents.find(query) == expected
      expect contents.find("chapter {query}").all(at => expected.has(at))
    }
  }
}

test "a number with a fraction finds the chapters that were given it, and no others" {
  numbers: List<Text> = ["7", "7½", "7¼", "17½", "7 1/2", "7 1/20", "7.1.2", "VII", "VII½"]
  text = numbers.map(number => "Chapter {number}: 7½ or 7 1/2 Weeks\n\n").join("")
  contents = Contents.of(draft_of(text).chapters)
  for at, number in numbers {
    expect contents.find(number) == [at] and contents.find("chapter {number}.") == [at]
  }
}

fn ordinal(number: Int) -> Text {
  words = spelled(number)
  irregular = [
    ("One", "First"),
    ("Two", "Second"),
    ("Three", "Third"),
    ("Five", "Fifth"),
    ("Eight", "Eighth"),
    ("Nine", "Ninth"),
    ("Twelve", "Twelfth"),
    ("ty", "tieth"),
  ]
  for (ending, replacement) in irregular {
    if words.strip_suffix(ending) is some(stem) { return "{stem}{replacement}" }
  }

  "{words}th"
}

// Returns a chapter that's headed by this, with its words joined and its lines broken at random.
fn any_contents(number: Str, title: Str, edit rng: random.Rng) -> Contents {
  var typed = if rng.below(2) == 0 { "{number}" } else { number.replace(" and", "") }
  typed = [typed, typed.upper_ascii(), typed.lower_ascii()][rng.below(3)]
  words = unicode.split_where(typed, c => c is ' ' | '-')
  joined = words[0] + words[1..].map(word => "{[" ", "-"][rng.below(2)]}{word}").join("")
  heading = "{["Chapter", "# Chapter", "#"][rng.below(3)]} {joined}{title}"
  Contents.of(draft_of("{wrapped_paragraph(heading, edit rng)}\n\nShe ran.").chapters)
}

const fractions: List<Text> = [
  "½",
  "¾",
  "⅓",
  "⅞",
  "1/2",
  "3/4",
  "1\u{2044}3",
  "²\u{2044}₃",
  "11/12",
]

test "no number finds a chapter that has another, however that's written" (seed: u32) {
  var rng = random.new(seed)
  number = 1 + rng.below([99, 999][rng.below(2)])
  (words, fraction) = (spelled(number), fractions[rng.below(fractions.size)])
  more = [
    "Thousand", "Thousand And One", "Millionth", "And a Half", "And Three-Quarters", "Point Five",
  ][rng.below(6)]

  // A number that finds a heading has to be among its words, so it's one of these.
  parts = [number / 100, number - number % 100, number - number % 10, number % 100, number % 10]
  queries = (parts[..] + [number]).filter(it => it > 0).flat_map(it => ["{it}", spelled(it)])
  for written in [
    words,
    ordinal(number),
    "{words} {more}",
    "{words} {fraction}",
    "{number} {fraction}",
    "{number}/7",
  ] {
    for title in ["", ", In Which", ": iPhone Days", " day he left.", " Home"] {
      contents = any_contents(written, title, edit rng)
      for query in queries {
        if query == written { continue }
        expect contents.find(query).is_empty()
          and contents.find(query.replace(" and", "")).is_empty()
      }
    }
  }
}

test "a number still finds its chapter if the title can't be more of it" (seed: u32) {
  var rng = random.new(seed)
  number = 1 + rng.below(999)
  for written in ["{number}", spelled(number)] {
    var titles: List<Text> = [
      " Hundreds Came", " Ones", " And Then", " A Third Man", " Second-hand", " 12/25/1990",
      " 2 Days",
    ]

    if written[0].is_digit() { titles.push(" Hundred Acres") }

    // Only "Twenty", "One Hundred" and the like go on with a smaller number.
    if number % 10 != 0 or written[0].is_digit() {
      titles.extend([" One day he left.", " First Light", " Ten Men"])
    }

    for separator in [": ", ". ", " - ", "--", "—", "\n\n"] {
      for start in ["One day", "First", "Thousand", "½", "1/2"] {
        titles.push("{separator}{start}")
      }
    }

    for title in titles {
      text = "{wrapped_paragraph("Chapter {written}", edit rng)}{title}\n\nShe ran."
      expect Contents.of(draft_of(text).chapters).find(written) == [0]
    }
  }
}

test "a lone number is found just as Chapter with that number is" (seed: u32) {
  var rng = random.new(seed), lone = "Prologue\n\nGo.\n\n", headed = "Prologue\n\nGo.\n\n"
  numbers = unicode.split_where(alike_numbers, c => c is ',' | '\n').filter(it => not it.has('.'))
  given = List.filled_by(12, _ => numbers[rng.below(numbers.size)])
  for number in given {
    typed =
      wrapped_paragraph(if rng.below(2) == 0 { number } else { number.upper_ascii() }, edit rng)
    lone.add("{typed}\n\nGo.\n\n")
    headed.add("Chapter {typed}\n\nGo.\n\n")
  }

  (contents, other) = (Contents.of(draft_of(lone).chapters), Contents.of(draft_of(headed).chapters))
  for number in numbers {
    expected = List.filled_by(given.size, at => at + 1).filter(at => given[at - 1] == number)
    for query in ["{number}", "chapter {number}", number.lower_ascii().replace(" ", "-")] {
      expect contents.find(query) == expected and other.find(query) == expected
    }
  }

  expect contents.find("chapter") == List.filled_by(given.size, at => at + 1)
  for query in ["prologue", "hundred", "and two", "go"] {
    expect contents.find(query) == other.find(query)
  }
}

test "a lone number in odd capitals is found by all of it" {
  contents = Contents.of(draft_of("sevenTEEN\n\nGo.\n\nsEVEN\n\nGo.").chapters)
  expect contents.find("seventeen") == [0] and contents.find("seven") == [1]
}

test "a # heading that's just a number isn't found by the word chapter" {
  contents = Contents.of(draft_of("# 7\n\nGo.").chapters)
  expect contents.find("7") == [0] and contents.find(each("chapter", "chapter 7")).is_empty()
}
