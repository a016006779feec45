// Tests that retyping a draft's marks and accents changes none of its sentences or chapters.
import random
import unicode
import ./contents { Contents }
import ./prose { chars_with, markers, rewrapped_draft, vocabulary, wrapped_paragraph }
import ./reading { draft_of, expect_same_reading }

test "quotes, dots and dashes end a sentence in the same place however they're typed" {
  for (typeset, plain) in [
    ("Chapter 1… Home", "Chapter 1... Home"),
    ("#—Home", "#--Home"),
    ("Er ging. »… Geh.«", "Er ging. »... Geh.«"),
    ("„Geh.“… Er ging.", `"Geh."... Er ging.`),
    ("Han gick. ”—Kom.”", `Han gick. "--Kom."`),
    ("He went. …“And so?”", `He went. ..."And so?"`),
    ("„שלום.“ הוא הלך.", `"שלום." הוא הלך.`),
    ("DON‘T. He went.", "DON'T. He went."),
  ] {
    expect_same_reading(typeset, plain)
  }
}

// Returns the words and marks that the rules look at, run together with dots and dashes.
fn any_jumble(edit rng: random.Rng) -> Text {
  parts = vocabulary + markers + ["\n\n#", "\n\nChapter Twenty", "One", "»", "«", "”", "“", "-"]
  between = ["", " ", "…", "… ", ".", ". ", "—", "–"]
  List.filled_by(150, _ => parts[rng.below(parts.size)] + between[rng.below(between.size)]).join("")
}

test "retyping dots and dashes changes no sentence" (seed: u32, extra: u8) {
  var rng = random.new(seed)
  for text in [prose.any_prose(rng.below(1000), edit rng), any_jumble(edit rng)] {
    retyped = prose.with_dots_and_dashes_retyped(text, edit rng)
    expect_same_reading(text, retyped, 20 + Int(extra))
    expect_same_reading(text, rewrapped_draft(retyped, edit rng), 20 + Int(extra))
  }
}

test "every kind of hyphen gives the same sentences, headings and chapters found" (seed: u32) {
  var rng = random.new(seed)
  hyphen = ["\u{2010}", "\u{2011}"][rng.below(2)]
  titled = wrapped_paragraph("# Twenty-One: Homeward--Again", edit rng)
  numbered = prose.any_numbered_prose(400, edit rng)
  for text in [numbered, "{titled}\n\n{prose.any_prose(400, edit rng)}", any_jumble(edit rng)] {
    retyped = text.replace("-", hyphen)
    expect_same_reading(text, retyped, 20 + rng.below(200))

    (chapters, others) = (draft_of(text).chapters, draft_of(retyped).chapters)
    expect others.map(it => it.heading) == chapters.map(it => it.heading.replace("-", hyphen))
    (contents, other) = (Contents.of(chapters), Contents.of(others))
    for query in ["twenty", "twenty-one", "chapter forty-two", "homeward", "one--again"] {
      expect other.find(query) == contents.find(query)
      expect contents.find(query.replace("-", hyphen)) == contents.find(query)
    }
  }
}

const quotable: List<Text> = [
  "Go", "go", "DON'T", "'Tis", "the boys'", "Mr", "J", "3", "Chapter 1", "שלום", "वह", "Иди",
]

// Returns words with stops, dashes, brackets and quotes around them, and no space inside a quote.
fn any_quotation(edit rng: random.Rng) -> Text {
  (inner_stop, outer_stop) = [(".", ""), (".", ""), ("?", ""), ("", "!")][rng.below(4)]
  var text = "{quotable[rng.below(quotable.size)]}{inner_stop}"
  for _ in 0..rng.below(5) {
    text = [
      "\"{text}\"",
      "\"{text}\"",
      "'{text}'",
      "({text})",
      "»{text}«",
      "*{text}*",
      "…{text}",
      "… {text}",
      ". . . {text}",
      "—{text}",
      "— {text}",
      "{text}…",
      "{text}—",
      "{text}.",
      "😀{text}",
    ][rng.below(15)]
  }

  "{text}{outer_stop}"
}

test "retyping quotes that touch what they enclose changes no sentence" (seed: u32, extra: u8) {
  var rng = random.new(seed)
  text = List.filled_by(40, _ => any_quotation(edit rng)).join(" ")
  retyped = prose.with_quotes_retyped(prose.with_dots_and_dashes_retyped(text, edit rng), edit rng)
  expect_same_reading(text, retyped, 20 + Int(extra))
  expect_same_reading(text, wrapped_paragraph(retyped, edit rng), 20 + Int(extra))
}

test "any accented letter is read the same with its accents apart, wherever it stands" {
  set_time_limit(120s)
  place = each(
    "We met @. Zola.",
    "TWO CAF@S. They shut.",
    "TWO CAF@-\nS. They shut.",
    "THE CAF@'S. They shut.",
    "Ask @Mr. Hale, or Mr@. Orr.",
    "Go.“ @ went @.“ He did.",
    "Prologu@",
    "Chapter @ Home",
    "Chapter I@",
    "Chapter One@ Home",
    "Chapter One-@a",
    "Chapter Twenty On@ Home",
  )
  for letter in chars_with("Letter") {
    // Korean syllables come apart too, and one of them stands for all.
    parts = unicode.nfd("{letter}")
    if parts.char_count() > 1 and (letter == '각' or unicode.script(letter) is not :hangul) {
      expect_same_reading(place.replace("@", "{letter}"), place.replace("@", parts), 100)
    }
  }
}

test "retyping accents changes no sentence of disorderly prose" (seed: u32, extra: u8) {
  var rng = random.new(seed), text = ""
  for c in prose.any_prose(rng.below(1500), edit rng).chars {
    is_accented = unicode.is_letter(c) and rng.below(8) == 0
    text.add(if is_accented { "{c}\u{301}" } else { "{c}" })
  }

  expect_same_reading(unicode.nfc(text), rewrapped_draft(text, edit rng), 20 + Int(extra))
}
