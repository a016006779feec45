import random
import ./contents { Contents }
import ./draft { Draft }
import ./pieces
import ./prose { any_paragraphs, markers, rewrapped_draft, spelled, vocabulary, wrapped_paragraph }
import ./reading { draft_of, expect_same_reading, outline, shown, written_sentences }
import ./sentences
import ./source { Source }

// Markers

test "chapters run from one marker to the next" {
  text = "By Ann\n\nChapter 1\nChapter 2\n\nChapter 1\n\nA. b. Go.\n\n## Chapter 2: Home\n\nEnd."
  expect outline(text) == ["Opening 0..1", "Chapter 1 1..3", "Chapter 2: Home 3..5"]
  expect shown(text) == ["By Ann", "A. b.", "Go.", "Home", "End."]
  expect outline("No heading.").is_empty()
}

test "if there are chapters, each sentence is in exactly one" (seed: u32) {
  var rng = random.new(seed)
  text = any_paragraphs(vocabulary + markers, edit rng).join("\n\n") + "\n\nEpilogue"
  draft = draft_of(text)
  var covered = 0
  for chapter in draft.chapters {
    expect chapter.stretch.start == covered
    covered = chapter.stretch.end
  }

  expect covered == draft.size
}

test "a draft may be files that were joined, each with its byte-order mark" {
  text = "\u{feff}Chapter 1\n\nGo.\n\n\u{feff}Chapter 2\n\nStop.\n\n\u{feff}# Home\n\nEnd."
  expect outline(text) == ["Chapter 1 0..1", "Chapter 2 1..2", "Home 2..4"]
}

test "a draft with no blank lines has chapters too" {
  expect outline("Chapter One\nGo. Stop.\nChapter Two\nEnd.")
    == ["Chapter One Go. 0..2", "Chapter Two End. 2..3"]
}

test "a marker is its whole number, and none of the title" {
  expect shown("Chapter Twenty - One Last Chance") == ["One Last Chance"]
  expect shown("CHAPTER THIRTY--TWO SISTERS") == ["TWO SISTERS"]
  expect shown("Chapter One Hundred and Two\n\nChapter 12.5").is_empty()
  for mention in [
    "Chapter Twenty-One was dull.",
    "Chapter 3.5 was dull.",
    "*Prologue*, Ann typed.",
  ] {
    expect shown(mention) == [mention] and outline(mention).is_empty()
  }
}

// Some ways to write a number, with their lines broken at random.
fn any_marker(number: Int, edit rng: random.Rng) -> Text {
  words = spelled(number)
  ways: List<Text> = ["{number}", "{number}.5", words, words.upper_ascii(), words.lower_ascii()]
  wrapped_paragraph("Chapter {ways[rng.below(ways.size)]}", edit rng)
}

test "a chapter has the same sentences whatever its number is" (seed: u32) {
  var rng = random.new(seed)
  marker = any_marker(1 + rng.below(250), edit rng)
  for title in ["Home", "One Last Chance", "TWO SISTERS", "Hundred Acres", "And Then", "5 Days"] {
    for separator in [". ", ": ", " - ", " -\n", "--", " -- ", "—", " – ", "\n\n"] {
      text = "{marker}{separator}{title}"
      expect shown(text) == [title] and outline(text).size == 1
    }
  }
}

test "a mention begins no chapter, whatever its number is" (seed: u32) {
  var rng = random.new(seed)
  marker = any_marker(1 + rng.below(250), edit rng)
  for text in ["{marker} was dull.", "{marker}, Ann said.", "_{marker}_, Ann said."] {
    expect shown(text) == [sentences.on_one_line(text)] and outline(text).is_empty()
  }
}

test "a chapter keeps its number and its whole heading, whatever its title is" (seed: u32) {
  var rng = random.new(seed)
  words = ["Prologue", "PROLOGUE", "Epilogue", "EPILOGUE", "*Epilogue*", "Home", "Chapter"]
  for separator in [". ", ": ", " - ", "--", " — ", "\n"] {
    number = 1 + rng.below(250)
    word = words[rng.below(words.size)]
    title = "{word}{["", " To War", ": Later", " of sorts"][rng.below(4)]}"
    heading = "Chapter {number}{separator}{title}"
    text = "{["", "# "][rng.below(2)]}{heading}\n\nShe ran."
    expect outline(text) == ["{sentences.on_one_line(heading)} 0..{shown(title).size + 1}"]
    expect shown(text) == shown(title) + ["She ran."]

    contents = Contents.of(draft_of("{wrapped_paragraph(heading, edit rng)}\n\nShe ran.").chapters)
    for query in ["{number}", "chapter", "{word}"] { expect contents.find(query) == [0] }
  }
}

// Lone numbers

test "only a marker that begins with Chapter or # keeps lone numbers as sentences" {
  for marker in [
    "Chapter 2",
    "_chapter two_",
    "Go. Chapter II",
    "# Prologue",
    "Prologue: Chapter 2",
  ] {
    expect shown("7\n\nShe ran.\n\n{marker}")[0] == "7"
  }

  for other in ["Epilogue", "Chapter 2 was dull.", "Chapter", "#", "#1 fan", "Go. # Home"] {
    expect outline("7\n\nShe ran.\n\n{other}")[0].starts_with("7 0..")
  }
}

test "a number that ends a paragraph is a sentence, even if a piece begins with it" {
  for piece_size in pieces.min_size..40 {
    draft = Draft.read(Source.of("He asked how many were left. Seven\n \nGo."), piece_size)
    expect draft.size == 3 and draft.chapters.is_empty()
  }
}

fn any_lone_number(edit rng: random.Rng) -> Text {
  number = 1 + rng.below(999)
  numeral = ["I", "V", "XL", "C", "CCCXCIX"][rng.below(5)]
  ways: List<Text> = ["{number}", numeral, spelled(number), spelled(number).lower_ascii()]
  wrapped_paragraph(ways[rng.below(ways.size)], edit rng)
}

test "renumbering lone numbers changes no sentence or chapter" (seed: u32, extra: u8) {
  var rng = random.new(seed), text = "", renumbered = ""
  for _ in 0..8 {
    body = prose.any_numbered_prose(rng.below(100), edit rng)
    text.add("1\n\n{body}\n\n")
    renumbered.add("{" ".repeat(rng.below(9))}{any_lone_number(edit rng)}\n\n{body}\n\n")
  }

  expect_same_reading(text, renumbered, 20 + Int(extra))
}

// Markdown subheadings

// Each of these starts with "Chapter" and a number, "Prologue" or "Epilogue".
const chapter_headings: List<Text> = [
  "Chapter 7",
  "CHAPTER TWENTY-ONE: HOME",
  "**Chapter XIV**",
  "Chapter IIII",
  "Chapter 3: home",
  "Chapter Four, In Which",
  "chapter iv",
  "Prologue",
  "Prologue to a war",
  "_Epilogue_: Later",
]

const other_headings: List<Text> = [
  "The Storm", "2", "Two", "3. Home", "Chapter", "Chapter Meetings", "Prologues", "The Epilogue",
]

test "a Markdown chapter is all of its sections, and nothing else" (seed: u32, extra: u8) {
  var rng = random.new(seed), text = "", chapters = List<Text>(), deepest = 3
  for _ in 0..8 {
    has_keyword = rng.below(3) > 0
    depth = 1 + rng.below(if has_keyword { 3 } else { deepest })
    deepest = if has_keyword { depth } else { 5 }
    choices = if has_keyword { chapter_headings } else { other_headings }
    heading = choices[rng.below(choices.size)]
    var chapter = "{"#".repeat(depth)} {heading}\n\n", unsectioned = chapter
    for _ in 0..rng.below(4) {
      if has_keyword and rng.below(3) > 0 {
        section = other_headings[rng.below(other_headings.size)]
        chapter.add("{"#".repeat(depth + 1 + rng.below(3))} {section}\n\n")
        unsectioned.add("{section}\n\n")
      } else {
        (chapter, unsectioned) = (chapter + "She ran.\n\n", unsectioned + "She ran.\n\n")
      }
    }

    text.add(chapter)
    chapters.push(unsectioned)
  }

  draft = Draft.read(Source.of(text), 20 + Int(extra))
  expect written_sentences(draft) == written_sentences(draft_of(chapters.join("")))
  expect draft.chapters.map(it => (it.heading, it.stretch.size()))
    == chapters.flat_map(it => draft_of(it).chapters).map(it => (it.heading, it.stretch.size()))
  expect_same_reading(text, rewrapped_draft(text, edit rng), 20 + Int(extra))
}
