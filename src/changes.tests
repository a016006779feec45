import ./prose
import ./sentences
import ./source { Source }

fn answer_to(before: Str, after: Str, listing: Listing = Listing {}) -> Text {
  answer(Draft.read(Source.of(before)), Draft.read(Source.of(after)), listing)
}

fn totals_of(before: Str, after: Str) -> Text { answer_to(before, after).lines()[1] }

test totals_of {
  "", ""                  => "0 stayed, 0 moved, 0 cut, 0 new."
  "Ann ran. Bob sat.", "" => "0 stayed, 0 moved, 2 cut, 0 new."
  "", "Ann ran."          => "0 stayed, 0 moved, 0 cut, 1 new."
  "“Wait…” Zoë ran.", "Zoe\u{308}\nran. \"Wait...\"" => "1 stayed, 1 moved, 0 cut, 0 new."
}

test "a sentence doesn't stay or move as another with the same fingerprint" {
  twins = prose.twins
  expect totals_of("{twins[0]} {twins[2]}", "{twins[1]} {twins[3]}")
    == "0 stayed, 0 moved, 2 cut, 2 new."
  expect totals_of("{twins[3]} {twins[1]}", twins.join(" ")) == "1 stayed, 1 moved, 0 cut, 2 new."
}

// Returns the table's rows, with one space between their cells.
fn rows_of(before: Str, after: Str) -> List<Text> {
  table_text = answer_to(before, after).split_text("\n\n").list()[1]
  table_text.lines()[1..].map(sentences.unwrapped)
}

test "an old chapter is now in the one that has most of its unique sentences" {
  before = "Chapter 1\n\nAnn ran. Bob sat. Cy hid. Yes. Yes. Yes.\n\nChapter 2\n\nNo."
  after = "Chapter 7\n\nAnn ran. Yes. Yes. Yes.\n\nChapter 8\n\nBob sat. Cy hid. No. No."
  expect rows_of(before, after) == ["Chapter 1 6 4 2 0 Chapter 8", "Chapter 2 1 1 0 0 -"]
}

test "of two chapters that have as many, it's now in the earlier" {
  expect rows_of("Prologue\n\nAnn ran. Bob sat.", "Bob sat.\n\nChapter 1\n\nAnn ran.")
    == ["Prologue 2 1 1 0 Opening"]
}

test "it's in no chapter of a draft that has none" {
  expect rows_of("Prologue\n\nAnn ran.", "Ann ran.") == ["Prologue 1 1 0 0 -"]
}

test "the table's headings are shortened and safe to print" {
  text = "Chapter 1: A \u{1b}Title That Goes On for Much Too Long"
  heading = "Chapter 1: A \u{fffd}Title That Goes On for…"
  expect rows_of(text, text) == ["{heading} 1 1 0 0 {heading}"]
}

test "a chapter has no cuts if the old draft has no chapters" {
  listing = Listing { chapters: ["1"] }
  expect answer_to("Ann ran. Bob sat.", "Chapter 1\n\nAnn ran. Cy hid.", listing)
    .ends_with("1 cut, 1 new.\n\nNew 2 (Chapter 1): Cy hid.\n")
}

test "a passage in full has whole sentences and a short heading, all safe to print" {
  long = "Ann\u{7} ran{" on and on".repeat(9)}."
  before = "# A \u{1b}Title That Goes On for Much, Much Too Long\n\n{long.replace(" and", "\nand")}"
  expect answer_to(before, "", Listing { is_full: true }).lines()[6..] == [
    "Cut old 1-2 (A \u{fffd}Title That Goes On for Much, Much…):",
    "  A \u{fffd}Title That Goes On for Much, Much Too Long",
    "  {long.replace("\u{7}", "\u{fffd}")}",
  ]
  expect answer_to("Bell\u{7}.", "").ends_with("\nCut old 1: Bell\u{fffd}.\n")
}
