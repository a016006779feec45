import random
import ./books { Book, any_chapters }
import ./model
import ./prose
import ./sentences
import ./source { Source }

fn answer_to(before: Str, after: Str, listing: Listing = Listing {}) -> Text {
  answer(Draft.read(Source.of(before)), Draft.read(Source.of(after)), listing)
}

fn totals_of(before: Str, after: Str) -> Text { answer_to(before, after).lines()[1] }

test totals_of {
  "", ""                  => "0 stayed, 0 moved, 0 cut, 0 new."
  "Ann ran. Bob sat.", "" => "0 stayed, 0 moved, 2 cut, 0 new."
  "", "Ann ran."          => "0 stayed, 0 moved, 0 cut, 1 new."
  "“Wait…” Zoë ran.", "Zoe\u{308}\nran. \"Wait...\"" => "1 stayed, 1 moved, 0 cut, 0 new."
}

test "a sentence doesn't stay or move as another with the same fingerprint" {
  twins = prose.twins
  expect totals_of("{twins[0]} {twins[2]}", "{twins[1]} {twins[3]}")
    == "0 stayed, 0 moved, 2 cut, 2 new."
  expect totals_of("{twins[3]} {twins[1]}", twins.join(" ")) == "1 stayed, 1 moved, 0 cut, 2 new."
}

// Returns the table's rows, with one space between their cells.
fn rows_of(before: Str, after: Str) -> List<Text> {
  table_text = answer_to(before, after).split_text("\n\n").list()[1]
  table_text.lines()[1..].map(sentences.on_one_line)
}

test "an old chapter is now in the one that has most of its unique sentences" {
  before = "Chapter 1\n\nAnn ran. Bob sat. Cy hid. Yes. Yes. Yes.\n\nChapter 2\n\nNo."
  after = "Chapter 7\n\nAnn ran. Yes. Yes. Yes.\n\nChapter 8\n\nBob sat. Cy hid. No. No."
  expect rows_of(before, after) == ["Chapter 1 6 4 2 0 Chapter 8", "Chapter 2 1 1 0 0 -"]
}

test "of two chapters that have as many, it's now in the earlier" {
  expect rows_of("Prologue\n\nAnn ran. Bob sat.", "Bob sat.\n\nChapter 1\n\nAnn ran.")
    == ["Prologue 2 1 1 0 Opening"]
}

test "it's in no chapter of a draft that has none" {
  expect rows_of("Prologue\n\nAnn ran.", "Ann ran.") == ["Prologue 1 1 0 0 -"]
}

test "the table's headings are shortened and safe to print" {
  text = "Chapter 1: A \u{1b}Title That Goes On for Much Too Long"
  heading = "Chapter 1: A \u{fffd}Title That Goes On for…"
  expect rows_of(text, text) == ["{heading} 1 1 0 0 {heading}"]
}

test "a chapter has no cuts if the old draft has no chapters" {
  listing = Listing { chapters: ["1"] }
  expect answer_to("Ann ran. Bob sat.", "Chapter 1\n\nAnn ran. Cy hid.", listing)
    .ends_with("1 cut, 1 new.\n\nNew 2 (Chapter 1): Cy hid.\n")
}

test "a passage in full has whole sentences and a short heading, all safe to print" {
  long = "Ann\u{7} ran{" on and on".repeat(9)}."
  before = "# A \u{1b}Title That Goes On for Much, Much Too Long\n\n{long.replace(" and", "\nand")}"
  expect answer_to(before, "", Listing { is_full: true }).lines()[6..] == [
    "Cut old 1-2 (A \u{fffd}Title That Goes On for Much, Much…):",
    "  A \u{fffd}Title That Goes On for Much, Much Too Long",
    "  {long.replace("\u{7}", "\u{fffd}")}",
  ]
  expect answer_to("Bell\u{7}.", "").ends_with("\nCut old 1: Bell\u{fffd}.\n")
}

fn any_book(numbers: [u32], edit rng: random.Rng) -> Book {
  has_chapters = rng.below(5) > 0
  Book {
    lines: numbers.map(number => "This is the sentence with the number {number}!"),
    chapters: if has_chapters { any_chapters(numbers.size, edit rng) } else { numbers.map(_ => 0) },
  }
}

fn Book.place(self, places: [Int]) -> Text {
  last = if places.size > 1 { "-{places[places.size - 1] + 1}" } else { "" }
  chapter = @chapters[places[0]]
  "{places[0] + 1}{last}{if chapter > 0 { " (Chapter {chapter})" } else { "" }}"
}

// What the rules say about two books, a sentence at a time.
data Revision {
  before: Book,
  after: Book,
  stayed: List<(Size, Size)>,
  moved: List<(Size, Size)>,
  unique: List<(Size, Size)>,
}

// It's 0 if no chapter holds any of the unique sentences.
fn Revision.now_in(self, chapter: Int) -> Int {
  held = @unique
    .filter(pair => chapter > 0 and @before.chapters[pair.0] == chapter)
    .map(pair => @after.chapters[pair.1])
  held.min_by(it => (-held.count(other => other == it), it)) else 0
}

fn Revision.table_lines(self) -> List<Text> {
  var lines = List<Text>()
  for chapter in 1..=4 {
    length = @before.chapters.count(it => it == chapter)
    if length == 0 { continue }
    stayed = @stayed.count(pair => @before.chapters[pair.0] == chapter)
    moved = @moved.count(pair => @before.chapters[pair.0] == chapter)
    now_in = if @now_in(chapter) == 0 { "-" } else { "Chapter {@now_in(chapter)}" }
    lines.push("Chapter {chapter} {length} {stayed} {moved} {length - stayed - moved} {now_in}")
  }

  if not lines.is_empty() {
    lines.insert(0, "Old chapter Length Stayed Moved Cut Now in")
  }

  lines
}

// Returns the places of a book's sentences in groups, each of which has one chapter and one tag.
fn Book.groups(self, tag: fn(Int) -> Text) -> List<List<Int>> {
  places = List.filled_by(@lines.size, at => Int(at))
  places.chunks_by(at => (@chapters[at], tag(at))).map(group => copy group)
}

// Returns each listed passage's words, after the number of sentences that stayed before it.
fn Revision.passages(self, listing: Listing) -> List<(Int, Text)> {
  var found = List<(Int, Text)>()
  is_cut = List.filled_by(@before.lines.size, at => not (@stayed + @moved).any(it => it.0 == at))
  for places in @before.groups(at => "{is_cut[at]}") {
    if is_cut[places[0]] and listing.allows(places, @now_in(@before.chapters[places[0]])) {
      words = "Cut old {@before.place(places)}: {listing.shown(@before, places)}"
      found.push((@stayed.count(pair => pair.0 < places[0]), words))
    }
  }

  for places in @after.groups(at => @origin(at)) {
    first = places[0]
    if @origin(first) == "stayed" or not listing.allows(places, @after.chapters[first]) { continue }
    from = places.filter_map(at => Int((try @moved.first_where(pair => pair.1 == at)).0))
    name = if from.is_empty() { "New" } else { "Moved" }
    source = if from.is_empty() { "" } else { " from old {@before.place(from)}" }
    words = "{name} {@after.place(places)}{source}: {listing.shown(@after, places)}"
    found.push((@stayed.count(pair => pair.1 < first), words))
  }

  found.sorted_by(it => it.0)
}

fn Revision.origin(self, at: Int) -> Text {
  if @stayed.any(pair => pair.1 == at) { return "stayed" }
  pair = @moved.first_where(it => it.1 == at) else return "new"
  "moved {pair.1 - pair.0} places from chapter {@before.chapters[pair.0]}"
}

fn Listing.allows(self, places: [Int], chapter: Int) -> Bool {
  places.size >= @least and (@chapters.is_empty() or @chapters.has("{chapter}"))
}

fn Listing.shown(self, book: Book, places: [Int]) -> Text {
  (if @is_full { places } else { places[..1] }).map(at => book.lines[at][..]).join(" ")
}

test "any revision and any mixture of options get the answer that the rules give" (seed: u32) {
  var rng = random.new(seed)
  lines = List.filled_by(rng.below(30), _ => model.any_sentence(edit rng))
  revised = model.revised(lines, edit rng)
  (before, after) = (any_book(lines, edit rng), any_book(revised, edit rng))
  listing = Listing {
    least: [1, 1, 2, 3][rng.below(4)],
    chapters: List.filled_by([0, 0, 1, 3][rng.below(4)], _ => "{1 + rng.below(4)}"),
    is_full: rng.below(2) == 0,
  }

  if listing.chapters.any(query => not after.chapters.any(chapter => "{chapter}" == query)) {
    expect answer_to(before.text(), after.text(), listing) fails Refusal.no_chapter(_)
    return
  }

  (stayed, moved) = (model.stayed(lines, revised), model.moved(lines, revised))
  revision = Revision { before, after, stayed, moved, unique: model.unique(lines, revised) }
  (cut, added) = (lines.size - stayed.size - moved.size, revised.size - stayed.size - moved.size)
  expected = ["{stayed.size} stayed, {moved.size} moved, {cut} cut, {added} new."]
    + revision.table_lines()
    + revision.passages(listing).map(it => it.1)
  output = answer_to(before.text(), after.text(), listing)
  expect sentences.on_one_line(output.lines()[1..].join(" ")) == expected.join(" ")
}
