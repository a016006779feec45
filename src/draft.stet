// A manuscript, read as sentences and chapters.
//
// It keeps where each sentence is, and not its text. The exception is a short sentence, since those
// are the ones that repeat all over a book, and would be slow to fetch one at a time.
import cores
import unicode
import ./alignment { Stretch }
import ./keys { Padded, stride }
import ./pieces { Piece }
import ./sentences
import ./source { Source, Span, Unreadable, Window }
import ./splitting { Heading, Split }

const max_short_size = 24

// A sentence's *place* has a position in its high 24 bits, and its size in the low 8. The position
// is in its part's `short_text`, or else in the source, from the part's `offset`. If either number
// doesn't fit, the size is given as this, and the position is in `outliers`.
const outlier = 255
const max_position = (1 << 24) - 1

// With no more sentences than this, a position in a part's own lists always fits.
const max_part_size = 1 << 16

// The part that has every sentence whose number is a multiple of this is noted.
const sentences_per_mark = 256

// Some sentences in a row, of which the first is number `first` in the draft.
data Part {
  first: Size = 0,
  offset: Size,
  places: List<u32> = [],
  fingerprints: List<u32>,
  short_text: List<u8> = [],
  outliers: List<Span> = [],
}

pub data Chapter { heading: Text, stretch: Stretch }

// A chapter's marker isn't a sentence, so renumbering chapters changes no count. Its title is one.
// A chapter with no sentences, as in a table of contents, is left out.
pub type Draft {
  pub readonly source: Source,
  pub readonly size: Size,
  pub readonly chapters: List<Chapter>,
  parts: List<Part>,
  marks: List<Size>,
}

pub fn Draft.read(source: Source, piece_size: Size = pieces.usual_size) -> Draft {
  numbers = List.filled_by(pieces.count(source, piece_size), number => number)
  found = cores.map(numbers, number => summarize(Piece.read(source, number, piece_size)))

  var size: Size = 0, headings = List<Heading>(), parts = List<Part>(), marks = List<Size>()
  for (its_parts, its_headings) in take found {
    for heading in take its_headings {
      headings.push(Heading { ..heading, start: size + heading.start })
    }

    for part in take its_parts {
      first = size
      size += part.places.size
      marks.grow_to(size.ceil_div(sentences_per_mark), parts.size)
      parts.push(Part { ..part, first })
    }
  }

  Draft { source, size, chapters: chapters_of(headings, size), parts, marks }
}

fn summarize(piece: Piece) -> (List<Part>, List<Heading>) {
  text = piece.text()
  split = Split(text)
  parts = List.filled_by(split.sentences.size.ceil_div(max_part_size), number => {
    spans = split.sentences[..].chunk_up_to(number, max_part_size)
    fingerprints = copy split.fingerprints[..].chunk_up_to(number, max_part_size)
    Part.of(piece, spans, fingerprints)
  })

  (parts, split.headings)
}

fn Part.of(piece: Piece, spans: [Span], take fingerprints: List<u32>) -> Part {
  origin = spans[0].start
  var part = Part { offset: piece.span.start + origin, fingerprints }
  part.places.reserve_exact(spans.size)
  part.short_text.reserve_exact(
    stride + spans.sum(span => Int(span.size() <= max_short_size) * span.size())
  )
  for span in spans {
    var position = span.start - origin, size = span.size()
    if size <= max_short_size {
      position = part.short_text.size
      part.short_text.extend(piece.window.bytes(span.after(piece.span.start)))
    } else if size >= outlier or position > max_position {
      (position, size) = (part.outliers.size, outlier)
      part.outliers.push(span.after(piece.span.start))
    }

    part.places.push(u32((position << 8) | size))
  }

  part.short_text.grow_by(stride, 0)
  part
}

// Returns every sentence's fingerprint, in runs.
pub fn Draft.fingerprints(self) -> List<[u32]> { @parts.map(part => part.fingerprints[..]) }

pub type Location = kept(Padded) | in_source(Span)

pub inline fn Draft.locate(self, at: Size) -> Location {
  require at < @size

  var number = @marks[at / sentences_per_mark]
  while at - @parts[number].first >= @parts[number].places.size { number += 1 }
  part = @parts[number]
  place = part.places[at - part.first]
  (position, size) = (Int(place >> 8), Int(place & 0xff))
  if size <= max_short_size {
    return :kept(Padded { bytes: part.short_text[position..], size })
  }

  if size == outlier { return :in_source(part.outliers[position]) }
  :in_source(Span { start: part.offset + position, end: part.offset + position + size })
}

// A caller often wants the next sentences too, and reading a few costs no more than reading one.
const read_ahead = 2048

// Reads a sentence into the window, unless it's there already or was kept.
pub fn Draft.fetch(self, at: Size, edit window: Window) {
  require at < @size

  if @locate(at) is :in_source(span) and not window.has(span) {
    window.load(@source, Span { ..span, end: span.end + read_ahead })
  }
}

// Returns a sentence that has been fetched into this window, as it's written.
pub fn Draft.fetched(self, at: Size, window: Window) -> Padded {
  require at < @size

  match @locate(at) {
    :kept(text) => text
    :in_source(span) => window.padded(span)
  }
}

pub fn Draft.sentence(self, at: Size, edit window: Window) -> Text {
  require at < @size

  @fetch(at, edit window)
  text = @fetched(at, window)
  text.bytes[..text.size].utf8() else fail Unreadable {}
}

fn has_word(text: Str) -> Bool { not sentences.split_at_word(text).1.is_empty() }

fn chapters_of(starts: [Heading], size: Size) -> List<Chapter> {
  first = starts.first() else return []
  var chapters: List<Chapter> = [
    Chapter { heading: "Opening", stretch: Stretch { start: 0, end: first.start } },
  ]
  for at, heading in starts {
    end = starts.get(at + 1)?.start else size
    chapters.push(Chapter { heading: heading.text, stretch: Stretch { start: heading.start, end } })
  }

  chapters.retain(chapter => chapter.stretch.size() > 0)
  chapters
}

const line_end_hyphens: List<Text> = ["- ", "\u{2010} ", "\u{ad} ", "\u{ad}"]

// The words of every heading in one text, so that a name takes one search however many there are.
pub type Contents { words: Text, ends: List<Size> }

pub fn Contents.of(chapters: [Chapter]) -> Contents {
  var words = "", ends = List<Size>()
  for chapter in chapters {
    words.add("{padded_words(chapter.heading)}\n")

    // A hyphen that ended a line may be inside a word, so the heading is read that way too.
    var joined = chapter.heading
    for hyphen in line_end_hyphens { joined = joined.replace(hyphen, "") }
    if joined != chapter.heading { words.add("{padded_words(joined)}\n") }
    ends.push(words.size)
  }

  Contents { words, ends }
}

// Returns the places of the chapters whose headings have these whole words together, whatever their
// case and punctuation.
pub fn Contents.find(self, name: Str) -> List<Size> {
  if not has_word(name) { return [] }
  wanted = padded_words(name)
  var found = List<Size>(), from: Size = 0
  while @words.bytes[from..].find_bytes(wanted) is some(at) {
    chapter = @ends.partition_point(end => end <= from + at)
    found.push(chapter)
    from = @ends[chapter]
  }

  found
}

fn padded_words(text: Str) -> Text {
  lowered = unicode.lower(text)
  words = unicode.split_where(lowered, c => not sentences.is_in_word(c))
  " {words.filter(word => not word.is_empty()).join(" ")} "
}
