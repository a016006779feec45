// A manuscript, read as sentences and chapters.
//
// It keeps where each sentence is, and not its text. The exception is a short sentence, since those
// are the ones that repeat all over a book, and would be slow to fetch one at a time.
part proofs/draft

import cores
import ./chapters { Chapter, chapters_of }
import ./key_spec { key_of, keys_of }
import ./keys { Padded, stride }
import ./pieces { Piece }
import ./source { Source, Span, Unreadable, Window }
import ./splitting { Context, Heading, Split }

const max_short_size = 24

// A sentence's *place* has a position in its high 24 bits, and its size in the low 8. The position
// is in its part's `short_text`, or else in the source, from the part's `offset`. If either number
// doesn't fit, the size is given as this, and the position is in `outliers`.
const outlier = 255
const max_position = (1 << 24) - 1

// With no more sentences than this, a position in a part's own lists always fits.
const max_part_size = 1 << 16

// The part that has every sentence whose number is a multiple of this is noted.
const sentences_per_mark = 256

// Some sentences in a row, of which the first is number `first` in the draft.
data Part {
  first: Size = 0,
  offset: Size,
  places: List<u32> = [],
  fingerprints: List<u32>,
  short_text: List<u8> = [],
  outliers: List<Span> = [],
  texts: ProofOnly<List<List<u8>>>,
}

pub type Draft {
  pub readonly source: Source,
  pub readonly size: Size,
  pub readonly chapters: List<Chapter>,
  parts: List<Part>,
  marks: List<Size>,
  pub readonly texts: ProofOnly<List<List<u8>>>,  // Each sentence, as it's written.
}
  claim are_in_a_row(@parts) and @texts == texts_of(@parts) and @size == @texts.size
  claim every text in @texts { is_utf8(text) }

// Whether the draft's sentences are where it says in this text, which its source still holds.
pub spec fn Draft.is_in(self, text: [u8]) -> Bool { @source.holds(text) and @fits(text) }

pub spec fn Draft.fits(self, text: [u8]) -> Bool {
  every part in @parts { part.fits(text) }
}

pub spec fn Draft.keys(self) -> List<List<u8>> { keys_of(@texts) }

pub fn Draft.read(source: Source, piece_size: Size = pieces.usual_size) -> Draft {
  require piece_size >= pieces.min_size
  claim never uses files except [files.read]
  claim every text: List<u8> {
    if succeeds and source.holds(text) {
      result.is_in(text) and result.texts == pieces.sentences_of(text, piece_size)
    }
  }

  numbers = List.filled_by(pieces.count(source, piece_size), number => number)
  numbers_are_markers = pieces.numbers_are_markers(source, piece_size)
  found = cores.map(numbers, number => {
    context = Context { numbers_are_markers, starts_draft: number == 0 }
    summarize(Piece.read(source, number, piece_size), context)
  })

  prove every text: List<u8> {
    if source.holds(text) {
      every number in 0..found.size {
        are_parts_of(found[number].0, pieces.sentences_of_piece(text, number, piece_size), text)
      }
    }
  }

  Draft.join(source, found, proof_only(piece_size))
}

fn Draft.join(
  source: Source,
  take found: List<(List<Part>, List<Heading>)>,
  piece_size: ProofOnly<Size>,
) -> Draft {
  proved require piece_size >= pieces.min_size and every summary in found { are_whole(summary.0) }
  claim identical(result.source, source)
  claim every text: List<u8> {
    if are_summaries(found, text, piece_size) {
      result.fits(text) and result.texts == pieces.sentences_of(text, piece_size)
    }
  }

  spec summaries = found
  var size: Size = 0, headings = List<Heading>(), parts = List<Part>(), marks = List<Size>()
  for _number, (its_parts, its_headings) in take found {
    invariant are_in_a_row(parts) and size == texts_of(parts).size
    invariant every text: List<u8> {
      if are_summaries(summaries, text, piece_size) {
        texts_of(parts) == pieces.sentences_before(text, _number, piece_size)
          and every part in parts { part.fits(text) }
      }
    }

    for heading in take its_headings {
      headings.push(Heading { ..heading, start: size + heading.start })
    }

    spec (earlier, added) = (texts_of(parts), summaries[_number].0)
    for _at, part in take its_parts {
      invariant are_in_a_row(parts) and size == texts_of(parts).size
      invariant texts_of(parts) == earlier + texts_of(added[.._at])
      invariant every text: List<u8> {
        if are_summaries(summaries, text, piece_size) {
          every other in parts { other.fits(text) }
        }
      }

      first = size
      size += part.places.size
      marks.grow_to(size.ceil_div(sentences_per_mark), parts.size)
      parts.push(Part { ..part, first })
    }
  }

  spec texts = texts_of(parts)
  proof fingerprints_join(parts)
  Draft {
    source,
    size,
    chapters: chapters_of(headings, size),
    parts,
    marks,
    texts: proof_only(texts),
  }
}

fn summarize(piece: Piece, context: Context) -> (List<Part>, List<Heading>) {
  claim if succeeds { are_whole(result.0) }
  claim every whole: List<u8> {
    if succeeds and piece.is_in(whole) {
      own = whole[piece.span.start..piece.span.end]
      are_parts_of(result.0, splitting.sentences_in(own, context), whole)
    }
  }

  text = piece.text()
  split = Split(text, context)
  spec texts = split.sentences.map(span => text.bytes[span.start..span.end])

  var parts = List<Part>(), first: Size = 0
  while first < split.sentences.size {
    invariant first <= texts.size and texts_of(parts) == texts[..first] and are_whole(parts)
    invariant every whole: List<u8> {
      if piece.is_in(whole) {
        every part in parts { part.fits(whole) }
      }
    }

    end = min(first + max_part_size, split.sentences.size)
    fingerprints = copy split.fingerprints[first..end]
    part = Part.of(piece, split.sentences[first..end], fingerprints, proof_only(texts[first..end]))
    parts.push(part)
    first = end
  }

  (parts, split.headings)
}

fn Part.of(
  piece: Piece,
  spans: [Span],
  take fingerprints: List<u32>,
  texts: ProofOnly<List<List<u8>>>,
) -> Part {
  proved require texts.size == spans.size and are_sentences(texts, fingerprints)
  proved require every whole: List<u8> {
    if piece.is_in(whole) {
      every k, span in spans { is_at(texts[k], span, piece.span.start, whole) }
    }
  }

  claim result.texts == texts and result.is_whole()
  claim every whole: List<u8> {
    if piece.is_in(whole) { result.fits(whole) }
  }

  origin = spans[0].start
  var part = Part { offset: piece.span.start + origin, fingerprints, texts }
  part.places.reserve_exact(spans.size)
  part.short_text.reserve_exact(
    stride + spans.sum(span => Int(span.size() <= max_short_size) * span.size())
  )
  for _done, span in spans {
    invariant part.places.size == _done
    invariant every whole: List<u8> {
      if piece.is_in(whole) {
        every k in 0.._done { part.finds(part.places[k], texts[k], whole) }
      }
    }

    var position = span.start - origin, size = span.size()
    if size <= max_short_size {
      position = part.short_text.size
      part.short_text.extend(piece.window.bytes(span.after(piece.span.start)))
    } else if size >= outlier or position > max_position {
      (position, size) = (part.outliers.size, outlier)
      part.outliers.push(span.after(piece.span.start))
    }

    part.places.push(u32((position << 8) | size))
  }

  part.short_text.grow_by(stride, 0)
  part
}

// Returns every sentence's fingerprint, in runs.
pub fn Draft.fingerprints(self) -> List<[u32]> {
  claim are_sentences(@texts, joined(result))

  proof fingerprints_join(@parts)
  @parts.map(part => part.fingerprints[..])
}

pub spec fn joined(runs: [[u32]]) -> List<u32> {
  decreases runs.size

  last = runs.last() else return []
  joined(runs[..runs.size - 1]) + last
}

// Whether these are valid texts, and the fingerprints of their keys.
pub spec fn are_sentences(texts: [List<u8>], fingerprints: [u32]) -> Bool {
  texts.size == fingerprints.size and every k in 0..texts.size {
    is_utf8(texts[k]) and fingerprints[k] == keys.fingerprint_of(key_of(texts[k]))
  }
}

pub type Location = kept(Padded) | in_source(Span)

pub inline fn Draft.locate(self, at: Size) -> Location {
  require at < @size
  claim every text: List<u8> {
    if @fits(text) {
      match result {
        :kept(sentence) => sentence.text() == @texts[at]
        :in_source(span) => is_at(@texts[at], span, 0, text)
      }
    }
  }

  var number = @marks[at / sentences_per_mark]
  while at - @parts[number].first >= @parts[number].places.size { number += 1 }
  part = @parts[number]
  place = part.places[at - part.first]
  proof part_has_its_texts(@parts, number, at - part.first)
  (position, size) = (Int(place >> 8), Int(place & 0xff))
  if size <= max_short_size {
    return :kept(Padded { bytes: part.short_text[position..], size })
  }

  if size == outlier { return :in_source(part.outliers[position]) }
  :in_source(Span { start: part.offset + position, end: part.offset + position + size })
}

// A caller often wants the next sentences too, and reading a few costs no more than reading one.
const read_ahead = 2048

// Reads a sentence into the window, unless it's there already or was kept.
pub fn Draft.fetch(self, at: Size, edit window: Window) {
  require at < @size
  claim every text: List<u8> {
    if succeeds and @is_in(text) and (old window).shows(text) { window.shows(text) }
  }

  if @locate(at) is :in_source(span) and not window.has(span) {
    window.load(@source, Span { ..span, end: span.end + read_ahead })
  }
}

// Returns a sentence that has been fetched into this window, as it's written.
pub fn Draft.fetched(self, at: Size, window: Window) -> Padded {
  require at < @size
  claim every text: List<u8> {
    if @fits(text) and window.shows(text) { result.text() == @texts[at] }
  }

  match @locate(at) {
    :kept(sentence) => sentence
    :in_source(span) => window.padded(span)
  }
}

pub fn Draft.sentence(self, at: Size, edit window: Window) -> Text {
  require at < @size

  @fetch(at, edit window)
  text = @fetched(at, window)
  text.bytes[..text.size].utf8() else fail Unreadable {}
}

// Returns the place of a sentence's chapter, if the draft has chapters.
pub fn Draft.chapter_at(self, at: Size) -> Size? {
  found = @chapters.partition_point(chapter => chapter.stretch.end <= at)
  if found < @chapters.size { found } else { none }
}
