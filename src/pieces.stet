// Cuts a draft into pieces that can be read and split by themselves, on any core.
//
// The cuts depend on nothing but the bytes near them, so each piece finds its own two.
import cores
import ./headings
import ./sentences
import ./source { Source, Span, Unreadable, Window }
import ./splitting { Context }

// A piece and its keys fit in a core's own cache.
pub const usual_size = 32 * 1024

// How far a cut is looked for.
const max_reach = 2048

// Each batch in the search for a Chapter or # marker is this many times as large as the last.
const batch_growth = 8

const byte_order_mark = "\u{feff}"
pub const min_size = byte_order_mark.size

const lowercase = ascii_set_where(c => c is 'a'..='z')
const stops = ascii_set(".!?")
const spaces = ascii_set(" \r\n")

pub type Piece { pub readonly window: Window, pub readonly span: Span }

// Whether the piece has this text's bytes.
pub spec fn Piece.is_in(self, text: [u8]) -> Bool { @window.shows(text) and @span.end <= text.size }

// Where a piece starts. One that has no cut is empty, and starts where the next one does.
pub spec fn start_of(text: [u8], number: Int, piece_size: Int) -> Int {
  require number >= 0, piece_size >= min_size
  decreases text.size - number * piece_size
  claim min(number * piece_size, text.size) <= result <= text.size

  near = number * piece_size
  if near >= text.size { return text.size }
  if number == 0 {
    return if text.starts_with(byte_order_mark) { byte_order_mark.size } else { 0 }
  }

  cut = first_cut(text[near..min(near + min(piece_size, max_reach), text.size)])
  if cut is some(at) { near + at } else { start_of(text, number + 1, piece_size) }
}

pub spec fn piece_of(text: [u8], number: Int, piece_size: Int) -> [u8] {
  require number >= 0, piece_size >= min_size

  text[start_of(text, number, piece_size)..start_of(text, number + 1, piece_size)]
}

// Whether lone numbers head a text's chapters, which they do unless it has a Chapter or # marker.
pub spec fn is_headed_by_numbers(text: [u8], piece_size: Int) -> Bool {
  require piece_size >= min_size

  every number in 0..text.size.ceil_div(piece_size) {
    not splitting.is_chapter_or_hash_in(piece_of(text, number, piece_size))
  }
}

pub spec fn sentences_of_piece(text: [u8], number: Int, piece_size: Int) -> List<List<u8>> {
  require number >= 0, piece_size >= min_size

  numbers_are_markers = is_headed_by_numbers(text, piece_size)
  context = Context { numbers_are_markers, starts_draft: number == 0 }
  splitting.sentences_in(piece_of(text, number, piece_size), context)
}

// The sentences of a text's first pieces.
pub spec fn sentences_before(text: [u8], end: Int, piece_size: Int) -> List<List<u8>> {
  require piece_size >= min_size
  decreases end

  if end <= 0 { return [] }
  sentences_before(text, end - 1, piece_size) + sentences_of_piece(text, end - 1, piece_size)
}

// A draft's sentences, as they're written.
pub spec fn sentences_of(text: [u8], piece_size: Int) -> List<List<u8>> {
  require piece_size >= min_size

  sentences_before(text, text.size.ceil_div(piece_size), piece_size)
}

// The pieces in order are the whole text, apart from a byte-order mark.
pub proof fn pieces_make_up_the_text(text: [u8], piece_size: Int) {
  require piece_size >= min_size

  spec numbers = range_list(0, text.size.ceil_div(piece_size))
  claim numbers.flat_map(number => piece_of(text, number, piece_size))
    == (text.strip_prefix(byte_order_mark) else text)

  first_pieces_join(text, text.size.ceil_div(piece_size), piece_size)
}

proof fn first_pieces_join(text: [u8], end: Int, piece_size: Int) {
  require end >= 0, piece_size >= min_size
  claim start_of(text, 0, piece_size) <= start_of(text, end, piece_size)
  claim range_list(0, end).flat_map(number => piece_of(text, number, piece_size))
    == text[start_of(text, 0, piece_size)..start_of(text, end, piece_size)]
  decreases end

  if end > 0 { first_pieces_join(text, end - 1, piece_size) }
}

pub fn count(source: Source, piece_size: Size) -> Size {
  require piece_size > 0

  source.size.ceil_div(piece_size)
}

// A Chapter or # marker anywhere changes how every piece is split, so this has to be known first. A
// draft that has one nearly always has one near its start, so the search takes growing batches.
pub fn numbers_are_markers(source: Source, piece_size: Size) -> Bool {
  require piece_size >= min_size
  claim never uses files except [files.read]
  claim every text: List<u8> {
    if succeeds and source.holds(text) { result == is_headed_by_numbers(text, piece_size) }
  }

  var searched: Size = 0
  while searched < count(source, piece_size) {
    invariant every text: List<u8> {
      if source.holds(text) {
        every number in 0..searched {
          not splitting.is_chapter_or_hash_in(piece_of(text, number, piece_size))
        }
      }
    }

    end = min(batch_growth * searched + 1, count(source, piece_size))
    batch = List.filled_by(end - searched, at => searched + at)
    found = cores.map(batch, number => has_chapter_or_hash(source, number, piece_size))
    prove every text: List<u8> {
      if source.holds(text) {
        every at in 0..found.size {
          found[at] == splitting.is_chapter_or_hash_in(piece_of(text, searched + at, piece_size))
        }
      }
    }

    if found.has(true) { return false }
    searched = end
  }

  true
}

fn has_chapter_or_hash(source: Source, number: Size, piece_size: Size) -> Bool {
  require piece_size >= min_size, number * piece_size < source.size
  claim every text: List<u8> {
    if succeeds and source.holds(text) {
      result == splitting.is_chapter_or_hash_in(piece_of(text, number, piece_size))
    }
  }

  piece = Piece.read(source, number, piece_size)
  splitting.has_chapter_or_hash(piece.text())
}

// Reads from the cut that's soon after `number * piece_size` to the next one. If there's no cut
// there, the piece is empty, and an earlier one goes on instead.
pub fn Piece.read(source: Source, number: Size, piece_size: Size) -> Piece {
  require piece_size >= min_size, number * piece_size < source.size

  claim every text: List<u8> {
    if succeeds and source.holds(text) {
      result.is_in(text)
        and text[result.span.start..result.span.end] == piece_of(text, number, piece_size)
    }
  }

  reach = min(piece_size, max_reach)
  var near = number * piece_size, window = Window()
  window.load(source, Span { start: near, end: near + piece_size + reach })
  front = window.bytes(Span { start: near, end: min(near + reach, source.size) })
  mark_size = if front.starts_with(byte_order_mark) { byte_order_mark.size } else { 0 }
  cut = if number == 0 { mark_size } else { first_cut(front) }
  start = near + (cut else return Piece { window, span: Span { start: near, end: near } })
  spec var last = number
  loop {
    invariant last >= number and near == last * piece_size
    invariant every text: List<u8> {
      if source.holds(text) {
        window.shows(text)
          and start == start_of(text, number, piece_size)
          and start_of(text, number + 1, piece_size) == start_of(text, last + 1, piece_size)
      }
    }

    spec last += 1
    near += piece_size
    window.extend_to(source, near + reach)
    if near >= source.size {
      return Piece { window, span: Span { start, end: source.size } }
    }

    back = window.bytes(Span { start: near, end: min(near + reach, source.size) })
    if first_cut(back) is some(at) {
      return Piece { window, span: Span { start, end: near + at } }
    }
  }
}

pub fn Piece.text(self) -> Str {
  claim every text: List<u8> {
    if succeeds and @is_in(text) { result.bytes == text[@span.start..@span.end] }
  }

  @window.bytes(@span).utf8() else fail Unreadable {}
}

// Finds a place where a sentence ends and another paragraph could begin, whatever is around these
// bytes.
fn first_cut(bytes: [u8]) -> Size? {
  claim if result is some(at) { at <= bytes.size }

  bytes.find_bytes("\n\n") else bytes.find_bytes("\n\r\n") else first_sure_ending(bytes)
}

// For a draft with no blank lines, finds a letter, a space, a lowercase word, a stop, a space and a
// capital. The word can't be an abbreviation or part of a chapter's marker, and the letter shows
// that it isn't the end of a hyphenated one.
fn first_sure_ending(bytes: [u8]) -> Size? {
  var at: Size = 0
  loop {
    start = at + 1 + try bytes[at..].find_in(spaces)
    at = bytes.skip(start, lowercase)
    word = try bytes[start..at].utf8()
    if word.is_empty() or not stops.has(try bytes.get(at)) { continue }
    next = bytes.skip(at + 1, spaces)
    is_sure = next > at + 1
      and (start >= 2 and bytes[start - 2].is_letter())
      and (try bytes.get(next)) is 'A'..='Z'
      and not sentences.is_title(word)
      and not headings.may_end_marker(word)
    if is_sure { return at + 1 }
  }
}
