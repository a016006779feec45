// Cuts a draft into pieces that can be read and split by themselves, on any core.
//
// The cuts depend on nothing but the bytes near them, so each piece finds its own two.
import ./headings
import ./sentences
import ./source { Source, Span, Unreadable, Window }

// A piece and its keys fit in a core's own cache.
pub const usual_size = 32 * 1024

const byte_order_mark = "\u{feff}"
const lowercase = ascii_set_where(c => c is 'a'..='z')
const stops = ascii_set(".!?")
const spaces = ascii_set(" \r\n")

pub type Piece { pub readonly window: Window, pub readonly span: Span }

pub fn count(source: Source, piece_size: Size) -> Size {
  require piece_size > 0

  source.size.ceil_div(piece_size)
}

// Reads from the cut that's soon after `number * piece_size` to the next one. If there's no cut
// there, the piece is empty, and an earlier one goes on instead.
pub fn Piece.read(source: Source, number: Size, piece_size: Size) -> Piece {
  require piece_size >= byte_order_mark.size, number < count(source, piece_size)

  reach = min(piece_size, 2048)
  var near = number * piece_size, window = Window()
  window.load(source, Span { start: near, end: near + piece_size + reach })
  front = window.bytes(Span { start: near, end: min(near + reach, source.size) })
  mark_size = if front.starts_with(byte_order_mark) { byte_order_mark.size } else { 0 }
  cut = if number == 0 { mark_size } else { first_cut(front) }
  start = near + (cut else return Piece { window, span: Span { start: near, end: near } })
  loop {
    near += piece_size
    window.extend_to(source, near + reach)
    if near >= source.size {
      return Piece { window, span: Span { start, end: source.size } }
    }

    back = window.bytes(Span { start: near, end: min(near + reach, source.size) })
    if first_cut(back) is some(at) {
      return Piece { window, span: Span { start, end: near + at } }
    }
  }
}

pub fn Piece.text(self) -> Str { @window.bytes(@span).utf8() else fail Unreadable {} }

// Finds a place where a sentence ends and another paragraph could begin, whatever is around these
// bytes.
fn first_cut(bytes: [u8]) -> Size? {
  bytes.find_bytes("\n\n") else bytes.find_bytes("\n\r\n") else first_sure_ending(bytes)
}

// For a draft with no blank lines, finds a letter, a space, a lowercase word, a stop, a space and a
// capital. The word can't be an abbreviation or part of a chapter's marker, and the letter shows
// that it isn't the end of a hyphenated one.
fn first_sure_ending(bytes: [u8]) -> Size? {
  var at: Size = 0
  loop {
    start = at + 1 + try bytes[at..].find_in(spaces)
    at = bytes.skip(start, lowercase)
    word = try bytes[start..at].utf8()
    if word.is_empty() or not stops.has(try bytes.get(at)) { continue }
    next = bytes.skip(at + 1, spaces)
    is_sure = next > at + 1
      and (start >= 2 and bytes[start - 2].is_letter())
      and (try bytes.get(next)) is 'A'..='Z'
      and not sentences.is_title(word)
      and not headings.may_end_marker(word)
    if is_sure { return at + 1 }
  }
}
