// Splits a text into sentences and chapter headings.
//
// It looks only at the places that scan.stet found. Most sentences end in one of a few ways, which
// a few loads can recognize, and the rules in sentences.stet and headings.stet decide the rest.
import masks
import unicode
import ./headings
import ./scan { Scan, is_ascii_space, is_ascii_stop }
import ./sentences

const hashes_and_spaces = ascii_set("# ")

// Where a sentence is, in bytes, without the white space around it.
pub data Span { start: Size, end: Size }

// `start` is the number of sentences before it.
pub data Heading { text: Text, start: Size }

pub type Split {
  pub readonly sentences: List<Span> = [],
  pub readonly headings: List<Heading> = [],

  // The end of the last paragraph that had to be measured.
  paragraph_end: Size = 0,
}

// Where the current sentence starts, and the last word that it's known to reach. If no sentence is
// left, both are at the end of the text.
data Position { start: Size, word: Size }

pub simd fn Split.new(text: Str, scan: Scan) -> Split {
  var split = Split {}
  split.sentences.reserve_exact(scan.events.size + 1)
  var now = split.begin(text, 0, true)
  for at in scan.events {
    if at < now.word { continue }
    if usual_ending(text, at) is some((end, next)) {
      split.sentences.push(Span { start: now.start, end })
      now = next
    } else {
      now = split.examine(text, now, at)
    }
  }

  if now.start < text.size { split.close(text, now.start, text.size) }
  split
}

// Recognizes a stop that's followed by white space and an ASCII capital, with perhaps a quote on
// either side of the space. Unless an abbreviation or a chapter marker may be there, that ends a
// sentence whether or not it ends a paragraph. Returns where it ends, and where the next begins.
inline fn usual_ending(text: [u8], at: Size) -> (Size, Position)? {
  if at < 4 or at > text.size - 32 { return none }
  around = text[at - 4..at + 28]
  closing = quote_size(around.load_le32(5), 0x99)
  spaces = (~masks.bitmask_x16(k => is_ascii_space(around[5 + closing + k]))).trailing_zeros()
  start = 5 + closing + spaces
  word = start + quote_size(around.load_le32(start), 0x98)
  letters = around.load_le32(word)
  is_bare_period = (around[4] == '.') & (closing == 0)
  is_usual = is_ascii_stop(around[4])
    & (spaces > 0)
    & (u8.wrap(letters) -% 'A' < 26)
    & (not may_be_marker(letters))
    & (not (is_bare_period & may_end_abbreviation(around.load_le32(0))))

  if not is_usual { return none }
  (at + 1 + closing, Position { start: at - 4 + start, word: at - 4 + word })
}

// Returns the size of the quote that these bytes begin with, or 0. It may be straight, or curly
// and facing the way that's given by the last byte of the single one: ‘ is E2 80 98, and ’ ends in
// 99. The double ones are four higher.
inline fn quote_size(bytes: u32, curl: u8) -> Int {
  claim 0 <= result <= 3

  is_straight = (u8.wrap(bytes) == '"') | (u8.wrap(bytes) == '\'')
  is_curly = bytes & 0xfb_ffff == (u32(curl) << 16) | 0x80e2
  Int(is_straight) | (3 * Int(is_curly))
}

// Whether a word with these first four bytes may be "Chapter", "Prologue" or "Epilogue".
inline fn may_be_marker(letters: u32) -> Bool {
  lowered = letters | 0x2020_2020
  (lowered == "chap".bytes.load_le32(0))
    | (lowered == "prol".bytes.load_le32(0))
    | (lowered == "epil".bytes.load_le32(0))
}

// Whether these four bytes before a period may end an initial, a title, "vs", "e.g" or "i.e".
inline fn may_end_abbreviation(bytes: u32) -> Bool {
  has_capital = (bytes >> 1) & ~bytes & 0x2020_2020 != 0
  is_versus = u16(bytes >> 16) == "vs".bytes.load_le16(0)
  has_capital | is_versus | (bytes >> 24 >= 0x80) | (u8.wrap(bytes >> 16) == '.')
}

// Applies the full rules at a stop, or at a line that may be blank.
fn Split.examine(edit self, text: Str, now: Position, at: Size) -> Position {
  if text[at - 1] is '\n' | '\r' and starts_blank_line(text[at..]) {
    return @end_paragraph(text, now.start, at - 1)
  }

  (c, _) = text.decode_char(at) else panic("an event is at a character")
  if not sentences.is_stop(c) { return now }
  (gap, following) = sentences.split_at_word(text[at..])
  if paragraph_break(gap) is some(end) { return @end_paragraph(text, now.start, at + end) }
  if following.is_empty() or not sentences.is_boundary(text[now.start..at], gap, following) {
    return Position { start: now.start, word: at + gap.size }
  }

  end = at + sentences.closing_size(gap)
  @sentences.push(Span { start: now.start, end })
  @begin(text, end, false)
}

fn Split.end_paragraph(edit self, text: Str, start: Size, end: Size) -> Position {
  @close(text, start, end)
  @begin(text, end, true)
}

fn Split.close(edit self, text: Str, start: Size, end: Size) {
  spaces = unicode.split_suffix_where(text[start..end], c => c.is_space()).1
  @sentences.push(Span { start, end: end - spaces.size })
}

// Finds the next sentence, passing over chapter markers and paragraphs that have no word.
fn Split.begin(edit self, text: Str, from: Size, starts_paragraph: Bool) -> Position {
  var start = from, is_first = starts_paragraph
  loop {
    word = start + sentences.split_at_word(text[start..]).0.size
    if word == text.size { return Position { start: word, word } }
    while paragraph_break(text[start..word]) is some(end) {
      (start, is_first) = (start + end + 1, true)
    }

    has_hash = is_first and text[start..word].has('#')
    may_begin_chapter = has_hash or may_be_marker(text.bytes.le32(word) else 0)
    if may_begin_chapter and @take_marker(text, start, word, is_first) is some(end) {
      (start, is_first) = (end, false)
    } else {
      spaces = unicode.split_prefix_where(text[start..word], c => c.is_space()).0
      return Position { start: start + spaces.size, word }
    }
  }
}

// If a chapter begins here, notes its heading and returns where its marker ends.
fn Split.take_marker(edit self, text: Str, start: Size, word: Size, is_first: Bool) -> Size? {
  if @paragraph_end <= word {
    @paragraph_end = word + (paragraph_break(text[word..]) else text.size - word)
  }

  rest = text[start..@paragraph_end]
  following = try headings.after_marker(rest, is_first)
  @headings.push(Heading { text: heading_text(rest, following), start: @sentences.size })
  @paragraph_end - following.size
}

// Returns a marker, and the title if one follows it in the same paragraph.
fn heading_text(from_marker: Str, following: Str) -> Text {
  is_title = headings.after_marker(following, false) is none
  rest = if is_title { sentences.split_first(following).1 } else { following }
  sentences.unwrapped(from_marker[..from_marker.size - rest.size]).trim_chars(hashes_and_spaces)
}

// Returns where the first line break is that a blank line follows.
fn paragraph_break(text: Str) -> Size? {
  var at: Size = 0
  loop {
    end = at + try text[at..].find_in(sentences.line_breaks)
    at = if text[end..].starts_with("\r\n") { end + 2 } else { end + 1 }
    if starts_blank_line(text[at..]) { return end }
  }
}

// A blank line at the very end of a text is missed, since it parts nothing.
fn starts_blank_line(text: Str) -> Bool {
  for c in text.chars {
    if c is '\n' | '\r' { return true }
    if not c.is_space() { return false }
  }

  false
}
