// Splits a text into sentences and chapter headings.
//
// It looks only at the places that scan.stet found. Most sentences end in one of the ways that
// endings.stet knows, and the rules in sentences.stet and headings.stet decide the rest.
import unicode
import ./endings { Ending }
import ./headings
import ./keys
import ./scan { Scan }
import ./sentences
import ./source { Span }

const hashes_and_spaces = ascii_set("# ")

// `start` is the number of sentences before it.
pub data Heading { text: Text, start: Size }

pub type Split {
  pub readonly sentences: List<Span> = [],  // Without the white space around them.
  pub readonly fingerprints: List<u32> = [],
  pub readonly headings: List<Heading> = [],

  // The end of the last paragraph that had to be measured.
  paragraph_end: Size = 0,
}

// Where the current sentence starts, and the last word that it's known to reach. If no sentence is
// left, both are at the end of the text.
data Position { start: Size, word: Size }

pub fn Split.new(text: Str) -> Split {
  scan = Scan(text)
  var split = Split {}, found = [Ending {}; endings.batch_size]
  split.sentences.reserve_exact(scan.events.size + 1)
  var now = split.begin(text, 0, true)
  for events in scan.events.chunks(endings.batch_size) {
    endings.recognize(text, events, edit found)
    for k, at in events {
      if at < now.word { continue }
      ending = found[k]
      if ending.is_usual() {
        split.sentences.push(Span { start: now.start, end: at + ending.end() })
        now = Position { start: at + ending.next_start(), word: at + ending.next_word() }
      } else {
        now = split.examine(text, now, at)
      }
    }
  }

  if now.start < text.size { split.close(text, now.start, text.size) }
  split.fingerprints = fingerprints_of(split.sentences, scan)
  split
}

simd fn fingerprints_of(spans: [Span], scan: Scan) -> List<u32> {
  spans.map(span => keys.fingerprint(scan.key(span.start, span.end)))
}

// Applies the full rules at a stop, or at a line break that a blank line may follow.
fn Split.examine(edit self, text: Str, now: Position, at: Size) -> Position {
  if sentences.line_breaks.has(text[at]) {
    return if starts_blank_line(text[at + 1..]) { @end_paragraph(text, now.start, at) } else { now }
  }

  (gap, following) = sentences.split_at_word(text[at..])
  if paragraph_break(gap) is some(end) { return @end_paragraph(text, now.start, at + end) }
  if following.is_empty() or not sentences.is_boundary(text[now.start..at], gap, following) {
    return Position { start: now.start, word: at + gap.size }
  }

  end = at + sentences.closing_size(gap)
  @sentences.push(Span { start: now.start, end })
  @begin(text, end, false)
}

fn Split.end_paragraph(edit self, text: Str, start: Size, end: Size) -> Position {
  @close(text, start, end)
  @begin(text, end, true)
}

fn Split.close(edit self, text: Str, start: Size, end: Size) {
  spaces = unicode.split_suffix_where(text[start..end], c => c.is_space()).1
  @sentences.push(Span { start, end: end - spaces.size })
}

// Finds the next sentence, passing over chapter markers and paragraphs that have no word.
fn Split.begin(edit self, text: Str, from: Size, starts_paragraph: Bool) -> Position {
  var start = from, is_first = starts_paragraph
  loop {
    word = start + sentences.split_at_word(text[start..]).0.size
    if word == text.size { return Position { start: word, word } }
    while paragraph_break(text[start..word]) is some(end) {
      (start, is_first) = (start + end + 1, true)
    }

    has_hash = is_first and text[start..word].has('#')
    may_begin_chapter = has_hash or endings.may_be_marker(text.bytes.le32(word) else 0)
    if may_begin_chapter and @take_marker(text, start, word, is_first) is some(end) {
      (start, is_first) = (end, false)
    } else {
      spaces = unicode.split_prefix_where(text[start..word], c => c.is_space()).0
      return Position { start: start + spaces.size, word }
    }
  }
}

// If a chapter begins here, notes its heading and returns where its marker ends.
fn Split.take_marker(edit self, text: Str, start: Size, word: Size, is_first: Bool) -> Size? {
  if @paragraph_end <= word {
    @paragraph_end = word + (paragraph_break(text[word..]) else text.size - word)
  }

  rest = text[start..@paragraph_end]
  following = try headings.after_marker(rest, is_first)
  @headings.push(Heading { text: heading_text(rest, following), start: @sentences.size })
  @paragraph_end - following.size
}

// Returns a marker, and the title if one follows it in the same paragraph.
fn heading_text(from_marker: Str, following: Str) -> Text {
  is_title = headings.after_marker(following, false) is none
  title = if is_title { sentences.split_first(following).0 } else { "" }
  marker = headings.mended(from_marker[..from_marker.size - following.size])
  sentences.unwrapped("{marker}{title}").trim_chars(hashes_and_spaces)
}

// Returns where the first line break is that a blank line follows.
fn paragraph_break(text: Str) -> Size? {
  var at: Size = 0
  loop {
    end = at + try text[at..].find_in(sentences.line_breaks)
    at = if text[end..].starts_with("\r\n") { end + 2 } else { end + 1 }
    if starts_blank_line(text[at..]) { return end }
  }
}

// A blank line at the very end of a text is missed, since it parts nothing.
fn starts_blank_line(text: Str) -> Bool {
  for c in text.chars {
    if c is '\n' | '\r' { return true }
    if not c.is_space() { return false }
  }

  false
}
