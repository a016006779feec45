// Splits a text into sentences and chapter headings.
//
// It looks only at the places that scan.stet found. Most sentences end in one of the ways that
// endings.stet knows, and the rules in sentences.stet and headings.stet decide the rest.
part proofs/splitting

import unicode
import ./characters { has_no_word, is_between_chars, is_blank, is_letter_at, line_breaks }
import ./endings { Ending }
import ./headings { MarkerKind }
import ./key_spec { key_of }
import ./keys
import ./marker_search
import ./numerals { is_lone_number }
import ./scan { Scan }
import ./sentences
import ./source { Span }

// `start` is the number of sentences before it, and `depth` is how many #s it begins with.
pub data Heading { text: Text, start: Size, kind: MarkerKind, depth: Size }

// What a piece of a draft doesn't show by itself.
pub data Context { numbers_are_markers: Bool = false, starts_draft: Bool = true }

pub type Split {
  context: Context,
  pub readonly sentences: List<Span> = [],  // Without the white space around them.
  pub readonly fingerprints: List<u32> = [],
  pub readonly headings: List<Heading> = [],
  pub readonly markers: ProofOnly<List<Span>> = proof_only([]),  // One for each heading.

  // The end of the last paragraph that had to be measured.
  paragraph_end: Size = 0,
}

// Where the current sentence starts, and the last word that it's known to reach. If no sentence is
// left, both are at the end of the text.
data Position { start: Size, word: Size } where start <= word

// How many sentences and markers have this byte.
pub spec fn Split.owners(self, at: Int) -> Int {
  @sentences.count(span => span.start <= at < span.end)
    + @markers.count(span => span.start <= at < span.end)
}

pub fn Split.new(text: Str, context: Context = Context {}) -> Split {
  // No text goes missing, or is read twice.
  claim every at in 0..text.size {
    if is_letter_at(text, at) { result.owners(at) == 1 }
  }

  // In a draft that has a Chapter or # marker, no lone number begins a chapter.
  claim context.numbers_are_markers
    or every heading in result.headings { heading.kind is not :lone_number }

  claim result.markers.size == result.headings.size
  claim are_in_order(text, result.sentences, text.size)
  claim are_fingerprints(result.fingerprints, result.sentences, text)

  scan = Scan(text)
  var split = Split { context }, found = [Ending {}; endings.batch_size]
  split.sentences.reserve_exact(scan.events.size + 1)
  var now = split.begin(text, 0, true)
  for events in scan.events.chunks(endings.batch_size) {
    // Every letter before the current sentence has one owner, and no later one has any.
    invariant split.has_reached(text, now) and split.context == context

    endings.recognize(text, events, edit found)
    for k, at in events {
      if at < now.word { continue }
      ending = found[k]
      if ending.is_usual() {
        split.add(text, Span { start: now.start, end: at + ending.end() })
        now = Position { start: at + ending.next_start(), word: at + ending.next_word() }
      } else {
        now = split.examine(text, now, at)
      }
    }
  }

  if now.start < text.size { split.close(text, now.start, text.size) }
  split.fingerprints = fingerprints_of(split.sentences, scan)
  split
}

// The sentences that a Split finds in these bytes, as they're written.
pub spec fn sentences_in(bytes: [u8], context: Context) -> List<List<u8>> {
  if bytes.size > Size.max_items() { return [] }
  split = split_if_valid(bytes, context) else return []
  split.sentences.map(span => bytes[span.start..span.end])
}

// Whether these bytes have a marker that begins with "Chapter" or #. It's only tested that the
// quick search misses none.
pub spec fn is_chapter_or_hash_in(bytes: [u8]) -> Bool {
  bytes.size <= Size.max_items()
    and search_if_valid(bytes) == true
    and split_if_valid(bytes, Context {}) is some(split)
    and split.headings.any(heading => heading.kind is :chapter_or_hash)
}

pub fn has_chapter_or_hash(text: Str) -> Bool {
  claim result == is_chapter_or_hash_in(text)

  marker_search.may_have_chapter_or_hash(text)
    and Split(text).headings.any(heading => heading.kind is :chapter_or_hash)
}

// Only proofs call these two. To them, an optional result is none if the call doesn't return.
fn search_if_valid(bytes: [u8]) -> Bool? {
  marker_search.may_have_chapter_or_hash(try bytes.utf8())
}

fn split_if_valid(bytes: [u8], context: Context) -> Split? {
  claim if result is some(split) { are_in_order(bytes, split.sentences, bytes.size) }

  Split(try bytes.utf8(), context)
}

// Whether these are the fingerprints of the sentences' keys.
pub spec fn are_fingerprints(fingerprints: [u32], spans: [Span], text: [u8]) -> Bool {
  fingerprints.size == spans.size and every k, span in spans {
    span.end <= text.size
      and fingerprints[k] == keys.fingerprint_of(key_of(text[span.start..span.end]))
  }
}

simd fn fingerprints_of(spans: [Span], scan: Scan) -> List<u32> {
  proved require every span in spans { is_between_chars(scan.text, span.start, span.end) }

  claim are_fingerprints(result, spans, scan.text)

  spans.map(span => keys.composed_fingerprint(scan.bare_key(span.start, span.end)))
}

// Applies the full rules at a stop, or at a line break that a blank line may follow.
fn Split.examine(edit self, text: Str, now: Position, at: Size) -> Position {
  proved require @has_reached(text, now) and now.start <= at
  claim @has_reached(text, result)

  if line_breaks.has(text[at]) {
    return if starts_blank_line(text[at + 1..]) { @end_paragraph(text, now.start, at) } else { now }
  }

  (gap, following) = sentences.split_at_word(text[at..])
  if paragraph_break(gap) is some(end) { return @end_paragraph(text, now.start, at + end) }
  if following.is_empty() { return Position { start: now.start, word: text.size } }
  size = sentences.ending_size(text[now.start..at], gap, following)
  end = at + (size else return Position { start: now.start, word: at + gap.size })
  @add(text, Span { start: now.start, end })
  @begin(text, end, false)
}

fn Split.end_paragraph(edit self, text: Str, start: Size, end: Size) -> Position {
  proved require @covers(text, start) and is_between_chars(text, start, end)
  claim @has_reached(text, result)

  @close(text, start, end)
  @begin(text, end, true)
}

// Takes the end of a paragraph. A lone number has no stop, so it always comes here.
fn Split.close(edit self, text: Str, start: Size, end: Size) {
  proved require @covers(text, start) and is_between_chars(text, start, end)
  claim @covers(text, end)

  span = Span { start, end: sentences.before_spaces(text, start, end) }
  last = text[span.start..span.end]
  if @context.numbers_are_markers and is_lone_number(last) and @is_paragraph_start(text, start) {
    @add_marker(text, span, :lone_number, heading_text(last, ""))
  } else {
    @add(text, span)
  }
}

// A later piece either starts with a blank line, or in the middle of a paragraph.
fn Split.is_paragraph_start(self, text: Str, at: Size) -> Bool {
  (earlier, spaces) = unicode.split_suffix_where(text[..at], c => c.is_space())
  (earlier.is_empty() and @context.starts_draft) or paragraph_break(spaces) is not none
}

inline fn Split.add(edit self, _text: Str, span: Span) {
  proved require @covers(_text, span.start) and is_between_chars(_text, span.start, span.end)
  claim @covers(_text, span.end)

  @sentences.push(span)
}

fn Split.add_marker(edit self, text: Str, span: Span, kind: MarkerKind, take heading: Text) {
  depth = text[span.start..span.end].count("#")
  @headings.push(Heading { text: heading, start: @sentences.size, kind, depth })
  @markers = proof_only(@markers + [span])
}

// Finds the next sentence, passing over chapter markers and paragraphs that have no word.
fn Split.begin(edit self, text: Str, from: Size, starts_paragraph: Bool) -> Position {
  proved require @covers(text, from)
  claim @has_reached(text, result)

  var start = from, is_first = starts_paragraph
  loop {
    word = start + sentences.split_at_word(text[start..]).0.size
    proof letters_are_where_they_were(text, start, word)
    if word == text.size { return Position { start: word, word } }
    while paragraph_break(text[start..word]) is some(end) {
      (start, is_first) = (start + end + 1, true)
    }

    has_hash = is_first and text[start..word].has('#')
    may_begin_chapter = has_hash or endings.may_be_marker(text.bytes.le32(word) else 0)
    if may_begin_chapter and @take_marker(text, start, word, is_first) is some(end) {
      (start, is_first) = (end, false)
    } else {
      return Position { start: sentences.after_spaces(text, start), word }
    }
  }
}

// If a chapter begins here, notes its heading and returns where its marker ends.
fn Split.take_marker(edit self, text: Str, start: Size, word: Size, is_first: Bool) -> Size? {
  proved require @covers(text, start)
  claim @covers(text, result else start)

  if @paragraph_end <= word {
    @paragraph_end = word + (paragraph_break(text[word..]) else text.size - word)
  }

  rest = text[start..@paragraph_end]
  following = try headings.after_marker(rest, is_first)
  end = @paragraph_end - following.size
  @add_marker(
    text,
    Span { start, end },
    headings.kind_of(text[start..end]),
    heading_text(rest, following),
  )
  end
}

// Returns a marker, and the title if one follows it in the same paragraph.
fn heading_text(from_marker: Str, following: Str) -> Text {
  is_title = headings.after_marker(following, false) is none
  title = if is_title { sentences.split_first(following).0 } else { "" }
  marker = headings.mended(from_marker[..from_marker.size - following.size])
  unicode.trim_where(sentences.on_one_line("{marker}{title}"), c => c == '#' or is_blank(c))
}

// Returns where the first line break is that a blank line follows.
fn paragraph_break(text: Str) -> Size? {
  claim if result is some(end) { end < text.size and text[end] < 128 }

  var at: Size = 0
  loop {
    end = at + try text[at..].find_in(line_breaks)
    at = if text[end..].starts_with("\r\n") { end + 2 } else { end + 1 }
    if starts_blank_line(text[at..]) { return end }
  }
}

// A blank line at the very end of a text is missed, since it parts nothing.
fn starts_blank_line(text: Str) -> Bool {
  for c in text.chars {
    if c is '\n' | '\r' { return true }
    if not c.is_space() { return false }
  }

  false
}
