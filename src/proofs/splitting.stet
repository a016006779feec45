// How far a Split has got through its text.
part of splitting

// The spans are whole characters of text[..end], and each comes after the one before it.
pub spec fn are_in_order(text: [u8], spans: [Span], end: Int) -> Bool {
  every k, span in spans {
    is_between_chars(text, span.start, span.end)
      and span.end <= end
      and (k == 0 or spans[k - 1].end <= span.start)
  }
}

// Each letter and digit before `end` has one owner, and the later ones have none.
spec fn Split.covers(self, text: [u8], end: Int) -> Bool {
  0 <= end <= text.size
    and @markers.size == @headings.size
    and (@context.numbers_are_markers
      or every heading in @headings { heading.kind is not :lone_number })
    and are_in_order(text, @sentences, end)
    and every at in 0..text.size {
      if is_letter_at(text, at) { @owners(at) == Int(at < end) }
    }
}

spec fn Split.has_reached(self, text: [u8], now: Position) -> Bool {
  @covers(text, now.start) and not is_continuation_byte(text, now.start)
}

proof fn letters_are_where_they_were(text: [u8], start: Int, end: Int) {
  require 0 <= start <= end <= text.size, has_no_word(text[start..], 0, end - start)
  claim has_no_word(text, start, end)
}
