// Why a sentence's place leads back to its text.
part of draft

// Whether a sentence is at this span of what follows the text's first `offset` bytes.
pub spec fn is_at(sentence: [u8], span: Span, offset: Int, text: [u8]) -> Bool {
  0 <= offset
    and offset + span.end <= text.size
    and text[offset + span.start..offset + span.end] == sentence
}

spec fn Part.finds(self, place: u32, sentence: [u8], text: [u8]) -> Bool {
  (position, size) = (Int(place >> 8), Int(place & 0xff))
  if size <= max_short_size {
    position + size <= @short_text.size and @short_text[position..position + size] == sentence
  } else if size == outlier {
    position < @outliers.size and is_at(sentence, @outliers[position], 0, text)
  } else {
    start = @offset + position
    start + size <= text.size and text[start..start + size] == sentence
  }
}

spec fn Part.fits(self, text: [u8]) -> Bool {
  @places.size == @texts.size and every k in 0..@places.size { @finds(@places[k], @texts[k], text) }
}

spec fn Part.is_whole(self) -> Bool {
  @places.size == @texts.size and are_sentences(@texts, @fingerprints)
}

spec fn are_whole(parts: [Part]) -> Bool {
  every part in parts { part.is_whole() }
}

spec fn texts_of(parts: [Part]) -> List<List<u8>> {
  decreases parts.size

  last = parts.last() else return []
  texts_of(parts[..parts.size - 1]) + last.texts
}

spec fn are_in_a_row(parts: [Part]) -> Bool {
  are_whole(parts) and every at in 0..parts.size { parts[at].first == texts_of(parts[..at]).size }
}

// The parts have these sentences of the text.
spec fn are_parts_of(parts: [Part], texts: [List<u8>], text: [u8]) -> Bool {
  texts_of(parts) == texts and every part in parts { part.fits(text) }
}

spec fn are_summaries(found: [(List<Part>, List<Heading>)], text: [u8], piece_size: Int) -> Bool {
  require piece_size >= pieces.min_size

  found.size == text.size.ceil_div(piece_size) and every number in 0..found.size {
    are_parts_of(found[number].0, pieces.sentences_of_piece(text, number, piece_size), text)
  }
}

proof fn part_has_its_texts(parts: [Part], number: Int, k: Int) {
  require 0 <= number < parts.size, 0 <= k < parts[number].texts.size

  spec at = texts_of(parts[..number]).size + k
  claim at < texts_of(parts).size and texts_of(parts)[at] == parts[number].texts[k]

  decreases parts.size

  if number < parts.size - 1 { part_has_its_texts(parts[..parts.size - 1], number, k) }
}

proof fn fingerprints_join(parts: [Part]) {
  require are_whole(parts)
  claim are_sentences(texts_of(parts), joined(parts.map(part => part.fingerprints)))
  decreases parts.size

  if parts.size > 0 {
    earlier = parts[..parts.size - 1]
    fingerprints_join(earlier)
  }
}
