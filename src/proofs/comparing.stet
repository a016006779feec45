// Why the pieces' rows add up to the old draft's.
part of comparing

// Whether this is the number of a piece's sentences, and the kinds of those that have one.
spec fn are_rows_of(found: (Size, List<u32>), texts: [List<u8>], known: [List<u8>]) -> Bool {
  sought = keys_of(texts)
  found.0 == sought.size and numbers(found.1) == kinds_of(sought, known)
}

proof fn unknown_sentences_have_no_rows(
  sought: [List<u8>],
  fingerprints: [u32],
  known: [List<u8>],
  start: Int,
  end: Int,
) {
  require 0 <= start <= end <= sought.size, fingerprints.size == sought.size
  require every at in start..end {
    fingerprints[at] == keys.fingerprint_of(sought[at])
      and catalog.is_unknown(fingerprints[at], known)
  }

  claim kinds_of(sought[..end], known) == kinds_of(sought[..start], known)
  decreases end

  if start < end {
    unknown_sentences_have_no_rows(sought, fingerprints, known, start, end - 1)
  }
}

spec fn size_of(added: [(Size, List<u32>)]) -> Int {
  decreases added.size

  last = added.last() else return 0
  size_of(added[..added.size - 1]) + last.0
}

spec fn rows_of(added: [(Size, List<u32>)]) -> List<Int> {
  decreases added.size

  last = added.last() else return []
  rows_of(added[..added.size - 1]) + numbers(last.1)
}

spec fn are_rows_of_pieces(
  added: [(Size, List<u32>)],
  text: [u8],
  piece_size: Int,
  known: [List<u8>],
) -> Bool {
  require piece_size >= pieces.min_size

  every number in 0..added.size {
    are_rows_of(added[number], pieces.sentences_of_piece(text, number, piece_size), known)
  }
}

proof fn pieces_add_up(
  comparison: Comparison,
  added: [(Size, List<u32>)],
  repeats: [seaweed.Repeat],
  text: [u8],
  piece_size: Int,
  known: [List<u8>],
) {
  require piece_size >= pieces.min_size,
    are_rows_of_pieces(added, text, piece_size, known),
    are_repeats(repeats, known)
  require comparison.old_size == size_of(added), comparison.alignment.rows == rows_of(added)
  require comparison.alignment.columns.size == known.size,
    seaweed.follow_repeats(comparison.alignment.columns, repeats)

  spec sought = keys_of(pieces.sentences_before(text, added.size, piece_size))
  claim comparison.is_of(sought, known)

  rows_add_up(added, text, piece_size, known)
  grid.every_column_has_a_kind(known, known.size)
  columns = comparison.alignment.columns
  prove every column in 0..known.size { known.find(known[column]) == columns[column] }
  prove every end in 0..known.size + 1 {
    every start in 0..end + 1 {
      comparison.alignment.in_order(start, end)
        == plain.in_order(sought, sought.size, known, start, end)
    }
  } by {
    grid.kinds_stand_for_sentences(sought, known, start, end)
  }
}

proof fn rows_add_up(added: [(Size, List<u32>)], text: [u8], piece_size: Int, known: [List<u8>]) {
  require piece_size >= pieces.min_size, are_rows_of_pieces(added, text, piece_size, known)

  spec sought = keys_of(pieces.sentences_before(text, added.size, piece_size))
  claim size_of(added) == sought.size and rows_of(added) == kinds_of(sought, known)

  decreases added.size

  if added.size > 0 {
    last = added.size - 1
    rows_add_up(added[..last], text, piece_size, known)
    earlier = keys_of(pieces.sentences_before(text, last, piece_size))
    later = keys_of(pieces.sentences_of_piece(text, last, piece_size))
    prove sought == earlier + later
    kinds_join(earlier, later, known)
  }
}

proof fn kinds_join(first: [List<u8>], second: [List<u8>], known: [List<u8>]) {
  claim kinds_of(first + second, known) == kinds_of(first, known) + kinds_of(second, known)
  decreases second.size

  if second.size > 0 { kinds_join(first, second[..second.size - 1], known) }
}
