// Why the pieces' rows add up to the old draft's.
part of comparing

// Whether this is the number of a piece's sentences, and the kinds of those that have one.
spec fn are_rows_of(found: (Size, List<u32>), piece: [u8], known: [List<u8>]) -> Bool {
  sought = keys_of(splitting.sentences_in(piece))
  found.0 == sought.size and numbers(found.1) == kinds_of(sought, known)
}

proof fn unknown_sentences_have_no_rows(
  sought: [List<u8>],
  fingerprints: [u32],
  known: [List<u8>],
  start: Int,
  end: Int,
) {
  require 0 <= start <= end <= sought.size, fingerprints.size == sought.size
  require every at in start..end {
    fingerprints[at] == keys.fingerprint_of(sought[at])
      and catalog.is_unknown(fingerprints[at], known)
  }

  claim kinds_of(sought[..end], known) == kinds_of(sought[..start], known)
  decreases end

  if start < end {
    unknown_sentences_have_no_rows(sought, fingerprints, known, start, end - 1)
    prove sought[..end][..end - 1] == sought[..end - 1]
    if known.find(sought[end - 1]) is some(kind) { prove catalog.is_kind(known, kind) }
  }
}
