// Aligns an old draft with the new one, as it reads the old one a piece at a time.
//
// All the cores split pieces and find their sentences' kinds, while one at a time combs them.
part proofs/comparing

import cores
import ./alignment { Aligner, Alignment }
import ./catalog { Catalog, Guess, are_repeats }
import ./draft { Draft }
import ./grid { kinds_of }
import ./key_spec { key_of, keys_of }
import ./keys { Padded }
import ./labels { numbers }
import ./pieces { Piece }
import ./plain
import ./seaweed
import ./source { Source, Span, Window }
import ./splitting { Context, Split }

// A run of guesses may skip this many sentences of the new draft, since reading them is no slower
// than making another call. It may also pass over a few guesses in a row that lead elsewhere.
const max_step = 64
const max_strays = 8
const max_run = 1024

pub data Comparison { old_size: Size, alignment: Alignment }

// Whether every stretch's count is what a direct comparison of these keys finds.
pub spec fn Comparison.is_of(self, before: [List<u8>], after: [List<u8>]) -> Bool {
  @old_size == before.size
    and @alignment.columns.size == after.size
    and every end in 0..after.size + 1 {
      every start in 0..end + 1 {
        @alignment.in_order(start, end) == plain.in_order(before, before.size, after, start, end)
      }
    }
}

type Progress {
  old_size: Size = 0,
  aligner: Aligner,
  added: ProofOnly<List<(Size, List<u32>)>> = proof_only([]),
}
  claim @old_size == size_of(@added) and @aligner.rows() == rows_of(@added)

fn Progress.add(edit self, found: (Size, List<u32>)) {
  claim @added == old @added + [found] and @aligner.columns() == (old self).aligner.columns()

  @old_size += found.0
  @aligner.add(found.1)
  @added = proof_only(@added + [found])
}

// The counts are those of a direct comparison, if neither draft changes while it's read.
pub fn compare(before: Source, after: Draft, piece_size: Size = pieces.usual_size) -> Comparison {
  require after.size <= plain.max_sentences, piece_size >= pieces.min_size
  claim never uses files except [files.read]
  claim if succeeds { result.alignment.columns.size == after.size }
  claim every old_text: List<u8> {
    every new_text: List<u8> {
      if succeeds and before.holds(old_text) and after.is_in(new_text) {
        result.is_of(keys_of(pieces.sentences_of(old_text, piece_size)), after.keys())
      }
    }
  }

  (catalog, repeats) = Catalog.of(after)
  spec found_repeats = repeats
  numbers_are_markers = pieces.numbers_are_markers(before, piece_size)
  done = cores.fold(
    List.filled_by(pieces.count(before, piece_size), number => number),
    :in_order,
    Progress { aligner: Aligner(after.size, repeats) },
    number => {
      context = Context { numbers_are_markers, starts_draft: number == 0 }
      find_rows(Piece.read(before, number, piece_size), context, after, catalog)
    },
    (edit progress, take found) => progress.add(found),
  )

  prove every new_text: List<u8> {
    if after.is_in(new_text) {
      catalog.is_right() and are_repeats(found_repeats, after.keys())
    }
  }

  prove seaweed.follow_repeats(done.aligner.columns(), found_repeats)
    and done.aligner.columns().size == after.size
  prove done.added.size == before.size.ceil_div(piece_size)
  prove every old_text: List<u8> {
    every new_text: List<u8> {
      if before.holds(old_text) and after.is_in(new_text) {
        every number in 0..done.added.size {
          are_rows_of(
            done.added[number],
            pieces.sentences_of_piece(old_text, number, piece_size),
            after.keys(),
          )
        }
      }
    }
  }

  spec (added, known) = (done.added, after.keys())
  comparison = Comparison { old_size: done.old_size, alignment: done.aligner.finish() }
  prove every old_text: List<u8> {
    if are_rows_of_pieces(added, old_text, piece_size, known)
        and added.size == old_text.size.ceil_div(piece_size)
        and are_repeats(found_repeats, known) {
      comparison.is_of(keys_of(pieces.sentences_of(old_text, piece_size)), known)
    }
  } by {
    pieces_add_up(comparison, added, found_repeats, old_text, piece_size, known)
  }

  comparison
}

// Returns how many sentences a piece has, and the kinds of those that are in the new draft.
simd fn find_rows(
  piece: Piece,
  context: Context,
  draft: Draft,
  catalog: Catalog,
) -> (Size, List<u32>) {
  spec known = draft.keys()
  spec is_ready = catalog.keys == known and catalog.is_right()
  claim every old_text: List<u8> {
    every new_text: List<u8> {
      if succeeds and piece.is_in(old_text) and draft.is_in(new_text) and is_ready {
        own = old_text[piece.span.start..piece.span.end]
        are_rows_of(result, splitting.sentences_in(own, context), known)
      }
    }
  }

  written = piece.text()
  split = Split(written, context)
  guesses = catalog.guess(split.fingerprints)
  text = piece.window.padded(piece.span).bytes
  spec sought = keys_of(splitting.sentences_in(written, context))
  prove text[..written.size] == written.bytes
  prove splitting.sentences_in(written, context)
    == split.sentences.map(span => written.bytes[span.start..span.end])
  prove every at in 0..sought.size { split.fingerprints[at] == keys.fingerprint_of(sought[at]) }

  var rows = List<u32>(), run = Window(), stray = Window()
  rows.reserve_exact(guesses.size)
  spec var done = 0
  for k, guess in guesses {
    invariant done == if k == 0 { 0 } else { guesses[k - 1].at + 1 }
    invariant done <= sought.size
    invariant every new_text: List<u8> {
      if draft.is_in(new_text) and is_ready {
        run.shows(new_text)
          and stray.shows(new_text)
          and numbers(rows) == kinds_of(sought[..done], known)
      }
    }

    span = split.sentences[guess.at]
    sentence = Padded { bytes: text[span.start..], size: span.size() }
    proof utf8_part(written, span.start, span.end)
    proof if is_ready {
      unknown_sentences_have_no_rows(sought, split.fingerprints, known, done, guess.at)
    }

    is_confirmed = match draft.locate(guess.kind) {
      :kept(other) => keys.is_same_sentence(sentence, other)
      :in_source(other) => (run.has(other) or load_run(draft, other, guesses[k..], edit run))
        and keys.is_same_sentence(sentence, run.padded(other))
    }

    if is_confirmed {
      rows.push(guess.kind)
    } else {
      fingerprint = split.fingerprints[guess.at]
      if catalog.find(draft, sentence, fingerprint, edit stray) is some(kind) { rows.push(kind) }
    }

    spec done = guess.at + 1
  }

  proof if is_ready {
    unknown_sentences_have_no_rows(sought, split.fingerprints, known, done, sought.size)
  }

  (split.sentences.size, rows)
}

// The guesses mostly rise in small steps, until a passage was moved. Reads the sentences of that
// run at once, beginning with the one at `first`. Returns false if that one is by itself.
fn load_run(draft: Draft, first: Span, guesses: [Guess], edit window: Window) -> Bool {
  claim every text: List<u8> {
    if succeeds and draft.is_in(text) and (old window).shows(text) { window.shows(text) }
  }

  var last = guesses[0].kind, strays = 0
  for guess in guesses[1..].first_items(max_run) {
    if 0 < Int(guess.kind) - last <= max_step {
      (last, strays) = (guess.kind, 0)
    } else {
      strays += 1
      if strays > max_strays { break }
    }
  }

  for at in reverse guesses[0].kind + 1..=last {
    if draft.locate(at) is :in_source(span) {
      end = min(span.end, first.end + 2 * pieces.usual_size)
      window.load(draft.source, Span { start: first.start, end })
      return true
    }
  }

  false
}
