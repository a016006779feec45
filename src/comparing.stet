// Aligns an old draft with the new one, as it reads the old one a piece at a time.
//
// All the cores split pieces and find their sentences' kinds, while one at a time combs them.
import cores
import ./alignment { Aligner, Alignment }
import ./catalog { Catalog }
import ./draft { Draft, Location }
import ./keys
import ./pieces { Piece }
import ./plain
import ./source { Source, Span, Window }
import ./splitting { Split }

// Reading this many bytes that aren't needed is no slower than asking for two spans separately.
const max_gap = 4096

pub data Comparison { old_size: Size, alignment: Alignment }

data Progress { old_size: Size = 0, aligner: Aligner }

pub fn compare(before: Source, after: Draft, piece_size: Size = pieces.usual_size) -> Comparison {
  require after.size <= plain.max_sentences

  (catalog, repeats) = Catalog.of(after)
  done = cores.fold(
    List.filled_by(pieces.count(before, piece_size), number => number),
    :in_order,
    Progress { aligner: Aligner(after.size, repeats) },
    number => find_rows(Piece.read(before, number, piece_size), after, catalog),
    (edit progress, take found) => {
      progress.old_size += found.0
      progress.aligner.add(found.1)
    },
  )

  Comparison { old_size: done.old_size, alignment: done.aligner.finish() }
}

// Returns how many sentences a piece has, and the kinds of those that are in the new draft.
simd fn find_rows(piece: Piece, draft: Draft, catalog: Catalog) -> (Size, List<u32>) {
  split = Split(piece.text())
  guesses = catalog.guess(split.fingerprints)
  locations = guesses.map(guess => draft.locate(guess.kind))
  var rows = List<u32>(), window = Window(), spare_window = Window()
  rows.reserve_exact(guesses.size)
  for k, guess in guesses {
    sentence = piece.window.padded(split.sentences[guess.at].after(piece.span.start))
    is_right = match locations[k] {
      :kept(text) => keys.is_same_sentence(sentence, text)
      :in_source(span) => {
        if not window.has(span) {
          window.load(draft.source, run_from(span, locations[k + 1..]))
        }

        keys.is_same_sentence(sentence, window.padded(span))
      }
    }

    if is_right {
      rows.push(guess.kind)
    } else if catalog.find(draft, sentence, split.fingerprints[guess.at], edit spare_window)
        is some(kind) {
      rows.push(kind)
    }
  }

  (split.sentences.size, rows)
}

// Extends a span over the later ones for as long as each comes soon after the last, as they do
// until a passage was moved.
fn run_from(first: Span, later: [Location]) -> Span {
  var end = first.end
  for location in later {
    :in_source(span) = location else continue
    if span.start < first.start or span.start - end > max_gap { break }
    if span.end - first.start > 2 * pieces.usual_size { break }
    end = max(end, span.end)
  }

  Span { start: first.start, end }
}
