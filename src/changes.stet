// The answer of `changes`, which says what was cut, moved and added.
part proofs/changes

import unicode
import ./catalog { Catalog, are_kinds }
import ./display { chapter_note, draft_sizes, short_heading, short_sentence, whole_sentence }
import ./draft { Draft }
import ./fates { Fates, Tally }
import ./passages { Passage }
import ./plain { longest }
import ./requests { Length, Refusal, find_chapters }
import ./source { Window }
import ./staying { Pair }

// Which passages are listed, and how. If no chapter is asked for, they may be in any.
pub data Listing { least: Length = 1, chapters: List<Text> = [], is_full: Bool = false }

pub fn answer(before: Draft, after: Draft, listing: Listing) -> Text {
  if after.size > plain.max_sentences { fail Refusal.too_many_sentences }
  chosen = Set.of(find_chapters(after, listing.chapters))
  fates = fates_of(before, after)
  now_in = destinations(before, after, fates.unique)
  listed = passages.in_reading_order(before, after, fates).filter(passage => {
    is_chosen = new_chapter_of(passage, before, after, now_in) is some(at) and chosen.has(at)
    passage.size >= listing.least and (listing.chapters.is_empty() or is_chosen)
  })

  var text = "{draft_sizes(before.size, after.size)}\n{totals(fates)}\n"
  if not before.chapters.is_empty() { text.add("\n{table_of(before, after, fates, now_in)}") }
  if not listed.is_empty() { text.add("\n") }
  var old_window = Window(), new_window = Window()
  for passage in listed {
    text.add("{title(passage, before, after)}:")
    text.add(
      if passage.change is :cut {
        quoted(passage, before, listing.is_full, edit old_window)
      } else {
        quoted(passage, after, listing.is_full, edit new_window)
      }
    )
  }

  text
}

// The number that stayed is `compare`'s count, if neither draft changes while it's read.
fn fates_of(before: Draft, after: Draft) -> Fates {
  require after.size <= plain.max_sentences
  spec sought = before.keys()
  spec known = after.keys()
  claim never uses files except [files.read]
  claim every old_text: List<u8> {
    every new_text: List<u8> {
      if succeeds and before.is_in(old_text) and after.is_in(new_text) {
        result.pair_off(sought, known) and result.keep_in_order(longest(sought, known))
      }
    }
  }

  (catalog, _) = Catalog.of(after)
  prove every new_text: List<u8> {
    if after.is_in(new_text) { catalog.is_right() }
  }

  (rows, columns) = (catalog.kinds_in(after, before), catalog.kinds_in(after, after))
  fates = Fates.of(rows, columns)
  proof if are_kinds(rows, sought, known) and are_kinds(columns, known, known) {
    kinds_give_the_same_fates(fates, rows, columns, sought, known)
  }

  fates
}

fn totals(fates: Fates) -> Text {
  (before, after) = (Tally.of(fates.before), Tally.of(fates.after))
  "{before.stayed} stayed, {before.moved} moved, {before.unpaired} cut, {after.unpaired} new."
}

// For each old chapter, returns the new one that holds most of its unique sentences, if any does.
fn destinations(before: Draft, after: Draft, unique: [Pair]) -> List<Size?> {
  var held = List.filled(before.chapters.size, List<Size>())
  for pair in unique {
    from = before.chapter_at(pair.row) else continue
    held[from].push(after.chapter_at(pair.column) else continue)
  }

  // The pairs are in the new draft's order, so a chapter's are together, and a tie goes to the
  // first.
  held.map(chapters => chapters.chunks_by(it => it).max_by(run => run.size)?.first())
}

fn table_of(before: Draft, after: Draft, fates: Fates, now_in: [Size?]) -> Text {
  var cells: List<List<Text>> = [["Old chapter", "Length", "Stayed", "Moved", "Cut", "Now in"]]
  for at, chapter in before.chapters {
    tally = Tally.of(fates.before[chapter.stretch.start..chapter.stretch.end])
    cells.push([
      short_heading(chapter.heading),
      "{chapter.stretch.size()}",
      "{tally.stayed}",
      "{tally.moved}",
      "{tally.unpaired}",
      if now_in[at] is some(to) { short_heading(after.chapters[to].heading) } else { "-" },
    ])
  }

  unicode.format_table(cells, [:left, :right, :right, :right, :right, :left])
}

// A cut belongs to the new chapter that its old one is now in.
fn new_chapter_of(passage: Passage, before: Draft, after: Draft, now_in: [Size?]) -> Size? {
  if passage.change is :cut {
    now_in[try before.chapter_at(passage.start)]
  } else {
    after.chapter_at(passage.start)
  }
}

fn title(passage: Passage, before: Draft, after: Draft) -> Text {
  Passage { change, start, size } = passage
  match change {
    :cut => "Cut old {place(before, start, size)}"
    :added => "New {place(after, start, size)}"
    :moved(from) => "Moved {place(after, start, size)} from old {place(before, from, size)}"
  }
}

fn place(draft: Draft, start: Size, size: Size) -> Text {
  numbers = if size == 1 { "{start + 1}" } else { "{start + 1}-{start + size}" }
  "{numbers}{chapter_note(draft, start)}"
}

// Returns what follows a passage's colon.
fn quoted(passage: Passage, draft: Draft, is_full: Bool, edit window: Window) -> Text {
  if not is_full {
    return " {short_sentence(draft.sentence(passage.start, edit window))}\n"
  }

  var lines = "\n"
  for at in passage.start..passage.start + passage.size {
    lines.add("  {whole_sentence(draft.sentence(at, edit window))}\n")
  }

  lines
}
