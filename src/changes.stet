// The answer of `changes`, which says what was cut, moved and added.
import unicode
import ./catalog { Catalog }
import ./draft { Draft }
import ./fates { Fates, Tally }
import ./passages { Passage }
import ./plain
import ./report { Refusal, shortened }
import ./source { Window }
import ./staying { Pair }

pub fn answer(before: Draft, after: Draft) -> Text {
  if after.size > plain.max_sentences { fail Refusal.too_many_sentences }
  fates = fates_of(before, after)
  now_in = destinations(before, after, fates.unique)
  var text = "{report.sizes(before.size, after.size)}\n{totals(fates)}\n"
  if not before.chapters.is_empty() { text.add("\n{table_of(before, after, fates, now_in)}") }
  listed = passages.in_reading_order(before, after, fates)
  if not listed.is_empty() { text.add("\n") }
  var old_window = Window(), new_window = Window()
  for passage in listed {
    first = if passage.change is :cut {
      before.sentence(passage.start, edit old_window)
    } else {
      after.sentence(passage.start, edit new_window)
    }

    text.add("{title(passage, before, after)}: {report.opening(first)}\n")
  }

  text
}

fn fates_of(before: Draft, after: Draft) -> Fates {
  require after.size <= plain.max_sentences

  (catalog, _) = Catalog.of(after)
  Fates.of(catalog.kinds_in(after, before), catalog.kinds_in(after, after))
}

fn totals(fates: Fates) -> Text {
  (before, after) = (Tally.of(fates.before), Tally.of(fates.after))
  "{before.stayed} stayed, {before.moved} moved, {before.unpaired} cut, {after.unpaired} new."
}

// For each old chapter, returns the new one that holds most of its unique sentences, if any does.
fn destinations(before: Draft, after: Draft, unique: [Pair]) -> List<Size?> {
  var held = List.filled(before.chapters.size, List<Size>())
  for pair in unique {
    from = before.chapter_at(pair.row) else continue
    held[from].push(after.chapter_at(pair.column) else continue)
  }

  // The pairs are in the new draft's order, so a chapter's are together, and a tie goes to the
  // first.
  held.map(chapters => chapters.chunks_by(it => it).max_by(run => run.size)?.first())
}

fn table_of(before: Draft, after: Draft, fates: Fates, now_in: [Size?]) -> Text {
  var cells: List<List<Text>> = [["Old chapter", "Length", "Stayed", "Moved", "Cut", "Now in"]]
  for at, chapter in before.chapters {
    tally = Tally.of(fates.before[chapter.stretch.start..chapter.stretch.end])
    cells.push([
      shortened(chapter.heading),
      "{chapter.stretch.size()}",
      "{tally.stayed}",
      "{tally.moved}",
      "{tally.unpaired}",
      if now_in[at] is some(to) { shortened(after.chapters[to].heading) } else { "-" },
    ])
  }

  unicode.format_table(cells, [:left, :right, :right, :right, :right, :left])
}

fn title(passage: Passage, before: Draft, after: Draft) -> Text {
  Passage { change, start, size } = passage
  match change {
    :cut => "Cut old {place(before, start, size)}"
    :added => "New {place(after, start, size)}"
    :moved(from) => "Moved {place(after, start, size)} from old {place(before, from, size)}"
  }
}

fn place(draft: Draft, start: Size, size: Size) -> Text {
  numbers = if size == 1 { "{start + 1}" } else { "{start + 1}-{start + size}" }
  "{numbers}{report.chapter_note(draft, start)}"
}
