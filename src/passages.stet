// Groups the sentences that were cut, moved or added into passages, in reading order.
import ./draft { Draft }
import ./fates { Fates }

// A moved passage has its start in the old draft.
pub type Change = cut | added | moved(Size)

// A cut passage starts in the old draft, and any other in the new one.
pub data Passage { change: Change, start: Size, size: Size }

// Before, between and after the sentences that stayed, the cuts come first.
pub fn in_reading_order(before: Draft, after: Draft, fates: Fates) -> List<Passage> {
  var passages = List<Passage>(), row: Size = 0, column: Size = 0
  while row < before.size or column < after.size {
    if fates.before.get(row) is some(:moved(_)) {
      row += 1
    } else if cut_at(before, fates, row) is some(passage) {
      passages.push(passage)
      row += passage.size
    } else if arrival_at(before, after, fates, column) is some(passage) {
      passages.push(passage)
      column += passage.size
    } else {
      // Both drafts have reached the same sentence that stayed.
      (row, column) = (row + 1, column + 1)
    }
  }

  passages
}

fn cut_at(before: Draft, fates: Fates, start: Size) -> Passage? {
  :unpaired = try fates.before.get(start) else return none
  size = run_size(rest_of_chapter(before, start), k => fates.before[start + k] is :unpaired)
  Passage { change: :cut, start, size }
}

// Returns the new or moved passage that starts here.
fn arrival_at(before: Draft, after: Draft, fates: Fates, start: Size) -> Passage? {
  match try fates.after.get(start) {
    :stayed(_) => none
    :unpaired => {
      size = run_size(rest_of_chapter(after, start), k => fates.after[start + k] is :unpaired)
      Passage { change: :added, start, size }
    }
    :moved(from) => {
      limit = min(rest_of_chapter(before, from), rest_of_chapter(after, start))
      size = run_size(limit, k => fates.after[start + k] == :moved(from + k))
      Passage { change: :moved(from), start, size }
    }
  }
}

// Returns how many sentences there are from this one to the end of its chapter, or else its draft.
fn rest_of_chapter(draft: Draft, at: Size) -> Size {
  end = if draft.chapter_at(at) is some(found) {
    draft.chapters[found].stretch.end
  } else {
    draft.size
  }

  end - at
}

fn run_size(limit: Size, belongs: fn(Size) -> Bool) -> Size {
  var size: Size = 0
  while size < limit and belongs(size) { size += 1 }
  size
}
