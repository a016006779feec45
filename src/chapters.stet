// Works out a draft's chapters from its headings.
//
// A chapter's marker isn't a sentence, so changing its number changes no count. Its title is one.
// A chapter with no sentences, as in a table of contents, is left out.
import ./alignment { Stretch }
import ./headings { MarkerKind, starts_with_keyword }
import ./splitting { Heading }

// The text before the first heading has no marker.
pub data Chapter { heading: Text, stretch: Stretch, marker: MarkerKind? = none }

// Whether the chapters run from the first sentence to `end`, with no gap, overlap or empty one.
spec fn run_to(chapters: [Chapter], end: Int) -> Bool {
  end == (chapters.last()?.stretch.end else 0) and every at, chapter in chapters {
    chapter.stretch.start == (if at == 0 { 0 } else { chapters[at - 1].stretch.end })
      and chapter.stretch.size() > 0
  }
}

// Takes a whole draft's headings, since a subheading may be in a later piece than its chapter's.
pub fn chapters_of(take all: List<Heading>, size: Size) -> List<Chapter> {
  // If a draft has a heading, each of its sentences is in exactly one chapter.
  claim (old all).is_empty() or run_to(result, size)

  starts = without_subheadings(all)
  first = starts.first() else return []
  var chapters = List<Chapter>()
  if first.start > 0 {
    chapters.push(Chapter { heading: "Opening", stretch: Stretch { start: 0, end: first.start } })
  }

  for at, heading in starts {
    invariant run_to(chapters, starts.get(at)?.start else size)

    stretch = Stretch { start: heading.start, end: starts.get(at + 1)?.start else size }
    if stretch.size() > 0 {
      chapters.push(Chapter { heading: heading.text, stretch, marker: heading.kind })
    }
  }

  chapters
}

fn without_subheadings(take all: List<Heading>) -> List<Heading> {
  // A draft that has a heading still has one.
  claim result.is_empty() == (old all).is_empty()

  var kept = List<Heading>(), chapter_depth: Size? = none
  for heading in take all {
    if heading.depth > 0 and starts_with_keyword(heading.text) {
      chapter_depth = heading.depth
    } else if chapter_depth is some(depth) and heading.depth > depth {
      continue
    } else {
      chapter_depth = none
    }

    kept.push(heading)
  }

  kept
}
