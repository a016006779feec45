// How the commands show sentences, headings and counts.
import printf
import unicode
import ./draft { Draft }
import ./sentences

const heading_columns = 36
const sentence_columns = 60

pub fn draft_sizes(old_size: Size, new_size: Size) -> Text {
  "The old draft has {sentence_count(old_size)}, and the new one has {new_size}."
}

// It has no commas, like the numbers in the table and the ones that --passage takes.
pub fn sentence_count(count: Int) -> Text {
  if count == 1 { "1 sentence" } else { "{count} sentences" }
}

// Names a sentence's chapter in parentheses, if the draft has chapters.
pub fn chapter_note(draft: Draft, at: Size) -> Text {
  chapter = draft.chapters[draft.chapter_at(at) else return ""]
  printf.replace_control_chars(" ({short_heading(chapter.heading)})")
}

// It's on one line, and safe to print.
pub fn whole_sentence(sentence: Str) -> Text {
  printf.replace_control_chars(sentences.on_one_line(sentence))
}

pub fn short_sentence(sentence: Str) -> Text {
  printf.replace_control_chars(unicode.truncate(sentences.on_one_line(sentence), sentence_columns))
}

// It still has any control characters, which a table replaces by itself.
pub fn short_heading(heading: Str) -> Text { unicode.truncate(heading, heading_columns) }
