import random
import ./books { Book, any_chapters }
import ./model
import ./sentences

const lines: List<Text> = ["Ann woke.", "Bob ran.", "Cal hid.", "Dee sang.", "Rain fell."]

fn any_lines(count: Size, edit rng: random.Rng) -> List<Str> {
  List.filled_by(count, _ => lines[rng.below(lines.size)][..])
}

fn Book.count(self, before: [Str], start: Int, length: Int) -> Int {
  model.compare_directly(before, @lines[start..start + length].map(line => line[..]))
}

fn Book.row(self, before: [Str], label: Str, start: Int, length: Int) -> Text {
  count = @count(before, start, length)
  "{label} {start + 1}-{start + length} {length} {count} {100 * count / length}%"
}

// Works out the words of an answer from its table on. Returns none if it should be refused.
fn Book.expected(self, before: [Str], questions: Questions) -> Text? {
  var rows: List<Text> = [@row(before, "Whole draft", 0, @lines.size)], excerpts = List<Text>()
  for query in questions.chapters {
    number = try query.to_int()
    length = @chapters.count(it => it == number)
    rows.push(@row(before, "Chapter {number}", try @chapters.find(number), length))
  }

  for passage in questions.passages {
    if passage.last > @lines.size { return none }
    rows.push(@row(before, "Passage", passage.first - 1, passage.last - passage.first + 1))
  }

  for length in questions.lengths {
    counts = List.filled_by(max(@lines.size + 1 - length, 0), at => @count(before, at, length))
    start = try counts.find(try counts.min())
    rows.push(@row(before, "Most rewritten", start, length))
    excerpts.push("The most rewritten stretch of {length.with_noun("sentence", "sentences")}")
    for (word, at) in [("from", start), ("to", start + length - 1)] {
      excerpts.push("{word} {at + 1} (Chapter {@chapters[at]}): {@lines[at]}")
    }
  }

  (rows + excerpts).join(" ")
}

test "any mixture of questions gets each one's answer, or else a refusal" (seed: u32) {
  var rng = random.new(seed)
  (before, size) = (any_lines(rng.below(8), edit rng), 1 + rng.below(12))
  chapters = any_chapters(size, edit rng)
  book = Book { lines: any_lines(size, edit rng).map(line => "{line}"), chapters }
  questions = Questions {
    chapters: List.filled_by(rng.below(4), _ => "{1 + rng.below(4)}"),
    passages: List.filled_by(rng.below(3), _ => {
      first = 1 + rng.below(size)
      SentenceRange { first, last: first + rng.below(3) }
    }),
    lengths: List.filled_by(rng.below(4), _ => Length(1 + rng.below(size + 1))),
  }

  if questions == Questions {} { return }
  (old_text, new_text) = (before.join(" "), book.text())
  (source, draft) = (Source.of(old_text), Draft.read(Source.of(new_text)))
  if book.expected(before, questions) is some(words) {
    expect sentences.on_one_line(answer(source, draft, questions)).cut_text("Share ").1 == words
  } else {
    expect answer(source, draft, questions) fails Refusal(_)
  }
}
