import random
import ./prose { PlainSplit }
import ./splitting { Heading }

fn texts(text: Str, piece_size: Size) -> List<Text> {
  source = Source.of(text)
  List.filled_by(count(source, piece_size), number => {
    piece = Piece.read(source, number, piece_size)
    "{piece.text()}"
  })
}

fn expect_same_split(text: Str, piece_size: Size) {
  pieces = texts(text, piece_size)
  expect pieces.join("") == text
  var joined = PlainSplit {}
  for piece in pieces {
    split = prose.split_plainly(piece)
    for heading in split.headings {
      joined.headings.push(Heading { ..heading, start: joined.sentences.size + heading.start })
    }

    joined.sentences.extend(split.sentences)
  }

  expect joined == prose.split_plainly(text)
}

test "the pieces split as the whole text does" (seed: u32, extra: u8) {
  var rng = random.new(seed)
  text = prose.any_prose(2000, edit rng)
  expect_same_split(text, 3 + extra % 60)
  expect_same_split(text.replace("\r", "").replace("\n", " "), 3 + Int(extra))
}

test "no cut parts a marker from its title, or a title from a name" {
  middle = each(
    "chapter one. The",
    "Chapter Twenty one! The",
    "Chapter twentyone. The",
    "Chapter one hundred. The",
    "Chapter seven-\nteen. The",
    "Chapter 1 chapter two. The",
    "prologue? The",
    "Ann vs. Bo",
    "e.g. Bo",
    "# the end. Chapter 2",
  )
  for size in 3..40 {
    expect_same_split("{"*".repeat(20)}\n\n{middle} storm came. It went.", size)
  }
}

test "a draft is cut at blank lines, or else between sentences, or else not at all" {
  expect texts("One is here\n\nTwo", 8) == ["One is here", "\n\nTwo"]
  expect texts("One is here\r\n\r\nTwo", 9) == ["One is here\r", "\n\r\nTwo"]
  expect texts("One of them is here.\nTwo", 12) == ["One of them is here.", "\nTwo"]
  expect texts("他走了。她笑了。", 8) == ["他走了。她笑了。", "", ""]
}

test "only the first piece loses a byte-order mark" {
  expect texts("\u{feff}A\n\n\u{feff}B", 3).join("") == "A\n\n\u{feff}B"
}

test "a Chapter or # marker is found in any piece" {
  filler = List.filled(80, "1\n\nGo on.")
  expect numbers_are_markers(Source.of(filler.join("\n\n")), 11)
  for at in 0..=filler.size {
    paragraphs = filler[..at] + ["Chapter 2"] + filler[at..]
    expect not numbers_are_markers(Source.of(paragraphs.join("\n\n")), 11)
  }
}
