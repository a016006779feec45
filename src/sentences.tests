// Returns a paragraph's sentences with a bar between them.
fn marked(paragraph: Str) -> Text {
  var found = List<Text>(), rest = paragraph
  while not rest.is_empty() {
    (sentence, following) = split_first(rest)
    found.push(on_one_line(sentence))
    rest = following
  }

  found.join("|")
}

test "where sentences end" {
  expected = each(
    "One.|Two!|Three?|No stop",
    `"Go home."|He went.|"Why?" she asked.|'No.'|(Never.)|Then.`,
    "“Go.”|“No!”|’Tis late.",
    "Mr. Hale met Dr. J. R. Orr.|So did I.|DON'T.|Ask 'J. Orr'.",
    "It re-vs.|He came--Mr. Hale, Lt.-Col. Orr.|Ask Mr-.|No.",
    "It cost 3.50 in 1990.|12 came, e.g. Ann, etc., Bob.",
    "...And so . . .|Wait… no.|What?!|Élan. été",
    "*Run.*|_Now._|Go. * * *",
    "他走了。|「好。」|她笑了！",
  )
  expect marked(expected.replace("|", " ")) == expected
  expect marked(expected.replace("|", "\n").replace(" ", "\r\n  ")) == expected
}

test "sentences need no space between them" {
  expect marked("他走了。「好。\n」她笑了！") == "他走了。|「好。 」|她笑了！"
  expect marked(`"Stop!"—He ran.`) == `"Stop!"|—He ran.`
}

test "a closing quote stays with the sentence that it closes" {
  expect marked("„Geh.“ Er ging.") == "„Geh.“|Er ging."
  expect marked("« Bonjour. » Il partit.") == "« Bonjour. »|Il partit."
  expect marked("Han gick. ”Kom.”") == "Han gick.|”Kom.”"
  expect marked("他读了《走吧！》她笑了。") == "他读了《走吧！》|她笑了。"
}

test "sentences end in other scripts too" {
  expected = each(
    "وہ گیا۔|وہ آئی۔",
    "Նա գնաց։|Նա եկավ։",
    "ሄደ።|መጣች።",
    "ის წავიდა.|ის მოვიდა.",
    "３．５だ．|３人来た｡|“好！”，他说。",
  )
  expect marked(expected.replace("|", " ")) == expected
}

test "any text is split to its end" (paragraph: Text) {
  expect paragraph.is_empty() or not split_first(paragraph).0.is_empty()
}
