import ./prose
import ./source { Source }

fn answer_to(before: Str, after: Str) -> Text {
  answer(Draft.read(Source.of(before)), Draft.read(Source.of(after)))
}

fn totals_of(before: Str, after: Str) -> Text { answer_to(before, after).lines()[1] }

test totals_of {
  "", ""                  => "0 stayed, 0 moved, 0 cut, 0 new."
  "Ann ran. Bob sat.", "" => "0 stayed, 0 moved, 2 cut, 0 new."
  "", "Ann ran."          => "0 stayed, 0 moved, 0 cut, 1 new."
  "“Wait…” Zoë ran.", "Zoe\u{308}\nran. \"Wait...\"" => "1 stayed, 1 moved, 0 cut, 0 new."
}

test "a sentence doesn't stay or move as another with the same fingerprint" {
  twins = prose.twins
  expect totals_of("{twins[0]} {twins[2]}", "{twins[1]} {twins[3]}")
    == "0 stayed, 0 moved, 2 cut, 2 new."
  expect totals_of("{twins[3]} {twins[1]}", twins.join(" ")) == "1 stayed, 1 moved, 0 cut, 2 new."
}
