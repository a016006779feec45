import random
import ./model
import ./prose
import ./source { Source }
import ./splitting { Split }

fn kind_of(catalog: Catalog, draft: Draft, sentence: Str) -> u32? {
  bytes = concat([sentence, List.filled(keys.stride, u8(0))])
  fingerprint = Split(sentence).fingerprints[0]
  var window = Window()
  kind = catalog.find(draft, Padded { bytes, size: sentence.size }, fingerprint, edit window)
  expect kind is none or catalog.guess([fingerprint]).size == 1
  kind
}

fn expect_plain_kinds(sentences: [Text], others: [Text]) {
  text = sentences.join(" ")
  draft = Draft.read(Source.of(text))
  (catalog, repeats) = Catalog.of(draft)
  asked = sentences + others
  (rows, plain_repeats) = model.find_kinds(asked.map(it => it[..]), sentences.map(it => it[..]))
  expect repeats.sorted_by(repeat => repeat.column) == plain_repeats
  expect asked.filter_map(sentence => kind_of(catalog, draft, sentence)) == rows
}

fn numbered(number: Int) -> Text { "Number {number}{" and so on".repeat(number % 5)}!" }

test "kinds and repeats are those that a Map finds" (seed: u32) {
  set_time_limit(120s)
  var rng = random.new(seed)
  variety = 1 + rng.below(600)
  sentences = List.filled_by(rng.below(400), _ => numbered(rng.below(variety)))
  expect_plain_kinds(sentences, List.filled_by(20, _ => numbered(rng.below(2 * variety))))
}

test "the last bucket overflows into the first" {
  is_in_last = List.filled_by(800, numbered).filter(it => Split(it).fingerprints[0] >= 0xf000_0000)
  expect_plain_kinds(is_in_last[..25], is_in_last[25..])
}

test "sentences with the same fingerprint are told apart" {
  prints = Split(prose.twins.join(" ")).fingerprints
  expect prints[0] == prints[1] and prints[2] == prints[3]
  expect_plain_kinds(prose.twins + prose.twins.reversed(), [])
  expect_plain_kinds([prose.twins[0], prose.twins[3]], prose.twins)
}

test "a draft that's long enough to share among the cores" {
  set_time_limit(120s)
  expect_plain_kinds(List.filled_by(min_shared_size, at => numbered(at % 3000)), [numbered(3000)])
}
