import random
import ./model

// Each letter is a sentence. Returns a mark for each one's fate: = stayed, > moved and . neither.
fn marks(before: Str, after: Str) -> Text {
  fates = Fates.of(before.bytes.map(c => u32(c)), after.bytes.map(c => u32(c)))
  [fates.before, fates.after].map(draft => draft.map(mark).join("")).join(" ")
}

fn mark(fate: Fate) -> Str {
  match fate {
    :stayed(_) => "="
    :moved(_) => ">"
    :unpaired => "."
  }
}

test marks {
  "", ""                   => " "
  "abc", "cab"             => "==> >=="
  "yabcy", "abycy"         => ".==== ==.=="
  "yAyyabcde", "abcdeyAyn" => ">>>.===== =====>>>."
  "AyBabcd", "abcdByyA"    => ">.>==== ====>..>"

  // The first to move in the new draft gets a neighbor that two could take.
  "AyBabcd", "abcdyBAy"    => ">>>==== ====>>>."
  "AyBabcd", "abcdAyyB"    => ">>>==== ====>>.>"

  // A neighbor that stayed is left where it is, and so are those beyond it.
  "Aynabc", "ynabcAyn"     => ">===== =====>.."
  "nyAabcd", "yabcdnyAn"   => ".=>==== =====..>."
}

test "sentences stay and move as the rules say, and pair off with ones that match" (seed: u32) {
  var rng = random.new(seed)
  before = List.filled_by(rng.below(40), _ => model.any_sentence(edit rng))
  after = model.revised(before, edit rng)
  fates = Fates.of(before, after)
  (stayed, moved) = (model.stayed(before, after), model.moved(before, after))
  var old_fates = List.filled(before.size, Fate.unpaired)
  var new_fates = List.filled(after.size, Fate.unpaired)
  for (i, j) in stayed { (old_fates[i], new_fates[j]) = (:stayed(j), :stayed(i)) }
  for (i, j) in moved { (old_fates[i], new_fates[j]) = (:moved(j), :moved(i)) }
  expect fates.before == old_fates and fates.after == new_fates
  expect fates.unique.map(pair => (pair.row, pair.column)) == model.unique(before, after)

  (old_tally, new_tally) = (Tally.of(fates.before), Tally.of(fates.after))
  expect old_tally.stayed == stayed.size and new_tally.stayed == stayed.size
  expect old_tally.moved == moved.size and new_tally.moved == moved.size
  expect old_tally.unpaired == before.size - stayed.size - moved.size
  expect new_tally.unpaired == after.size - stayed.size - moved.size
}
