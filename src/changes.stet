// The answer of `changes`, which says what was cut, moved and added.
import ./catalog { Catalog }
import ./draft { Draft }
import ./fates { Fates, Tally }
import ./plain
import ./report { Refusal }

pub fn answer(before: Draft, after: Draft) -> Text {
  if after.size > plain.max_sentences { fail Refusal.too_many_sentences }
  fates = fates_of(before, after)
  "{report.sizes(before.size, after.size)}\n{totals(fates)}\n"
}

fn fates_of(before: Draft, after: Draft) -> Fates {
  require after.size <= plain.max_sentences

  (catalog, _) = Catalog.of(after)
  Fates.of(catalog.kinds_in(after, before), catalog.kinds_in(after, after))
}

fn totals(fates: Fates) -> Text {
  (before, after) = (Tally.of(fates.before), Tally.of(fates.after))
  "{before.stayed} stayed, {before.moved} moved, {before.unpaired} cut, {after.unpaired} new."
}
