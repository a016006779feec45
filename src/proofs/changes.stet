// Why what holds of the sentences' kinds holds of the sentences.
part of changes

proof fn kinds_give_the_same_fates(
  fates: Fates,
  rows: [u32],
  columns: [u32],
  sought: [List<u8>],
  known: [List<u8>],
) {
  require are_kinds(rows, sought, known),
    are_kinds(columns, known, known),
    fates.pair_off(rows, columns)
  claim fates.pair_off(sought, known) and longest(rows, columns) == longest(sought, known)

  // Old sentences that have no kind share one number, but no new sentence has it.
  prove every row in 0..rows.size {
    every column in 0..columns.size {
      (rows[row] == columns[column]) == (sought[row] == known[column])
    }
  }

  plain.same_matches_give_same_count(rows, columns, 0, sought, known, rows.size, columns.size)
}
