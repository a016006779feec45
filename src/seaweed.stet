// Seaweed combing that skips the cells in which no strand can bend. plain.stet explains the grid.
//
// The rows are combed a batch at a time. Two drafts mostly match along one diagonal, so a batch
// leaves nearly every column as it was. The few that it may change are picked out, and only those
// are combed, by bands.stet.
//
// A sentence is known by its *kind*, which is the first column that has it. A row whose sentence
// isn't in the new draft would bend nothing, so callers leave it out.
part proofs/marking, proofs/picking

import masks
import ./bands { Tile }
import ./grid { Grid, whole }
import ./labels { Label, numbers }

// A column whose sentence is also in an earlier one.
pub data Repeat { column: u32, kind: u32 } where kind < column

// A kind that's in at least one column of this many is in most batches, so it's cheaper to treat
// all of its columns as matched than to mark them each time.
const common_one_in = 1024

// What a batch pays for each picked column, apart from its rows, measured in cells.
const cells_per_pick = 200

// Sets of columns have a bit for each. The columns are padded to whole words of those bits, with
// ones that match nothing.
pub type Comber<T: Label, lanes> {
  size: Size,
  kinds: List<T>,
  strands: List<T>,
  common: List<u64>,
  rare_repeats: List<Repeat>,  // In order of kind.
  has_rare_repeats: List<u64>,
  combed: ProofOnly<List<Int>> = proof_only([]),
  waiting: List<T> = [],
  batch_size: Size = cells_per_pick,

  // The rest is scratch space for one batch.
  matched: List<u64> = [],
  picked: List<T> = [],
  tile: Tile<T, lanes>,
}
  claim @size <= T.highest().to_size()
  claim @size <= @kinds.size and @kinds.size == @strands.size and @kinds.size == 64 * @common.size
  claim are_kinds(@kinds, @size)
  claim only_has_repeats(@kinds, @size, @common, @rare_repeats) and is_by_kind(@rare_repeats)
  claim every column in 0..@size {
    kind = @kinds[column].to_size()
    kind == column or is_indexed(column, kind, @common, @rare_repeats, @has_rare_repeats)
  }
  claim are_combed(@strands, @combed, numbers(@kinds[..@size]))

// The kind of each column.
pub spec fn Comber.columns(self) -> List<Int> { numbers(@kinds[..@size]) }

// The kinds of all the rows that it has been given.
pub spec fn Comber.rows(self) -> List<Int> { @combed + numbers(@waiting) }

// Whether each column's kind is the one that the repeats give it, or else its own number.
pub spec fn follow_repeats(columns: [Int], repeats: [Repeat]) -> Bool {
  (every repeat in repeats {
    repeat.column < columns.size and columns[repeat.column] == repeat.kind
  })
    and every column, kind in columns {
      kind == column or any repeat in repeats { repeat.column == column }
    }
}

// Whether these are the strands that leave the bottom of the two drafts' grid.
pub spec fn are_combed<T: Label>(strands: [T], rows: [Int], columns: [Int]) -> Bool {
  columns.size <= strands.size and every column in 0..columns.size {
    strands[column].to_size() == whole(rows, columns).bottom(column)
  }
}

pub fn Comber.new(size: Size, take repeats: List<Repeat>) -> Comber<T, lanes> {
  require size <= T.highest().to_size()
  claim result.rows() == [] and result.columns().size == size
  claim follow_repeats(result.columns(), repeats)

  words = size.ceil_div(64)
  var strands = List.filled(64 * words, T.highest())
  for column, edit strand in strands[..size] { strand = T.of(column + 1) }

  repeats.sort_by_int(repeat => Int(repeat.kind))
  kinds = kinds_from<T>(repeats, size, 64 * words)
  var common = List.filled(words, u64(0)), has_rare_repeats = List.filled(words, u64(0))
  var rare_repeats = List<Repeat>()
  spec var done = 0
  runs = repeats.chunks_by(repeat => repeat.kind)
  for _run, same in runs {
    invariant 0 <= done <= repeats.size
      and runs[_run..] == repeats[done..].chunks_by(repeat => repeat.kind)
    invariant only_has_repeats(kinds, size, common, rare_repeats) and is_by_kind(rare_repeats)
    invariant every earlier in rare_repeats {
      every at in done..repeats.size { earlier.kind <= repeats[at].kind }
    }

    invariant every at in 0..done {
      is_indexed(repeats[at].column, repeats[at].kind, common, rare_repeats, has_rare_repeats)
    }

    proof first_run(repeats[done..])
    prove done + same.size <= repeats.size and same == repeats[done..done + same.size]

    spec (had_common, had_rare) = (common, rare_repeats)
    if same.size >= size / common_one_in {
      for _at, repeat in same {
        invariant every column in 0..64 * words {
          if is_in(had_common, column) { is_in(common, column) }
        }

        invariant every at in done..done + _at { is_in(common, repeats[at].column) }

        add_column(edit common, repeat.column)
      }
    } else {
      add_column(edit has_rare_repeats, same[0].kind)
      rare_repeats.extend(same)
    }

    spec done += same.size
  }

  Comber { size, kinds, strands, common, rare_repeats, has_rare_repeats, tile: Tile.new() }
}

// Marking a batch's matches would miss some if the repeats disagreed, so this checks that they
// don't.
fn kinds_from<T: Label>(repeats: [Repeat], size: Size, padded_size: Size) -> List<T> {
  require size <= padded_size
  claim result.size == padded_size and are_kinds(result, size)
  claim follow_repeats(numbers(result[..size]), repeats)

  var kinds = List.filled_by(padded_size, column => T.of(column))
  for repeat in repeats {
    invariant every column in 0..size {
      kinds[column].to_size() == column or any other in repeats { other.column == column }
    }

    kinds[repeat.column] = T.of(repeat.kind)
  }

  agree = repeats.all(repeat => {
    kind = T.of(repeat.kind)
    repeat.column < size and kinds[repeat.column] == kind and kinds[repeat.kind] == kind
  })

  if not agree {
    panic("a repeat has one kind, which is the first column with its sentence")
  }

  kinds
}

spec fn is_in(set: [u64], at: Int) -> Bool {
  0 <= at < 64 * set.size and has_bit(set[at / 64], at % 64)
}

inline fn add_column(edit set: [u64], at: Size) {
  claim at < 64 * set.size
  claim every column in 0..64 * set.size {
    is_in(set, column) == (is_in(old set, column) or column == at)
  }

  set[at / 64] |= u64(1) << (at % 64)
}

inline fn has_column(set: [u64], at: Size) -> Bool {
  claim at < 64 * set.size and result == is_in(set, at)

  (set[at / 64] >> (at % 64)) & 1 == 1
}

// Combs the old draft's next sentences, given by their kinds.
pub fn Comber.add(edit self, rows: [u32]) {
  claim @rows() == (old self).rows() + numbers(rows) and @columns() == (old self).columns()

  var rest = rows
  while not rest.is_empty() {
    invariant @rows() + numbers(rest) == (old self).rows() + numbers(rows)

    batch = rest.first_items(@batch_size - @waiting.size)
    spec earlier = numbers(@waiting)
    for _at, kind in batch {
      invariant numbers(@waiting) == earlier + numbers(batch[.._at])

      @waiting.push(T.of(kind))
    }

    rest = rest[batch.size..]
    if @waiting.size == @batch_size { @comb_waiting() }
  }
}

// Returns the strand that leaves the bottom of each column.
pub fn Comber.finish(take self) -> List<T> {
  claim result.size == @columns().size and result.size <= T.highest().to_size()
  claim are_combed(result, @rows(), @columns())

  @comb_waiting()
  @strands.truncate(@size)
  take @strands
}

fn Comber.comb_waiting(edit self) {
  claim @waiting.is_empty() and @rows() == (old self).rows() and @columns() == (old self).columns()

  spec batch = Grid {
    rows: numbers(@waiting),
    kinds: @columns(),
    strands: numbers(@strands[..@size]),
  }

  spec all_rows = @rows()
  proof batch_carries_on(@combed, batch)
  @mark_matches()
  count = pick(@strands, @matched, @waiting.size, edit @picked, proof_only(batch))
  @tile.comb(@waiting, @picked[..count], @kinds, edit @strands, proof_only(batch))
  @waiting.clear()
  @combed = proof_only(all_rows)

  // More rows would share the cost of picking, but each would add a column for all the others.
  @batch_size = (cells_per_pick * (count + cells_per_pick)).isqrt()
}

// Marks every column that matches a waiting row, and perhaps some others.
fn Comber.mark_matches(edit self) {
  claim identical(self, Comber { ..old self, matched: @matched })
  claim every column in 0..@size {
    every row in @waiting { row != @kinds[column] or is_in(@matched, column) }
  }

  @matched.clear()
  @matched.extend(@common)
  for _done, row in @waiting {
    invariant is_marked_by_kind(@matched, @kinds, @size, @common)
    invariant every at in 0.._done { is_in(@matched, @waiting[at].to_size()) }

    kind = row.to_size()
    if has_column(@has_rare_repeats, kind) and not has_column(@matched, kind) {
      mark_repeats(@rare_repeats, kind, edit @matched)
    }

    add_column(edit @matched, kind)
  }
}

inline fn mark_repeats(repeats: [Repeat], kind: Size, edit matched: [u64]) {
  proved require is_by_kind(repeats)
  claim every repeat in repeats { repeat.kind != kind or is_in(matched, repeat.column) }
  claim every column in 0..64 * matched.size {
    keeps_or_repeats(old matched, matched, repeats, column)
  }

  first = repeats.partition_point(it => it.kind < kind)
  for repeat in repeats[first..] {
    if repeat.kind != kind { break }
    add_column(edit matched, repeat.column)
  }
}

// Lists the columns that a batch of rows may change, at the start of `picked`, and counts them.
//
// Every row starts with strand 0, and can only get another at a match. Call a row *loaded* while it
// has one. A column is left alone, and leaves the rows alone, in either of two cases:
// - It has no match and still has its own strand, which is higher than any that a row can bring.
// - No row is loaded, and the column has either no match or strand 0.
//
// A matched column whose strand isn't 0 loads at most one more row. An unmatched one whose strand
// is 0 unloads exactly one, if any is loaded. No other column adds to their number.
simd fn pick<T: Label>(
  strands: [T],
  matched: [u64],
  rows: Size,
  edit picked: List<T>,
  grid: ProofOnly<Grid>,
) -> Size {
  require strands.size == 64 * matched.size
  proved require rows == grid.rows.size and grid.width() <= strands.size and is_bounded(grid)
  proved require every column in 0..grid.width() {
    strands[column].to_size() == grid.strands[column]
  }

  proved require every column in 0..grid.width() {
    is_in(matched, column) or not is_matched(grid, column)
  }

  claim result <= picked.size and grid.has_busy_columns_in(numbers(picked[..result]), strands.size)

  var count: Size = 0, most_loaded = 0
  proof none_start_loaded(grid, rows)
  for word, matches in matched {
    invariant most_loaded >= 0
      and (64 * word > grid.width() or loaded(grid, rows, 64 * word) <= most_loaded)

    proof if most_loaded == 0 and matches == 0 {
      quiet_word_is_idle(grid, numbers(picked[..count]), 64 * word)
    }

    if most_loaded == 0 and matches == 0 { continue }
    first = 64 * word
    block = strands[first..first + 64]
    zeros = masks.bitmask_x64(k => block[k] == T.of(0))
    (loaders, unloaders) = (matches & ~zeros, zeros & ~matches)

    proof if most_loaded == 0 and loaders == 0 {
      quiet_word_is_idle(grid, numbers(picked[..count]), first)
    }

    if most_loaded == 0 and loaders == 0 { continue }

    spec load = Load { loaders, unloaders, at_start: most_loaded }
    proof load_is_a_bound(grid, load, first, 64)
    start = T.of(first)
    var chosen = matches | masks.bitmask_x64(k => block[k] <= start.plus(k))
    prove every k in 0..64 {
      has_bit(chosen, k) == (has_bit(matches, k) or strands[first + k].to_size() <= first + k)
    }

    if most_loaded > unloaders.count_ones() {
      proof load_stays_positive(load, 64)
      most_loaded = min(most_loaded - unloaders.count_ones() + loaders.count_ones(), rows)
    } else {
      chosen &= while_loaded(loaders, unloaders, edit most_loaded)
    }

    prove every k in 0..64 {
      if not has_bit(chosen, k) and first + k < grid.width() { grid.is_idle(first + k) }
    } by {
      column_is_idle(grid, first + k)
    }

    if picked.size < count + 64 { picked.grow_to(2 * count + 64, T.of(0)) }
    list_bits(chosen, start, edit picked[count..count + 64])
    proof word_is_listed(grid, picked, count, chosen, first, 64)
    count += chosen.count_ones()
  }

  count
}

// Returns the columns of one word at which some row may be loaded, and updates their number.
inline fn while_loaded(loaders: u64, unloaders: u64, edit most_loaded: Int) -> u64 {
  spec load = Load { loaders, unloaders, at_start: old most_loaded }
  proved require most_loaded >= 0
  claim most_loaded == load.at(64)
  claim every k in 0..64 {
    has_bit(result, k) or (load.at(k) == 0 and not has_bit(loaders, k))
  }

  var reached = if most_loaded > 0 { u64.max_value() } else { 0 }, ahead = u64.max_value()
  spec var done = 0
  loop {
    invariant 0 <= done <= 64 and most_loaded == load.at(done)
    invariant every k in 0..64 { has_bit(ahead, k) == (k >= done) }
    invariant every k in 0..done {
      has_bit(reached, k) or (load.at(k) == 0 and not has_bit(loaders, k))
    }

    invariant every k in done..64 { has_bit(reached, k) or most_loaded == 0 }

    changes = ahead & if most_loaded > 0 { loaders | unloaders } else { loaders }
    spec place = masks.first_set_bit(changes)
    prove every k in done..place {
      not has_bit(loaders, k) and (most_loaded == 0 or not has_bit(unloaders, k))
    }

    prove every k in done..place + 1 { load.at(k) == most_loaded }
    if changes == 0 { return reached }
    next = changes & (0 -% changes)
    ahead = ~(changes ^ (changes - 1))
    proof lowest_bit_masks(changes, loaders)
    spec done = place + 1
    if next & loaders != 0 {
      most_loaded += 1
      reached |= next | ahead
    } else {
      most_loaded -= 1
      if most_loaded == 0 { reached &= ~ahead }
    }
  }
}

// Lists the positions of a word's set bits, and may overwrite what's after them. It goes four at a
// time, since a loop that stopped at the last one would mispredict for nearly every word.
inline fn list_bits<T: Label>(word: u64, start: T, edit positions: [T]) {
  require positions.size == 64
  proved require start.to_size() % 64 == 0
  claim has_listed(positions, word, start.to_size(), 0)

  var rest = word
  for at in 0..64 by 4 {
    for k in 0..4 {
      invariant is_left(word, rest, at + k) and has_listed(positions, word, start.to_size(), rest)

      proof next_bit_is_next_in_rank(word, rest, at + k)
      positions[at + k] = start.plus(masks.first_set_bit(rest | (u64(1) << 63)))
      rest = masks.clear_first_set_bit(rest)
    }

    if rest == 0 { break }
  }
}
