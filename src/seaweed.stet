// Seaweed combing that skips the cells in which no strand can bend. plain.stet explains the grid.
//
// The rows are combed a batch at a time. Two drafts mostly match along one diagonal, so a batch
// leaves nearly every column as it was. The few that it may change are picked out, and only those
// are combed, by bands.stet.
//
// A sentence is known by its *kind*, which is the first column that has it. A row whose sentence
// isn't in the new draft would bend nothing, so callers leave it out.
import masks
import ./bands { Tile }
import ./grid { Grid }
import ./labels { Label, numbers }
import ./plain

// A column whose sentence is also in an earlier one.
pub data Repeat { column: u32, kind: u32 }

// A kind that's in at least one column of this many is in most batches, so it's cheaper to treat
// all of its columns as matched than to mark them each time.
const common_one_in = 1024

// What a batch pays for each picked column, apart from its rows, measured in cells.
const cells_per_pick = 200

// Sets of columns have a bit for each. The columns are padded to whole words of those bits, with
// ones that match nothing.
pub type Comber<T: Label, lanes> {
  size: Size,
  kinds: List<T>,
  strands: List<T>,
  common: List<u64>,
  rare_repeats: List<Repeat>,  // In order of kind.
  has_rare_repeats: List<u64>,
  waiting: List<T> = [],
  batch_size: Size = cells_per_pick,

  // The rest is scratch space for one batch.
  matched: List<u64> = [],
  picked: List<T> = [],
  tile: Tile<T, lanes>,
}
  claim @size <= @kinds.size and @kinds.size == @strands.size

// The kind of each column.
pub spec fn Comber.columns(self) -> List<Int> { numbers(@kinds[..@size]) }

pub fn Comber.new(size: Size, take repeats: List<Repeat>) -> Comber<T, lanes> {
  require size <= T.highest().to_size()

  words = size.ceil_div(64)
  var kinds = List.filled_by(64 * words, column => T.of(column))
  var strands = List.filled(64 * words, T.highest())
  for column, edit strand in strands[..size] { strand = T.of(column + 1) }

  var common = List.filled(words, u64(0)), has_rare_repeats = List.filled(words, u64(0))
  var rare_repeats = List<Repeat>()
  repeats.sort_by_int(repeat => Int(repeat.kind))
  for same in repeats.chunks_by(repeat => repeat.kind) {
    for repeat in same { kinds[repeat.column] = T.of(repeat.kind) }
    if same.size >= size / common_one_in {
      for repeat in same { add_bit(edit common, repeat.column) }
    } else {
      add_bit(edit has_rare_repeats, same[0].kind)
      rare_repeats.extend(same)
    }
  }

  Comber { size, kinds, strands, common, rare_repeats, has_rare_repeats, tile: Tile.new() }
}

inline fn add_bit(edit set: [u64], at: Size) { set[at / 64] |= u64(1) << (at % 64) }
inline fn has_bit(set: [u64], at: Size) -> Bool { (set[at / 64] >> (at % 64)) & 1 == 1 }

// Combs the old draft's next sentences, given by their kinds.
pub fn Comber.add(edit self, rows: [u32]) {
  var rest = rows
  while not rest.is_empty() {
    batch = rest.first_items(@batch_size - @waiting.size)
    for kind in batch { @waiting.push(T.of(kind)) }
    rest = rest[batch.size..]
    if @waiting.size == @batch_size { @comb_waiting() }
  }
}

// Returns the strand that leaves the bottom of each column.
pub fn Comber.finish(take self) -> List<T> {
  @comb_waiting()
  @strands.truncate(@size)
  take @strands
}

fn Comber.comb_waiting(edit self) {
  spec batch = Grid {
    rows: numbers(@waiting),
    kinds: @columns(),
    strands: numbers(@strands[..@size]),
  }

  @mark_matches()
  count = pick(@strands, @matched, @waiting.size, edit @picked)
  @tile.comb(@waiting, @picked[..count], @kinds, edit @strands, proof_only(batch))
  @waiting.clear()

  // More rows would share the cost of picking, but each would add a column for all the others.
  @batch_size = (cells_per_pick * (count + cells_per_pick)).isqrt()
}

// Marks every column that matches a waiting row, and perhaps some others.
fn Comber.mark_matches(edit self) {
  @matched.clear()
  @matched.extend(@common)
  for row in @waiting {
    kind = row.to_size()
    if has_bit(@has_rare_repeats, kind) and not has_bit(@matched, kind) {
      for repeat in @rare_repeats[@rare_repeats.partition_point(it => it.kind < kind)..] {
        if repeat.kind != kind { break }
        add_bit(edit @matched, repeat.column)
      }
    }

    add_bit(edit @matched, kind)
  }
}

// Lists the columns that a batch of rows may change, at the start of `picked`, and counts them.
//
// Every row starts with strand 0, and can only get another at a match. Call a row *loaded* while it
// has one. A column is left alone, and leaves the rows alone, in either of two cases:
// - It has no match and still has its own strand, which is higher than any that a row can bring.
// - No row is loaded, and the column has either no match or strand 0.
//
// A matched column whose strand isn't 0 loads at most one more row. An unmatched one whose strand
// is 0 unloads exactly one, if any is loaded. No other column adds to their number.
simd fn pick<T: Label>(strands: [T], matched: [u64], rows: Size, edit picked: List<T>) -> Size {
  require strands.size == 64 * matched.size

  var count: Size = 0, most_loaded = 0
  for word, matches in matched {
    if most_loaded == 0 and matches == 0 { continue }
    first = 64 * word
    block = strands[first..first + 64]
    zeros = masks.bitmask_x64(k => block[k] == T.of(0))
    (loaders, unloaders) = (matches & ~zeros, zeros & ~matches)
    if most_loaded == 0 and loaders == 0 { continue }

    start = T.of(first)
    var chosen = matches | masks.bitmask_x64(k => block[k] <= start.plus(k))
    if most_loaded > unloaders.count_ones() {
      most_loaded = min(most_loaded - unloaders.count_ones() + loaders.count_ones(), rows)
    } else {
      chosen &= while_loaded(loaders, unloaders, edit most_loaded)
    }

    if picked.size < count + 64 { picked.grow_to(2 * count + 64, T.of(0)) }
    list_bits(chosen, start, edit picked[count..count + 64])
    count += chosen.count_ones()
  }

  count
}

// Returns the columns of one word at which some row may be loaded, and updates their number.
inline fn while_loaded(loaders: u64, unloaders: u64, edit most_loaded: Int) -> u64 {
  var reached = if most_loaded > 0 { u64.max_value() } else { 0 }, ahead = u64.max_value()
  loop {
    changes = ahead & if most_loaded > 0 { loaders | unloaders } else { loaders }
    if changes == 0 { return reached }
    next = changes & (0 -% changes)
    ahead = ~(changes ^ (changes - 1))
    if next & loaders != 0 {
      most_loaded += 1
      reached |= next | ahead
    } else {
      most_loaded -= 1
      if most_loaded == 0 { reached &= ~ahead }
    }
  }
}

// Lists the positions of a word's set bits, and may overwrite what's after them. It goes four at a
// time, since a loop that stopped at the last one would mispredict for nearly every word.
inline fn list_bits<T: Label>(word: u64, start: T, edit positions: [T]) {
  require positions.size == 64

  var rest = word
  for at in 0..64 by 4 {
    for k in 0..4 {
      positions[at + k] = start.plus(masks.first_set_bit(rest | (u64(1) << 63)))
      rest = masks.clear_first_set_bit(rest)
    }

    if rest == 0 { break }
  }
}

// The whole job on sentences that are in memory, which is how it's compared with the plain version.
// The command finds the kinds as it reads, and drives a Comber itself.
pub fn comb(before: [Str], after: [Str]) -> List<u32> {
  require after.size <= plain.max_sentences
  tested claim same as plain.comb

  (rows, repeats) = find_kinds(before, after)
  var comber = Comber<u32, 16>.new(after.size, repeats)
  comber.add(rows)
  comber.finish()
}

// Returns the kinds of the old sentences that are in the new draft, and the new draft's repeats.
pub fn find_kinds(before: [Str], after: [Str]) -> (List<u32>, List<Repeat>) {
  var kinds = Map<Str, u32>(), repeats = List<Repeat>()
  for column, sentence in after {
    kind = kinds.get_or_insert(sentence, u32(column))
    if kind != column { repeats.push(Repeat { column: u32(column), kind }) }
  }

  (before.filter_map(sentence => kinds.get(sentence)), repeats)
}
