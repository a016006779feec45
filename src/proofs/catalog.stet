// What the hash table holds, and why a search finds it. `known` is the key of each column.
part of catalog

spec fn shard_of(known: [List<u8>], column: Int) -> Int {
  require 0 <= column < known.size

  keys.fingerprint_of(known[column]) >> shard_shift
}

spec fn is_full(bucket: Bucket) -> Bool {
  every k in 0..16 { bucket[k] != empty }
}

// Whether a search from one bucket gets as far as another. It may go round the end.
spec fn Shard.is_full_between(self, from: Int, to: Int) -> Bool {
  every at in 0..@buckets.size {
    is_between = if from <= to { from <= at < to } else { from <= at or at < to }
    not is_between or is_full(@buckets[at])
  }
}

spec fn Shard.leads_to(self, from: Int, entry: u32) -> Bool {
  any at in 0..@buckets.size {
    @is_full_between(from, at) and any k in 0..16 { @buckets[at][k] == entry }
  }
}

spec fn Shard.stores(self, kind: u32) -> Bool {
  any at in 0..@buckets.size {
    any k in 0..16 {
      @buckets[at][k] != empty and @buckets[at][k] & @kind_mask() == kind
    }
  }
}

spec fn Shard.can_find(self, known: [List<u8>], column: Int) -> Bool {
  require 0 <= column < known.size

  fingerprint = keys.fingerprint_of(known[column])
  column < @kind_mask() and @leads_to(@home(fingerprint), @tag(fingerprint) | u32(column))
}

// The shard has its own kinds from the first `done` columns, and no other columns.
spec fn Shard.lists(self, known: [List<u8>], number: Int, done: Int) -> Bool {
  done <= known.size <= @kind_mask()
    and (every at in 0..@buckets.size {
      every k in 0..16 {
        kind = @buckets[at][k] & @kind_mask()
        @buckets[at][k] == empty or (kind < done and is_kind(known, kind))
      }
    })
    and every column in 0..done {
      if is_kind(known, column) and shard_of(known, column) == number { @can_find(known, column) }
    }
}

spec fn are_right(repeats: [Repeat], known: [List<u8>]) -> Bool {
  every repeat in repeats {
    repeat.column < known.size and known.find(known[repeat.column]) == repeat.kind
  }
}

spec fn has_column(repeats: [Repeat], column: Int) -> Bool {
  any repeat in repeats { repeat.column == column }
}

// Each of the shard's columns before `done` is either in the table or among the repeats.
spec fn has_reached(
  shard: Shard,
  repeats: [Repeat],
  known: [List<u8>],
  number: Int,
  done: Int,
) -> Bool {
  shard.lists(known, number, done) and are_right(repeats, known) and every column in 0..done {
    shard_of(known, column) != number or is_kind(known, column) or has_column(repeats, column)
  }
}

spec fn Windows.show(self, text: [u8]) -> Bool { @earlier.shows(text) and @later.shows(text) }

spec fn Shard.can_go_on(self, probe: Probe) -> Bool {
  probe.at < @buckets.size and every k in 0..64 {
    if has_bit(probe.rest, k) { k < 16 and @buckets[probe.at][k] != empty }
  }
}

// Whether a search will still come to this kind.
spec fn Shard.is_ahead(self, probe: Probe, fingerprint: u32, kind: u32) -> Bool {
  entry = @tag(fingerprint) | kind
  probe.at < @buckets.size
    and kind < @kind_mask()
    and ((any k in 0..16 { has_bit(probe.rest, k) and @buckets[probe.at][k] == entry })
      or (is_full(@buckets[probe.at]) and @leads_to(@after(probe.at), entry)))
}

// If one of the first `done` columns has this key, a search will still come to it.
spec fn Shard.has_key_ahead(self, probe: Probe, known: [List<u8>], key: [u8], done: Int) -> Bool {
  kind = known.find(key) else return true
  kind >= done or (kind < @kind_mask() and @is_ahead(probe, keys.fingerprint_of(key), u32(kind)))
}

proof fn entries_come_apart(shard: Shard, fingerprint: u32) {
  spec (tag, mask) = (shard.tag(fingerprint), shard.kind_mask())
  claim empty ^ tag >= mask
  claim every kind: u32 {
    if kind < mask {
      (tag | kind) & mask == kind and (tag | kind) ^ tag < mask and (tag | kind) != empty
    }
  }
}

proof fn probe_finds_what_is_stored(shard: Shard, at: Size, fingerprint: u32) {
  require at < shard.buckets.size

  spec probe = shard.probe_at(at, fingerprint)
  claim shard.can_go_on(probe)
  claim every kind: u32 {
    if kind < shard.kind_mask() and shard.leads_to(at, shard.tag(fingerprint) | kind) {
      shard.is_ahead(probe, fingerprint, kind)
    }
  }
}

proof fn key_is_ahead(shard: Shard, known: [List<u8>], key: [u8], done: Int) {
  spec fingerprint = keys.fingerprint_of(key)
  claim if shard.lists(known, fingerprint >> shard_shift, done) {
    shard.has_key_ahead(shard.probe_at(shard.home(fingerprint), fingerprint), known, key, done)
  }

  probe_finds_what_is_stored(shard, shard.home(fingerprint), fingerprint)
}

proof fn fingerprint_is_ahead(shard: Shard, known: [List<u8>], fingerprint: u32) {
  claim if shard.lists(known, fingerprint >> shard_shift, known.size) {
    every column in 0..known.size {
      if is_kind(known, column) and keys.fingerprint_of(known[column]) == fingerprint {
        shard.is_ahead(
          shard.probe_at(shard.home(fingerprint), fingerprint),
          fingerprint,
          u32(column),
        )
      }
    }
  }

  probe_finds_what_is_stored(shard, shard.home(fingerprint), fingerprint)
}

// Filling the first free slot that a search comes to adds a kind, and loses none.
proof fn kind_is_added(
  before: Shard,
  after: Shard,
  known: [List<u8>],
  column: u32,
  at: Int,
  slot: Int,
) {
  require column < known.size, 0 <= at < before.buckets.size, 0 <= slot < 16

  spec fingerprint = keys.fingerprint_of(known[column])
  spec entry = before.tag(fingerprint) | column

  require before.buckets[at][slot] == empty, before.is_full_between(before.home(fingerprint), at)
  require after.kind_bits == before.kind_bits, after.buckets.size == before.buckets.size
  require every other in 0..before.buckets.size {
    every k in 0..16 {
      after.buckets[other][k]
        == if other == at and k == slot { entry } else { before.buckets[other][k] }
    }
  }

  spec number = fingerprint >> shard_shift
  claim if before.lists(known, number, column) and is_kind(known, column) {
    after.lists(known, number, column + 1)
  }

  if before.lists(known, number, column) and is_kind(known, column) {
    entries_come_apart(before, fingerprint)
    prove every other in 0..before.buckets.size {
      if is_full(before.buckets[other]) { is_full(after.buckets[other]) }
    }

    prove after.is_full_between(after.home(fingerprint), at) and after.buckets[at][slot] == entry
    prove after.can_find(known, column)
    prove every earlier in 0..column {
      if before.can_find(known, earlier) { after.can_find(known, earlier) }
    } by {
      entries_come_apart(before, keys.fingerprint_of(known[earlier]))
    }
  }
}

proof fn other_shards_are_passed(
  shard: Shard,
  repeats: [Repeat],
  known: [List<u8>],
  number: Int,
  start: Int,
  end: Int,
) {
  require 0 <= start <= end <= known.size,
    every column in start..end { shard_of(known, column) != number }
  claim if has_reached(shard, repeats, known, number, start) {
    has_reached(shard, repeats, known, number, end)
  }
}

proof fn repeats_join(first: [Repeat], second: [Repeat]) {
  claim every column: Int {
    has_column(first + second, column) == (has_column(first, column) or has_column(second, column))
  }
}

proof fn run_is_in_place(runs: [[u32]], number: Int) {
  require 0 <= number < runs.size

  spec start = joined(runs[..number]).size
  claim joined(runs[..number + 1]).size == start + runs[number].size
    and start + runs[number].size <= joined(runs).size
  claim every at in 0..runs[number].size { joined(runs)[start + at] == runs[number][at] }

  decreases runs.size

  if number < runs.size - 1 { run_is_in_place(runs[..runs.size - 1], number) }
}
