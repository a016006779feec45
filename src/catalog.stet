// A hash table of the new draft's sentences, which finds a sentence's kind.
//
// A slot has a kind in its low bits, and as much of the fingerprint as fits above them. That only
// narrows the search, and the texts always decide.
part proofs/catalog

import cores
import masks
import ./draft { Draft, joined }
import ./key_spec { key_of }
import ./keys { Padded }
import ./plain
import ./seaweed { Repeat }
import ./source { Window }

// A bucket is one vector, and fills from the front. If it's full, a search goes on to the next.
type Bucket = [u32; 16]

const kinds_per_bucket = 10
const empty = u32.max_value()

// A fingerprint's highest two bits choose its shard, and each shard is built on a core of its own.
const shard_shift = 30
const shard_count = 4

// A draft with fewer sentences isn't worth waking the cores for.
const min_shared_size = 4096

// How far ahead a loop over fingerprints asks for their buckets.
const prefetch_distance = 16

type Shard { buckets: List<Bucket>, kind_bits: Int where 0 <= it <= 32 }
  where 0 < buckets.size <= 1 << 32

pub type Catalog { shards: List<Shard>, pub readonly keys: ProofOnly<List<List<u8>>> }
  where shards.size == shard_count

// Whether it has the first column of each of its keys, and no others.
pub spec fn Catalog.is_right(self) -> Bool {
  every number, shard in @shards { shard.lists(@keys, number, @keys.size) }
}

// Whether these are the columns that have an earlier one's key, each with the first that has it.
pub spec fn are_repeats(repeats: [Repeat], known: [List<u8>]) -> Bool {
  are_right(repeats, known)
    and every column in 0..known.size { is_kind(known, column) or has_column(repeats, column) }
}

// Returns the catalog, and the sentences that are the same as an earlier one, in no fixed order.
//
// It has no claim, because a caller can't use one that's about files and has tasks below it. The
// prover reads it from `comparing.compare`.
pub fn Catalog.of(draft: Draft) -> (Catalog, List<Repeat>) {
  require draft.size <= plain.max_sentences

  numbers = List.filled_by(shard_count, number => u32(number))
  built = if draft.size < min_shared_size {
    numbers.map(number => Shard.of(draft, number))
  } else {
    cores.map(numbers, number => Shard.of(draft, number))
  }

  Catalog.join(built, proof_only(draft.keys()))
}

fn Catalog.join(
  take built: List<(Shard, List<Repeat>)>,
  known: ProofOnly<List<List<u8>>>,
) -> (Catalog, List<Repeat>) {
  spec are_built = every number, (shard, repeats) in old built {
    has_reached(shard, repeats, known, number, known.size)
  }

  claim result.0.keys == known
  claim if are_built { result.0.is_right() and are_repeats(result.1, known) }

  var shards = List<Shard>(), repeats = List<Repeat>()
  for _number, (shard, its_repeats) in take built {
    invariant if are_built {
      are_right(repeats, known) and every column in 0..known.size {
        shard_of(known, column) >= _number or is_kind(known, column) or has_column(repeats, column)
      }
    }

    shards.push(shard)
    repeats.append(its_repeats)
  }

  (Catalog { shards, keys: known }, repeats)
}

simd fn Shard.of(draft: Draft, number: u32) -> (Shard, List<Repeat>) {
  spec known = draft.keys()
  claim every text: List<u8> {
    if succeeds and draft.is_in(text) { has_reached(result.0, result.1, known, number, draft.size) }
  }

  runs = draft.fingerprints()
  var size = 0
  for fingerprints in runs {
    for first in 0..fingerprints.size by 64 {
      size += in_shard(fingerprints[first..], number).count_ones()
    }
  }

  var shard = Shard {
    buckets: List.filled(size / kinds_per_bucket + 1, [empty; 16]),
    kind_bits: draft.size.bit_width(),
  }

  var repeats = List<Repeat>(), run_start: Size = 0, windows = Windows {}
  spec var done = 0
  for _run, fingerprints in runs {
    invariant run_start == joined(runs[.._run]).size and done == run_start
    invariant every text: List<u8> {
      if draft.is_in(text) {
        windows.show(text) and has_reached(shard, repeats, known, number, done)
      }
    }

    proof run_is_in_place(runs, _run)
    prove every at in 0..fingerprints.size {
      fingerprints[at] == keys.fingerprint_of(known[run_start + at])
    }

    for first in 0..fingerprints.size by 64 {
      invariant done == run_start + min(first, fingerprints.size)
      invariant every text: List<u8> {
        if draft.is_in(text) {
          windows.show(text) and has_reached(shard, repeats, known, number, done)
        }
      }

      spec (start, end) = (run_start + first, run_start + min(first + 64, fingerprints.size))
      var rest = in_shard(fingerprints[first..], number)
      while rest != 0 {
        invariant start <= done <= end
        invariant every k in 0..64 {
          has_bit(rest, k) == (done <= start + k < end and shard_of(known, start + k) == number)
        }

        invariant every text: List<u8> {
          if draft.is_in(text) {
            windows.show(text) and has_reached(shard, repeats, known, number, done)
          }
        }

        at = first + masks.first_set_bit(rest)
        (column, fingerprint) = (u32(run_start + at), fingerprints[at])
        prove every other in done..column { shard_of(known, other) != number } by {
          prove not has_bit(rest, other - start)
        }

        proof other_shards_are_passed(shard, repeats, known, number, done, column)
        if not shard.add_if_plainly_new(column, fingerprint, proof_only(known))
            and shard.find_or_add(draft, column, fingerprint, edit windows) is some(kind) {
          repeat = Repeat { column, kind }
          proof repeats_join(repeats, [repeat])
          repeats.push(repeat)
        }

        rest = masks.clear_first_set_bit(rest)
        spec done = column + 1
      }

      prove every other in done..end { shard_of(known, other) != number } by {
        prove not has_bit(rest, other - start)
      }

      proof other_shards_are_passed(shard, repeats, known, number, done, end)
      spec done = end
    }

    run_start += fingerprints.size
  }

  prove runs[..runs.size] == runs
  (shard, repeats)
}

// Returns a bit for each of the first 64 fingerprints, which is set if it's in this shard.
inline fn in_shard(fingerprints: [u32], number: u32) -> u64 {
  claim every k in 0..64 {
    has_bit(result, k) == (k < fingerprints.size and fingerprints[k] >> shard_shift == number)
  }

  if fingerprints.size >= 64 {
    return masks.bitmask_x64(k => fingerprints[k] >> shard_shift == number)
  }

  var found = u64(0)
  for k, fingerprint in fingerprints {
    found |= u64(Int(fingerprint >> shard_shift == number)) << k
  }

  found
}

inline fn Shard.add_if_plainly_new(
  edit self,
  column: u32,
  fingerprint: u32,
  known: ProofOnly<List<List<u8>>>,
) -> Bool {
  proved require column < known.size and fingerprint == keys.fingerprint_of(known[column])
  spec number = fingerprint >> shard_shift
  claim if not result { identical(self, old self) }
  claim if result and (old self).lists(known, number, column) {
    is_kind(known, column) and @lists(known, number, column + 1)
  }

  home = @home(fingerprint)
  free = free_slots(@buckets[home])
  if free == 0 or @hits(@buckets[home], fingerprint) != 0 { return false }
  spec before = self
  proof key_is_ahead(self, known, known[column], column)
  @buckets[home][free.trailing_zeros()] = @tag(fingerprint) | column
  proof kind_is_added(before, self, known, column, home, free.trailing_zeros())
  true
}

// For reading the two sentences that may be the same.
data Windows { earlier: Window = Window(), later: Window = Window() }

simd fn Shard.find_or_add(
  edit self,
  draft: Draft,
  column: u32,
  fingerprint: u32,
  edit windows: Windows,
) -> u32? {
  spec known = draft.keys()
  spec number = fingerprint >> shard_shift
  proved require column < known.size and fingerprint == keys.fingerprint_of(known[column])
  claim every text: List<u8> {
    if succeeds
        and draft.is_in(text)
        and (old windows).show(text)
        and (old self).lists(known, number, column) {
      windows.show(text) and @lists(known, number, column + 1) and match result {
        some(kind) => known.find(known[column]) == kind
        none => is_kind(known, column)
      }
    }
  }

  var probe = @probe(fingerprint)
  proof key_is_ahead(self, known, known[column], column)
  while @next_hit(fingerprint, edit probe) is some(kind) {
    invariant every text: List<u8> {
      if draft.is_in(text) and (old windows).show(text) and @lists(known, number, column) {
        windows.show(text) and @has_key_ahead(probe, known, known[column], column)
      }
    }

    draft.fetch(kind, edit windows.earlier)
    draft.fetch(column, edit windows.later)
    (earlier, later) = (draft.fetched(kind, windows.earlier), draft.fetched(column, windows.later))
    is_same = keys.is_same_sentence(earlier, later)
    prove if @lists(known, number, column) { kind < column and is_kind(known, kind) }

    // Comparing the two as they're written decides whether their keys are equal.
    prove every text: List<u8> {
      if draft.is_in(text) and (old windows).show(text) and @lists(known, number, column) {
        is_same == (known[kind] == known[column])
      }
    }

    if is_same { return kind }
  }

  var at = @home(fingerprint)
  while free_slots(@buckets[at]) == 0 { at = @after(at) }

  spec before = self
  slot = free_slots(@buckets[at]).trailing_zeros()
  @buckets[at][slot] = @tag(fingerprint) | column
  proof kind_is_added(before, self, known, column, at, slot)
  none
}

// Returns a sentence's kind, if the draft has it. The window is for reading the draft's text.
pub simd fn Catalog.find(
  self,
  draft: Draft,
  sentence: Padded,
  fingerprint: u32,
  edit window: Window,
) -> u32? {
  spec key = key_of(sentence.text())
  spec is_ready = @keys == draft.keys()
    and @is_right()
    and is_utf8(sentence.text())
    and fingerprint == keys.fingerprint_of(key)
  claim every text: List<u8> {
    if succeeds and draft.is_in(text) and (old window).shows(text) and is_ready {
      window.shows(text) and match result {
        some(kind) => @keys.find(key) == kind
        none => @keys.find(key) is none
      }
    }
  }

  shard = @shards[fingerprint >> shard_shift]
  var probe = shard.probe(fingerprint)
  proof key_is_ahead(shard, @keys, key, @keys.size)
  while shard.next_hit(fingerprint, edit probe) is some(kind) {
    invariant every text: List<u8> {
      if draft.is_in(text) and (old window).shows(text) and is_ready {
        window.shows(text) and shard.has_key_ahead(probe, @keys, key, @keys.size)
      }
    }

    draft.fetch(kind, edit window)
    is_same = keys.is_same_sentence(sentence, draft.fetched(kind, window))
    prove if is_ready { is_kind(@keys, kind) }

    if is_same { return kind }
  }

  none
}

// Returns the kind of each of another draft's sentences. Those that have none get `draft.size`.
pub fn Catalog.kinds_in(self, draft: Draft, other: Draft) -> List<u32> {
  require draft.size <= plain.max_sentences
  spec sought = other.keys()
  spec is_ready = @keys == draft.keys() and @is_right()
  claim every text: List<u8> {
    every other_text: List<u8> {
      if succeeds and draft.is_in(text) and other.is_in(other_text) and is_ready {
        are_kinds(result, sought, @keys)
      }
    }
  }

  runs = other.fingerprints()
  var kinds = List<u32>(), window = Window(), other_window = Window()
  for _run, fingerprints in runs {
    invariant kinds.size == joined(runs[.._run]).size and kinds.size <= sought.size
    invariant every text: List<u8> {
      every other_text: List<u8> {
        if draft.is_in(text) and other.is_in(other_text) and is_ready {
          window.shows(text)
            and other_window.shows(other_text)
            and are_kinds(kinds, sought[..kinds.size], @keys)
        }
      }
    }

    proof run_is_in_place(runs, _run)
    for fingerprint in fingerprints {
      other.fetch(kinds.size, edit other_window)
      sentence = other.fetched(kinds.size, other_window)
      kinds.push(@find(draft, sentence, fingerprint, edit window) else u32(draft.size))
    }
  }

  kinds
}

pub spec fn are_kinds(kinds: [u32], sought: [List<u8>], known: [List<u8>]) -> Bool {
  kinds.size == sought.size
    and every at, kind in kinds { kind == (known.find(sought[at]) else known.size) }
}

// How far a search has got: its bucket, and the hits there that it hasn't yet tried.
data Probe { at: Size, rest: u64 }

inline fn Shard.probe(self, fingerprint: u32) -> Probe {
  claim result == @probe_at(@home(fingerprint), fingerprint) and @can_go_on(result)

  @probe_at(@home(fingerprint), fingerprint)
}

inline fn Shard.probe_at(self, at: Size, fingerprint: u32) -> Probe {
  require at < @buckets.size

  Probe { at, rest: @hits(@buckets[at], fingerprint) }
}

// Returns the next kind that has this fingerprint's tag.
inline fn Shard.next_hit(self, fingerprint: u32, edit probe: Probe) -> u32? {
  proved require @can_go_on(probe)
  claim @can_go_on(probe)
  claim if result is some(kind) { @stores(kind) }
  claim every kind: u32 {
    if @is_ahead(old probe, fingerprint, kind) {
      result is some(hit) and (hit == kind or @is_ahead(probe, fingerprint, kind))
    }
  }

  while probe.rest == 0 {
    invariant @can_go_on(probe)
    invariant every kind: u32 {
      if @is_ahead(old probe, fingerprint, kind) { @is_ahead(probe, fingerprint, kind) }
    }

    if free_slots(@buckets[probe.at]) != 0 { return none }
    proof probe_finds_what_is_stored(self, @after(probe.at), fingerprint)
    probe = @probe_at(@after(probe.at), fingerprint)
  }

  kind = @buckets[probe.at][masks.first_set_bit(probe.rest)] & @kind_mask()
  proof entries_come_apart(self, fingerprint)
  probe.rest = masks.clear_first_set_bit(probe.rest)
  kind
}

// The kind that a sentence very likely has, given by the sentence's place in a list.
pub data Guess { at: Size, kind: u32 }

// Whether these are kinds, for sentences in order, and no sentence before `end` that's left out has
// the fingerprint of one.
pub spec fn are_guesses(
  guesses: [Guess],
  fingerprints: [u32],
  known: [List<u8>],
  end: Int,
) -> Bool {
  (every guess in guesses { is_kind(known, guess.kind) }) and every k in 0..guesses.size + 1 {
    from = if k == 0 { 0 } else { guesses[k - 1].at + 1 }
    to = if k == guesses.size { end } else { guesses[k].at }
    from <= to <= min(end, fingerprints.size)
      and every at in from..to { is_unknown(fingerprints[at], known) }
  }
}

pub spec fn is_kind(known: [List<u8>], column: Int) -> Bool {
  0 <= column < known.size and known.find(known[column]) == column
}

pub spec fn is_unknown(fingerprint: u32, known: [List<u8>]) -> Bool {
  every column in 0..known.size {
    not is_kind(known, column) or keys.fingerprint_of(known[column]) != fingerprint
  }
}

// Makes a guess for each fingerprint, unless it's certainly not in the draft.
pub simd fn Catalog.guess(self, fingerprints: [u32]) -> List<Guess> {
  claim if @is_right() { are_guesses(result, fingerprints, @keys, fingerprints.size) }

  var guesses = List.filled(fingerprints.size, Guess { at: 0, kind: 0 }), count = 0
  for at, fingerprint in fingerprints {
    invariant 0 <= count <= at and guesses.size == fingerprints.size
    invariant if @is_right() { are_guesses(guesses[..count], fingerprints, @keys, at) }

    if fingerprints.get(at + prefetch_distance) is some(later) {
      later_shard = @shards[later >> shard_shift]
      later_shard.buckets.prefetch(later_shard.home(later))
    }

    shard = @shards[fingerprint >> shard_shift]
    var probe = shard.probe(fingerprint)
    proof fingerprint_is_ahead(shard, @keys, fingerprint)
    bucket = shard.buckets[probe.at]
    if bucket[15] == empty {
      // Nothing predicts which sentences were rewritten, so this doesn't branch on it.
      guesses[count] = Guess {
        at,
        kind: bucket[probe.rest.trailing_zeros() % 16] & shard.kind_mask(),
      }

      count += Int(probe.rest != 0)
    } else if shard.next_hit(fingerprint, edit probe) is some(kind) {
      guesses[count] = Guess { at, kind }
      count += 1
    }
  }

  guesses.truncate(count)
  guesses
}

inline fn Shard.home(self, fingerprint: u32) -> Size {
  claim result < @buckets.size

  (Int(fingerprint % (1 << shard_shift)) * @buckets.size) >> shard_shift
}

fn Shard.after(self, bucket: Size) -> Size {
  if bucket + 1 == @buckets.size { 0 } else { bucket + 1 }
}

inline fn Shard.tag(self, fingerprint: u32) -> u32 { u32.wrap(u64(fingerprint) << @kind_bits) }
inline fn Shard.kind_mask(self) -> u32 { u32((u64(1) << @kind_bits) - 1) }

inline fn free_slots(bucket: Bucket) -> u16 {
  claim (result == 0) == is_full(bucket)
  claim result == 0 or (result.trailing_zeros() < 16 and bucket[result.trailing_zeros()] == empty)

  masks.bitmask_x16(k => bucket[k] == empty)
}

// Returns the slots that have this fingerprint's tag. No kind is all ones, so none is empty.
inline fn Shard.hits(self, bucket: Bucket, fingerprint: u32) -> u16 {
  claim every k in 0..64 {
    has_bit(result, k) == (k < 16 and bucket[k] ^ @tag(fingerprint) < @kind_mask())
  }

  (tag, kind_mask) = (@tag(fingerprint), @kind_mask())
  masks.bitmask_x16(k => bucket[k] ^ tag < kind_mask)
}
