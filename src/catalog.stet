// A hash table of the new draft's sentences, which finds a sentence's kind.
//
// A slot has a kind in its low bits, and as much of the fingerprint as fits above them. That only
// narrows the search, and the texts always decide.
import cores
import masks
import ./draft { Draft }
import ./keys { Padded }
import ./plain
import ./seaweed { Repeat }
import ./source { Window }

// A bucket is one vector, and fills from the front. If it's full, a search goes on to the next.
type Bucket = [u32; 16]

const kinds_per_bucket = 10
const empty = u32.max_value()

// A fingerprint's highest two bits choose its shard, and each shard is built on a core of its own.
const shard_shift = 30
const shard_count = 4

// A draft with fewer sentences isn't worth waking the cores for.
const min_shared_size = 4096

// How far ahead a loop over fingerprints asks for their buckets.
const prefetch_distance = 16

type Shard { buckets: List<Bucket>, kind_bits: Int where 0 <= it <= 32 }

pub type Catalog { shards: List<Shard> } where shards.size == shard_count

// Returns the catalog, and the sentences that are the same as an earlier one, in no fixed order.
pub fn Catalog.of(draft: Draft) -> (Catalog, List<Repeat>) {
  require draft.size <= plain.max_sentences

  numbers = List.filled_by(shard_count, number => u32(number))
  built = if draft.size < min_shared_size {
    numbers.map(number => Shard.of(draft, number))
  } else {
    cores.map(numbers, number => Shard.of(draft, number))
  }

  var shards = List<Shard>(), repeats = List<Repeat>()
  for (shard, its_repeats) in take built {
    shards.push(shard)
    repeats.append(its_repeats)
  }

  (Catalog { shards }, repeats)
}

simd fn Shard.of(draft: Draft, number: u32) -> (Shard, List<Repeat>) {
  runs = draft.fingerprints()
  var size = 0
  for fingerprints in runs {
    for first in 0..fingerprints.size by 64 {
      size += in_shard(fingerprints[first..], number).count_ones()
    }
  }

  var shard = Shard {
    buckets: List.filled(size / kinds_per_bucket + 1, [empty; 16]),
    kind_bits: draft.size.bit_width(),
  }

  var repeats = List<Repeat>(), run_start: Size = 0, windows = Windows {}
  for fingerprints in runs {
    for first in 0..fingerprints.size by 64 {
      var rest = in_shard(fingerprints[first..], number)
      while rest != 0 {
        at = first + masks.first_set_bit(rest)
        (column, fingerprint) = (u32(run_start + at), fingerprints[at])
        if not shard.add_if_plainly_new(column, fingerprint)
            and shard.find_or_add(draft, column, fingerprint, edit windows) is some(kind) {
          repeats.push(Repeat { column, kind })
        }

        rest = masks.clear_first_set_bit(rest)
      }
    }

    run_start += fingerprints.size
  }

  (shard, repeats)
}

// Returns a bit for each of the first 64 fingerprints, which is set if it's in this shard.
inline fn in_shard(fingerprints: [u32], number: u32) -> u64 {
  if fingerprints.size >= 64 {
    return masks.bitmask_x64(k => fingerprints[k] >> shard_shift == number)
  }

  var found = u64(0)
  for k, fingerprint in fingerprints {
    found |= u64(Int(fingerprint >> shard_shift == number)) << k
  }

  found
}

inline fn Shard.add_if_plainly_new(edit self, column: u32, fingerprint: u32) -> Bool {
  home = @home(fingerprint)
  free = free_slots(@buckets[home])
  if free == 0 or @hits(@buckets[home], fingerprint) != 0 { return false }
  @buckets[home][free.trailing_zeros()] = @tag(fingerprint) | column
  true
}

// For reading the two sentences that may be the same.
data Windows { earlier: Window = Window(), later: Window = Window() }

simd fn Shard.find_or_add(
  edit self,
  draft: Draft,
  column: u32,
  fingerprint: u32,
  edit windows: Windows,
) -> u32? {
  found = @first_hit(fingerprint, kind => {
    draft.fetch(kind, edit windows.earlier)
    draft.fetch(column, edit windows.later)
    keys.is_same_sentence(
      draft.fetched(kind, windows.earlier),
      draft.fetched(column, windows.later),
    )
  })

  if found is none {
    var at = @home(fingerprint)
    while free_slots(@buckets[at]) == 0 { at = @after(at) }
    @buckets[at][free_slots(@buckets[at]).trailing_zeros()] = @tag(fingerprint) | column
  }

  found
}

// Returns a sentence's kind, if the draft has it. The window is for reading the draft's text.
pub simd fn Catalog.find(
  self,
  draft: Draft,
  sentence: Padded,
  fingerprint: u32,
  edit window: Window,
) -> u32? {
  @shards[fingerprint >> shard_shift].first_hit(fingerprint, kind => {
    draft.fetch(kind, edit window)
    keys.is_same_sentence(sentence, draft.fetched(kind, window))
  })
}

inline fn Shard.first_hit<E>(self, fingerprint: u32, is_wanted: fn(u32) -> Bool fails E) -> u32? {
  var at = @home(fingerprint)
  loop {
    bucket = @buckets[at]
    var rest = u64(@hits(bucket, fingerprint))
    while rest != 0 {
      kind = bucket[masks.first_set_bit(rest)] & @kind_mask()
      if is_wanted(kind) { return kind }
      rest = masks.clear_first_set_bit(rest)
    }

    if free_slots(bucket) != 0 { return none }
    at = @after(at)
  }
}

// The kind that a sentence very likely has, given by the sentence's place in a list.
pub data Guess { at: Size, kind: u32 }

// Makes a guess for each fingerprint, unless it's certainly not in the draft.
pub simd fn Catalog.guess(self, fingerprints: [u32]) -> List<Guess> {
  var guesses = List.filled(fingerprints.size, Guess { at: 0, kind: 0 }), count = 0
  for at, fingerprint in fingerprints {
    if fingerprints.get(at + prefetch_distance) is some(later) {
      later_shard = @shards[later >> shard_shift]
      later_shard.buckets.prefetch(later_shard.home(later))
    }

    shard = @shards[fingerprint >> shard_shift]
    bucket = shard.buckets[shard.home(fingerprint)]
    hits = shard.hits(bucket, fingerprint)
    if bucket[15] == empty {
      // Nothing predicts which sentences were rewritten, so this doesn't branch on it.
      guesses[count] = Guess { at, kind: bucket[hits.trailing_zeros() % 16] & shard.kind_mask() }
      count += Int(hits != 0)
    } else if shard.first_hit(fingerprint, _ => true) is some(kind) {
      guesses[count] = Guess { at, kind }
      count += 1
    }
  }

  guesses.truncate(count)
  guesses
}

inline fn Shard.home(self, fingerprint: u32) -> Size {
  (Int(fingerprint % (1 << shard_shift)) * @buckets.size) >> shard_shift
}

fn Shard.after(self, bucket: Size) -> Size {
  if bucket + 1 == @buckets.size { 0 } else { bucket + 1 }
}

inline fn Shard.tag(self, fingerprint: u32) -> u32 { u32.wrap(u64(fingerprint) << @kind_bits) }
inline fn Shard.kind_mask(self) -> u32 { u32((u64(1) << @kind_bits) - 1) }
inline fn free_slots(bucket: Bucket) -> u16 { masks.bitmask_x16(k => bucket[k] == empty) }

// Returns the slots that have this fingerprint's tag. No kind is all ones, so none is empty.
inline fn Shard.hits(self, bucket: Bucket, fingerprint: u32) -> u16 {
  (tag, kind_mask) = (@tag(fingerprint), @kind_mask())
  masks.bitmask_x16(k => bucket[k] ^ tag < kind_mask)
}
