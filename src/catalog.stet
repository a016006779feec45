// A hash table of the new draft's sentences, which finds a sentence's kind.
//
// A slot has a kind in its low bits, and as much of the fingerprint as fits above them. That only
// narrows the search, and the texts always decide.
import masks
import ./draft { Draft }
import ./keys { Padded }
import ./plain
import ./seaweed { Repeat }
import ./source { Window }

// A bucket is one vector, and fills from the front. If it's full, a search goes on to the next.
type Bucket = [u32; 16]

const kinds_per_bucket = 10
const empty = u32.max_value()

// How far ahead a loop over fingerprints asks for their buckets.
const prefetch_distance = 8

pub type Catalog { buckets: List<Bucket>, kind_bits: Int where 0 <= it <= 32 }

// Returns the catalog, and the sentences that are the same as an earlier one.
pub fn Catalog.of(draft: Draft) -> (Catalog, List<Repeat>) {
  require draft.size <= plain.max_sentences

  var catalog = Catalog {
    buckets: List.filled(draft.size / kinds_per_bucket + 1, [empty; 16]),
    kind_bits: draft.size.bit_width(),
  }

  var repeats = List<Repeat>(), column: Size = 0, window = Window(), earlier_window = Window()
  for fingerprints in draft.fingerprints() {
    var rest = fingerprints
    loop {
      added = catalog.add_while_new(rest, column)
      (rest, column) = (rest[added..], column + added)
      fingerprint = rest.first() else break
      draft.fetch(column, edit window)
      match catalog.find(draft, draft.fetched(column, window), fingerprint, edit earlier_window) {
        some(kind) => repeats.push(Repeat { column: u32(column), kind })
        none => catalog.add(fingerprint, column)
      }

      (rest, column) = (rest[1..], column + 1)
    }
  }

  (catalog, repeats)
}

// Adds kinds from `first` on, until one needs a proper search. Returns how many it added.
simd fn Catalog.add_while_new(edit self, fingerprints: [u32], first: Size) -> Size {
  for at, fingerprint in fingerprints {
    @prefetch(fingerprints, at)
    home = @home(fingerprint)
    bucket = @buckets[home]
    free = free_slots(bucket)
    if free == 0 or @hits(bucket, fingerprint) != 0 { return at }
    @buckets[home][free.trailing_zeros()] = @tag(fingerprint) | u32(first + at)
  }

  fingerprints.size
}

fn Catalog.add(edit self, fingerprint: u32, kind: Size) {
  var at = @home(fingerprint)
  while free_slots(@buckets[at]) == 0 { at = @after(at) }
  @buckets[at][free_slots(@buckets[at]).trailing_zeros()] = @tag(fingerprint) | u32(kind)
}

// Returns a sentence's kind, if the draft has it. The window is for reading the draft's text.
pub fn Catalog.find(
  self,
  draft: Draft,
  sentence: Padded,
  fingerprint: u32,
  edit window: Window,
) -> u32? {
  @first_hit(fingerprint, kind => {
    draft.fetch(kind, edit window)
    keys.is_same_sentence(sentence, draft.fetched(kind, window))
  })
}

inline fn Catalog.first_hit<E>(self, fingerprint: u32, is_wanted: fn(u32) -> Bool fails E) -> u32? {
  var at = @home(fingerprint)
  loop {
    bucket = @buckets[at]
    var rest = u64(@hits(bucket, fingerprint))
    while rest != 0 {
      kind = bucket[masks.first_set_bit(rest)] & @kind_mask()
      if is_wanted(kind) { return kind }
      rest = masks.clear_first_set_bit(rest)
    }

    if free_slots(bucket) != 0 { return none }
    at = @after(at)
  }
}

// The kind that a sentence very likely has, given by the sentence's place in a list.
pub data Guess { at: Size, kind: u32 }

// Makes a guess for each fingerprint, unless it's certainly not in the draft.
pub simd fn Catalog.guess(self, fingerprints: [u32]) -> List<Guess> {
  var guesses = List.filled(fingerprints.size, Guess { at: 0, kind: 0 }), count = 0
  for at, fingerprint in fingerprints {
    @prefetch(fingerprints, at)
    bucket = @buckets[@home(fingerprint)]
    hits = @hits(bucket, fingerprint)
    if bucket[15] == empty {
      // Nothing predicts which sentences were rewritten, so this doesn't branch on it.
      guesses[count] = Guess { at, kind: bucket[hits.trailing_zeros() % 16] & @kind_mask() }
      count += Int(hits != 0)
    } else if @first_hit(fingerprint, _ => true) is some(kind) {
      guesses[count] = Guess { at, kind }
      count += 1
    }
  }

  guesses.truncate(count)
  guesses
}

inline fn Catalog.home(self, fingerprint: u32) -> Size {
  Int((u64(fingerprint) * u64(@buckets.size)) >> 32)
}

inline fn Catalog.prefetch(self, fingerprints: [u32], at: Size) {
  if fingerprints.get(at + prefetch_distance) is some(later) { @buckets.prefetch(@home(later)) }
}

fn Catalog.after(self, bucket: Size) -> Size {
  if bucket + 1 == @buckets.size { 0 } else { bucket + 1 }
}

inline fn Catalog.tag(self, fingerprint: u32) -> u32 { u32.wrap(u64(fingerprint) << @kind_bits) }
inline fn Catalog.kind_mask(self) -> u32 { u32((u64(1) << @kind_bits) - 1) }
inline fn free_slots(bucket: Bucket) -> u16 { masks.bitmask_x16(k => bucket[k] == empty) }

// Returns the slots that have this fingerprint's tag. No kind is all ones, so none is empty.
inline fn Catalog.hits(self, bucket: Bucket, fingerprint: u32) -> u16 {
  (tag, kind_mask) = (@tag(fingerprint), @kind_mask())
  masks.bitmask_x16(k => bucket[k] ^ tag < kind_mask)
}
