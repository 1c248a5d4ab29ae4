// A hash table that finds where a key is in its owner's list. It takes 4 bytes a slot, since it
// doesn't hold the keys.

part proofs/index

pub trait Hashed { hash(self) -> u64 }

// The hashes have no secret seed, so someone could choose keys that collide. A key that finds this
// many slots taken goes in a Map, which has one.
const max_probes = 24

const first_slot_count = 8

// How many keys ahead to prefetch, in a loop that adds many.
pub const prefetch_lead = 16

// A search prefetches the slot this far on, for the keys that are numbered just after its own.
const slots_ahead = 48

pub type Index<K: Key + Plain> {
  // The count is a power of two. A slot is 0 if it's empty. Otherwise the bits that could number a
  // slot hold a position plus 1, and those above are from the key's hash.
  slots: List<u32>,
  crowded: Map<K, Size>,
  // How many keys it has. Their positions are the numbers below this.
  pub readonly size: Size,
  pub readonly keys: ProofOnly<List<K>>,
}

// Whether its keys all differ, and a search leads to each of them. That's so until `pass_over`.
pub spec fn Index.is_sound<K: Key + Plain + Hashed>(self) -> Bool {
  @keys.size == @size and are_distinct(@keys) and is_table_of(@keys, @slots, @crowded)
}

pub spec fn are_distinct<T: Exact + Equal>(items: [T]) -> Bool {
  every b in 0..items.size {
    every a in 0..b { items[a] != items[b] }
  }
}

// Whether `keys` has `key` at `position`, and is otherwise just as it was.
pub spec fn has_added<T: Exact + Equal>(keys: [T], before: [T], key: T, position: Int) -> Bool {
  if position == before.size {
    keys == before + [key]
  } else {
    keys == before and keys.get(position) == key
  }
}

pub fn Index.new<K: Key + Plain + Hashed>() -> Index<K> {
  claim result.is_sound() and result.keys.is_empty()

  Index { slots: List.filled(first_slot_count, 0), crowded: Map(), size: 0, keys: proof_only([]) }
}

pub inline fn Index.position<K: Key + Plain + Hashed>(
  self,
  key: K,
  key_at: fn(Size) -> K,
) -> Size? {
  claim if @is_sound() and every at, known in @keys { key_at(at) == known } {
    if result is some(at) { @keys.get(at) == key } else { not @keys.has(key) }
  }

  match @search(key.hash(), at => key_at(at) == key) {
    :at(position) => position
    :absent => none
    :crowded => @crowded.get(key)
  }
}

pub type Search = at(Size) | absent | crowded

// Looks only in the slots.
pub inline fn Index.search<K: Key + Plain + Hashed>(
  self,
  hash: u64,
  is_at: fn(Size) -> Bool,
) -> Search {
  claim if @is_sound() {
    match result {
      :at(position) => position < @size and is_at(position)
      :absent => every at, key in @keys { key.hash() != hash or not is_at(at) }
      :crowded => every at, key in @keys {
        key.hash() != hash or not is_at(at) or @crowded.has(key)
      }
    }
  }

  mask = u64(@slots.size - 1)
  mark = (hash >> 32) & ~mask
  var at = hash & mask, probes_left = max_probes
  loop {
    spec done = max_probes - probes_left

    invariant 0 <= done < max_probes
    invariant if @is_sound() { at == probed(hash, done) & mask }
    invariant if @is_sound() {
      every position, key in @keys {
        if key.hash() == hash and is_at(position) {
          is_filed_from(@slots, @crowded, key, position, done)
        }
      }
    }

    proof if @is_sound() { masking_can_wait(probed(hash, done), stride(hash), mask) }
    slot = u64(@slots[Int(at)])
    @slots.prefetch(Int(at) + slots_ahead)
    if slot == 0 { return :absent }
    proof if @is_sound() { mark_comes_off(hash, mask, slot) }
    if (slot ^ mark) <= mask and is_at(Int(slot ^ mark) - 1) { return :at(Int(slot ^ mark) - 1) }
    probes_left -= 1
    if probes_left == 0 { return :crowded }
    at = (at + stride(hash)) & mask
  }
}

// Starts to fetch the memory that a search for this key will read first.
pub inline fn Index.prefetch<K: Key + Plain + Hashed>(self, key: K) {
  (hash, mask) = (key.hash(), u64(@slots.size - 1))
  @slots.prefetch(Int(hash & mask))
  @slots.prefetch(Int((hash +% stride(hash)) & mask))
}

// Returns a key's position. A new key gets the next one, and the caller has to put it there.
pub inline fn Index.position_or_insert<K: Key + Plain + Hashed>(
  edit self,
  key: K,
  key_at: fn(Size) -> K,
) -> Size {
  claim if (old self).is_sound() and every at, known in old @keys { key_at(at) == known } {
    @is_sound() and has_added(@keys, old @keys, key, result)
  }

  if @size * 2 >= @slots.size { @grow(key_at) }
  @probe(key, at => key_at(at) == key)
}

// Gives the next position to a key that needn't be found again.
pub fn Index.pass_over(edit self) { @size += 1 }

inline fn Index.probe<K: Key + Plain + Hashed>(edit self, key: K, is_at: fn(Size) -> Bool) -> Size {
  spec is_ready = (old self).is_sound()
    and old @size * 2 < old @slots.size
    and every at, known in old @keys { is_at(at) == (known == key) }
  claim if is_ready { @is_sound() and has_added(@keys, old @keys, key, result) }
  claim @slots.size == old @slots.size

  (hash, mask) = (key.hash(), u64(@slots.size - 1))
  mark = u32((hash >> 32) & ~mask)
  var at = hash
  for done in 0..max_probes {
    invariant identical(self, old self) and at == probed(hash, done)
    invariant every n in 0..done { slot_for(@slots, hash, n) != 0 }
    invariant if is_ready {
      every position, known in @keys {
        if known == key { is_filed_from(@slots, @crowded, key, position, done) }
      }
    }

    edit slot = @slots[Int(at & mask)]
    if slot == 0 {
      @size += 1
      slot = mark | u32(@size)
      @keys = proof_only(@keys + [key])
      proof if is_ready {
        filling_files(old @keys, old @slots, @slots, @crowded, key, done)
      }

      return @size - 1
    }

    number = u64(slot ^ mark)
    proof if is_ready { mark_comes_off(hash, mask, slot) }
    prove if is_ready and number <= mask { 1 <= number <= @size }
    if number <= mask and is_at(Int(number) - 1) { return Int(number) - 1 }
    at = at +% stride(hash)
  }

  position = @crowd(key)
  proof if is_ready and not (old @keys).has(key) {
    crowding_files(old @keys, @slots, old @crowded, @crowded, key)
  }

  position
}

fn Index.crowd(edit self, key: K) -> Size {
  position = @crowded.get_or_insert(key, @size)
  if position == @size {
    @size += 1
    @keys = proof_only(@keys + [key])
  }

  position
}

fn Index.grow<K: Key + Plain + Hashed>(edit self, key_at: fn(Size) -> K) {
  spec is_ready = (old self).is_sound() and every at, known in old @keys { key_at(at) == known }
  claim if is_ready {
    @is_sound() and @keys == old @keys and @size * 2 < @slots.size
  }

  (count, slot_count) = (@size, @slots.size * 2)

  // The old slots are freed before the new ones are made.
  @slots = []
  @slots.grow_by(slot_count, 0)
  @crowded.clear()
  @size = 0
  @keys = proof_only([])
  for at in 0..count {
    invariant @slots.size == slot_count
    invariant if is_ready { @is_sound() and @keys == (old @keys)[..at] }

    if at + prefetch_lead < count { @prefetch(key_at(at + prefetch_lead)) }
    _ = @probe(key_at(at), _ => false)
    @size = at + 1
  }
}

// How far apart a key's slots are. It's odd, so they're all different.
inline fn stride(hash: u64) -> u64 { (hash >> 32) | 1 }

// Spreads the bits of two numbers over one.
pub inline fn mix(a: u64, b: u64) -> u64 {
  (left, right) = (a ^ 0x9e37_79b9_7f4a_7c15, b ^ 0xd6e8_feb8_6659_fd93)
  (left *% right) ^ left.mul_high(right)
}
