// A hash table that finds where a key is in its owner's list. It takes 4 bytes a slot, since it
// doesn't hold the keys.

pub trait Hashed { hash(self) -> u64 }

// The hashes have no secret seed, so someone could choose keys that collide. A key that finds this
// many slots taken goes in a Map, which has one.
const max_probes = 24

const first_slot_count = 8

// How many keys ahead to prefetch, in a loop that adds many.
pub const prefetch_lead = 16

// A search prefetches the slot this far on, for the keys that are numbered just after its own.
const slots_ahead = 48

pub type Index<K: Key + Plain> {
  // The count is a power of two. A slot is 0 if it's empty. Otherwise the bits that could number a
  // slot hold a position plus 1, and those above are from the key's hash.
  slots: List<u32>,
  crowded: Map<K, Size>,
  // How many keys it has. Their positions are the numbers below this.
  pub readonly size: Size,
}

pub fn Index.new() -> Index<K> {
  Index { slots: List.filled(first_slot_count, 0), crowded: Map(), size: 0 }
}

pub inline fn Index.position<K: Key + Plain + Hashed>(
  self,
  key: K,
  key_at: fn(Size) -> K,
) -> Size? {
  match @search(key.hash(), at => key_at(at) == key) {
    :at(position) => position
    :absent => none
    :crowded => @crowded.get(key)
  }
}

pub type Search = at(Size) | absent | crowded

// Looks only in the slots.
pub inline fn Index.search(self, hash: u64, is_at: fn(Size) -> Bool) -> Search {
  mask = u64(@slots.size - 1)
  mark = (hash >> 32) & ~mask
  var at = hash & mask, probes_left = max_probes
  loop {
    slot = u64(@slots[Int(at)])
    @slots.prefetch(Int(at) + slots_ahead)
    if slot == 0 { return :absent }
    if (slot ^ mark) <= mask and is_at(Int(slot ^ mark) - 1) { return :at(Int(slot ^ mark) - 1) }
    probes_left -= 1
    if probes_left == 0 { return :crowded }
    at = (at + stride(hash)) & mask
  }
}

// Starts to fetch the memory that a search for this key will read first.
pub inline fn Index.prefetch<K: Key + Plain + Hashed>(self, key: K) {
  (hash, mask) = (key.hash(), u64(@slots.size - 1))
  @slots.prefetch(Int(hash & mask))
  @slots.prefetch(Int((hash +% stride(hash)) & mask))
}

// Returns a key's position. A new key gets the next one, and the caller has to put it there.
pub inline fn Index.position_or_insert<K: Key + Plain + Hashed>(
  edit self,
  key: K,
  key_at: fn(Size) -> K,
) -> Size {
  if @size * 2 >= @slots.size { @grow(key_at) }
  @probe(key, at => key_at(at) == key)
}

// Gives the next position to a key that needn't be found again.
pub fn Index.pass_over(edit self) { @size += 1 }

inline fn Index.probe<K: Key + Plain + Hashed>(edit self, key: K, is_at: fn(Size) -> Bool) -> Size {
  (hash, mask) = (key.hash(), u64(@slots.size - 1))
  mark = u32((hash >> 32) & ~mask)
  var at = hash
  for _ in 0..max_probes {
    edit slot = @slots[Int(at & mask)]
    if slot == 0 {
      @size += 1
      slot = mark | u32(@size)
      return @size - 1
    }

    number = u64(slot ^ mark)
    if number <= mask and is_at(Int(number) - 1) { return Int(number) - 1 }
    at = at +% stride(hash)
  }

  @crowd(key)
}

fn Index.crowd(edit self, key: K) -> Size {
  position = @crowded.get_or_insert(key, @size)
  if position == @size { @size += 1 }
  position
}

fn Index.grow<K: Key + Plain + Hashed>(edit self, key_at: fn(Size) -> K) {
  (count, slot_count) = (@size, @slots.size * 2)

  // The old slots are freed before the new ones are made.
  @slots = []
  @slots.grow_by(slot_count, 0)
  @crowded.clear()
  @size = 0
  for at in 0..count {
    if at + prefetch_lead < count { @prefetch(key_at(at + prefetch_lead)) }
    _ = @probe(key_at(at), _ => false)
    @size = at + 1
  }
}

// How far apart a key's slots are. It's odd, so they're all different.
inline fn stride(hash: u64) -> u64 { (hash >> 32) | 1 }

// Spreads the bits of two numbers over one.
pub inline fn mix(a: u64, b: u64) -> u64 {
  (left, right) = (a ^ 0x9e37_79b9_7f4a_7c15, b ^ 0xd6e8_feb8_6659_fd93)
  (left *% right) ^ left.mul_high(right)
}
