// Why an index finds each of its keys.

part of index

// Whether the slots and the Map lead to each of these keys, and to no other position.
spec fn is_table_of<K: Key + Plain + Hashed>(
  keys: [K],
  slots: [u32],
  crowded: Map<K, Size>,
) -> Bool {
  is_slot_count(slots.size)
    and keys.size * 2 <= slots.size
    and (every slot in slots { slot == 0 or 1 <= u64(slot) & mask_of(slots) <= keys.size })
    and (every key: K {
      if crowded.get(key) is some(position) { keys.get(position) == key }
    })
    and (every position, key in keys { is_filed_from(slots, crowded, key, position, 0) })
}

spec fn is_slot_count(count: Int) -> Bool {
  first_slot_count <= count <= 1 << 56 and u64(count) & u64(count - 1) == 0
}

spec fn mask_of(slots: [u32]) -> u64 { u64.wrap(slots.size - 1) }

// Where a search is after `n` probes, before that's masked.
spec fn probed(hash: u64, n: Int) -> u64 {
  if n <= 0 { hash } else { probed(hash, n - 1) +% stride(hash) }
}

spec fn slot_for(slots: [u32], hash: u64, n: Int) -> u32 {
  slots.get(Int(probed(hash, n) & mask_of(slots))) else 0
}

spec fn mark_for(slots: [u32], hash: u64) -> u64 { (hash >> 32) & ~mask_of(slots) }

// Whether a search that has made `n` probes will come to this position before an empty slot.
spec fn is_filed_from<K: Key + Plain + Hashed>(
  slots: [u32],
  crowded: Map<K, Size>,
  key: K,
  position: Int,
  n: Int,
) -> Bool {
  decreases max_probes - n

  if n >= max_probes { return crowded.has(key) }
  slot = u64(slot_for(slots, key.hash(), n))
  slot != 0
    and (slot ^ mark_for(slots, key.hash()) == position + 1
      or is_filed_from(slots, crowded, key, position, n + 1))
}

proof fn masking_can_wait(at: u64, step: u64, mask: u64) {
  require mask & (mask +% 1) == 0
  claim ((at & mask) +% step) & mask == (at +% step) & mask
}

// A slot's mark and its number have no bits in common.
proof fn slot_splits(hash: u64, mask: u64, number: u32) {
  spec mark = (hash >> 32) & ~mask
  spec slot = u64(u32(mark) | number)

  require mask & (mask +% 1) == 0, 0 < number <= mask

  claim slot != 0 and slot ^ mark == number and slot & mask == number
}

proof fn mark_comes_off(hash: u64, mask: u64, slot: u64) {
  spec number = slot ^ ((hash >> 32) & ~mask)

  require mask & (mask +% 1) == 0

  claim if number <= mask { number == slot & mask }
}

// Whether `after` has the same slots as `before`, except for those that were empty.
spec fn only_fills(before: [u32], after: [u32]) -> Bool {
  after.size == before.size and every at, slot in before { slot == 0 or after[at] == slot }
}

proof fn stays_filed<K: Key + Plain + Hashed>(
  slots: [u32],
  later_slots: [u32],
  crowded: Map<K, Size>,
  later_crowded: Map<K, Size>,
  key: K,
  position: Int,
  n: Int,
) {
  require only_fills(slots, later_slots), not crowded.has(key) or later_crowded.has(key)
  require is_filed_from(slots, crowded, key, position, n)
  claim is_filed_from(later_slots, later_crowded, key, position, n)
  decreases max_probes - n

  if n < max_probes and is_filed_from(slots, crowded, key, position, n + 1) {
    stays_filed(slots, later_slots, crowded, later_crowded, key, position, n + 1)
  }
}

proof fn passes_full_slots<K: Key + Plain + Hashed>(
  slots: [u32],
  crowded: Map<K, Size>,
  key: K,
  position: Int,
  count: Int,
) {
  require 0 <= count <= max_probes, every n in 0..count { slot_for(slots, key.hash(), n) != 0 }
  require is_filed_from(slots, crowded, key, position, count)
  claim is_filed_from(slots, crowded, key, position, 0)

  if count > 0 { passes_full_slots(slots, crowded, key, position, count - 1) }
}

// A new key goes in the first empty slot that its search comes to.
proof fn filling_files<K: Key + Plain + Hashed>(
  keys: [K],
  slots: [u32],
  filled: [u32],
  crowded: Map<K, Size>,
  key: K,
  count: Int,
) {
  spec at = Int(probed(key.hash(), count) & mask_of(slots))

  require is_table_of(keys, slots, crowded), keys.size * 2 < slots.size, 0 <= count < max_probes
  require every n in 0..count { slot_for(slots, key.hash(), n) != 0 }
  require at < slots.size, slots[at] == 0, keys.size + 1 <= u32.max_value()
  require filled == slots.with_item_at(at, u32(mark_for(slots, key.hash())) | u32(keys.size + 1))

  claim is_table_of(keys + [key], filled, crowded)

  prove every position, known in keys { is_filed_from(filled, crowded, known, position, 0) } by {
    stays_filed(slots, filled, crowded, crowded, known, position, 0)
  }

  slot_splits(key.hash(), mask_of(slots), u32(keys.size + 1))
  prove slot_for(filled, key.hash(), count) == filled[at]
  passes_full_slots(filled, crowded, key, keys.size, count)
}

// Or else in the Map.
proof fn crowding_files<K: Key + Plain + Hashed>(
  keys: [K],
  slots: [u32],
  crowded: Map<K, Size>,
  added: Map<K, Size>,
  key: K,
) {
  require is_table_of(keys, slots, crowded), keys.size * 2 < slots.size
  require every n in 0..max_probes { slot_for(slots, key.hash(), n) != 0 }
  require added.get(key) == keys.size
  require every other: K { other == key or added.get(other) == crowded.get(other) }
  claim is_table_of(keys + [key], slots, added)

  prove every position, known in keys { is_filed_from(slots, added, known, position, 0) } by {
    stays_filed(slots, slots, crowded, added, known, position, 0)
  }

  passes_full_slots(slots, added, key, keys.size, max_probes)
}
