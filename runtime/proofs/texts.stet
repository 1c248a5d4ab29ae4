// Why two texts have the same entry just if they're equal.

part of texts

spec fn has_entry(entries: [u8], id: Int, entry: Entry) -> Bool {
  0 <= id
    and (id + 1) * entry_size <= entries.size
    and entries.load_le64(id * entry_size) == entry.low
    and entries.load_le64(id * entry_size + 8) == entry.high
}

spec fn byte_of(number: u64, at: Int) -> u8 {
  if 0 <= at < 8 { u8.wrap(number >> (8 * at)) } else { 0 }
}

// Whether this is the entry of a short text that has these bytes.
spec fn spells(entry: Entry, bytes: [u8]) -> Bool {
  opaque

  entry.high >> 56 == bytes.size
    and (every at in 0..8 { byte_of(entry.low, at) == (bytes.get(at) else 0) })
    and (every at in 0..7 { byte_of(entry.high, at) == (bytes.get(8 + at) else 0) })
}

spec fn stands_for(entry: Entry, text: [u8], long: Set<Text>) -> Bool {
  if text.size <= max_short { return entry.high >> 56 == text.size and spells(entry, text) }
  entry.high == long_mark and entry.low < long.size and long.key_at(Int(entry.low)) == text
}

proof fn entries_match_texts(a: Entry, a_text: Str, b: Entry, b_text: Str, long: Set<Text>) {
  require stands_for(a, a_text, long), stands_for(b, b_text, long)
  claim (a == b) == (a_text == b_text)

  if a_text.size <= max_short and b_text.size <= max_short {
    short_entries_match(a, a_text, b, b_text)
  }
}

proof fn short_entries_match(a: Entry, a_bytes: [u8], b: Entry, b_bytes: [u8]) {
  require a_bytes.size <= max_short,
    spells(a, a_bytes),
    b_bytes.size <= max_short,
    spells(b, b_bytes)
  claim (a == b) == (a_bytes == b_bytes)

  unfold spells(a, a_bytes)
  unfold spells(b, b_bytes)
  if a_bytes == b_bytes {
    same_bytes(a.low, b.low)
    same_bytes(a.high, b.high)
  }

  if a == b {
    prove every at in 0..a_bytes.size { a_bytes[at] == b_bytes[at] } by {
      if at < 8 {
        prove byte_of(a.low, at) == a_bytes[at]
      } else {
        prove byte_of(a.high, at - 8) == a_bytes[at]
      }
    }
  }
}

proof fn same_bytes(a: u64, b: u64) {
  require every at in 0..7 { byte_of(a, at) == byte_of(b, at) }
  require a >> 56 == b >> 56 or byte_of(a, 7) == byte_of(b, 7)
  claim a == b
}

proof fn loads_bytes(bytes: [u8], first: Int) {
  require 0 <= first, first + 8 <= bytes.size
  claim every at in 0..8 { byte_of(bytes.load_le64(first), at) == bytes[first + at] }
}

proof fn reads_back(entries: [u8], id: Int, entry: Entry, text: [u8]) {
  require has_entry(entries, id, entry), text.size <= max_short, spells(entry, text)
  claim entries[id * entry_size..][..text.size] == text

  unfold spells(entry, text)
  loads_bytes(entries, id * entry_size)
  loads_bytes(entries, id * entry_size + 8)
  prove every at in 0..text.size { entries[id * entry_size + at] == text[at] } by {
    if at < 8 {
      prove byte_of(entry.low, at) == text[at]
    } else {
      prove byte_of(entry.high, at - 8) == text[at]
    }
  }
}
