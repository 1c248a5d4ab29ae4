// Why two texts have the same entry just if they're equal.

part of texts

spec fn has_entry(entries: [u8], id: Int, entry: Entry) -> Bool {
  0 <= id
    and (id + 1) * entry_size <= entries.size
    and entries.load_le64(id * entry_size) == entry.low
    and entries.load_le64(id * entry_size + 8) == entry.high
}

spec fn byte_of(number: u64, at: Int) -> u8 {
  if 0 <= at < 8 { u8.wrap(number >> (8 * at)) } else { 0 }
}

// Whether this is the entry of a short text that has these bytes.
spec fn spells(entry: Entry, bytes: [u8]) -> Bool {
  opaque

  entry.high >> 56 == bytes.size
    and (every at in 0..8 { byte_of(entry.low, at) == (bytes.get(at) else 0) })
    and (every at in 0..7 { byte_of(entry.high, at) == (bytes.get(8 + at) else 0) })
}

spec fn stands_for(entry: Entry, text: [u8], long: Set<Text>) -> Bool {
  if text.size <= max_short { return entry.high >> 56 == text.size and spells(entry, text) }
  entry.high == long_mark and entry.low < long.size and long.key_at(Int(entry.low)) == text
}

proof fn entries_match_texts(a: Entry, a_text: Str, b: Entry, b_text: Str, long: Set<Text>) {
  require stands_for(a, a_text, long), stands_for(b, b_text, long)
  claim (a == b) == (a_text == b_text)
}

proof fn reads_back(entries: [u8], id: Int, entry: Entry, text: [u8]) {
  require has_entry(entries, id, entry), text.size <= max_short, spells(entry, text)
  claim entries[id * entry_size..][..text.size] == text
}
