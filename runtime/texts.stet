// A run's texts. Equal texts have the same id, so a script never reads a text's bytes.

part proofs/texts

import ./index { Hashed, Index, are_distinct, has_added, mix }

pub type TextId = u32

const entry_size = 16
const max_short = entry_size - 1

// A short text's bytes, padded with zeros, and then its size in the last byte. A longer text has
// its position in `long` in place of the bytes.
data Entry { low: u64, high: u64 }

const long_mark: u64 = entry_size << 56

Entry is Hashed {
  inline fn hash(self) -> u64 { mix(mix(@low, @high), 0) }
}

pub type Texts {
  entries: List<u8>,
  index: Index<Entry>,
  long: Set<Text>,
  // Each text, at its id.
  pub readonly all: ProofOnly<List<Text>>,
}
  claim are_distinct(@all)
  // The entries and the index hold just those texts.
  claim @index.is_sound() and @index.keys.size == @all.size
  claim @entries.size == entry_size * @all.size
  claim every id, entry in @index.keys { has_entry(@entries, id, entry) }
  claim every id, text in @all { stands_for(@index.keys[id], text, @long) }

pub fn Texts.new() -> Texts {
  claim result.all.is_empty()

  Texts { entries: [], index: Index.new(), long: Set(), all: proof_only([]) }
}

pub inline fn Texts.intern(edit self, text: Str) -> TextId {
  claim has_added(@all, old @all, text, result)

  entry = if text.size <= max_short { short_entry(text) } else { long_entry(@add_long(text)) }
  prove every id, known in @all { (@index.keys[id] == entry) == (known == text) } by {
    entries_match_texts(@index.keys[id], known, entry, text, @long)
  }

  id = @index.position_or_insert(entry, known => entry_at(@entries, known))
  if id * entry_size == @entries.size {
    @entries.put_le64(entry.low)
    @entries.put_le64(entry.high)
    @all = proof_only(@all + [text])
  }

  u32(id)
}

pub inline fn Texts.find(self, text: Str) -> Size? {
  claim if result is some(id) { @all.get(id) == text } else { not @all.has(text) }

  entry = if text.size <= max_short {
    short_entry(text)
  } else {
    long_entry(try @long.position(text))
  }

  prove every id, known in @all { (@index.keys[id] == entry) == (known == text) } by {
    entries_match_texts(@index.keys[id], known, entry, text, @long)
  }

  @index.position(entry, known => entry_at(@entries, known))
}

pub inline fn Texts.prefetch(self, text: Str) {
  if text.size <= max_short { @index.prefetch(short_entry(text)) }
}

pub fn Texts.get(self, id: Int) -> Str {
  claim 0 <= id < @all.size and result == @all[id]

  entry = entry_at(@entries, id)
  if entry.high == long_mark { return @long.key_at(Int(entry.low)) }
  bytes = @entries.chunk(id, entry_size)[..Int(entry.high >> 56)]
  proof reads_back(@entries, id, entry, @all[id])
  bytes.utf8() else panic("these bytes came from a text")
}

pub inline fn Texts.is_equal(self, id: Int, text: Str) -> Bool {
  claim 0 <= id < @all.size and result == (@all[id] == text)

  if text.size <= max_short {
    proof if 0 <= id < @all.size {
      entries_match_texts(@index.keys[id], @all[id], short_entry(text), text, @long)
    }

    entry_at(@entries, id) == short_entry(text)
  } else {
    @get(id) == text
  }
}

inline fn entry_at(entries: [u8], id: Int) -> Entry {
  claim has_entry(entries, id, result)

  bytes = entries.chunk(id, entry_size)
  Entry { low: bytes.load_le64(0), high: bytes.load_le64(8) }
}

inline fn short_entry(bytes: [u8]) -> Entry {
  require bytes.size <= max_short
  claim spells(result, bytes)

  size = u64(bytes.size) << 56
  if bytes.size < 8 { return Entry { low: bytes.load_le64_padded(), high: size } }

  // The last 8 bytes overlap the first 8. This shifts in two steps, since it may drop all of them.
  rest = bytes.load_le64(bytes.size - 8) >> 8 >> (8 * (max_short - bytes.size))
  Entry { low: bytes.load_le64(0), high: rest | size }
}

fn long_entry(position: Size) -> Entry { Entry { low: u64(position), high: long_mark } }

fn Texts.add_long(edit self, text: Str) -> Size {
  if @long.position(text) is some(known) { return known }
  @long.add(text)
  @long.size - 1
}
