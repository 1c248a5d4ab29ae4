// What a register holds, and a list that packs those tightly.

import ./index { Hashed, mix }

// The order matters to the tests on packed words, below and in quick.stet.
pub type Tag = int | text | bool | nothing | list | record | placeholder

// This isn't a variant, so that it can be packed and unpacked with no branch on its tag. The bits
// are a bool's 0 or 1, an int, a text's id, or the address of a list or a record in the heap.
pub data Word { tag: Tag, bits: Int }

pub const nothing = Word { tag: :nothing, bits: 0 }

// Stands for a value that depends on an answer that hasn't come.
pub const placeholder = Word { tag: :placeholder, bits: 0 }

pub fn bool(truth: Bool) -> Word { Word { tag: :bool, bits: Int(truth) } }
pub fn int(number: Int) -> Word { Word { tag: :int, bits: number } }

// A *marker* is stored where a value could be, to say something else. It borrows the placeholder's
// tag, since a packed word has no other to spare, but it never gets into a register. Each of these
// has markers of its own, and says what their numbers mean: a key's answer (ledger.stet), a task's
// ending (tasks.stet), a request's key (world.stet) and a result's item (results.stet).
pub fn marker(number: Int) -> Word { Word { tag: :placeholder, bits: number } }

pub fn Word.is_marker(self) -> Bool { @tag is :placeholder }

pub fn Word.marker_number(self) -> Int? {
  if @is_marker() { @bits } else { none }
}

// A value that a script has built is kept beside its register, whose word is only an *outline* of
// it: its kind, and its size if it's a list. That has no packed form, so the quick interpreter
// leaves it alone.
const outline_bits = 1 << 62

pub fn outline(tag: Tag, size: Size = 0) -> Word { Word { tag, bits: outline_bits + size } }

pub fn Word.is_built(self) -> Bool { @bits >= outline_bits and @tag is not :int }
pub fn Word.is_built_list(self) -> Bool { @is_built() and @tag is :list }

// A word as one number, with its tag in the low 3 bits and its bits in the other 61.
pub type Packed = Int

const tag_bits = 3
const packed_bits = 60

// The one value of the low bits that isn't a Tag. In a cell, the rest is a position in `wide`.
const wide_tag = 7

// What `pack` gives for any word whose bits don't fit: a very large int, or a built value's
// outline. It doesn't say which word that was.
pub const unpackable: Packed = Int.min_value() + wide_tag

pub const unknown: Packed = placeholder.pack()

pub inline fn Word.pack(self) -> Packed {
  claim (result == unpackable) == not -(1 << packed_bits) <= @bits < 1 << packed_bits
  claim result == unpackable or (tag_of(result) == Int(@tag) and bits_of(result) == @bits)

  if -(1 << packed_bits) <= @bits < 1 << packed_bits {
    packed_int(@bits) | Int(@tag)
  } else {
    unpackable
  }
}

pub inline fn unpack(packed: Packed) -> Word {
  Word { tag: Tag.all[tag_of(packed)], bits: bits_of(packed) }
}

pub spec fn word_of(packed: Packed) -> Word? {
  if tag_of(packed) == wide_tag { none } else { unpack(packed) }
}

pub inline fn packed_int(number: Int) -> Packed { number * (1 << tag_bits) }

pub inline fn packed_bool(truth: Bool) -> Packed {
  claim word_of(result) == bool(truth)

  packed_int(Int(truth)) | Int(Tag.bool)
}

pub inline fn tag_of(packed: Packed) -> Int { packed & wide_tag }
pub inline fn bits_of(packed: Packed) -> Int { packed >> tag_bits }
pub inline fn has_tag(packed: Packed, tag: Tag) -> Bool { tag_of(packed) == Int(tag) }

pub inline fn are_ints(a: Packed, b: Packed) -> Bool {
  claim result == (has_tag(a, :int) and has_tag(b, :int))

  has_tag(a | b, :int)
}

pub inline fn is_key(packed: Packed) -> Bool { tag_of(packed) <= Int(Tag.text) }

pub Word is Hashed {
  inline fn hash(self) -> u64 { hash_of(Int(@tag), @bits) }
}

// Hosts tend to number things in runs, so nearby numbers get nearby slots, and share cache lines.
pub inline fn hash_of(tag: Int, bits: Int) -> u64 {
  mix(u64.wrap(bits >> 12), u64(tag)) +% u64(bits & 4095)
}

// A cell is a packed word that fits in 32 bits.
const narrow_bits = 28

pub inline fn Word.narrow(self) -> i32? {
  claim if result is some(cell) { tag_of(cell) == Int(@tag) and bits_of(cell) == @bits }

  if not -(1 << narrow_bits) <= @bits < 1 << narrow_bits { return none }
  i32(packed_int(@bits)) | i32(Int(@tag))
}

// How many cells `reserve` makes room for. After the last, it leaves the list to grow as any does.
const first_leap = 64
const leap_factor = 16
const last_leap = 1 << 22

// A list of words, in which most take 4 bytes.
pub type Cells {
  cells: List<i32> = [],
  // The words that don't fit in a cell. There's a list for each 2^28 cells, so that a position in
  // it always does fit.
  wide: List<List<Word>> = [],
  reserved: Size = 0,
}

// The word at a position. It's none if there's no such cell, or if that points to no wide word.
pub spec fn Cells.word_at(self, at: Int) -> Word? {
  opaque

  cell = Int(try @cells.get(at))
  if tag_of(cell) != wide_tag { return unpack(cell) }
  (try @wide.get(at >> narrow_bits)).get(bits_of(cell))
}

pub fn Cells.new() -> Cells { Cells {} }

// Whether it still has each word that `before` had.
pub spec fn Cells.keeps(self, before: Cells) -> Bool { @keeps_all_but(before, -1) }

pub spec fn Cells.keeps_all_but(self, before: Cells, changed: Int) -> Bool {
  every at in 0..before.size() {
    if at != changed and before.word_at(at) is not none { @word_at(at) == before.word_at(at) }
  }
}

pub fn Cells.size(self) -> Size { @cells.size }

pub inline fn Cells.get(self, at: Int) -> Word {
  claim @word_at(at) == result

  cell = @cells[at]
  (tag, bits) = (cell & wide_tag, Int(cell >> tag_bits))
  if tag != wide_tag { return Word { tag: Tag.all[tag], bits } }
  @wide[at >> narrow_bits][bits]
}

pub inline fn Cells.get_packed(self, at: Int) -> Packed {
  claim @word_at(at) is some(word) and result == word.pack()

  cell = Int(@cells[at])
  if tag_of(cell) != wide_tag { return cell }
  @wide[at >> narrow_bits][bits_of(cell)].pack()
}

// Reads an int that can be packed, such as a size.
pub inline fn Cells.get_count(self, at: Int) -> Int { bits_of(@get_packed(at)) }

// Starts to fetch the memory a little after a cell.
pub inline fn Cells.prefetch_after(self, at: Int) { @cells.prefetch(at +% 32) }

// Makes room in a list that may grow large. It leaps, since room that's never written takes no
// memory, and a new block can be one that an earlier run has freed, where one that grows can't.
pub inline fn Cells.reserve(edit self, more: Size) {
  claim @size() == (old self).size() and @keeps(old self)

  needed = @cells.size + more
  if @reserved < needed <= last_leap { @leap(needed) }
}

fn Cells.leap(edit self, needed: Int) {
  while @reserved < needed { @reserved = max(@reserved * leap_factor, first_leap) }
  var larger = List<i32>()
  larger.reserve_exact(@reserved)
  larger.extend(@cells)
  @cells = larger
}

pub inline fn Cells.push(edit self, word: Word) {
  claim @size() == (old self).size() + 1 and @keeps(old self)
  claim @word_at((old self).size()) == word

  @cells.push(@pack(@cells.size, word))
}

pub inline fn Cells.extend(edit self, more: [Word]) {
  claim @size() == (old self).size() + more.size and @keeps(old self)
  claim every at, word in more { @word_at((old self).size() + at) == word }

  for word in more { @push(word) }
}

// Adds `count` of the other's words, from the one at `first` on.
pub inline fn Cells.copy_from(edit self, other: Cells, first: Size, count: Size) {
  claim @size() == (old self).size() + count

  for at in first..first + count { @push(other.get(at)) }
}

// The same as `push`, but not inline, for a caller that seldom needs it.
pub fn Cells.push_any(edit self, word: Word) { @push(word) }

// Adds a word if it fits in a cell, and returns whether it did.
pub inline fn Cells.push_narrow(edit self, packed: Packed) -> Bool {
  claim @size() == (old self).size() + Int(result) and @keeps(old self)
  claim if result {
    packed != unpackable
      and (word_of(packed) is none or @word_at((old self).size()) == word_of(packed))
  }

  cell = i32.wrap(packed)
  if cell == packed { @cells.push(cell) }
  cell == packed
}

// Adds cells that hold 0, and returns the position of the first.
pub inline fn Cells.grow_by(edit self, count: Size) -> Size {
  claim result == (old self).size() and @size() == result + count and @keeps(old self)

  first = @cells.size
  @cells.grow_by(count, 0)
  first
}

// A wide word's room isn't reused, so only set a cell that holds a narrow one.
pub inline fn Cells.set(edit self, at: Int, word: Word) {
  claim @size() == (old self).size() and @keeps_all_but(old self, at)
  claim @word_at(at) == word

  @cells[at] = @pack(at, word)
}

// Adds cells that came from `narrow`, and returns the position of the first.
pub fn Cells.extend_narrow(edit self, more: [i32]) -> Size {
  @reserve(more.size)
  @cells.extend(more)
  @cells.size - more.size
}

inline fn Cells.pack(edit self, at: Int, word: Word) -> i32 {
  word.narrow() else @pack_wide(at, word)
}

fn Cells.pack_wide(edit self, at: Int, word: Word) -> i32 {
  @wide.grow_to((at >> narrow_bits) + 1, [])
  edit words = @wide[at >> narrow_bits]
  words.push(word)
  i32((words.size - 1) << tag_bits) | wide_tag
}

// The cells from `first` to `end`.
pub data Span { cells: read Cells, first: Size, end: Size }

pub inline fn Cells.span(self) -> Span { Span { cells: self, first: 0, end: @size() } }
