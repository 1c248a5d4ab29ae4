// What a register holds, and a list that packs those tightly.

import hint
import ./index { Hashed, mix }

pub type Tag = nothing | bool | int | text | list | record | placeholder

// This isn't a variant, so that it can be packed and unpacked with no branch on its tag. The bits
// are a bool's 0 or 1, an int, a text's id, or the address of a list or a record in the heap. A
// placeholder stands for a value that depends on an answer that hasn't come.
pub data Word { tag: Tag, bits: Int }

pub const nothing = Word { tag: :nothing, bits: 0 }
pub const placeholder = Word { tag: :placeholder, bits: 0 }

pub fn bool(truth: Bool) -> Word { Word { tag: :bool, bits: Int(truth) } }
pub fn int(number: Int) -> Word { Word { tag: :int, bits: number } }

// Hosts tend to number things in runs, so nearby numbers get nearby slots, and share cache lines.
pub Word is Hashed {
  inline fn hash(self) -> u64 {
    mix(u64.wrap(@bits >> 12), u64(Int(@tag))) +% u64(@bits & 4095)
  }
}

// A cell has a tag in its low 3 bits, and 29 signed bits above them.
const tag_bits = 3
const narrow_bits = 28

// The one value of a cell's tag that isn't a Tag. The rest of the cell is a position in `wide`.
const wide_tag = 7

// A list of words, in which most take 4 bytes.
pub type Cells {
  cells: List<i32> = [],
  // The words that don't fit in a cell. There's a list for each 2^28 cells, so that a position in
  // it always does fit.
  wide: List<List<Word>> = [],
}

pub fn Cells.new() -> Cells { Cells {} }

pub fn Cells.size(self) -> Size { @cells.size }

pub inline fn Cells.get(self, at: Int) -> Word {
  cell = @cells[at]
  (tag, bits) = (cell & wide_tag, Int(cell >> tag_bits))
  if tag != wide_tag { return Word { tag: Tag.all[tag], bits } }
  hint.cold_path()
  @wide[at >> narrow_bits][bits]
}

// Reads an int that's never negative, such as a size, without unpacking its tag.
pub inline fn Cells.get_count(self, at: Int) -> Int {
  cell = @cells[at]
  if cell & wide_tag != wide_tag { return cell >> tag_bits }
  hint.cold_path()
  @get(at).bits
}

// Starts to fetch the memory a little after a cell.
pub inline fn Cells.prefetch_after(self, at: Int) { @cells.prefetch(at +% 32) }

pub inline fn Cells.push(edit self, word: Word) { @cells.push(@pack(@cells.size, word)) }

// Adds cells that hold `nothing`, and returns the position of the first.
pub inline fn Cells.grow_by(edit self, count: Size) -> Size {
  first = @cells.size
  @cells.grow_by(count, 0)
  first
}

// A wide word's room isn't reused, so only set a cell that holds a narrow one.
pub inline fn Cells.set(edit self, at: Int, word: Word) { @cells[at] = @pack(at, word) }

inline fn Cells.pack(edit self, at: Int, word: Word) -> i32 {
  if -(1 << narrow_bits) <= word.bits < 1 << narrow_bits {
    i32(word.bits * (1 << tag_bits)) | i32(Int(word.tag))
  } else {
    @pack_wide(at, word)
  }
}

fn Cells.pack_wide(edit self, at: Int, word: Word) -> i32 {
  hint.no_inline()
  @wide.grow_to((at >> narrow_bits) + 1, [])
  edit words = @wide[at >> narrow_bits]
  words.push(word)
  i32((words.size - 1) << tag_bits) | wide_tag
}
