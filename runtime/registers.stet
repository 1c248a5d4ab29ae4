// A machine's registers.

import ./bytecode { Program }
import ./words { Cells, Packed, Word, huge, unpack }

pub type Registers {
  pub packed: List<Packed>,
  // The word of each register whose packed form is `huge`.
  huge_words: List<Word>,
}

pub fn Registers.new(program: Program) -> Registers {
  // There's always a register 0, which an op names in place of those that it doesn't use.
  count = max(program.frame_size + program.constants.size, 1)
  var registers = Registers {
    packed: List.filled(count, 0),
    huge_words: List.filled(count, words.nothing),
  }

  for at, constant in program.constants { registers.set(program.frame_size + at, constant) }
  registers
}

pub spec fn Registers.word_at(self, at: Int) -> Word? {
  packed = try @packed.get(at)
  if packed == huge { @huge_words.get(at) } else { words.word_of(packed) }
}

pub fn Registers.get(self, at: Int) -> Word {
  claim @word_at(at) == result

  if @packed[at] == huge { @huge_words[at] } else { unpack(@packed[at]) }
}

pub fn Registers.set(edit self, at: Int, word: Word) {
  claim @word_at(at) == word and @packed == (old @packed).with_item_at(at, word.pack())

  @packed[at] = word.pack()
  @huge_words[at] = word
}

spec fn is_copy(copied: Word?, original: Word?) -> Bool { original is none or copied == original }

// Adds the registers from `first` to `end` to the cells.
pub inline fn Registers.save(self, first: Size, end: Size, edit cells: Cells) {
  claim cells.size() == (old cells).size() + end - first and cells.keeps(old cells)
  claim every at in 0..end - first {
    is_copy(cells.word_at((old cells).size() + at), @word_at(first + at))
  }

  for at, packed in @packed[first..end] {
    if not cells.push_narrow(packed) { cells.push_any(@get(first + at)) }
  }
}

// Sets them again, from the cells that begin at `from`.
pub inline fn Registers.restore(edit self, first: Size, end: Size, cells: Cells, from: Size) {
  claim every at in 0..end - first { @word_at(first + at) == cells.word_at(from + at) }

  for at, edit packed in @packed[first..end] {
    packed = cells.get_packed(from + at)
    if packed == huge { @huge_words[first + at] = cells.get(from + at) }
  }
}
