// A machine's registers.

import ./built { Item }
import ./bytecode { Program }
import ./ropes { Rope }
import ./words { Cells, Packed, Word, unpack, unpackable }

pub type Registers {
  pub packed: List<Packed>,
  // The word of each register whose packed form is `unpackable`.
  unpackable_words: List<Word>,
  // The value of each register whose word is an outline. It's empty until something is built.
  built: List<Item> = [],
}

pub fn Registers.new(program: Program) -> Registers {
  // There's always a register 0, which an op names in place of those that it doesn't use.
  count = max(program.frame_size + program.constants.size, 1)
  var registers = Registers {
    packed: List.filled(count, 0),
    unpackable_words: List.filled(count, words.nothing),
  }

  for at, constant in program.constants { registers.set(program.frame_size + at, constant) }
  registers
}

pub spec fn Registers.word_at(self, at: Int) -> Word? {
  packed = try @packed.get(at)
  if packed == unpackable { @unpackable_words.get(at) } else { words.word_of(packed) }
}

pub fn Registers.get(self, at: Int) -> Word {
  claim @word_at(at) == result

  if @packed[at] == unpackable { @unpackable_words[at] } else { unpack(@packed[at]) }
}

pub fn Registers.set(edit self, at: Int, word: Word) {
  claim @word_at(at) == word and @packed == (old @packed).with_item_at(at, word.pack())

  @packed[at] = word.pack()
  @unpackable_words[at] = word
}

const no_item = Item.plain(words.nothing)

pub fn Registers.item(self, at: Int) -> Item {
  word = @get(at)
  if word.is_built() { @built[at] } else { :plain(word) }
}

// Whether the registers before `end` have the values that they had, except perhaps `changed`.
pub spec fn Registers.keeps_all_but(self, before: Registers, end: Int, changed: Int) -> Bool {
  every at in 0..end {
    if at != changed and before.word_at(at) is some(word) {
      @word_at(at) == word
        and if word.is_built() and at < before.built.size {
          identical(@built.get(at), before.built.get(at))
        }
    }
  }
}

// The same as `item`, for a register that's about to be written. It lets go of a built value.
pub fn Registers.take_item(edit self, at: Int) -> Item {
  word = @get(at)
  if word.is_built() { replace(edit @built[at], no_item) } else { :plain(word) }
}

// The items of the built list in a register.
pub fn Registers.list(self, at: Int) -> read Rope<Item> {
  :list(list) = @built[at] else panic("a register's outline is that of its value")
  list.items
}

pub fn Registers.put(edit self, at: Int, take item: Item) {
  @set(at, item.word())
  if item is :plain(_) { return }
  @built.grow_to(at + 1, no_item)
  @built[at] = item
}

pub fn Registers.has_built(self, first: Size, end: Size) -> Bool {
  not @built.is_empty() and (end - first).any_below(at => @get(first + at).is_built())
}

// Lets go of the built values that have been overwritten, or are beyond the part that's in use. The
// quick interpreter doesn't stop to do that.
pub fn Registers.sweep(edit self, in_use: Size) {
  @built.truncate(in_use)
  for at in 0..@built.size {
    if not @get(at).is_built() { @built[at] = no_item }
  }
}

// The values of a parked task that cells can't hold: those that it has emitted, and then the built
// ones in its frame. The frame marks the boundary, since it has one outline for each of the latter.
// A second list, or even a count, would make parked tasks larger. So only `stash` and `unstash`
// see the two together.
pub type Stash { emitted_then_built: List<Item> = [] }

pub fn Stash.new() -> Stash { Stash {} }

pub fn Stash.is_empty(self) -> Bool { @emitted_then_built.is_empty() }

// Puts the frame's built values away with what has been emitted. `save` only has their outlines.
pub inline fn Registers.stash(self, frame_size: Size, take emitted: List<Item>) -> Stash {
  var items = emitted
  for at in 0..min(frame_size, @built.size) {
    if @get(at).is_built() { items.push(@built[at]) }
  }

  Stash { emitted_then_built: items }
}

// Takes the built values back, once their outlines have been restored. Returns the emitted ones.
pub inline fn Registers.unstash(edit self, frame_size: Size, take stash: Stash) -> List<Item> {
  var items = take stash.emitted_then_built
  if items.is_empty() { return items }

  for at in reverse 0..frame_size {
    if @get(at).is_built() { @put(at, items.pop() else panic("each outline has a value")) }
  }

  items
}

spec fn is_copy(copied: Word?, original: Word?) -> Bool { original is none or copied == original }

// Adds the registers from `first` to `end` to the cells.
pub inline fn Registers.save(self, first: Size, end: Size, edit cells: Cells) {
  claim cells.size() == (old cells).size() + end - first and cells.keeps(old cells)
  claim every at in 0..end - first {
    is_copy(cells.word_at((old cells).size() + at), @word_at(first + at))
  }

  for at, packed in @packed[first..end] {
    if not cells.push_narrow(packed) { cells.push_any(@get(first + at)) }
  }
}

// Sets them again, from the cells that begin at `from`.
pub inline fn Registers.restore(edit self, first: Size, end: Size, cells: Cells, from: Size) {
  claim every at in 0..end - first { @word_at(first + at) == cells.word_at(from + at) }

  for at, edit packed in @packed[first..end] {
    packed = cells.get_packed(from + at)
    if packed == unpackable { @unpackable_words[first + at] = cells.get(from + at) }
  }
}
