// How large a value is, and how large a script may make one.

import ./heap { Heap }
import ./words { Word }

pub const max_weight = 1_000_000
pub const max_levels = 100

pub data Bulk { weight: Int, depth: Int } where weight >= 1

// That of a list or a record that has no parts.
pub const empty = Bulk { weight: 1, depth: 1 }

pub fn of_text(size: Size) -> Bulk { Bulk { weight: 1 + size, depth: 0 } }

pub fn Bulk.fits(self) -> Bool { @weight <= max_weight and @depth <= max_levels }

// The bulk of a list or a record that has one more part.
pub fn Bulk.with(self, part: Bulk) -> Bulk {
  Bulk { weight: @weight + part.weight, depth: max(@depth, part.depth + 1) }
}

// A lighter value is about as quick to weigh again as to find.
const worth_noting = 32

// Weighs the values in the heap, which doesn't spend memory on their bulks. It notes the heavy ones
// by their addresses, since a loop may use the same answer in each pass.
pub type Scales { noted: Map<Int, Bulk> = Map() }

pub fn Scales.new() -> Scales { Scales {} }

// It's only exact for a value that fits. A placeholder has the least bulk that any value can.
pub fn Scales.weigh(edit self, word: Word, heap: Heap) -> Bulk {
  if word.tag is not :list | :record { return bulk_of(word, heap, max_levels) }
  if @noted.get(word.bits) is some(known) { return known }
  bulk = bulk_of(word, heap, max_levels)
  if bulk.weight >= worth_noting { @noted[word.bits] = bulk }
  bulk
}

// Stops as soon as the value is sure not to fit.
// allow(deep-input): it goes no deeper than `max_levels`.
fn bulk_of(word: Word, heap: Heap, levels_left: Size) -> Bulk {
  decreases levels_left

  count = match word.tag {
    :list => heap.size_of(word.bits)
    :record => heap.names(heap.shape(word.bits)).size
    :text => return of_text(heap.texts.get(word.bits).size)
    :int | :bool | :nothing | :placeholder => return Bulk { weight: 1, depth: 0 }
  }

  var bulk = empty
  if levels_left == 0 { return bulk }
  for at in 0..count {
    bulk = bulk.with(bulk_of(heap.part(word.bits, at), heap, levels_left - 1))
    if not bulk.fits() { break }
  }

  bulk
}
