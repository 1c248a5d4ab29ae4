// The values that finished tasks emitted.

import ./built { Item }
import ./heap { Heap }
import ./values { Value }
import ./words { Word }

// A result is a list in the heap. Its built values aren't copied there, since they may share most
// of their parts. For each, the list has a marker, whose number is that value's position in
// `built`.
pub type Results { built: List<Item> = [] }

pub fn Results.new() -> Results { Results {} }

pub inline fn Results.store(edit self, emitted: [Item], edit heap: Heap) -> Word {
  heap.list_of(emitted.size, at => {
    if emitted[at] is :plain(word) { return word }
    @built.push(emitted[at])
    words.marker(@built.size - 1)
  })
}

pub inline fn Results.load(self, list: Word, heap: Heap) -> List<Value> {
  List.filled_by(heap.size_of(list.bits), at => {
    word = heap.part(list.bits, at)
    if word.marker_number() is some(position) {
      @built[position].load(heap)
    } else {
      heap.load(word)
    }
  })
}
