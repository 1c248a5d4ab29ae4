// The values that scripts build.
//
// They aren't in the heap, which keeps everything until the run ends. Each is shared by whatever
// holds it, and is freed when the last of those lets go.

import ./bulk { Bulk, Scales }
import ./faults { Fault }
import ./heap { Heap }
import ./ropes { Rope }
import ./values { Value }
import ./words { Word }

// Any value. While a job is looking ahead, it or any of its parts may be a placeholder.
pub type Item = plain(Word) | list(Frozen<BuiltList>)

pub type BuiltList { pub readonly items: Rope<Item>, bulk: Bulk }

// A built value's word only gives its outline.
pub fn Item.word(self) -> Word {
  match self {
    :plain(word) => word
    :list(_) => words.outline(:list)
  }
}

fn Item.bulk(self, heap: Heap, edit scales: Scales) -> Bulk {
  match self {
    :plain(word) => scales.weigh(word, heap)
    :list(list) => list.bulk
  }
}

// allow(may-not-terminate): each time that this comes back to itself, it's for a part of the item.
pub fn Item.load(self, heap: Heap) -> Value {
  match self {
    :plain(word) => heap.load(word)
    :list(list) => :list(List.filled_by(list.items.size, at => list.items.get(at).load(heap)))
  }
}

fn BuiltList.push(edit self, take item: Item, heap: Heap, edit scales: Scales) fails Fault {
  @bulk = checked(@bulk.with(item.bulk(heap, edit scales)))
  @items.push(item)
}

fn checked(bulk: Bulk) -> Bulk fails Fault {
  if bulk.fits() { bulk } else { fail :too_large }
}

pub fn list_of(take items: List<Item>, heap: Heap, edit scales: Scales) -> Item fails Fault {
  var list = BuiltList { items: Rope.new(), bulk: bulk.empty }
  for item in take items { list.push(item, heap, edit scales) }
  :list(Frozen.of(list))
}
