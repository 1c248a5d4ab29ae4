// What all the scripts of a run share.

import ./heap { Heap }
import ./ledger { Ledger, StoredKey }
import ./values { Key }

// A source's number is its position in `ledgers`.
pub data World { heap: Heap = Heap.new(), ledgers: Map<Text, Ledger> = Map() }

pub fn World.source_number(edit self, name: Str) -> u32 {
  u32(@ledgers.position_or_insert(name, Ledger.new()))
}

pub fn World.load_key(self, key: StoredKey) -> Key {
  match key {
    :int(number) => :int(number)
    :text(id) => :text(@heap.text(id))
  }
}
