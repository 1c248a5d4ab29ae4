// What all the scripts of a run share.

import ./heap { Heap }
import ./ledger { Ledger }
import ./values { Key }
import ./words { Word }

// A source's number is its position in `ledgers`.
pub data World { heap: Heap = Heap.new(), ledgers: Map<Text, Ledger> = Map() }

pub fn World.source_number(edit self, name: Str) -> u32 {
  u32(@ledgers.position_or_insert(name, Ledger.new()))
}

pub fn World.load_key(self, key: Word) -> Key {
  if key.tag is :int { :int(key.bits) } else { :text(@heap.texts.get(key.bits)) }
}

pub fn World.is_same_key(self, stored: Word, key: Key) -> Bool {
  match key {
    :int(number) => stored == words.int(number)
    :text(text) => stored.tag is :text and @heap.texts.is_equal(stored.bits, text)
  }
}
