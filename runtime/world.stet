// What all the scripts of a run share.

import ./heap { Heap }
import ./ledger { Ledger }
import ./values { Key }
import ./words { Word }

// A source's number is its position in `ledgers`.
pub data World { heap: Heap = Heap.new(), ledgers: Map<Text, Ledger> = Map() }

pub fn World.source_number(edit self, name: Str) -> u32 {
  u32(@ledgers.position_or_insert(name, Ledger.new()))
}

// A key that a script wants, and that its source's ledger didn't have.
pub data Request { source: u32, key: Word }

// How many requests ahead to fetch an index's memory.
const prefetch_lead = 16

pub fn World.ask(edit self, requests: [Request]) {
  for at, request in requests {
    if requests.get(at + prefetch_lead) is some(later) {
      @ledgers.value_at(later.source).prefetch(later.key)
    }

    @ledgers.value_at(request.source).ask(request.key)
  }
}

pub fn World.load_key(self, key: Word) -> Key {
  if key.tag is :int { :int(key.bits) } else { :text(@heap.texts.get(key.bits)) }
}

pub fn World.is_same_key(self, stored: Word, key: Key) -> Bool {
  match key {
    :int(number) => stored == words.int(number)
    :text(text) => stored.tag is :text and @heap.texts.is_equal(stored.bits, text)
  }
}
