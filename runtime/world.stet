// What all the scripts of a run share.

import ./heap { Heap }
import ./index { prefetch_lead }
import ./ledger { Bell, Ledger, bell_count }
import ./values { Key }
import ./words { Word }

// A source's number is its position in `ledgers`.
pub data World { heap: Heap = Heap.new(), ledgers: Map<Text, Ledger> = Map(), last_bell: Bell = 0 }

pub fn World.source_number(edit self, name: Str) -> u32 {
  u32(@ledgers.position(name) else @ledgers.position_or_insert(name, Ledger.new(@next_bell())))
}

pub fn World.key_count(self) -> Int {
  var count = 0
  for _, ledger in @ledgers { count += ledger.size() }
  count
}

fn World.next_bell(edit self) -> Bell {
  @last_bell = (@last_bell + 1) % bell_count
  @last_bell
}

// Returns a source's next batch and the position of its first key, or none if it has no new keys.
pub fn World.send(edit self, source: Size) -> (List<Key>, Size)? {
  if @ledgers.value_at(source).sent == @ledgers.value_at(source).size() { return none }
  bell = @next_bell()
  first = @ledgers.value_at(source).send(bell)
  ledger = @ledgers.value_at(source)
  (List.filled_by(ledger.sent - first, at => @load_key(ledger.key_at(first + at))), first)
}

// A key that a script wants, and that its source's ledger didn't have.
pub data Request { source: u32, key: Word }

pub fn World.ask(edit self, requests: [Request]) {
  for at, request in requests {
    if requests.get(at + prefetch_lead) is some(later) {
      @ledgers.value_at(later.source).prefetch(later.key)
    }

    @ledgers.value_at(request.source).ask(request.key)
  }
}

pub fn World.load_key(self, key: Word) -> Key {
  if key.tag is :int { :int(key.bits) } else { :text(@heap.texts.get(key.bits)) }
}

pub fn World.is_same_key(self, stored: Word, key: Key) -> Bool {
  match key {
    :int(number) => stored == words.int(number)
    :text(text) => stored.tag is :text and @heap.texts.is_equal(stored.bits, text)
  }
}
