// What all the scripts of a run share, and the batches that pass between them and the host.

import ./heap { Heap }
import ./index { prefetch_lead }
import ./ledger { Bell, Bells, Ledger, bell_count, failed }
import ./values { Key, Value }
import ./words { Word }

// The keys that a round wants from one data source. No other batch of the run has any of them.
pub type Batch { pub readonly source: Text, pub readonly keys: List<Key>, number: Size }

pub type Refusal = not_from_this_run | already_returned | wrong_answer_count

pub Refusal is Shown {
  fn text(self) -> Text {
    match self {
      :not_from_this_run => "this run didn't send that batch"
      :already_returned => "that batch has already been returned"
      :wrong_answer_count => "a batch needs exactly one answer for each of its keys"
    }
  }
}

// Where a batch's keys are in its source's ledger.
data Receipt { source: u32, first: u32, size: u32, is_returned: Bool = false }

// A source's number is its position in `ledgers`, and a batch's is its position in `receipts`.
pub type World {
  pub heap: Heap = Heap.new(),
  pub readonly ledgers: Map<Text, Ledger> = Map(),
  receipts: List<Receipt> = [],
  last_bell: Bell = 0,
}

pub fn World.new() -> World { World {} }

pub fn World.source_number(edit self, name: Str) -> u32 {
  u32(@ledgers.position(name) else @ledgers.position_or_insert(name, Ledger.new(@next_bell())))
}

pub fn World.key_count(self) -> Int {
  var count = 0
  for _, ledger in @ledgers { count += ledger.size() }
  count
}

fn World.next_bell(edit self) -> Bell {
  @last_bell = (@last_bell + 1) % bell_count
  @last_bell
}

// A key that a script wants, and that its source's ledger didn't have.
pub data Request { source: u32, key: Word }

pub fn World.ask(edit self, requests: [Request]) {
  for at, request in requests {
    if requests.get(at + prefetch_lead) is some(later) {
      @ledgers.value_at(later.source).prefetch(later.key)
    }

    @ledgers.value_at(request.source).ask(request.key)
  }
}

// Returns a batch for each source that has new keys.
pub fn World.send_all(edit self) -> List<Batch> {
  var batches = List<Batch>()
  for source in 0..@ledgers.size {
    if @ledgers.value_at(source).sent < @ledgers.value_at(source).size() {
      batches.push(@send(source))
    }
  }

  batches
}

fn World.send(edit self, source: Size) -> Batch {
  bell = @next_bell()
  first = @ledgers.value_at(source).send(bell)
  ledger = @ledgers.value_at(source)
  keys = List.filled_by(ledger.sent - first, at => @load_key(ledger.key_at(first + at)))
  @receipts.push(Receipt { source: u32(source), first: u32(first), size: u32(keys.size) })
  Batch { source: @ledgers.key_at(source), keys, number: @receipts.size - 1 }
}

// These two take a batch back, and return the bell to ring.
pub fn World.answer(edit self, batch: Batch, answers: [Value]) -> Bells fails Refusal {
  receipt = @open_receipt(batch)
  if answers.size != batch.keys.size { fail :wrong_answer_count }

  var rung: Bells = 0
  edit ledger = @ledgers.value_at(receipt.source)
  @heap.store_all(answers, (at, word) => { rung |= ledger.settle(receipt.first + at, word) })
  @receipts[batch.number].is_returned = true
  rung
}

pub fn World.give_up(edit self, batch: Batch) -> Bells fails Refusal {
  receipt = @open_receipt(batch)
  var rung: Bells = 0
  edit ledger = @ledgers.value_at(receipt.source)
  for at in 0..batch.keys.size { rung |= ledger.settle(receipt.first + at, failed) }
  @receipts[batch.number].is_returned = true
  rung
}

// Returns a batch's receipt, if this run sent just that batch and is waiting for it.
fn World.open_receipt(self, batch: Batch) -> Receipt fails Refusal {
  receipt = @receipts.get(batch.number) else fail :not_from_this_run
  if @ledgers.key_at(receipt.source) != batch.source or receipt.size != batch.keys.size {
    fail :not_from_this_run
  }

  ledger = @ledgers.value_at(receipt.source)
  for at, key in batch.keys {
    if not @is_same_key(ledger.key_at(receipt.first + at), key) { fail :not_from_this_run }
  }

  if receipt.is_returned { fail :already_returned }
  receipt
}

pub fn World.load_key(self, key: Word) -> Key {
  if key.tag is :int { :int(key.bits) } else { :text(@heap.texts.get(key.bits)) }
}

fn World.is_same_key(self, stored: Word, key: Key) -> Bool {
  match key {
    :int(number) => stored == words.int(number)
    :text(text) => stored.tag is :text and @heap.texts.is_equal(stored.bits, text)
  }
}
