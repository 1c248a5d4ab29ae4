// What all the scripts of a run share, and the batches that pass between them and the host.

part proofs/world

import ./heap { Heap }
import ./index { prefetch_lead }
import ./ledger { Bell, Bells, Ledger, bell_count, failed }
import ./texts { TextId }
import ./values { Key, Value }
import ./words { Word }

// The keys that a round wants from one data source. No other batch of the run has any of them.
pub type Batch { pub readonly source: Text, pub readonly keys: List<Key>, number: Size }

pub type Refusal = not_from_this_run | already_returned | wrong_answer_count

pub Refusal is Shown {
  fn text(self) -> Text {
    match self {
      :not_from_this_run => "this run didn't send that batch"
      :already_returned => "that batch has already been returned"
      :wrong_answer_count => "a batch needs exactly one answer for each of its keys"
    }
  }
}

// Where a batch's keys are in its source's ledger.
data Receipt { source: u32, first: u32, size: u32, is_returned: Bool = false }

// A source's number is its position in `ledgers`, and a batch's is its position in `receipts`.
pub type World {
  pub readonly heap: Heap = Heap.new(),
  pub readonly ledgers: Map<Text, Ledger> = Map(),
  receipts: List<Receipt> = [],
  last_bell: Bell = 0,
  // Every batch that has gone to the host, in order.
  pub readonly sent: ProofOnly<List<Batch>> = proof_only([]),
}
  claim has_no_key_twice(@sent)
  claim @receipts.size == @sent.size and are_in_order(@receipts)
  claim every number, batch in @sent {
    batch.number == number and is_receipt_for(@receipts[number], batch, @ledgers, @heap.texts.all)
  }
  claim every method { @follows(old self) }

// No source is asked for one key twice, in one of these batches or in two.
pub spec fn has_no_key_twice(batches: [Batch]) -> Bool {
  every a, earlier in batches {
    every b, later in batches {
      every i, key in earlier.keys {
        every j, other in later.keys {
          if earlier.source == later.source and key == other { a == b and i == j }
        }
      }
    }
  }
}

// Each source keeps its number and its ledger, and each text keeps its id.
pub spec fn World.follows(self, before: World) -> Bool {
  before.heap.texts.all.is_prefix_of(@heap.texts.all)
    and before.ledgers.size <= @ledgers.size
    and every source in 0..before.ledgers.size {
      @ledgers.key_at(source) == before.ledgers.key_at(source)
        and @ledgers.value_at(source).follows(before.ledgers.value_at(source))
    }
}

// Whether this is a key's word, in a run that has these texts.
pub spec fn is_word_for(word: Word, key: Key, texts: [Text]) -> Bool {
  match key {
    :int(number) => word.tag is :int and word.bits == number
    :text(text) => word.tag is :text and texts.get(word.bits) == text
  }
}

// Whether a batch has just these keys, in order.
pub spec fn has_keys(batch: Batch, words: [Word], texts: [Text]) -> Bool {
  batch.keys.size == words.size
    and every at, key in batch.keys { is_word_for(words[at], key, texts) }
}

pub fn World.new() -> World {
  claim result.sent.is_empty()

  World {}
}

pub inline fn World.store(edit self, value: Value) -> Word { @heap.store(value) }

pub fn World.intern(edit self, text: Str) -> TextId { @heap.intern(text) }

pub fn World.list_of(edit self, items: [Word]) -> Word { @heap.list_of(items) }

pub fn World.source_number(edit self, name: Str) -> u32 {
  u32(@ledgers.position(name) else @ledgers.position_or_insert(name, Ledger.new(@next_bell())))
}

pub fn World.key_count(self) -> Int {
  var count = 0
  for _, ledger in @ledgers { count += ledger.size() }
  count
}

fn World.next_bell(edit self) -> Bell {
  @last_bell = (@last_bell + 1) % bell_count
  @last_bell
}

// A key that a script wants, and that its source's ledger didn't have.
pub data Request { source: u32, key: Word }

pub fn World.ask(edit self, requests: [Request]) {
  for at, request in requests {
    if requests.get(at + prefetch_lead) is some(later) {
      @ledgers.value_at(later.source).prefetch(later.key)
    }

    @ledgers.value_at(request.source).ask(request.key)
  }
}

// Returns a batch for each source that has new keys.
pub fn World.send_all(edit self) -> List<Batch> {
  claim @sent == old @sent + result

  var batches = List<Batch>()
  for source in 0..@ledgers.size {
    invariant @sent == old @sent + batches
      and @follows(old self)
      and @ledgers.size == old @ledgers.size

    if @ledgers.value_at(source).sent < @ledgers.value_at(source).size() {
      batches.push(@send(source))
    }
  }

  batches
}

fn World.send(edit self, source: Size) -> Batch {
  spec before = (old @ledgers).value_at(source)
  proved require source < @ledgers.size
  claim @sent == old @sent + [result] and result.source == @ledgers.key_at(source)
  claim has_keys(result, before.keys()[before.sent..], @heap.texts.all)

  bell = @next_bell()
  first = @ledgers.value_at(source).send(bell)
  ledger = @ledgers.value_at(source)
  keys = List.filled_by(ledger.sent - first, at => @load_key(ledger.key_at(first + at)))
  batch = Batch { source: @ledgers.key_at(source), keys, number: @receipts.size }
  @receipts.push(Receipt { source: u32(source), first: u32(first), size: u32(batch.keys.size) })
  @sent = proof_only(@sent + [batch])
  proof no_key_has_two_places(@sent, @receipts, @ledgers, @heap.texts.all)
  batch
}

// These two take a batch back, and return the bell to ring.
pub fn World.answer(edit self, batch: Batch, answers: [Value]) -> Bells fails Refusal {
  receipt = @open_receipt(batch)
  if answers.size != batch.keys.size { fail :wrong_answer_count }

  var rung: Bells = 0
  edit ledger = @ledgers.value_at(receipt.source)
  @heap.store_all(answers, (at, word) => { rung |= ledger.settle(receipt.first + at, word) })
  @receipts[batch.number].is_returned = true
  rung
}

pub fn World.give_up(edit self, batch: Batch) -> Bells fails Refusal {
  receipt = @open_receipt(batch)
  var rung: Bells = 0
  edit ledger = @ledgers.value_at(receipt.source)
  for at in 0..batch.keys.size { rung |= ledger.settle(receipt.first + at, failed) }
  @receipts[batch.number].is_returned = true
  rung
}

// Returns a batch's receipt, if this run sent just that batch and is waiting for it.
fn World.open_receipt(self, batch: Batch) -> Receipt fails Refusal {
  receipt = @receipts.get(batch.number) else fail :not_from_this_run
  if @ledgers.key_at(receipt.source) != batch.source or receipt.size != batch.keys.size {
    fail :not_from_this_run
  }

  ledger = @ledgers.value_at(receipt.source)
  for at, key in batch.keys {
    if not @is_same_key(ledger.key_at(receipt.first + at), key) { fail :not_from_this_run }
  }

  if receipt.is_returned { fail :already_returned }
  receipt
}

pub fn World.load_key(self, key: Word) -> Key {
  claim is_word_for(key, result, @heap.texts.all)

  match key.tag {
    :int => :int(key.bits)
    :text => :text(@heap.texts.get(key.bits))
    else => panic("only an int or a text is looked up")
  }
}

fn World.is_same_key(self, stored: Word, key: Key) -> Bool {
  claim result == is_word_for(stored, key, @heap.texts.all)

  match key {
    :int(number) => stored == words.int(number)
    :text(text) => stored.tag is :text and @heap.texts.is_equal(stored.bits, text)
  }
}
