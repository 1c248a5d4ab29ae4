// What all the scripts of a run share, and the batches that pass between them and the host.

part proofs/world

import ./bells { Bell, any_bell }
import ./built { Item }
import ./heap { Heap }
import ./index { prefetch_lead }
import ./ledger { Ledger, bell_of, failed, is_awaited }
import ./results { Results }
import ./texts { TextId }
import ./values { Key, Value }
import ./words { Word }

// The keys that a round wants from one data source. No other batch of the run has any of them.
pub type Batch {
  pub readonly source: Text,
  pub readonly keys: List<Key>,
  // The number of the run that sent it.
  pub readonly run_number: Int,
  number: Size,
}
  claim not @keys.is_empty()

pub type Refusal = not_from_this_run | already_returned | wrong_answer_count

pub Refusal is Shown {
  fn text(self) -> Text {
    match self {
      :not_from_this_run => "that batch or id isn't from this run"
      :already_returned => "that batch has already been returned"
      :wrong_answer_count => "a batch needs exactly one answer for each of its keys"
    }
  }
}

// Where a batch's keys are in its source's ledger.
data Receipt { source: u32, first: u32, size: u32, is_returned: Bool = false }

// A source's number is its position in `ledgers`, and a batch's is its position in `receipts`.
pub type World {
  pub readonly run_number: Int,
  pub readonly heap: Heap = Heap.new(),
  pub readonly ledgers: Map<Text, Ledger> = Map(),
  receipts: List<Receipt> = [],
  last_bell: Bell = any_bell,
  results: Results = Results.new(),
  // Every batch that has gone to the host, in order.
  pub readonly sent: ProofOnly<List<Batch>> = proof_only([]),
  // Those that it has taken back.
  pub readonly returned: ProofOnly<List<Batch>> = proof_only([]),
}
  claim has_no_key_twice(@sent)
  claim every batch in @sent { batch.run_number == @run_number }
  // Each batch has a stretch of its source's ledger, and those stretches make up all that's sent.
  claim @receipts.size == @sent.size and are_in_order(@receipts)
  claim every number, batch in @sent {
    batch.number == number and is_receipt_for(@receipts[number], batch, @ledgers, @heap.texts.all)
  }
  claim every source in 0..@ledgers.size {
    are_covered(@ledgers.value_at(source).sent, source, @receipts)
  }
  // A receipt says whether its batch has been taken back.
  claim every batch in @returned { @sent.get(batch.number) == batch }
  claim every number, batch in @sent { @receipts[number].is_returned == @returned.has(batch) }
  // A batch's keys are all awaited until it's returned, and then none of them is.
  claim every receipt in @receipts {
    agrees_with_answers(receipt, @ledgers.value_at(receipt.source).answers)
  }
  // No key is lost or moved, and an answer is final.
  claim every method { @follows(old self) }

// No source is asked for one key twice, in one of these batches or in two.
pub spec fn has_no_key_twice(batches: [Batch]) -> Bool {
  every a, earlier in batches {
    every b, later in batches {
      every i, key in earlier.keys {
        every j, other in later.keys {
          if earlier.source == later.source and key == other { a == b and i == j }
        }
      }
    }
  }
}

// Each source keeps its number and its ledger, and each text keeps its id.
pub spec fn World.follows(self, before: World) -> Bool {
  @heap.keeps_texts(before.heap)
    and before.ledgers.size <= @ledgers.size
    and every source in 0..before.ledgers.size {
      @ledgers.key_at(source) == before.ledgers.key_at(source)
        and @ledgers.value_at(source).follows(before.ledgers.value_at(source))
    }
}

// Whether this is a key's word, in a run that has these texts.
pub spec fn is_word_for(word: Word, key: Key, texts: [Text]) -> Bool {
  match key {
    :int(number) => word.tag is :int and word.bits == number
    :text(text) => word.tag is :text and texts.get(word.bits) == text
  }
}

pub spec fn has_no_source_twice(batches: [Batch]) -> Bool {
  every b, later in batches {
    every a in 0..b { batches[a].source != later.source }
  }
}

// Whether each key of each ledger has gone to the host, in one of the batches.
pub spec fn World.has_sent_all(self) -> Bool {
  every source in 0..@ledgers.size {
    every word in @ledgers.value_at(source).keys() {
      any batch in @sent {
        batch.source == @ledgers.key_at(source)
          and any key in batch.keys { is_word_for(word, key, @heap.texts.all) }
      }
    }
  }
}

pub fn World.new(run_number: Int) -> World {
  claim result.run_number == run_number
  claim result.sent.is_empty() and result.returned.is_empty()

  World { run_number }
}

pub inline fn World.store(edit self, value: Value) -> Word { @heap.store(value) }

pub fn World.store_each(edit self, values: [Value]) -> List<Word> {
  claim result.size == values.size
    and every at, word in result { @heap.is_word_of(word, values[at]) }

  var stored = List<Word>()
  stored.reserve(values.size)
  for done, value in values {
    invariant stored.size == done and @follows(old self)

    stored.push(@store(value))
  }

  stored
}

pub fn World.intern(edit self, text: Str) -> TextId { @heap.intern(text) }

pub fn World.shape_named(edit self, take names: List<TextId>) -> u32 { @heap.shape_named(names) }

pub fn World.store_result(edit self, emitted: [Item]) -> Word {
  @results.store(emitted, edit @heap)
}

pub fn World.load_result(self, list: Word) -> List<Value> { @results.load(list, @heap) }

pub fn World.source_number(edit self, name: Str) -> u32 {
  claim result < @ledgers.size and @ledgers.key_at(result) == name

  u32(@ledgers.position(name) else @ledgers.position_or_insert(name, Ledger.new(@next_bell())))
}

pub fn World.key_count(self) -> Int {
  claim result == @ledgers.values().sum(ledger => ledger.keys().size)

  var count = 0
  for _, ledger in @ledgers { count += ledger.size() }
  count
}

fn World.next_bell(edit self) -> Bell {
  @last_bell = bells.after(@last_bell)
  @last_bell
}

// A key that a script wants, and that its source's ledger didn't have.
pub data Request { source: u32, key: Word }

// A text that the heap didn't have either has no id yet. So its key is a marker, whose number is
// its position in a list of new texts.
pub fn Request.for_new_text(source: u32, position: Int) -> Request {
  claim result.source == source and result.new_text_position() == position

  Request { source, key: words.marker(position) }
}

fn Request.new_text_position(self) -> Int? { @key.marker_number() }

// Stores those texts, and puts them in their requests.
pub fn World.store_keys(edit self, edit requests: [Request], new_texts: [Text]) {
  if new_texts.is_empty() { return }
  ids = new_texts.map(text => @intern(text))
  for edit request in requests {
    if request.new_text_position() is some(position) {
      request.key = Word { tag: :text, bits: ids[position] }
    }
  }
}

pub spec fn World.has(self, request: Request) -> Bool {
  request.source < @ledgers.size and @ledgers.value_at(request.source).keys().has(request.key)
}

pub spec fn World.has_sent_as_much_as(self, before: World) -> Bool {
  @ledgers.size == before.ledgers.size and every source in 0..@ledgers.size {
    @ledgers.value_at(source).sent == before.ledgers.value_at(source).sent
  }
}

pub fn World.ask(edit self, requests: [Request]) {
  // Just the keys that are asked for are added, and they're left for the next batch.
  claim every request: Request {
    @has(request) == ((old self).has(request) or requests.has(request))
  }

  claim @has_sent_as_much_as(old self)

  for at, request in requests {
    invariant @follows(old self) and @has_sent_as_much_as(old self)
    invariant every other: Request {
      @has(other) == ((old self).has(other) or requests[..at].has(other))
    }

    if requests.get(at + prefetch_lead) is some(later) {
      @ledgers.value_at(later.source).prefetch(later.key)
    }

    @ledgers.value_at(request.source).ask(request.key)
  }
}

// Returns a batch for each source that has new keys.
pub fn World.send_all(edit self) -> List<Batch> {
  claim @sent == old @sent + result
  claim has_no_source_twice(result) and @has_sent_all()

  var batches = List<Batch>()
  for source in 0..@ledgers.size {
    invariant @sent == old @sent + batches and @follows(old self)
    invariant every batch in batches { (@ledgers.position(batch.source) else source) < source }
    invariant every done in 0..source { @ledgers.value_at(done).has_sent_all() }

    prove @ledgers.position(@ledgers.key_at(source)) == source
    if @ledgers.value_at(source).sent < @ledgers.value_at(source).size() {
      batches.push(@send(source))
    }
  }

  proof covered_keys_were_sent(self)
  batches
}

fn World.send(edit self, source: Size) -> Batch {
  proved require source < @ledgers.size and not @ledgers.value_at(source).has_sent_all()
  claim @sent == old @sent + [result] and result.source == @ledgers.key_at(source)
  claim @ledgers.value_at(source).has_sent_all()

  bell = @next_bell()
  keys = @unsent_keys(@ledgers.value_at(source))
  first = @ledgers.value_at(source).send(bell)
  batch = Batch {
    source: @ledgers.key_at(source),
    keys,
    run_number: @run_number,
    number: @receipts.size,
  }

  @receipts.push(Receipt { source: u32(source), first: u32(first), size: u32(batch.keys.size) })
  @sent = proof_only(@sent + [batch])
  proof no_key_has_two_places(@sent, @receipts, @ledgers, @heap.texts.all)
  batch
}

fn World.unsent_keys(self, ledger: Ledger) -> List<Key> {
  claim result.size == ledger.keys().size - ledger.sent
  claim every at, key in result {
    is_word_for(ledger.keys()[ledger.sent + at], key, @heap.texts.all)
  }

  List.filled_by(ledger.size() - ledger.sent, at => @load_key(ledger.key_at(ledger.sent + at)))
}

pub spec fn World.awaits(self, batch: Batch) -> Bool {
  @sent.has(batch) and not @returned.has(batch)
}

// These two take a batch back, and return the bell to ring.
pub fn World.answer(edit self, batch: Batch, answers: [Value]) -> Bell fails Refusal {
  claim succeeds == ((old self).awaits(batch) and answers.size == batch.keys.size)
  claim (fails :not_from_this_run) == not @sent.has(batch)
  claim (fails :already_returned) == (old @returned).has(batch)
  claim if fails { identical(self, old self) } else { @returned == old @returned + [batch] }

  receipt = @open_receipt(batch)
  if answers.size != batch.keys.size { fail :wrong_answer_count }

  bell = @bell_for(receipt)
  settle_all(edit @ledgers.value_at(receipt.source), receipt.first, answers, edit @heap)
  @receipts[batch.number].is_returned = true
  @returned = proof_only(@returned + [batch])
  bell
}

pub fn World.give_up(edit self, batch: Batch) -> Bell fails Refusal {
  claim succeeds == (old self).awaits(batch)
  claim (fails :not_from_this_run) == not @sent.has(batch)
  claim (fails :already_returned) == (old @returned).has(batch)
  claim if fails { identical(self, old self) } else { @returned == old @returned + [batch] }

  receipt = @open_receipt(batch)
  bell = @bell_for(receipt)
  edit ledger = @ledgers.value_at(receipt.source)
  spec before = ledger
  for at in 0..batch.keys.size {
    invariant has_settled(ledger, before, receipt.first, at)

    ledger.settle(receipt.first + at, failed)
  }

  @receipts[batch.number].is_returned = true
  @returned = proof_only(@returned + [batch])
  bell
}

// This is for a batch that's still out.
fn World.bell_for(self, receipt: Receipt) -> Bell {
  bell_of(@ledgers.value_at(receipt.source).answer_at(receipt.first))
}

// Gives the answers to a ledger's keys, from the one at `first` on.
fn settle_all(edit ledger: Ledger, first: Size, answers: [Value], edit heap: Heap) {
  claim has_settled(ledger, old ledger, first, answers.size) and heap.keeps_texts(old heap)

  heap.store_all(answers, (at, word) => {
    invariant has_settled(ledger, old ledger, first, at)

    ledger.settle(first + at, word)
  })
}

// Returns a batch's receipt, if this run sent just that batch and is waiting for it.
fn World.open_receipt(self, batch: Batch) -> Receipt fails Refusal {
  claim succeeds == @awaits(batch)
  claim (fails :not_from_this_run) == not @sent.has(batch)
  claim (fails :already_returned) == @returned.has(batch)
  claim if succeeds {
    @sent.get(batch.number) == batch and @receipts[batch.number] == result
  }

  if batch.run_number != @run_number { fail :not_from_this_run }
  receipt = @receipts.get(batch.number) else fail :not_from_this_run
  if @ledgers.key_at(receipt.source) != batch.source or receipt.size != batch.keys.size {
    fail :not_from_this_run
  }

  ledger = @ledgers.value_at(receipt.source)
  for at, key in batch.keys {
    if not @is_same_key(ledger.key_at(receipt.first + at), key) { fail :not_from_this_run }
  }

  if receipt.is_returned { fail :already_returned }
  receipt
}

pub fn World.load_key(self, key: Word) -> Key {
  claim is_word_for(key, result, @heap.texts.all)

  match key.tag {
    :int => :int(key.bits)
    :text => :text(@heap.texts.get(key.bits))
    else => panic("only an int or a text is looked up")
  }
}

fn World.is_same_key(self, stored: Word, key: Key) -> Bool {
  claim result == is_word_for(stored, key, @heap.texts.all)

  match key {
    :int(number) => stored == words.int(number)
    :text(text) => stored.tag is :text and @heap.texts.is_equal(stored.bits, text)
  }
}
