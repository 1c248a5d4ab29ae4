// Every key that a run has wanted from one data source, and what has become of it.

import ./index { Index }
import ./words { Cells, Word }

// These two placeholders are the answers of keys that the host has given no value for.
pub const awaited = words.placeholder
pub const failed = Word { tag: :placeholder, bits: -1 }

// Keys stay in the order that they were first wanted, and are never removed. The first `sent` of
// them have gone to the host, so the next batch is simply the rest.
pub type Ledger {
  // Each key, and then its answer.
  entries: Cells,
  index: Index<Word>,
  pub readonly sent: Size,
}
  claim @sent <= @size()
  // No key is lost or moved, and one that has been sent stays sent.
  claim every pub method {
    @sent >= old @sent
      and @size() >= (old self).size()
      and every at in 0..(old self).size() { @key_at(at) == (old self).key_at(at) }
  }

  // An answer is final.
  claim every pub method {
    every at in 0..(old self).size() {
      (old self).answer_at(at) == awaited or @answer_at(at) == (old self).answer_at(at)
    }
  }

pub fn Ledger.new() -> Ledger {
  claim result.sent == 0 and result.size() == 0

  Ledger { entries: Cells.new(), index: Index.new(), sent: 0 }
}

pub fn Ledger.size(self) -> Size { @entries.size() / 2 }

pub inline fn Ledger.key_at(self, at: Size) -> Word { @entries.get(2 * at) }

pub inline fn Ledger.answer_at(self, at: Size) -> Word { @entries.get(2 * at + 1) }

// Returns none if the key is new. `guess` is where to look first, and is left just after the key.
// Jobs come back for their keys in the order that they first asked, so that's often right, and it
// saves a hash and a cache miss.
pub inline fn Ledger.find(self, key: Word, edit guess: u32) -> Word? {
  var at: Size = guess
  if at >= @size() or @key_at(at) != key { at = try @index.position(key, known => @key_at(known)) }
  guess = u32(at + 1)
  @answer_at(at)
}

pub inline fn Ledger.prefetch(self, key: Word) { @index.prefetch(key) }

// A key that's new goes into the next batch.
pub inline fn Ledger.ask(edit self, key: Word) {
  claim @sent == old @sent

  if @index.position_or_insert(key, known => @entries.get(2 * known)) == @size() {
    @entries.push(key)
    @entries.push(awaited)
  }
}

// Sends the keys that are left, and returns the position of the first.
pub fn Ledger.send(edit self) -> Size {
  claim result == old @sent and @sent == @size()

  replace(edit @sent, @size())
}

pub inline fn Ledger.settle(edit self, at: Size, answer: Word) {
  require at < @sent, @answer_at(at) == awaited
  claim @answer_at(at) == answer and @sent == old @sent
  claim every other in 0..@size() {
    other == at or @answer_at(other) == (old self).answer_at(other)
  }

  @entries.set(2 * at + 1, answer)
}
