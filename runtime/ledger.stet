// Every key that a run has wanted from one data source, and what has become of it.

import ./bells { Bell }
import ./index { Index, are_distinct }
import ./words { Cells, Packed, Tag, Word, bits_of, hash_of, is_key, tag_of, unpack, unpackable }

// A key's answer is either a value from the host, or one of these three markers.

// The key is in the batch that has this bell, which hasn't been returned.
fn awaited_with(bell: Bell) -> Word { words.marker(bell) }

// The host gave up on its batch.
pub const failed = words.marker(-1)

// The key is new. This one is only found, and never stored.
pub const missing = words.marker(-2)
const packed_missing = missing.pack()

pub fn is_value(answer: Word) -> Bool { not answer.is_marker() }

pub fn is_awaited(answer: Word) -> Bool { answer.is_marker() and answer.bits >= 0 }

pub fn bell_of(awaited: Word) -> Bell { Bell(awaited.bits) }

// Keys stay in the order that they were first wanted, and are never removed. The first `sent` of
// them have gone to the host, so the next batch is simply the rest.
pub type Ledger {
  // Each key, and then its answer.
  entries: Cells,
  index: Index<Word>,
  pub readonly sent: Size,
  // The next batch's bell.
  bell: Bell,
  pub readonly answers: ProofOnly<List<Word>>,
}
  // No key is here twice, so none is in a batch twice, or in two batches.
  claim are_distinct(@keys())
  claim @sent <= @keys().size and @answers.size == @keys().size
  // A key has no answer until it has been sent.
  claim every at in @sent..@answers.size { is_awaited(@answers[at]) }
  claim every answer in @answers { answer != missing }
  // The cells and the index hold just those keys and answers.
  claim @index.is_sound() and @entries.size() == 2 * @keys().size
  claim every at, key in @keys() { @entries.word_at(2 * at) == key }
  claim every at, answer in @answers { @entries.word_at(2 * at + 1) == answer }
  claim every method { @follows(old self) }

pub spec fn Ledger.keys(self) -> [Word] { @index.keys }

pub spec fn Ledger.has_sent_all(self) -> Bool { @sent == @keys().size }

// No key is lost or moved, one that has been sent stays sent, and an answer is final.
pub spec fn Ledger.follows(self, before: Ledger) -> Bool {
  before.keys().is_prefix_of(@keys())
    and @sent >= before.sent
    and every at, answer in before.answers { is_awaited(answer) or @answers.get(at) == answer }
}

// A key's answer, or `missing` if it isn't here.
pub spec fn Ledger.answer_for(self, key: Word) -> Word {
  at = @keys().find_where(known => known == key) else return missing
  @answers[at]
}

pub fn Ledger.new(bell: Bell) -> Ledger {
  claim result.sent == 0 and result.keys().is_empty()

  Ledger { entries: Cells.new(), index: Index.new(), sent: 0, bell, answers: proof_only([]) }
}

pub fn Ledger.size(self) -> Size {
  claim result == @keys().size

  @entries.size() / 2
}

pub inline fn Ledger.key_at(self, at: Size) -> Word {
  claim @keys().get(at) == result

  @entries.get(2 * at)
}

pub inline fn Ledger.answer_at(self, at: Size) -> Word {
  claim @answers.get(at) == result

  @entries.get(2 * at + 1)
}

pub fn Ledger.find(self, key: Word) -> Word {
  claim result == @answer_for(key)
  claim (result == missing) == not @keys().has(key)

  @answer_at(@index.position(key, known => @key_at(known)) else return missing)
}

// What `find_packed` gives if its search was too long, or if the answer has no packed form.
pub const left_to_find: Packed = unpackable

// Whether what it gave is a value, and neither a marker nor that.
pub inline fn is_packed_value(found: Packed) -> Bool { tag_of(found) < Int(Tag.placeholder) }

// The same as `find`, but it may give up. `guess` is where to look first, and is left just
// after the key. Tasks come back for their keys in the order that they first asked, so that's often
// right, and it saves a hash and a cache miss.
pub inline fn Ledger.find_packed(self, key: Packed, edit guess: u32) -> Packed {
  claim if is_key(key) {
    result == left_to_find or result == @answer_for(unpack(key)).pack()
  }

  var at: Size = guess
  if 2 * at >= @entries.size() or @entries.get_packed(2 * at) != key {
    hash = hash_of(tag_of(key), bits_of(key))
    at = match @index.search(hash, known => @entries.get_packed(2 * known) == key) {
      :at(position) => position
      :absent => return packed_missing
      :crowded => return left_to_find
    }
  }

  guess = u32(at + 1)
  @entries.prefetch_after(2 * at)
  @entries.get_packed(2 * at + 1)
}

// The answer that a new key gets.
pub fn Ledger.awaited(self) -> Word { awaited_with(@bell) }

pub inline fn Ledger.prefetch(self, key: Word) { @index.prefetch(key) }

// A key that's new goes into the next batch.
pub inline fn Ledger.ask(edit self, key: Word) {
  spec keys = (old self).keys()
  spec answers = old @answers
  claim @sent == old @sent
  claim if keys.has(key) {
    @keys() == keys and @answers == answers
  } else {
    @keys() == keys + [key] and @answers == answers + [@awaited()]
  }

  (size, awaited) = (@size(), @awaited())
  if @index.position_or_insert(key, known => @entries.get(2 * known)) == size {
    @entries.reserve(2)
    @entries.push(key)
    @entries.push(awaited)
    @answers = proof_only(@answers + [awaited])
  }
}

// Sends the keys that are left, and returns the position of the first.
pub fn Ledger.send(edit self, next_bell: Bell) -> Size {
  claim result == old @sent and @has_sent_all()
  claim @keys() == (old self).keys() and @answers == old @answers

  @bell = next_bell
  replace(edit @sent, @size())
}

pub inline fn Ledger.settle(edit self, at: Size, answer: Word) {
  require at < @sent, is_awaited(@answer_at(at))
  require is_value(answer) or answer == failed
  claim @keys() == (old self).keys() and @sent == old @sent
  claim @answers == (old @answers).with_item_at(at, answer)

  @entries.set(2 * at + 1, answer)
  @answers = proof_only(@answers.with_item_at(at, answer))
}
