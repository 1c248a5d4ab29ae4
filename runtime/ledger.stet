// Every key that a run has wanted from one data source, and what has become of it.

import ./heap { TextId }
import ./words { Word }

pub type StoredKey = int(Int) | text(TextId)
pub type Answer = awaited | failed | known(Word)

// Keys stay in the order that they were first wanted, and are never removed. The first `sent` of
// them have gone to the host, so the next batch is simply the rest.
pub type Ledger {
  answers: Map<StoredKey, Answer>,
  pub readonly sent: Size,
  // The position after the key that was last asked for.
  likely_next: Size = 0,
}
  claim @sent <= @answers.size
  // No key is lost or moved, and one that has been sent stays sent.
  claim every pub method {
    @sent >= old @sent
      and @answers.size >= old @answers.size
      and every at in 0..old @answers.size { @key_at(at) == (old self).key_at(at) }
  }

  // An answer is final.
  claim every pub method {
    every at in 0..old @answers.size {
      (old self).answer_at(at) is :awaited or @answer_at(at) == (old self).answer_at(at)
    }
  }

pub fn Ledger.new() -> Ledger {
  claim result.sent == 0 and result.answers.is_empty()

  Ledger { answers: Map(), sent: 0 }
}

pub fn Ledger.key_at(self, at: Size) -> StoredKey { @answers.key_at(at) }

pub fn Ledger.answer_at(self, at: Size) -> Answer { @answers.value_at(at) }

// Returns what's known of a key. A key that's new goes into the next batch.
pub inline fn Ledger.ask(edit self, key: StoredKey) -> Answer {
  claim result == ((old @answers).get(key) else :awaited)
  claim every other: StoredKey {
    @answers.has(other) == (other == key or (old @answers).has(other))
  }

  claim @sent == old @sent

  // Jobs come back for their keys in the order that they first asked, so this guess is usually
  // right, and it saves a hash and a cache miss.
  is_likely = @likely_next < @answers.size and @answers.key_at(@likely_next) == key
  at = if is_likely { @likely_next } else { @answers.position_or_insert(key, :awaited) }
  @likely_next = at + 1
  @answers.value_at(at)
}

// Returns the next batch, whose first key is at the position that `sent` had before the call.
pub fn Ledger.send(edit self) -> List<StoredKey> {
  // The batch has all the keys that were left to send.
  claim @sent == @answers.size and result.size == @sent - old @sent
  claim every at, key in result { key == @key_at(old @sent + at) }

  // None of them was sent before, or is in the batch twice.
  claim every key in result {
    every at in 0..old @sent { key != (old self).key_at(at) }
  }

  claim every at, key in result {
    every before in 0..at { key != result[before] }
  }

  // A Map's keys all differ, since each one leads back to its own position.
  prove every at in 0..@answers.size { @answers.position(@answers.key_at(at)) == at }

  first = @sent
  @sent = @answers.size
  List.filled_by(@sent - first, at => @answers.key_at(first + at))
}

pub fn Ledger.settle(edit self, at: Size, answer: Answer) {
  require at < @sent, @answer_at(at) is :awaited
  claim @answer_at(at) == answer and @sent == old @sent
  claim every other in 0..@answers.size {
    other == at or @answer_at(other) == (old self).answer_at(other)
  }

  @answers.value_at(at) = answer
}
