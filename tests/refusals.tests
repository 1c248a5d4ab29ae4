// Which returned batches are refused. The runs here have the same number and want the same few
// keys, so that one's batches look much like another's.

import lookahead { Batch, JobId, Key, Refusal, Run, Value }
import lookahead/script { Script, emit, int, lookup, text }

data Sent { batch: Batch, job: JobId }

// Has a run send these keys, which have to be new, for a job that emits their answers.
fn send(edit run: Run, source: Str, keys: [Key]) -> Sent {
  body = keys.map(key => emit(lookup(source, match key {
    :int(number) => int(number)
    :text(name) => text(name)
  })))

  job = run.start(run.load(Script { parameters: [], body }), [])
  batches = run.next_round()
  expect batches.size == 1 and batches[0].keys == keys
  Sent { batch: batches[0], job }
}

fn answers(batch: Batch, mark: Int) -> List<Value> {
  List.filled_by(batch.keys.size, at => :int(mark + at))
}

// Expects that a run refuses a stray batch, and that its own are then as good as ever.
fn expect_refused(edit run: Run, stray: Batch, own: [Sent]) {
  expect run.answer(stray, answers(stray, 0)) fails Refusal.not_from_this_run
  expect run.give_up(stray) fails Refusal.not_from_this_run
  for sent in own { run.answer(sent.batch, answers(sent.batch, 100)) }
  expect run.next_round().is_empty()
  for sent in own {
    expect run.outcome(sent.job) == :finished(answers(sent.batch, 100))
  }
}

// A run's first text has the id 0, so the int 0 has the same bits.
const lookalikes: List<Key> = [
  :int(0),
  :int(1),
  :int(1 << 32),
  :int(1 << 61),
  :text(""),
  :text("0"),
  :text("north"),
  :text("south"),
  :text("the store on the north side 1"),
  :text("the store on the north side 2"),
]

test "another run's batch is refused if any one key differs" {
  (mine, theirs) = (each(lookalikes), each(lookalikes))
  if mine == theirs { return }
  var keys = List.filled_by(each(0, 2), n => Key.int(7 + n))
  var run = Run.new(0, number: 1)
  var other = Run.new(0, number: 1)
  at = each(0..=keys.size)
  keys.insert(at, mine)
  own = send(edit run, "stores", keys)
  keys[at] = theirs
  expect_refused(edit run, send(edit other, "stores", keys).batch, [own])
}

test "so is one with the same keys for another source" {
  var run = Run.new(0, number: 1), other = Run.new(0, number: 1)
  own = [send(edit run, "stores", [:int(1)]), send(edit run, "bags", [:int(2)])]
  expect_refused(edit run, send(edit other, "bags", [:int(1)]).batch, own)
}

// Sends the keys from 0 to 3, and ends a batch after each key whose bit is set in `cuts`.
fn send_in_pieces(edit run: Run, cuts: Int) -> List<Sent> {
  var sent = List<Sent>(), keys = List<Key>()
  for n in 0..4 {
    keys.push(:int(n))
    if n == 3 or (cuts >> n) & 1 == 1 { sent.push(send(edit run, "stores", keys.take())) }
  }

  sent
}

// Accepting one would leave the rest of this run's batch with no way to be returned.
test "so is one that has only a part of a batch, or parts of several" {
  var run = Run.new(0, number: 1), other = Run.new(0, number: 1)
  own = send_in_pieces(edit run, each(0..8))
  stray = each(send_in_pieces(edit other, each(0..8))).batch
  if own.any(sent => sent.batch.keys == stray.keys) { return }
  expect_refused(edit run, stray, own)
}

// Each of these names one of the run's batches by a number.
type Call = send(Bool, u8) | answer(u8, i8) | give_up(u8) | next_round

test "a batch is accepted just once, with just the right number of answers" (calls: List<Call>) {
  var run = Run.new(0, number: 1), sent = List<Sent>(), marks = Map<Int, Int?>()
  for mark, call in calls {
    match call {
      :send(is_bags, count) => {
        keys = List.filled_by(1 + count % 3, at => Key.int(3 * mark + at))
        sent.push(send(edit run, if is_bags { "bags" } else { "stores" }, keys))
      }
      :answer(pick, skew) => if not sent.is_empty() {
        (number, extra) = (Int(pick) % sent.size, Int(skew) % 2)
        batch = sent[number].batch
        values = List.filled_by(batch.keys.size + extra, at => Value.int(mark + at))
        if marks.has(number) {
          expect run.answer(batch, values) fails Refusal.already_returned
        } else if extra != 0 {
          expect run.answer(batch, values) fails Refusal.wrong_answer_count
        } else {
          run.answer(batch, values)
          marks[number] = some(mark)
        }
      }
      :give_up(pick) => if not sent.is_empty() {
        number = Int(pick) % sent.size
        if marks.has(number) {
          expect run.give_up(sent[number].batch) fails Refusal.already_returned
        } else {
          run.give_up(sent[number].batch)
          marks[number] = none
        }
      }
      :next_round => expect run.next_round().is_empty()
    }
  }

  expect run.next_round().is_empty()
  for number, Sent { batch, job } in sent {
    expect run.outcome(job) == match marks.get(number) {
      none => :running
      some(none) => :faulted(:lookup_failed(batch.source, batch.keys[0]))
      some(some(mark)) => :finished(answers(batch, mark))
    }
  }
}
