// Jobs that wait for many batches, or hold much while they wait.

import lookahead { Batch, JobId, Outcome, Run, Value }
import lookahead/script { Script, choose, emit, get, int, join, let, list_of, lookup, text }
import ./host { describe, fault_text }

// Answers n + 1 for each int n.
fn answer_with_next(edit run: Run, batch: Batch) {
  run.answer(batch, batch.keys.map(key => {
    :int(n) = key else panic("every key here is an int")
    Value.int(n + 1)
  }))
}

// Parks a job on 65 batches, which is one more than it keeps a list of.
fn wait_for_65(edit run: Run) -> (JobId, List<Batch>) {
  sources = List.filled_by(65, n => "s{n}")
  body = sources.map(source => emit(lookup(source, int(1))))
  job = run.start(run.load(Script { parameters: [], body }), [])
  batches = run.next_round()
  expect batches.map(batch => batch.source) == sources
  (job, batches)
}

test "giving up on the last of 65 batches only faults the job once it has the others" {
  var run = Run.new(100, number: 1)
  (job, batches) = wait_for_65(edit run)
  run.give_up(batches[64])
  expect run.next_round().is_empty() and run.outcome(job) == :running

  for batch in batches[..64] { answer_with_next(edit run, batch) }
  expect run.next_round().is_empty()
  expect fault_text(run.outcome(job)) == "s64 gave no answer for 1"
}

test "giving up on the first faults it in the next round, and the others can still be answered" {
  var run = Run.new(100, number: 1)
  (job, batches) = wait_for_65(edit run)
  run.give_up(batches[0])
  expect run.next_round().is_empty() and run.is_done()
  expect fault_text(run.outcome(job)) == "s0 gave no answer for 1"
  for batch in batches[1..] { answer_with_next(edit run, batch) }
}

// An int with the same bits as the outline of a built value.
const large = 4_611_686_018_427_387_904

// It waits with 100 variables, and a built value that it both holds and has emitted.
fn hoarder() -> Script {
  variables = List.filled_by(100, at => let("v{at}", get("n").plus(int(at))))
  rest = [
    let("pair", list_of([int(large), join([text("n"), get("n")])])),
    emit(get("pair")),
    emit(choose(get("is_slow"), lookup("slow", get("n")), lookup("quick", get("n")))),
    emit(get("v99")),
    emit(get("pair")),
  ]

  Script { parameters: ["n", "is_slow"], body: variables + rest }
}

fn hoard(label: Str, answer: Int, v99: Int) -> Outcome {
  pair = Value.list([:int(large), :text(label)])
  :finished([pair, :int(answer), :int(v99), pair])
}

test "a large job keeps its values while one neighbor finishes and another is cancelled" {
  var run = Run.new(100, number: 1)
  script = run.load(hoarder())
  jobs = [1, 2, 3].map(n => run.start(script, [:int(n), :bool(n != 2)]))
  batches = run.next_round()
  expect describe(batches) == "slow 1 3, quick 2"

  answer_with_next(edit run, batches[1])
  expect run.next_round().is_empty()
  expect run.cancel(jobs[0])
  expect run.next_round().is_empty()
  answer_with_next(edit run, batches[0])
  expect run.next_round().is_empty()
  expect jobs.map(job => run.outcome(job)) == [:cancelled, hoard("n2", 3, 101), hoard("n3", 4, 102)]
}
