// What a run does when it's handed something from another run that looks just like it.

import lookahead { Batch, JobId, Refusal, Run }
import lookahead/script { Script, emit, get, lookup, text }

const store_of = Script { parameters: ["store"], body: [emit(lookup("stores", get("store")))] }

// Starts a job that emits the answer for "north", and takes a round.
fn send_north(edit run: Run) -> (JobId, Batch) {
  job = run.start(run.load(store_of), [:text("north")])
  batches = run.next_round()
  expect batches.size == 1 and batches[0].source == "stores" and batches[0].keys == [:text("north")]
  (job, batches[0])
}

const number_pairs: List<(Int, Int)> = [
  (1, 2),
  (1, 4_294_967_297),
  (0, -1),
  (Int.min_value(), Int.max_value()),
]

test "each run only accepts an answer to its own batch" {
  numbers = each(number_pairs)
  var first = Run.new(0, number: numbers.0), second = Run.new(0, number: numbers.1)
  (first_job, first_batch) = send_north(edit first)
  (second_job, second_batch) = send_north(edit second)
  expect (first_batch.run_number, second_batch.run_number) == numbers

  expect second.answer(first_batch, [:text("Ada")]) fails Refusal.not_from_this_run
  second.answer(second_batch, [:text("Ben")])
  first.answer(first_batch, [:text("Ada")])
  expect first.next_round().is_empty() and second.next_round().is_empty()
  expect first.outcome(first_job) == :finished([:text("Ada")])
  expect second.outcome(second_job) == :finished([:text("Ben")])
}

test "giving up on another run's batch faults no job" {
  var first = Run.new(0, number: 1), second = Run.new(0, number: 2)
  (_, stray) = send_north(edit first)
  (job, own) = send_north(edit second)

  expect second.give_up(stray) fails Refusal.not_from_this_run
  expect second.next_round().is_empty() and second.outcome(job) == :running
  second.answer(own, [:text("Ben")])
  expect second.next_round().is_empty() and second.outcome(job) == :finished([:text("Ben")])
}

test "that a batch is another run's comes before any other reason" {
  var first = Run.new(0, number: 1), second = Run.new(0, number: 2)
  (_, stray) = send_north(edit first)
  (_, own) = send_north(edit second)
  second.answer(own, [:text("Ben")])

  expect second.answer(stray, [:text("Ada")]) fails Refusal.not_from_this_run
  expect second.answer(stray, [:text("Ada"), :text("Cal")]) fails Refusal.not_from_this_run
}

fn emitter(name: Str) -> Script { Script { parameters: [], body: [emit(text(name))] } }

test "another run's script isn't started, with any number of arguments" {
  numbers = each(number_pairs)
  var first = Run.new(0, number: numbers.0), second = Run.new(0, number: numbers.1)
  ada = first.load(emitter("Ada"))
  _ = second.load(emitter("Ben"))

  expect second.start(ada, []) fails Refusal.not_from_this_run
  expect second.start(ada, [:int(1)]) fails Refusal.not_from_this_run
  expect second.is_done()
}

test "another run's job has no outcome, before a round or after it" {
  numbers = each(number_pairs)
  var first = Run.new(0, number: numbers.0), second = Run.new(0, number: numbers.1)
  ada = first.load(emitter("Ada"))
  strays = [first.start(ada, []), first.start(ada, [])]
  own = second.start(second.load(emitter("Ben")), [])

  for stray in strays { expect second.outcome(stray) fails Refusal.not_from_this_run }
  expect second.next_round().is_empty()
  for stray in strays { expect second.outcome(stray) fails Refusal.not_from_this_run }
  expect second.outcome(own) == :finished([:text("Ben")])
}

test "an id that names no script or job is refused, even from a run with the same number" {
  var first = Run.new(0, number: 7), second = Run.new(0, number: 7)
  _ = first.load(emitter("Ada"))
  script = first.load(emitter("Cal"))
  job = first.start(script, [])
  _ = second.start(second.load(emitter("Ben")), [])
  expect second.next_round().is_empty()

  expect second.start(script, []) fails Refusal.not_from_this_run
  expect second.outcome(job) fails Refusal.not_from_this_run
  expect second.cancel(job) fails Refusal.not_from_this_run
}

// Jobs with equal arguments share a task, so one run can have more jobs and fewer tasks.
test "so is a JobId that's only past this run's jobs, or only past its tasks" {
  var first = Run.new(0, number: 7), second = Run.new(0, number: 7)
  (theirs, mine) = (first.load(store_of), second.load(store_of))
  strays = [1, 2, 1].map(store => first.start(theirs, [:int(store)]))
  for _ in 0..2 { _ = second.start(mine, [:int(1)]) }
  if each(false, true) { _ = second.next_round() }

  for stray in strays[1..] {
    expect second.outcome(stray) fails Refusal.not_from_this_run
    expect second.cancel(stray) fails Refusal.not_from_this_run
  }
}
