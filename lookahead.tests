// How much a whole run keeps for its parked jobs.

import ./runtime/parking
import ./script { emit, for_range, get, int, join, let, lookup, text }

const key_count = 200

// All of its jobs are different, and they all wait for the same keys.
const waiter = Script {
  parameters: ["order"],
  body: [for_range("n", int(0), int(key_count), [emit(lookup("stores", get("n")))])],
}

// The argument, the loop's counter and limit, and its variable.
const frame_size = 4

// The limit is the one in README.md.
fn expect_notes_within_limit(run: Run) {
  notes = run.lots.sum(parking.saved_size) - frame_size * Int(run.job_count)
  expect 0 <= notes <= 16 * key_count
}

test "jobs that wait for the same keys share one allowance for notes, whatever their scripts" {
  (job_count, script_count) = (each(1, 10, 100, 1000), each(1, 10))
  var run = Run.new(key_count, number: 1)
  scripts = List.filled_by(script_count, _ => run.load(waiter))
  _ = run.start(scripts[0], [:int(0)])
  expect run.next_round()[0].keys.size == key_count

  for n in 1..job_count { _ = run.start(scripts[n % script_count], [:int(n)]) }
  expect run.next_round().is_empty()
  expect_notes_within_limit(run)
}

test "so do jobs that start one by one, while the earlier ones sleep" {
  var run = Run.new(key_count, number: 1)
  script = run.load(waiter)
  var batches = List<Batch>()
  jobs = List.filled_by(200, n => {
    job = run.start(script, [:int(n)])
    batches.append(run.next_round())
    expect_notes_within_limit(run)
    job
  })

  // Losing their notes does them no harm.
  answers = List.filled_by(key_count, Value.int)
  for batch in batches { run.answer(batch, answers) }
  expect run.next_round().is_empty() and jobs.all(job => run.outcome(job) == :finished(answers))
}

test "a joined text only goes into the heap if it's a key" {
  var run = Run.new(key_count, number: 1)
  pass = [
    let("dropped", join([text("dropped "), get("n")])),
    let("answer", lookup("stores", join([text("key "), get("n")]))),
  ]

  body = [for_range("n", int(0), int(3), pass)]
  _ = run.start(run.load(Script { parameters: [], body }), [])
  batch = run.next_round()[0]
  expect run.world.heap.texts.find("key 2") is not none
  expect run.world.heap.texts.find("dropped 2") is none

  run.answer(batch, [:nothing, :nothing, :nothing])
  expect run.next_round().is_empty() and run.is_done()
  expect run.world.heap.texts.find("dropped 2") is none
}
