// How much a whole run keeps for its parked jobs, and when it runs them.

import random { Rng }
import ./runtime/parking
import ./script { emit, for_range, get, int, join, let, lookup, text, when }

const key_count = 200

// All of its jobs are different, and they all wait for the same keys.
const waiter = Script {
  parameters: ["order"],
  body: [for_range("n", int(0), int(key_count), [emit(lookup("stores", get("n")))])],
}

// The argument, the loop's counter and limit, and its variable.
const frame_size = 4

// The limit is the one in README.md.
fn expect_notes_within_limit(run: Run) {
  notes = run.lots.all.sum(parking.saved_size) - frame_size * Int(run.jobs.count)
  expect 0 <= notes <= 16 * key_count
}

test "jobs that wait for the same keys share one allowance for notes, whatever their scripts" {
  (job_count, script_count) = (each(1, 10, 100, 1000), each(1, 10))
  var run = Run.new(key_count, number: 1)
  scripts = List.filled_by(script_count, _ => run.load(waiter))
  _ = run.start(scripts[0], [:int(0)])
  expect run.next_round()[0].keys.size == key_count

  for n in 1..job_count { _ = run.start(scripts[n % script_count], [:int(n)]) }
  expect run.next_round().is_empty()
  expect_notes_within_limit(run)
}

test "so do jobs that start one by one, while the earlier ones sleep" {
  var run = Run.new(key_count, number: 1)
  script = run.load(waiter)
  var batches = List<Batch>()
  jobs = List.filled_by(200, n => {
    job = run.start(script, [:int(n)])
    batches.append(run.next_round())
    expect_notes_within_limit(run)
    job
  })

  // Losing their notes does them no harm.
  answers = List.filled_by(key_count, Value.int)
  for batch in batches { run.answer(batch, answers) }
  expect run.next_round().is_empty() and jobs.all(job => run.outcome(job) == :finished(answers))
}

test "a joined text only goes into the heap if it's a key" {
  var run = Run.new(key_count, number: 1)
  pass = [
    let("dropped", join([text("dropped "), get("n")])),
    let("answer", lookup("stores", join([text("key "), get("n")]))),
  ]

  body = [for_range("n", int(0), int(3), pass)]
  _ = run.start(run.load(Script { parameters: [], body }), [])
  batch = run.next_round()[0]
  expect run.world.heap.texts.find("key 2") is not none
  expect run.world.heap.texts.find("dropped 2") is none

  run.answer(batch, [:nothing, :nothing, :nothing])
  expect run.next_round().is_empty() and run.is_done()
  expect run.world.heap.texts.find("dropped 2") is none
}

const slow_source_count = 100

// Looks up a key in each slow source that its list of bools picks.
fn picker() -> Script {
  body = List.filled_by(slow_source_count, n => {
    when(get("picks").item(int(n)), [emit(lookup("slow {n}", int(0)))])
  })

  Script { parameters: ["picks"], body }
}

// Up to the 64 that README.md gives.
fn pick_sources(edit rng: Rng) -> Set<Int> {
  var all = List.filled_by(slow_source_count, n => n)
  rng.shuffle(edit all)
  Set.of(all[..if rng.chance(0.1) { 64 } else { 1 + rng.below(4) }])
}

test "a job is run again just when one of its batches is returned, whatever others come and go" (
  seed: u64,
) {
  var rng = random.new(seed), run = Run.new(0, number: 1)
  sleeper = run.load(picker())
  other = run.load(Script { parameters: ["n"], body: [emit(lookup("quick", get("n")))] })
  var jobs = List<(JobId, Set<Int>)>(), out = List<Batch>(), returned = Set<Int>()
  for round in 0..150 {
    while round < 10 and rng.chance(0.85) {
      picks = pick_sources(edit rng)
      bools = List.filled_by(slow_source_count, n => Value.bool(picks.has(n)))
      jobs.push((run.start(sleeper, [:list(bools)]), picks))
    }

    _ = run.start(other, [:int(round)])
    for batch in run.next_round() {
      if batch.source == "quick" { run.answer(batch, [:nothing]) } else { out.push(batch) }
    }

    // A job that's run after this ends at once, which shows that it was.
    lots.move_to_end(edit run.lots, sleeper.number)
    for (job, picks) in jobs {
      expect (run.outcome(job) is :running) == not picks.has_any(returned)
    }

    if not jobs.is_empty() and rng.chance(0.1) {
      _ = run.cancel(jobs.remove(rng.below(jobs.size)).0)
    }

    if round >= 10 and not out.is_empty() and rng.chance(0.3) {
      batch = out.remove(rng.below(out.size))
      returned.put(try batch.source.trim_prefix("slow ").to_int())
      if rng.chance(0.5) { run.answer(batch, [:nothing]) } else { run.give_up(batch) }
    }
  }
}
