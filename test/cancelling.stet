// Cancels most of a large wave, one job at a time, and checks the batches, the time and the memory.
// Give it the name of one load to measure that alone.

import lookahead { Batch, Key, Run, Value }
import lookahead/script {
  Script, assign, emit, for_each, for_range, get, int, let, list_of, lookup,
}
import random
import ./measuring { is_wanted, measure, peak_megabytes }

const job_count = 200_000

// For all of a wave's calls, which take a tenth of that at most.
const time_limit = 1s

// If what's parked for cancelled jobs were kept, it would take over 600.
const frugal_megabytes = 150

const courier_names = Script {
  parameters: ["store"],
  body: [
    for_each("id", lookup("stores", get("store")), [
      emit(lookup("couriers", get("id")).field("name")),
    ]),
  ],
}

fn is_only(batches: [Batch], source: Str, keys: [Int]) -> Bool {
  batches is [batch] and batch.source == source and batch.keys == keys.map(Key.int)
}

// Cancels all the jobs but the last, in this order, while their first batch is out. Each store n
// has the courier n.
fn measure_wave(name: Str, store_count: Int, order: [Int]) {
  if not is_wanted(name) { return }

  var run = Run.new(max_loop_passes: 10, number: 1)
  script = run.load(courier_names)
  jobs = List.filled_by(job_count, n => run.start(script, [:int(n % store_count)]))
  stores = List.filled_by(store_count, n => n)
  batches = run.next_round()
  if not is_only(batches, "stores", stores) { panic("{name} didn't ask for every store") }

  measure(name, time_limit, (edit _) => {
    for n in order {
      if not run.cancel(jobs[n]) or run.is_done() { panic("{name} went wrong at job {n}") }
    }
  })

  run.answer(batches[0], stores.map(n => Value.list([:int(n)])))
  if not is_only(run.next_round(), "couriers", [(job_count - 1) % store_count]) {
    panic("{name} asked for the wrong couriers")
  }

  if not order.all(n => run.outcome(jobs[n]) is :cancelled) { panic("{name} has a wrong outcome") }
}

// Each job has a script of its own. Asks whether the run is done after cancelling each of these.
fn measure_scripts(name: Str, order: [Int]) {
  if not is_wanted(name) { return }

  var run = Run.new(max_loop_passes: 10, number: 1)
  jobs = List.filled_by(job_count, n => {
    script = run.load(Script { parameters: [], body: [emit(lookup("slow", int(n)))] })
    run.start(script, [])
  })

  if not is_only(run.next_round(), "slow", List.filled_by(job_count, n => n)) {
    panic("{name} didn't ask for every key")
  }

  measure(name, time_limit, (edit watch) => {
    for done, n in order {
      if not run.cancel(jobs[n]) or run.is_done() != (done + 1 == job_count) {
        panic("{name} went wrong at job {n}")
      }

      watch.check()
    }
  })
}

// One run takes wave after wave of jobs, which each emit 2,000 values and build a list of as many.
// They all wait for a batch that never comes, and are cancelled.
fn measure_memory() {
  if not is_wanted("memory") { return }

  var run = Run.new(max_loop_passes: 2000, number: 1)
  pass = [emit(get("n")), assign("all", get("all").append(get("n")))]
  script = run.load(Script {
    parameters: ["order"],
    body: [
      let("all", list_of([])),
      for_range("n", int(0), int(2000), pass),
      emit(lookup("stores", int(0))),
      emit(get("all")),
    ],
  })

  for wave in 0..100 {
    jobs = List.filled_by(200, n => run.start(script, [:int(200 * wave + n)]))
    _ = run.next_round()
    if not jobs.all(job => run.cancel(job)) or not run.is_done() { panic("a job wasn't cancelled") }
  }

  Console.print("memory: a peak of {peak_megabytes()} MB")
  if peak_megabytes() > frugal_megabytes { panic("cancelled jobs took too much memory") }
}

fn main() {
  measure_memory()

  var order = List.filled_by(job_count - 1, n => n), rng = random.new(1)
  measure_wave("distinct", store_count: job_count, order: order)
  measure_wave("alike", store_count: 100, order: order)
  rng.shuffle(edit order)
  measure_wave("shuffled", store_count: job_count, order: order)

  measure_scripts("scripts", List.filled_by(job_count, n => n))
  measure_scripts("scripts-backward", List.filled_by(job_count - 1, n => job_count - 1 - n))
}
