import lookahead { Batch, JobId, Run, Value }
import random { Rng }
import lookahead/script { Script }
import ./alone { Alone, run_alone }
import ./data { Data, Request, requests_in }
import ./scripts { building_script, random_chain, random_script }
import ./sure { sure_requests }

const max_passes = 150

test "jobs that share a run get the results that they would alone, and no key is sent twice" (
  seed: u64,
) {
  var rng = random.new(seed), run = Run.new(max_passes, number: 1)
  data = Data { seed }
  scripts = List.filled_by(3, _ => random_script(edit rng))
  ids = scripts.map(script => run.load(script))

  // Jobs start at any time, and batches come back late and in any order.
  var jobs = List<(JobId, Alone)>(), out = List<Batch>(), sent = Set<Request>()
  while jobs.size < 8 or not run.is_done() {
    while jobs.size < 8 and rng.chance(0.7) {
      pick = rng.below(scripts.size)
      arguments: List<Value> = [:int(rng.below(20))]
      alone = run_alone(scripts[pick], arguments, data, max_passes)
      jobs.push((run.start(ids[pick], arguments), alone))
    }

    batches = run.next_round()
    expect Set.of(batches.map(batch => batch.source)).size == batches.size
    for request in batches.flat_map(requests_in) { expect sent.add(request) }
    out.append(batches)
    expect run.is_done() or not out.is_empty()
    while not out.is_empty() and rng.chance(0.7) {
      data.serve(edit run, out.remove(rng.below(out.size)))
    }
  }

  for (id, alone) in jobs {
    expect run.outcome(id) == alone.outcome
    expect sent.has_all(alone.requests)
  }
}

// This doesn't say what a branch is. It asks whether any answers to the open keys could make a
// lookup needless.
test "a key is only sent if the script will want it, whatever the missing answers are" (seed: u64) {
  expect_no_needless_key(seed, random_script)
}

test "that's so for a script that builds values too" (seed: u64) {
  expect_no_needless_key(seed, building_script)
}

fn expect_no_needless_key(seed: u64, write: fn(edit Rng) -> Script) {
  var rng = random.new(seed), run = Run.new(max_passes, number: 1), so_far = Map<Request, Value?>()
  data = Data { seed }
  script = write(edit rng)
  _ = run.start(run.load(script), [:int(1)])
  while not run.is_done() {
    batches = run.next_round()
    requests = batches.flat_map(requests_in)
    for other_seed in [seed, rng.next(), rng.next()] {
      alone = run_alone(script, [:int(1)], Data { seed: other_seed, fixed: so_far }, max_passes)
      expect alone.outcome is :faulted(_) or requests.all(request => alone.requests.has(request))
    }

    for request in requests { so_far[request] = data.fetch(request) }
    for batch in batches { data.serve(edit run, batch) }
  }
}

test "each round has every key that the script is sure to want by then" (seed: u64) {
  expect_full_rounds(seed, max_passes, random_script)
}

test "so does each round of a long chain of lookups" (seed: u64) {
  expect_full_rounds(seed, 1000, random_chain)
}

fn expect_full_rounds(seed: u64, max_loop_passes: Int, write: fn(edit Rng) -> Script) {
  var rng = random.new(seed)
  var run = Run.new(max_loop_passes, number: 1)
  var so_far = Map<Request, Value?>()
  data = Data { seed }
  var script = write(edit rng)
  while run_alone(script, [:int(1)], data, max_loop_passes).outcome is :faulted(_) {
    script = write(edit rng)
  }

  job = run.start(run.load(script), [:int(1)])
  while not run.is_done() {
    batches = run.next_round()
    requests = batches.flat_map(requests_in)
    expect Set.of(requests) == sure_requests(script, [:int(1)], so_far, max_loop_passes)
    for request in requests { so_far[request] = data.fetch(request) }
    for batch in batches { data.serve(edit run, batch) }
  }

  expect run.outcome(job) == run_alone(script, [:int(1)], data, max_loop_passes).outcome
}

test "most random scripts finish, and the rest have every kind of fault" {
  var rng = random.new(1), endings = Map<Text, Int>()
  for _ in 0..1000 {
    alone = run_alone(random_script(edit rng), [:int(1)], Data { seed: 1 }, max_passes)
    endings.increment(match alone.outcome {
      :running | :cancelled => panic("a script that's alone runs to its end")
      :finished(_) => "finished"
      :faulted(:wrong_kind(_, _)) => "wrong_kind"
      :faulted(:no_such_item(_)) => "no_such_item"
      :faulted(:lookup_failed(_, _)) => "lookup_failed"
      :faulted(other) => "{other}"
    })
  }

  expect endings["finished"] > 500 and endings.size == 7
}

test "most random scripts that build values finish too" {
  var rng = random.new(1)
  outcomes = List.filled_by(1000, _ => {
    run_alone(building_script(edit rng), [:int(1)], Data { seed: 1 }, max_passes).outcome
  })

  expect outcomes.count(outcome => outcome is :finished(_)) > 500
  expect outcomes.any(outcome => outcome is :faulted(:wrong_kind(:text_or_int, _)))
}
