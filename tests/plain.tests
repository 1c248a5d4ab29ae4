// Compares a whole run with a plain one, which walks every job's script from the top in each round.
// They have to agree on every batch, down to the order of its keys, and on when each job ends.

import lookahead { Batch, JobId, Key, Outcome, Run, Value }
import random { Rng }
import lookahead/script {
  Expr, Script, Statement, assign, choose, emit, for_each, for_range, get, int, let, list_of,
  lookup, nothing, record_of, when,
}
import ./alone { run_alone }
import ./data { Data, Request, requests_in }
import ./scripts {
  building_chain, building_dispatch, building_script, random_chain, random_dispatch, random_route,
  random_script,
}
import ./sure { sure_requests }

// Jobs ask for their keys in the order of their places.
data PlainJob { id: JobId, script: Size, argument: Value, place: Int, outcome: Outcome = :running }

type PlainRun {
  scripts: List<Script>,
  max_passes: Int,
  jobs: List<PlainJob> = [],
  sent: Set<Request> = Set(),
  answers: Map<Request, Value?> = Map(),
}

// A job has the place of a running one that's like it, or else the last.
fn PlainRun.start(edit self, id: JobId, script: Size, take argument: Value) {
  alike = @jobs.first_where(job => {
    job.script == script and job.argument == argument and job.outcome is :running
  })

  place = alike?.place else @jobs.size
  @jobs.push(PlainJob { id, script, argument, place })
  @jobs.sort_by(job => job.place)
}

fn PlainJob.cancel(edit self) -> Bool {
  if @outcome is not :running { return false }
  @outcome = :cancelled
  true
}

// Returns the new keys of each source.
fn PlainRun.next_round(edit self, data: Data) -> Map<Text, List<Key>> {
  var batches = Map<Text, List<Key>>()
  for number, script in @scripts {
    for edit job in @jobs {
      if job.script != number or job.outcome is not :running { continue }
      wanted = sure_requests(script, [job.argument], @answers, @max_passes)
      if wanted.is_empty() {
        job.outcome = run_alone(script, [job.argument], data, @max_passes).outcome
      }

      for request in wanted {
        if @sent.add(request) { batches.get_or_insert(request.source, []).push(request.key) }
      }
    }
  }

  batches
}

pub data Cancelling {
  // The chance of one more call to cancel, wherever there can be one.
  chance: F64 = 0.0,
  // Fewer make more jobs alike. By default there are as many as jobs.
  argument_count: Int? = none,
  // So many jobs start before any round or cancel.
  first_wave: Int = 0,
}

// Jobs start at any time, some of them are alike, and batches come back late and in any order.
pub fn expect_plain_rounds(
  seed: u64,
  job_count: Int,
  max_passes: Int,
  write: fn(edit Rng) -> Script,
  cancelling: Cancelling = Cancelling {},
) {
  var rng = random.new(seed), run = Run.new(max_passes, number: 1), out = List<Batch>()
  data = Data { seed }
  var plain = PlainRun { scripts: List.filled_by(2, _ => write(edit rng)), max_passes }
  ids = plain.scripts.map(script => run.load(script))
  while plain.jobs.size < job_count or not run.is_done() {
    while plain.jobs.size < cancelling.first_wave
        or (plain.jobs.size < job_count and rng.chance(0.7)) {
      script = rng.below(ids.size)
      argument = Value.int(rng.below(cancelling.argument_count else job_count))
      plain.start(run.start(ids[script], [argument]), script, argument)
      if plain.jobs.size >= cancelling.first_wave {
        cancel_some(edit run, edit plain, edit rng, cancelling.chance)
      }
    }

    expect_same_outcomes(run, plain)
    batches = run.next_round()
    expect Map.of(batches, batch => (batch.source, batch.keys)) == plain.next_round(data)
    expect_same_outcomes(run, plain)

    out.append(batches)
    cancel_some(edit run, edit plain, edit rng, cancelling.chance)
    while not out.is_empty() and rng.chance(0.8) {
      batch = out.remove(rng.below(out.size))
      for request in requests_in(batch) { plain.answers[request] = data.fetch(request) }
      data.serve(edit run, batch)
      cancel_some(edit run, edit plain, edit rng, cancelling.chance)
    }
  }
}

// The same for one job of a script that has this body, with a few sets of answers.
pub fn expect_plain_job(body: [Statement], max_passes: Int = 1000) {
  expect_plain_rounds(each(1, 2, 3), 1, max_passes, (edit _) => Script {
    parameters: ["unused"],
    body,
  })
}

// It picks among all the jobs, whether or not they've ended.
fn cancel_some(edit run: Run, edit plain: PlainRun, edit rng: Rng, chance: F64) {
  while chance > 0.0 and not plain.jobs.is_empty() and rng.chance(chance) {
    edit job = plain.jobs[rng.below(plain.jobs.size)]
    expect run.cancel(job.id) == job.cancel()
    expect_same_outcomes(run, plain)
  }
}

fn expect_same_outcomes(run: Run, plain: PlainRun) {
  for job in plain.jobs { expect run.outcome(job.id) == job.outcome }
  expect run.is_done() == plain.jobs.all(job => job.outcome is not :running)
}

test "random scripts have the plain run's rounds" (seed: u64) {
  expect_plain_rounds(seed, 8, 150, random_script)
}

test "so do dispatch scripts, even if they run out of passes" (seed: u64, max_passes: u8) {
  expect_plain_rounds(seed, 6, 10 + Int(max_passes), random_dispatch)
}

test "so do long chains of lookups" (seed: u64, max_passes: u8) {
  expect_plain_rounds(seed, 1, 100 + Int(max_passes), random_chain)
}

test "so do chains whose passes are long" (seed: u64, max_passes: u8) {
  expect_plain_rounds(seed, 2, 100 + 4 * Int(max_passes), random_route)
}

test "so do jobs that fill several rows, over many batches" {
  expect_plain_rounds(each(1, 2), 150, 200, random_dispatch)
}

test "so do scripts that build values" (seed: u64) {
  expect_plain_rounds(seed, 8, 150, building_script)
}

test "so do dispatch scripts that build values" (seed: u64, max_passes: u8) {
  expect_plain_rounds(seed, 6, 10 + Int(max_passes), building_dispatch)
}

test "so do long chains that build values" (seed: u64, max_passes: u8) {
  expect_plain_rounds(seed, 1, 100 + Int(max_passes), building_chain)
}

test "so do jobs that are cancelled at any time, many of them alike" (seed: u64) {
  expect_plain_rounds(seed, 16, 150, random_script, Cancelling { chance: 0.35, argument_count: 3 })
}

test "so do those whose neighbors are cancelled while they hold notes and built values" (
  seed: u64,
) {
  expect_plain_rounds(seed, 8, 200, building_dispatch, Cancelling { chance: 0.15 })
}

test "so do jobs in several rows, many of which are cancelled" {
  cancelling = Cancelling { chance: 0.9, first_wave: 250 }
  expect_plain_rounds(each(1, 2, 3), 300, 200, random_dispatch, cancelling)
}

// Runs `pass` in a loop, once the run has enough keys to have room for notes.
fn with_notes(take pass: List<Statement>) -> List<Statement> {
  [
    let("carried", int(0)),
    for_range("n", int(100), int(120), [assign("carried", lookup("ints", get("n")))]),
    for_range("n", get("carried").times(int(0)), int(8), pass),
  ]
}

// A lookup whose key needs the answer to another.
fn link(take key: Expr) -> Expr { lookup("ints", lookup("ints", key).plus(int(1000))) }

fn is_pass(n: Int) -> Expr { get("n").equals(int(n)) }

test "a pass that faults whatever its answer is hides the later ones" {
  pass = [emit(choose(is_pass(3), nothing(), int(0)).plus(lookup("ints", get("n"))))]
  expect_plain_job(with_notes(pass))
}

test "a pass that sets a carried variable isn't skipped" {
  expect_plain_job(with_notes([
    when(is_pass(0), [assign("carried", link(link(get("n"))))]),
    when(is_pass(2), [assign("carried", int(500))]),
    when(is_pass(3), [emit(link(get("carried")))]),
  ]))
}

// Gathers the answers of a long chain in "all", from `first`, and then runs `rest`.
fn expect_plain_chain(take first: Expr, take each_pass: Expr, take rest: List<Statement>) {
  pass = [
    assign("link", lookup("ints", get("link").plus(get("n").times(int(20))))),
    assign("all", each_pass),
  ]

  start = [let("link", int(0)), let("all", first), for_range("n", int(0), int(100), pass)]
  expect_plain_job(start + rest)
}

fn use(take key: Expr) -> Statement { emit(lookup("flags", key)) }

test "a dead end doesn't hide a key that's in a list, once that item has come" {
  row = record_of([("n", get("link"))])
  expect_plain_chain(list_of([]), get("all").append(row), [
    each(
      use(get("all").item(int(20)).field("n")),
      use(get("all").first(int(20)).sort_by("n").size()),
      for_each("row", get("all").first(int(20)), [use(get("row").field("n"))]),
    ),
  ])
}

test "nor one that's in a record" {
  kept = choose(is_pass(20), record_of([("n", get("link"))]), get("all"))
  expect_plain_chain(nothing(), kept, [use(get("all").field("n"))])
}
