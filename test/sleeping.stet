// Runs a chain of lookups while other jobs wait for a batch that stays out, and checks the results
// and the time. Give it the name of one load to measure that alone.

import lookahead { Batch, JobId, Key, Outcome, Run, Value }
import lookahead/script {
  Expr, Script, Statement, assign, emit, for_range, get, int, let, list_of, lookup, when,
}
import ./measuring { is_wanted, measure }

// Each load should take about a second at most, but the machine may be busy. If the sleeping jobs
// cost time in each round, it would take 13 s or more.
const time_limit = 6s

const key_count = 200_000
const job_count = 200_000

fn new_run() -> Run { Run.new(max_loop_passes: 100_000_000, number: 1) }

fn serve(edit run: Run, batch: Batch) {
  run.answer(batch, batch.keys.map(key => {
    :int(n) = key else panic("every key here is an int")
    Value.int(n + 1)
  }))
}

fn finished(numbers: [Int]) -> Outcome { :finished(numbers.map(Value.int)) }

// Keeps the batches of "slow" out until `chain` has finished with `end`, and then finishes the run.
fn finish_chain(name: Str, edit run: Run, chain: JobId, end: Int, take slow: List<Batch> = []) {
  measure(name, time_limit, (edit watch) => {
    while run.outcome(chain) is :running {
      for batch in take run.next_round() {
        if batch.source == "slow" { slow.push(batch) } else { serve(edit run, batch) }
      }

      watch.check()
    }

    if run.outcome(chain) != finished([end]) or slow.size != 1 { panic("{name} went wrong") }
    serve(edit run, slow[0])
    if not run.next_round().is_empty() or not run.is_done() { panic("{name} didn't finish") }
  })
}

const step = assign("at", lookup("next", get("at")))

// Follows a chain from 0, runs `rest`, and emits where the chain ended.
fn after_chain(take links: Expr, take rest: List<Statement>) -> List<Statement> {
  [let("at", int(0)), for_range("n", int(0), links, [step])] + rest + [emit(get("at"))]
}

const slow_keys = for_range("n", int(0), get("keys"), [emit(lookup("slow", get("n")))])

fn measure_same_script() {
  if not is_wanted("same-script") { return }

  var run = new_run()
  body = after_chain(get("links"), [slow_keys])
  script = run.load(Script { parameters: ["links", "keys"], body })
  chain = run.start(script, [:int(20_000), :int(0)])
  sleeper = run.start(script, [:int(0), :int(key_count)])
  finish_chain("same-script", edit run, chain, 20_000)
  if run.outcome(sleeper) != finished(List.filled_by(key_count, n => n + 1) + [0]) {
    panic("same-script has a wrong result")
  }
}

// Each of a chain's neighbors runs `holding`, and is left with much to keep while it sleeps. They
// start once the keys are out, so that they have room for notes.
fn measure_neighbors(name: Str, take holding: List<Statement>) {
  if not is_wanted(name) { return }

  var run = new_run()
  _ = run.start(run.load(Script { parameters: ["keys"], body: [slow_keys] }), [:int(key_count)])
  slow = run.next_round()

  body = after_chain(get("links"), [when(get("keys").greater_than(int(0)), holding)])
  script = run.load(Script { parameters: ["links", "keys"], body })
  for n in 1..=15 { _ = run.start(script, [:int(0), :int(30_000 + n)]) }
  chain = run.start(script, [:int(20_000), :int(0)])
  for n in 16..=30 { _ = run.start(script, [:int(0), :int(30_000 + n)]) }
  finish_chain(name, edit run, chain, 20_000, slow)
}

fn measure_all_that_a_job_holds() {
  wait = emit(lookup("slow", int(0)))
  measure_neighbors("notes", [slow_keys])
  measure_neighbors("variables", List.filled_by(20_000, n => let("v{n}", int(n))) + [wait])
  measure_neighbors("emitted", [for_range("n", int(0), get("keys"), [emit(get("n"))]), wait])

  gather = for_range("n", int(0), get("keys"), [assign("all", get("all").append(get("n")))])
  measure_neighbors("built", [let("all", list_of([])), gather, wait])
}

// Each job adds 50 slow answers to its own number.
fn measure_crowd(name: Str, passes: Int, more_sources: Int) {
  if not is_wanted(name) { return }

  var run = new_run()
  add = assign("sum", get("sum").plus(lookup("slow", get("n"))))
  body = [for_range("n", int(0), int(50), [add]), emit(get("sum"))]
  script = run.load(Script { parameters: ["sum"], body })
  crowd = List.filled_by(job_count, n => run.start(script, [:int(n)]))

  pass = List.filled_by(more_sources, n => let("v{n}", lookup("source {n}", get("at")))) + [step]
  other = [let("at", int(0)), for_range("n", int(0), int(passes), pass), emit(get("at"))]
  chain = run.start(run.load(Script { parameters: [], body: other }), [])
  finish_chain(name, edit run, chain, passes)
  for n, job in crowd {
    if run.outcome(job) != finished([n + 1275]) { panic("{name} has a wrong result") }
  }
}

// The crowd's jobs have so many scripts, and the last of those is also the chain's.
fn measure_scripts(name: Str, script_count: Int) {
  if not is_wanted(name) { return }

  var run = new_run()
  wait = when(get("key").at_least(int(0)), [emit(lookup("slow", get("key")))])
  script = Script { parameters: ["links", "key"], body: after_chain(get("links"), [wait]) }
  scripts = List.filled_by(script_count, _ => run.load(script))
  for n in 0..job_count { _ = run.start(scripts[n % script_count], [:int(0), :int(n)]) }
  chain = run.start(scripts[script_count - 1], [:int(200_000), :int(-1)])
  finish_chain(name, edit run, chain, 200_000)
}

fn main() {
  measure_scripts("one-script", script_count: 1)
  measure_scripts("many-scripts", script_count: 50_000)
  measure_crowd("crowd", passes: 50_000, more_sources: 0)
  measure_crowd("crowd-64-sources", passes: 200, more_sources: 63)
  measure_same_script()
  measure_all_that_a_job_holds()
}
