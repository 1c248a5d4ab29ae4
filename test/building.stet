// Runs large loads that build values, and checks their results, their time and their memory.
// Give it the name of one load to measure that alone.

import lookahead { Key, Outcome, Run, Value }
import lookahead/script {
  Expr, Script, Statement, assign, emit, for_range, get, int, join, let, list_of, lookup, record_of,
  text,
}
import ./measuring { is_wanted, measure, peak_megabytes }

// Each load takes a second or less. If its time grew with the square of its size, it would take
// minutes.
const time_limit = 20s

// The frugal loads take a few megabytes. If they kept what they drop, each would take over 600.
const frugal_megabytes = 150

fn check_load<E>(name: Str, is_right: fn() -> Bool fails E) {
  if not is_wanted(name) { return }
  if not measure(name, time_limit, (edit _) => is_right()) { panic("{name} has a wrong result") }
}

fn fetch(key: Key) -> Value {
  match key {
    :int(id) => :int(id + 1)
    :text(name) => :int(name.size)
  }
}

fn outcome_of(take body: List<Statement>) -> Outcome {
  var run = Run.new(max_loop_passes: 10_000_000, number: 1)
  job = run.start(run.load(Script { parameters: [], body }), [])
  while not run.is_done() {
    for batch in run.next_round() { run.answer(batch, batch.keys.map(fetch)) }
  }

  run.outcome(job)
}

// Emits `last` after that many passes, with "all" beginning as an empty list.
fn after(passes: Int, take pass: List<Statement>, take last: Expr) -> Outcome {
  outcome_of([let("all", list_of([])), for_range("n", int(0), int(passes), pass), emit(last)])
}

fn push(take item: Expr) -> Statement { assign("all", get("all").append(item)) }

fn gives(outcome: Outcome, number: Int) -> Bool { outcome == :finished([:int(number)]) }

// Parks 20,000 jobs that each fold the same 2,000 answers into "all".
fn parks(take first: Expr, take pass: Statement) -> Bool {
  var run = Run.new(max_loop_passes: 10_000_000, number: 1)
  body = [let("all", first), for_range("n", int(0), int(2000), [pass]), emit(get("all"))]
  script = run.load(Script { parameters: ["order"], body })
  for order in 0..20_000 { _ = run.start(script, [:int(order)]) }
  run.next_round().map(batch => batch.keys.size) == [2000]
}

fn check_frugal_loads() {
  answer = lookup("next", get("n"))
  check_load("parked-sums", () => parks(int(0), assign("all", get("all").plus(answer))))
  check_load("parked-lists", () => parks(list_of([]), push(answer)))

  label = join([text("x".repeat(1000)), get("n")])
  check_load("dropped", () => gives(after(1_000_000, [let("label", label)], int(0)), 0))
  check_load("dropped-ahead", () => {
    pass = [let("label", list_of([label, lookup("next", int(0))]))]
    gives(after(1_000_000, pass, int(0)), 0)
  })

  // The result has 20,000 lists of up to 20,000 items, which share them until it's read.
  check_load("emitted", () => {
    var run = Run.new(max_loop_passes: 10_000_000, number: 1)
    pass = [push(get("n")), emit(get("all"))]
    body = [let("all", list_of([])), for_range("n", int(0), int(20_000), pass)]
    _ = run.start(run.load(Script { parameters: [], body }), [])
    run.next_round().is_empty() and run.is_done()
  })

  if peak_megabytes() > frugal_megabytes { panic("those loads took too much memory") }
}

fn main() {
  check_frugal_loads()

  size = get("all").size()
  check_load("longest", () => gives(after(999_999, [push(get("n"))], size), 999_999))
  check_load("too-long", () => after(1_000_000, [push(get("n"))], size) == :faulted(:too_large))
  check_load("branching", () => {
    pass = [let("other", get("all").append(int(-1))), push(get("n"))]
    gives(after(999_999, pass, get("all").item(int(999_998))), 999_998)
  })

  check_load("chain", () => {
    pass = [assign("at", lookup("next", get("at"))), push(get("at"))]
    body = [let("at", int(0)), let("all", list_of([])), for_range("n", int(0), int(50_000), pass)]
    gives(outcome_of(body + [emit(get("all").item(int(49_999)))]), 50_000)
  })

  check_load("ranked", () => {
    row = record_of([("id", get("n")), ("rank", int(0).minus(lookup("next", get("n"))))])
    gives(after(333_333, [push(row)], get("all").sort_by("rank").item(int(0)).field("id")), 333_332)
  })

  check_load("joined-keys", () => {
    key = join([text("a key that's too long to pack "), get("n")])
    gives(after(999_999, [push(lookup("sizes", key))], size), 999_999)
  })

  check_load("heavy-constant", () => {
    heavy = Expr.constant(:list(List.filled(999_998, Value.nothing)))
    gives(after(1_000_000, [assign("all", list_of([heavy]))], size), 1)
  })
}
