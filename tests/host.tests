// A small host for the example tests.

import lookahead { Batch, Key, Outcome, Run, Value }
import lookahead/script { Expr, Script, Statement, lookup }

// Each round is written as in "bags 1 2, stores north".
pub data Played { rounds: List<Text>, outcome: Outcome }

// Runs one job to its end.
pub fn play(
  take body: List<Statement>,
  max_loop_passes: Int = 1000,
  fetch: fn(Str, Key) -> Value = calculate,
) -> Played {
  var run = Run.new(max_loop_passes, number: 1)
  job = run.start(run.load(Script { parameters: [], body }), [])
  rounds = finish(edit run, fetch)
  Played { rounds, outcome: run.outcome(job) }
}

// Answers each round, and returns them. Expects that the run is first done after an empty one.
pub fn finish(edit run: Run, fetch: fn(Str, Key) -> Value = calculate) -> List<Text> {
  var rounds = List<Text>()
  while not run.is_done() {
    batches = run.next_round()
    expect run.is_done() == batches.is_empty()
    if batches.is_empty() { break }

    rounds.push(describe(batches))
    for batch in batches { run.answer(batch, answers(batch, fetch)) }
    expect not run.is_done()
  }

  rounds
}

pub fn answers(batch: Batch, fetch: fn(Str, Key) -> Value = calculate) -> List<Value> {
  batch.keys.map(key => fetch(batch.source, key))
}

// The data sources of a test that has none of its own.
pub fn calculate(source: Str, key: Key) -> Value {
  match (source, key) {
    ("tenfold", :int(n)) => :int(n * 10)
    ("is_odd", :int(n)) => :bool(n % 2 == 1)
    ("count_to", :int(n)) => :list(List.filled_by(n, at => :int(at + 1)))
    ("length", :text(text)) => :int(text.size)
    else => :nothing
  }
}

pub fn tenfold(take key: Expr) -> Expr { lookup("tenfold", key) }
pub fn is_odd(take key: Expr) -> Expr { lookup("is_odd", key) }

pub fn describe(batches: [Batch]) -> Text {
  batches.map(batch => "{batch.source} {batch.keys.map(key_text).join(" ")}").join(", ")
}

fn key_text(key: Key) -> Text {
  match key {
    :int(n) => "{n}"
    :text(text) => text
  }
}

pub fn ints(numbers: [Int]) -> Value { :list(numbers.map(n => :int(n))) }

pub fn finished(numbers: [Int]) -> Outcome { :finished(numbers.map(n => :int(n))) }

pub fn fault_text(outcome: Outcome) -> Text {
  :faulted(fault) = outcome else return "no fault"
  "{fault}"
}
