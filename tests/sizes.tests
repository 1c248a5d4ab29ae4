// Rounds that are larger than any of the runtime's buffers, groups and limits. Random scripts are
// too small to reach those.

import lookahead { Batch, Key, Run, Value }
import lookahead/script { Script, Statement, emit, for_range, get, int, lookup, when }
import ./host { answers, finished }

fn numbers(first: Int, end: Int, step: Int = 1) -> List<Int> {
  List.filled_by(end - first, at => (first + at) * step)
}

fn keys_of(batches: [Batch]) -> List<(Text, List<Key>)> {
  batches.map(batch => (batch.source, batch.keys))
}

// Expects that the next round has just these batches, and answers them.
fn expect_round(edit run: Run, expected: [(Text, List<Int>)]) {
  batches = run.next_round()
  expect keys_of(batches) == expected.map(((source, ids)) => (source, ids.map(Key.int)))
  for batch in batches { run.answer(batch, answers(batch)) }
}

fn repeated(count: Int, take body: List<Statement>) -> Script {
  Script { parameters: [], body: [for_range("n", int(0), int(count), body)] }
}

test "a long loop's lookups all share a round" {
  count = each(20_000, 70_000)
  var run = Run.new(count, number: 1)
  job = run.start(run.load(repeated(count, [emit(lookup("tenfold", get("n")))])), [])
  expect_round(edit run, [("tenfold", numbers(0, count))])
  expect_round(edit run, [])
  expect run.outcome(job) == finished(numbers(0, count, 10))
}

test "so do those of a loop that wants each key again, and from another source" {
  var run = Run.new(20_000, number: 1)
  again = get("n").divided_by(int(3))
  body = [
    emit(lookup("tenfold", get("n"))),
    emit(lookup("is_odd", again)),
    emit(lookup("tenfold", again)),
  ]
  _ = run.start(run.load(repeated(20_000, body)), [])
  expect_round(edit run, [("tenfold", numbers(0, 20_000)), ("is_odd", numbers(0, 6667))])
  expect_round(edit run, [])
}

test "a long loop sends all of the lookups that its branches let through, and no others" {
  var run = Run.new(40_000, number: 1)
  body = [when(lookup("is_odd", get("n")), [emit(lookup("tenfold", get("n")))])]
  _ = run.start(run.load(repeated(40_000, body)), [])
  expect_round(edit run, [("is_odd", numbers(0, 40_000))])
  expect_round(edit run, [("tenfold", numbers(0, 40_000).filter(n => n % 2 == 1))])
  expect_round(edit run, [])
}

test "thousands of jobs share a round, whether their script is short or long" {
  padding = List.filled(each(0, 100), when(get("n").less_than(int(0)), [emit(int(0))]))
  body = padding + [emit(lookup("tenfold", lookup("tenfold", get("n")).plus(int(10_000))))]
  var run = Run.new(0, number: 1)
  script = run.load(Script { parameters: ["n"], body })
  jobs = numbers(0, 2500).map(n => run.start(script, [:int(n)]))
  expect_round(edit run, [("tenfold", numbers(0, 2500))])
  expect_round(edit run, [("tenfold", numbers(1000, 3500, 10))])
  expect_round(edit run, [])
  for n, job in jobs { expect run.outcome(job) == finished([n * 100 + 100_000]) }
}

test "so do hundreds of sources, and a job that needs them all waits for the last" {
  sources = numbers(0, 300).map(n => "source {n}")
  body = sources.map(source => emit(lookup(source, int(1))))
  var run = Run.new(0, number: 1)
  job = run.start(run.load(Script { parameters: [], body }), [])
  batches = run.next_round()
  expect batches.map(batch => batch.source) == sources
  for n, batch in reverse batches {
    expect run.next_round().is_empty() and not run.is_done()
    run.answer(batch, [Value.int(n)])
  }

  expect_round(edit run, [])
  expect run.outcome(job) == finished(numbers(0, 300))
}
