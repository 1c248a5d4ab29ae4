// The runtime packs most ints into 29 or 61 bits. These try the ints on each side of those limits.

import lookahead { Run, Value }
import lookahead/script {
  Expr, Operator, Script, Statement, choose, emit, for_each, for_range, get, int, lookup,
}
import ./alone { run_alone }
import ./data { Data }
import ./plain { expect_plain_job }

const edges: List<Int> = [1 << 28, 1 << 60].flat_map(edge => [-edge - 1, -edge, edge - 1, edge])
  + [Int.min_value(), -1, 0, 1, 8, Int.max_value()]

const others: List<Value> = [
  :nothing,
  :bool(true),
  :text("a"),
  :list([:int(Int.max_value())]),
  :record([]),
]

fn expect_same_as_alone(take body: List<Statement>) {
  script = Script { parameters: [], body }
  data = Data { seed: 1 }
  var run = Run.new(100, number: 1)
  job = run.start(run.load(script), [])
  while not run.is_done() {
    for batch in run.next_round() { data.serve(edit run, batch) }
  }

  expect run.outcome(job) == run_alone(script, [], data, 100).outcome
}

test "every operator agrees with the plain one, as a value and as a branch" {
  operator = each(Operator.all)
  values = edges.map(Value.int) + others
  for left in values {
    for right in values {
      expr = Expr.binary(operator, :constant(left), :constant(right))
      expect_same_as_alone([emit(expr)])
      expect_same_as_alone([emit(choose(expr, int(1), int(0)))])
    }
  }
}

test "they can be items and keys" {
  expect_same_as_alone([
    for_each("n", :constant(:list(edges.map(Value.int))), [
      emit(lookup("ints", get("n"))),
      emit(get("n")),
    ]),
  ])
}

test "they can be answers" {
  edge = Value.int(each(edges))
  var run = Run.new(0, number: 1)
  job = run.start(run.load(Script { parameters: [], body: [emit(lookup("ints", int(1)))] }), [])
  for batch in run.next_round() { run.answer(batch, [edge]) }
  expect run.next_round().is_empty() and run.outcome(job) == :finished([edge])
}

test "a loop can count across a limit while it waits" {
  end = each(edges.filter(edge => edge != Int.min_value())).saturating_add(each(-1, 0, 3))
  chain = lookup("ints", lookup("ints", lookup("ints", get("n"))))
  body: List<Statement> = [for_range("n", int(end - 6), int(end), [emit(chain), emit(get("n"))])]
  expect_plain_job(body, max_passes: 100)
}
