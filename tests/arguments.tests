// Jobs with equal arguments are run once. These check that jobs whose arguments are only alike
// aren't.

import lookahead { Run, Value }
import lookahead/script { Script, emit, get, int, let, lookup }
import ./host { finish }

// Values of different kinds that are stored with the same bits, and ints that are equal in their
// low bits.
const lookalikes: List<Value> = [
  :nothing,
  :bool(false),
  :bool(true),
  :int(0),
  :int(1),
  :int(1 << 29),
  :int(1 << 32),
  :int(1 << 61),
  :int(Int.min_value()),
  :text(""),
  :text("a text that's too long to pack 1"),
  :text("a text that's too long to pack 2"),
  :list([]),
  :list([:int(0)]),
  :record([]),
  :record([("a", :int(0))]),
]

// Each job waits for a round, and then emits its arguments.
fn expect_own_arguments(count: Size, jobs: [List<Value>]) {
  parameters = List.filled_by(count, at => "p{at}")
  body = [let("wait", lookup("tenfold", int(1)))] + parameters.map(name => emit(get(name)))
  var run = Run.new(0, number: 1)
  script = run.load(Script { parameters, body })
  ids = jobs.map(arguments => run.start(script, arguments))
  _ = finish(edit run)
  for at, id in ids { expect run.outcome(id) == :finished(jobs[at]) }
}

test "jobs that differ in any one argument get results of their own" {
  count = each(1, 2, 3, 4, 9, 33)
  var jobs = List<List<Value>>()
  for at in 0..count {
    for value in lookalikes {
      var arguments = List.filled(count, Value.int(0))
      arguments[at] = value
      jobs.push(arguments)
    }
  }

  expect_own_arguments(count, jobs + jobs)
}

// Each job is like the one before it, but for one argument or the order of two.
type Change = set(u8, u8) | swap(u8, u8)

test "so do jobs that are each a little like the last" (size: u8, changes: List<Change>) {
  count = 1 + Int(size) % 6
  var arguments = List.filled(count, Value.nothing), jobs = List<List<Value>>()
  for change in changes {
    match change {
      :set(at, pick) => arguments[at % count] = lookalikes[pick % lookalikes.size]
      :swap(a, b) => arguments.swap(a % count, b % count)
    }

    jobs.push(arguments)
  }

  expect_own_arguments(count, jobs)
}

test "so do thousands of jobs" {
  jobs = List.filled_by(5000, n => [n % 7, n % 11, n % 61].map(Value.int))
  expect_own_arguments(3, jobs)
}
