// Runs large loads, checks their results and their batches, and prints how long each took.
// Give it the name of one load to measure that alone.

import lookahead { Key, Run, Value }
import lookahead/script {
  Script, assign, emit, for_each, for_range, get, int, let, lookup, next_pass, when,
}
import ./measuring { is_wanted, measure }

const couriers_per_store = 50

// The total load of a store's couriers who are on shift.
const dispatch = Script {
  parameters: ["store"],
  body: [
    let("total", int(0)),
    for_each("id", lookup("stores", get("store")).field("couriers"), [
      let("courier", lookup("couriers", get("id"))),
      when(get("courier").field("on_shift").is_false(), [next_pass()]),
      assign("total", get("total").plus(lookup("bags", get("courier").field("bag")).size())),
    ]),
    emit(get("total")),
  ],
}

// The worst case for looking ahead: each pass needs the one before, so there's nothing to find.
const chain = Script {
  parameters: ["at", "length"],
  body: [
    for_range("n", int(0), get("length"), [assign("at", lookup("next", get("at")))]),
    emit(get("at")),
  ],
}

// A long sum that follows three lookups.
const compute = Script {
  parameters: ["at", "length"],
  body: [
    let("total", lookup("next", lookup("next", lookup("next", get("at"))))),
    for_range("n", int(0), get("length"), [
      assign("total", get("total").plus(get("n").remainder(int(2)))),
    ]),
    emit(get("total")),
  ],
}

fn is_on_shift(courier: Int) -> Bool { courier % 5 != 0 }
fn load_of(courier: Int) -> Int { courier % 4 }

fn fetch(source: Str, key: Key) -> Value {
  :int(id) = key else panic("every key here is an int")
  match source {
    "stores" => {
      ids = List.filled_by(couriers_per_store, at => Value.int(id * couriers_per_store + at))
      :record([("couriers", :list(ids))])
    }
    "couriers" => :record([("on_shift", :bool(is_on_shift(id))), ("bag", :int(-id))])
    "bags" => :list(List.filled_by(load_of(-id), at => :int(at)))
    else => :int(id + 1)
  }
}

data Load { script: Script, jobs: Int, rounds: Int, keys: Int }

fn check_load(name: Str, load: Load, arguments: fn(Int) -> List<Value>, expected: fn(Int) -> Int) {
  if not is_wanted(name) { return }

  var run = Run.new(max_loop_passes: 1_000_000_000, number: 1), rounds = 0, keys = 0
  jobs = measure(name, none, (edit watch) => {
    script = run.load(load.script)
    started = List.filled_by(load.jobs, n => run.start(script, arguments(n)))
    while not run.is_done() {
      batches = run.next_round()
      rounds += Int(not batches.is_empty())
      for batch in batches {
        keys += batch.keys.size
        run.answer(batch, watch.leave_out(() => batch.keys.map(key => fetch(batch.source, key))))
      }
    }

    started
  })

  Console.print("{name}: {load.jobs} jobs, {rounds} rounds, {keys} keys")
  if (rounds, keys) != (load.rounds, load.keys) { panic("{name} sent the wrong batches") }
  for n, job in jobs {
    if run.outcome(job) != :finished([:int(expected(n))]) { panic("{name} has a wrong result") }
  }
}

fn measure_dispatch(name: Str, jobs: Int, stores: Int) {
  keys = stores * (1 + couriers_per_store + couriers_per_store * 4 / 5)
  check_load(
    name,
    Load { script: dispatch, jobs, rounds: 3, keys },
    n => [:int(n % stores)],
    n => {
      first = n % stores * couriers_per_store
      var total = 0
      for id in first..first + couriers_per_store { total += Int(is_on_shift(id)) * load_of(id) }
      total
    },
  )
}

fn measure_chain(name: Str, jobs: Int, length: Int) {
  load = Load { script: chain, jobs, rounds: length, keys: jobs * length }
  check_load(name, load, n => [:int(n * length), :int(length)], n => (n + 1) * length)
}

fn main() {
  measure_dispatch("shared", jobs: 100_000, stores: 100)
  measure_dispatch("distinct", jobs: 10_000, stores: 10_000)
  measure_chain("chains", jobs: 1000, length: 1000)
  measure_chain("long-chain", jobs: 1, length: 50_000)
  load = Load { script: compute, jobs: 1, rounds: 3, keys: 3 }
  check_load("compute", load, _ => [:int(0), :int(20_000_000)], _ => 10_000_003)
}
