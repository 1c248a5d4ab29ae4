// Picks a courier for each of four orders, and prints the batches that it takes.

import lookahead { Key, Run, Value }
import lookahead/script {
  Script, assign, emit, for_each, get, int, let, lookup, next_pass, text, when,
}

// Finds the courier on shift who has the least in their bag. It's written as if each lookup were
// answered at once.
fn dispatch() -> Script {
  Script {
    parameters: ["store"],
    body: [
      let("best", text("nobody")),
      let("least", int(Int.max_value())),
      for_each("id", lookup("stores", get("store")).field("couriers"), [
        let("courier", lookup("couriers", get("id"))),
        when(get("courier").field("on_shift").is_false(), [next_pass()]),
        let("load", lookup("bags", get("courier").field("bag")).size()),
        when(get("load").less_than(get("least")), [
          assign("least", get("load")),
          assign("best", get("courier").field("name")),
        ]),
      ]),
      emit(get("best")),
    ],
  }
}

// A real host would make one query for a whole batch.
fn fetch(source: Str, key: Key) -> Value {
  match (source, key) {
    ("stores", :text("north")) => store([1, 2, 3])
    ("stores", :text("south")) => store([3, 4])
    ("couriers", :int(1)) => courier("Ada", on_shift: true, bag: 101)
    ("couriers", :int(2)) => courier("Ben", on_shift: false, bag: 102)
    ("couriers", :int(3)) => courier("Cal", on_shift: true, bag: 103)
    ("couriers", :int(4)) => courier("Dee", on_shift: true, bag: 104)
    ("bags", :int(101)) => :list([:text("milk"), :text("eggs")])
    ("bags", :int(103)) => :list([:text("rice")])
    ("bags", :int(102 | 104)) => :list([])
    else => :nothing
  }
}

fn store(couriers: [Int]) -> Value { :record([("couriers", :list(couriers.map(id => :int(id))))]) }

fn courier(name: Str, on_shift: Bool, bag: Int) -> Value {
  :record([("name", :text(name)), ("on_shift", :bool(on_shift)), ("bag", :int(bag))])
}

fn main() {
  var run = Run.new(max_loop_passes: 100_000, number: 1)
  script = run.load(dispatch())
  orders = ["north", "south", "north", "west"].map(name => (name, run.start(script, [:text(name)])))

  var round = 0
  while not run.is_done() {
    round += 1
    for batch in run.next_round() {
      Console.print("round {round}: {batch.source} {batch.keys}")
      run.answer(batch, batch.keys.map(key => fetch(batch.source, key)))
    }
  }

  for (name, job) in orders {
    match run.outcome(job) {
      :finished(values) => Console.print("{name}: {values}")
      :faulted(fault) => Console.print("{name}: {fault}")
      :running | :cancelled => panic("the run is done, and no job was cancelled")
    }
  }
}
