// Runs long chains of lookups, and checks each round's batches, the result and the time.
// Give it the name of one load to measure that alone.

import lookahead { Batch, Key, Run, Value }
import lookahead/script {
  Script, Statement, assign, emit, for_range, get, int, let, lookup, stop, when,
}
import ./measuring { is_wanted, measure }

// Each load should take 2 s at most, but the machine may be busy. If its time grew with the square
// of its length, it would take 13 s or more.
const time_limit = 6s

// Each source that a round asks, with its one key.
type Round = List<(Text, Int)>

const stop_count = 1000

// The stops are in a ring, and a stop's distances say how far forward each one is.
fn fetch(source: Str, key: Int) -> Value {
  if source != "distances" { return :int(key + 1) }
  :list(List.filled_by(stop_count, to => :int((to - key - 1).floor_mod(stop_count) + 1)))
}

fn is_round(batches: [Batch], round: Round) -> Bool {
  batches.size == round.size and round.size.all_below(at => {
    batches[at].source == round[at].0 and batches[at].keys == [Key.int(round[at].1)]
  })
}

fn check_chain(name: Str, script: Script, arguments: [Value], rounds: [Round], result: [Value]) {
  if not is_wanted(name) { return }

  var run = Run.new(max_loop_passes: 100_000_000, number: 1)
  job = measure(name, time_limit, (edit watch) => {
    started = run.start(run.load(script), arguments)
    for round in rounds {
      batches = run.next_round()
      watch.check()
      if not is_round(batches, round) { panic("{name} sent the wrong batches") }

      answers = watch.leave_out(() => round.map(((source, key)) => fetch(source, key)))
      for at, batch in batches { run.answer(batch, answers[at..=at]) }
    }

    if not run.next_round().is_empty() { panic("{name} has too many rounds") }
    started
  })

  if run.outcome(job) != :finished(result) { panic("{name} has a wrong result") }
}

const link_count = 50_000
const nanoseconds = 1_800_000_000_000_000_000

fn first_value(name: Str) -> Value {
  match name {
    "route" => :list([])
    "at" => :int(0)
    else => :bool(true)
  }
}

// Gathers a chain into "route", with these parameters and then these variables.
fn measure_gathering(parameters: [Text], variables: [Text]) {
  pass = [assign("at", lookup("next", get("at"))), assign("route", get("route").append(get("at")))]
  start: List<Statement> = variables.map(name => let(name, :constant(first_value(name))))
    + [for_range("n", int(0), int(link_count), pass), emit(get("route"))]

  order = (parameters + variables.map(name => "let-{name}")).join("-")
  arguments = parameters.map(name => first_value(name))
  route = Value.list(List.filled_by(link_count, n => :int(n + 1)))
  var rounds = List<Round>.filled_by(link_count, n => [("next", n)])

  stopping = start + [when(get("quick"), [stop()]), emit(lookup("fees", int(1)))]
  check_chain("stop-{order}", Script { parameters, body: stopping }, arguments, rounds, [route])

  rounds[0].push(("rates", nanoseconds))
  timed = Script { parameters, body: start + [emit(lookup("rates", int(nanoseconds)))] }
  check_chain("large-key-{order}", timed, arguments, rounds, [route, :int(nanoseconds + 1)])
}

// Goes to the nearest stop again and again, and counts its steps.
fn measure_route() {
  distance = get("distances").item(get("to"))
  pass = [
    let("distances", lookup("distances", get("at"))),
    let("least", int(Int.max_value())),
    for_range("to", int(0), int(stop_count), [
      when(distance.less_than(get("least")), [assign("least", distance), assign("at", get("to"))]),
    ]),
    emit(get("at")),
    assign("count", get("count").plus(int(1))),
  ]

  body = [let("count", int(0)), for_range("n", int(0), int(stop_count), pass), emit(get("count"))]
  rounds = List<Round>.filled_by(stop_count, n => [("distances", n)])
  result = List.filled_by(stop_count, n => Value.int((n + 1) % stop_count)) + [:int(stop_count)]
  check_chain("counted-route", Script { parameters: ["at"], body }, [:int(0)], rounds, result)
}

fn main() {
  measure_route()
  measure_gathering(["route", "at", "quick"], [])
  measure_gathering(["at", "route", "quick"], [])
  measure_gathering(["quick", "at", "route"], [])
  measure_gathering([], ["route", "at", "quick"])
  measure_gathering([], ["at", "route", "quick"])
}
