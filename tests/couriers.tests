// Scripts that gather a store's couriers, and rank them.

import lookahead { Key, Run, Value }
import lookahead/script {
  Expr, Script, Statement, assign, emit, for_each, get, int, join, let, list_of, lookup, record_of,
  text, when,
}
import ./host { finish, ints, play }

fn fetch(source: Str, key: Key) -> Value {
  match (source, key) {
    ("stores", :text("north")) => ints([1, 2, 3, 4])
    ("couriers", :int(1)) => courier("Ada", "a")
    ("couriers", :int(2)) => courier("Ben", "b")
    ("couriers", :int(3)) => courier("Cal", "a")
    ("couriers", :int(4)) => courier("Dee", "c")
    ("travel", :text("north/a")) => :int(9)
    ("travel", :text("north/b")) => :int(4)
    ("travel", :text("north/c")) => :int(12)
    else => :nothing
  }
}

fn courier(name: Str, zone: Str) -> Value {
  :record([("name", :text(name)), ("zone", :text(zone)), ("on_shift", :bool(name != "Ben"))])
}

fn push(name: Str, take item: Expr) -> Statement { assign(name, get(name).append(item)) }

test "the three nearest couriers take three rounds" {
  minutes = lookup("travel", join([get("store"), text("/"), get("courier").field("zone")]))
  body = [
    let("rows", list_of([])),
    for_each("id", lookup("stores", get("store")), [
      let("courier", lookup("couriers", get("id"))),
      push("rows", record_of([("name", get("courier").field("name")), ("minutes", minutes)])),
    ]),
    emit(get("rows").sort_by("minutes").first(int(3))),
  ]

  var run = Run.new(1000, number: 1)
  job = run.start(run.load(Script { parameters: ["store"], body }), [:text("north")])
  expect finish(edit run, fetch)
    == ["stores north", "couriers 1 2 3 4", "travel north/a north/b north/c"]
  expect run.outcome(job) == :finished([:list([row("Ben", 4), row("Ada", 9), row("Cal", 9)])])
}

fn row(name: Str, minutes: Int) -> Value {
  :record([("name", :text(name)), ("minutes", :int(minutes))])
}

fn rounds_to_gather(take pass: Statement) -> List<Text> {
  body = [
    let("rows", list_of([])),
    for_each("id", :constant(ints([1, 2, 3])), [pass]),
    for_each("row", get("rows"), [emit(lookup("bags", get("row").field("id")))]),
  ]

  play(body, fetch: fetch).rounds
}

test "gathering rows and then using them costs no extra round, unless a branch is undecided" {
  answer = lookup("couriers", get("id"))
  gather = push("rows", record_of([("id", get("id")), ("courier", answer)]))
  expect rounds_to_gather(gather) == ["couriers 1 2 3, bags 1 2 3"]
  expect rounds_to_gather(when(answer.field("on_shift"), [gather]))
    == ["couriers 1 2 3", "bags 1 3"]
}

fn ranked(id: Int, take rank: Expr) -> Expr {
  record_of([("id", int(id)), ("rank", rank), ("courier", lookup("couriers", int(id)))])
}

fn rounds_to_rank(take first: Expr, take second: Expr) -> List<Text> {
  best = list_of([ranked(1, first), ranked(2, second)]).sort_by("rank").item(int(0))
  play([emit(lookup("bags", best.field("id")))], fetch: fetch).rounds
}

test "a sort only waits for the field that it sorts by" {
  expect rounds_to_rank(int(9), int(4)) == ["couriers 1 2, bags 2"]
  expect rounds_to_rank(lookup("travel", text("north/a")), lookup("travel", text("north/b")))
    == ["travel north/a north/b, couriers 1 2", "bags 2"]
}
