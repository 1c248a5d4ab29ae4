// How large a value a script may build.

import lookahead { Outcome, Value }
import lookahead/script {
  Expr, assign, emit, for_each, for_range, get, int, join, let, list_of, lookup, record_of, text,
}
import ./host { play }

const built = Outcome.finished([])
const too_large = Outcome.faulted(:too_large)

// Replaces "v" with `next`, that many times.
fn repeated(take first: Expr, take next: Expr, times: Int) -> Outcome {
  body = [let("v", first), for_range("n", int(0), int(times), [assign("v", next)])]
  play(body, max_loop_passes: 10_000_000).outcome
}

fn once(take expr: Expr) -> Outcome { play([let("v", expr)]).outcome }

test "a part counts each time that it's in a list" {
  pair = list_of([get("v"), get("v")])
  expect repeated(int(0), pair, 18) == built and repeated(int(0), pair, 19) == too_large
}

test "a list can be 100 deep" {
  single = list_of([get("v")])
  expect repeated(int(0), single, 100) == built and repeated(int(0), single, 101) == too_large
  expect repeated(list_of([]), single, 99) == built
  expect repeated(list_of([]), single, 100) == too_large
}

test "a list or a record is as deep as its deepest part, wherever that is" {
  next = each(
    list_of([get("v"), int(0)]),
    list_of([int(0), get("v"), int(0)]),
    list_of([get("v")]).append(int(0)),
    record_of([("in", get("v")), ("last", int(0))]),
  )

  expect repeated(int(0), next, 100) == built and repeated(int(0), next, 101) == too_large
}

test "a record has the same limits" {
  pair = record_of([("left", get("v")), ("right", get("v"))])
  expect repeated(int(0), pair, 18) == built and repeated(int(0), pair, 19) == too_large
  single = record_of([("in", get("v"))])
  expect repeated(record_of([]), single, 99) == built
  expect repeated(record_of([]), single, 100) == too_large
}

fn nested(depth: Int) -> Expr {
  var value = Value.int(0)
  for level in 0..depth {
    value = if level % 2 == 0 { :list([:nothing, value]) } else { :record([("in", value)]) }
  }

  :constant(value)
}

test "a value from the host has no limit, but counts in full inside a built one" {
  expect once(nested(500)) == built and once(list_of([nested(99)])) == built
  expect once(list_of([nested(each(100, 101, 102, 500))])) == too_large
}

test "a value from the host is as deep as its deepest part too" {
  depth = each(98, 99)
  :constant(deep) = nested(depth) else panic("it's a constant")
  row = Expr.constant(each(Value.list([deep, :int(0)]), :record([("in", deep), ("last", :int(0))])))
  expect once(list_of([row])) == if depth == 98 { built } else { too_large }
}

test "a text weighs its bytes, and a name weighs nothing" {
  spare = each(0, 1)
  long = Value.text("é".repeat(499_998) + "x".repeat(spare))
  row = Expr.constant(:record([("a long name", long), ("a long name", :nothing)]))
  expect once(list_of([row])) == if spare == 0 { built } else { too_large }
}

test "a job looks no further than a value that's too large without its missing parts" {
  spare = each(0, 1)
  long = text("x".repeat(999_997 + spare))
  played =
    play([emit(list_of([long, lookup("count_to", int(1))])), emit(lookup("tenfold", int(2)))])

  expect played.rounds == [if spare == 0 { "count_to 1, tenfold 2" } else { "count_to 1" }]
  expect played.outcome == too_large
}

test "first only has to fit what it gives, and append has to fit it all" {
  long = Value.text("x".repeat(999_997))
  heavy = Expr.constant(:list([long, :int(1), :int(2)]))
  expect once(heavy.first(int(2))) == built and once(heavy.first(int(each(3, 4)))) == too_large
  expect once(heavy.append(int(3))) == too_large
  expect once(heavy.first(int(1)).append(int(3))) == built
  expect once(heavy.first(int(2)).append(int(3))) == too_large
  expect once(heavy.first(int(2)).first(int(1)).append(int(3))) == built
}

test "a list is only as deep as the items that first leaves it" {
  deep = list_of([int(1)]).append(nested(99))
  expect once(list_of([deep])) == too_large and once(list_of([deep.first(int(1))])) == built
  expect once(deep.append(nested(100))) == too_large
}

test "a sort of a list from the host has to fit, once its items have been checked" {
  heavy = Value.record([("n", :int(1)), ("note", :text("x".repeat(999_996)))])
  light = Value.record([("n", :int(0))])
  expect once(Expr.constant(:list([heavy])).sort_by("n")) == built
  expect once(Expr.constant(:list([heavy, light])).sort_by("n")) == too_large
  expect once(Expr.constant(:list([heavy, light, :nothing])).sort_by("n"))
    == :faulted(:wrong_kind(:record, :nothing))
}

test "a joined text can have 999,999 bytes" {
  twice = join([get("v"), get("v")])
  expect repeated(text("x"), twice, 19) == built and repeated(text("x"), twice, 20) == too_large
  long = text("x".repeat(999_997))
  expect once(join([long, int(-1)])) == built and once(join([long, int(-10)])) == too_large
  expect once(list_of([join([long, text("x")])])) == built
  expect once(list_of([join([long, text("é")])])) == too_large
}

test "a part of the wrong kind comes before a join that's too large" {
  long = text("x".repeat(1_000_000))
  expect once(join([long])) == too_large
  expect once(join([long, list_of([])])) == :faulted(:wrong_kind(:text_or_int, :list))
}

// Each heavy value has the machine let go of those that it no longer needs.
test "a job keeps every value that it still needs while it builds heavy ones" {
  weigh = list_of([join([text("x".repeat(999_000))])]).size()
  inner = list_of([join([get("n")]), weigh, lookup("tenfold", get("n")), weigh, get("row")])
  played = play([
    let("row", record_of([("a", list_of([int(1)])), ("b", weigh), ("c", weigh)]).field("a")),
    for_each("n", list_of([int(1), int(2)]), [emit(inner.append(weigh.plus(weigh)))]),
    emit(get("row").append(weigh.plus(weigh))),
  ])

  row = Value.list([:int(1)])
  passes = [1, 2].map(n => Value.list([:text("{n}"), :int(1), :int(n * 10), :int(1), row, :int(2)]))
  expect played.rounds == ["tenfold 1 2"]
  expect played.outcome == :finished(passes + [:list([:int(1), :int(2)])])
}
