// What the expressions that build values give, and what shares a round with them.

import lookahead { InvalidScript, Outcome, Run, Value }
import lookahead/script {
  Expr, Script, assign, bool, choose, emit, for_each, for_range, get, int, join, let, list_of,
  lookup, nothing, record_of, text,
}
import ./host { describe, fault_text, finish, finished, ints, play, tenfold }

fn outcome_of(take expr: Expr) -> Outcome { play([emit(expr)]).outcome }

test "a list has its items in order, whatever they are" {
  inner = list_of([int(Int.max_value()), list_of([])])
  expect outcome_of(list_of([nothing(), text("a"), lookup("count_to", int(2)), inner]))
    == :finished([
      :list([:nothing, :text("a"), ints([1, 2]), :list([:int(Int.max_value()), ints([])])]),
    ])
}

test "a built list has the faults that one from the host would" {
  pair = each(list_of([int(1), int(2)]), lookup("count_to", int(2)))
  at = each(-1, 2, Int.max_value())
  expect outcome_of(pair.item(int(at))) == :faulted(:no_such_item(at))
  expect outcome_of(pair.item(nothing())) == :faulted(:wrong_kind(:int, :nothing))
  expect outcome_of(pair.equals(pair)) == :faulted(:wrong_kind(:comparable, :list))
  expect outcome_of(pair.plus(int(1))) == :faulted(:wrong_kind(:int, :list))
  expect outcome_of(pair.field("a")) == :faulted(:wrong_kind(:record, :list))
  expect outcome_of(tenfold(pair)) == :faulted(:wrong_kind(:key, :list))
  expect outcome_of(pair.is_nothing()) == :finished([:bool(false)])
}

test "a list's size and its known items can be used while others are missing" {
  played = play([
    let("keys", list_of([tenfold(int(1)), int(3), int(4)])),
    emit(tenfold(get("keys").size().plus(int(2)))),
    emit(tenfold(get("keys").item(int(2)))),
    for_each("key", get("keys"), [emit(tenfold(get("key")))]),
  ])

  expect played.rounds == ["tenfold 1 5 4 3", "tenfold 10"]
  expect played.outcome == finished([50, 40, 100, 30, 40])
}

test "a parked job keeps the lists that it holds, is building or has emitted" {
  played = play([
    let("a", list_of([int(1)])),
    let("b", list_of([get("a"), int(2)])),
    emit(get("a")),
    assign("a", list_of([list_of([int(3)]), tenfold(tenfold(int(4))), get("a")])),
    emit(get("a")),
    emit(get("b")),
  ])

  expect played.outcome
    == :finished([ints([1]), :list([ints([3]), :int(400), ints([1])]), :list([ints([1]), :int(2)])])
}

test "a record has its fields in the order written, and no others" {
  row = record_of([("z", tenfold(int(1))), ("a", record_of([]))])
  expect play([emit(row), emit(row.field("z")), emit(row.field("a").field("z"))]).outcome
    == :finished([:record([("z", :int(10)), ("a", :record([]))]), :int(10), :nothing])
  expect outcome_of(row.equals(row)) == :faulted(:wrong_kind(:comparable, :record))
  expect outcome_of(row.size()) == :faulted(:wrong_kind(:list, :record))
}

test "a record's known fields can be used while others are missing" {
  played = play([
    let("row", record_of([("slow", tenfold(int(1))), ("id", int(2))])),
    emit(tenfold(get("row").field("slow"))),
    emit(tenfold(get("row").field("id"))),
  ])

  expect played.rounds == ["tenfold 1 2", "tenfold 10"]
}

test "a script that repeats a name in a record is refused" {
  twice = record_of([("id", int(1)), ("name", nothing()), ("id", int(2))])
  expect outcome_of(twice) fails InvalidScript.repeated_field("id")
  expect outcome_of(record_of([("id", record_of([("id", int(1))]))])) is :finished(_)
}

test "append and first check their operands in order, once all are worked out" {
  expect outcome_of(nothing().append(int(1))) == :faulted(:wrong_kind(:list, :nothing))
  expect outcome_of(nothing().append(int(1).divided_by(int(0)))) == :faulted(:divided_by_zero)
  expect outcome_of(text("ab").first(nothing())) == :faulted(:wrong_kind(:list, :text))
  expect outcome_of(list_of([]).first(nothing())) == :faulted(:wrong_kind(:int, :nothing))
}

test "first gives no more items than it's asked for, or than there are" {
  pair = each(list_of([int(1), int(2)]), lookup("count_to", int(2)))
  counts = [Int.min_value(), -1, 0, 1, 2, 9, Int.max_value()]
  expect play(counts.map(count => emit(pair.first(int(count))))).outcome
    == :finished([ints([]), ints([]), ints([]), ints([1])] + List.filled(3, ints([1, 2])))
}

test "append and first work on a list that has missing items" {
  played = play([
    let("keys", list_of([int(2)]).append(tenfold(int(1))).append(int(3)).append(int(4))),
    for_each("key", get("keys").first(int(3)), [emit(tenfold(get("key")))]),
  ])

  expect played.rounds == ["tenfold 1 2 3", "tenfold 10"]
}

test "appending changes no list that's been emitted, looped over or put in another" {
  played = play([
    let("a", list_of([int(1), int(2)])),
    for_each("n", get("a"), [emit(get("a")), assign("a", get("a").append(tenfold(get("n"))))]),
    assign("a", get("a").append(get("a"))),
    emit(get("a")),
  ])

  whole = Value.list([:int(1), :int(2), :int(10), :int(20), ints([1, 2, 10, 20])])
  expect played.outcome == :finished([ints([1, 2]), ints([1, 2, 10]), whole])
}

test "appending changes neither an answer, nor a variable, nor another job's list" {
  var run = Run.new(0, number: 1)
  lists = [
    let("a", lookup("count_to", int(4))),
    let("b", get("a").append(get("n"))),
    let("c", get("b").append(int(8))),
    let("d", get("b").append(int(9))),
  ]

  body = lists + ["a", "b", "c", "d"].map(name => emit(get(name)))
  script = run.load(Script { parameters: ["n"], body })
  jobs = [5, 6].map(n => (n, run.start(script, [:int(n)])))
  _ = finish(edit run)
  for (n, job) in jobs {
    expect run.outcome(job) == :finished([
      ints([1, 2, 3, 4]),
      ints([1, 2, 3, 4, n]),
      ints([1, 2, 3, 4, n, 8]),
      ints([1, 2, 3, 4, n, 9]),
    ])
  }
}

test "what a job appends while it's looking ahead doesn't get into its list" {
  played = play([
    let("all", list_of([])),
    let("at", int(0)),
    for_range("n", int(0), int(70), [
      assign("at", tenfold(get("at").divided_by(int(10)).plus(int(1)))),
      assign("all", get("all").append(get("at"))),
    ]),
    emit(get("all")),
  ])

  expect played.outcome == :finished([ints(List.filled_by(70, n => 10 * (n + 1)))])
}

fn row(rank: Int, id: Int) -> Value { :record([("id", :int(id)), ("rank", :int(rank))]) }

test "a sort puts the least first, and ties keep their order" {
  ranks = [Int.min_value(), -1, 0, 7, 1 << 60, Int.max_value()]
  ids = List.filled_by(each(5, 3000), id => id)
  rows = ids.map(id => row(ranks[id * 5 % 6], id))
  expected = ranks.flat_map(rank => {
    ids.filter(id => ranks[id * 5 % 6] == rank).map(id => row(rank, id))
  })

  list = each(Expr.constant(:list(rows)), list_of(rows.map(Expr.constant)))
  expect outcome_of(list.sort_by("rank")) == :finished([:list(expected)])
}

test "a sort faults at the first item that has no int in that field" {
  good = record_of([("n", int(1))])
  expect outcome_of(good.sort_by("n")) == :faulted(:wrong_kind(:list, :record))
  expect outcome_of(list_of([good, int(5), record_of([])]).sort_by("n"))
    == :faulted(:wrong_kind(:record, :int))
  expect outcome_of(list_of([record_of([("n", good)]), int(5)]).sort_by("n"))
    == :faulted(:wrong_kind(:int, :record))
}

test "a sort reads the first of two fields that have its name" {
  twice = Value.record([("rank", :int(9)), ("rank", :int(1))])
  expect outcome_of(Expr.constant(:list([twice, row(5, 0)])).sort_by("rank"))
    == :finished([:list([row(5, 0), twice])])
}

test "a join writes its texts and ints with nothing between them" {
  parts = [text("é"), int(Int.min_value()), join([int(0), text("")]), tenfold(int(100))]
  expect outcome_of(join(parts)) == :finished([:text("é-922337203685477580801000")])
}

test "a join checks its parts in order, once all are worked out" {
  expect outcome_of(join([int(1), list_of([]), nothing()]))
    == :faulted(:wrong_kind(:text_or_int, :list))
  expect outcome_of(join([nothing(), int(1).divided_by(int(0))])) == :faulted(:divided_by_zero)
}

test "a join equals any text that has its bytes, and nothing else" {
  start = each("", "a start that's too long to pack ")
  seven = join([text(start), int(7)])
  (other, is_same) = each(
    (text("{start}7"), true),
    (join([text("{start}7")]), true),
    (text("{start}8"), false),
    (join([text(start), int(8)]), false),
    (int(7), false),
  )

  is_equal = each(seven.equals(other), other.equals(seven))
  expect outcome_of(list_of([is_equal, is_equal.is_false(), choose(is_equal, int(1), int(0))]))
    == :finished([:list([:bool(is_same), :bool(not is_same), :int(Int(is_same))])])
}

test "a join is missing until all its parts are known" {
  played = play([
    emit(lookup("length", join([text("n"), tenfold(int(1))]))),
    emit(lookup("length", join([text("n"), int(1)]))),
  ])

  expect played.rounds == ["tenfold 1, length n1", "length n10"]
  expect played.outcome == finished([3, 2])
}

test "a join is the same key as an equal constant, and not the same as an int" {
  var run = Run.new(0, number: 1)
  keys = [join([text("sku"), int(-7)]), text("sku-7"), join([int(7)]), int(7)]
  body = keys.map(key => emit(lookup("products", key)))
  _ = run.start(run.load(Script { parameters: [], body }), [])
  batches = run.next_round()
  expect batches.map(batch => batch.keys) == [[:text("sku-7"), :text("7"), :int(7)]]
  run.answer(batches[0], [:nothing, :nothing, :nothing])

  sku = join([text("sk"), text("u-7")])
  again = [emit(lookup("products", sku)), emit(sku.equals(text("sku-7")))]
  late = run.start(run.load(Script { parameters: [], body: again }), [])
  expect run.next_round().is_empty() and run.outcome(late) == :finished([:nothing, :bool(true)])
}

test "a joined key is sent once, however many jobs make it and however it's answered" {
  var run = Run.new(0, number: 1)
  key = join([text("n"), get("n").remainder(int(2))])
  script = run.load(Script { parameters: ["n"], body: [emit(lookup("length", key))] })
  jobs = List.filled_by(2500, n => run.start(script, [:int(n)]))
  batches = run.next_round()
  expect describe(batches) == "length n0 n1"

  early = run.start(script, [:int(3001)])
  expect run.next_round().is_empty()
  run.give_up(batches[0])
  late = run.start(script, [:int(3003)])
  expect finish(edit run) == []
  for job in [jobs[1], jobs[2499], early, late] {
    expect run.outcome(job) == :faulted(:lookup_failed("length", :text("n1")))
  }
}

test "empty values and counts that are out of range" {
  pair = list_of([int(1), int(2)])
  body =
    [emit(join([])), emit(list_of([]).sort_by("n"))] + [-1, 0, 9].map(n => emit(pair.first(int(n))))
  expect play(body).outcome == :finished([:text(""), ints([]), ints([]), ints([]), ints([1, 2])])
}

fn fault_of(take expr: Expr) -> Text { fault_text(outcome_of(expr)) }

test "operands of the wrong kind" {
  expect fault_of(join([text("a"), bool(true)])) == "needed a text or an int, but found bool"
  expect fault_of(nothing().append(int(1))) == "needed a list, but found nothing"
  rows = list_of([record_of([("n", int(1))]), record_of([]), int(5)])
  expect fault_of(rows.sort_by("n")) == "needed an int, but found nothing"
}
