import ../script { Expr, Script, Statement, assign, emit, get, int, let, lookup, nothing, text }
import ./compiler
import ./values { Value }

fn run(take body: List<Statement>) -> List<Value> {
  var world = World {}, place = Place { at: 0, passes_left: 0 }, emitted = List<Word>()
  var program = compiler.compile(Script { parameters: [], body }, edit world)
  pause = advance(edit program, edit world, edit place, edit emitted)
  expect pause == :finished
  emitted.map(word => world.heap.load(word))
}

fn evaluate(take expr: Expr) -> Value { run([emit(expr)])[0] }

const bag: Expr = :constant(:record([("items", :list([:text("milk"), :text("eggs")]))]))

test "arithmetic" {
  expect evaluate(int(2).plus(int(3)).times(int(9).minus(int(5)))) == :int(20)
  expect evaluate(int(-7).divided_by(int(2))) == :int(-3)
  expect evaluate(int(-7).remainder(int(2))) == :int(-1)
  expect evaluate(int(Int.min_value()).remainder(int(-1))) == :int(0)
}

test "arithmetic that has no answer is a fault" {
  expect evaluate(int(Int.max_value()).plus(int(1))) fails Fault.overflow
  expect evaluate(int(Int.min_value()).minus(int(1))) fails Fault.overflow
  expect evaluate(int(1 << 32).times(int(1 << 31))) fails Fault.overflow
  expect evaluate(int(Int.min_value()).divided_by(int(-1))) fails Fault.overflow
  expect evaluate(int(1).divided_by(int(0))) fails Fault.divided_by_zero
  expect evaluate(int(1).remainder(int(0))) fails Fault.divided_by_zero
}

test "comparisons" {
  n = each(1, 2, 3)
  expect evaluate(int(n).less_than(int(2))) == :bool(n < 2)
  expect evaluate(int(n).at_most(int(2))) == :bool(n <= 2)
  expect evaluate(int(n).greater_than(int(2))) == :bool(n > 2)
  expect evaluate(int(n).at_least(int(2))) == :bool(n >= 2)
  expect evaluate(int(n).equals(int(2))) == :bool(n == 2)
}

test "lists, records and texts" {
  expect evaluate(bag.field("items").size()) == :int(2)
  expect evaluate(bag.field("items").item(int(1)).equals(text("eggs"))) == :bool(true)
  expect evaluate(bag.field("owner").is_nothing()) == :bool(true)
  expect evaluate(bag.is_nothing()) == :bool(false)
  at = each(-1, 2)
  expect evaluate(bag.field("items").item(int(at))) fails Fault.no_such_item(at)
}

test "a value of the wrong kind is a fault" {
  expect evaluate(text("1").plus(nothing())) fails Fault.wrong_kind(:int, :text)
  expect evaluate(int(1).plus(nothing())) fails Fault.wrong_kind(:int, :nothing)
  expect evaluate(nothing().field("a")) fails Fault.wrong_kind(:record, :nothing)
  expect evaluate(lookup("bags", bag)) fails Fault.wrong_kind(:key, :record)
  expect evaluate(bag.size()) fails Fault.wrong_kind(:list, :record)
  expect evaluate(bag.equals(bag)) fails Fault.wrong_kind(:comparable, :record)
}

test "an assignment can read its own variable" {
  expect run([
    let("a", int(5)),
    let("b", get("a")),
    assign("a", get("a").plus(int(1)).times(get("a"))),
    emit(get("a")),
    emit(get("b")),
  ]) == [:int(30), :int(5)]
}

test "a name has to be declared once, before it's used" {
  expect run([let("a", get("a"))]) fails compiler.InvalidScript.unknown_name("a")
  expect run([assign("a", int(1))]) fails compiler.InvalidScript.unknown_name("a")
  expect run([let("a", int(1)), let("a", int(2))]) fails compiler.InvalidScript.name_in_use("a")
}

test "looking ahead finds the keys that don't depend on a placeholder, and emits nothing" {
  var world = World {}, place = Place { at: 0, passes_left: 0 }, emitted = List<Word>()
  body: List<Statement> = [
    emit(int(0)),
    let("a", lookup("bags", int(1))),
    emit(lookup("bags", get("a").field("next").plus(int(1)))),
    assign("a", int(2).times(int(3))),
    emit(lookup("bags", get("a"))),
    emit(int(1).divided_by(int(0))),
    emit(lookup("bags", int(7))),
  ]

  var program = compiler.compile(Script { parameters: [], body }, edit world)
  expect advance(edit program, edit world, edit place, edit emitted) == :blocked
  var dead_end: Box<DeadEnd>? = none
  look_ahead(edit program, edit world, place, edit dead_end)
  bags = world.ledgers["bags"]
  expect List.filled_by(bags.size(), at => bags.key_at(at)) == [words.int(1), words.int(6)]
  expect emitted == [words.int(0)]
}
