import ../script {
  Expr, Operator, Script, Statement, assign, bool, choose, emit, get, int, join, let, lookup,
  nothing, text, when,
}
import ./compiler
import ./dead_ends { DeadEnd }
import ./registers { built_count }
import ./scouting
import ./values { Value }

fn run(take body: List<Statement>) -> List<Value> {
  var world = World.new(run_number: 1), emitted = List<Item>()
  program = compiler.compile(Script { parameters: [], body }, edit world)
  var machine = Machine.new(program)
  pause = machine.advance(program, world, edit emitted)
  expect pause == :finished
  emitted.map(item => item.load(world.heap))
}

fn evaluate(take expr: Expr) -> Value { run([emit(expr)])[0] }

fn look_ahead(edit machine: Machine, program: Program, world: World) {
  var dead_end: Box<DeadEnd>? = none, saved = Cells.new()
  cells = Cells.new()
  notes = cells.span()
  scouting.look_ahead(edit machine, program, world, edit dead_end, notes, edit saved, room: 0)
}

const bag: Expr = :constant(:record([("items", :list([:text("milk"), :text("eggs")]))]))

test "arithmetic" {
  expect evaluate(int(2).plus(int(3)).times(int(9).minus(int(5)))) == :int(20)
  expect evaluate(int(-7).divided_by(int(2))) == :int(-3)
  expect evaluate(int(-7).remainder(int(2))) == :int(-1)
  expect evaluate(int(Int.min_value()).remainder(int(-1))) == :int(0)
}

test "arithmetic that has no answer is a fault" {
  expect evaluate(int(Int.max_value()).plus(int(1))) fails Fault.overflow
  expect evaluate(int(Int.min_value()).minus(int(1))) fails Fault.overflow
  expect evaluate(int(1 << 32).times(int(1 << 31))) fails Fault.overflow
  expect evaluate(int(Int.min_value()).divided_by(int(-1))) fails Fault.overflow
  expect evaluate(int(1).divided_by(int(0))) fails Fault.divided_by_zero
  expect evaluate(int(1).remainder(int(0))) fails Fault.divided_by_zero
}

test "comparisons" {
  n = each(1, 2, 3)
  expect evaluate(int(n).less_than(int(2))) == :bool(n < 2)
  expect evaluate(int(n).at_most(int(2))) == :bool(n <= 2)
  expect evaluate(int(n).greater_than(int(2))) == :bool(n > 2)
  expect evaluate(int(n).at_least(int(2))) == :bool(n >= 2)
  expect evaluate(int(n).equals(int(2))) == :bool(n == 2)
}

test "a branch on a comparison agrees with its value" {
  operator = each(Operator.less, :at_most, :greater, :at_least, :equal)
  plain = Expr.binary(operator, int(each(1, 2, 3)), int(2))
  condition = each(plain, plain.is_false(), plain.is_false().is_false())
  expect evaluate(choose(condition, int(1), int(0)))
    == :int(Int(evaluate(condition) == :bool(true)))
  expect evaluate(choose(plain, bool(true), bool(false))) == evaluate(plain)
}

test "lists, records and texts" {
  expect evaluate(bag.field("items").size()) == :int(2)
  expect evaluate(bag.field("items").item(int(1)).equals(text("eggs"))) == :bool(true)
  expect evaluate(bag.field("owner").is_nothing()) == :bool(true)
  expect evaluate(bag.is_nothing()) == :bool(false)
  at = each(-1, 2)
  expect evaluate(bag.field("items").item(int(at))) fails Fault.no_such_item(at)
}

test "a value of the wrong kind is a fault" {
  expect evaluate(text("1").plus(nothing())) fails Fault.wrong_kind(:int, :text)
  expect evaluate(int(1).plus(nothing())) fails Fault.wrong_kind(:int, :nothing)
  expect evaluate(nothing().field("a")) fails Fault.wrong_kind(:record, :nothing)
  expect evaluate(lookup("bags", bag)) fails Fault.wrong_kind(:key, :record)
  expect evaluate(bag.size()) fails Fault.wrong_kind(:list, :record)
  expect evaluate(bag.equals(bag)) fails Fault.wrong_kind(:comparable, :record)
}

test "an assignment can read its own variable" {
  expect run([
    let("a", int(5)),
    let("b", get("a")),
    assign("a", get("a").plus(int(1)).times(get("a"))),
    emit(get("a")),
    emit(get("b")),
  ]) == [:int(30), :int(5)]
}

test "a name has to be declared once, before it's used" {
  expect run([let("a", get("a"))]) fails compiler.InvalidScript.unknown_name("a")
  expect run([assign("a", int(1))]) fails compiler.InvalidScript.unknown_name("a")
  expect run([let("a", int(1)), let("a", int(2))]) fails compiler.InvalidScript.name_in_use("a")
}

test "looking ahead finds the keys that don't depend on a placeholder, and emits nothing" {
  var world = World.new(run_number: 1), emitted = List<Item>()
  body: List<Statement> = [
    emit(int(0)),
    let("a", lookup("bags", int(1))),
    emit(lookup("bags", get("a").field("next").plus(int(1)))),
    assign("a", int(2).times(int(3))),
    emit(lookup("bags", get("a"))),
    emit(int(1).divided_by(int(0))),
    emit(lookup("bags", int(7))),
  ]

  program = compiler.compile(Script { parameters: [], body }, edit world)
  var machine = Machine.new(program)
  expect machine.advance(program, world, edit emitted) == :blocked
  look_ahead(edit machine, program, world)
  world.ask(machine.requests)
  bags = world.ledgers["bags"]
  expect List.filled_by(bags.size(), at => bags.key_at(at)) == [words.int(1), words.int(6)]
  expect emitted.map(Item.word) == [words.int(0)]
}

test "a loop that wants one key over and over doesn't list it each time" {
  var world = World.new(run_number: 1), emitted = List<Item>()
  body: List<Statement> = [:repeat_while(bool(true), [emit(lookup("bags", int(1)))])]
  program = compiler.compile(Script { parameters: [], body }, edit world)
  var machine = Machine.new(program)
  machine.place.passes_left = 3 * first_request_limit
  expect machine.advance(program, world, edit emitted) == :blocked
  look_ahead(edit machine, program, world)
  expect 0 < machine.requests.size < first_request_limit
}

// How many built values a machine is keeping when its script ends.
fn left_over(take body: List<Statement>) -> Int {
  var world = World.new(run_number: 1), emitted = List<Item>()
  program = compiler.compile(Script { parameters: [], body }, edit world)
  var machine = Machine.new(program)
  expect machine.advance(program, world, edit emitted) == :finished
  count = built_count(machine.registers)
  machine.forget()
  expect built_count(machine.registers) == 0
  count
}

test "heavy values don't pile up behind variables that are overwritten, or go out of scope" {
  heavy = join([text("x".repeat(400_000))])
  names = List.filled_by(20, n => "v{n}")
  expect 1 <= left_over(names.flat_map(name => [let(name, heavy), assign(name, int(0))])) <= 3

  var nested = List<Statement>()
  for name in names {
    nested = [let(name, int(0)), when(bool(true), nested), let("last", heavy)]
  }

  expect 1 <= left_over(nested) <= 3
}
