// Makes random scripts that take one int. Most are well typed, so that they get a long way, but
// every kind of fault comes up.

import lookahead/script {
  Expr, Operator, Script, Statement, assign, bool, choose, emit, for_each, for_range, get, int,
  join, leave_loop, let, list_of, lookup, next_pass, nothing, record_of, repeat_while, stop, text,
  when,
}
import random { Rng }

// Its `names` hold ints. If it `builds`, the script also has "numbers", "rows" and "label".
type Writer { rng: Rng, names: List<Text>, builds: Bool }

pub fn random_script(edit rng: Rng) -> Script { any_script(edit rng, builds: false) }
pub fn random_chain(edit rng: Rng) -> Script { chain(edit rng, builds: false) }
pub fn random_dispatch(edit rng: Rng) -> Script { dispatch(edit rng, builds: false) }

// These are like those three, but they build lists, records and texts too.
pub fn building_script(edit rng: Rng) -> Script { with_values(any_script(edit rng, builds: true)) }
pub fn building_chain(edit rng: Rng) -> Script { with_values(chain(edit rng, builds: true)) }
pub fn building_dispatch(edit rng: Rng) -> Script { with_values(dispatch(edit rng, builds: true)) }

fn with_values(script: Script) -> Script {
  start: List<Statement> = [
    let("numbers", list_of([get("argument"), int(3)])),
    let("rows", list_of([record_of([("n", int(7)), ("name", join([text("n"), int(1)]))])])),
    let("label", join([text("n"), get("argument")])),
  ]

  end = ["numbers", "rows", "label"].map(name => emit(get(name)))
  Script { ..script, body: start + script.body + end }
}

fn any_script(edit rng: Rng, builds: Bool) -> Script {
  var writer = Writer { rng: random.new(rng.next()), names: ["argument"], builds }
  var body = writer.statements(3 + rng.below(4), depth: 3, is_in_loop: false)
  for name in writer.names { body.push(emit(lookup("ints", get(name)))) }
  Script { parameters: ["argument"], body }
}

// A long loop in which each pass needs an answer from the one before, so that looking ahead meets
// dead ends. Some of its later passes, and what follows it, may still have keys to find.
fn chain(edit rng: Rng, builds: Bool) -> Script {
  var writer = Writer { rng: random.new(rng.next()), names: ["argument", "other"], builds }
  link = lookup("ints", get("link").plus(get("n").times(int(20))))
  var pass: List<Statement> = [assign("link", link)]
  if builds and rng.chance(0.7) {
    pass.push(assign("numbers", get("numbers").append(get("link"))))
  }

  for _ in 0..2 {
    is_due = get("n").remainder(int(1 + rng.below(150))).equals(int(rng.below(100)))
    pass.push(when(is_due, writer.block(depth: 2, is_in_loop: true)))
  }

  var body: List<Statement> = [
    let("other", lookup("ints", lookup("ints", get("argument")))),
    let("link", int(0)),
    for_range("n", int(0), int(80 + rng.below(80)), pass),
  ]

  body.append(writer.statements(2, depth: 2, is_in_loop: false))
  Script { parameters: ["argument"], body }
}

// A chain with a loop in each pass, so that a job may overtake its dead end. A few passes look up a
// key of their own, or one that they built before that inner loop.
pub fn random_route(edit rng: Rng) -> Script {
  var writer = Writer { rng: random.new(rng.next()), names: ["argument"], builds: false }
  length = 10 + rng.below(25)
  own = get("n").times(int(20)).plus(int(1000))
  is_counted = rng.chance(0.5)
  pass = [
    let("box", if rng.chance(0.6) { list_of([get("link")]) } else { nothing() }),
    assign("link", lookup("ints", get("link").plus(get("n").times(int(20))))),
    let("own", choose(is_some_pass(edit rng, length), lookup("ints", own), int(0))),
    for_range("inner", int(0), int(rng.below(20)), []),
    when(is_some_pass(edit rng, length).and_also(get("box").is_nothing().is_false()), [
      emit(lookup("flags", get("box").item(int(0)).plus(own))),
    ]),
    when(is_some_pass(edit rng, length), writer.block(depth: 1, is_in_loop: true)),
  ]

  count = if is_counted { [assign("count", get("count").plus(int(1)))] } else { List<Statement>() }
  body = [
    let("link", int(0)),
    let("count", int(0)),
    for_range("n", int(0), int(length), pass + count),
    for_range("n", int(0), int(rng.below(100)), []),
    emit(lookup("flags", get("link"))),
  ]

  Script { parameters: ["argument"], body }
}

fn is_some_pass(edit rng: Rng, length: Int) -> Expr { get("n").equals(int(rng.below(length))) }

// A loop over a team, in which each pass follows a chain of links of its own, as a dispatch script
// does. What it carries from pass to pass may or may not depend on the answers.
fn dispatch(edit rng: Rng, builds: Bool) -> Script {
  var writer = Writer { rng: random.new(rng.next()), names: ["argument", "least", "other"], builds }
  pass = writer.dispatch_pass()
  var team = lookup("teams", get("argument"))
  if builds and rng.chance(0.5) { team = team.append(get("argument")) }
  var body: List<Statement> = [
    let("least", int(Int.max_value())),
    let("other", int(0)),
    if rng.chance(0.7) {
      for_each("id", team, pass)
    } else {
      for_range("id", get("argument"), team.size().times(int(3)), pass)
    },
  ]

  body.append([emit(get("least")), emit(get("other"))])
  body.append(writer.statements(rng.below(3), depth: 1, is_in_loop: false))
  if rng.chance(0.15) { body = [for_range("again", int(0), int(2), body)] }
  Script { parameters: ["argument"], body }
}

fn Writer.dispatch_pass(edit self) -> List<Statement> {
  outer = @names.size
  var pass: List<Statement> = [let("first", lookup("links", get("id")))]
  if @rng.chance(0.6) {
    pass.push(when(get("first").field("is_open").is_false(), [next_pass()]))
  }

  pass.append([let("score", int(0)), let("next", get("first").field("next"))])
  @names.push("score")
  @maybe_add(edit pass)

  var step: List<Statement> = [let("link", lookup("links", get("next")))]
  @maybe_add(edit step)
  step.push(assign("score", get("score").plus(get("link").field("cost"))))
  step.push(assign("next", get("link").field("next")))
  pass.push(repeat_while(get("next").is_nothing().is_false(), step))
  @maybe_add(edit pass)

  is_better = get("score").less_than(get("least"))
  pass.push(match @rng.below(6) {
    0 => when(get("score").less_than(int(30)), [emit(get("id"))])
    1 => assign("other", get("other").plus(get("score")))
    2 => emit(lookup("ints", get("score")))
    3 => when(is_better, [assign("least", get("score")), assign("other", get("id"))])
    else => when(is_better, [assign("least", get("score"))])
  })

  @names.truncate(outer)
  pass
}

fn Writer.maybe_add(edit self, edit body: List<Statement>) {
  if @rng.chance(0.25) {
    body.push(when(bool(true), @block(depth: 2, is_in_loop: true)))
  }
}

fn Writer.statements(edit self, count: Int, depth: Int, is_in_loop: Bool) -> List<Statement> {
  List.filled_by(count, _ => @statement(depth, is_in_loop))
}

fn Writer.block(edit self, depth: Int, is_in_loop: Bool) -> List<Statement> {
  outer = @names.size
  body = @statements(@rng.below(4), depth - 1, is_in_loop)
  @names.truncate(outer)
  body
}

fn Writer.statement(edit self, depth: Int, is_in_loop: Bool) -> Statement {
  if @builds and @rng.chance(0.25) { return @building_statement() }
  match @rng.below(if depth > 0 { 20 } else { 10 }) {
    0 | 1 => {
      value = @number(2)
      let(@declare(), value)
    }
    2..=4 => assign(@name(), @number(2))
    5 | 6 if is_in_loop => {
      jump = if @rng.chance(0.5) { next_pass() } else { leave_loop() }
      if @rng.chance(0.7) { when(@condition(1), [jump]) } else { jump }
    }
    7 if @rng.chance(0.2) => if @rng.chance(0.8) { when(@condition(1), [stop()]) } else { stop() }
    5..=9 => emit(if @rng.chance(0.9) { @number(2) } else { @anything(1) })
    10..=12 => when(@condition(2), @block(depth, is_in_loop))
    13 | 14 => when(@condition(2), @block(depth, is_in_loop), @block(depth, is_in_loop))
    15 => {
      name = @name()
      step = assign(name, get(name).plus(int(3)))
      repeat_while(get(name).less_than(@number(1)), [step] + @block(depth, true))
    }
    else => @for_loop(depth)
  }
}

fn Writer.for_loop(edit self, depth: Int) -> Statement {
  list = @list(1)
  from = if @rng.chance(0.8) { int(@rng.below(3)) } else { @number(1) }
  to = if @rng.chance(0.7) { int(@rng.below(14)) } else { @number(1) }
  name = @declare()
  body = @block(depth, true)
  @names.pop()
  if @rng.chance(0.4) { for_each(name, list, body) } else { for_range(name, from, to, body) }
}

fn Writer.declare(edit self) -> Text {
  name = "v{@names.size}"
  @names.push(name)
  name
}

fn Writer.name(edit self) -> Text { @names[@rng.below(@names.size)] }

const arithmetic: List<Operator> = [:add, :add, :add, :subtract, :multiply]
const comparisons: List<Operator> = [:less, :at_most, :greater, :at_least, :equal]

fn Writer.number(edit self, depth: Int) -> Expr {
  if @rng.chance(0.004) { return @anything(depth) }
  if @builds and depth > 0 and @rng.chance(0.1) { return @row(depth - 1).field("n") }
  match @rng.below(if depth > 0 { 14 } else { 4 }) {
    0 => int(@rng.below(20))
    1..=3 => get(@name())
    4..=7 => lookup("ints", @key(depth - 1))
    8 => lookup("rows", @key(depth - 1)).field("n")
    9 => choose(@condition(depth - 1), @number(depth - 1), @number(depth - 1))
    10 => if @rng.chance(0.8) { @list(depth - 1).size() } else { @list(depth - 1).item(int(0)) }
    else => @operation(arithmetic, depth)
  }
}

fn Writer.operation(edit self, operators: [Operator], depth: Int) -> Expr {
  :binary(operators[@rng.below(operators.size)], @number(depth - 1), @number(depth - 1))
}

fn Writer.key(edit self, depth: Int) -> Expr {
  if @builds and @rng.chance(0.15) { return @label(depth) }
  if @rng.chance(0.05) { lookup("rows", @number(depth)).field("name") } else { @number(depth) }
}

fn Writer.condition(edit self, depth: Int) -> Expr {
  if @rng.chance(0.004) { return @anything(depth) }
  if @builds and @rng.chance(0.15) { return @label(depth).equals(@label(depth)) }
  match @rng.below(if depth > 0 { 11 } else { 8 }) {
    0 => bool(@rng.chance(0.5))
    1..=4 => lookup("flags", @key(depth - 1))
    5..=7 => @operation(comparisons, depth)
    8 => @condition(depth - 1).and_also(@condition(depth - 1))
    9 => @condition(depth - 1).or_else(@condition(depth - 1))
    else => @condition(depth - 1).is_false()
  }
}

fn Writer.list(edit self, depth: Int) -> Expr {
  if @rng.chance(0.004) { return @anything(depth) }
  if @builds and @rng.chance(0.6) { return @built_list(depth) }
  if @rng.chance(0.7) { return lookup("lists", @key(depth)) }
  :constant(:list(List.filled_by(@rng.below(5), _ => :int(@rng.below(20)))))
}

fn Writer.anything(edit self, depth: Int) -> Expr {
  if @builds and @rng.chance(0.5) { return @built_from_anything(depth) }
  match @rng.below(9) {
    0 => nothing()
    1 => {
      extreme = int(if @rng.chance(0.5) { Int.max_value() } else { Int.min_value() })
      :binary(Operator.all[@rng.below(Operator.all.size)], extreme, @number(0).minus(int(9)))
    }
    2 => lookup("down", @key(depth))
    3 => lookup("rows", @key(depth))
    4 => @list(depth)
    5 => @condition(depth)
    6 | 7 => @operation([:divide, :remainder], depth)
    else => {
      operator = Operator.all[@rng.below(Operator.all.size)]
      :binary(operator, @anything(depth - 1), @anything(depth - 1))
    }
  }
}

fn Writer.building_statement(edit self) -> Statement {
  match @rng.below(8) {
    0 | 1 => assign("numbers", get("numbers").append(@number(1)))
    2 => assign("numbers", @list(1))
    3 => assign("rows", get("rows").append(@row(1)))
    4 => assign("rows", @rows(1))
    5 => assign("label", @label(1))
    6 => for_each("row", @rows(1), [emit(lookup("ints", get("row").field("name")))])
    else => emit(list_of([@rows(1), @list(1), @label(1)]))
  }
}

fn Writer.built_list(edit self, depth: Int) -> Expr {
  match @rng.below(if depth > 0 { 5 } else { 1 }) {
    0 | 1 => get("numbers")
    2 => list_of(List.filled_by(@rng.below(4), _ => @number(depth - 1)))
    3 => @list(depth - 1).append(@number(depth - 1))
    else => @list(depth - 1).first(@number(depth - 1))
  }
}

// A list of one or more records, which are like those of the source "rows".
fn Writer.rows(edit self, depth: Int) -> Expr {
  match @rng.below(if depth > 0 { 5 } else { 2 }) {
    0 => get("rows")
    1 => get("rows").sort_by("n")
    2 => list_of([@row(depth - 1), @row(depth - 1), @row(depth - 1)]).sort_by("n")
    3 => @rows(depth - 1).append(@row(depth - 1))
    else => @rows(depth - 1).first(int(1 + @rng.below(3)))
  }
}

fn Writer.row(edit self, depth: Int) -> Expr {
  match @rng.below(4) {
    0 => @rows(depth).item(int(0))
    1 => lookup("rows", @number(depth))
    else => record_of([("name", @label(depth)), ("n", @number(depth))])
  }
}

// A text, which is often one that the host has too.
fn Writer.label(edit self, depth: Int) -> Expr {
  match @rng.below(if depth > 0 { 7 } else { 4 }) {
    0 => get("label")
    1 => text("n{@rng.below(5)}")
    2 | 3 => join([text("n"), @number(depth - 1).remainder(int(6))])
    4 => join([@label(depth - 1), text(" and then "), @number(depth - 1)])
    else => @row(depth - 1).field("name")
  }
}

fn Writer.built_from_anything(edit self, depth: Int) -> Expr {
  match @rng.below(if depth > 0 { 8 } else { 2 }) {
    0 => @label(depth)
    1 => @rows(depth)
    2 => list_of([@anything(depth - 1), @anything(depth - 1)])
    3 => record_of([("n", @anything(depth - 1))])
    4 => @anything(depth - 1).append(@anything(depth - 1))
    5 => @anything(depth - 1).first(@anything(depth - 1))
    6 => @rows(depth - 1).append(@anything(depth - 1)).sort_by("n")
    else => join([@anything(depth - 1), @anything(depth - 1)])
  }
}
