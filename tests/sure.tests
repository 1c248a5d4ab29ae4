// The plain version of a round. It walks a script's tree from the top, with none for each value
// that isn't known, and lists the unanswered lookups that the script is sure to make, in order. It
// stops at a fault that needs no missing answer.

import lookahead { Fault, Value }
import lookahead/script { Expr, Script, Statement }
import ./alone {
  Flow, append, apply, as_bool, as_int, as_key, as_list, field_of, first_of, limited, sorted,
  written,
}
import ./data { Request }

type Scout {
  // A request that the host gave up on has none.
  answers: read Map<Request, Value?>,
  passes_left: Int,
  variables: Map<Text, Value?> = Map(),
  wanted: Set<Request> = Set(),
}

// In a list or a record, this stands for a part that isn't known. No script comes up with it, and
// it weighs as little as any value can.
const missing = Value.int(-7_777_777_777_777_777)

fn known(take part: Value) -> Value? {
  if part == missing { none } else { part }
}

// The ways that a statement might end.
type Flows = Set<Flow>

fn only(flow: Flow) -> Flows { Set.of([flow]) }

pub fn sure_requests(
  script: Script,
  arguments: [Value],
  answers: Map<Request, Value?>,
  max_passes: Int,
) -> Set<Request> {
  var scout = Scout { answers, passes_left: max_passes }
  for at, name in script.parameters { scout.variables[name] = arguments[at] }
  _ = scout.block(script.body, is_sure: true) catch _ { only(:stop) }
  scout.wanted
}

// Code that isn't sure to run asks for nothing, and makes whatever it assigns unknown.
fn Scout.block(edit self, body: [Statement], is_sure: Bool) -> Flows fails Fault {
  var flows = only(:onward)
  for statement in body {
    if not flows.swap_remove(:onward) { break }
    flows.add_all(@statement(statement, is_sure and flows.is_empty()))
  }

  flows
}

fn Scout.statement(edit self, statement: Statement, is_sure: Bool) -> Flows fails Fault {
  match statement {
    :let(name, value) | :assign(name, value) => @variables[name] = @evaluate(value, is_sure)
    :emit(value) => _ = @evaluate(value, is_sure)
    :branch(condition, then, otherwise) => return match @evaluate(condition, is_sure) {
      some(truth) => if as_bool(truth) { @block(then, true) } else { @block(otherwise, true) }
      none => @block(then, false).union(@block(otherwise, false))
    }
    :for_each(name, list, body) => {
      items = @evaluate(list, is_sure) else return @unsure_loop(body)
      for item in as_list(items) {
        @variables[name] = known(item)
        if @pass(body) is some(flows) { return flows }
      }
    }
    :for_range(name, from, to, body) => {
      (first, end) = (@evaluate(from, is_sure), @evaluate(to, is_sure))
      start = as_int(first else return @unsure_loop(body))
      for n in start..as_int(end else return @unsure_loop(body)) {
        @variables[name] = some(:int(n))
        if @pass(body) is some(flows) { return flows }
      }
    }
    :repeat_while(condition, body) => loop {
      truth = @evaluate(condition, is_sure) else return @unsure_loop(body)
      if not as_bool(truth) { break }
      if @pass(body) is some(flows) { return flows }
    }
    :next_pass => return only(:next_pass)
    :leave_loop => return only(:leave_loop)
    :stop => return only(:stop)
  }

  only(:onward)
}

// Returns how the loop might end, unless it's sure to go on to its next pass.
fn Scout.pass(edit self, body: [Statement]) -> Flows? fails Fault {
  flows = @block(body, true)
  if flows.has(:stop) { return only(:stop) }
  if flows == only(:leave_loop) { return only(:onward) }
  if flows.has(:leave_loop) { return @unsure_loop(body) }
  @passes_left -= 1
  if @passes_left < 0 { fail :too_many_passes }
  none
}

fn Scout.unsure_loop(edit self, body: [Statement]) -> Flows fails Fault {
  if @block(body, false).has(:stop) { only(:stop) } else { only(:onward) }
}

fn Scout.evaluate(edit self, expr: Expr, is_sure: Bool) -> Value? fails Fault {
  if not is_sure { return none }
  match expr {
    :constant(value) => value
    :variable(name) => @variables[name]
    :lookup(source, key) => {
      request = Request { source, key: as_key(try @evaluate(key, true)) }
      if @answers.get(request) is some(answer) {
        return some(answer else fail :lookup_failed(source, request.key))
      }

      @wanted.add(request)
      none
    }
    :field_of(record, name) => known(field_of(try @evaluate(record, true), name))
    :size_of(list) => some(:int(as_list(try @evaluate(list, true)).size))
    :binary(operator, first, second) => {
      (left, right) = (@evaluate(first, true), @evaluate(second, true))

      // A left operand of the wrong kind is a fault whatever the right one is.
      match operator {
        :equal => {}
        :item => _ = as_list(try left)
        else => _ = as_int(try left)
      }

      known(apply(operator, try left, try right))
    }
    :choice(condition, then, otherwise) => {
      if as_bool(try @evaluate(condition, true)) {
        @evaluate(then, true)
      } else {
        @evaluate(otherwise, true)
      }
    }
    :list_of(items) => limited(:list(items.map(item => @part(item))))
    :record_of(fields) => limited(:record(fields.map(((name, field)) => (name, @part(field)))))
    :appended(list, item) => {
      (items, last) = (@evaluate(list, true), @part(item))
      append(try items, last)
    }
    :first_of(list, count) => {
      (items, limit) = (@evaluate(list, true), @evaluate(count, true))
      _ = as_list(try items)
      first_of(try items, try limit)
    }
    :sorted(list, name) => {
      records = try @evaluate(list, true)
      for record in as_list(records) { _ = as_int(try known(field_of(try known(record), name))) }
      sorted(records, name)
    }
    :join(parts) => {
      var joined = ""
      for part in parts.map(operand => @evaluate(operand, true)) { joined.add(written(try part)) }
      limited(:text(joined))
    }
  }
}

fn Scout.part(edit self, expr: Expr) -> Value fails Fault { @evaluate(expr, true) else missing }
