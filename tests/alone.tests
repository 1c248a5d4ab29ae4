// The plain version: it walks one script's tree, and gets each answer at once.

import lookahead { Fault, Key, Kind, Outcome, Value }
import lookahead/script { Expr, Operator, Script, Statement }
import ./data { Data, Request }

pub data Alone { outcome: Outcome, requests: Set<Request> }

pub type Flow = onward | next_pass | leave_loop | stop

type Walker {
  data: Data,
  passes_left: Int,
  variables: Map<Text, Value> = Map(),
  emitted: List<Value> = [],
  requests: Set<Request> = Set(),
}

pub fn run_alone(script: Script, arguments: [Value], take data: Data, max_passes: Int) -> Alone {
  var walker = Walker { data, passes_left: max_passes }
  for at, name in script.parameters { walker.variables[name] = arguments[at] }
  _ = walker.block(script.body) catch fault {
    return Alone { outcome: :faulted(fault), requests: walker.requests }
  }

  Alone { outcome: :finished(walker.emitted), requests: walker.requests }
}

fn Walker.block(edit self, body: [Statement]) -> Flow fails Fault {
  for statement in body {
    flow = @statement(statement)
    if flow is not :onward { return flow }
  }

  :onward
}

fn Walker.statement(edit self, statement: Statement) -> Flow fails Fault {
  match statement {
    :let(name, value) | :assign(name, value) => @variables[name] = @evaluate(value)
    :emit(value) => @emitted.push(@evaluate(value))
    :branch(condition, then, otherwise) => {
      return if as_bool(@evaluate(condition)) { @block(then) } else { @block(otherwise) }
    }
    :for_each(name, list, body) => for item in as_list(@evaluate(list)) {
      @variables[name] = item
      if @pass(body) is some(flow) { return flow }
    }
    :for_range(name, from, to, body) => {
      (first, end) = (@evaluate(from), @evaluate(to))
      for n in as_int(first)..as_int(end) {
        @variables[name] = :int(n)
        if @pass(body) is some(flow) { return flow }
      }
    }
    :repeat_while(condition, body) => while as_bool(@evaluate(condition)) {
      if @pass(body) is some(flow) { return flow }
    }
    :next_pass => return :next_pass
    :leave_loop => return :leave_loop
    :stop => return :stop
  }

  :onward
}

// Returns how the loop ends, if it does.
fn Walker.pass(edit self, body: [Statement]) -> Flow? fails Fault {
  match @block(body) {
    :stop => :stop
    :leave_loop => :onward
    :onward | :next_pass => {
      @passes_left -= 1
      if @passes_left < 0 { fail :too_many_passes }
      none
    }
  }
}

fn Walker.evaluate(edit self, expr: Expr) -> Value fails Fault {
  match expr {
    :constant(value) => value
    :variable(name) => @variables[name]
    :lookup(source, key) => {
      request = Request { source, key: as_key(@evaluate(key)) }
      @requests.add(request)
      @data.fetch(request) else fail :lookup_failed(source, request.key)
    }
    :field_of(record, name) => field_of(@evaluate(record), name)
    :size_of(list) => :int(as_list(@evaluate(list)).size)
    :binary(operator, first, second) => {
      (left, right) = (@evaluate(first), @evaluate(second))
      apply(operator, left, right)
    }
    :choice(condition, then, otherwise) => {
      if as_bool(@evaluate(condition)) { @evaluate(then) } else { @evaluate(otherwise) }
    }
    :list_of(items) => limited(:list(items.map(item => @evaluate(item))))
    :record_of(fields) => limited(:record(fields.map(((name, field)) => (name, @evaluate(field)))))
    :appended(list, item) => append(@evaluate(list), @evaluate(item))
    :first_of(list, count) => first_of(@evaluate(list), @evaluate(count))
    :sorted(list, name) => sorted(@evaluate(list), name)
    :join(parts) => limited(:text(parts.map(part => @evaluate(part)).map(written).join("")))
  }
}

pub fn append(list: Value, take item: Value) -> Value fails Fault {
  limited(:list(as_list(list) + [item]))
}

pub fn first_of(list: Value, count: Value) -> Value fails Fault {
  limited(:list(as_list(list).first_items(max(as_int(count), 0))))
}

pub fn sorted(list: Value, name: Str) -> Value fails Fault {
  var ranks = List<Int>(), records = List<Value>()
  for record in as_list(list) {
    rank = as_int(field_of(record, name))
    at = ranks.count(earlier => earlier <= rank)
    ranks.insert(at, rank)
    records.insert(at, record)
  }

  limited(:list(records))
}

// A part of a join.
pub fn written(part: Value) -> Text fails Fault {
  match part {
    :text(text) => text
    :int(number) => "{number}"
    else => fail :wrong_kind(:text_or_int, kind(part))
  }
}

pub fn limited(take value: Value) -> Value fails Fault {
  if weight(value) > 1_000_000 or depth(value) > 100 { fail :too_large }
  value
}

fn weight(value: Value) -> Int {
  1 + match value {
    :text(text) => text.size
    :list(items) => items.sum(weight)
    :record(fields) => fields.sum(((_, field)) => weight(field))
    else => 0
  }
}

fn depth(value: Value) -> Int {
  match value {
    :list(items) => 1 + (items.map(depth).max() else 0)
    :record(fields) => 1 + (fields.map(((_, field)) => depth(field)).max() else 0)
    else => 0
  }
}

pub fn apply(operator: Operator, left: Value, right: Value) -> Value fails Fault {
  if operator is :equal {
    if kind(left) == kind(right) and kind(left) is :list | :record {
      fail :wrong_kind(:comparable, kind(left))
    }

    return :bool(left == right)
  }

  if operator is :item {
    (items, at) = (as_list(left), as_int(right))
    return items.get(at) else fail :no_such_item(at)
  }

  (a, b) = (i128(as_int(left)), i128(as_int(right)))
  if b == 0 and operator is :divide | :remainder { fail :divided_by_zero }
  exact = match operator {
    :add => a + b
    :subtract => a - b
    :multiply => a * b
    :divide => a / b
    :remainder => a % b
    :less => return :bool(a < b)
    :at_most => return :bool(a <= b)
    :greater => return :bool(a > b)
    :at_least => return :bool(a >= b)
    :equal | :item => panic("handled above")
  }

  :int(Int.of(exact) else fail :overflow)
}

pub fn field_of(value: Value, name: Str) -> Value fails Fault {
  :record(fields) = value else fail :wrong_kind(:record, kind(value))
  for (each_name, field) in fields {
    if each_name == name { return field }
  }

  :nothing
}

pub fn as_bool(value: Value) -> Bool fails Fault {
  if value is :bool(truth) { truth } else { fail :wrong_kind(:bool, kind(value)) }
}

pub fn as_int(value: Value) -> Int fails Fault {
  if value is :int(number) { number } else { fail :wrong_kind(:int, kind(value)) }
}

pub fn as_list(value: Value) -> List<Value> fails Fault {
  if value is :list(items) { items } else { fail :wrong_kind(:list, kind(value)) }
}

pub fn as_key(value: Value) -> Key fails Fault {
  match value {
    :int(number) => :int(number)
    :text(text) => :text(text)
    else => fail :wrong_kind(:key, kind(value))
  }
}

fn kind(value: Value) -> Kind {
  match value {
    :nothing => :nothing
    :bool(_) => :bool
    :int(_) => :int
    :text(_) => :text
    :list(_) => :list
    :record(_) => :record
  }
}
