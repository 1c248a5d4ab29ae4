// The calls that build a script. A script is plain data, which `Run.load` compiles to bytecode.

pub module

import ./lookahead { Value }

pub data Script { parameters: List<Text>, body: List<Statement> }

pub type Statement =
  | let(Text, Expr)
  | assign(Text, Expr)
  | emit(Expr)
  | branch(Expr, List<Statement>, List<Statement>)
  | for_each(Text, Expr, List<Statement>)
  | for_range(Text, Expr, Expr, List<Statement>)
  | repeat_while(Expr, List<Statement>)
  | next_pass
  | leave_loop
  | stop

// Operands are evaluated from left to right, each time that the script reaches the expression.
pub type Expr =
  | constant(Value)
  | variable(Text)
  | lookup(Text, Expr)
  | field_of(Expr, Text)
  | size_of(Expr)
  | binary(Operator, Expr, Expr)
  | choice(Expr, Expr, Expr)
  | list_of(List<Expr>)
  | record_of(List<(Text, Expr)>)
  | appended(Expr, Expr)
  | first_of(Expr, Expr)
  | sorted(Expr, Text)
  | join(List<Expr>)

pub type Operator =
  | add
  | subtract
  | multiply
  | divide
  | remainder
  | less
  | at_most
  | greater
  | at_least
  | equal
  | item

// Declares a variable, which lasts until the end of its block. It can't have another one's name.
pub fn let(name: Str, take value: Expr) -> Statement { :let(name, value) }

pub fn assign(name: Str, take value: Expr) -> Statement { :assign(name, value) }

// Adds a value to the script's result.
pub fn emit(take value: Expr) -> Statement { :emit(value) }

// The condition has to be a bool.
pub fn when(
  take condition: Expr,
  take then: List<Statement>,
  take otherwise: List<Statement> = [],
) -> Statement {
  :branch(condition, then, otherwise)
}

// Runs the body for each item of a list, which is in a new variable.
pub fn for_each(name: Str, take list: Expr, take body: List<Statement>) -> Statement {
  :for_each(name, list, body)
}

// Runs the body for each int that's at least `from` and less than `to`. Those are evaluated once.
pub fn for_range(
  name: Str,
  take from: Expr,
  take to: Expr,
  take body: List<Statement>,
) -> Statement {
  :for_range(name, from, to, body)
}

pub fn repeat_while(take condition: Expr, take body: List<Statement>) -> Statement {
  :repeat_while(condition, body)
}

// These two are `continue` and `break`, for the innermost loop.
pub fn next_pass() -> Statement { :next_pass }
pub fn leave_loop() -> Statement { :leave_loop }

// Finishes the script, with what it has emitted so far.
pub fn stop() -> Statement { :stop }

pub fn nothing() -> Expr { :constant(:nothing) }
pub fn bool(truth: Bool) -> Expr { :constant(:bool(truth)) }
pub fn int(number: Int) -> Expr { :constant(:int(number)) }
pub fn text(contents: Str) -> Expr { :constant(:text(contents)) }

// Reads a variable or a parameter.
pub fn get(name: Str) -> Expr { :variable(name) }

// Gives the host's answer for a key, which is an int or a text, from the data source of that name.
pub fn lookup(source: Str, take key: Expr) -> Expr { :lookup(source, key) }

// Reads a record's field, and gives `nothing` if it has none with that name.
pub fn Expr.field(take self, name: Str) -> Expr { :field_of(self, name) }

// Counts a list's items.
pub fn Expr.size(take self) -> Expr { :size_of(self) }

// Reads a list's item. The first is at 0.
pub fn Expr.item(take self, take at: Expr) -> Expr { :binary(:item, self, at) }

// Arithmetic is on 64-bit integers, and an overflow is a fault. Division rounds toward 0.
pub fn Expr.plus(take self, take other: Expr) -> Expr { :binary(:add, self, other) }
pub fn Expr.minus(take self, take other: Expr) -> Expr { :binary(:subtract, self, other) }
pub fn Expr.times(take self, take other: Expr) -> Expr { :binary(:multiply, self, other) }
pub fn Expr.divided_by(take self, take other: Expr) -> Expr { :binary(:divide, self, other) }
pub fn Expr.remainder(take self, take other: Expr) -> Expr { :binary(:remainder, self, other) }

// These compare integers.
pub fn Expr.less_than(take self, take other: Expr) -> Expr { :binary(:less, self, other) }
pub fn Expr.at_most(take self, take other: Expr) -> Expr { :binary(:at_most, self, other) }
pub fn Expr.greater_than(take self, take other: Expr) -> Expr { :binary(:greater, self, other) }
pub fn Expr.at_least(take self, take other: Expr) -> Expr { :binary(:at_least, self, other) }

// Values of different kinds are never equal. Comparing two lists or two records is a fault.
pub fn Expr.equals(take self, take other: Expr) -> Expr { :binary(:equal, self, other) }

pub fn Expr.is_nothing(take self) -> Expr { @equals(nothing()) }

// Evaluates only one of the two values, so a lookup in the other is never sent.
pub fn choose(take condition: Expr, take then: Expr, take otherwise: Expr) -> Expr {
  :choice(condition, then, otherwise)
}

// These two evaluate `other` only if `self` doesn't settle the answer, and then give its value.
pub fn Expr.and_also(take self, take other: Expr) -> Expr { choose(self, other, bool(false)) }
pub fn Expr.or_else(take self, take other: Expr) -> Expr { choose(self, bool(true), other) }

pub fn Expr.is_false(take self) -> Expr { choose(self, bool(false), bool(true)) }

// The calls below build a new value, and never change their operands. It's a fault if that would
// weigh over 1,000,000 or be over 100 deep, as README.md explains.
pub fn list_of(take items: List<Expr>) -> Expr { :list_of(items) }

// The fields keep this order, and their names have to differ.
pub fn record_of(take fields: List<(Text, Expr)>) -> Expr { :record_of(fields) }

// Gives a list with one more item at its end. Assign that to the list's variable to keep it.
pub fn Expr.append(take self, take item: Expr) -> Expr { :appended(self, item) }

// Gives a list's first items: all if it has fewer, and none if the count is 0 or less.
pub fn Expr.first(take self, take count: Expr) -> Expr { :first_of(self, count) }

// Gives a list of records in the order of an int field, least first. Ties keep their order.
pub fn Expr.sort_by(take self, field: Str) -> Expr { :sorted(self, field) }

// Gives one text from texts and ints, with nothing between them. An int is written as in -7.
pub fn join(take parts: List<Expr>) -> Expr { :join(parts) }
