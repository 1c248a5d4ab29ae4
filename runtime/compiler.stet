// Compiles a script to bytecode.

import ../script { Expr, Operator, Script, Statement }
import ./bytecode { Address, Op, Opcode, OuterLoop, Program, Register }
import ./shortcuts { shortcuts_for }
import ./skips { is_safe, skips_for }
import ./texts { TextId }
import ./words { Word }
import ./world { World }

pub type InvalidScript =
  | unknown_name(Text)
  | name_in_use(Text)
  | repeated_field(Text)
  | not_in_a_loop

pub InvalidScript is Shown {
  fn text(self) -> Text {
    match self {
      :unknown_name(name) => "no variable is named {name} where it's used"
      :name_in_use(name) => "{name} is declared where that name is already in use"
      :repeated_field(name) => "a record has two fields named {name}"
      :not_in_a_loop => "next_pass and leave_loop have to be inside a loop"
    }
  }
}

// The frame is used as a stack, so its size follows how deeply a script nests, and not its length.
type Compiler {
  code: List<Op> = [],
  frame_size: Size = 0,
  // How many of the frame's registers are in use.
  depth: Size = 0,
  // Until the frame's size is known, these have the highest registers, counting down.
  constants: Set<Word> = Set(),
  variables: Map<Text, Register> = Map(),
  // The loops around the statement that's being compiled, with the innermost last.
  loops: List<OpenLoop> = [],
  outer_loops: List<OuterLoop> = [],
  // The branch that ends each loop that has been compiled.
  loop_tests: List<Address> = [],
}

// The jumps that are waiting for the end of a loop.
data OpenLoop { to_next_pass: List<Size> = [], to_exit: List<Size> }

data Scope { depth: Size, variable_count: Size }

pub fn compile(script: Script, edit world: World) -> Program fails InvalidScript {
  claim if succeeds { result.code.last() is some(op) and op.code is :stop }
  claim if succeeds {
    every at, op in result.code {
      if op.is_branch() {
        result.skips.get(at) is some(some(skip)) and is_safe(skip, result.code, at)
      }
    }
  }

  var compiler = Compiler {}
  for name in script.parameters { compiler.declare(name, compiler.push()) }
  compiler.block(script.body, edit world)
  compiler.code.push(Op { code: :stop })

  frame_size = compiler.frame_size
  code = compiler.code.map(op => Op {
    ..op,
    left: final_register(op.left, frame_size),
    right: final_register(op.right, frame_size),
  })

  skips = skips_for(code, compiler.loop_tests)
  Program {
    lookups_end: end_of_lookups(code),
    shortcuts: shortcuts_for(code, skips, compiler.outer_loops),
    code,
    skips,
    outer_loops: compiler.outer_loops,
    frame_size,
    constants: compiler.constants.keys(),
    parameter_count: script.parameters.size,
  }
}

// Moves a constant's register to just after the frame.
fn final_register(register: Register, frame_size: Size) -> Register {
  // An op has 0 for a register that it doesn't use, even if there's no frame.
  if register < max(frame_size, 1) {
    register
  } else {
    u32(frame_size) + (u32.max_value() - register)
  }
}

// Returns the address after the last lookup, or after the outermost loop around it.
fn end_of_lookups(code: [Op]) -> Address {
  var end = 0
  for at, op in code {
    if op.code is :lookup or (op.code is :repeat and op.operand < end) { end = at + 1 }
  }

  Address(end)
}

fn Compiler.block(edit self, body: [Statement], edit world: World) fails InvalidScript {
  scope = @scope()
  for statement in body { @statement(statement, edit world) }
  @end_scope(scope)
}

fn Compiler.statement(edit self, statement: Statement, edit world: World) fails InvalidScript {
  match statement {
    :let(name, value) => @declare(name, @push_value(value, edit world))
    :assign(name, value) => @compute(value, @variable(name), edit world)
    :emit(value) => @code.push(Op { code: :emit, left: @peek_operand(value, edit world) })
    :branch(condition, [:next_pass], []) => {
      @note_next_pass(@jump_if(condition, true, edit world))
    }
    :branch(condition, [:leave_loop], []) => @note_exit(@jump_if(condition, true, edit world))
    :branch(condition, then, otherwise) => {
      var over = @jump_if(condition, false, edit world)
      @block(then, edit world)
      if not otherwise.is_empty() {
        over = @begin_otherwise(over)
        @block(otherwise, edit world)
      }

      @land(over)
    }
    :for_each(name, list, body) => {
      scope = @scope()
      left = @push_value(list, edit world)
      right = @push()
      @code.push(Op { code: :open_list, left, right })
      @for_loop(name, Op { code: :next_item, left, right }, body, edit world)
      @end_scope(scope)
    }
    :for_range(name, first, end, body) => {
      scope = @scope()
      left = @push_value(first, edit world)
      right = @push_value(end, edit world)
      @for_loop(name, Op { code: :next_number, left, right }, body, edit world)
      @end_scope(scope)
    }
    :repeat_while(condition, body) => {
      head = @code.size
      @loop_body(head, @jump_if(condition, false, edit world), body, edit world)
    }
    :next_pass => @note_next_pass(@add_jump(Op { code: :jump }))
    :leave_loop => @note_exit(@add_jump(Op { code: :jump }))
    :stop => @code.push(Op { code: :stop })
  }
}

fn Compiler.note_next_pass(edit self, jump: Size) fails InvalidScript {
  edit open = @loops.last() else fail :not_in_a_loop
  open.to_next_pass.push(jump)
}

fn Compiler.note_exit(edit self, jump: Size) fails InvalidScript {
  edit open = @loops.last() else fail :not_in_a_loop
  open.to_exit.push(jump)
}

// Compiles a loop whose passes begin with `next`, which sets the variable of that name.
fn Compiler.for_loop(edit self, name: Str, next: Op, body: [Statement], edit world: World)
    fails InvalidScript {
  to = @push()
  @declare(name, to)
  head = @add_jump(Op { ..next, to })
  @loop_body(head, head, body, edit world)
  if not @loops.is_empty() { return }

  carried = Set.of(@code[head..].flat_map(Op.written).filter(register => register < next.left))
  @outer_loops.push(OuterLoop {
    head: Address(head),
    end: Address(@code.size - 1),
    counter: next.left,
    carried: carried.keys(),
  })
}

// Compiles the rest of a loop whose passes begin at `head`, and whose test is the jump at `exit`.
fn Compiler.loop_body(edit self, head: Size, exit: Size, body: [Statement], edit world: World)
    fails InvalidScript {
  @loops.push(OpenLoop { to_exit: [exit] })
  @block(body, edit world)
  open = @loops.remove(@loops.size - 1)
  for jump in open.to_next_pass { @land(jump) }
  @code.push(Op { code: :repeat, operand: Address(head), in_use: u32(@depth) })
  for jump in open.to_exit { @land(jump) }
  @loop_tests.push(Address(exit))
}

// Adds a branch that jumps if the condition is `truth`, and returns its position for `land`.
// allow(may-not-terminate): each time that this comes back to itself, it's for a part of `condition`.
fn Compiler.jump_if(edit self, condition: Expr, truth: Bool, edit world: World) -> Size
    fails InvalidScript {
  match condition {
    :choice(opposite, :constant(:bool(false)), :constant(:bool(true))) => {
      @jump_if(opposite, not truth, edit world)
    }
    :binary(operator, first, second) if branch_for(operator, truth) is some(code) => {
      (left, right) = @peek_operands(first, second, edit world)
      @add_jump(Op { code, left, right })
    }
    else => {
      left = @peek_operand(condition, edit world)
      @add_jump(Op { code: if truth { :if_true } else { :if_false }, left })
    }
  }
}

// The branch that makes a comparison, and jumps if its answer is `truth`.
table branch_for(operator: Operator, truth: Bool) -> Opcode? {
  :less     | true  => :if_less
  :less     | false => :if_at_least
  :at_most  | true  => :if_at_most
  :at_most  | false => :if_greater
  :greater  | true  => :if_greater
  :greater  | false => :if_at_most
  :at_least | true  => :if_at_least
  :at_least | false => :if_less
  :equal    | true  => :if_equal
  :equal    | false => :if_unequal
  _         | _     => none
}

// Only the last instruction to run writes `to`, so that can be a variable that `expr` reads.
// allow(may-not-terminate): each time that this comes back to itself, it's for a part of `expr`.
fn Compiler.compute(edit self, expr: Expr, to: Register, edit world: World) fails InvalidScript {
  match expr {
    :constant(_) | :variable(_) => {
      @code.push(Op { code: :move, to, left: @peek_operand(expr, edit world) })
    }
    :lookup(source, key) => {
      left = @peek_operand(key, edit world)
      in_use = u32(@depth + Int(left == @depth))
      @code.push(Op { code: :lookup, to, left, operand: world.source_number(source), in_use })
    }
    :field_of(record, name) => {
      left = @peek_operand(record, edit world)
      @code.push(Op { code: :field, to, left, operand: world.intern(name) })
    }
    :size_of(list) => @code.push(Op { code: :size, to, left: @peek_operand(list, edit world) })
    :binary(operator, first, second) => @on_two(opcode_for(operator), first, second, to, edit world)
    :choice(condition, then, otherwise) => {
      branch = @jump_if(condition, false, edit world)
      @compute(then, to, edit world)
      over = @begin_otherwise(branch)
      @compute(otherwise, to, edit world)
      @land(over)
    }
    // As a constant, this takes no memory in a task that's parked before its first append.
    :list_of([]) => @code.push(Op { code: :move, to, left: @constant(world.store(:list([]))) })
    :list_of(items) => @on_parts(:list, items, to, edit world)
    :join(parts) => @on_parts(:join, parts, to, edit world)
    :record_of(fields) => @record(fields, to, edit world)
    :appended(list, item) => @on_two(:append, list, item, to, edit world)
    :first_of(list, count) => @on_two(:first, list, count, to, edit world)
    :sorted(list, name) => {
      left = @peek_operand(list, edit world)
      @add(Op { code: :sort, to, left, operand: world.intern(name) })
    }
  }
}

fn Compiler.on_two(
  edit self,
  code: Opcode,
  first: Expr,
  second: Expr,
  to: Register,
  edit world: World,
) fails InvalidScript {
  (left, right) = @peek_operands(first, second, edit world)
  @add(Op { code, to, left, right })
}

// Adds an op once its operands are off the stack.
fn Compiler.add(edit self, op: Op) {
  @code.push(if op.builds() { Op { ..op, in_use: u32(@depth) } } else { op })
}

// Adds an op whose parts are in a row of registers.
fn Compiler.on_parts(edit self, code: Opcode, parts: [Expr], to: Register, edit world: World)
    fails InvalidScript {
  left = @next_free()
  for expr in parts { _ = @push_value(expr, edit world) }
  @depth = left
  @add(Op { code, to, left, operand: u32(parts.size) })
}

fn Compiler.record(edit self, fields: [(Text, Expr)], to: Register, edit world: World)
    fails InvalidScript {
  var names = Set<TextId>()
  left = @next_free()
  for (name, value) in fields {
    if not names.add(world.intern(name)) { fail :repeated_field(name) }
    _ = @push_value(value, edit world)
  }

  @depth = left
  @add(Op { code: :record, to, left, operand: world.shape_named(names.into_list()) })
}

// Adds an op that jumps forward, and returns its position for `land`.
fn Compiler.add_jump(edit self, op: Op) -> Size {
  @code.push(op)
  @code.size - 1
}

// Points a jump at the op that will be added next.
fn Compiler.land(edit self, jump: Size) { @code[jump].operand = Address(@code.size) }

// Ends a branch's first arm with a jump over the second, and returns that jump.
fn Compiler.begin_otherwise(edit self, branch: Size) -> Size {
  over = @add_jump(Op { code: :jump })
  @land(branch)
  over
}

table opcode_for(operator: Operator) -> Opcode {
  :add       => :add
  :subtract  => :subtract
  :multiply  => :multiply
  :divide    => :divide
  :remainder => :remainder
  :less      => :less
  :at_most   => :at_most
  :greater   => :greater
  :at_least  => :at_least
  :equal     => :equal
  :item      => :item
}

// Returns a register that holds the value. If that takes a new one, it's left on the stack.
fn Compiler.operand(edit self, expr: Expr, edit world: World) -> Register fails InvalidScript {
  match expr {
    :constant(value) => @constant(world.store(value))
    :variable(name) => @variable(name)
    else => @push_value(expr, edit world)
  }
}

// The same, for a value that only the next instruction reads.
fn Compiler.peek_operand(edit self, expr: Expr, edit world: World) -> Register fails InvalidScript {
  depth = @depth
  register = @operand(expr, edit world)
  @depth = depth
  register
}

fn Compiler.peek_operands(
  edit self,
  first: Expr,
  second: Expr,
  edit world: World,
) -> (Register, Register) fails InvalidScript {
  depth = @depth
  registers = (@operand(first, edit world), @operand(second, edit world))
  @depth = depth
  registers
}

fn Compiler.push_value(edit self, expr: Expr, edit world: World) -> Register fails InvalidScript {
  // The register isn't taken until it's written, so the partial results can use it too.
  @compute(expr, @next_free(), edit world)
  @push()
}

fn Compiler.push(edit self) -> Register {
  register = @next_free()
  @depth += 1
  register
}

fn Compiler.next_free(edit self) -> Register {
  @frame_size = max(@frame_size, @depth + 1)
  Register(@depth)
}

fn Compiler.constant(edit self, word: Word) -> Register {
  @constants.add(word)
  u32.max_value() - u32(@constants.position(word) else panic("it has just been added"))
}

fn Compiler.scope(self) -> Scope { Scope { depth: @depth, variable_count: @variables.size } }

// Frees the registers and the names that have been taken since the scope began.
fn Compiler.end_scope(edit self, scope: Scope) {
  @depth = scope.depth
  while @variables.size > scope.variable_count {
    @variables.swap_remove(@variables.key_at(@variables.size - 1))
  }
}

fn Compiler.declare(edit self, name: Str, register: Register) fails InvalidScript {
  if @variables.has(name) { fail :name_in_use(name) }
  @variables[name] = register
}

fn Compiler.variable(self, name: Str) -> Register fails InvalidScript {
  @variables.get(name) else fail :unknown_name(name)
}
