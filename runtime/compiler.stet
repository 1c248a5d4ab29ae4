// Compiles a script to bytecode.

import ../script { Expr, Operator, Script, Statement }
import ./bytecode { Address, Binary, Op, Program, Register, Unary }
import ./skips { skip_for }
import ./words { Word }
import ./world { World }

pub type InvalidScript = unknown_name(Text) | name_in_use(Text) | not_in_a_loop

pub InvalidScript is Shown {
  fn text(self) -> Text {
    match self {
      :unknown_name(name) => "no variable is named {name} where it's used"
      :name_in_use(name) => "{name} is declared where that name is already in use"
      :not_in_a_loop => "next_pass and leave_loop have to be inside a loop"
    }
  }
}

// The target of a forward jump, until `land` sets it.
const unset: Address = 0

// The frame is used as a stack, so its size follows how deeply a script nests, and not its length.
type Compiler {
  code: List<Op> = [],
  registers: List<Word> = [],
  frame: List<Register> = [],
  // How many of the frame's registers are in use.
  depth: Size = 0,
  constants: Map<Word, Register> = Map(),
  variables: Map<Text, Register> = Map(),
  // The loops around the statement that's being compiled, with the innermost last.
  loops: List<OpenLoop> = [],
}

// The jumps that are waiting for the end of a loop.
data OpenLoop { to_next_pass: List<Size> = [], to_exit: List<Size> }

data Scope { depth: Size, variable_count: Size }

pub fn compile(script: Script, edit world: World) -> Program fails InvalidScript {
  var compiler = Compiler {}
  for name in script.parameters { compiler.declare(name, compiler.push()) }
  compiler.block(script.body, edit world)
  compiler.code.push(:stop)

  Compiler { code, registers, frame, .. } = take compiler
  skips = List.filled_by(code.size, at => if code[at].is_branch() {
    some(skip_for(code, Address(at)))
  } else {
    none
  })

  lookups_end = end_of_lookups(code)
  Program { code, skips, lookups_end, registers, frame, parameter_count: script.parameters.size }
}

// Returns the address after the last lookup, or after the outermost loop around it.
fn end_of_lookups(code: [Op]) -> Address {
  var end = 0
  for at, op in code {
    if op is :lookup(_, _) or (op is :repeat(head) and head < end) { end = at + 1 }
  }

  Address(end)
}

fn Compiler.block(edit self, body: [Statement], edit world: World) fails InvalidScript {
  scope = @scope()
  for statement in body { @statement(statement, edit world) }
  @end_scope(scope)
}

fn Compiler.statement(edit self, statement: Statement, edit world: World) fails InvalidScript {
  match statement {
    :let(name, value) => @declare(name, @push_value(value, edit world))
    :assign(name, value) => @compute(value, @variable(name), edit world)
    :emit(value) => @code.push(:emit(@peek_operand(value, edit world)))
    :branch(condition, then, otherwise) => {
      var over = @add_jump(:jump_unless(@peek_operand(condition, edit world), unset))
      @block(then, edit world)
      if not otherwise.is_empty() {
        over = @begin_otherwise(over)
        @block(otherwise, edit world)
      }

      @land(over)
    }
    :for_each(name, list, body) => {
      scope = @scope()
      left = @push_value(list, edit world)
      right = @push()
      @code.push(:open_list(Binary { to: left, left, right }))
      to = @push()
      @declare(name, to)
      head = @add_jump(:next_item(Binary { to, left, right }, unset))
      @loop_body(head, head, body, edit world)
      @end_scope(scope)
    }
    :for_range(name, first, end, body) => {
      scope = @scope()
      left = @push_value(first, edit world)
      right = @push_value(end, edit world)
      to = @push()
      @declare(name, to)
      head = @add_jump(:next_number(Binary { to, left, right }, unset))
      @loop_body(head, head, body, edit world)
      @end_scope(scope)
    }
    :repeat_while(condition, body) => {
      head = @code.size
      exit = @add_jump(:jump_unless(@peek_operand(condition, edit world), unset))
      @loop_body(head, exit, body, edit world)
    }
    :next_pass => {
      edit open = @loops.last() else fail :not_in_a_loop
      open.to_next_pass.push(@code.size)
      @code.push(:jump(unset))
    }
    :leave_loop => {
      edit open = @loops.last() else fail :not_in_a_loop
      open.to_exit.push(@code.size)
      @code.push(:jump(unset))
    }
    :stop => @code.push(:stop)
  }
}

// Compiles the rest of a loop whose passes begin at `head`, and whose test is the jump at `exit`.
fn Compiler.loop_body(edit self, head: Size, exit: Size, body: [Statement], edit world: World)
    fails InvalidScript {
  @loops.push(OpenLoop { to_exit: [exit] })
  @block(body, edit world)
  open = @loops.remove(@loops.size - 1)
  for jump in open.to_next_pass { @land(jump) }
  @code.push(:repeat(Address(head)))
  for jump in open.to_exit { @land(jump) }
}

// Only the last instruction to run writes `to`, so that can be a variable that `expr` reads.
// allow(may-not-terminate): each time that this comes back to itself, it's for a part of `expr`.
fn Compiler.compute(edit self, expr: Expr, to: Register, edit world: World) fails InvalidScript {
  match expr {
    :constant(_) | :variable(_) => {
      from = @peek_operand(expr, edit world)
      @code.push(:move(Unary { to, from }))
    }
    :lookup(source, key) => {
      from = @peek_operand(key, edit world)
      @code.push(:lookup(Unary { to, from }, world.source_number(source)))
    }
    :field_of(record, name) => {
      from = @peek_operand(record, edit world)
      @code.push(:field(Unary { to, from }, world.heap.texts.intern(name)))
    }
    :size_of(list) => {
      from = @peek_operand(list, edit world)
      @code.push(:size(Unary { to, from }))
    }
    :binary(operator, first, second) => {
      depth = @depth
      left = @operand(first, edit world)
      right = @operand(second, edit world)
      @depth = depth
      @code.push(binary_op(operator, Binary { to, left, right }))
    }
    :choice(condition, then, otherwise) => {
      branch = @add_jump(:jump_unless(@peek_operand(condition, edit world), unset))
      @compute(then, to, edit world)
      over = @begin_otherwise(branch)
      @compute(otherwise, to, edit world)
      @land(over)
    }
  }
}

// Adds an op whose target is `unset`, and returns its position for `land`.
fn Compiler.add_jump(edit self, op: Op) -> Size {
  @code.push(op)
  @code.size - 1
}

// Points a jump at the op that will be added next.
fn Compiler.land(edit self, jump: Size) {
  here = Address(@code.size)
  @code[jump] = match @code[jump] {
    :jump(_) => :jump(here)
    :jump_unless(condition, _) => :jump_unless(condition, here)
    :next_item(op, _) => :next_item(op, here)
    :next_number(op, _) => :next_number(op, here)
    else => panic("only a jump is landed")
  }
}

// Ends a branch's first arm with a jump over the second, and returns that jump.
fn Compiler.begin_otherwise(edit self, branch: Size) -> Size {
  over = @add_jump(:jump(unset))
  @land(branch)
  over
}

fn binary_op(operator: Operator, registers: Binary) -> Op {
  match operator {
    :add => :add(registers)
    :subtract => :subtract(registers)
    :multiply => :multiply(registers)
    :divide => :divide(registers)
    :remainder => :remainder(registers)
    :less => :less(registers)
    :at_most => :at_most(registers)
    :greater => :greater(registers)
    :at_least => :at_least(registers)
    :equal => :equal(registers)
    :item => :item(registers)
  }
}

// Returns a register that holds the value. If that takes a new one, it's left on the stack.
fn Compiler.operand(edit self, expr: Expr, edit world: World) -> Register fails InvalidScript {
  match expr {
    :constant(value) => @constant(world.heap.store(value))
    :variable(name) => @variable(name)
    else => @push_value(expr, edit world)
  }
}

// The same, for a value that only the next instruction reads.
fn Compiler.peek_operand(edit self, expr: Expr, edit world: World) -> Register fails InvalidScript {
  depth = @depth
  register = @operand(expr, edit world)
  @depth = depth
  register
}

fn Compiler.push_value(edit self, expr: Expr, edit world: World) -> Register fails InvalidScript {
  // The register isn't taken until it's written, so the partial results can use it too.
  @compute(expr, @next_free(), edit world)
  @push()
}

fn Compiler.push(edit self) -> Register {
  register = @next_free()
  @depth += 1
  register
}

fn Compiler.next_free(edit self) -> Register {
  if @depth == @frame.size { @frame.push(@add_register(words.nothing)) }
  @frame[@depth]
}

fn Compiler.constant(edit self, word: Word) -> Register {
  if not @constants.has(word) { @constants[word] = @add_register(word) }
  @constants[word]
}

fn Compiler.add_register(edit self, word: Word) -> Register {
  @registers.push(word)
  Register(@registers.size - 1)
}

fn Compiler.scope(self) -> Scope { Scope { depth: @depth, variable_count: @variables.size } }

// Frees the registers and the names that have been taken since the scope began.
fn Compiler.end_scope(edit self, scope: Scope) {
  @depth = scope.depth
  while @variables.size > scope.variable_count {
    @variables.swap_remove(@variables.key_at(@variables.size - 1))
  }
}

fn Compiler.declare(edit self, name: Str, register: Register) fails InvalidScript {
  if @variables.has(name) { fail :name_in_use(name) }
  @variables[name] = register
}

fn Compiler.variable(self, name: Str) -> Register fails InvalidScript {
  @variables.get(name) else fail :unknown_name(name)
}
