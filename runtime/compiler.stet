// Compiles a script to bytecode.

import ../script { Expr, Operator, Script, Statement }
import ./bytecode { Binary, Op, Program, Register, Unary }
import ./heap { Word }
import ./world { World }

pub type InvalidScript = unknown_name(Text) | name_in_use(Text)

pub InvalidScript is Shown {
  fn text(self) -> Text {
    match self {
      :unknown_name(name) => "no variable is named {name} where it's used"
      :name_in_use(name) => "{name} is declared where that name is already in use"
    }
  }
}

// The frame is used as a stack, so its size follows how deeply a script nests, and not its length.
type Compiler {
  code: List<Op> = [],
  registers: List<Word> = [],
  frame: List<Register> = [],
  // How many of the frame's registers are in use.
  depth: Size = 0,
  constants: Map<Word, Register> = Map(),
  variables: Map<Text, Register> = Map(),
}

pub fn compile(script: Script, edit world: World) -> Program fails InvalidScript {
  var compiler = Compiler {}
  for name in script.parameters { compiler.declare(name, compiler.push()) }
  for statement in script.body { compiler.statement(statement, edit world) }
  compiler.code.push(:stop)

  Compiler { code, registers, frame, .. } = take compiler
  Program { code, registers, frame, parameter_count: script.parameters.size }
}

fn Compiler.statement(edit self, statement: Statement, edit world: World) fails InvalidScript {
  match statement {
    :let(name, value) => @declare(name, @push_value(value, edit world))
    :assign(name, value) => @compute(value, @variable(name), edit world)
    :emit(value) => @code.push(:emit(@peek_operand(value, edit world)))
  }
}

// Only the last instruction to run writes `to`, so that can be a variable that `expr` reads.
fn Compiler.compute(edit self, expr: Expr, to: Register, edit world: World) fails InvalidScript {
  match expr {
    :constant(_) | :variable(_) => {
      from = @peek_operand(expr, edit world)
      @code.push(:move(Unary { to, from }))
    }
    :lookup(source, key) => {
      from = @peek_operand(key, edit world)
      @code.push(:lookup(Unary { to, from }, world.source_number(source)))
    }
    :field_of(record, name) => {
      from = @peek_operand(record, edit world)
      @code.push(:field(Unary { to, from }, world.heap.intern(name)))
    }
    :size_of(list) => {
      from = @peek_operand(list, edit world)
      @code.push(:size(Unary { to, from }))
    }
    :binary(operator, first, second) => {
      depth = @depth
      left = @operand(first, edit world)
      right = @operand(second, edit world)
      @depth = depth
      @code.push(binary_op(operator, Binary { to, left, right }))
    }
  }
}

fn binary_op(operator: Operator, registers: Binary) -> Op {
  match operator {
    :add => :add(registers)
    :subtract => :subtract(registers)
    :multiply => :multiply(registers)
    :divide => :divide(registers)
    :remainder => :remainder(registers)
    :less => :less(registers)
    :at_most => :at_most(registers)
    :greater => :greater(registers)
    :at_least => :at_least(registers)
    :equal => :equal(registers)
    :item => :item(registers)
  }
}

// Returns a register that holds the value. If that takes a new one, it's left on the stack.
fn Compiler.operand(edit self, expr: Expr, edit world: World) -> Register fails InvalidScript {
  match expr {
    :constant(value) => @constant(world.heap.store(value))
    :variable(name) => @variable(name)
    else => @push_value(expr, edit world)
  }
}

// The same, for a value that only the next instruction reads.
fn Compiler.peek_operand(edit self, expr: Expr, edit world: World) -> Register fails InvalidScript {
  depth = @depth
  register = @operand(expr, edit world)
  @depth = depth
  register
}

fn Compiler.push_value(edit self, expr: Expr, edit world: World) -> Register fails InvalidScript {
  // The register isn't taken until it's written, so the partial results can use it too.
  @compute(expr, @next_free(), edit world)
  @push()
}

fn Compiler.push(edit self) -> Register {
  register = @next_free()
  @depth += 1
  register
}

fn Compiler.next_free(edit self) -> Register {
  if @depth == @frame.size { @frame.push(@add_register(:nothing)) }
  @frame[@depth]
}

fn Compiler.constant(edit self, word: Word) -> Register {
  if not @constants.has(word) { @constants[word] = @add_register(word) }
  @constants[word]
}

fn Compiler.add_register(edit self, word: Word) -> Register {
  @registers.push(word)
  Register(@registers.size - 1)
}

fn Compiler.declare(edit self, name: Str, register: Register) fails InvalidScript {
  if @variables.has(name) { fail :name_in_use(name) }
  @variables[name] = register
}

fn Compiler.variable(self, name: Str) -> Register fails InvalidScript {
  @variables.get(name) else fail :unknown_name(name)
}
