// Compiles a script to bytecode.

import ../script { Expr, Operator, Script, Statement }
import ./bytecode { Binary, Op, Program, Register, Unary }
import ./heap { Heap, Word }

pub type InvalidScript = unknown_name(Text) | name_in_use(Text)

pub InvalidScript is Shown {
  fn text(self) -> Text {
    match self {
      :unknown_name(name) => "no variable is named {name} where it's used"
      :name_in_use(name) => "{name} is declared where that name is already in use"
    }
  }
}

// The frame is used as a stack, so its size follows how deeply a script nests, and not its length.
type Compiler {
  code: List<Op> = [],
  registers: List<Word> = [],
  frame: List<Register> = [],
  // How many of the frame's registers are in use.
  depth: Size = 0,
  constants: Map<Word, Register> = Map(),
  variables: Map<Text, Register> = Map(),
}

pub fn compile(script: Script, edit heap: Heap) -> Program fails InvalidScript {
  var compiler = Compiler {}
  for name in script.parameters { compiler.declare(name, compiler.push()) }
  for statement in script.body { compiler.statement(statement, edit heap) }
  compiler.code.push(:stop)

  Compiler { code, registers, frame, .. } = take compiler
  Program { code, registers, frame, parameter_count: script.parameters.size }
}

fn Compiler.statement(edit self, statement: Statement, edit heap: Heap) fails InvalidScript {
  match statement {
    :let(name, value) => @declare(name, @push_value(value, edit heap))
    :assign(name, value) => @compute(value, @variable(name), edit heap)
    :emit(value) => @code.push(:emit(@peek_operand(value, edit heap)))
  }
}

// Only the last instruction to run writes `to`, so that can be a variable that `expr` reads.
fn Compiler.compute(edit self, expr: Expr, to: Register, edit heap: Heap) fails InvalidScript {
  match expr {
    :constant(_) | :variable(_) => {
      from = @peek_operand(expr, edit heap)
      @code.push(:move(Unary { to, from }))
    }
    :field_of(record, name) => {
      from = @peek_operand(record, edit heap)
      @code.push(:field(Unary { to, from }, heap.intern(name)))
    }
    :size_of(list) => {
      from = @peek_operand(list, edit heap)
      @code.push(:size(Unary { to, from }))
    }
    :binary(operator, first, second) => {
      depth = @depth
      left = @operand(first, edit heap)
      right = @operand(second, edit heap)
      @depth = depth
      @code.push(binary_op(operator, Binary { to, left, right }))
    }
  }
}

fn binary_op(operator: Operator, registers: Binary) -> Op {
  match operator {
    :add => :add(registers)
    :subtract => :subtract(registers)
    :multiply => :multiply(registers)
    :divide => :divide(registers)
    :remainder => :remainder(registers)
    :less => :less(registers)
    :at_most => :at_most(registers)
    :greater => :greater(registers)
    :at_least => :at_least(registers)
    :equal => :equal(registers)
    :item => :item(registers)
  }
}

// Returns a register that holds the value. If that takes a new one, it's left on the stack.
fn Compiler.operand(edit self, expr: Expr, edit heap: Heap) -> Register fails InvalidScript {
  match expr {
    :constant(value) => @constant(heap.store(value))
    :variable(name) => @variable(name)
    else => @push_value(expr, edit heap)
  }
}

// The same, for a value that only the next instruction reads.
fn Compiler.peek_operand(edit self, expr: Expr, edit heap: Heap) -> Register fails InvalidScript {
  depth = @depth
  register = @operand(expr, edit heap)
  @depth = depth
  register
}

fn Compiler.push_value(edit self, expr: Expr, edit heap: Heap) -> Register fails InvalidScript {
  // The register isn't taken until it's written, so the partial results can use it too.
  @compute(expr, @next_free(), edit heap)
  @push()
}

fn Compiler.push(edit self) -> Register {
  register = @next_free()
  @depth += 1
  register
}

fn Compiler.next_free(edit self) -> Register {
  if @depth == @frame.size { @frame.push(@add_register(:nothing)) }
  @frame[@depth]
}

fn Compiler.constant(edit self, word: Word) -> Register {
  if not @constants.has(word) { @constants[word] = @add_register(word) }
  @constants[word]
}

fn Compiler.add_register(edit self, word: Word) -> Register {
  @registers.push(word)
  Register(@registers.size - 1)
}

fn Compiler.declare(edit self, name: Str, register: Register) fails InvalidScript {
  if @variables.has(name) { fail :name_in_use(name) }
  @variables[name] = register
}

fn Compiler.variable(self, name: Str) -> Register fails InvalidScript {
  @variables.get(name) else fail :unknown_name(name)
}
