// The instructions of a register machine.

import ./heap { TextId, Word }

pub type Register = u32

// A position in the code.
pub type Address = u32

pub data Unary { to: Register, from: Register }
pub data Binary { to: Register, left: Register, right: Register }

pub type Op =
  | move(Unary)
  | size(Unary)
  | field(Unary, TextId)
  | add(Binary)
  | subtract(Binary)
  | multiply(Binary)
  | divide(Binary)
  | remainder(Binary)
  | less(Binary)
  | at_most(Binary)
  | greater(Binary)
  | at_least(Binary)
  | equal(Binary)
  | item(Binary)
  // The number is the data source's.
  | lookup(Unary, u32)
  | emit(Register)
  | stop

pub data Program {
  code: List<Op>,
  // A constant has a register of its own, which is set here and never written, so no instruction
  // has to load it.
  registers: List<Word>,
  // The other registers, which hold the parameters first, and then variables and partial results.
  frame: List<Register>,
  parameter_count: Size,
}

pub fn Program.save(self, edit saved: [Word]) {
  require saved.size == @frame.size

  for at, register in @frame { saved[at] = @registers[register] }
}

pub fn Program.restore(edit self, saved: [Word]) {
  require saved.size == @frame.size

  for at, register in @frame { @registers[register] = saved[at] }
}
