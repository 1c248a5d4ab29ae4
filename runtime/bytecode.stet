// The instructions of a register machine.

import ./texts { TextId }
import ./words { Word }

pub type Register = u32

// A position in the code.
pub type Address = u32

// How far a job has got.
pub data Place { at: Address, passes_left: Int }

pub data Unary { to: Register, from: Register }
pub data Binary { to: Register, left: Register, right: Register }

pub type Op =
  | move(Unary)
  | size(Unary)
  | field(Unary, TextId)
  | add(Binary)
  | subtract(Binary)
  | multiply(Binary)
  | divide(Binary)
  | remainder(Binary)
  | less(Binary)
  | at_most(Binary)
  | greater(Binary)
  | at_least(Binary)
  | equal(Binary)
  | item(Binary)
  // The number is the data source's.
  | lookup(Unary, u32)
  | emit(Register)
  | jump(Address)
  | jump_unless(Register, Address)
  // Begins a loop over the list in `to`, by setting `left` and `right` to the ends of its items.
  | open_list(Binary)
  // Gives the item at `left` and counts that up, or jumps if it has reached `right`.
  | next_item(Binary, Address)
  // Gives the number in `left` and counts it up, or jumps if it has reached `right`.
  | next_number(Binary, Address)
  // Ends a loop's pass. It's the only op that jumps backward.
  | repeat(Address)
  | stop

// The registers that an op may write.
pub fn Op.written(self) -> List<Register> {
  match self {
    :move(op) | :size(op) | :field(op, _) | :lookup(op, _) => [op.to]
    :add(op) | :subtract(op) | :multiply(op) | :divide(op) | :remainder(op) | :item(op) => [op.to]
    :less(op) | :at_most(op) | :greater(op) | :at_least(op) | :equal(op) => [op.to]
    :open_list(op) => [op.left, op.right]
    :next_item(op, _) | :next_number(op, _) => [op.to, op.left]
    :emit(_) | :jump(_) | :jump_unless(_, _) | :repeat(_) | :stop => []
  }
}

// The ops that may run straight after this one, if it's at the address `at`.
pub fn Op.successors(self, at: Address) -> List<Address> {
  match self {
    :stop => []
    :jump(target) | :repeat(target) => [target]
    :jump_unless(_, target) | :next_item(_, target) | :next_number(_, target) => [at + 1, target]
    else => [at + 1]
  }
}

pub fn Op.is_branch(self) -> Bool {
  self is :jump_unless(_, _) | :next_item(_, _) | :next_number(_, _)
}

// How to look past an undecided branch: put placeholders in the registers that the code behind it
// may write, and go on from the first op that's sure to run whichever way it goes.
pub data Skip { to: Address, unknown: List<Register> }

pub data Program {
  // The last op is always `stop`.
  code: List<Op>,
  // Each branch has a Skip, at the same address.
  skips: List<Skip?>,
  // No lookup can be reached from this address or a later one.
  lookups_end: Address,
  // A constant has a register of its own, which is set here and never written, so no instruction
  // has to load it.
  registers: List<Word>,
  // The other registers, which hold the parameters first, and then variables and partial results.
  frame: List<Register>,
  parameter_count: Size,
}

pub fn Program.save(self, edit saved: [Word]) {
  require saved.size == @frame.size

  for at, register in @frame { saved[at] = @registers[register] }
}

pub fn Program.restore(edit self, saved: [Word]) {
  require saved.size == @frame.size

  for at, register in @frame { @registers[register] = saved[at] }
}
