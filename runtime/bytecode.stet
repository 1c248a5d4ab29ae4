// The instructions of a register machine.

import ./words { Word }

// The frame's registers come first. They hold the parameters, and then variables and partial
// results. Each constant has one after those, which is never written, so no op has to load it.
pub type Register = u32

// A position in the code.
pub type Address = u32

// How far a task has got.
pub data Place { at: Address, passes_left: Int }

pub type Opcode =
  // These work out `to` from `left`, and from `right` if they need it.
  | move
  | size
  | add
  | subtract
  | multiply
  | divide
  | remainder
  | less
  | at_most
  | greater
  | at_least
  | equal
  | item
  | append
  | first
  // For these two, the operand is the id of the field's name.
  | field
  | sort
  // The operand is the data source's number.
  | lookup
  // The parts of these two are in the registers from `left` on, and the operand is their count.
  | list
  | join
  // The same, but the operand is the number of its shape.
  | record
  | emit
  // Begins a loop over the list in `left`, by setting `left` and `right` to the ends of its items.
  // A built list is moved to `right` instead, and `left` counts from 0.
  | open_list
  | stop
  // These jump to the operand. Only `repeat`, which ends a loop's pass, jumps backward.
  | jump
  | repeat
  // The rest are branches, which may jump to the operand.
  | if_true
  | if_false
  | if_less
  | if_at_most
  | if_greater
  | if_at_least
  | if_equal
  | if_unequal
  // These give the item at `left` or the number in it, and count that up. They jump if it has
  // reached `right`.
  | next_item
  | next_number

pub data Op {
  code: Opcode,
  to: Register = 0,
  left: Register = 0,
  right: Register = 0,
  operand: u32 = 0,
  // How much of the frame may be read from here on. Only a lookup and a `repeat` have this, and an
  // op that builds a value, for which it leaves out the operands and the result.
  in_use: u32 = 0,
}

pub fn Op.is_branch(self) -> Bool { Int(@code) >= Int(Opcode.if_true) }

pub fn Op.builds(self) -> Bool { @code is :list | :record | :join | :append | :first | :sort }

pub spec fn Op.may_write(self, register: Int) -> Bool {
  match @code {
    :open_list => register == @left or register == @right
    :next_item | :next_number => register == @to or register == @left
    :emit | :stop | :jump | :repeat => false
    else => not @is_branch() and register == @to
  }
}

// Whether the op at `next` may run straight after this one, if it's at the address `at`.
pub spec fn Op.may_go_to(self, next: Int, at: Int) -> Bool {
  if @code is :jump | :repeat { return next == @operand }
  @code is not :stop and (next == at + 1 or (@is_branch() and next == @operand))
}

// The registers that an op may write.
pub fn Op.written(self) -> List<Register> {
  claim every register: Register { result.has(register) == @may_write(register) }

  match @code {
    :move | :size | :field | :item | :lookup => [@to]
    :list | :record | :append | :first | :sort | :join => [@to]
    :add | :subtract | :multiply | :divide | :remainder => [@to]
    :less | :at_most | :greater | :at_least | :equal => [@to]
    :open_list => [@left, @right]
    :next_item | :next_number => [@to, @left]
    :emit | :stop | :jump | :repeat | :if_true | :if_false | :if_equal | :if_unequal => []
    :if_less | :if_at_most | :if_greater | :if_at_least => []
  }
}

// The ops that may run straight after this one, if it's at the address `at`.
pub fn Op.successors(self, at: Address) -> List<Address> {
  claim every next: Address { result.has(next) == @may_go_to(next, at) }

  match @code {
    :stop => []
    :jump | :repeat => [@operand]
    _ if @is_branch() => [at + 1, @operand]
    else => [at + 1]
  }
}

// How to look past an undecided branch: put placeholders in the registers that the code behind it
// may write, and go on from the first op that's sure to run whichever way it goes.
pub data Skip { to: Address, unknown: List<Register> }

// A `for_each` or a `for_range` that's in no other loop, so a task runs it at most once.
pub data OuterLoop {
  head: Address,
  // The address of its `repeat`.
  end: Address,
  // The next register is the counter's limit, and those after that belong to one pass.
  counter: Register,
  // The variables from outside that it may write.
  carried: List<Register>,
}

pub fn OuterLoop.first_local(self) -> Size { Int(@counter) + 2 }

// How to get from a lookup that has no answer straight to the end of its OuterLoop's pass, if the
// carried variables are placeholders. The ops on the way would only spread placeholders and end
// `passes` passes, as long as each register in `ints` holds an int or a placeholder.
pub data Shortcut { ints: List<Register>, passes: Int }

pub data Program {
  // The last op is always `stop`.
  code: List<Op>,
  // Each branch has a Skip, at the same address.
  skips: List<Skip?>,
  // No lookup can be reached from this address or a later one.
  lookups_end: Address,
  // In the order of their addresses.
  outer_loops: List<OuterLoop>,
  // Some lookups have a Shortcut, at the same address.
  shortcuts: List<Shortcut?>,
  frame_size: Size,
  constants: List<Word>,
  parameter_count: Size,
}

pub fn Program.outer_loop_around(self, at: Address) -> read OuterLoop? {
  outer = try @outer_loops.get(@outer_loops.partition_point(earlier => earlier.end < at))
  if outer.head < at { outer } else { none }
}
