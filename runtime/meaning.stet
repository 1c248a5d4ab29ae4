// What running one op has to do. It's only for proofs: quick.stet and machine.stet both keep to it.

import ./bytecode { Op, Opcode, Program }
import ./faults { Fault, Kind, Need }
import ./ledger
import ./words { Packed, Word, placeholder, unknown }
import ./world { World, is_word_for }

pub spec data State { at: Int, registers: [Packed] }

// `left` and `right` are the op's operands, and `given` is what it has left in `to`.
pub spec data Effect { before: State, after: State, left: Word, right: Word, given: Word? }

// Whether an op that neither faulted nor was blocked has had the right effect.
pub spec fn is_right(effect: Effect, op: Op, program: Program, world: World) -> Bool {
  Effect { before, after, left, right, given } = effect
  if op.is_branch() {
    jumps = verdict(op.code, left, right) catch _ { return false }
    if jumps.tag is :placeholder { return has_skipped(before, after, program) }
    if after.at != if jumps == words.bool(true) { Int(op.operand) } else { before.at + 1 } {
      return false
    }
  } else if is_calculation(op.code) {
    word = calculate(op.code, left, right) catch _ { return false }
    if given != word { return false }
  } else if op.code is :move {
    if given != left { return false }
  } else if op.code is :lookup {
    if not is_answer(given, left, op.operand, world) { return false }
  } else if op.code is :size | :field | :item and left.tag is :placeholder {
    if given != placeholder { return false }
  }

  op.may_go_to(after.at, before.at)
    and after.registers.size == before.registers.size
    and every register, was in before.registers {
      op.may_write(register) or after.registers[register] == was
    }
}

// An undecided branch takes neither arm. It follows its Skip.
spec fn has_skipped(before: State, after: State, program: Program) -> Bool {
  some(some(skip)) = program.skips.get(before.at) else return false
  after.at == skip.to and has_hidden(skip.unknown, before.registers, after.registers)
}

pub spec fn has_hidden(hidden: [u32], before: [Packed], after: [Packed]) -> Bool {
  after.size == before.size and every register, was in before {
    after[register] == if hidden.any(other => other == register) { unknown } else { was }
  }
}

// Here and in `may_wait`, an answer with the placeholder's tag is one of the ledger's markers.
pub spec fn is_answer(given: Word?, key: Word, source: Int, world: World) -> Bool {
  if key.tag is :placeholder { return given == placeholder }
  if key.tag is not :int | :text or not 0 <= source < world.ledgers.size { return false }
  answer = world.ledgers.value_at(source).answer_for(key)
  answer.tag is not :placeholder and given == answer
}

// A lookup only waits for a key that has no answer, and that the host hasn't given up on.
pub spec fn may_wait(key: Word, source: Int, world: World) -> Bool {
  if key.tag is not :int | :text or not 0 <= source < world.ledgers.size { return false }
  answer = world.ledgers.value_at(source).answer_for(key)
  answer.tag is :placeholder and answer != ledger.failed
}

// It only faults if its key is of the wrong kind, or if the host has given up on it.
pub spec fn may_fault(fault: Fault, key: Word, source: Int, world: World) -> Bool {
  if key.tag is not :int | :text { return wrong(:key, key) fails same and same == fault }
  0 <= source < world.ledgers.size
    and world.ledgers.value_at(source).answer_for(key) == ledger.failed
    and fault is :lookup_failed(name, lost)
    and name == world.ledgers.key_at(source)
    and is_word_for(key, lost, world.heap.texts.all)
}

pub spec fn is_calculation(code: Opcode) -> Bool {
  code is :add | :subtract | :multiply | :divide | :remainder | :less | :at_most | :greater
    | :at_least | :equal
}

// A calculation's value, which is a placeholder if it depends on one.
pub spec fn calculate(code: Opcode, left: Word, right: Word) -> Word fails Fault {
  if code is :equal {
    if left.tag is :placeholder or right.tag is :placeholder { return placeholder }
    if left.tag == right.tag and left.tag is :list | :record { return wrong(:comparable, left) }
    return words.bool(left == right)
  }

  if left.tag is not :int { return wrong(:int, left) }
  if right.tag is not :int { return wrong(:int, right) }
  (a, b) = (left.bits, right.bits)
  match code {
    :add => exactly(a + b)
    :subtract => exactly(a - b)
    :multiply => exactly(a * b)
    :divide => if b == 0 { fail :divided_by_zero } else { exactly(a / b) }
    :remainder => if b == 0 { fail :divided_by_zero } else { exactly(a % b) }
    :less => words.bool(a < b)
    :at_most => words.bool(a <= b)
    :greater => words.bool(a > b)
    else => words.bool(a >= b)
  }
}

// Whether a branch jumps, which is a placeholder if it's undecided.
pub spec fn verdict(code: Opcode, left: Word, right: Word) -> Word fails Fault {
  match code {
    :if_true => if left.tag is :bool { words.bool(left.bits == 1) } else { wrong(:bool, left) }
    :if_false => if left.tag is :bool { words.bool(left.bits == 0) } else { wrong(:bool, left) }
    :if_less => calculate(:less, left, right)
    :if_at_most => calculate(:at_most, left, right)
    :if_greater => calculate(:greater, left, right)
    :if_equal => calculate(:equal, left, right)
    :if_unequal => {
      is_equal = calculate(:equal, left, right)
      if is_equal.tag is :bool { words.bool(is_equal.bits == 0) } else { is_equal }
    }
    else => calculate(:at_least, left, right)
  }
}

spec fn exactly(number: Int) -> Word fails Fault {
  if Int.min_value() <= number <= Int.max_value() { words.int(number) } else { fail :overflow }
}

// An operand of the wrong kind is a fault, unless it's a placeholder.
spec fn wrong(need: Need, found: Word) -> Word fails Fault {
  kind: Kind = match found.tag {
    :placeholder => return placeholder
    :nothing => :nothing
    :bool => :bool
    :int => :int
    :text => :text
    :list => :list
    :record => :record
  }

  fail :wrong_kind(need, kind)
}
