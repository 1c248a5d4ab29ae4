// The interpreter.

import ./bytecode { Binary, Program }
import ./faults { Fault, Need }
import ./heap { Heap, Word }

pub fn execute(edit program: Program, heap: Heap, edit emitted: List<Word>) fails Fault {
  code = program.code[..]
  edit registers = program.registers[..]
  var at = 0
  loop {
    match code[at] {
      :move(op) => registers[op.to] = registers[op.from]
      :size(op) => registers[op.to] = match registers[op.from] {
        :list(list) => :int(list.size)
        other => mismatch(:list, other)
      }
      :field(op, name) => registers[op.to] = match registers[op.from] {
        :record(record) => heap.field(record, name)
        other => mismatch(:record, other)
      }
      :add(op) => on_ints(edit registers, op, (a, b) => fitted(a.checked_add(b)))
      :subtract(op) => on_ints(edit registers, op, (a, b) => fitted(a.checked_sub(b)))
      :multiply(op) => on_ints(edit registers, op, (a, b) => fitted(a.checked_mul(b)))
      :divide(op) => on_ints(edit registers, op, quotient)
      :remainder(op) => on_ints(edit registers, op, remainder)
      :less(op) => on_ints(edit registers, op, (a, b) => :bool(a < b))
      :at_most(op) => on_ints(edit registers, op, (a, b) => :bool(a <= b))
      :greater(op) => on_ints(edit registers, op, (a, b) => :bool(a > b))
      :at_least(op) => on_ints(edit registers, op, (a, b) => :bool(a >= b))
      :equal(op) => registers[op.to] = equal(registers[op.left], registers[op.right])
      :item(op) => registers[op.to] = item(heap, registers[op.left], registers[op.right])
      :emit(from) => emitted.push(registers[from])
      :stop => return
    }

    at += 1
  }
}

inline fn on_ints(edit registers: [Word], op: Binary, f: fn(Int, Int) -> Word fails Fault)
    fails Fault {
  registers[op.to] = match (registers[op.left], registers[op.right]) {
    (:int(a), :int(b)) => f(a, b)
    (:int(_), other) | (other, _) => mismatch(:int, other)
  }
}

fn fitted(number: Int?) -> Word fails Fault { :int(number else fail :overflow) }

fn quotient(a: Int, b: Int) -> Word fails Fault {
  if b == 0 { fail :divided_by_zero }
  fitted(a.checked_div(b))
}

fn remainder(a: Int, b: Int) -> Word fails Fault {
  if b == 0 { fail :divided_by_zero }

  // The least Int divided by -1 overflows, though its remainder doesn't.
  :int(if b == -1 { 0 } else { a % b })
}

fn equal(left: Word, right: Word) -> Word fails Fault {
  match (left, right) {
    (:list(_), :list(_)) | (:record(_), :record(_)) => mismatch(:comparable, left)
    else => :bool(left == right)
  }
}

fn item(heap: Heap, left: Word, right: Word) -> Word fails Fault {
  :list(list) = left else return mismatch(:list, left)
  :int(at) = right else return mismatch(:int, right)
  if not 0 <= at < list.size { fail :no_such_item(at) }
  heap.item(list, at)
}

// Handles an operand that isn't what its instruction needs.
fn mismatch(need: Need, found: Word) -> Word fails Fault {
  fail :wrong_kind(need, match found {
    :nothing => :nothing
    :bool(_) => :bool
    :int(_) => :int
    :text(_) => :text
    :list(_) => :list
    :record(_) => :record
  })
}
