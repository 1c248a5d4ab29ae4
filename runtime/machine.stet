// The interpreter.
//
// A script takes each turn in two parts. `advance` runs it exactly as it would run alone, up to the
// first lookup that has no answer. Then `look_ahead` carries on from there with placeholders, only
// to find the other keys that the script is going to want. All that the second part computes is
// thrown away, so it can't affect a result, and a parked script has nothing to remember but its
// place and its frame.

import ./bytecode { Address, Binary, Place, Program, Skip }
import ./dead_ends { DeadEnd, Trail }
import ./faults { Fault, Need }
import ./heap { Heap }
import ./ledger
import ./words { Word }
import ./world { World }

pub type Pause = finished | blocked

// Runs a script whose frame is in the program's registers. If it's blocked, `place` is left at the
// lookup that it's waiting for.
pub fn advance(
  edit program: Program,
  edit world: World,
  edit place: Place,
  edit emitted: List<Word>,
) -> Pause fails Fault {
  var unused = Trail.new(none)
  interpret(edit program, edit world, edit place, edit emitted, edit unused, false)
}

// Asks for every key that a blocked script is already sure to want. This overwrites its registers.
pub fn look_ahead(
  edit program: Program,
  edit world: World,
  blocked_at: Place,
  edit dead_end: Box<DeadEnd>?,
) {
  var place = blocked_at, unused = List<Word>(), trail = Trail.new(dead_end.take())

  // The script will never get past a fault that's found here, so there's nothing more to ask for.
  // It's for `advance` to report, since a step on a placeholder may turn out to fault first.
  _ = interpret(edit program, edit world, edit place, edit unused, edit trail, true) catch _ {
    :finished
  }

  dead_end = trail.dead_end()
}

// This is inlined so that each of its two callers gets a loop with no tests of `is_ahead`.
inline fn interpret(
  edit program: Program,
  edit world: World,
  edit place: Place,
  edit emitted: List<Word>,
  edit trail: Trail,
  is_ahead: Bool,
) -> Pause fails Fault {
  code = program.code[..]
  edit registers = program.registers[..]
  var at = place.at, passes_left = place.passes_left
  loop {
    here = at
    at += 1
    match code[here] {
      :move(op) => registers[op.to] = registers[op.from]
      :size(op) => {
        list = registers[op.from]
        registers[op.to] = if list.tag is :list {
          words.int(world.heap.size_of(list.bits))
        } else {
          mismatch(:list, list)
        }
      }
      :field(op, name) => {
        record = registers[op.from]
        registers[op.to] = if record.tag is :record {
          world.heap.field(record.bits, name)
        } else {
          mismatch(:record, record)
        }
      }
      :add(op) => on_ints(edit registers, op, (a, b) => fitted(a.checked_add(b)))
      :subtract(op) => on_ints(edit registers, op, (a, b) => fitted(a.checked_sub(b)))
      :multiply(op) => on_ints(edit registers, op, (a, b) => fitted(a.checked_mul(b)))
      :divide(op) => on_ints(edit registers, op, quotient)
      :remainder(op) => on_ints(edit registers, op, remainder)
      :less(op) => on_ints(edit registers, op, (a, b) => words.bool(a < b))
      :at_most(op) => on_ints(edit registers, op, (a, b) => words.bool(a <= b))
      :greater(op) => on_ints(edit registers, op, (a, b) => words.bool(a > b))
      :at_least(op) => on_ints(edit registers, op, (a, b) => words.bool(a >= b))
      :equal(op) => registers[op.to] = equal(registers[op.left], registers[op.right])
      :item(op) => registers[op.to] = item(world.heap, registers[op.left], registers[op.right])
      :lookup(op, source) => {
        answer = look_up(edit world, source, registers[op.from])
        if answer.tag is :placeholder and not is_ahead {
          place = Place { at: here, passes_left }
          return :blocked
        }

        if answer.tag is :placeholder and registers[op.from].tag is not :placeholder {
          trail.note_open_key()
        }

        registers[op.to] = answer
      }
      :emit(from) => if not is_ahead { emitted.push(registers[from]) }
      :jump(target) => at = target
      :jump_unless(condition, target) => {
        truth = registers[condition]
        if truth.tag is not :bool {
          at = skip(:bool, truth, program.skips[here], edit registers)
        } else if truth.bits == 0 {
          at = target
        }
      }
      :open_list(op) => {
        list = registers[op.to]
        if list.tag is :list {
          registers[op.left] = words.int(list.bits)
          registers[op.right] = words.int(list.bits + world.heap.size_of(list.bits))
        } else {
          registers[op.left] = mismatch(:list, list)
          registers[op.right] = words.placeholder
        }
      }
      :next_item(op, exit) | :next_number(op, exit) => {
        (next, end) = (registers[op.left], registers[op.right])
        if not are_ints(next, end) {
          at = skip(:int, first_non_int(next, end), program.skips[here], edit registers)
        } else if next.bits >= end.bits {
          at = exit
        } else {
          registers[op.to] = if code[here] is :next_item(_, _) {
            world.heap.part(next.bits, 0)
          } else {
            next
          }

          registers[op.left] = words.int(next.bits + 1)
        }
      }
      :repeat(head) => {
        if passes_left == 0 { fail :too_many_passes }
        passes_left -= 1
        at = head
        if not is_ahead { continue }
        if head >= program.lookups_end { return :finished }
        if trail.note_pass(Place { at, passes_left }, program.frame, registers) { return :finished }
      }
      :stop => return :finished
    }
  }
}

// Handles a branch whose operand isn't what it needs. If that's a placeholder, this passes over all
// that's behind the branch, and returns the address to go on from.
fn skip(need: Need, found: Word, entry: Skip?, edit registers: [Word]) -> Address fails Fault {
  _ = mismatch(need, found)
  Skip { to, unknown } = entry else panic("every branch has a Skip")
  for register in unknown { registers[register] = words.placeholder }
  to
}

inline fn look_up(edit world: World, source: u32, key: Word) -> Word fails Fault {
  if key.tag is not :int | :text { return mismatch(:key, key) }
  answer = world.ledgers.value_at(source).ask(key)
  if answer == ledger.failed {
    fail :lookup_failed(world.ledgers.key_at(source), world.load_key(key))
  }

  answer
}

inline fn on_ints(edit registers: [Word], op: Binary, f: fn(Int, Int) -> Word fails Fault)
    fails Fault {
  (left, right) = (registers[op.left], registers[op.right])
  registers[op.to] = if are_ints(left, right) {
    f(left.bits, right.bits)
  } else {
    mismatch(:int, first_non_int(left, right))
  }
}

fn are_ints(left: Word, right: Word) -> Bool { left.tag is :int and right.tag is :int }

fn first_non_int(left: Word, right: Word) -> Word {
  if left.tag is :int { right } else { left }
}

fn fitted(number: Int?) -> Word fails Fault { words.int(number else fail :overflow) }

fn quotient(a: Int, b: Int) -> Word fails Fault {
  if b == 0 { fail :divided_by_zero }
  fitted(a.checked_div(b))
}

fn remainder(a: Int, b: Int) -> Word fails Fault {
  if b == 0 { fail :divided_by_zero }

  // The least Int divided by -1 overflows, though its remainder doesn't.
  words.int(if b == -1 { 0 } else { a % b })
}

fn equal(left: Word, right: Word) -> Word fails Fault {
  match (left.tag, right.tag) {
    (:placeholder, _) | (_, :placeholder) => words.placeholder
    (:list, :list) | (:record, :record) => mismatch(:comparable, left)
    else => words.bool(left == right)
  }
}

fn item(heap: Heap, list: Word, at: Word) -> Word fails Fault {
  if list.tag is not :list { return mismatch(:list, list) }
  if at.tag is not :int { return mismatch(:int, at) }
  if not 0 <= at.bits < heap.size_of(list.bits) { fail :no_such_item(at.bits) }
  heap.part(list.bits, at.bits)
}

// Handles an operand that isn't what its instruction needs. Placeholders spread by this route, so
// they cost the usual one nothing.
fn mismatch(need: Need, found: Word) -> Word fails Fault {
  fail :wrong_kind(need, match found.tag {
    :placeholder => return words.placeholder
    :nothing => :nothing
    :bool => :bool
    :int => :int
    :text => :text
    :list => :list
    :record => :record
  })
}
