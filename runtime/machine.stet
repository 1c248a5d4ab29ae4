// The interpreter.
//
// A script takes each turn in two parts. `advance` runs it exactly as it would run alone, up to the
// first lookup that has no answer. Then `look_ahead` carries on from there with placeholders, only
// to find the other keys that the script is going to want. All that the second part computes is
// thrown away, so it can't affect a result, and a parked script has nothing to remember but its
// place and its frame.

import ./bytecode { Address, Binary, Place, Program, Skip }
import ./dead_ends { DeadEnd, Trail }
import ./faults { Fault, Need }
import ./heap { Heap, Word }
import ./ledger { StoredKey }
import ./world { World }

pub type Pause = finished | blocked

// Runs a script whose frame is in the program's registers. If it's blocked, `place` is left at the
// lookup that it's waiting for.
pub fn advance(
  edit program: Program,
  edit world: World,
  edit place: Place,
  edit emitted: List<Word>,
) -> Pause fails Fault {
  var unused = Trail.new(none)
  interpret(edit program, edit world, edit place, edit emitted, edit unused, false)
}

// Asks for every key that a blocked script is already sure to want. This overwrites its registers.
pub fn look_ahead(
  edit program: Program,
  edit world: World,
  blocked_at: Place,
  edit dead_end: Box<DeadEnd>?,
) {
  var place = blocked_at, unused = List<Word>(), trail = Trail.new(dead_end.take())

  // The script will never get past a fault that's found here, so there's nothing more to ask for.
  // It's for `advance` to report, since a step on a placeholder may turn out to fault first.
  _ = interpret(edit program, edit world, edit place, edit unused, edit trail, true) catch _ {
    :finished
  }

  dead_end = trail.dead_end()
}

// This is inlined so that each of its two callers gets a loop with no tests of `is_ahead`.
inline fn interpret(
  edit program: Program,
  edit world: World,
  edit place: Place,
  edit emitted: List<Word>,
  edit trail: Trail,
  is_ahead: Bool,
) -> Pause fails Fault {
  code = program.code[..]
  edit registers = program.registers[..]
  var at = place.at, passes_left = place.passes_left
  loop {
    here = at
    at += 1
    match code[here] {
      :move(op) => registers[op.to] = registers[op.from]
      :size(op) => registers[op.to] = match registers[op.from] {
        :list(list) => :int(list.size)
        other => mismatch(:list, other)
      }
      :field(op, name) => registers[op.to] = match registers[op.from] {
        :record(record) => world.heap.field(record, name)
        other => mismatch(:record, other)
      }
      :add(op) => on_ints(edit registers, op, (a, b) => fitted(a.checked_add(b)))
      :subtract(op) => on_ints(edit registers, op, (a, b) => fitted(a.checked_sub(b)))
      :multiply(op) => on_ints(edit registers, op, (a, b) => fitted(a.checked_mul(b)))
      :divide(op) => on_ints(edit registers, op, quotient)
      :remainder(op) => on_ints(edit registers, op, remainder)
      :less(op) => on_ints(edit registers, op, (a, b) => :bool(a < b))
      :at_most(op) => on_ints(edit registers, op, (a, b) => :bool(a <= b))
      :greater(op) => on_ints(edit registers, op, (a, b) => :bool(a > b))
      :at_least(op) => on_ints(edit registers, op, (a, b) => :bool(a >= b))
      :equal(op) => registers[op.to] = equal(registers[op.left], registers[op.right])
      :item(op) => registers[op.to] = item(world.heap, registers[op.left], registers[op.right])
      :lookup(op, source) => {
        answer = look_up(edit world, source, registers[op.from])
        if answer is :placeholder and not is_ahead {
          place = Place { at: here, passes_left }
          return :blocked
        }

        if answer is :placeholder and registers[op.from] is not :placeholder {
          trail.note_open_key()
        }

        registers[op.to] = answer
      }
      :emit(from) => if not is_ahead { emitted.push(registers[from]) }
      :jump(target) => at = target
      :jump_unless(condition, target) => match registers[condition] {
        :bool(truth) => if not truth { at = target }
        other => at = skip(:bool, other, program.skips[here], edit registers)
      }
      :next_item(op, exit) => match registers[op.from] {
        :list(rest) if rest.size == 0 => at = exit
        :list(rest) => {
          registers[op.to] = world.heap.item(rest, 0)
          registers[op.from] = :list(rest.without_first())
        }
        other => at = skip(:list, other, program.skips[here], edit registers)
      }
      :next_number(op, exit) => match (registers[op.left], registers[op.right]) {
        (:int(next), :int(end)) if next >= end => at = exit
        (:int(next), :int(_)) => {
          registers[op.to] = :int(next)
          registers[op.left] = :int(next + 1)
        }
        (:int(_), other) | (other, _) => at = skip(:int, other, program.skips[here], edit registers)
      }
      :repeat(head) => {
        if passes_left == 0 { fail :too_many_passes }
        passes_left -= 1
        at = head
        if not is_ahead { continue }
        if head >= program.lookups_end { return :finished }
        if trail.note_pass(Place { at, passes_left }, program.frame, registers) { return :finished }
      }
      :stop => return :finished
    }
  }
}

// Handles a branch whose operand isn't what it needs. If that's a placeholder, this passes over all
// that's behind the branch, and returns the address to go on from.
fn skip(need: Need, found: Word, entry: Skip?, edit registers: [Word]) -> Address fails Fault {
  _ = mismatch(need, found)
  Skip { to, unknown } = entry else panic("every branch has a Skip")
  for register in unknown { registers[register] = :placeholder }
  to
}

inline fn look_up(edit world: World, source: u32, word: Word) -> Word fails Fault {
  key: StoredKey = match word {
    :int(number) => :int(number)
    :text(id) => :text(id)
    else => return mismatch(:key, word)
  }

  match world.ledgers.value_at(source).ask(key) {
    :known(answer) => answer
    :awaited => :placeholder
    :failed => fail :lookup_failed(world.ledgers.key_at(source), world.load_key(key))
  }
}

inline fn on_ints(edit registers: [Word], op: Binary, f: fn(Int, Int) -> Word fails Fault)
    fails Fault {
  registers[op.to] = match (registers[op.left], registers[op.right]) {
    (:int(a), :int(b)) => f(a, b)
    (:int(_), other) | (other, _) => mismatch(:int, other)
  }
}

fn fitted(number: Int?) -> Word fails Fault { :int(number else fail :overflow) }

fn quotient(a: Int, b: Int) -> Word fails Fault {
  if b == 0 { fail :divided_by_zero }
  fitted(a.checked_div(b))
}

fn remainder(a: Int, b: Int) -> Word fails Fault {
  if b == 0 { fail :divided_by_zero }

  // The least Int divided by -1 overflows, though its remainder doesn't.
  :int(if b == -1 { 0 } else { a % b })
}

fn equal(left: Word, right: Word) -> Word fails Fault {
  match (left, right) {
    (:placeholder, _) | (_, :placeholder) => :placeholder
    (:list(_), :list(_)) | (:record(_), :record(_)) => mismatch(:comparable, left)
    else => :bool(left == right)
  }
}

fn item(heap: Heap, left: Word, right: Word) -> Word fails Fault {
  :list(list) = left else return mismatch(:list, left)
  :int(at) = right else return mismatch(:int, right)
  if not 0 <= at < list.size { fail :no_such_item(at) }
  heap.item(list, at)
}

// Handles an operand that isn't what its instruction needs. Placeholders spread by this route, so
// they cost the usual one nothing.
fn mismatch(need: Need, found: Word) -> Word fails Fault {
  fail :wrong_kind(need, match found {
    :placeholder => return :placeholder
    :nothing => :nothing
    :bool(_) => :bool
    :int(_) => :int
    :text(_) => :text
    :list(_) => :list
    :record(_) => :record
  })
}
