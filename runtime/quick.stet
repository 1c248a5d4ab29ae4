// The interpreter's inner loop, which runs the usual case of each op on packed words.
//
// It leaves anything else to machine.stet, before it has changed a register: a fault, a very large
// int, a built value or an op that allocates. It calls no function, so that its state stays in the
// processor's registers.

import ./bytecode { Address, Op, Opcode, Place, Program, Register }
import ./heap { FieldHint, Heap }
import ./ledger
import ./meaning { Effect, State, has_hidden, is_right }
import ./words {
  Packed, Tag, Word, are_ints, bits_of, has_tag, is_key, packed_bool, packed_int, tag_of, unknown,
  unpack, unpackable,
}
import ./world { World }

// An op, with what it found when it last ran.
pub data Step {
  code: Opcode,
  to: Register,
  left: Register,
  right: Register,
  operand: u32,
  next_key: u32 = 0,
  field: FieldHint = FieldHint {},
}

// The op that a step runs. It has no use for `in_use`.
spec fn Step.op(self) -> Op {
  Op { code: @code, to: @to, left: @left, right: @right, operand: @operand, in_use: 0 }
}

pub spec fn are_steps_of(steps: [Step], program: Program) -> Bool {
  steps.size == program.code.size
    and every at, step in steps { step.op() == Op { ..program.code[at], in_use: 0 } }
}

pub fn steps_of(program: Program) -> List<Step> {
  claim are_steps_of(result, program)

  program.code.map(op => Step {
    code: op.code,
    to: op.to,
    left: op.left,
    right: op.right,
    operand: op.operand,
  })
}

// Stands for a loop's head, when there's no loop to pause in.
pub const no_loop = Address.max_value()

// Which ops end a run.
pub data Watch {
  keeps_emitted: Bool,
  // It pauses after a `repeat` that goes to this address.
  head: Address,
  // It leaves one that goes to this address or beyond, or that has no more passes left than these.
  end: Address,
  passes_left: Int,
}

// Why a run ended. A lookup that has no value gives the ledger's marker for its key.
pub type Exit = unusual | pass_ended | blocked(Packed)

// Leaves `place` at the op that's next.
pub fn run(
  edit steps: [Step],
  edit registers: [Packed],
  edit place: Place,
  program: Program,
  world: World,
  watch: Watch,
) -> Exit {
  // It's only blocked at a lookup whose key is known, and has no answer.
  claim if result is :blocked(found) {
    step = steps[place.at]
    key = registers[step.left]
    step.code is :lookup
      and is_key(key)
      and has_tag(found, :placeholder)
      and unpack(found) == world.ledgers.value_at(step.operand).answer_for(unpack(key))
  }

  // It only changes the steps' hints.
  claim if are_steps_of(old steps, program) { are_steps_of(steps, program) }

  var at: Size = place.at
  spec var last: (Step, State)? = none
  loop {
    // Each op that it runs does what meaning.stet says.
    invariant if last is some((ran, before)) {
      has_run(ran, before, State { at, registers }, program, world)
    }

    edit step = steps[at]
    spec last = some((step, State { at, registers }))
    left = registers[step.left]
    match step.code {
      :move => registers[step.to] = usable(left) else break
      :size => registers[step.to] = size(world.heap, left) else break
      :field => registers[step.to] = field(world.heap, left, edit step) else break
      :item => registers[step.to] = item(world.heap, left, registers[step.right]) else break
      // An int's tag is 0, so its packed form is just a multiple of it.
      :add => registers[step.to] =
        on_ints(left, registers[step.right], (a, b) => a.checked_add(b)) else break
      :subtract => registers[step.to] =
        on_ints(left, registers[step.right], (a, b) => a.checked_sub(b)) else break
      :multiply => registers[step.to] = on_ints(left, registers[step.right], product) else break
      :divide => registers[step.to] = on_ints(left, registers[step.right], quotient) else break
      :remainder => registers[step.to] = on_ints(left, registers[step.right], remainder) else break
      :less => registers[step.to] =
        on_ints(left, registers[step.right], (a, b) => packed_bool(a < b)) else break
      :at_most => registers[step.to] =
        on_ints(left, registers[step.right], (a, b) => packed_bool(a <= b)) else break
      :greater => registers[step.to] =
        on_ints(left, registers[step.right], (a, b) => packed_bool(a > b)) else break
      :at_least => registers[step.to] =
        on_ints(left, registers[step.right], (a, b) => packed_bool(a >= b)) else break
      :equal => registers[step.to] = equal(left, registers[step.right]) else break
      :lookup => if is_key(left) {
        answer = world.ledgers.value_at(step.operand).find_packed(left, edit step.next_key)
        if not ledger.is_packed_value(answer) {
          if answer == ledger.left_to_find { break }
          place.at = Address(at)
          return :blocked(answer)
        }

        registers[step.to] = answer
      } else {
        registers[step.to] = spread(left) else break
      }
      :open_list => if has_tag(left, :list) {
        registers[step.left] = packed_int(bits_of(left))
        registers[step.right] = packed_int(bits_of(left)) + world.heap.packed_size(bits_of(left))
      } else {
        registers[step.right] = spread(left) else break
      }
      :emit => if watch.keeps_emitted { break }
      :stop | :list | :record | :append | :first | :sort | :join => break
      :jump => {
        at = step.operand
        continue
      }
      :repeat => {
        if place.passes_left <= watch.passes_left or step.operand >= watch.end { break }
        place.passes_left -= 1
        at = step.operand
        if at != watch.head { continue }
        place.at = step.operand
        return :pass_ended
      }
      :if_true => {
        at = branch(edit registers, program, step, at, left, true) else break
        continue
      }
      :if_false => {
        at = branch(edit registers, program, step, at, left, false) else break
        continue
      }
      :if_less => {
        at = compare(edit registers, program, step, at, left, (a, b) => a < b) else break
        continue
      }
      :if_at_most => {
        at = compare(edit registers, program, step, at, left, (a, b) => a <= b) else break
        continue
      }
      :if_greater => {
        at = compare(edit registers, program, step, at, left, (a, b) => a > b) else break
        continue
      }
      :if_at_least => {
        at = compare(edit registers, program, step, at, left, (a, b) => a >= b) else break
        continue
      }
      :if_equal => {
        at = match_up(edit registers, program, step, at, left, true) else break
        continue
      }
      :if_unequal => {
        at = match_up(edit registers, program, step, at, left, false) else break
        continue
      }
      :next_item => {
        at = next_pass(
          edit registers,
          program,
          step,
          at,
          left,
          n => world.heap.packed_part(bits_of(n), 0),
        ) else break
        continue
      }
      :next_number => {
        at = next_pass(edit registers, program, step, at, left, n => n) else break
        continue
      }
    }

    at += 1
  }

  // An op that it leaves to machine.stet hasn't changed anything.
  prove last is some((_, before)) and before == State { at, registers }
  place.at = Address(at)
  :unusual
}

// A register that's `unpackable` may hold any of the words that have no packed form.
spec fn has_run(step: Step, before: State, after: State, program: Program, world: World) -> Bool {
  op = step.op()
  given = words.word_of(after.registers.get(op.to) else unpackable)
  every left: Word {
    every right: Word {
      if before.registers.get(op.left) == left.pack()
          and (before.registers.get(op.right) else 0) == right.pack() {
        is_right(Effect { before, after, left, right, given }, op, program, world)
      }
    }
  }
}

// The functions below return none for a case that isn't usual.
inline fn usable(value: Packed) -> Packed? {
  if value == unpackable { none } else { value }
}

// Handles an operand that isn't what its op needs.
inline fn spread(operand: Packed) -> Packed? {
  if operand == unknown { unknown } else { none }
}

inline fn size(heap: Heap, list: Packed) -> Packed? {
  if has_tag(list, :list) { heap.packed_size(bits_of(list)) } else { spread(list) }
}

inline fn field(heap: Heap, record: Packed, edit step: Step) -> Packed? {
  if not has_tag(record, :record) { return spread(record) }
  usable(heap.hinted_field(bits_of(record), step.operand, edit step.field))
}

inline fn item(heap: Heap, list: Packed, at: Packed) -> Packed? {
  if not has_tag(list, :list) { return spread(list) }
  if not has_tag(at, :int) { return spread(at) }
  if not 0 <= at < heap.packed_size(bits_of(list)) { return none }
  usable(heap.packed_part(bits_of(list), bits_of(at)))
}

inline fn equal(left: Packed, right: Packed) -> Packed? {
  if are_comparable(left, right) { return packed_bool(left == right) }
  spread(left) else spread(right)
}

inline fn on_ints(left: Packed, right: Packed, f: fn(Packed, Packed) -> Packed?) -> Packed? {
  if are_ints(left, right) { return f(left, right) }
  if is_undecided(left, right) { unknown } else { none }
}

inline fn product(a: Packed, b: Packed) -> Packed? {
  claim if are_ints(a, b) and result is some(c) { c == 8 * (bits_of(a) * bits_of(b)) }

  a.checked_mul(bits_of(b))
}

inline fn quotient(a: Packed, b: Packed) -> Packed? {
  claim if are_ints(a, b) and result is some(c) { b > 0 and c == 8 * (bits_of(a) / bits_of(b)) }

  if b > 0 { packed_int(a / b) } else { none }
}

inline fn remainder(a: Packed, b: Packed) -> Packed? {
  claim if are_ints(a, b) and result is some(c) { b > 0 and c == 8 * (bits_of(a) % bits_of(b)) }

  if b > 0 { a % b } else { none }
}

// Whether an op on two ints gives a placeholder, and not a fault.
inline fn is_undecided(left: Packed, right: Packed) -> Bool {
  left == unknown or (right == unknown and has_tag(left, :int))
}

// Whether two words are equal just if their packed forms are.
inline fn are_comparable(left: Packed, right: Packed) -> Bool {
  (a, b) = (tag_of(left), tag_of(right))
  (a | b) < Int(Tag.list) or (a != b and max(a, b) < Int(Tag.placeholder))
}

// These four run the branch at `at`, and return the address to go on from.
inline fn branch(
  edit registers: [Packed],
  program: Program,
  step: Step,
  at: Size,
  condition: Packed,
  truth: Bool,
) -> Size? {
  if condition == packed_bool(truth) { return step.operand }
  if condition == packed_bool(not truth) { return at + 1 }
  if condition == unknown { skip(edit registers, program, at) } else { none }
}

inline fn compare(
  edit registers: [Packed],
  program: Program,
  step: Step,
  at: Size,
  left: Packed,
  f: fn(Packed, Packed) -> Bool,
) -> Size? {
  right = registers[step.right]
  if are_ints(left, right) {
    return if f(left, right) { step.operand } else { at + 1 }
  }

  if is_undecided(left, right) { skip(edit registers, program, at) } else { none }
}

inline fn match_up(
  edit registers: [Packed],
  program: Program,
  step: Step,
  at: Size,
  left: Packed,
  truth: Bool,
) -> Size? {
  right = registers[step.right]
  if are_comparable(left, right) {
    return if (left == right) == truth { step.operand } else { at + 1 }
  }

  if left == unknown or right == unknown { skip(edit registers, program, at) } else { none }
}

inline fn next_pass(
  edit registers: [Packed],
  program: Program,
  step: Step,
  at: Size,
  next: Packed,
  item_at: fn(Packed) -> Packed,
) -> Size? {
  end = registers[step.right]
  if not are_ints(next, end) {
    return if is_undecided(next, end) { skip(edit registers, program, at) } else { none }
  }

  if next >= end { return step.operand }
  item = item_at(next)
  if item == unpackable { return none }
  registers[step.left] = next + packed_int(1)
  registers[step.to] = item
  at + 1
}

// Passes over all that's behind an undecided branch, and returns the address to go on from.
pub inline fn skip(edit registers: [Packed], program: Program, branch: Size) -> Size {
  claim program.skips.get(branch) is some(some(known))
    and result == known.to
    and has_hidden(known.unknown, old registers, registers)

  entry = program.skips[branch] else panic("every branch has a Skip")
  for register in entry.unknown { registers[register] = unknown }

  entry.to
}
