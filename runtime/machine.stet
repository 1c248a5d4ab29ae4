// The interpreter. It only reads the world, and lists the new keys that it wants.

import hint
import ./bytecode { Address, Op, Place, Program, Skip }
import ./dead_ends { Trail }
import ./faults { Fault, Kind, Need }
import ./heap { FieldHint, Heap }
import ./ledger { Bells }
import ./words { Cells, Tag, Word }
import ./world { Request, World }

pub type Pause = finished | blocked | pass_ended

// Stands for a loop's head, when there's no loop to pause in.
pub const no_loop = Address.max_value()

// What an op found when it last ran.
data Hint { field: FieldHint = FieldHint {}, next_key: u32 = 0 }

// The requests aren't searched for repeats until there are this many.
const first_request_limit = 1 << 14

// Runs one script's jobs, one after another.
pub type Machine {
  pub registers: List<Word>,
  pub place: Place = Place { at: 0, passes_left: 0 },
  // The bells of the keys that it has been blocked on.
  pub awaits: Bells = 0,
  // There's one for each op.
  hints: List<Hint>,
  // In the order that they were met. The same one may be here more than once.
  pub requests: List<Request> = [],
  request_limit: Size = first_request_limit,
}

pub fn Machine.new(program: Program) -> Machine {
  // There's always a register 0, which an op names in place of those that it doesn't use.
  var registers = List.filled(program.frame_size, words.nothing)
  registers.extend(program.constants)
  registers.grow_to(1, words.nothing)
  Machine { registers, hints: List.filled(program.code.size, Hint {}) }
}

// Takes up a job whose frame begins at the cell `first`.
pub fn Machine.resume(edit self, place: Place, saved: Cells, first: Size, frame_size: Size) {
  for at, edit register in @registers[..frame_size] { register = saved.get(first + at) }
  @place = place
}

// Runs the script exactly as it would run alone. If it's blocked, `place` is left at the lookup
// that it's waiting for.
pub fn Machine.advance(edit self, program: Program, world: World, edit emitted: List<Word>) -> Pause
    fails Fault {
  var unused = Trail.new(none)
  @interpret(program, world, edit emitted, edit unused, no_loop, false)
}

// Runs it with placeholders, and emits nothing, up to the next key that has no answer or the
// next end of a pass of the loop at `head`.
pub fn Machine.explore(
  edit self,
  program: Program,
  world: World,
  edit trail: Trail,
  head: Address,
) -> Pause fails Fault {
  var unused = List<Word>()
  @interpret(program, world, edit unused, edit trail, head, true)
}

// Gives a placeholder to the lookup that it's blocked at.
pub inline fn Machine.step_over(edit self, program: Program) {
  @registers[program.code[@place.at].to] = words.placeholder
  @place.at += 1
}

// This is inlined so that each of its two callers gets a loop with no tests of `is_ahead`.
inline fn Machine.interpret(
  edit self,
  program: Program,
  world: World,
  edit emitted: List<Word>,
  edit trail: Trail,
  head: Address,
  is_ahead: Bool,
) -> Pause fails Fault {
  code = program.code[..]
  edit registers = @registers[..]
  edit hints = @hints[..code.size]
  var at: Size = @place.at, passes_left = @place.passes_left
  loop {
    here = at
    op = code[here]
    left = registers[op.left]
    at += 1
    match op.code {
      :move => registers[op.to] = left
      :size => registers[op.to] = if left.tag is :list {
        words.int(world.heap.size_of(left.bits))
      } else {
        mismatch(:list, left)
      }
      :field => registers[op.to] = if left.tag is :record {
        world.heap.field(left.bits, op.operand, edit hints[here].field)
      } else {
        mismatch(:record, left)
      }
      :add => on_ints(edit registers, op, (a, b) => fitted(a.checked_add(b)))
      :subtract => on_ints(edit registers, op, (a, b) => fitted(a.checked_sub(b)))
      :multiply => on_ints(edit registers, op, (a, b) => fitted(a.checked_mul(b)))
      :divide => on_ints(edit registers, op, quotient)
      :remainder => on_ints(edit registers, op, remainder)
      :less => on_ints(edit registers, op, (a, b) => words.bool(a < b))
      :at_most => on_ints(edit registers, op, (a, b) => words.bool(a <= b))
      :greater => on_ints(edit registers, op, (a, b) => words.bool(a > b))
      :at_least => on_ints(edit registers, op, (a, b) => words.bool(a >= b))
      :equal => registers[op.to] = equal(left, registers[op.right])
      :item => registers[op.to] = item(world.heap, left, registers[op.right])
      :lookup => {
        if left.tag is not :int | :text {
          registers[op.to] = mismatch(:key, left)
          continue
        }

        found = world.ledgers.value_at(op.operand).find(left, edit hints[here].next_key)
        if found is some(answer) and answer.tag is not :placeholder {
          registers[op.to] = answer
          continue
        }

        @place = Place { at: Address(here), passes_left }
        @block_on(Request { source: op.operand, key: left }, found, world)
        return :blocked
      }
      :emit => if not is_ahead { emitted.push(left) }
      :open_list => if left.tag is :list {
        registers[op.left] = words.int(left.bits)
        registers[op.right] = words.int(left.bits + world.heap.size_of(left.bits))
      } else {
        registers[op.right] = mismatch(:list, left)
      }
      :stop => return :finished
      :jump => at = op.operand
      :repeat => {
        if passes_left == 0 { fail :too_many_passes }
        passes_left -= 1
        at = op.operand
        if not is_ahead { continue }
        if at >= program.lookups_end { return :finished }
        if trail.note_pass(Place { at: op.operand, passes_left }, registers[..op.in_use]) {
          return :finished
        }

        if at == head {
          @place = Place { at: head, passes_left }
          return :pass_ended
        }
      }
      :if_true => at = branch(program, here, edit registers, left, true)
      :if_false => at = branch(program, here, edit registers, left, false)
      :if_less => at = compare(program, here, edit registers, op, (a, b) => a < b)
      :if_at_most => at = compare(program, here, edit registers, op, (a, b) => a <= b)
      :if_greater => at = compare(program, here, edit registers, op, (a, b) => a > b)
      :if_at_least => at = compare(program, here, edit registers, op, (a, b) => a >= b)
      :if_equal =>
        at = branch(program, here, edit registers, equal(left, registers[op.right]), true)
      :if_unequal =>
        at = branch(program, here, edit registers, equal(left, registers[op.right]), false)
      :next_item => at = next_pass(program, here, edit registers, op, n => world.heap.part(n, 0))
      :next_number => at = next_pass(program, here, edit registers, op, words.int)
    }
  }
}

// Handles a lookup that has no value to give. `found` is what the ledger has for its key.
inline fn Machine.block_on(edit self, request: Request, found: Word?, world: World) fails Fault {
  if found == ledger.failed {
    hint.cold_path()
    fail :lookup_failed(world.ledgers.key_at(request.source), world.load_key(request.key))
  }

  @awaits |= ledger.bells_of(found else world.ledgers.value_at(request.source).awaited())
  if found is none {
    @requests.push(request)
    if @requests.size >= @request_limit { @drop_repeats() }
  }
}

// Keeps a loop that wants the same keys over and over from filling the memory.
fn Machine.drop_repeats(edit self) {
  hint.no_inline()
  @requests = Set.of(@requests).into_list()
  @request_limit = max(first_request_limit, 4 * @requests.size)
}

// These three run the branch at `here`, and return the address to go on from.
inline fn branch(
  program: Program,
  here: Size,
  edit registers: [Word],
  condition: Word,
  truth: Bool,
) -> Size fails Fault {
  if condition.tag is not :bool { return skip(program, here, edit registers, :bool, condition) }
  if (condition.bits != 0) == truth { program.code[here].operand } else { here + 1 }
}

inline fn compare(
  program: Program,
  here: Size,
  edit registers: [Word],
  op: Op,
  f: fn(Int, Int) -> Bool,
) -> Size fails Fault {
  (left, right) = (registers[op.left], registers[op.right])
  if not are_ints(left, right) {
    return skip(program, here, edit registers, :int, first_non_int(left, right))
  }

  if f(left.bits, right.bits) { op.operand } else { here + 1 }
}

inline fn next_pass(
  program: Program,
  here: Size,
  edit registers: [Word],
  op: Op,
  item_at: fn(Int) -> Word,
) -> Size fails Fault {
  (next, end) = (registers[op.left], registers[op.right])
  if not are_ints(next, end) {
    return skip(program, here, edit registers, :int, first_non_int(next, end))
  }

  if next.bits >= end.bits { return op.operand }
  registers[op.left].bits = next.bits + 1
  registers[op.to] = item_at(next.bits)
  here + 1
}

// Handles a branch whose operand isn't what it needs. If that's a placeholder, this passes over all
// that's behind the branch, and returns the address to go on from.
inline fn skip(
  program: Program,
  here: Size,
  edit registers: [Word],
  need: Need,
  found: Word,
) -> Size fails Fault {
  _ = mismatch(need, found)
  Skip { to, unknown } = program.skips[here] else panic("every branch has a Skip")
  for register in unknown { registers[register] = words.placeholder }
  to
}

inline fn on_ints(edit registers: [Word], op: Op, f: fn(Int, Int) -> Word fails Fault) fails Fault {
  (left, right) = (registers[op.left], registers[op.right])
  registers[op.to] = if are_ints(left, right) {
    f(left.bits, right.bits)
  } else {
    mismatch(:int, first_non_int(left, right))
  }
}

fn are_ints(left: Word, right: Word) -> Bool { left.tag is :int and right.tag is :int }

fn first_non_int(left: Word, right: Word) -> Word {
  if left.tag is :int { right } else { left }
}

fn fitted(number: Int?) -> Word fails Fault { words.int(number else fail :overflow) }

fn quotient(a: Int, b: Int) -> Word fails Fault {
  if b == 0 { fail :divided_by_zero }
  fitted(a.checked_div(b))
}

fn remainder(a: Int, b: Int) -> Word fails Fault {
  if b == 0 { fail :divided_by_zero }

  // The least Int divided by -1 overflows, though its remainder doesn't.
  words.int(if b == -1 { 0 } else { a % b })
}

inline fn equal(left: Word, right: Word) -> Word fails Fault {
  match (left.tag, right.tag) {
    (:placeholder, _) | (_, :placeholder) => words.placeholder
    (:list, :list) | (:record, :record) => mismatch(:comparable, left)
    else => words.bool(left == right)
  }
}

fn item(heap: Heap, list: Word, at: Word) -> Word fails Fault {
  if list.tag is not :list { return mismatch(:list, list) }
  if at.tag is not :int { return mismatch(:int, at) }
  if not 0 <= at.bits < heap.size_of(list.bits) { fail :no_such_item(at.bits) }
  heap.part(list.bits, at.bits)
}

// Handles an operand that isn't what its instruction needs. Placeholders spread by this route, so
// they cost the usual one nothing.
inline fn mismatch(need: Need, found: Word) -> Word fails Fault {
  if found.tag is :placeholder { return words.placeholder }
  hint.cold_path()
  fail :wrong_kind(need, kind_of(found.tag))
}

fn kind_of(tag: Tag) -> Kind {
  hint.no_inline()
  match tag {
    :placeholder => panic("a placeholder may be of any kind")
    :nothing => :nothing
    :bool => :bool
    :int => :int
    :text => :text
    :list => :list
    :record => :record
  }
}
