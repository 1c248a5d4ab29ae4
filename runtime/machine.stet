// The interpreter. It only reads the world, and lists the new keys that it wants.
//
// Every op that has operands is here or in building.stet in full, but quick.stet runs those that it
// can.

part building

import ./bells { Awaits }
import ./built { Item }
import ./bulk { Scales }
import ./bytecode { Address, Op, Opcode, Place, Program }
import ./dead_ends { Trail }
import ./faults { Fault, mismatch }
import ./heap { Heap }
import ./ledger
import ./meaning {
  Effect, State, calculate, is_calculation, is_right, may_fault, may_wait, verdict,
}
import ./quick { Step, Watch, no_loop }
import ./registers { Registers }
import ./words { Cells, Word, unpack }
import ./world { Request, World }

pub type Pause = finished | blocked | pass_ended

// The requests aren't searched for repeats until there are this many.
const first_request_limit = 1 << 14

// Runs one script's tasks, one after another.
pub type Machine {
  pub registers: Registers,
  pub place: Place = Place { at: 0, passes_left: 0 },
  // The bells of the keys that it has been blocked on.
  pub awaits: Awaits = Awaits.new(),
  steps: List<Step>,
  // In the order that they were met. The same one may be here more than once.
  pub readonly requests: List<Request> = [],
  request_limit: Size = first_request_limit,
  // The keys among those that are texts which the heap doesn't have.
  new_texts: Set<Text> = Set(),
  scales: Scales = Scales.new(),
  // The weight that it has built since it last swept its registers.
  unswept: Int = 0,
}
  // No request is lost, until they're all taken.
  claim every method except [take_requests] {
    every request: Request { not (old @requests).has(request) or @requests.has(request) }
  }

pub fn Machine.take_requests(edit self) -> List<Request> {
  claim result == old @requests and @requests.is_empty()

  @requests.take()
}

pub fn Machine.take_new_texts(edit self) -> List<Text> {
  replace(edit @new_texts, Set()).into_list()
}

// Whether the only change to its requests is for this one, which is listed if the world lacks it.
spec fn Machine.has_listed(self, request: Request, before: Machine, world: World) -> Bool {
  every other: Request {
    @requests.has(other)
      == (before.requests.has(other) or (other == request and not world.has(request)))
  }
}

pub fn Machine.new(program: Program) -> Machine {
  claim quick.are_steps_of(result.steps, program)

  Machine { registers: Registers.new(program), steps: quick.steps_of(program) }
}

// Takes up a task whose frame begins at the cell `first`.
pub fn Machine.resume(edit self, place: Place, saved: Cells, first: Size, frame_size: Size) {
  @registers.restore(0, frame_size, saved, first)
  @place = place
}

// Runs the script exactly as it would run alone. If it's blocked, `place` is left at the lookup
// that it's waiting for.
pub fn Machine.advance(edit self, program: Program, world: World, edit emitted: List<Item>) -> Pause
    fails Fault {
  watch = Watch { keeps_emitted: true, head: no_loop, end: no_loop, passes_left: 0 }
  loop {
    if @run_quickly(program, world, watch) is some(pause) { return pause }
    op = program.code[@place.at]
    if op.code is :emit {
      emitted.push(@registers.item(op.left))
      @place.at += 1
    } else if @run_any_op(op, program, world) is some(pause) {
      return pause
    }
  }
}

// Runs it with placeholders, and emits nothing, up to the next key that has no answer or the next
// end of a pass of the loop at `head`.
pub inline fn Machine.explore(
  edit self,
  program: Program,
  world: World,
  edit trail: Trail,
  head: Address,
) -> Pause fails Fault {
  loop {
    watch = Watch {
      keeps_emitted: false,
      head,
      end: program.lookups_end,
      passes_left: trail.watched_passes(@place.passes_left),
    }

    if @run_quickly(program, world, watch) is some(pause) { return pause }
    if @explore_op(program, world, edit trail, head) is some(pause) { return pause }
  }
}

fn Machine.explore_op(
  edit self,
  program: Program,
  world: World,
  edit trail: Trail,
  head: Address,
) -> Pause? fails Fault {
  op = program.code[@place.at]
  if op.code is not :repeat {
    if @place.at >= program.lookups_end { return :finished }
    if @may_read_built(op) { trail.note_reading(@place.passes_left) }
    return @run_any_op(op, program, world) catch fault {
      // Whether a value is too large depends on more than its parts' outlines.
      trail.note_reading(@place.passes_left)
      fail fault
    }
  }

  @repeat(op)
  if trail.note_pass(@place, @registers, op.in_use) or @place.at >= program.lookups_end {
    return :finished
  }

  if @place.at == head { :pass_ended } else { none }
}

// Gives a placeholder to the lookup that it's blocked at.
pub inline fn Machine.step_over(edit self) {
  @registers.packed[@steps[@place.at].to] = words.unknown
  @place.at += 1
}

// Returns none if it has come to an op that it can't run.
inline fn Machine.run_quickly(edit self, program: Program, world: World, watch: Watch) -> Pause?
    fails Fault {
  claim if succeeds and result is some(:blocked) {
    step = @steps[@place.at]
    key = unpack(@registers.packed[step.left])
    step.code is :lookup
      and may_wait(key, step.operand, world)
      and @has_listed(Request { source: step.operand, key }, old self, world)
  } else {
    @requests == old @requests
  }

  claim if fails fault {
    step = @steps[@place.at]
    step.code is :lookup
      and may_fault(fault, unpack(@registers.packed[step.left]), step.operand, world)
  }

  match quick.run(edit @steps, edit @registers.packed, edit @place, program, world, watch) {
    :unusual => none
    :pass_ended => :pass_ended
    :blocked(found) => {
      step = @steps[@place.at]
      @block_on(
        Request { source: step.operand, key: unpack(@registers.packed[step.left]) },
        unpack(found),
        world,
      )
      :blocked
    }
  }
}

// Runs the op at `place`, unless that needs more of a built value than its outline.
fn Machine.run_op(edit self, op: Op, program: Program, world: World) -> Pause? fails Fault {
  spec first = (old @registers).get(op.left)
  spec second = (old @registers).get(op.right)
  claim if succeeds and result is none {
    effect = Effect {
      before: State { at: old @place.at, registers: old @registers.packed },
      after: State { at: @place.at, registers: @registers.packed },
      left: first,
      right: second,
      given: @registers.word_at(op.to),
    }

    is_right(effect, op, program, world)
  }

  claim if is_calculation(op.code) and fails fault {
    calculate(op.code, first, second) fails same and same == fault
  }

  claim if op.is_branch() and fails fault {
    verdict(op.code, first, second) fails same and same == fault
  }

  claim if op.code is :lookup and fails fault { may_fault(fault, first, op.operand, world) }

  // Only `stop` ends a script, and only a lookup makes it wait.
  claim if succeeds and result is some(pause) {
    pause == if op.code is :stop { Pause.finished } else { Pause.blocked }
  }

  claim if succeeds and result is some(:blocked) {
    op.code is :lookup
      and may_wait(first, op.operand, world)
      and @has_listed(Request { source: op.operand, key: first }, old self, world)
  } else {
    @requests == old @requests
  }

  (left, right) = (@registers.get(op.left), @registers.get(op.right))
  match op.code {
    :stop => return :finished
    :emit | :jump | :list | :record | :append | :first | :sort | :join =>
      panic("that op never gets here")
    :repeat => @repeat(op)
    :move => @give(op, left)
    :size => @give(
      op,
      if left.tag is :list {
        words.int(world.heap.size_of(left.bits))
      } else {
        mismatch(:list, left)
      },
    )
    :field => if left.tag is :record {
      @give(op, world.heap.field(left.bits, op.operand))
    } else {
      @give(op, mismatch(:record, left))
    }
    :item => @give(op, item(world.heap, left, right))
    :equal => @give(op, equal(left, right))
    :add | :subtract | :multiply | :divide | :remainder | :less | :at_most | :greater
        | :at_least => {
      @give(op, on_ints(op.code, left, right))
    }
    :lookup => {
      if left.tag is not :int | :text {
        @give(op, mismatch(:key, left))
        return none
      }

      answer = world.ledgers.value_at(op.operand).find(left)
      if not ledger.is_value(answer) {
        @block_on(Request { source: op.operand, key: left }, answer, world)
        return :blocked
      }

      @give(op, answer)
    }
    :open_list => {
      if left.tag is :list {
        @registers.set(op.left, words.int(left.bits))
        @registers.set(op.right, words.int(left.bits + world.heap.size_of(left.bits)))
      } else {
        @registers.set(op.right, mismatch(:list, left))
      }

      @place.at += 1
    }
    :if_true | :if_false => @branch(op, program, left, op.code is :if_true)
    :if_equal | :if_unequal => @branch(op, program, equal(left, right), op.code is :if_equal)
    :if_less | :if_at_most | :if_greater | :if_at_least =>
      @branch(op, program, on_ints(op.code, left, right), true)
    :next_item | :next_number => {
      has_more = on_ints(:less, left, right)
      if has_more == words.bool(true) {
        @registers.set(op.left, words.int(left.bits + 1))
        @registers.set(
          op.to,
          if op.code is :next_item { world.heap.part(left.bits, 0) } else { left },
        )
      }

      @branch(op, program, has_more, false)
    }
  }

  none
}

inline fn Machine.give(edit self, op: Op, result: Word) {
  @registers.set(op.to, result)
  @place.at += 1
}

fn Machine.repeat(edit self, op: Op) fails Fault {
  if @place.passes_left == 0 { fail :too_many_passes }
  @place = Place { at: op.operand, passes_left: @place.passes_left - 1 }
}

// Jumps if the condition is `truth`. If it's a placeholder, this passes over all that's behind it.
fn Machine.branch(edit self, op: Op, program: Program, condition: Word, truth: Bool) fails Fault {
  if condition.tag is :bool {
    @place.at = if condition == words.bool(truth) { op.operand } else { @place.at + 1 }
  } else {
    _ = mismatch(:bool, condition)
    @place.at = Address(quick.skip(edit @registers.packed, program, @place.at))
  }
}

// Handles a lookup that has no value to give. `found` is the ledger's marker for its key.
inline fn Machine.block_on(edit self, request: Request, found: Word, world: World) fails Fault {
  if found == ledger.missing {
    @awaits.add(ledger.bell_of(world.ledgers.value_at(request.source).awaited()))
    @requests.push(request)
    if @requests.size >= @request_limit { @drop_repeats() }
  } else if found == ledger.failed {
    fail :lookup_failed(world.ledgers.key_at(request.source), world.load_key(request.key))
  } else {
    @awaits.add(ledger.bell_of(found))
  }
}

// Keeps a loop that wants the same keys over and over from filling the memory.
fn Machine.drop_repeats(edit self) {
  claim every request: Request { @requests.has(request) == (old @requests).has(request) }

  @requests = Set.of(@requests).into_list()
  @request_limit = max(first_request_limit, 2 * @requests.size)
}

fn on_ints(code: Opcode, left: Word, right: Word) -> Word fails Fault {
  if left.tag is not :int { return mismatch(:int, left) }
  if right.tag is not :int { return mismatch(:int, right) }
  (a, b) = (left.bits, right.bits)
  match code {
    :add => fitted(a.checked_add(b))
    :subtract => fitted(a.checked_sub(b))
    :multiply => fitted(a.checked_mul(b))
    :divide => quotient(a, b)
    :remainder => remainder(a, b)
    :less | :if_less => words.bool(a < b)
    :at_most | :if_at_most => words.bool(a <= b)
    :greater | :if_greater => words.bool(a > b)
    :at_least | :if_at_least => words.bool(a >= b)
    else => panic("that op isn't on two ints")
  }
}

fn fitted(number: Int?) -> Word fails Fault { words.int(number else fail :overflow) }

fn quotient(a: Int, b: Int) -> Word fails Fault {
  if b == 0 { fail :divided_by_zero }
  fitted(a.checked_div(b))
}

fn remainder(a: Int, b: Int) -> Word fails Fault {
  if b == 0 { fail :divided_by_zero }

  // The least Int divided by -1 overflows, though its remainder doesn't.
  words.int(if b == -1 { 0 } else { a % b })
}

fn equal(left: Word, right: Word) -> Word fails Fault {
  match (left.tag, right.tag) {
    (:placeholder, _) | (_, :placeholder) => words.placeholder
    (:list, :list) | (:record, :record) => mismatch(:comparable, left)
    else => words.bool(left == right)
  }
}

fn item(heap: Heap, list: Word, at: Word) -> Word fails Fault {
  if list.tag is not :list { return mismatch(:list, list) }
  if at.tag is not :int { return mismatch(:int, at) }
  if not 0 <= at.bits < heap.size_of(list.bits) { fail :no_such_item(at.bits) }
  heap.part(list.bits, at.bits)
}
