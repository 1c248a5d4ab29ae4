// How a scout's notes are laid out in cells. scouting.stet says what they're for.
//
// They're a Header and then any number of Leads. Each has its fields in the order that's declared.

import ./bytecode { Address, OuterLoop, Program }
import ./registers { Registers }
import ./words { Cells, Span, packed_int }

pub data Header {
  // The address of the loop's head. Its cell has `nothing` instead if the notes aren't to be used.
  head: Address,
  // The loop's counter at the first pass that the notes don't cover.
  frontier: Int,
  // No less than the passes, of all loops, that it takes to get there.
  passes: Int,
}

pub const header_size = 3

// One pass of the loop, as it was at its first open key.
pub data Lead {
  // The lookup's address.
  at: Address,
  // The loop's counter, which is already that of the next pass.
  counter: Int,
  // The pass's own registers. They never hold a built value, since nothing that a scout builds may
  // be kept.
  locals: Span,
}

const cells_before_locals = 2

// Begins new notes, and returns the position that their header will have.
pub inline fn begin(edit saved: Cells) -> Size { saved.grow_by(header_size) }

pub inline fn Header.write(self, position: Size, edit saved: Cells) {
  saved.set(position, words.int(@head))
  saved.set(position + 1, words.int(@frontier))
  saved.set(position + 2, words.int(@passes))
}

// Keeps the notes that begin at a position from being used.
pub inline fn strike_out(position: Size, edit saved: Cells) { saved.set(position, words.nothing) }

// Adds the lead of a pass that's blocked at `at`, and returns true, unless it would hold a built
// value or go beyond the cell `limit`.
pub inline fn add_lead(
  at: Address,
  registers: Registers,
  outer: OuterLoop,
  program: Program,
  edit saved: Cells,
  limit: Size,
) -> Bool {
  (first, end) = (outer.first_local(), program.code[at].in_use)
  if saved.size() + cells_before_locals + end - first > limit { return false }
  if registers.has_built(first, end) { return false }

  saved.push(words.int(at))
  registers.save(outer.counter, outer.counter + 1, edit saved)
  registers.save(first, end, edit saved)
  true
}

// Sets the loop's registers as they were in the lead's pass.
pub inline fn Lead.restore(self, outer: OuterLoop, edit registers: Registers) {
  first = outer.first_local()
  registers.packed[outer.counter] = packed_int(@counter)
  registers.restore(first, first + (@locals.end - @locals.first), @locals.cells, @locals.first)
}

// Goes through the notes of a task's last turn, which may be empty.
pub type Reader { rest: Span }

pub inline fn Reader.new(notes: Span) -> Reader { Reader { rest: notes } }

// This is read first. It's none unless there are notes to use for the loop at `head`.
pub inline fn Reader.header(edit self, head: Address) -> Header? {
  if @is_done() { return none }

  at = @skip(1)
  if @rest.cells.get(at) != words.int(head) { return none }

  frontier = @next_int()
  passes = @next_int()
  Header { head, frontier, passes }
}

// The leads end at the first that's beyond the frontier.
pub inline fn Reader.next_lead(
  edit self,
  frontier: Int,
  outer: OuterLoop,
  program: Program,
) -> Lead? {
  if @is_done() { return none }

  at = Address(@next_int())
  counter = @next_int()
  if counter > frontier {
    @skip_rest()
    return none
  }

  first = @skip(program.code[at].in_use - outer.first_local())
  Lead { at, counter, locals: Span { cells: @rest.cells, first, end: @rest.first } }
}

pub inline fn Reader.skip_rest(edit self) { @rest.first = @rest.end }

inline fn Reader.is_done(self) -> Bool { @rest.first >= @rest.end }

inline fn Reader.next_int(edit self) -> Int {
  at = @skip(1)
  @rest.cells.get_count(at)
}

// Moves past some cells, and returns the position of the first.
inline fn Reader.skip(edit self, count: Size) -> Size {
  first = @rest.first
  @rest.first += count
  first
}
