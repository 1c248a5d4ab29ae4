// One task between rounds, and how it takes a turn.

import ./built { Item }
import ./bytecode { Place, Program }
import ./dead_ends { DeadEnd }
import ./faults { Fault }
import ./machine { Machine }
import ./registers { Stash }
import ./scouting
import ./words { Cells, Span }
import ./world { World }

// A row's cells are all written again in each of its turns. A sleeping task that has more than this
// many is set aside, so that its neighbors don't pay for it.
const most_cells_copied = 64

// Its cells are the part of its frame that's in use, and then its scout's notes.
pub type Parked {
  pub readonly task: u32,
  pub readonly place: Place,
  pub readonly frame_size: u32,
  pub readonly notes_size: u32 = 0,
  pub readonly extras: Box<Extras>? = none,
  // Its cells, if they aren't in its row's.
  pub readonly aside: Box<Cells>? = none,
}

// Most parked tasks have neither of these.
pub data Extras { stash: Stash = Stash.new(), dead_end: Box<DeadEnd>? = none }

// How a turn ended. A task that has finished gives all that it emitted.
pub type Progress = blocked | finished(List<Item>) | faulted(Fault)

pub fn Parked.new(task: u32, start: Place, argument_count: u32) -> Parked {
  Parked { task, place: start, frame_size: argument_count }
}

fn Parked.cell_count(self) -> Size { Int(@frame_size) + @notes_size }

pub fn Parked.cells_in_row(self) -> Int {
  if @aside is none { @cell_count() } else { 0 }
}

// Whether what it has set aside is just its frame and its notes.
pub spec fn Parked.is_whole(self) -> Bool {
  @aside is not some(own) or own.value.size() == @cell_count()
}

// A task's cells, wherever they are.
inline fn own_cells(aside: Box<Cells>?, in_row: Span) -> Span {
  if aside is some(own) { own.value.span() } else { in_row }
}

// Frees the values of a task that will never have another turn.
pub fn Parked.drop_values(edit self) { @extras = none }

// Carries a task that has no turn over from its row's old cells to the new ones in `saved`. It
// loses its notes if they're over its share, which shrinks as others start.
pub fn Parked.sleep_on(edit self, in_row: Span, edit saved: Cells, room: u32) {
  claim saved.size() == (old saved).size() + @cells_in_row()
  claim @notes_size <= room and if (old self).is_whole() { @is_whole() }

  if @notes_size > room { @notes_size = 0 } else if @aside is not none { return }

  aside = @aside.take()
  own = own_cells(aside, in_row)
  if @cell_count() <= most_cells_copied {
    saved.copy_from(own.cells, own.first, @cell_count())
  } else {
    var apart = Cells.new()
    apart.copy_from(own.cells, own.first, @cell_count())
    @aside = Box.of(apart)
  }
}

// Runs a task as far as it can go. If it's blocked, its new cells are added to `saved`, and the
// machine has the keys that it wants and the bells that it awaits.
pub inline fn Parked.take_turn(
  edit self,
  edit machine: Machine,
  program: Program,
  world: World,
  in_row: Span,
  edit saved: Cells,
  room: u32,
) -> Progress {
  claim if result is :blocked {
    saved.size() == (old saved).size() + @cells_in_row() and @notes_size <= room and @is_whole()
  } else {
    saved.size() == (old saved).size()
  }

  aside = @aside.take()
  own = own_cells(aside, in_row)
  notes = Span { ..own, first: own.first + @frame_size }
  var (emitted, dead_end) = @resume(edit machine, own)
  pause = machine.advance(program, world, edit emitted) catch fault { return :faulted(fault) }
  if pause is :finished { return :finished(emitted) }

  @save_frame(machine, program, edit saved)
  stash = machine.registers.stash(@frame_size, emitted)
  frame_end = saved.size()
  scouting.look_ahead(edit machine, program, world, edit dead_end, notes, edit saved, room)
  @notes_size = u32(saved.size() - frame_end)
  is_bare = stash.is_empty() and dead_end is none
  @extras = if is_bare { none } else { Box.of(Extras { stash, dead_end }) }
  :blocked
}

// Moves its frame into the machine, and returns what it has emitted and its dead end.
inline fn Parked.resume(
  edit self,
  edit machine: Machine,
  own: Span,
) -> (List<Item>, Box<DeadEnd>?) {
  machine.awaits.clear()
  machine.resume(@place, own.cells, own.first, @frame_size)
  edit boxed = @extras else return ([], none)
  Extras { stash, dead_end } = take replace(edit boxed.value, Extras {})
  (machine.registers.unstash(@frame_size, stash), dead_end)
}

inline fn Parked.save_frame(edit self, machine: Machine, program: Program, edit saved: Cells) {
  @place = machine.place
  @frame_size = program.code[@place.at].in_use
  machine.registers.save(0, @frame_size, edit saved)
}
