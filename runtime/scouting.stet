// Looks ahead of a blocked script.
//
// A script takes each turn in two parts. It runs exactly as it would alone, up to the first lookup
// that has no answer. Then a Scout carries on from there with placeholders, only to find the other
// keys that the script is going to want. Nothing that it computes can affect a result.
//
// Most of that work is in the passes of one outer loop, and would be the same as in the last round.
// Once all that the loop carries from pass to pass is a placeholder, its passes are independent. A
// pass that met only answered keys will find nothing ever again, and any other will do as it did up
// to its first open key. So a scout leaves notes with a *lead* for each of those, and the next one
// goes straight from lead to lead. It finds just what it would have without them, in the same
// order. notes.stet has their layout.

import ./bytecode { Address, OuterLoop, Program }
import ./dead_ends { DeadEnd, Trail }
import ./machine { Machine, Pause }
import ./notes { Header, Reader, header_size }
import ./quick { no_loop }
import ./words { Cells, Span, bits_of, has_tag, packed_int, unknown, unpackable }
import ./world { World }

type Scout {
  program: read Program,
  world: read World,
  trail: Trail,
  // The new notes have to end by this cell.
  limit: Size,
  has_run_out_of_passes: Bool = false,
}

// Asks for every key that a blocked script is already sure to want. This overwrites its registers,
// so its frame has to be the last thing in `saved`. At most `room` cells of notes are added after
// it.
pub fn look_ahead(
  edit machine: Machine,
  program: Program,
  world: World,
  edit dead_end: Box<DeadEnd>?,
  old_notes: Span,
  edit saved: Cells,
  room: Size,
) {
  // It leaves the frames as they are, so it can't change a result.
  claim saved.keeps(old saved)
  claim (old saved).size() <= saved.size() <= (old saved).size() + room

  (place, frame_end) = (machine.place, saved.size())
  frame_size = program.code[place.at].in_use
  held = machine.registers.stash(frame_size, emitted: [])

  var scout = Scout { program, world, trail: Trail.new(dead_end.take()), limit: frame_end + room }
  var pause = Pause.blocked
  if room >= header_size and program.outer_loop_around(place.at) is some(outer) {
    pause = scout.go_through(edit machine, outer, old_notes, edit saved)
  }

  scout.finish(edit machine, pause)

  if scout.has_run_out_of_passes and saved.size() > frame_end {
    notes.strike_out(frame_end, edit saved)
  }

  // Old notes only give a bound on the passes, so with them a scout may run out too soon.
  if scout.has_run_out_of_passes and scout.trail.has_jumped {
    machine.resume(place, saved, frame_end - frame_size, frame_size)
    _ = machine.registers.unstash(frame_size, held)
    (scout.trail, scout.has_run_out_of_passes) = (Trail.new(none), false)
    scout.finish(edit machine, :blocked)
  }

  dead_end = scout.trail.dead_end(machine.place.passes_left, scout.has_run_out_of_passes)
}

// Whether cells have only been added, and no further than `limit`.
spec fn has_added_within(saved: Cells, before: Cells, limit: Int) -> Bool {
  saved.keeps(before) and before.size() <= saved.size() <= limit
}

// Goes through a loop for as long as notes can cover it.
fn Scout.go_through(
  edit self,
  edit machine: Machine,
  outer: OuterLoop,
  old_notes: Span,
  edit saved: Cells,
) -> Pause {
  claim has_added_within(saved, old saved, max(@limit, (old saved).size() + header_size))

  first_pause = @finish_pass(edit machine, :blocked, outer.head)
  if first_pause is not :pass_ended or not is_independent(machine, outer) { return first_pause }

  // The counter has to stay packed, and does if its limit is a built list.
  if machine.registers.packed[outer.counter..][..2].has(unpackable)
      and not machine.registers.get(outer.counter + 1).is_built_list() {
    return first_pause
  }

  new_notes = notes.begin(edit saved)
  start = bits_of(machine.registers.packed[outer.counter])
  passes_left = machine.place.passes_left
  var reader = Reader.new(old_notes), frontier = start
  if reader.header(outer.head) is some(header) and header.passes <= passes_left {
    machine.place.passes_left -= header.passes
    @trail.jump(machine.place.passes_left)
    frontier = max(start, header.frontier)
  } else {
    reader.skip_rest()
  }

  loop {
    var pass = frontier
    if reader.next_lead(frontier, outer, @program) is some(lead) {
      if lead.counter <= start { continue }  // The script has got to this pass by now.

      pass = lead.counter - 1
      machine.place.at = lead.at
      lead.restore(outer, edit machine.registers)
    } else {
      machine.registers.packed[outer.counter] = packed_int(frontier)
    }

    passes = passes_left - machine.place.passes_left
    if @note_pass(edit machine, outer, edit saved) is some(pause) {
      Header { head: outer.head, frontier: pass, passes }.write(new_notes, edit saved)
      return pause
    }

    frontier = max(frontier, pass + 1)
  }
}

// Runs to the end of a pass, and adds its lead if it has one. If notes can't cover the pass, this
// returns how it ended.
inline fn Scout.note_pass(
  edit self,
  edit machine: Machine,
  outer: OuterLoop,
  edit saved: Cells,
) -> Pause? {
  claim has_added_within(saved, old saved, max(@limit, (old saved).size()))

  var pause = @explore(edit machine, outer.head), is_covered = true
  if pause is :blocked {
    is_covered = @add_lead(machine, outer, edit saved)
    if is_covered and @take_shortcut(edit machine, outer) { return none }
    pause = @finish_pass(edit machine, pause, outer.head)
  }

  if is_covered and pause is :pass_ended and is_independent(machine, outer) { none } else { pause }
}

inline fn Scout.add_lead(self, machine: Machine, outer: OuterLoop, edit saved: Cells) -> Bool {
  at = machine.place.at
  if at > outer.end or not is_independent(machine, outer) { return false }
  notes.add_lead(at, machine.registers, outer, @program, edit saved, @limit)
}

// Ends the pass from the lookup that it's blocked at, and returns true, if there's a way to.
inline fn Scout.take_shortcut(edit self, edit machine: Machine, outer: OuterLoop) -> Bool {
  shortcut = @program.shortcuts[machine.place.at] else return false
  if shortcut.passes > machine.place.passes_left { return false }
  for register in shortcut.ints {
    packed = machine.registers.packed[register]
    if not has_tag(packed, :int) and packed != unknown { return false }
  }

  machine.place.at = outer.head
  machine.place.passes_left -= shortcut.passes
  @trail.restart(machine.place.passes_left)
  true
}

inline fn is_independent(machine: Machine, outer: OuterLoop) -> Bool {
  outer.carried.all(register => machine.registers.packed[register] == unknown)
}

// Goes on from a pause to the end of the script.
fn Scout.finish(edit self, edit machine: Machine, pause: Pause) {
  next = if pause is :pass_ended { @explore(edit machine, no_loop) } else { pause }
  _ = @finish_pass(edit machine, next, no_loop)
}

// Steps over open keys until the loop at `head` ends a pass, or else the script ends.
inline fn Scout.finish_pass(
  edit self,
  edit machine: Machine,
  first_pause: Pause,
  head: Address,
) -> Pause {
  var pause = first_pause
  while pause is :blocked {
    machine.step_over()
    @trail.restart(machine.place.passes_left)
    pause = @explore(edit machine, head)
  }

  pause
}

// A fault counts as the end, since the script will never get past it. It's for the exact run to
// report, since an op on a placeholder may turn out to fault first.
inline fn Scout.explore(edit self, edit machine: Machine, head: Address) -> Pause {
  machine.explore(@program, @world, edit @trail, head) catch fault {
    @has_run_out_of_passes = fault is :too_many_passes
    :finished
  }
}
