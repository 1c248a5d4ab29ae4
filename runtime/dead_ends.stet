// Keeps a task from looking ahead over the same barren ground in every round.
//
// If each pass of a loop needs the answer from the one before, n passes take n rounds. Looking
// ahead to the end in each of them would take about n * n / 2 passes, and find nothing. So such a
// task remembers a state from which that found nothing, and turns back when it gets there again.
// All that follows it is barren too, so each turn moves it on, to keep it ahead of the task.
//
// It only has the outlines of built values, so it still matches once a list's missing items have
// come. That's sound as long as the look ahead used no more than their outlines from there on.
// Rule 4 in NOTES.md rests on this, since a wrong dead end would put a key off to a later round.

import ./bytecode { Place }
import ./faults { Fault }
import ./registers { Registers }
import ./words { Word }

// A shorter stretch isn't worth a second frame's memory.
const min_barren_passes = 64

// How far ahead a task keeps its dead end, until that has proved too near.
const first_distance = 8

// A state from which looking ahead meets only keys that have been settled. Answers are final, so
// that's true for the rest of the run. If it ends because it runs out of passes, that's only known
// for a task that has no more of them left.
pub type DeadEnd {
  place: Place,
  frame: List<Word>,
  runs_out: Bool,
  // Whether the way on may read a built value. If so, outlines can't stand for its later states.
  may_read: Bool,
  // How many passes the stretch had, when it was last gone through to its end.
  length: Int,
  // The next Trail's `distance`, which sets how far ahead of the task this is moved.
  next_distance: Int,
}

// What one look ahead has seen.
pub type Trail {
  known: Box<DeadEnd>?,
  has_reached_known: Bool = false,
  // The passes that were left at the last key that had no answer.
  barren_from: Int,
  // The state is noted this many passes after that.
  distance: Int,
  noted_place: Place = Place { at: 0, passes_left: 0 },
  noted_frame: List<Word> = [],
  // Whether the noted frame has a built value, of which it only keeps the outline. If so, reading
  // any built value begins a new stretch. Without that, a later turn could turn back at the same
  // outline, and miss a key in a part that has come since.
  has_noted_outline: Bool = false,
  // Whether a built value may have been read since the state was noted. It becomes the dead end's
  // `may_read`, which keeps that from being moved on to a state that has an outline.
  has_read_since: Bool = false,
  pub readonly has_jumped: Bool = false,
}

pub fn Trail.new(take known: Box<DeadEnd>?) -> Trail {
  distance = known?.value.next_distance else first_distance
  Trail { known, barren_from: 0, distance }
}

// Begins a new stretch.
pub fn Trail.restart(edit self, passes_left: Int) { @barren_from = passes_left }

// Begins one after using old notes, which don't say what was read in the passes that they cover.
pub fn Trail.jump(edit self, passes_left: Int) {
  @restart(passes_left)
  @has_jumped = true
}

// Notes an op that may go another way for another built value with the same outline.
pub fn Trail.note_reading(edit self, passes_left: Int) {
  if @has_noted_outline { @restart(passes_left) }
  (@has_noted_outline, @has_read_since) = (false, true)
}

// A pass has to be noted if it ends with no more passes left than this, before it's counted.
pub inline fn Trail.watched_passes(self, passes_left: Int) -> Int {
  if @known is not none { return Int.max_value() }
  if @barren_from - passes_left < @distance { max(@barren_from - @distance + 1, 0) } else { 0 }
}

// Notes the start of a pass, and returns whether to turn back. That's once it has both reached the
// dead end that it knew, and noted the next.
pub fn Trail.note_pass(edit self, place: Place, registers: Registers, frame_size: Size) -> Bool
    fails Fault {
  barren_passes = @barren_from - place.passes_left
  if barren_passes == @distance {
    @noted_place = place
    @noted_frame.clear()
    for at in 0..frame_size { @noted_frame.push(registers.get(at)) }
    (@has_noted_outline, @has_read_since) = (registers.has_built(0, frame_size), false)
  }

  known = @known else return false
  @has_reached_known = @has_reached_known or known.value.covers(place, registers)
  if not @has_reached_known or barren_passes < @distance { return false }
  if known.value.runs_out { fail :too_many_passes }
  true
}

fn DeadEnd.covers(self, place: Place, registers: Registers) -> Bool {
  if @runs_out and place.passes_left > @place.passes_left { return false }
  place.at == @place.at and @frame.size.all_below(at => registers.get(at) == @frame[at])
}

// Returns what's worth remembering, once the look ahead has ended.
pub fn Trail.dead_end(take self, passes_left: Int, has_run_out: Bool) -> Box<DeadEnd>? {
  barren_passes = @barren_from - passes_left
  may_read = @has_read_since or @has_jumped
  if @has_reached_known and edit @known is some(known) {
    edit dead_end = known.value
    dead_end.next_distance = after_reaching(@distance, dead_end.length)
    if barren_passes >= @distance and not (@has_noted_outline and dead_end.may_read) {
      (dead_end.place, dead_end.frame) = (@noted_place, take @noted_frame)
      dead_end.may_read = dead_end.may_read or may_read
    }

    return take @known
  }

  if barren_passes <= max(min_barren_passes, @distance) { return none }
  Box.of(DeadEnd {
    place: @noted_place,
    frame: take @noted_frame,
    runs_out: has_run_out,
    may_read,
    length: barren_passes,
    next_distance: if @known is none { @distance } else { after_missing(@distance, barren_passes) },
  })
}

// Each turn costs the distance, but a turn that misses the dead end costs the whole length. So a
// miss doubles the distance, and it shrinks back over as many turns as would cost that miss again.
// At √length or less, it stays as it is.
fn after_missing(distance: Int, length: Int) -> Int { max(2 * distance, length.isqrt()) }

fn after_reaching(distance: Int, length: Int) -> Int {
  distance - distance / (length / distance + 2)
}
