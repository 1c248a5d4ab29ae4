// Keeps a job from looking ahead over the same barren ground in every round.
//
// If each pass of a loop needs the answer from the one before, n passes take n rounds. Looking
// ahead to the end in each of them would take about n * n / 2 passes, and find nothing. So such a
// job remembers a state from which that found nothing, and turns back when it gets there again.
// The state is about √n passes ahead, so it's near enough to reach and far enough to last.
//
// It only has the outlines of built values, so it still matches once a list's missing items have
// come. That's sound as long as the look ahead used no more than their outlines from there on.

import ./bytecode { Place }
import ./faults { Fault }
import ./registers { Registers }
import ./words { Word }

// A shorter stretch isn't worth a second frame's memory.
const min_barren_passes = 64

// How far ahead a job's first dead end is, before it knows how long the stretch is.
const first_distance = 8

// A state from which looking ahead meets only keys that have been settled. Answers are final, so
// that's true for the rest of the run. If it ends because it runs out of passes, that's only known
// for a job that has no more of them left.
pub type DeadEnd { place: Place, frame: List<Word>, runs_out: Bool, next_distance: Int }

// What one look ahead has seen.
pub type Trail {
  known: Box<DeadEnd>?,
  has_reached_known: Bool = false,
  // The passes that were left at the last key that had no answer.
  barren_from: Int,
  // The state is noted this many passes after that.
  distance: Int,
  noted_place: Place = Place { at: 0, passes_left: 0 },
  noted_frame: List<Word> = [],
  has_noted_outline: Bool = false,
}

pub fn Trail.new(take known: Box<DeadEnd>?) -> Trail {
  distance = known?.value.next_distance else first_distance
  Trail { known, barren_from: 0, distance }
}

// Begins a new stretch.
pub fn Trail.restart(edit self, passes_left: Int) { @barren_from = passes_left }

// Notes a step that may go another way for another built value with the same outline.
pub fn Trail.note_reading(edit self, passes_left: Int) {
  if @has_noted_outline { @restart(passes_left) }
  @has_noted_outline = false
}

// A pass has to be noted if it ends with no more passes left than this, before it's counted.
pub inline fn Trail.watched_passes(self, passes_left: Int) -> Int {
  if @known is not none { return Int.max_value() }
  if @barren_from - passes_left < @distance { max(@barren_from - @distance + 1, 0) } else { 0 }
}

// Notes the start of a pass, and returns whether there's nothing to find beyond it.
pub fn Trail.note_pass(edit self, place: Place, registers: Registers, frame_size: Size) -> Bool
    fails Fault {
  if @known is some(known) and known.value.covers(place, registers) {
    @has_reached_known = true
    if known.value.runs_out { fail :too_many_passes }
    return true
  }

  if @barren_from - place.passes_left == @distance {
    @noted_place = place
    @noted_frame.clear()
    for at in 0..frame_size { @noted_frame.push(registers.get(at)) }
    @has_noted_outline = registers.has_built(0, frame_size)
  }

  false
}

fn DeadEnd.covers(self, place: Place, registers: Registers) -> Bool {
  if @runs_out and place.passes_left > @place.passes_left { return false }
  place.at == @place.at and @frame.size.all_below(at => registers.get(at) == @frame[at])
}

// Returns what's worth remembering, once the look ahead has ended.
pub fn Trail.dead_end(take self, passes_left: Int, has_run_out: Bool) -> Box<DeadEnd>? {
  if @has_reached_known { return take @known }
  barren_passes = @barren_from - passes_left
  if barren_passes <= max(min_barren_passes, @distance) { return none }
  Box.of(DeadEnd {
    place: @noted_place,
    frame: take @noted_frame,
    runs_out: has_run_out,
    next_distance: barren_passes.isqrt(),
  })
}
