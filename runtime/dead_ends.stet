// Keeps a job from looking ahead over the same barren ground in every round.
//
// If each pass of a loop needs the answer from the one before, n passes take n rounds. Looking
// ahead to the end in each of them would take about n * n / 2 passes, and find nothing. So such a
// job remembers a state from which that found nothing, and turns back when it gets there again.
// The state is about √n passes ahead, so it's near enough to reach and far enough to last.

import ./bytecode { Place }
import ./faults { Fault }
import ./words { Word }

// A shorter stretch isn't worth a second frame's memory.
const min_barren_passes = 64

// How far ahead a job's first dead end is, before it knows how long the stretch is.
const first_distance = 8

// A state from which looking ahead meets only keys that have been settled. Answers are final, so
// that's true for the rest of the run. If it ends because it runs out of passes, that's only known
// for a job that has no more of them left.
pub type DeadEnd { place: Place, frame: List<Word>, runs_out: Bool, next_distance: Int }

// What one look ahead has seen.
pub type Trail {
  known: Box<DeadEnd>?,
  has_reached_known: Bool = false,
  // The passes since the last key that had no answer.
  barren_passes: Int = 0,
  // The state is noted when `barren_passes` reaches `distance`.
  distance: Int,
  noted_place: Place = Place { at: 0, passes_left: 0 },
  noted_frame: List<Word> = [],
}

pub fn Trail.new(take known: Box<DeadEnd>?) -> Trail {
  distance = known?.value.next_distance else first_distance
  Trail { known, distance }
}

pub fn Trail.note_open_key(edit self) { @barren_passes = 0 }

// Notes the start of a pass, and returns whether there's nothing to find beyond it.
pub inline fn Trail.note_pass(edit self, place: Place, frame: [Word]) -> Bool fails Fault {
  if @known is some(known) and known.value.covers(place, frame) {
    @has_reached_known = true
    if known.value.runs_out { fail :too_many_passes }
    return true
  }

  @barren_passes += 1
  if @barren_passes == @distance {
    @noted_place = place
    @noted_frame = frame.list()
  }

  false
}

fn DeadEnd.covers(self, place: Place, frame: [Word]) -> Bool {
  if @runs_out and place.passes_left > @place.passes_left { return false }
  place.at == @place.at and frame == @frame
}

// Returns what's worth remembering, once the look ahead has ended.
pub fn Trail.dead_end(take self, has_run_out: Bool) -> Box<DeadEnd>? {
  if @has_reached_known { return take @known }
  if @barren_passes < max(min_barren_passes, @distance) { return none }
  Box.of(DeadEnd {
    place: @noted_place,
    frame: take @noted_frame,
    runs_out: has_run_out,
    next_distance: @barren_passes.isqrt(),
  })
}
