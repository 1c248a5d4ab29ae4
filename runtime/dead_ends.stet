// Keeps a job from looking ahead over the same barren ground in every round.
//
// If each pass of a loop needs the answer from the one before, n passes take n rounds. Looking
// ahead to the end in each of them would take about n * n / 2 passes, and find nothing. So such a
// job remembers a state from which that found nothing, and turns back when it gets there again.
// The state is about √n passes ahead, so it's near enough to reach and far enough to last.

import ./bytecode { Place }
import ./words { Word }

// A shorter stretch isn't worth a second frame's memory.
const min_barren_passes = 64

// How far ahead a job's first dead end is, before it knows how long the stretch is.
const first_lead = 8

// A state from which looking ahead meets only keys that have been settled. Answers are final, so
// that's true for the rest of the run.
pub type DeadEnd { place: Place, frame: List<Word>, next_lead: Int }

// What one look ahead has seen.
pub type Trail {
  known: Box<DeadEnd>?,
  has_reached_known: Bool = false,
  // The passes since the last key that had no answer.
  barren_passes: Int = 0,
  // The state is noted when `barren_passes` reaches `lead`.
  lead: Int,
  noted_place: Place = Place { at: 0, passes_left: 0 },
  noted_frame: List<Word> = [],
}

pub fn Trail.new(take known: Box<DeadEnd>?) -> Trail {
  lead = known?.value.next_lead else first_lead
  Trail { known, lead }
}

pub fn Trail.note_open_key(edit self) { @barren_passes = 0 }

// Notes the start of a pass, and returns whether there's nothing to find beyond it.
pub inline fn Trail.note_pass(edit self, place: Place, frame: [Word]) -> Bool {
  if @known is some(known) and known.value.covers(place, frame) {
    @has_reached_known = true
    return true
  }

  @barren_passes += 1
  if @barren_passes == @lead {
    @noted_place = place
    @noted_frame = frame.list()
  }

  false
}

// With more passes left, a job might get further than it did before.
fn DeadEnd.covers(self, place: Place, frame: [Word]) -> Bool {
  place.passes_left <= @place.passes_left and place.at == @place.at and frame == @frame
}

// Returns what's worth remembering, once the look ahead has ended.
pub fn Trail.dead_end(take self) -> Box<DeadEnd>? {
  if @has_reached_known { return take @known }
  if @barren_passes < max(min_barren_passes, @lead) { return none }
  Box.of(DeadEnd {
    place: @noted_place,
    frame: take @noted_frame,
    next_lead: @barren_passes.isqrt(),
  })
}
