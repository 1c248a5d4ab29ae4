// Where jobs wait between rounds. A job is one call of a script.

import ./bytecode { Place, Program }
import ./dead_ends { DeadEnd }
import ./faults { Fault }
import ./machine
import ./words { Word }
import ./world { World }

pub data Job { emitted: List<Word> = [], status: Status = :running }

// A fault is boxed since it's large and rare, and every job has a Status.
pub type Status = running | finished | faulted(Box<Fault>)

data Parked { job: u32, place: Place, dead_end: Box<DeadEnd>? = none }

// A script and its unfinished jobs, which take turns in its one set of registers.
pub type Lot {
  pub readonly program: Program,
  parked: List<Parked> = [],
  // The frames of the parked jobs, end to end and in the same order.
  frames: List<Word> = [],
  // This many jobs, at the front, have had a turn since the last answers came.
  up_to_date: Size = 0,
}

pub fn Lot.new(take program: Program) -> Lot { Lot { program } }

pub fn Lot.is_empty(self) -> Bool { @parked.is_empty() }

pub fn Lot.add(edit self, job: u32, start: Place, arguments: [Word]) {
  require arguments.size == @program.parameter_count

  @parked.push(Parked { job, place: start })
  @frames.extend(arguments)
  @frames.grow_by(@program.frame.size - arguments.size, words.nothing)
}

// Notes that answers have come, so that every job should have another turn.
pub fn Lot.wake(edit self) { @up_to_date = 0 }

// Gives a turn to each job that's new or awake. Those that end are dropped, and the rest close up.
pub fn Lot.take_turns(edit self, edit world: World, edit jobs: [Job]) {
  width = @program.frame.size
  var kept = @up_to_date
  for at in @up_to_date..@parked.size {
    edit parked = @parked[at]
    edit job = jobs[parked.job]
    @program.restore(@frames.chunk(at, width))
    pause = machine.advance(
      edit @program,
      edit world,
      edit parked.place,
      edit job.emitted,
    ) catch fault {
      job = Job { status: :faulted(Box.of(fault)) }
      continue
    }

    match pause {
      :finished => job.status = :finished
      :blocked => {
        @program.save(edit @frames.chunk(kept, width))
        machine.look_ahead(edit @program, edit world, parked.place, edit parked.dead_end)
        @parked.swap(kept, at)
        kept += 1
      }
    }
  }

  @parked.truncate(kept)
  @frames.truncate(kept * width)
  @up_to_date = kept
}
