// Where a script's tasks wait between rounds.

import ./bytecode { Place, Program }
import ./dead_ends { DeadEnd }
import ./machine
import ./tasks { Tasks }
import ./words { Word }
import ./world { World }

data Parked { task: u32, place: Place, emitted: List<Word> = [], dead_end: Box<DeadEnd>? = none }

// A script and its tasks, which take turns in its one set of registers.
pub type Lot {
  program: Program,
  pub readonly tasks: Tasks,
  parked: List<Parked> = [],
  // The frames of the parked tasks, end to end and in the same order.
  frames: List<Word> = [],
  // This many tasks, at the front, have had a turn since the last answers came.
  up_to_date: Size = 0,
}

pub fn Lot.new(take program: Program) -> Lot {
  Lot { tasks: Tasks.new(program.parameter_count), program }
}

pub fn Lot.is_empty(self) -> Bool { @parked.is_empty() }

// Returns the number of the task that will give a new job its result.
pub fn Lot.add(edit self, start: Place, arguments: [Word]) -> u32 {
  count = @tasks.size()
  task = u32(@tasks.find_or_add(arguments))
  if task < count { return task }

  @parked.push(Parked { task, place: start })
  @frames.extend(arguments)
  @frames.grow_by(@program.frame.size - arguments.size, words.nothing)
  task
}

// Notes that answers have come, so that every task should have another turn.
pub fn Lot.wake(edit self) { @up_to_date = 0 }

// Gives a turn to each task that's new or awake. Those that end are dropped, and the rest close up.
pub fn Lot.take_turns(edit self, edit world: World) {
  width = @program.frame.size
  var kept = @up_to_date
  for at in @up_to_date..@parked.size {
    edit parked = @parked[at]
    @program.restore(@frames.chunk(at, width))
    pause = machine.advance(
      edit @program,
      edit world,
      edit parked.place,
      edit parked.emitted,
    ) catch fault {
      @tasks.fault(parked.task, fault)
      continue
    }

    match pause {
      :finished => @tasks.finish(parked.task, world.heap.list_of(parked.emitted))
      :blocked => {
        @program.save(edit @frames.chunk(kept, width))
        machine.look_ahead(edit @program, edit world, parked.place, edit parked.dead_end)
        @parked.swap(kept, at)
        kept += 1
      }
    }
  }

  @parked.truncate(kept)
  @frames.truncate(kept * width)
  @up_to_date = kept
}
