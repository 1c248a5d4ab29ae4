// Where a script's tasks wait between rounds.

import ./bytecode { Place, Program }
import ./dead_ends { DeadEnd }
import ./machine { Machine }
import ./scouting
import ./tasks { Tasks }
import ./words { Word }
import ./world { World }

data Parked { task: u32, place: Place, emitted: List<Word> = [], dead_end: Box<DeadEnd>? = none }

// A script and its tasks.
pub type Lot {
  program: Program,
  pub readonly tasks: Tasks,
  parked: List<Parked> = [],
  // The frames of the parked tasks, end to end and in the same order.
  frames: List<Word> = [],
  // This many tasks, at the front, have had a turn since the last answers came.
  up_to_date: Size = 0,
}

pub fn Lot.new(take program: Program) -> Lot {
  Lot { tasks: Tasks.new(program.parameter_count), program }
}

pub fn Lot.is_empty(self) -> Bool { @parked.is_empty() }

// Returns the number of the task that will give a new job its result.
pub fn Lot.add(edit self, start: Place, arguments: [Word]) -> u32 {
  count = @tasks.size()
  task = u32(@tasks.find_or_add(arguments))
  if task < count { return task }

  @parked.push(Parked { task, place: start })
  @frames.extend(arguments)
  @frames.grow_by(@program.frame_size - arguments.size, words.nothing)
  task
}

// Notes that answers have come, so that every task should have another turn.
pub fn Lot.wake(edit self) { @up_to_date = 0 }

// Gives a turn to each task that's new or awake. Those that end are dropped, and the rest close up.
pub fn Lot.take_turns(edit self, edit world: World) {
  width = @program.frame_size
  var machine = Machine.new(@program), kept = @up_to_date
  for at in @up_to_date..@parked.size {
    edit parked = @parked[at]
    machine.registers[..width].copy_from(@frames.chunk(at, width))
    machine.place = parked.place
    pause = machine.advance(@program, world, edit parked.emitted) catch fault {
      @tasks.fault(parked.task, fault)
      continue
    }

    match pause {
      :finished => @tasks.finish(parked.task, world.heap.list_of(parked.emitted))
      :blocked => {
        parked.place = machine.place
        @frames.chunk(kept, width).copy_from(machine.registers[..width])
        scouting.look_ahead(edit machine, @program, world, edit parked.dead_end)
        world.ask(machine.requests)
        machine.requests.clear()
        @parked.swap(kept, at)
        kept += 1
      }
    }
  }

  @parked.truncate(kept)
  @frames.truncate(kept * width)
  @up_to_date = kept
}
