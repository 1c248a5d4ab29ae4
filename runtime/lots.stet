// All of a run's scripts and their tasks, with the totals that save going through them.

import ./bells { Alarms, Bell }
import ./bytecode { Place, Program }
import ./parking { Lot, room_for_notes }
import ./tasks { Ending }
import ./words { Word }
import ./world { World }

type TaskCounts {
  running: Int = 0,
  // That also counts the ones that have been cancelled since the last round.
  parked: Int = 0,
}

// Every change to a lot's tasks goes through here, which keeps the counts right.
inline fn TaskCounts.track<R>(edit self, edit lot: Lot, change: fn(edit Lot) -> R) -> R {
  (was_running, was_parked) = (lot.tasks.running_count, lot.parked_count)
  given = change(edit lot)
  @running += lot.tasks.running_count - was_running
  @parked += lot.parked_count - was_parked
  given
}

// A script's number is the position of its lot.
pub type Lots {
  pub readonly all: List<Lot> = [],
  counts: TaskCounts = TaskCounts {},
  // No task has more cells of notes than this.
  most_notes: u32 = 0,
  alarms: Alarms = Alarms.new(),
}
  claim @counts.running == @all.sum(lot => lot.tasks.running_count)
  claim @counts.parked == @all.sum(lot => lot.parked_count)
  claim every lot in @all { lot.keeps_to(@most_notes) }
  claim every pub method { @keeps_ended(old self) }

// No script or task is lost, and an ending is final.
pub spec fn Lots.keeps_ended(self, before: Lots) -> Bool {
  before.all.size <= @all.size
    and every script, lot in before.all { @all[script].tasks.keeps_ended(lot.tasks) }
}

pub fn Lots.new() -> Lots { Lots {} }

pub fn Lots.has_task(self, script: u32, task: u32) -> Bool {
  script < @all.size and task < @all[script].tasks.size()
}

pub fn Lots.ending(self, script: u32, task: u32) -> Ending { @all[script].tasks.ending(task) }

pub fn Lots.has_running_task(self) -> Bool { @counts.running != 0 }

// Returns the script's number.
pub fn Lots.load(edit self, take program: Program) -> u32 {
  script = u32(@all.size)
  @all.push(Lot.new(script, program))
  script
}

// Returns the number of the task that will give a new job its result.
pub inline fn Lots.add_job(edit self, script: u32, start: Place, arguments: [Word]) -> u32 {
  @counts.track(edit @all[script], (edit lot) => lot.add(start, arguments, edit @alarms))
}

// Takes one job from a task, and returns true if that cancels the task.
pub inline fn Lots.cancel_job(edit self, script: u32, task: u32) -> Bool {
  @counts.track(edit @all[script], (edit lot) => lot.cancel_job(task, edit @alarms))
}

// Has the next round wake the tasks that await a bell.
pub fn Lots.ring(edit self, bell: Bell) { @alarms.ring(bell) }

// Gives a turn to each task that's new or has been woken.
pub fn Lots.take_turns(edit self, edit world: World) {
  claim @all.sum(Lot.notes_size) <= 16 * (old world).key_count()

  room = room_for_notes(world.key_count(), @counts.parked)
  for rows in @alarms.begin_round().chunks_by(id => id.lot) {
    invariant @all.size == old @all.size and @counts.parked <= old @counts.parked

    most_notes = @counts.track(edit @all[rows[0].lot], (edit lot) => {
      lot.take_turns(rows, edit world, edit @alarms, room)
    })

    @most_notes = max(@most_notes, most_notes)
  }

  @alarms.end_round()
  if @most_notes > room {
    @most_notes = 0
    for edit lot in @all { @most_notes = max(@most_notes, lot.shed_notes(room)) }
  }

  proof parking.shares_add_up(@all, room)
}
