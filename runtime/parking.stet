// Where a script's tasks wait between rounds.

part proofs/parking

import ./bells { Alarms, RowId, Seats, Waits }
import ./built { Item }
import ./bytecode { Place, Program }
import ./faults { Fault }
import ./machine { Machine }
import ./parked { Parked }
import ./tasks { Tasks }
import ./words { Cells, Span, Word }
import ./world { Request, World }

// A task's number says which row it's in, and which seat it has there.
const row_capacity = 32

fn row_of(task: u32) -> u32 { task / row_capacity }
fn seat_of(task: u32) -> Seats { u32(1) << (task % row_capacity) }

// This many rows take their turns at once, and then their requests go into the ledgers, in order.
// That keeps the lists of requests short, and lets later rows see that those keys are taken.
const rows_at_once = 32

// The most ops for which a machine is so quick to make that it isn't worth keeping.
const short_script = 64

const note_cells_per_key = 16

// How many cells of notes a task may keep. They only save time, so they're paid for by the run's
// keys: however many tasks are waiting for the same ones, that takes no more memory.
pub fn room_for_notes(key_count: Int, task_count: Int) -> u32 {
  claim if key_count >= 0 { result * task_count <= note_cells_per_key * key_count }

  u32.of(note_cells_per_key * key_count / max(task_count, 1)) else u32.max_value()
}

// A few tasks that take their turns on one thread.
type Row {
  parked: List<Parked> = [],
  // For each that isn't set aside, the part of its frame that's in use and then its scout's notes.
  saved: Cells = Cells.new(),
  // A task can't get further, or find more keys, until one of its bells rings.
  waits: Waits = Waits.new(),
  // The tasks that have been started or cancelled since its last turn.
  stirred: Seats = 0,
  // Those of them that were cancelled.
  cancelled: Seats = 0,
  // The largest `notes_size` of its tasks.
  most_notes: u32 = 0,
}
  // It has no cells but its tasks' frames and notes.
  claim @saved.size() == @parked.sum(Parked.cells_in_row)
  claim every task in @parked { task.is_whole() }
  claim every task in @parked { task.notes_size <= @most_notes }

// What a row's turn has to pass on to the rest of the run.
data Report {
  requests: List<Request> = [],
  new_texts: List<Text> = [],
  finished: List<(u32, List<Item>)> = [],
  faulted: List<(u32, Fault)> = [],
}

data Turn { row: Row, machine: Box<Machine>?, report: Report = Report {} }

// A script and its tasks. Those that haven't ended are in rows, in the order that they started,
// which is that of their numbers. A row keeps its position once it's empty.
pub type Lot {
  // Its position in the run.
  number: u32,
  program: Program,
  pub readonly tasks: Tasks,
  rows: List<Row> = [],
  pub readonly parked_count: Int = 0,
  // A long script keeps one from round to round, while it has parked tasks.
  spare: Box<Machine>? = none,
}
  claim @parked_count == @rows.sum(row => row.parked.size)
  claim every method { (old @tasks.all).is_prefix_of(@tasks.all) }
  claim every method { @tasks.keeps_ended(old @tasks) }

pub fn Lot.new(number: u32, take program: Program) -> Lot {
  Lot { number, tasks: Tasks.new(program.parameter_count), program }
}

// The cells that its parked tasks have, besides their frames.
pub spec fn Lot.notes_size(self) -> Int { @rows.sum(Row.notes_size) }

spec fn Row.notes_size(self) -> Int {
  @saved.size() + @parked.sum(task => (task.aside?.value.size() else 0) - task.frame_size)
}

// Whether none of its tasks has more than this many cells of notes.
pub spec fn Lot.keeps_to(self, room: u32) -> Bool {
  every row in @rows { row.most_notes <= room }
}

// Whether it keeps to each limit that `before` did, if that's at least `least`.
pub spec fn Lot.has_no_more_notes(self, before: Lot, least: u32) -> Bool {
  every room: u32 {
    if room >= least and before.keeps_to(room) { @keeps_to(room) }
  }
}

// Returns the number of the task that will give a new job its result.
pub fn Lot.add(edit self, start: Place, arguments: [Word], edit alarms: Alarms) -> u32 {
  claim @tasks.all.get(result) == arguments and @tasks.ending(result) is not :cancelled
  claim @has_no_more_notes(old self, 0)

  count = @tasks.size()
  task = u32(@tasks.find_or_add(arguments))
  if task < count { return task }

  if row_of(task) == @rows.size { @rows.push(Row {}) }
  edit row = @rows[row_of(task)]
  row.parked.push(Parked.new(task, start, u32(arguments.size)))
  row.saved.extend(arguments)
  @parked_count += 1
  @stir(task, edit alarms)
  task
}

// Has the next round see to a task, though no bell has rung for it.
fn Lot.stir(edit self, task: u32, edit alarms: Alarms) {
  edit row = @rows[row_of(task)]
  if row.stirred == 0 { alarms.stir(RowId { lot: @number, row: row_of(task) }) }
  row.stirred |= seat_of(task)
}

// Takes one job from a task, and returns true if that cancels the task. Its values are freed at
// once, but closing up its row is left to the next round, which does that once for all of them.
pub fn Lot.cancel_job(edit self, task: u32, edit alarms: Alarms) -> Bool {
  claim @has_no_more_notes(old self, 0)

  if not @tasks.cancel_job(task) { return false }

  edit row = @rows[row_of(task)]
  at = row.parked.find_where(other => other.task == task) else panic("a running task is parked")
  row.cancelled |= seat_of(task)
  row.parked[at].drop_values()
  @stir(task, edit alarms)
  true
}

// Gives a turn to these rows of its own, in which each task may keep `room` cells of notes. Returns
// the most that any has kept.
pub fn Lot.take_turns(
  edit self,
  awake: [RowId],
  edit world: World,
  edit alarms: Alarms,
  room: u32,
) -> u32 {
  claim @has_no_more_notes(old self, result) and @parked_count <= old @parked_count

  var most_notes: u32 = 0
  for group in awake.chunks(rows_at_once) {
    most_notes = max(most_notes, @take_turns_together(group, edit world, edit alarms, room))
  }

  if @parked_count == 0 { @spare = none }
  most_notes
}

// The same, for a few rows, on several cores.
fn Lot.take_turns_together(
  edit self,
  group: [RowId],
  edit world: World,
  edit alarms: Alarms,
  room: u32,
) -> u32 {
  claim @has_no_more_notes(old self, result) and @parked_count <= old @parked_count

  var turns = List<Turn>(), most_notes: u32 = 0
  turns.reserve(group.size)
  for id in group {
    invariant @parked_count + turns.sum(turn => turn.row.parked.size) == old @parked_count

    @parked_count -= @rows[id.row].parked.size
    turns.push(Turn { row: replace(edit @rows[id.row], Row {}), machine: @spare.take() })
  }

  spec taken = turns
  turns.parallel_each((at, edit turn) => {
    invariant every n in 0..turns.size { turns[n].row.parked.size <= taken[n].row.parked.size }

    var machine = turn.machine.take() else Box.of(Machine.new(@program))
    turn.report = turn.row.take_turns(edit machine.value, @program, world, alarms, room)
    if at == 0 and @program.code.size > short_script { turn.machine = machine }
  })

  spec left = @parked_count
  for at, turn in take turns {
    invariant @parked_count <= left + taken[..at].sum(each => each.row.parked.size)

    var Turn { row, machine, report } = take turn
    if at == 0 { @spare = machine }
    alarms.update(group[at], edit row.waits)
    most_notes = max(most_notes, row.most_notes)
    if not row.parked.is_empty() {
      @parked_count += row.parked.size - @rows[group[at].row].parked.size
      @rows[group[at].row] = row
    }

    var requests = take report.requests
    world.store_keys(edit requests, report.new_texts)
    world.ask(requests)
    for (task, emitted) in report.finished { @tasks.finish(task, world.store_result(emitted)) }
    for (task, fault) in report.faulted { @tasks.fault(task, fault) }
  }

  most_notes
}

// Takes the notes from each task that has more than `room` cells of them. Returns the most that any
// has left.
pub fn Lot.shed_notes(edit self, room: u32) -> u32 {
  claim result <= room and @keeps_to(result)
  claim @parked_count == old @parked_count and identical(@tasks, old @tasks)

  var most_notes: u32 = 0
  for edit row in @rows {
    if row.most_notes > room { row.shed_notes(room) }
    most_notes = max(most_notes, row.most_notes)
  }

  most_notes
}

fn Row.shed_notes(edit self, room: u32) {
  claim @most_notes <= room and @parked.size == old @parked.size

  @most_notes = repack(edit @parked, edit @saved, (edit parked, in_row, edit saved) => {
    parked.sleep_on(in_row, edit saved, room)
    true
  })
}

// Gives a turn to each task that's awake, and drops those that end or have been cancelled.
fn Row.take_turns(
  edit self,
  edit machine: Machine,
  program: Program,
  world: World,
  alarms: Alarms,
  room: u32,
) -> Report {
  claim @most_notes <= room and @parked.size <= old @parked.size

  awake = @waits.wake(alarms, replace(edit @stirred, 0))
  cancelled = replace(edit @cancelled, 0)
  var report = Report {}
  @most_notes = repack(edit @parked, edit @saved, (edit parked, in_row, edit saved) => {
    seat = seat_of(parked.task)
    if cancelled & seat != 0 { return false }
    if awake & seat == 0 {
      parked.sleep_on(in_row, edit saved, room)
      return true
    }

    progress = parked.take_turn(edit machine, program, world, in_row, edit saved, room)
    stays = progress is :blocked
    match take progress {
      :blocked => @waits.add(seat, machine.awaits)
      :finished(emitted) => report.finished.push((parked.task, emitted))
      :faulted(fault) => report.faulted.push((parked.task, fault))
    }

    stays
  })

  if cancelled != 0 { @parked.shrink_to_fit() }
  report.requests = machine.take_requests()
  report.new_texts = machine.take_new_texts()
  machine.forget()
  report
}

// Writes a row's cells again, and closes up the tasks that stay. `carry` is given each task, its
// old cells and the new list. If the task stays, it adds its cells to that and returns true. The
// result is the largest `notes_size` of those that stay.
inline fn repack(
  edit tasks: List<Parked>,
  edit cells: Cells,
  carry: fn(edit Parked, Span, edit Cells) -> Bool,
) -> u32 {
  var saved = Cells.new(), next = 0, kept = 0, most_notes: u32 = 0
  for at in 0..tasks.size {
    invariant 0 <= kept <= at and tasks.size == old tasks.size
    invariant saved.size() == tasks[..kept].sum(Parked.cells_in_row)

    edit task = tasks[at]
    in_row = Span { cells, first: next, end: next + task.cells_in_row() }
    next = in_row.end
    if not carry(edit task, in_row, edit saved) { continue }

    most_notes = max(most_notes, task.notes_size)
    tasks.swap(kept, at)
    kept += 1
  }

  tasks.truncate(kept)
  cells = saved
  most_notes
}
