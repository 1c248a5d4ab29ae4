// Where a script's tasks wait between rounds.

part proofs/parking

import ./built { Item }
import ./bytecode { Place, Program }
import ./dead_ends { DeadEnd }
import ./faults { Fault }
import ./ledger { Bells }
import ./machine { Machine }
import ./scouting { Notes }
import ./tasks { Tasks }
import ./words { Cells, Word }
import ./world { Request, World }

const row_capacity = 32

// This many rows take their turns at once, and then their requests go into the ledgers, in order.
// That keeps the lists of requests short, and lets later rows see that those keys are taken.
const rows_at_once = 32

// The most ops for which a machine is so quick to make that it isn't worth keeping.
const short_script = 64

// A row's cells are all written again in each of its turns. A sleeping task that has more than this
// many is set aside, so that its neighbors don't pay for it.
const most_cells_copied = 64

const note_cells_per_key = 16

// How many cells of notes a task may keep. They only save time, so they're paid for by the run's
// keys: however many tasks are waiting for the same ones, that takes no more memory.
pub fn room_for_notes(key_count: Int, task_count: Int) -> u32 {
  claim if key_count >= 0 { result * task_count <= note_cells_per_key * key_count }

  u32.of(note_cells_per_key * key_count / max(task_count, 1)) else u32.max_value()
}

data Parked {
  task: u32,
  place: Place,
  // It can't get further, or find more keys, until one of these rings. Only a cancelled task has
  // none, since any other is either new or blocked on a key.
  awaits: Bells,
  frame_size: u32,
  notes_size: u32 = 0,
  extras: Box<Extras>? = none,
  // Its frame and its notes, if they aren't in its row's cells.
  aside: Box<Cells>? = none,
}

fn Parked.is_cancelled(self) -> Bool { @awaits == 0 }

fn Parked.cell_count(self) -> Int { Int(@frame_size) + @notes_size }

fn Parked.cells_in_row(self) -> Int {
  if @aside is none { @cell_count() } else { 0 }
}

// Carries a task that has no turn over from its row's old cells, where it began at `first`, to the
// new ones. It loses its notes if they're over its share, which shrinks as others start.
fn Parked.sleep_on(edit self, before: Cells, first: Size, edit saved: Cells, room: u32) {
  if @notes_size > room { @notes_size = 0 } else if @aside is not none { return }

  aside = @aside.take()
  cells = if aside is some(own) { own.value } else { before }
  start = if aside is none { first } else { 0 }
  if @cell_count() > most_cells_copied { @aside = Box.of(Cells.new()) }
  edit target = if edit @aside is some(own) { own.value } else { saved }
  for at in start..start + Int(@frame_size) + @notes_size { target.push(cells.get(at)) }
}

// Most parked tasks have neither of these.
data Extras {
  // What it has emitted, and then the built values that are in its frame.
  items: List<Item> = [],
  dead_end: Box<DeadEnd>? = none,
}

// A few tasks that take their turns on one thread.
type Row {
  parked: List<Parked> = [],
  // For each that isn't set aside, the part of its frame that's in use and then its scout's notes.
  saved: Cells = Cells.new(),
  awaits: Bells = 0,
  // The largest `notes_size` of its tasks.
  most_notes: u32 = 0,
}
  // It has no cells but its tasks' frames and notes.
  claim @saved.size() == @parked.sum(Parked.cells_in_row)
  claim every task in @parked {
    task.aside is not some(own) or own.value.size() == task.cell_count()
  }
  claim every task in @parked { task.notes_size <= @most_notes }

// What a row's turn has to pass on to the rest of the run.
data Report {
  requests: List<Request> = [],
  new_texts: List<Text> = [],
  finished: List<(u32, List<Item>)> = [],
  faulted: List<(u32, Fault)> = [],
}

data Turn { row: Row, machine: Box<Machine>?, report: Report = Report {} }

// A script and its tasks. Those that haven't ended are in rows, in the order that they started,
// which is that of their numbers. No row is empty between rounds.
pub type Lot {
  program: Program,
  pub readonly tasks: Tasks,
  rows: List<Row> = [],
  // A long script keeps one from round to round, while it has rows.
  spare: Box<Machine>? = none,
}
  claim every method { (old @tasks.all).is_prefix_of(@tasks.all) }
  claim every method { @tasks.keeps_ended(old @tasks) }

pub fn Lot.new(take program: Program) -> Lot {
  Lot { tasks: Tasks.new(program.parameter_count), program }
}

pub spec fn Lot.task_count(self) -> Int { @rows.sum(row => row.parked.size) }

// The cells that its parked tasks have, besides their frames.
pub spec fn Lot.notes_size(self) -> Int { @rows.sum(Row.notes_size) }

spec fn Row.notes_size(self) -> Int {
  @saved.size() + @parked.sum(task => (task.aside?.value.size() else 0) - task.frame_size)
}

pub fn Lot.parked_count(self) -> Int {
  claim result == @task_count()

  @rows.sum(row => row.parked.size)
}

// Returns the number of the task that will give a new job its result.
pub fn Lot.add(edit self, start: Place, arguments: [Word]) -> u32 {
  claim @tasks.all.get(result) == arguments and @tasks.ending(result) is not :cancelled

  count = @tasks.size()
  task = u32(@tasks.find_or_add(arguments))
  if task < count { return task }

  if (@rows.last()?.parked.size else row_capacity) == row_capacity { @rows.push(Row {}) }
  edit row = @rows[@rows.size - 1]
  row.parked.push(Parked {
    task,
    place: start,
    awaits: ledger.round_bell,
    frame_size: u32(arguments.size),
  })

  row.awaits |= ledger.round_bell
  row.saved.extend(arguments)
  task
}

// Takes one job from a task, and returns true if that cancels the task. Its values are freed at
// once, but closing up its row is left to the next round, which does that once for all of them.
pub fn Lot.cancel_job(edit self, task: u32) -> Bool {
  if not @tasks.cancel_job(task) { return false }

  edit row = @rows[@rows.partition_point(other => other.parked[0].task <= task) - 1]
  at = row.parked.find_where(other => other.task == task) else panic("a running task is parked")
  row.parked[at].awaits = 0
  row.parked[at].extras = none
  row.awaits |= ledger.round_bell
  true
}

// Gives a turn to each task that awaits a bell that has rung. Every task, even one that sleeps on,
// may keep `room` cells of notes.
pub fn Lot.take_turns(edit self, edit world: World, rung: Bells, room: u32) {
  claim @notes_size() <= room * (old self).task_count()

  var awake = List<Size>()
  for at, row in @rows {
    invariant every done in 0..at { @rows[done].most_notes <= room or awake.has(done) }

    if row.awaits & rung != 0 or row.most_notes > room { awake.push(at) }
  }

  for group in awake.chunks(rows_at_once) {
    invariant every at, row in @rows {
      row.most_notes <= room or any later in _rest.remaining() { later.has(at) }
    }

    @take_turns_together(group, edit world, rung, room)
  }

  spec rows = @rows
  @rows.retain(row => not row.parked.is_empty())
  proof shares_add_up(rows, old @rows, room)
  if @rows.is_empty() { @spare = none }
}

// Gives their turns to the rows at these positions, on several cores.
fn Lot.take_turns_together(edit self, group: [Size], edit world: World, rung: Bells, room: u32) {
  claim have_no_more_tasks(@rows, old @rows)
  claim every at, row in @rows {
    row.most_notes <= room or (not group.has(at) and row.most_notes == (old @rows)[at].most_notes)
  }

  var turns = List<Turn>()
  turns.reserve(group.size)
  for done, at in group {
    invariant turns.size == done and have_no_more_tasks(@rows, old @rows)
    invariant every n, turn in turns {
      group[n] < @rows.size and turn.row.parked.size <= (old @rows)[group[n]].parked.size
    }

    invariant every n, row in @rows {
      row.most_notes == if group[..done].has(n) { 0 } else { (old @rows)[n].most_notes }
    }

    turns.push(Turn { row: replace(edit @rows[at], Row {}), machine: @spare.take() })
  }

  turns.parallel_each((at, edit turn) => {
    invariant every n in 0..turns.size {
      turns[n].row.parked.size <= (old @rows)[group[n]].parked.size
    }

    invariant every n in 0..at { turns[n].row.most_notes <= room }

    var machine = turn.machine.take() else Box.of(Machine.new(@program))
    turn.report = turn.row.take_turns(edit machine.value, @program, world, rung, room)
    if at == 0 and @program.code.size > short_script { turn.machine = machine }
  })

  for at, turn in take turns {
    Turn { row, machine, report } = take turn
    if at == 0 { @spare = machine }
    @rows[group[at]] = row
    var requests = take report.requests
    world.store_keys(edit requests, report.new_texts)
    world.ask(requests)
    for (task, emitted) in report.finished { @tasks.finish(task, world.store_result(emitted)) }
    for (task, fault) in report.faulted { @tasks.fault(task, fault) }
  }
}

// Tasks that end or have been cancelled are dropped, and the rest close up.
fn Row.take_turns(
  edit self,
  edit machine: Machine,
  program: Program,
  world: World,
  rung: Bells,
  room: u32,
) -> Report {
  claim @most_notes <= room and @parked.size <= old @parked.size

  var report = Report {}, saved = Cells.new(), next = 0, kept = 0
  var awaits: Bells = 0, most_notes: u32 = 0, has_cancelled = false
  for at in 0..@parked.size {
    invariant 0 <= kept <= at and @parked.size == old @parked.size and most_notes <= room
    invariant saved.size() == @parked[..kept].sum(Parked.cells_in_row)

    edit parked = @parked[at]
    first = next
    next += parked.cells_in_row()
    if parked.is_cancelled() {
      has_cancelled = true
      continue
    }

    if parked.awaits & rung == 0 {
      parked.sleep_on(@saved, first, edit saved, room)
    } else {
      aside = parked.aside.take()
      cells = if aside is some(own) { own.value } else { @saved }
      start = if aside is none { first } else { 0 }
      var extras = if edit parked.extras is some(boxed) {
        replace(edit boxed.value, Extras {})
      } else {
        Extras {}
      }

      machine.awaits = 0
      machine.resume(parked.place, cells, start, parked.frame_size)
      machine.registers.restore_built(parked.frame_size, edit extras.items)
      pause = machine.advance(program, world, edit extras.items) catch fault {
        report.faulted.push((parked.task, fault))
        continue
      }

      if pause is :finished {
        report.finished.push((parked.task, take extras.items))
        continue
      }

      notes = Notes { cells, first: start + parked.frame_size, end: start + parked.cell_count() }
      parked.place = machine.place
      parked.frame_size = program.code[machine.place.at].in_use
      machine.registers.save(0, parked.frame_size, edit saved)
      machine.registers.save_built(parked.frame_size, edit extras.items)
      frame_end = saved.size()
      scouting.look_ahead(
        edit machine,
        program,
        world,
        edit extras.dead_end,
        notes,
        edit saved,
        room,
      )
      parked.notes_size = u32(saved.size() - frame_end)
      parked.awaits = machine.awaits
      is_bare = extras.items.is_empty() and extras.dead_end is none
      parked.extras = if is_bare { none } else { Box.of(extras) }
    }

    awaits |= parked.awaits
    most_notes = max(most_notes, parked.notes_size)
    @parked.swap(kept, at)
    kept += 1
  }

  @parked.truncate(kept)
  if has_cancelled { @parked.shrink_to_fit() }
  (@saved, @awaits, @most_notes) = (saved, awaits, most_notes)
  report.requests = machine.take_requests()
  report.new_texts = machine.take_new_texts()
  machine.forget()
  report
}
