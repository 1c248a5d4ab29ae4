import ../script { Expr, Script, assign, emit, for_range, get, int, let, list_of, lookup }
import ./compiler
import ./registers { stashed_items }

fn Lot.is_done(self) -> Bool { @tasks.running_count == 0 }

fn Lot.is_empty(self) -> Bool {
  @rows.all(row => row.parked.is_empty() and row.saved.size() == 0)
}

// A run of one script.
data Rig { world: World = World.new(run_number: 1), alarms: Alarms = Alarms.new() }

fn Rig.round(edit self, edit lot: Lot, room: u32 = 0) {
  _ = lot.take_turns(@alarms.begin_round(), edit @world, edit @alarms, room)
  @alarms.end_round()
}

// Parks one task in a loop that looks up `key` in each pass, and keeps the answer in "last".
fn park(edit rig: Rig, passes: Int, take key: Expr, room: u32 = 0) -> Lot {
  body = [
    let("last", int(0)),
    for_range("n", int(0), int(passes), [assign("last", lookup("a", key))]),
  ]
  var lot = Lot.new(0, compiler.compile(Script { parameters: [], body }, edit rig.world))
  _ = lot.add(Place { at: 0, passes_left: passes }, [], edit rig.alarms)
  rig.round(edit lot, room)
  lot
}

test "a parked job is four words, however many lookups it's waiting for" {
  var rig = Rig {}
  passes = each(1, 10_000)
  lot = park(edit rig, passes, get("n"))
  expect rig.world.ledgers["a"].size() == passes
  expect lot.rows[0].saved.size() == 4 and lot.rows[0].parked[0].extras is none
}

test "only a long chain of lookups remembers a dead end" {
  var rig = Rig {}
  expect park(edit rig, 50, get("last")).rows[0].parked[0].extras is none
  expect park(edit rig, 100, get("last")).rows[0].parked[0].extras?.value.dead_end is not none
}

test "so does one that gathers its answers, and it keeps only the list that it has got to" {
  var rig = Rig {}
  link = [assign("last", lookup("a", get("last"))), assign("all", get("all").append(get("last")))]
  body = [
    let("last", int(0)),
    let("all", list_of([int(0)])),
    for_range("n", int(0), int(100), link),
  ]

  var lot = Lot.new(0, compiler.compile(Script { parameters: [], body }, edit rig.world))
  _ = lot.add(Place { at: 0, passes_left: 100 }, [], edit rig.alarms)
  rig.round(edit lot)
  extras = lot.rows[0].parked[0].extras else panic("it holds a list")
  expect extras.value.dead_end is not none
  expect stashed_items(extras.value.stash).map(item => item.load(rig.world.heap))
    == [:list([:int(0)])]
}

test "a task only has a turn when a batch that it awaits has been returned" {
  var rig = Rig {}
  var lot = park(edit rig, 1, get("n"))
  bell = rig.world.answer(rig.world.send_all()[0], [:int(7)])
  for other in 1..200 {
    if other != bell { rig.alarms.ring(u32(other)) }
  }

  rig.round(edit lot)
  expect not lot.is_done() and lot.parked_count == 1
  rig.alarms.ring(bell)
  rig.round(edit lot)
  expect lot.is_done() and lot.is_empty()
}

test "notes take no more than their room" {
  var rig = Rig {}
  room = each(2, 3, 50, 1000)
  lot = park(edit rig, 10_000, get("n"), u32(room))
  expect rig.world.ledgers["a"].size() == 10_000
  expect room - 3 <= lot.rows[0].saved.size() - 4 <= room
}

test "a large task is set aside while its neighbors have turns, with the notes that still fit" {
  var rig = Rig {}
  var lot = park(edit rig, 100, get("n"), room: 1000)
  size = saved_size(lot)
  for room in [1000, 1000, each(1000, 100)] {
    edit row = lot.rows[0]
    row.shed_notes(u32(room))
    expect (row.saved.size(), saved_size(lot)) == if room == 1000 { (0, size) } else { (4, 4) }
  }

  bell = rig.world.answer(rig.world.send_all()[0], List.filled(100, :nothing))
  rig.alarms.ring(bell)
  rig.round(edit lot)
  expect lot.is_done()
}

test "tasks that wait for the same few keys have no room for notes" {
  expect room_for_notes(key_count: 9100, task_count: 1_000_000) == 0
}

// Each task emits a list, and then waits for the answer for its own number.
fn park_many(edit rig: Rig, count: Int) -> Lot {
  body = [emit(list_of([get("n")])), emit(lookup("a", get("n")))]
  var lot = Lot.new(0, compiler.compile(Script { parameters: ["n"], body }, edit rig.world))
  for n in 0..count {
    _ = lot.add(Place { at: 0, passes_left: 0 }, [words.int(n)], edit rig.alarms)
  }

  rig.round(edit lot)
  lot
}

test "a cancelled task loses its values at once, and its frame in the next round" {
  var rig = Rig {}
  var lot = park_many(edit rig, 100)
  frame_size = saved_size(lot) / 100

  // The second row goes altogether, and the first is left with a gap at each end.
  for kept in [[1, 30, 64, 99], [30, 99], [30], []].map(Set.of) {
    for task in 0..100 {
      if not kept.has(task) { _ = lot.cancel_job(u32(task), edit rig.alarms) }
    }

    parked = lot.rows.flat_map(row => row.parked)
    expect parked.all(each => (each.extras is not none) == kept.has(each.task))
    expect lot.is_done() == kept.is_empty()

    // No batch has come back, so they're all asleep.
    rig.round(edit lot)
    expect lot.rows.flat_map(row => row.parked.map(each => Int(each.task))) == kept.keys()
    expect saved_size(lot) == frame_size * kept.size
  }

  expect lot.is_empty()
}
