import ../script { Expr, Script, assign, emit, for_range, get, int, let, list_of, lookup }
import ./compiler

fn Lot.is_done(self) -> Bool { @tasks.running_count == 0 }

// Parks one job in a loop that looks up `key` in each pass, and keeps the answer in "last".
fn park(edit world: World, passes: Int, take key: Expr, room: u32 = 0) -> Lot {
  body = [
    let("last", int(0)),
    for_range("n", int(0), int(passes), [assign("last", lookup("a", key))]),
  ]
  var lot = Lot.new(compiler.compile(Script { parameters: [], body }, edit world))
  _ = lot.add(Place { at: 0, passes_left: passes }, [])
  lot.take_turns(edit world, ledger.round_bell, room)
  lot
}

test "a parked job is four words, however many lookups it's waiting for" {
  var world = World.new(run_number: 1)
  passes = each(1, 10_000)
  lot = park(edit world, passes, get("n"))
  expect world.ledgers["a"].size() == passes
  expect lot.rows[0].saved.size() == 4 and lot.rows[0].parked[0].extras is none
}

test "only a long chain of lookups remembers a dead end" {
  var world = World.new(run_number: 1)
  expect park(edit world, 50, get("last")).rows[0].parked[0].extras is none
  expect park(edit world, 100, get("last")).rows[0].parked[0].extras?.value.dead_end is not none
}

test "so does one that gathers its answers, and it keeps only the list that it has got to" {
  var world = World.new(run_number: 1)
  link = [assign("last", lookup("a", get("last"))), assign("all", get("all").append(get("last")))]
  body = [
    let("last", int(0)),
    let("all", list_of([int(0)])),
    for_range("n", int(0), int(100), link),
  ]

  var lot = Lot.new(compiler.compile(Script { parameters: [], body }, edit world))
  _ = lot.add(Place { at: 0, passes_left: 100 }, [])
  lot.take_turns(edit world, ledger.round_bell, room: 0)
  extras = lot.rows[0].parked[0].extras else panic("it holds a list")
  expect extras.value.dead_end is not none
  expect extras.value.items.map(item => item.load(world.heap)) == [:list([:int(0)])]
}

test "a task only has a turn when a batch that it awaits has been returned" {
  var world = World.new(run_number: 1)
  var lot = park(edit world, 1, get("n"))
  bell = world.answer(world.send_all()[0], [:int(7)])
  lot.take_turns(edit world, ~bell, room: 0)
  expect not lot.is_done() and not lot.rows.is_empty()
  lot.take_turns(edit world, bell, room: 0)
  expect lot.is_done() and lot.rows.is_empty()
}

test "notes take no more than their room" {
  var world = World.new(run_number: 1)
  room = each(2, 3, 50, 1000)
  lot = park(edit world, 10_000, get("n"), u32(room))
  expect world.ledgers["a"].size() == 10_000
  expect room - 3 <= lot.rows[0].saved.size() - 4 <= room
}

test "a large task is set aside while its neighbors have turns, with the notes that still fit" {
  var world = World.new(run_number: 1)
  var lot = park(edit world, 100, get("n"), room: 1000)
  size = saved_size(lot)
  for room in [1000, 1000, each(1000, 100)] {
    var saved = Cells.new()
    edit row = lot.rows[0]
    row.parked[0].sleep_on(row.saved, 0, edit saved, u32(room))
    row.saved = saved
    expect (row.saved.size(), saved_size(lot)) == if room == 1000 { (0, size) } else { (4, 4) }
  }

  bell = world.answer(world.send_all()[0], List.filled(100, :nothing))
  lot.take_turns(edit world, bell, room: 1000)
  expect lot.is_done()
}

test "tasks that wait for the same few keys have no room for notes" {
  expect room_for_notes(key_count: 9100, task_count: 1_000_000) == 0
}

// Each task emits a list, and then waits for the answer for its own number.
fn park_many(edit world: World, count: Int) -> Lot {
  body = [emit(list_of([get("n")])), emit(lookup("a", get("n")))]
  var lot = Lot.new(compiler.compile(Script { parameters: ["n"], body }, edit world))
  for n in 0..count { _ = lot.add(Place { at: 0, passes_left: 0 }, [words.int(n)]) }
  lot.take_turns(edit world, ledger.round_bell, room: 0)
  lot
}

test "a cancelled task loses its values at once, and its frame in the next round" {
  var world = World.new(run_number: 1)
  var lot = park_many(edit world, 100)
  frame_size = saved_size(lot) / 100

  // The second row goes altogether, and the first is left with a gap at each end.
  for kept in [[1, 30, 64, 99], [30, 99], [30], []].map(Set.of) {
    for task in 0..100 {
      if not kept.has(task) { _ = lot.cancel_job(u32(task)) }
    }

    parked = lot.rows.flat_map(row => row.parked)
    expect parked.all(each => (each.extras is not none) == kept.has(each.task))
    expect lot.is_done() == kept.is_empty()

    // No batch has come back, so they're all asleep.
    lot.take_turns(edit world, ledger.round_bell, room: 0)
    expect lot.rows.flat_map(row => row.parked.map(each => Int(each.task))) == kept.keys()
    expect saved_size(lot) == frame_size * kept.size
  }

  expect lot.rows.is_empty()
}
