// Orders that are called off while a wave is running.

import lookahead { Batch, JobId, Key, Outcome, Refusal, Run, ScriptId, Value }
import lookahead/script { Script, emit, for_each, get, int, lookup }
import ./host { answers, describe, finish }

const courier_names = Script {
  parameters: ["store"],
  body: [
    for_each("id", lookup("stores", get("store")), [
      emit(lookup("couriers", get("id")).field("name")),
    ]),
  ],
}

fn fetch(source: Str, key: Key) -> Value {
  match (source, key) {
    ("stores", :text("north")) => :list([:int(1), :int(2)])
    ("stores", :text("south")) => :list([:int(2), :int(3)])
    ("couriers", :int(1)) => :record([("name", :text("Ada"))])
    ("couriers", :int(2)) => :record([("name", :text("Ben"))])
    ("couriers", :int(3)) => :record([("name", :text("Cal"))])
    else => :nothing
  }
}

const north_names = Outcome.finished([:text("Ada"), :text("Ben")])
const south_names = Outcome.finished([:text("Ben"), :text("Cal")])

fn new_run(number: Int = 1) -> (Run, ScriptId) {
  var run = Run.new(100, number)
  script = run.load(courier_names)
  (run, script)
}

// Expects that the next round has just this batch, and leaves it out.
fn send(edit run: Run, expected: Str) -> Batch {
  batches = run.next_round()
  expect describe(batches) == expected
  batches[0]
}

fn serve(edit run: Run, batch: Batch) { run.answer(batch, answers(batch, fetch)) }

test "a job that's cancelled before its first round sends no key" {
  var (run, script) = new_run()
  north = run.start(script, [:text("north")])
  south = run.start(script, [:text("south")])
  expect run.cancel(south)
  expect run.outcome(south) == :cancelled

  expect finish(edit run, fetch) == ["stores north", "couriers 1 2"]
  expect run.outcome(north) == north_names and run.outcome(south) == :cancelled
}

test "one that's cancelled while its batch is out sends no more" {
  var (run, script) = new_run()
  north = run.start(script, [:text("north")])
  south = run.start(script, [:text("south")])
  stores = send(edit run, "stores north south")
  expect run.cancel(north)
  serve(edit run, stores)

  expect finish(edit run, fetch) == ["couriers 2 3"]
  expect run.outcome(south) == south_names and run.outcome(north) == :cancelled
}

test "a batch that only a cancelled job needs doesn't hold the run up, and can still be answered" {
  var (run, script) = new_run()
  north = run.start(script, [:text("north")])
  stores = send(edit run, "stores north")
  serve(edit run, stores)
  couriers = send(edit run, "couriers 1 2")
  expect run.cancel(north)
  expect run.is_done()
  expect run.next_round().is_empty()
  serve(edit run, couriers)
  expect run.outcome(north) == :cancelled

  south = run.start(script, [:text("south")])
  expect finish(edit run, fetch) == ["stores south", "couriers 3"]
  expect run.outcome(south) == south_names and run.outcome(north) == :cancelled
}

test "a job that has all its answers can be cancelled until the round that finishes it" {
  var (run, script) = new_run()
  north = run.start(script, [:text("north")])
  for expected in ["stores north", "couriers 1 2"] {
    batch = send(edit run, expected)
    serve(edit run, batch)
  }

  is_too_late = each(false, true)
  if is_too_late { expect run.next_round().is_empty() }
  expect run.cancel(north) == not is_too_late
  expect run.next_round().is_empty()
  expect run.outcome(north) == if is_too_late { north_names } else { :cancelled }
}

test "a fault stays a fault, and a cancelled job doesn't fault" {
  var (run, script) = new_run()
  west = run.start(script, [:text("west")])
  expect finish(edit run, fetch) == ["stores west"]
  expect not run.cancel(west)
  expect run.outcome(west) == :faulted(:wrong_kind(:list, :nothing))

  north = run.start(script, [:text("north")])
  stores = send(edit run, "stores north")
  expect run.cancel(north)
  expect not run.cancel(north)
  run.give_up(stores)
  expect run.next_round().is_empty() and run.outcome(north) == :cancelled
}

test "a run refuses to cancel another run's job" {
  var (first, first_script) = new_run(1)
  var (second, second_script) = new_run(2)
  north = first.start(first_script, [:text("north")])
  south = second.start(second_script, [:text("south")])
  expect second.cancel(north) fails Refusal.not_from_this_run

  expect finish(edit first, fetch) == ["stores north", "couriers 1 2"]
  expect finish(edit second, fetch) == ["stores south", "couriers 2 3"]
  expect first.outcome(north) == north_names and second.outcome(south) == south_names
}

// Jobs with the same script and arguments are run once, which the rest of these are about.

test "cancelling a job leaves one that's just like it running" {
  var (run, script) = new_run()
  jobs = List.filled_by(2, _ => run.start(script, [:text("north")]))
  stores = send(edit run, "stores north")
  gone = each(0, 1)
  expect run.cancel(jobs[gone])
  expect not run.cancel(jobs[gone])
  serve(edit run, stores)

  expect finish(edit run, fetch) == ["couriers 1 2"]
  expect run.outcome(jobs[gone]) == :cancelled and run.outcome(jobs[1 - gone]) == north_names
}

test "alike jobs keep the place of the first, until all of them are cancelled" {
  var (run, script) = new_run()
  first = run.start(script, [:text("north")])
  _ = run.start(script, [:text("south")])
  is_in_time = each(false, true)
  if is_in_time { _ = run.start(script, [:text("north")]) }
  expect run.cancel(first)
  _ = run.start(script, [:text("north")])
  _ = send(edit run, if is_in_time { "stores north south" } else { "stores south north" })
}

test "they keep it even if the first is cancelled before any round" {
  var run = Run.new(100, number: 1)
  script = run.load(Script { parameters: ["store"], body: [emit(lookup("stores", get("store")))] })
  jobs = ["north", "south", "north"].map(store => run.start(script, [:text(store)]))
  expect run.cancel(jobs[0])
  _ = send(edit run, "stores north south")
}

test "jobs whose arguments are lists aren't alike, so a later one has a place of its own" {
  var run = Run.new(100, number: 1)
  body = [emit(lookup("stores", get("stores").item(int(0))))]
  script = run.load(Script { parameters: ["stores"], body })
  jobs = ["north", "south", "north"].map(store => run.start(script, [:list([:text(store)])]))
  expect run.cancel(jobs[0])
  _ = send(edit run, "stores south north")
}

test "an order can be placed again after all those like it were cancelled" {
  var (run, script) = new_run()
  jobs = List.filled_by(3, _ => run.start(script, [:text("north")]))
  stores = send(edit run, "stores north")
  for job in jobs {
    expect not run.is_done()
    expect run.cancel(job)
  }

  expect run.is_done()
  serve(edit run, stores)
  if each(false, true) { expect run.next_round().is_empty() }

  again = run.start(script, [:text("north")])
  expect run.outcome(again) == :running
  expect finish(edit run, fetch) == ["couriers 1 2"]
  expect run.outcome(again) == north_names and jobs.all(job => run.outcome(job) == :cancelled)
}

test "a new job can be cancelled though one like it has finished, and that keeps its result" {
  var (run, script) = new_run()
  early = run.start(script, [:text("north")])
  expect finish(edit run, fetch) == ["stores north", "couriers 1 2"]
  late = run.start(script, [:text("north")])
  expect run.cancel(late)
  expect run.is_done()

  last = run.start(script, [:text("north")])
  expect not run.is_done()
  expect finish(edit run, fetch) == []
  expect [early, late, last].map(job => run.outcome(job)) == [north_names, :cancelled, north_names]
}

// The stray id has the finished job's number, and the task of the two that are running.
test "an id from a run with the same number can't take away a result" {
  var (run, script) = new_run()
  var (other, other_script) = new_run()
  finished = List.filled_by(2, _ => run.start(script, [:text("north")]))
  expect finish(edit run, fetch) == ["stores north", "couriers 1 2"]
  for _ in 0..2 { _ = run.start(script, [:text("south")]) }

  _ = other.start(other_script, [:text("north")])
  expect run.cancel(other.start(other_script, [:text("south")]))
  expect finished.all(job => run.outcome(job) == north_names)
}
