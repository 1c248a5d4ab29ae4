import lookahead { Refusal, Run, WrongArgumentCount }
import lookahead/script { Script, emit, get, int, let, lookup, text }
import ./host { answers, describe, finish, finished, play }

// Emits 100 times its argument, in two rounds.
const twice = Script {
  parameters: ["n"],
  body: [emit(lookup("tenfold", lookup("tenfold", get("n"))))],
}

test "independent lookups share a round, with one batch for each source" {
  played = play([
    let("a", lookup("tenfold", int(1))),
    emit(lookup("tenfold", get("a").plus(lookup("length", text("tea"))))),
    emit(lookup("tenfold", int(2))),
    emit(lookup("tenfold", int(1))),
  ])

  expect played.rounds == ["tenfold 1 2, length tea", "tenfold 13"]
  expect played.outcome == finished([130, 20, 10])
}

test "a script with no lookups needs no batch" {
  expect play([]).outcome == finished([])
  expect play([emit(int(1))]).rounds == []
}

test "jobs share their keys, within a round and between rounds" {
  var run = Run.new(0, number: 1)
  script = run.load(twice)
  jobs = [1, 2, 1, 10].map(n => run.start(script, [:int(n)]))
  expect finish(edit run) == ["tenfold 1 2 10", "tenfold 20 100"]
  expect jobs.map(job => run.outcome(job)) == [100, 200, 100, 1000].map(n => finished([n]))

  late = run.start(run.load(twice), [:int(2)])
  expect run.outcome(late) == :running
  expect finish(edit run) == []
  expect run.outcome(late) == finished([200])
}

test "keys are in the order that scripts were loaded, even two copies of one script" {
  var run = Run.new(100, number: 1)
  script = Script { parameters: ["store"], body: [emit(lookup("stores", get("store")))] }
  first = run.load(script)
  second = run.load(script)
  _ = run.start(second, [:text("south")])
  _ = run.start(first, [:text("north")])
  _ = run.start(second, [:text("north")])
  expect describe(run.next_round()) == "stores north south"
}

test "a job that faults leaves the others alone" {
  var run = Run.new(0, number: 1)
  script = run.load(twice)
  before = run.start(script, [:int(1)])
  faulty = run.start(script, [:text("no row")])
  after = run.start(script, [:int(2)])
  _ = finish(edit run)
  expect run.outcome(faulty) == :faulted(:wrong_kind(:key, :nothing))
  expect run.outcome(before) == finished([100]) and run.outcome(after) == finished([200])
}

test "the fault is the one that comes first in the script, and not the first that's seen" {
  played = play([emit(lookup("tenfold", int(1)).field("a")), emit(int(1).divided_by(int(0)))])
  expect played.outcome == :faulted(:wrong_kind(:record, :int))
}

test "a slow batch holds up only the jobs that need it, and isn't asked for again" {
  var run = Run.new(0, number: 1)
  script = run.load(twice)
  first = run.start(script, [:int(1)])
  slow = run.next_round()[0]
  second = run.start(script, [:int(1)])
  other = run.start(script, [:int(2)])
  for expected in ["tenfold 2", "tenfold 20", "", ""] {
    batches = run.next_round()
    expect describe(batches) == expected
    for batch in batches { run.answer(batch, answers(batch)) }
  }

  expect run.outcome(other) == finished([200]) and run.outcome(first) == :running
  run.answer(slow, answers(slow))
  expect finish(edit run) == ["tenfold 10"]
  expect run.outcome(first) == finished([100]) and run.outcome(second) == finished([100])
}

test "a batch that's returned wrongly is refused" {
  var run = Run.new(0, number: 1), other = Run.new(0, number: 1)
  job = run.start(run.load(twice), [:int(1)])
  _ = other.start(other.load(twice), [:int(2)])
  batch = run.next_round()[0]
  stray = other.next_round()[0]

  expect run.answer(batch, []) fails Refusal.wrong_answer_count
  expect run.answer(batch, [:int(5), :int(6)]) fails Refusal.wrong_answer_count
  expect run.answer(stray, [:int(5)]) fails Refusal.not_from_this_run
  run.answer(batch, answers(batch))
  expect run.answer(batch, [:int(5)]) fails Refusal.already_returned

  _ = finish(edit run)
  expect run.outcome(job) == finished([100])
}

test "another run's batch is refused if this one has no such source, or has sent nothing" {
  var run = Run.new(0, number: 1), other = Run.new(0, number: 1)
  _ = other.start(other.load(twice), [:int(1)])
  stray = other.next_round()[0]
  expect run.give_up(stray) fails Refusal.not_from_this_run
  _ = run.load(twice)
  expect run.give_up(stray) fails Refusal.not_from_this_run
}

test "a job needs an argument for each parameter" {
  var run = Run.new(0, number: 1)
  script = run.load(twice)
  expect run.start(script, []) fails WrongArgumentCount { expected: 1, given: 0 }
  expect run.is_done()
}

test "giving up on a batch faults only the jobs that need it" {
  var run = Run.new(0, number: 1)
  script = run.load(twice)
  unlucky = run.start(script, [:int(1)])
  lost = run.next_round()[0]
  lucky = run.start(script, [:int(2)])
  run.give_up(lost)
  expect run.give_up(lost) fails Refusal.already_returned
  expect run.answer(lost, [:int(5)]) fails Refusal.already_returned

  late = run.start(script, [:int(1)])
  expect finish(edit run) == ["tenfold 2", "tenfold 20"]
  expect run.outcome(unlucky) == :faulted(:lookup_failed("tenfold", :int(1)))
  expect run.outcome(late) == run.outcome(unlucky)
  expect run.outcome(lucky) == finished([200])
}
