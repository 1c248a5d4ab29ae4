import lookahead { InvalidScript, Run }
import lookahead/script {
  Script, assign, bool, emit, for_each, for_range, get, int, leave_loop, let, lookup, next_pass,
  repeat_while, stop, when,
}
import ./host { fault_text, finish, finished, is_odd, play, tenfold }

test "the lookups of a loop's passes share a round, even when they're added up" {
  played = play([
    let("total", int(0)),
    for_each("n", lookup("count_to", int(3)), [
      assign("total", get("total").plus(lookup("tenfold", tenfold(get("n"))))),
    ]),
    emit(get("total")),
  ])

  expect played.rounds == ["count_to 3", "tenfold 1 2 3", "tenfold 10 20 30"]
  expect played.outcome == finished([600])
}

test "nested loops take a round for each level" {
  played = play([
    for_range("n", int(2), int(4), [
      for_each("m", lookup("count_to", get("n")), [emit(tenfold(get("m")))]),
    ]),
  ])

  expect played.rounds == ["count_to 2 3", "tenfold 1 2 3"]
  expect played.outcome == finished([10, 20, 10, 20, 30])
}

test "an undecided branch in one pass doesn't hold up the next" {
  played =
    play([for_range("n", int(1), int(5), [when(is_odd(get("n")), [emit(tenfold(get("n")))])])])
  expect played.rounds == ["is_odd 1 2 3 4", "tenfold 1 3"]
}

test "an undecided next_pass holds up only the rest of its pass" {
  played = play([
    let("n", int(0)),
    repeat_while(get("n").less_than(int(4)), [
      assign("n", get("n").plus(int(1))),
      when(is_odd(get("n")), [next_pass()]),
      emit(tenfold(get("n"))),
    ]),
  ])

  expect played.rounds == ["is_odd 1 2 3 4", "tenfold 2 4"]
  expect played.outcome == finished([20, 40])
}

test "an arm that wasn't taken isn't behind an undecided next_pass in the other" {
  played = play([
    for_range("n", int(1), int(9), [
      when(get("n").at_most(int(3)), [when(is_odd(get("n")), [next_pass()])], [leave_loop()]),
      emit(tenfold(get("n"))),
    ]),
  ])

  expect played.rounds == ["is_odd 1 2 3", "tenfold 2"]
}

test "an undecided leave_loop holds up the rest of its loop, and what that assigns" {
  played = play([
    let("last", int(0)),
    for_range("n", int(2), int(9), [
      assign("last", get("n")),
      when(is_odd(get("n")), [leave_loop()]),
    ]),
    emit(tenfold(get("last"))),
    emit(lookup("tenfold", int(7))),
  ])

  expect played.rounds == ["is_odd 2, tenfold 7", "is_odd 3", "tenfold 3"]
  expect played.outcome == finished([30, 70])
}

test "a stop in a later pass is behind an undecided leave_loop, and so is what follows the loop" {
  played = play([
    for_range("n", int(2), int(9), [
      when(get("n").equals(int(3)), [stop()]),
      when(is_odd(get("n")), [leave_loop()]),
    ]),
    emit(lookup("tenfold", int(7))),
  ])

  expect played.rounds == ["is_odd 2"]
}

test "a leave_loop behind an undecided branch holds up the loop, unless a known test comes first" {
  setting = let("first_only", bool(false))
  behind = [when(is_odd(get("n")), [next_pass()]), when(get("first_only"), [leave_loop()])]
  expect play([setting, for_range("n", int(1), int(4), behind)]).rounds
    == ["is_odd 1", "is_odd 2", "is_odd 3"]

  before = [when(get("first_only").and_also(is_odd(get("n")).is_false()), [leave_loop()])]
  expect play([setting, for_range("n", int(1), int(4), [emit(is_odd(get("n")))] + before)]).rounds
    == ["is_odd 1 2 3"]
}

test "a loop whose test is undecided is passed over" {
  played = play([
    let("n", int(1)),
    repeat_while(get("n").less_than(int(50)), [assign("n", tenfold(get("n")))]),
    emit(get("n")),
    emit(lookup("tenfold", int(7))),
  ])

  expect played.rounds == ["tenfold 1 7", "tenfold 10"]
  expect played.outcome == finished([100, 70])
}

test "assigning to a loop's variable or its bound doesn't change its passes" {
  played = play([
    let("end", int(Int.max_value())),
    for_range("n", get("end").minus(int(2)), get("end"), [
      emit(get("n")),
      assign("n", int(0)),
      assign("end", int(0)),
    ]),
  ])

  expect played.outcome == finished([Int.max_value() - 2, Int.max_value() - 1])
}

test "passes are counted as they would be alone, however often they're looked at" {
  body = [for_range("n", int(0), int(5), [emit(lookup("tenfold", tenfold(get("n"))))])]
  expect play(body, max_loop_passes: 5).outcome == finished([0, 100, 200, 300, 400])
  expect play(body, max_loop_passes: 4).outcome == :faulted(:too_many_passes)
}

test "a pass that leaves its loop isn't counted, and one that ends in next_pass is" {
  outcomes = [leave_loop(), next_pass()].map(ending => {
    body = [
      for_range("n", int(0), int(5), [emit(get("n")), ending]),
      for_range("n", int(5), int(0), [emit(get("n"))]),
    ]

    play(body, max_loop_passes: 0).outcome
  })

  expect outcomes[0] == finished([0])
  expect fault_text(outcomes[1]) == "its loops made more passes than the run's max_loop_passes"
}

// The first look ahead runs out of passes in the inner loop. The second gets to the same place in
// it a pass sooner, which is just enough to reach the lookup after it.
test "running out of passes in one round doesn't hide a key that a later round can reach" {
  body = [
    let("slow", lookup("tenfold", lookup("tenfold", int(1)))),
    let("count", lookup("tenfold", int(20))),
    repeat_while(bool(true), [
      for_range("n", int(0), get("count"), []),
      emit(is_odd(get("count"))),
      assign("count", int(200)),
    ]),
  ]

  expect play(body, max_loop_passes: 200).rounds == ["tenfold 1 20", "tenfold 10, is_odd 200"]
}

test "an endless loop after a fault doesn't hide it" {
  played = play([
    emit(int(1).divided_by(lookup("tenfold", int(0)))),
    repeat_while(bool(true), [emit(lookup("tenfold", int(0)))]),
  ])

  expect played.outcome == :faulted(:divided_by_zero)
}

test "next_pass and leave_loop need a loop" {
  expect play([each(next_pass(), leave_loop())]) fails InvalidScript.not_in_a_loop
}

test "a loop after the last lookup isn't run until the answers have come" {
  var run = Run.new(Int.max_value(), number: 1)
  body = [emit(int(1).divided_by(lookup("tenfold", int(0)))), repeat_while(bool(true), [])]
  job = run.start(run.load(Script { parameters: [], body }), [])
  expect finish(edit run) == ["tenfold 0"]
  expect run.outcome(job) == :faulted(:divided_by_zero)
}
