import lookahead { InvalidScript }
import lookahead/script { assign, bool, choose, emit, get, int, let, lookup, stop, text, when }
import ./host { fault_text, finished, is_odd, play, tenfold }

test "a lookup behind an undecided branch waits, and one in the other arm is never sent" {
  n = each(1, 2)
  played = play([when(is_odd(int(n)), [emit(tenfold(int(1)))], [emit(tenfold(int(2)))])])
  expect played.rounds == ["is_odd {n}", "tenfold {n}"]
  expect played.outcome == finished([n * 10])
}

test "a lookup after an undecided branch doesn't wait for it" {
  played = play([when(is_odd(int(1)), [emit(tenfold(int(1)))]), emit(tenfold(int(2)))])
  expect played.rounds == ["is_odd 1, tenfold 2", "tenfold 1"]
  expect played.outcome == finished([10, 20])
}

test "a branch that's decided holds nothing up" {
  played = play([
    emit(tenfold(int(1))),
    when(bool(false), [emit(tenfold(int(2)))], [emit(tenfold(int(3)))]),
  ])
  expect played.rounds == ["tenfold 1 3"]
}

test "a variable that either arm may assign isn't used as a key, but the others are" {
  played = play([
    let("a", int(1)),
    let("b", int(2)),
    let("c", int(3)),
    when(is_odd(int(1)), [assign("a", int(4))], [assign("b", int(5))]),
    emit(lookup("tenfold", get("a"))),
    emit(lookup("tenfold", get("b"))),
    emit(lookup("tenfold", get("c"))),
  ])

  expect played.rounds == ["is_odd 1, tenfold 3", "tenfold 4 2"]
}

test "everything after a stop that may happen is behind its branch" {
  expect play([when(is_odd(int(1)), [stop()]), emit(tenfold(int(1)))]).rounds == ["is_odd 1"]
  expect play([when(is_odd(int(2)), [stop()]), emit(tenfold(int(1)))]).rounds
    == ["is_odd 2", "tenfold 1"]
  expect play([emit(tenfold(int(1))), stop(), emit(tenfold(int(2)))]).rounds == ["tenfold 1"]
}

test "choose, and_also and or_else are branches too" {
  chosen = play([
    emit(choose(is_odd(int(1)).is_false(), tenfold(int(1)), tenfold(int(2))).plus(tenfold(int(3)))),
  ])
  expect chosen.rounds == ["is_odd 1, tenfold 3", "tenfold 2"]
  expect chosen.outcome == finished([50])

  n = each(1, 2)
  both = play([emit(is_odd(int(n)).and_also(is_odd(int(3))))])
  expect both.outcome == :finished([:bool(n == 1)]) and both.rounds.size == 3 - n
  either = play([emit(is_odd(int(n)).or_else(is_odd(int(4))))])
  expect either.outcome == :finished([:bool(n == 1)]) and either.rounds.size == n
}

test "and_also and or_else need a bool first, and then give any value" {
  played = play([emit(bool(true).and_also(int(5))), emit(bool(false).or_else(text("a")))])
  expect played.outcome == :finished([:int(5), :text("a")])
  expect fault_text(play([emit(int(5).and_also(bool(true)))]).outcome)
    == "needed a bool, but found int"
}

test "a condition has to be a bool" {
  expect play([when(tenfold(int(1)), [])]).outcome == :faulted(:wrong_kind(:bool, :int))
}

test "a variable ends with its block" {
  expect play([
    when(bool(true), [let("a", int(1))]),
    emit(get("a")),
  ]) fails InvalidScript.unknown_name("a")
  reused = play([when(bool(true), [let("a", int(1))]), let("a", int(2)), emit(get("a"))])
  expect reused.outcome == finished([2])
}
