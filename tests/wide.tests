// Scripts with many variables or long passes, and records with many fields. Random ones have few.

import lookahead { Run, Value }
import lookahead/script {
  Expr, Script, Statement, assign, emit, for_each, for_range, get, int, let, lookup, when,
}
import ./host { finished, play }
import ./plain { expect_plain_job, expect_plain_rounds }
import ./scripts { random_chain, random_dispatch, random_script }

const width = 300

fn for_each_variable(count: Int, statement: fn(Text, Int) -> Statement) -> List<Statement> {
  List.filled_by(count, n => statement("wide{n}", n))
}

fn declare(count: Int) -> List<Statement> {
  for_each_variable(count, (name, n) => let(name, int(n)))
}

test "an undecided branch hides every variable that it may assign, and all of them are parked" {
  flag = each(1, 2)
  played = play(
    declare(width)
      + [
        when(
          lookup("is_odd", int(flag)),
          for_each_variable(width, (name, n) => assign(name, int(width + n))),
        ),
      ]
      + for_each_variable(width, (name, _) => emit(lookup("tenfold", get(name))))
  )

  keys = List.filled_by(width, n => if flag == 1 { width + n } else { n })
  expect played.rounds == ["is_odd {flag}", "tenfold {keys.map(key => "{key}").join(" ")}"]
  expect played.outcome == finished(keys.map(key => key * 10))
}

// Puts a script's own variables after many others.
fn widened(script: Script) -> Script { Script { ..script, body: declare(70) + script.body } }

test "random scripts have the plain run's rounds with many more variables too" (seed: u64) {
  expect_plain_rounds(seed, 3, 150, (edit rng) => widened(random_script(edit rng)))
  expect_plain_rounds(seed, 3, 150, (edit rng) => widened(random_dispatch(edit rng)))
}

test "so do long chains of lookups" {
  expect_plain_rounds(u64(each(1..=8)), 1, 300, (edit rng) => widened(random_chain(edit rng)))
}

// Its answer takes three rounds, and the keys of one `key` aren't another's.
fn slowly(take key: Expr) -> Expr {
  var answer = int(0)
  for round in 1..=3 {
    answer = lookup("ints", key.times(int(100)).plus(answer).plus(int(round * 20)))
  }

  answer
}

test "a loop's passes aren't independent if just one of many variables is known" {
  known = each(0, 20, 39)
  waits = for_each_variable(
    40,
    (name, n) => assign(name, if n == known { int(0) } else { slowly(int(50)) }),
  )
  count = get("wide{known}")
  link = lookup("ints", lookup("ints", get("n")).plus(get("n").times(int(20))))
  pass = [
    when(get("n").equals(int(0)), waits),
    assign("wide{known}", count.plus(int(1))),
    when(get("n").at_least(int(6)), [emit(lookup("ints", link.plus(count.times(int(1000)))))]),
  ]

  expect_plain_job(declare(40) + [for_range("n", int(0), int(8), pass)], max_passes: 100)
}

test "a lookup at the end of a long pass shares a round with one at its start" {
  pass = [let("first", slowly(get("n")))]
    + List.filled(width, emit(get("first").plus(int(1))))
    + [emit(slowly(get("n").plus(int(10))))]

  expect_plain_job([for_range("n", int(0), int(8), pass)], max_passes: 100)
}

// Its fields are all named alike, except for the one at `odd`.
fn record_with(odd: Int) -> Value {
  :record(List.filled_by(width, at => (if at == odd { "odd" } else { "f{at}" }, Value.int(at))))
}

test "a field is found anywhere in a wide record, among records that differ in one name" {
  odds = List.filled_by(width, at => at) + [0, 0]
  var run = Run.new(1000, number: 1)
  body = [for_each("record", get("records"), [emit(get("record").field("odd"))])]
  script = run.load(Script { parameters: ["records"], body })
  job = run.start(script, [:list(odds.map(record_with))])
  expect run.next_round().is_empty() and run.outcome(job) == finished(odds)
}
