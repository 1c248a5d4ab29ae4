// Which names a script's parameters and loops may have.

import lookahead { Run }
import lookahead/script { Script, Statement, for_range, int }

const loop_over_n = for_range("n", int(0), int(5), [])

fn verdict_on(take parameters: List<Text>, take body: List<Statement>) -> Text {
  var run = Run.new(100, number: 1)
  _ = run.load(Script { parameters, body }) catch refusal { return "{refusal}" }
  "accepted"
}

test "a parameter's name can't be used for another, or for a loop's variable" {
  refusal = "n is declared where that name is already in use"
  expect verdict_on(["n", "n"], []) == refusal
  expect verdict_on(["n"], [loop_over_n]) == refusal
}

test "two loops in a row can have variables of the same name" {
  expect verdict_on([], [loop_over_n, loop_over_n]) == "accepted"
}
