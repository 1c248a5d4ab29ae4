import ../script {
  Script, Statement, emit, for_range, get, int, leave_loop, let, lookup, next_pass, repeat_while,
  when,
}
import ./compiler
import ./world { World }

// The shortcut of a lookup that's followed by `rest` in its pass.
fn shortcut_before(take rest: List<Statement>) -> Shortcut? {
  var world = World.new(run_number: 1)
  start: List<Statement> = [let("row", lookup("rows", get("n")))]
  body: List<Statement> = [for_range("n", int(0), int(9), start + rest)]
  program = compiler.compile(Script { parameters: [], body }, edit world)
  program.shortcuts[try program.code.find_where(op => op.code is :lookup)]
}

test "a pass that only passes its placeholder on has a shortcut" {
  skipped = shortcut_before([when(get("row"), [next_pass()]), emit(lookup("rows", int(1)))])
  expect skipped == Shortcut { ints: [], passes: 1 }
  expect shortcut_before([emit(get("n").plus(get("row").field("cost")))])?.ints.size == 1
}

test "one that might find a key, fault, loop or leave has none" {
  expect shortcut_before([
    each(
      emit(lookup("rows", int(1))),
      emit(get("n").divided_by(int(0))),
      repeat_while(get("n").less_than(int(3)), []),
      when(get("row"), [leave_loop()]),
    ),
  ]) is none
}
