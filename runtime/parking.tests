import ../script { Expr, Script, assign, for_range, get, int, let, lookup }
import ./compiler

// Parks one job in a loop that looks up `key` in each pass, and keeps the answer in "last".
fn park(edit world: World, passes: Int, take key: Expr) -> Lot {
  body = [
    let("last", int(0)),
    for_range("n", int(0), int(passes), [assign("last", lookup("a", key))]),
  ]
  var lot = Lot.new(compiler.compile(Script { parameters: [], body }, edit world))
  _ = lot.add(Place { at: 0, passes_left: passes }, [])
  lot.take_turns(edit world)
  lot
}

test "a parked job is four words, however many lookups it's waiting for" {
  var world = World {}
  passes = each(1, 10_000)
  lot = park(edit world, passes, get("n"))
  expect world.ledgers["a"].size() == passes
  expect lot.frames.size == 4 and lot.parked[0].dead_end is none
}

test "only a long chain of lookups remembers a dead end" {
  var world = World {}
  expect park(edit world, 50, get("last")).parked[0].dead_end is none
  expect park(edit world, 100, get("last")).parked[0].dead_end is not none
}
