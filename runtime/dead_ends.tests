// How far a task looks ahead over a whole run. It's counted in passes, so it's the same on any
// machine.

import ../script {
  Expr, Script, Statement, assign, bool, emit, for_range, get, int, join, let, list_of, lookup,
  record_of, repeat_while, stop, when,
}
import random
import ../tests/data { Data, requests_in }
import ../tests/scripts { building_chain, random_chain }
import ./built { Item }
import ./bulk { Scales }
import ./compiler
import ./machine { Machine }
import ./parked { Parked }
import ./words { Cells }
import ./world { World }

// Runs one task with no notes, answering each batch at once. Its arguments are all 1.
fn passes_looked_ahead(script: Script, data: Data, max_passes: Int) -> Int {
  var world = World.new(run_number: 1), saved = Cells.new(), passes = 0
  program = compiler.compile(script, edit world)
  var machine = Machine.new(program)
  var task = Parked.new(0, Place { at: 0, passes_left: max_passes }, u32(program.parameter_count))
  saved.extend(List.filled(program.parameter_count, words.int(1)))
  loop {
    before = replace(edit saved, Cells.new())
    progress = task.take_turn(edit machine, program, world, before.span(), edit saved, room: 0)
    if progress is not :blocked { return passes }

    // The machine is left where its look ahead ended.
    passes += task.place.passes_left - machine.place.passes_left

    var requests = machine.take_requests()
    world.store_keys(edit requests, machine.take_new_texts())
    world.ask(requests)
    for batch in world.send_all() {
      answers = requests_in(batch).filter_map(request => data.fetch(request))
      _ = if answers.is_empty() { world.give_up(batch) } else { world.answer(batch, answers) }
    }
  }
}

const large = int(Int.max_value())

// Each has an op that the quick interpreter leaves to the other, with a lookup after it.
const unusual_endings: List<Statement> = [
  when(bool(true), [stop()]),
  emit(lookup("ints", large)),
  emit(Expr.constant(:record([("n", :int(Int.max_value()))])).field("n")),
  emit(Expr.constant(:list([])).sort_by("n")),
  emit(large.minus(int(1))),
]

test "the order of a script's variables doesn't change how far it looks ahead" (seed: u64) {
  var rng = random.new(seed)
  chain = if rng.chance(0.8) { random_chain(edit rng) } else { building_chain(edit rng) }
  start = [
    assign("list", list_of([int(1)])),
    assign("record", record_of([])),
    assign("text", join([])),
    assign("large", large),
  ]

  ending = [unusual_endings[rng.below(unusual_endings.size)], emit(lookup("ints", int(0)))]
  body = start + chain.body + ending
  var parameters: List<Text> = ["argument", "list", "record", "text", "large"]
  passes = passes_looked_ahead(Script { parameters, body }, Data { seed }, max_passes: 400)
  for _ in 0..2 {
    rng.shuffle(edit parameters)
    expect passes_looked_ahead(Script { parameters, body }, Data { seed }, max_passes: 400)
      == passes
  }
}

// A loop that counts its passes, each of which needs the answers from the one before.
data Route {
  inner_passes: Int where 0 <= it <= 300,
  lookups_per_pass: Int where 1 <= it <= 3,
  // How many of the answers before the last it has in variables.
  history: Int where 0 <= it <= 2,
  is_while: Bool,
  gathers: Bool,
}

const route_length = 200

fn Route.script(self) -> Script {
  var pass = List<Statement>()
  for n in reverse 0..@history { pass.push(assign("at{n + 1}", get("at{n}"))) }
  for n in 0..@lookups_per_pass {
    key = get("at0").plus(get("count").times(int(100))).plus(int(20 * n))
    pass.push(assign("at0", lookup("ints", key)))
  }

  if @gathers { pass.push(assign("all", get("all").append(get("at0")))) }
  pass.push(for_range("inner", int(0), int(@inner_passes), []))
  pass.push(assign("count", get("count").plus(int(1))))

  var body = List.filled_by(@history + 1, n => let("at{n}", int(0)))
  body.append([let("count", int(0)), let("all", list_of([]))])
  body.push(
    if @is_while {
      repeat_while(get("count").less_than(int(route_length)), pass)
    } else {
      for_range("n", int(0), int(route_length), pass)
    }
  )

  Script { parameters: [], body }
}

// Looking ahead to the end in each round would go through half of the route, on average.
fn expect_short_looks(route: Route) {
  pass_length = route.inner_passes + 1
  rounds = route_length * route.lookups_per_pass
  per_round = passes_looked_ahead(route.script(), Data { seed: 1 }, max_passes: 100_000) / rounds
  expect per_round <= 30 + 16 * pass_length
}

test "a round of a chain only looks a few passes ahead, however long each pass is" (route: Route) {
  set_time_limit(120s)
  expect_short_looks(route)
}

test "so does one whose dead end is due to be further off than its end" {
  expect_short_looks(Route {
    inner_passes: 21,
    lookups_per_pass: 1,
    history: 2,
    is_while: false,
    gathers: false,
  })
}

// Goes through the passes from `first` to `end`, or until it turns back. Its one register is the
// pass's number, except from the 10th on, where it's a built list of that size.
fn walk(take known: Box<DeadEnd>?, first: Int, end: Int, has_used_notes: Bool) -> Box<DeadEnd>? {
  var world = World.new(run_number: 1), trail = Trail.new(known)
  var registers =
    Registers.new(compiler.compile(Script { parameters: ["n"], body: [] }, edit world))
  var passes_left = 1000, scales = Scales.new()
  if has_used_notes { trail.jump(passes_left) } else { trail.restart(passes_left) }
  for pass in first..end {
    passes_left -= 1
    number = Item.plain(words.int(pass))
    list = built.list_of(List.filled(pass, number), world.heap, edit scales)
    registers.put(0, if pass < 10 { number } else { list })
    if trail.note_pass(Place { at: 0, passes_left }, registers, frame_size: 1) { break }
  }

  trail.dead_end(passes_left, has_run_out: false)
}

// Random scripts don't get this far.
test "a dead end isn't moved to a built value if notes hid what's read beyond it" {
  has_used_notes = each(false, true)
  moved = walk(walk(none, 0, 100, has_used_notes), 5, 100, has_used_notes: false)
  expect moved?.value.frame
    == [if has_used_notes { words.int(7) } else { words.outline(:list, 12) }]
}
