// Loads scripts that have very many branches, and checks that it doesn't take long.

import lookahead { Run, ScriptId }
import lookahead/script { Script, Statement, choose, emit, get, int, lookup }

const branch_count = 20_000

// That many take some 20 ms. If the time grew with their square, they'd take 5 s or more.
const time_limit = 1s

fn load_in_time(edit run: Run, name: Str, take body: List<Statement>) -> ScriptId {
  script = Script { parameters: ["order"], body }
  began = Clock.monotonic()
  id = run.load(script)
  took = Clock.monotonic() - began
  Console.print("{name}: {took.ms()} ms")
  if took > time_limit { panic("a script took too long to load") }
  id
}

fn check_table_of_zones() {
  var zone = int(0), run = Run.new(0)
  for postcode in 0..branch_count {
    zone = choose(get("order").equals(int(postcode)), int(postcode % 7), zone)
  }

  script = load_in_time(edit run, "a table of zones", [emit(lookup("zones", zone))])
  _ = run.start(script, [:int(10)])
  if run.next_round()[0].keys != [:int(3)] { panic("the table gave the wrong zone") }
}

fn main() { check_table_of_zones() }
