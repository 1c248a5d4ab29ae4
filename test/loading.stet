// Loads scripts that have very many branches, and checks that it doesn't take long.

import lookahead { Run, ScriptId }
import lookahead/script {
  Expr, Script, Statement, assign, choose, emit, for_range, get, int, leave_loop, lookup, next_pass,
  repeat_while, stop, when,
}
import ./measuring { measure }

const branch_count = 20_000

// That many take some 20 ms. If the time grew with their square, they'd take 5 s or more.
const time_limit = 1s

fn load_in_time(edit run: Run, name: Str, take body: List<Statement>) -> ScriptId {
  script = Script { parameters: ["order"], body }
  measure(name, time_limit, (edit _) => run.load(script))
}

fn is_order(n: Int) -> Expr { get("order").equals(int(n)) }

fn check_table_of_zones() {
  var zone = int(0), run = Run.new(0, number: 1)
  for postcode in 0..branch_count { zone = choose(is_order(postcode), int(postcode % 7), zone) }

  script = load_in_time(edit run, "a table of zones", [emit(lookup("zones", zone))])
  _ = run.start(script, [:int(10)])
  if run.next_round()[0].keys != [:int(3)] { panic("the table gave the wrong zone") }
}

// How a script's branches are put together. Each has an arm of one statement.
type Layout = in_a_row | in_otherwise | in_then | in_loops

const jumps: List<Statement> = [next_pass(), leave_loop(), stop()]

const arms: List<Statement> = jumps
  + jumps.map(jump => when(is_order(-1), [jump]))
  + [assign("order", lookup("orders", get("n"))), for_range("m", int(0), int(2), [])]

fn branches(layout: Layout, arm: Statement) -> List<Statement> {
  var body = List<Statement>()
  for n in 0..branch_count {
    statement = match layout {
      :in_a_row => when(is_order(n), [copy arm])
      :in_otherwise => when(is_order(n), [copy arm], body.take())
      :in_then => when(is_order(n), after(arm, body.take()))
      :in_loops => repeat_while(is_order(n), after(arm, body.take()))
    }

    body.push(statement)
  }

  body
}

fn after(first: Statement, take rest: List<Statement>) -> List<Statement> {
  rest.insert(0, first)
  rest
}

fn main() {
  check_table_of_zones()
  for layout in Layout.all {
    for number, arm in arms {
      var run = Run.new(0, number: 1), body = List<Statement>()
      body.push(for_range("n", int(0), int(2), branches(layout, arm)))
      _ = load_in_time(edit run, "arm {number} {layout.name}", body)
    }
  }
}
