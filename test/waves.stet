// Runs three waves of dispatch as a host would, checks every job's result, and prints the times.
// `--numbered` has each job emit its own order number, so that no two jobs are alike, and
// `--scattered` gives couriers, bags and stops large ids that are far apart.
// `--unchecked` leaves out the check, for timing the whole program.

import lookahead { Batch, JobId, Key, Run, Value }
import lookahead/script {
  Script, Statement, assign, emit, for_each, get, int, let, lookup, next_pass, repeat_while, text,
  when,
}

const store_count = 2000
const product_count = 20_000
const group_count = 10
const group_size = 3000
const weight_limit = 2500
const rounds_late = 3

// Of each wave's keys in the order that they're sent, as the first, plain runtime gave them.
const digests: [u64; 3] = [1208831173952485504, 1301724346351797459, 1871241106936410262]

// Runs `body` for each of the store's couriers who's on shift.
fn for_each_on_shift(take body: List<Statement>) -> Statement {
  start: List<Statement> = [
    let("courier", lookup("couriers", get("id"))),
    when(get("courier").field("on_shift").is_false(), [next_pass()]),
  ]

  for_each("id", lookup("stores", get("store")).field("couriers"), start + body)
}

// Emits the name of the first courier for whom `scoring` leaves the least in "score".
fn pick_least(take scoring: List<Statement>) -> List<Statement> {
  compare = when(get("score").less_than(get("least")), [
    assign("least", get("score")),
    assign("best", get("courier").field("name")),
  ])

  [
    let("best", text("nobody")),
    let("least", int(Int.max_value())),
    for_each_on_shift(scoring + [compare]),
    emit(get("best")),
  ]
}

fn fewest_items() -> List<Statement> {
  pick_least([let("score", lookup("bags", get("courier").field("bag")).size())])
}

fn under_limit() -> List<Statement> {
  [
    for_each_on_shift([
      let("weight", int(0)),
      for_each("code", lookup("bags", get("courier").field("bag")), [
        assign("weight", get("weight").plus(lookup("products", get("code")).field("grams"))),
      ]),
      when(get("weight").less_than(int(weight_limit)), [emit(get("courier").field("name"))]),
    ]),
  ]
}

fn free_soonest() -> List<Statement> {
  pick_least([
    let("score", int(0)),
    let("next", get("courier").field("route")),
    repeat_while(get("next").is_nothing().is_false(), [
      let("stop", lookup("stops", get("next"))),
      assign("score", get("score").plus(get("stop").field("minutes"))),
      assign("next", get("stop").field("next")),
    ]),
  ])
}

// The made-up data of one wave. A store's couriers are numbered from 100 times its own number, and
// a courier's stops from 16 times theirs.
data City { wave: Int, is_scattered: Bool }

fn City.draw(self, topic: Int, subject: Int, count: Int) -> Int {
  var bits = u64((subject * 16 + topic) * 4 + @wave) *% 0x9e37_79b9_7f4a_7c15
  bits = (bits ^ (bits >> 32)) *% 0xd6e8_feb8_6659_fd93
  Int(bits >> 33) % count
}

fn City.courier_count(self, store: Int) -> Int { 20 + @draw(0, store, 61) }
fn City.is_on_shift(self, courier: Int) -> Bool { @draw(1, courier, 5) != 0 }
fn City.item_count(self, courier: Int) -> Int { @draw(2, courier, 13) }
fn City.product(self, courier: Int, at: Int) -> Int { @draw(3, courier * 16 + at, product_count) }
fn City.grams(self, product: Int) -> Int { 50 + @draw(4, product, 1500) }
fn City.stop_count(self, courier: Int) -> Int { 1 + @draw(5, courier, 10) }
fn City.minutes(self, stop: Int) -> Int { 2 + @draw(6, stop, 20) }
fn City.store_of(self, job: Int) -> Int { @draw(7, job, store_count) }

fn City.id(self, number: Int) -> Value {
  :int(if @is_scattered { (@draw(8, number, 1 << 30) << 24) + number } else { number })
}

fn number_in(key: Key) -> Int {
  match key {
    :int(id) => id % (1 << 24)
    :text(code) => code.cut('-').1?.to_int() else panic("a code ends in a number")
  }
}

fn name_of(courier: Int) -> Value { :text("Courier {courier}") }

fn City.fetch(self, source: Str, key: Key) -> Value {
  n = number_in(key)
  match source {
    "stores" => {
      :record([("couriers", :list(List.filled_by(@courier_count(n), at => @id(n * 100 + at))))])
    }
    "couriers" => :record([
      ("name", name_of(n)),
      ("vehicle", :text(if n % 3 == 0 { "van" } else { "bicycle" })),
      ("on_shift", :bool(@is_on_shift(n))),
      ("rating", :int(n % 5)),
      ("bag", @id(n)),
      ("route", @id(n * 16)),
    ])
    "bags" => :list(List.filled_by(@item_count(n), at => :text("sku-{@product(n, at)}")))
    "products" => :record([("grams", :int(@grams(n)))])
    else => :record([
      ("minutes", :int(@minutes(n))),
      ("next", if n % 16 + 1 < @stop_count(n / 16) { @id(n + 1) } else { :nothing }),
    ])
  }
}

// The couriers that a script should name, worked out with no runtime.
fn City.chosen(self, script: Int, store: Int) -> List<Int> {
  on_shift = List
    .filled_by(@courier_count(store), at => store * 100 + at)
    .filter(courier => @is_on_shift(courier))
  if script == 1 {
    return on_shift.filter(courier => {
      total(@item_count(courier), at => @grams(@product(courier, at))) < weight_limit
    })
  }

  best = on_shift.min_by(courier => if script == 0 {
    @item_count(courier)
  } else {
    total(@stop_count(courier), at => @minutes(courier * 16 + at))
  })

  [best else panic("every store has a courier on shift")]
}

fn total(count: Int, part: fn(Int) -> Int) -> Int {
  var sum = 0
  for at in 0..count { sum += part(at) }
  sum
}

fn run_wave(city: City, is_numbered: Bool) {
  began = Clock.monotonic()
  var run = Run.new(max_loop_passes: 100_000, number: city.wave), in_host = 0s
  scripts = [fewest_items(), under_limit(), free_soonest()].map(
    body => run.load(
      if is_numbered {
        Script { parameters: ["store", "order"], body: body + [emit(get("order"))] }
      } else {
        Script { parameters: ["store"], body }
      }
    )
  )

  var jobs = List<JobId>(), out = List<(Int, Batch)>(), round = 0, keys = 0, digest: u64 = 0
  while round < group_count or not run.is_done() {
    for n in jobs.size..min(round + 1, group_count) * group_size {
      arguments: [Value; 2] = [:text("store-{city.store_of(n)}"), :int(n)]
      jobs.push(run.start(scripts[n % 3], arguments[..1 + Int(is_numbered)]))
    }

    for batch in take run.next_round() {
      out.push((round + if batch.source == "bags" { rounds_late } else { 0 }, batch))
    }

    for (due, batch) in out {
      if due != round { continue }
      asked = Clock.monotonic()
      keys += batch.keys.size
      for key in batch.keys { digest = digest *% 31 +% u64(number_in(key) + round) }
      answers = batch.keys.map(key => city.fetch(batch.source, key))
      in_host += Clock.monotonic() - asked
      run.answer(batch, answers)

      answered = Clock.monotonic()
      _ = take answers
      in_host += Clock.monotonic() - answered
    }

    out.retain(((due, _)) => due > round)
    round += 1
  }

  var emitted = 0
  for job in jobs {
    :finished(values) = run.outcome(job) else panic("a job didn't finish")
    emitted += values.size
  }

  in_run = Clock.monotonic() - began - in_host
  Console.print("wave {city.wave}: {round} rounds, {keys} keys ({digest}), {emitted} values")
  Log.line("{in_run.ms()} ms in the run, and {in_host.ms()} ms in the host")
  if Env.args().has("--unchecked") { return }

  if digest != digests[city.wave] { panic("the batches have changed") }
  for n, job in jobs {
    var expected = city.chosen(n % 3, city.store_of(n)).map(name_of)
    if is_numbered { expected.push(:int(n)) }
    if run.outcome(job) != :finished(expected) { panic("job {n} has a wrong result") }
  }
}

fn main() {
  options = Env.args()
  for wave in 0..3 {
    run_wave(City { wave, is_scattered: options.has("--scattered") }, options.has("--numbered"))
  }
}
