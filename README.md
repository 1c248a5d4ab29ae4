# lookahead
A bytecode runtime for scripts that batch their lookups. You write a script as if every lookup were answered at once. The runtime keeps going past the ones that aren't, and gives you one batch of keys for each data source in each round. It does no input or output itself, so fetch the batches however you like.

## Using it
Add the package with `stet add PATH_TO_THIS_FOLDER grocer/lookahead`.

```stet
import grocer/lookahead { Key, Run, Value }
import grocer/lookahead/script { Script, emit, for_each, get, lookup }

// A real host would make one query for a whole batch.
fn fetch(source: Str, key: Key) -> Value {
  match (source, key) {
    ("stores", :text("north")) => :list([:int(1), :int(2)])
    ("couriers", :int(id)) => :record([("name", :text("Courier {id}"))])
    else => :nothing
  }
}

fn main() {
  var run = Run.new(max_loop_passes: 100_000)
  names = run.load(Script {
    parameters: ["store"],
    body: [
      for_each("id", lookup("stores", get("store")), [
        emit(lookup("couriers", get("id")).field("name")),
      ]),
    ],
  })

  job = run.start(names, [:text("north")])  // Start as many jobs as you like.
  while not run.is_done() {
    for batch in run.next_round() {
      Console.print("{batch.source}: {batch.keys}")
      run.answer(batch, batch.keys.map(key => fetch(batch.source, key)))
    }
  }

  match run.outcome(job) {
    :finished(values) => Console.print("result: {values}")
    :faulted(fault) => Console.print("fault: {fault}")
    :running => panic("the run is done")
  }
}
```
```
stores: ["north"]
couriers: [1, 2]
result: ["Courier 1", "Courier 2"]
```
demo/main.stet is a fuller dispatch script. Build it with `stet build demo/main.stet -o tmp/demo`.

| The host's call | What it does |
|-|-|
| `Run.new(max_loop_passes)` | Begins a run. A job faults if its loops complete more passes than that, in all. |
| `load(script)` | Compiles a script. Load it once, and share it among its jobs. |
| `start(script, arguments)` | Adds a job, at any time. |
| `next_round()` | Runs every job as far as it can go, and returns the new batches. Slow batches may still be out. |
| `answer(batch, values)` | Returns a batch, with a value for each key. Use `:nothing` for a key that has no row. |
| `give_up(batch)` | Returns a batch that you couldn't fetch. Only the jobs that need it fault. |
| `is_done()`, `outcome(job)` | Whether every job has ended, and one job's result or fault. |

A value is nothing, a bool, an int, a text, a list or a record, and a key is an int or a text. A job's result is the list of values that it emitted. script.stet describes the calls that build a script:

- **Statements:** `let`, `assign`, `emit`, `when`, `for_each`, `for_range`, `repeat_while`, `next_pass`, `leave_loop` and `stop`.
- **Expressions:** `nothing`, `bool`, `int`, `text`, `get`, `lookup` and `choose`.
- **Their methods:** `field`, `item`, `size`, `plus`, `minus`, `times`, `divided_by`, `remainder`, `less_than`, `at_most`, `greater_than`, `at_least`, `equals`, `is_nothing`, `is_false`, `and_also` and `or_else`.

## What shares a round
A lookup is sent as soon as its key is known and no undecided branch can keep the script from reaching it.

| If an undecided branch | Then it holds up |
|-|-|
| only chooses between two arms | those arms |
| may `next_pass` | the rest of that pass too |
| may `leave_loop`, or is a loop's own test | the rest of that loop |
| may `stop` | the rest of the script |

A variable that the held code may assign isn't known either. A fault that might happen holds nothing up, so a job that ends in a fault may have asked for keys that come after it.

## How it works
In each round, a job runs exactly as it would alone, up to its first unanswered lookup, and is parked there. Then a copy of its registers runs on, with placeholders for what's missing, only to find more keys. That copy is thrown away, so a parked job is a place and a few registers, however many lookups it's waiting for. A round may cost a job as much as running the rest of its script once, but these usually make it much less:

- **Jobs with the same script and arguments are run once,** unless an argument is a list or a record.
- **A job sleeps** until a batch that it's waiting for is returned.
- **Only the open passes of a `for_each` or a `for_range` are looked at again,** if it's the outermost loop and its passes don't depend on each other. The notes that this takes are paid for by the run's keys: in each round, the jobs get equal shares of 16 packed words for each key, and go without the notes that don't fit.
- **`next_round` and `answer` use every idle core** when they have enough to do. The batches are the same on any number of cores. Set `STET_CORES=1` to use one.

These times are on 4 cores, and leave out the host's fetching. The first three are from test/waves.stet, and the rest from test/large.stet.

| Load | Rounds | Keys | Time |
|-|-:|-:|-:|
| A wave of 30,000 jobs of three scripts over 2,000 stores, with late batches | 20 | 640,000 | 0.18 s, or 0.33 s on one core |
| The same, with large ids that are far apart | 20 | 640,000 | 0.29 s |
| The same, with no two jobs alike | 20 | 640,000 | 0.41 s |
| 100,000 dispatch jobs over 100 stores, each with 50 couriers | 3 | 9,100 | 0.006 s |
| 10,000 of them, each with a store of its own | 3 | 910,000 | 0.13 s |
| 1,000 jobs, each a chain of 1,000 lookups | 1,000 | 1,000,000 | 0.20 s |

Three of those waves peak at 86 MB, with the host's own answers. A million dispatch jobs, all parked and all different, take about 105 bytes each, and a job that's like another takes only its JobId. A run keeps every argument, answer and result until it's dropped, so begin a new one for each wave of work.

## What's proved, and what's tested
**Proved,** for calls that return:
- A source's count of sent keys never goes down, and each batch takes the positions in its ledger that no earlier batch took. Which keys are at those positions is only tested.
- A ledger holds the answer that it has just been given for a key.
- A call of `answer` or `give_up` that's refused changes nothing. Which calls are refused is only tested.

**Only tested,** with examples, and with random scripts against plain interpreters in tests/:
- Each job gets the result or the fault that it would get alone, even when jobs start late and batches come back out of order.
- The host never sees a key twice in a run, and an answer never changes.
- A key is sent only if the script will want it, or else fault, whatever the missing answers are.
- Each round has all the keys that the table above allows, in the order that running every job from the top would find them.

Those tests run on one thread, and test/waves.stet checks its batches and results on several. That a parked job doesn't grow with its lookups, beyond its share of notes, is tested by examples, and the bytes were measured by hand. The interpreter's indexes are checked at run time.
