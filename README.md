# lookahead
A bytecode runtime for scripts that batch their lookups. You write a script as if every lookup were answered at once. The runtime keeps going past the ones that aren't, and gives you one batch of keys for each data source in each round. It does no input or output itself, so fetch the batches however you like.

## Using it
Add the package with `stet add PATH_TO_THIS_FOLDER grocer/lookahead`.

```stet
import grocer/lookahead { Key, Run, Value }
import grocer/lookahead/script { Script, emit, for_each, get, lookup }

// A real host would make one query for a whole batch.
fn fetch(source: Str, key: Key) -> Value {
  match (source, key) {
    ("stores", :text("north")) => :list([:int(1), :int(2)])
    ("couriers", :int(id)) => :record([("name", :text("Courier {id}"))])
    else => :nothing
  }
}

fn main() {
  var run = Run.new(max_loop_passes: 100_000, number: 1)
  names = run.load(Script {
    parameters: ["store"],
    body: [
      for_each("id", lookup("stores", get("store")), [
        emit(lookup("couriers", get("id")).field("name")),
      ]),
    ],
  })

  job = run.start(names, [:text("north")])  // Start as many jobs as you like.
  while not run.is_done() {
    for batch in run.next_round() {
      Console.print("{batch.source}: {batch.keys}")
      run.answer(batch, batch.keys.map(key => fetch(batch.source, key)))
    }
  }

  match run.outcome(job) {
    :finished(values) => Console.print("result: {values}")
    :faulted(fault) => Console.print("fault: {fault}")
    :running | :cancelled => panic("the run is done, and no job was cancelled")
  }
}
```
```
stores: ["north"]
couriers: [1, 2]
result: ["Courier 1", "Courier 2"]
```
demo/main.stet is a fuller dispatch script. Build it with `stet build demo/main.stet -o tmp/demo`.

| The host's call | What it does |
|-|-|
| `Run.new(max_loop_passes, number)` | Begins a run. A job faults if its loops complete more than `max_loop_passes` passes, in all. The run's `number` is any int, such as its wave's. |
| `load(script)` | Compiles a script. Load it once, and share it among its jobs. |
| `start(script, arguments)` | Adds a job, at any time. |
| `next_round()` | Runs every job as far as it can go, and returns the new batches. Slow batches may still be out. |
| `answer(batch, values)` | Returns a batch, with a value for each key. Use `:nothing` for a key that has no row. |
| `give_up(batch)` | Returns a batch that you couldn't fetch. Only the jobs that need it fault. |
| `cancel(job)` | Cancels a job and returns true, if it's still running. Otherwise it returns false, and changes nothing. |
| `is_done()`, `outcome(job)` | Whether every job has ended, and whether one is running, finished, faulted or cancelled. `is_done` takes the same time in a run of any size. |

A value is nothing, a bool, an int, a text, a list or a record, and a key is an int or a text. A job's result is the list of values that it emitted. script.stet describes the calls that build a script:

- **Statements:** `let`, `assign`, `emit`, `when`, `for_each`, `for_range`, `repeat_while`, `next_pass`, `leave_loop` and `stop`.
- **Expressions:** `nothing`, `bool`, `int`, `text`, `get`, `lookup`, `choose`, `list_of`, `record_of` and `join`.
- **Their methods:** `field`, `item`, `size`, `plus`, `minus`, `times`, `divided_by`, `remainder`, `less_than`, `at_most`, `greater_than`, `at_least`, `equals`, `is_nothing`, `is_false`, `and_also`, `or_else`, `append`, `first` and `sort_by`.

## Building lists, records and texts
This script finds a store's three nearest couriers. Their travel times have keys like "north/a".

```stet
import grocer/lookahead/script {
  Script, assign, emit, for_each, get, int, join, let, list_of, lookup, record_of, text,
}

const nearest = Script {
  parameters: ["store"],
  body: [
    let("rows", list_of([])),
    for_each("id", lookup("stores", get("store")), [
      let("courier", lookup("couriers", get("id"))),
      let("route", join([get("store"), text("/"), get("courier").field("zone")])),
      assign("rows", get("rows").append(record_of([
        ("name", get("courier").field("name")),
        ("minutes", lookup("travel", get("route"))),
      ]))),
    ]),
    emit(get("rows").sort_by("minutes").first(int(3))),
  ],
}
```
Say that Ada, Ben, Cal and Dee are in the zones "a", "b", "a" and "c", which are 9, 4 and 12 minutes away. A job that's given "north" takes three rounds:
```
stores: ["north"]
couriers: [1, 2, 3, 4]
travel: ["north/a", "north/b", "north/c"]
result: [[{name: "Ben", minutes: 4}, {name: "Ada", minutes: 9}, {name: "Cal", minutes: 9}]]
```

| Expression | What it gives |
|-|-|
| `list_of(items)` | A list of those items. |
| `record_of(fields)` | A record of those fields, in that order. `load` refuses a script that repeats a name in one. |
| `list.append(item)` | The list with one more item at its end. |
| `list.first(count)` | Its first so many items: all if it has fewer, and none if the count is 0 or less. |
| `list.sort_by(name)` | Its records in the order of that int field, least first. Ties keep their order. |
| `join(parts)` | One text from texts and ints, with nothing between them. An int is written as in -7. |

They work on answers and arguments too, and never change their operands. All operands are worked out, left to right, and then checked in that order. A built value behaves just as an equal one from the host would, also as a key.

**Limits.** A job ends in the fault `too_large` if one of those would give a value that **weighs over 1,000,000** or is **over 100 deep**.
- Any value weighs 1, plus a text's bytes, or plus the weights of a list's items or a record's values. Names weigh nothing.
- A list or a record is one level deeper than its deepest part, so [] and [1] have depth 1.
- Answers, arguments and constants have no such limit, but count in full inside a built value.
- The limits are for each value. Only `max_loop_passes` bounds how many a job emits or looks up.

## Cancelling a job
Call `run.cancel(job)` at any time. If the job's outcome is `:running`, it becomes `:cancelled` at once, and stays so. What the job had emitted is dropped, it no longer keeps the run from being done, and no later round sends a key for its sake. Other jobs carry on, even one with the same script and arguments. A batch that's already out can still be answered or given up on, even once the run is done.

A call only searches a sorted list for the job, so it takes much the same time in a run of any size. Cancelling 200,000 jobs one at a time takes about 0.02 s in order, or 0.1 s shuffled (test/cancelling.stet). What was parked for a job is freed by the end of the next round, unless an alike job still needs it. The run keeps its arguments, and about 32 bytes more if an alike job was still running or had ended.

## Keeping runs apart
Give each run a number of its own. Its batches and ids carry that number, and `batch.run_number` says which run to pass a late batch to. `answer` and `give_up` refuse a batch from a run with another number, `start` refuses its ScriptId, and `cancel` and `outcome` its JobId. Each fails with `Refusal.not_from_this_run`, which comes before any other reason, and changes nothing. The number has no other effect.

**Runs that have the same number can't always be told apart.** One accepts the other's batch if it has the same source, keys and place in the order of batches as one of its own. It may take the other's id for one of its own scripts or jobs, and so run the wrong script, cancel the wrong jobs, give the wrong result or say that it's done too soon. An id that names none of them is refused in the same way as above, and nothing panics.

## What shares a round
A lookup is sent as soon as its key is known and no undecided branch holds it up.

| If an undecided branch | Then it holds up |
|-|-|
| only chooses between two arms | those arms |
| may `next_pass` | the rest of that pass too |
| may `leave_loop`, or is a loop's own test | the rest of that loop |
| may `stop` | the rest of the script |

A variable that the held code may assign isn't known either. Held code isn't run, so any of its branches may go either way. If it has `when(get("first_only"), [leave_loop()])`, each pass takes a round of its own, even if that setting is false. So test a setting first, outside any held code, as in `when(get("first_only").and_also(is_free), [leave_loop()])`.

A built list or record is known even while some of its parts are missing, so gathering rows in one loop and using them in the next costs no extra round. Its size and its known parts can be used, a loop over it goes ahead, `append` and `first` work on it, and a missing value can be appended. A join is missing until all its parts are known, and a sort until every record's sort field is. A list that held code may append to is missing as a whole.

A fault that might happen holds nothing up, so a job that ends in a fault may have asked for keys that come after it.

## How it works
In each round, a job runs exactly as it would alone, up to its first unanswered lookup, and is parked there. Then a copy of its registers runs on, with placeholders for what's missing, only to find more keys. That copy is thrown away, with all that it has built except its keys. So a parked job is a place, a few registers and the values in them, however many lookups it's waiting for. A round may cost a job as much as running the rest of its script once, but these usually make it much less:

- **Jobs with the same script and arguments are run once,** unless an argument is a list or a record.
- **A job sleeps** until a batch that it's waiting for is returned, if it's waiting for 64 or fewer. A round doesn't go through the jobs that are asleep, so a source that's down doesn't slow your other work.
- **A job remembers where looking ahead found nothing,** and turns back when it gets there again. So a chain of lookups only looks a few passes ahead in each round.
- **Only the open passes of a `for_each` or a `for_range` are looked at again,** if it's the outermost loop and its passes don't depend on each other. The notes that this takes are paid for by the run's keys: in each round, the jobs get equal shares of 16 packed words for each key, and go without the notes that don't fit. A sleeping job loses its notes if its share shrinks below them.
- **`next_round` and `answer` use every idle core** when they have enough to do. The batches are the same on any number of cores. Set `STET_CORES=1` to use one.

These times are on 4 cores, and leave out the host's fetching. The first three are from test/waves.stet, the next three from test/large.stet, and the last two from test/sleeping.stet and test/chains.stet.

| Load | Rounds | Keys | Time |
|-|-:|-:|-:|
| A wave of 30,000 jobs of three scripts over 2,000 stores, with late batches | 20 | 640,000 | 0.18 s, or 0.33 s on one core |
| The same, with large ids that are far apart | 20 | 640,000 | 0.29 s |
| The same, with no two jobs alike | 20 | 640,000 | 0.41 s |
| 100,000 dispatch jobs over 100 stores, each with 50 couriers | 3 | 9,100 | 0.006 s |
| 10,000 of them, each with a store of its own | 3 | 910,000 | 0.13 s |
| 1,000 jobs, each a chain of 1,000 lookups | 1,000 | 1,000,000 | 0.20 s |
| A chain of 50,000 lookups, while 200,000 jobs wait for one batch | 50,000 | 50,050 | 0.2 s |
| A route that goes 1,000 times to the nearest of 1,000 stops, and counts its steps | 1,000 | 1,000 | 0.15 s |

Three of those waves peak at 86 MB, with the host's own answers. A million dispatch jobs, all parked and all different, take about 105 bytes each, besides the 24 of the JobId that you hold. A job that's like another takes only its JobId. Counting those takes at most 4 bytes for each of the script's different jobs. A run keeps every argument, answer and result, 16 bytes for each batch and about 4 more for each different job, until it's dropped, so begin a new one for each wave of work.

A built value is freed once no job or result holds it. One that a job has dropped goes by the end of the round, or sooner if the job builds another 1,000,000 of weight. A built list takes about 16 bytes an item, and shares them with the lists that were made from it by appending. Appending takes about the same time however long the list is, but `first`, `sort_by`, `join` and an append to a list from the host each copy what they give. These are from test/building.stet:

| Load | Time | Peak memory |
|-|-:|-:|
| Appending 999,999 ints | 0.2 s | 19 MB |
| Parking 20,000 jobs that each append the same 2,000 answers | 1.3 s, or 0.2 s to add them up | 9 MB either way |
| Joining and dropping 1,000,000 texts of 1,000 bytes | 0.15 s | under 2 MB |
| Gathering a chain of 50,000 lookups, in as many rounds | 0.15 s | |

A script with 20,000 branches loads in about 20 ms (test/loading.stet). It takes longer, up to the square of its size, if thousands of branches each hold up thousands of variables, or the same thousands of statements.

## What's slow or large
These give the right results, at a cost. They were measured by hand, on 4 cores.

- **A long chain in a script that reads a value that it built** may look ahead through the rest of the script in each round, so its time grows with the square of its length. Gathering a chain of 10,000 lookups, and then looking up each item, takes 10 s.
- **Two long chains in one script** grow in the same way, since each round goes through the rest of the first to reach the second. Two of 50,000 lookups take 30 s, where one takes 0.05 s.
- **A very large answer that's put inside a built value** is weighed again in each round, even if it's never read. If 30,000 jobs each put one list of 100,000 records in a record, in each of 20 rounds, that takes 6 s, against 0.2 s for a list of one.
- **A round's peak memory grows when many jobs want the same new keys.** 1,024 different jobs that each want the same 200,000 joined keys peak at 610 MB, against 41 MB for one.
- **A job that's waiting for more than 64 batches at once** doesn't keep a list of them, so that it stays small. It's run again whenever any batch is returned. 10,000 jobs that each wait for 65 add about 5 ms to each such round.
- **Each round looks at every data source** that a loaded script names. With 10,000 of them, that takes about 0.2 ms.

## What's proved, and what's only tested
`stet prove --thorough` checks the proofs, and `stet test --thorough --scripts` runs the tests. The proofs are about calls that return, so they don't rule out a panic or an endless loop. They assume that work on several cores gives what a plain loop would.

### Proved of the host's calls
- No source is asked for a key twice in a run, and a round has at most one batch for each source. Once the run has recorded a key as wanted, that key is never held back or lost, and its answer never changes.
- A batch is accepted exactly when the run sent one just like it, it hasn't been returned, and `answer` has a value for each key. Otherwise the refusal gives the right reason, and nothing changes.
- A batch or an id from a run with another number is refused, and changes nothing. A run's own ids are never refused as another's.
- `start` succeeds exactly when the script is one of the run's and each parameter has an argument. The job is then running, and is recorded with that script and those arguments. The contents of a list or a record among them are only tested.
- `cancel` says yes exactly when the job is running, and the job is then cancelled. Otherwise nothing changes. It never changes the outcome of a job that has ended.
- A cancelled job stays cancelled. That rests on a check at run time, which panics if a round would give a result or a fault to work that has already ended.
- After each round, the notes that parked jobs keep to save time hold at most 16 values for each of the run's keys, in all.

### Proved of single steps
A script is compiled to small steps, and these proofs cover one step at a time. It's only tested that a script is compiled to the right steps, and that they're run in turn on the right operands.

- Arithmetic and comparisons give the exact value or the right fault, and a decided branch goes the right way, if the script didn't build the operands.
- A lookup gives the answer that's recorded for its key. It only waits if there's none yet, and only faults if the key was given up on or isn't an int or a text. It only asks for a key that it knows, and puts a new one on a list that loses none. A joined text finds no answer but that of the equal text. Recording the answers, and the keys on that list, is only tested.
- An undecided branch takes neither arm. Looking ahead goes on from a point that the script can't finish without reaching, and whatever may be assigned on the way counts as missing. The shortcuts that later rounds take are only tested.
- A value that's saved for a parked job comes back the same, unless the script built it, and looking ahead doesn't change it. That the right values are saved is only tested.
- If `list_of`, `record_of`, `append`, `first` or `join` gives a value, it has the right parts in the right order. If a sort builds a list, that's in order, is as long as the old one and has each of its items. Ties and repeats in a sort are only tested.
- Building a value changes no other variable that the compiler has marked as in use.
- A join of texts and ints is too large exactly when it would have 1,000,000 bytes or more. The weight and depth that are counted for a built list or record are within the limits. That they're counted rightly is only tested.

### Only tested
Everything else is only tested, including these promises about whole scripts. They have examples, and most have random scripts that are compared with plain interpreters.

- Each job gets the result or the fault that it would get alone, even when jobs start late and batches come back out of order.
- A key is sent only if the script will want it, or else fault, whatever the missing answers are. Each round has all the keys that "What shares a round" allows, in the order that running every job from the top would find them.
- A built value behaves as one from the host would, and is too large just when the limits say.
- No key is sent for a cancelled job, it doesn't keep the run from being done, and the other jobs still get their results.
- A run's number changes no batch or result, and nothing panics if two runs with the same number are mixed up.
- A parked job stays small, and one that's waiting for up to 64 batches is run again just when one of them is returned. What a job drops or builds while it's looking ahead is freed, and so is what was parked for a cancelled job.

The runtime also checks its indexes, its counts and the keys of each batch as it runs. A failed check panics.
