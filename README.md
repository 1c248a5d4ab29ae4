# lookahead
This package runs small scripts that look things up, such as a store, then each of its couriers, and then each courier's bag. You write a script as if every lookup were answered at once. The runtime keeps going past the ones that aren't, and in each round gives you one batch of keys for each data source. It does no input or output itself, so your program, the *host*, fetches the batches however it likes.

## Using it
In your project, run `stet add PATH_TO_THIS_FOLDER grocer/lookahead`. Put this in src/main.stet, and run it with `stet run src/main.stet`.

```stet
import grocer/lookahead { Key, Run, Value }
import grocer/lookahead/script { Script, emit, for_each, get, lookup }

// A real host would make one query for a whole batch.
fn fetch(source: Str, key: Key) -> Value {
  match (source, key) {
    ("stores", :text("north")) => :list([:int(1), :int(2)])
    ("couriers", :int(id)) => :record([("name", :text("Courier {id}"))])
    else => :nothing
  }
}

fn main() {
  var run = Run.new(max_loop_passes: 100_000, number: 1)
  names = run.load(Script {
    parameters: ["store"],
    body: [
      for_each("id", lookup("stores", get("store")), [
        emit(lookup("couriers", get("id")).field("name")),
      ]),
    ],
  })

  job = run.start(names, [:text("north")])  // Start as many jobs as you like.
  while not run.is_done() {
    for batch in run.next_round() {
      Console.print("{batch.source}: {batch.keys}")
      run.answer(batch, batch.keys.map(key => fetch(batch.source, key)))
    }
  }

  match run.outcome(job) {
    :finished(values) => Console.print("result: {values}")
    :faulted(fault) => Console.print("fault: {fault}")
    :running | :cancelled => panic("the run is done, and no job was cancelled")
  }
}
```
It prints:
```
stores: ["north"]
couriers: [1, 2]
result: ["Courier 1", "Courier 2"]
```
For a fuller script, run `stet run demo/main.stet` in this folder.

A *job* is a script with its arguments, and a *run* is a set of jobs that share their lookups. Jobs with the same loaded script and arguments are *alike*, and are run only once, unless an argument is a list or a record. A run keeps every argument, answer and result until it's dropped, so begin a new one for each wave of work.

| The host's call | What it does |
|-|-|
| `Run.new(max_loop_passes, number)` | Begins a run. A job faults if its loops complete more than `max_loop_passes` passes, in all. |
| `load(script)` | Compiles a script. Load it once, and share it among its jobs. |
| `start(script, arguments)` | Adds a job, at any time. |
| `next_round()` | Runs every job as far as it can go, parks it there, and returns the new batches. Slow batches may still be out. |
| `answer(batch, values)` | Returns a batch, with a value for each key. Use `:nothing` for a key that has no row. |
| `give_up(batch)` | Returns a batch that you couldn't fetch. Only the jobs that need it fault. |
| `cancel(job)` | Cancels a job at once and returns true, if it's still running. Other jobs carry on, even alike ones. A batch that's out can still be returned, even once the run is done. |
| `is_done()` | Says whether every job has ended. |
| `outcome(job)` | Says whether a job is running, finished, faulted or cancelled. A finished job's result is the values that it emitted. |

**Give each run a number of its own,** which may be any int. A run refuses a batch or an id from a run with another number, with `Refusal.not_from_this_run` before any other reason, and `batch.run_number` says where a late batch belongs. Runs with the same number can't always be told apart. One may accept the other's batch or id, and so run the wrong script, cancel the wrong jobs, give the wrong result or say that it's done too soon.

## Writing a script
A value is nothing, a bool, an int, a text, a list or a record, and a key is an int or a text. script.stet describes the calls that make a script.

- The statements are `let`, `assign`, `emit`, `when`, `for_each`, `for_range`, `repeat_while`, `next_pass`, `leave_loop` and `stop`.
- Expressions begin with `nothing`, `bool`, `int`, `text`, `get`, `lookup` or `choose`. Their methods, such as `field`, `item`, `plus` and `less_than`, read parts, calculate and compare.
- A script builds new values with `list_of`, `record_of`, `join`, `append`, `first` and `sort_by`. For example, `get("rows").sort_by("minutes").first(int(3))` gives the three rows with the fewest minutes.

### What shares a round
A lookup is sent as soon as its key is known and no undecided branch holds it up.

| If an undecided branch | Then it holds up |
|-|-|
| only chooses between two arms | those arms |
| may `next_pass` | the rest of that pass too |
| may `leave_loop`, or is a loop's own test | the rest of that loop |
| may `stop` | the rest of the script |

A variable that the held code may assign isn't known either. Held code isn't run, so any of its branches may go either way. If it has `when(get("first_only"), [leave_loop()])`, each pass takes a round of its own, even if that setting is false. So test a setting first, outside any held code, as in `when(get("first_only").and_also(is_free), [leave_loop()])`.

A built list or record can be used while some of its parts are missing, so gathering rows in one loop and using them in the next costs no extra round. A join is missing until all its parts are known, and a sort until every record's sort field is. A list that held code may append to is missing as a whole.

A fault that might happen holds nothing up, so a job that ends in a fault may have asked for keys that come after it.

## Limits and costs
A job ends in the fault `too_large` if it would build a value that **weighs over 1,000,000** or is **over 100 deep**. A value weighs 1, plus a text's bytes or the weights of a list's items or a record's values. A list or a record is one level deeper than its deepest part, so [] and [1] have depth 1. Answers, arguments and constants have no such limit, but count in full inside a built value. Only `max_loop_passes` bounds how many values a job emits or looks up.

The times below were measured on 4 cores, and leave out the host's fetching. `next_round` and `answer` use every idle core unless you set `STET_CORES=1`, and the batches are the same either way.

| Load | Cost |
|-|-|
| 30,000 jobs that want 640,000 keys over 20 rounds | 0.18 s, or 0.41 s if no two are alike. Three such waves peak at 86 MB. |
| A million parked jobs, all different | About 105 bytes each, besides the 24 of your JobId. An alike job takes only its JobId. |
| 1,000 jobs, each a chain of 1,000 lookups | 0.20 s |
| A chain of 50,000 lookups, while 200,000 other jobs wait for one batch | 0.2 s |
| Appending 999,999 ints to a list | 0.2 s and 19 MB |
| Cancelling 200,000 jobs, one at a time | 0.02 s in order, or 0.1 s shuffled |
| Loading a script with 20,000 branches | 0.02 s |

A run also keeps 16 bytes for each batch, up to 8 for each different job, and about 32 for a job that's cancelled while an alike one is running or has ended. A built list takes about 16 bytes an item. A value that a job has dropped is freed by the end of the round, or sooner if the job builds another 1,000,000 of weight.

A *chain* is a loop in which each lookup needs the answer to the one before. These shapes give the right results, but cost more:

- **A chain in a script that reads a value that it built** may take time that grows with the square of its length. Gathering a chain of 10,000 lookups, and then looking up each item, takes 10 s.
- **Two chains in one script** grow in the same way. Two of 50,000 lookups take 30 s, where one takes 0.05 s.
- **So does a chain whose own job is waiting for a slow key.** With 20,000 lookups, it takes about 4.5 s if that key comes before the loop, and 1.6 s if it comes after a loop that counts its steps.
- **A very large answer inside a built value** is weighed again in each round. If 30,000 jobs each put one list of 100,000 records in a record, in each of 20 rounds, that takes 6 s, against 0.2 s for a list of one.
- **Many jobs that want the same new keys** raise a round's peak memory. 1,024 different jobs that each want the same 200,000 joined keys peak at 610 MB, against 41 MB for one.
- **A job that's waiting for more than 64 batches** is run again whenever any batch is returned. 10,000 jobs that each wait for 65 add about 5 ms to each such round.
- **Each round looks at every data source** that a loaded script names. With 10,000 of them, that takes about 0.2 ms.
- **Loading** can grow with the square of a script's size, if thousands of branches each hold up thousands of variables or statements.
- **`first`, `sort_by`, `join` and an append to a list from the host** each copy what they give.

## What's proved, and what's only tested
`stet prove --thorough` checks the proofs, and `stet test --thorough --scripts` runs the tests. The proofs are about calls that return, so they don't rule out a panic or an endless loop. They assume that work on several cores gives what a plain loop would.

### Proved of the host's calls
- No source is asked for a key twice in a run, and a round has at most one batch for each source. Once the run has recorded a key as wanted, that key is never held back or lost, and its answer never changes.
- A batch is accepted exactly when the run sent one just like it, it hasn't been returned, and `answer` has a value for each key. Otherwise the refusal gives the right reason, and nothing changes.
- A batch or an id from a run with another number is refused, and changes nothing. A run's own ids are never refused as another's.
- `start` succeeds exactly when the script is one of the run's and each parameter has an argument. The job is then running, and is recorded with that script and those arguments. The contents of a list or a record among them are only tested.
- `cancel` says yes exactly when the job is running, and the job is then cancelled. Otherwise nothing changes. It never changes the outcome of a job that has ended.
- A cancelled job stays cancelled. That rests on a check at run time, which panics if a round would give a result or a fault to work that has already ended.
- After each round, the notes that parked jobs keep to save time hold at most 16 values for each of the run's keys, in all.

### Proved of single steps
A script is compiled to small steps, and these proofs cover one step at a time. It's only tested that a script is compiled to the right steps, and that they're run in turn on the right operands.

- Arithmetic and comparisons give the exact value or the right fault, and a decided branch goes the right way, if the script didn't build the operands.
- A lookup gives the answer that's recorded for its key. It only waits if there's none yet, and only faults if the key was given up on or isn't an int or a text. It only asks for a key that it knows, and puts a new one on a list that loses none. A joined text finds no answer but that of the equal text. Recording the answers, and the keys on that list, is only tested.
- An undecided branch takes neither arm. Looking ahead goes on from a point that the script can't finish without reaching, and whatever may be assigned on the way counts as missing. The shortcuts that later rounds take are only tested.
- A value that's saved for a parked job comes back the same, unless the script built it, and looking ahead doesn't change it. That the right values are saved is only tested.
- If `list_of`, `record_of`, `append`, `first` or `join` gives a value, it has the right parts in the right order. If a sort builds a list, that's in order, is as long as the old one and has each of its items. Ties and repeats in a sort are only tested.
- Building a value changes no other variable that the compiler has marked as in use.
- A join of texts and ints is too large exactly when it would have 1,000,000 bytes or more. The weight and depth that are counted for a built list or record are within the limits. That they're counted rightly is only tested.

### Only tested
Everything else is only tested, including these promises about whole scripts. They have examples, and most have random scripts that are compared with plain interpreters.

- Each job gets the result or the fault that it would get alone, even when jobs start late and batches come back out of order.
- A key is sent only if the script will want it, or else fault, whatever the missing answers are. Each round has all the keys that "What shares a round" allows, in the order that running every job from the top would find them.
- A built value behaves as one from the host would, and is too large just when the limits say.
- No key is sent for a cancelled job, it doesn't keep the run from being done, and the other jobs still get their results.
- A run's number changes no batch or result, and nothing panics if two runs with the same number are mixed up.
- A parked job stays small, and one that's waiting for up to 64 batches is run again just when one of them is returned. What a job drops or builds while it's looking ahead is freed, and so is what was parked for a cancelled job.

The runtime also checks its indexes, its counts and the keys of each batch as it runs. A failed check panics.

## Changing it
INTERNALS.md explains how the runtime works and where its tests are. NOTES.md has the rules that it must keep, and its finer points.
