# Reviews

## 2027-01-07, of 4eb6d9c
**No bug was found:** no wrong result, wrong batch, lost outcome or panic. Some loads are slow, and are listed below for the owner.

### What was tried
- README.md's first example, from another project that added the package with `stet add`.
- About 60,000 runs of scripts from a new generator, compared batch for batch with the plain run in tests/. They had variables of every kind, long and nested loops, joined keys, ints at the edges of the packed forms, late batches and cancels. So were 96,000 runs from the project's own generators.
- Six runs of 160,000 ranking jobs, many alike, with up to 126,000 cancelled at random and batches back out of order. Answers were nested and had odd texts and extreme ints. Every outcome matched one worked out separately, no key came twice, and the batches were the same on 1 core and on 4.
- Sorts of up to 300,000 records with many ties and extreme ranks, a million starts and cancels of the same three orders, `max_loop_passes` at the largest int, and scripts and values 10,000 levels deep.
- The time of about 25 shapes of script and run, on 4 cores.

### For the owner to decide
Worst first. In 1 to 4 only the time is at issue, and `next` answers n + 1 for n.

1. **A long chain of lookups takes minutes if the script reads a value that it built.** README.md names this gap, but not its size. The time grows with the square of the chain's length. A chain of 50,000 passes of `assign("at", lookup("next", get("at")))` takes 0.06 s.
   - If each pass also appends `at` to a list, and a second loop then looks up each item, it takes **300 s**. With 10,000 passes it takes 10 s.
   - If the chain keeps its place in a record, by `assign("s", record_of([("at", lookup("next", get("s").field("at")))]))`, it takes **170 s**.
2. **Jobs that wait for a slow batch still cost time when other batches come back.** README.md says that a job sleeps until a batch that it's waiting for is returned, but it's also run again about once in every 63 batches. A comment in the code shows that this is deliberate. Park 200,000 different jobs on one batch of 50 keys, and leave that batch out.
   - The chain above then takes **90 s**, and 793 of its rounds are slow.
   - If other jobs use 64 sources in each round, every round takes 0.12 s.
3. **Putting a large answer in a built value is slow, even if it's never read.** 30,000 different jobs each follow a chain of 20 lookups, and in each pass build `record_of([("catalog", get("all")), ("at", get("at"))])`. If `all` is one shared answer of 100,000 two-field records, that takes **11 s**, and if it has one record, 0.4 s. README.md's costs don't mention this.
4. **`is_done` takes time in proportion to the number of scripts.** With 200,000 jobs that each have a script of their own, cancelling them in order and asking `is_done` after each takes **88 s**. README.md does say to load a script once and share it.
5. **With the same number on two runs, one's id cancels the other's job.** Each run starts one job, for "north" in the first and "south" in the second. Given the south job's id, the first says yes, cancels its north job and is done. README.md warns of this, and different numbers prevent it.

## 2027-01-07, of a45648c
**One bug was found, and it's in the time that a job takes.** There was no wrong result, wrong batch, lost outcome or panic.

Below, `next` answers n + 1 for n, and each batch is answered before the next round unless it says otherwise.

### Bug: the order of a script's parameters turns 2 s into over 3 minutes
Start one job of this script, with `route` as [], `at` as 0 and `quick` as true, and `max_loop_passes` at 1,000,000.

```stet
Script {
  parameters: ["route", "at", "quick"],
  body: [
    for_range("n", int(0), int(50_000), [
      assign("at", lookup("next", get("at"))),
      assign("route", get("route").append(get("at"))),
    ]),
    emit(get("route")),
    when(get("quick"), [stop()]),
    emit(lookup("fees", int(1))),
  ],
}
```

- **The right answer** is the list of 1 to 50,000, in about 2 s. That's what the same script takes with its parameters as `["at", "route", "quick"]`. README.md gives 1.4 s for gathering such a chain, and warns of a script that reads inside a built value, which this one never does.
- **The program** gave that list after **204 s**. The time grows with the square of the chain's length: 1.9 s for 5,000 passes, and 7.4 s for 10,000. A wave of 1,000 jobs with 1,000 passes each takes 14 s, or 1.6 s in the other order.
- **A large key does it too, with no `stop`.** Replace the last two statements with `emit(lookup("rates", int(1_800_000_000_000_000_000)))`, which is a time in nanoseconds. That takes **200 s**. It takes 2 s in the other order, or with the key 1_800_000_000.
- A script with no parameters is slow in the same way if the list is its first `let`, and not if it's a later one.

### For the owner to decide
Worst first. README.md allows 1 and 2, since a round may cost a job as much as the rest of its script, but doesn't say how slow that can be.

1. **Counting the steps of a route takes it from 0.3 s to 2 minutes.** Each of 2,000 passes of a `for_range` looks up a list of distances, by a key that depends on the current stop. An inner `for_range` goes through 2,000 of them, and makes the nearest the next stop. That takes 0.27 s. If the passes are numbered by a variable of the script's own, with `assign("i", get("i").plus(int(1)))`, it takes **116 s**, or 108 s as a `repeat_while`. It builds no values.
2. **Two chains in one script take far longer than one.** One `for_range` has 50,000 passes of `assign("at", lookup("next", get("at")))`, and a second does the same for another variable, with other keys. That takes **42 s**, where one chain takes about 0.25 s.
3. **One sleeping job slows each round of another that has the same script.** By their arguments, the first job follows a chain of 20,000 lookups, and the second looks up 200,000 keys in a `for_range`. Leave that batch out until the chain has ended. The run takes **26 s**, or 0.07 s if the second job wants just one key.
4. **A round's peak memory grows with the jobs that want the same new keys.** 1,024 different jobs each add up the answers for the same 200,000 joined keys, such as "north-east/zone/7". The run peaks at **620 MB**, against 43 MB for one job. With int keys it's 260 MB. README.md gives no bound on the memory within a round.

### What was tried
- 24,000 random runs in which about one batch in eight stayed out for up to 240 rounds, or until nothing else could go on. Another 86,000 also had answers just within the limits on weight and depth, and 7,000 of their jobs ended in `too_large`. All matched the plain run in tests/, batch for batch.
- Runs of 150,000 jobs with answers and arguments of every shape, including repeated and empty names and texts with NULs, while a fifth of the batches were given up on. Every value came back as it was given, and just the right jobs faulted.
- 16 such runs of 30,000 jobs in concurrent tasks, and 1,000 runs of 3,000 one after another, which peaked at 10 MB.
- One run that stored 320 million list items, and so passed 2^28 cells. It took 1.7 GB, and every result was right.
- 300,000 jobs whose arguments were chosen to hash alike, with cancels and restarts, and 300,000 keys at each of 132 strides.
- Eleven kinds of expression and loop nested 10,000 deep, in `main` and in a task. The nested loops took about 4 s, and the rest under 0.02 s.
- The demo, and the time of about 30 more shapes of script, some with their variables in different orders.
