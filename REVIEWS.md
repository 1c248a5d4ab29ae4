# Reviews

## 2027-01-07, of 4eb6d9c
**No bug was found:** no wrong result, wrong batch, lost outcome or panic. Some loads are slow, and are listed below for the owner.

### What was tried
- README.md's first example, from another project that added the package with `stet add`.
- About 60,000 runs of scripts from a new generator, compared batch for batch with the plain run in tests/. They had variables of every kind, long and nested loops, joined keys, ints at the edges of the packed forms, late batches and cancels. So were 96,000 runs from the project's own generators.
- Six runs of 160,000 ranking jobs, many alike, with up to 126,000 cancelled at random and batches back out of order. Answers were nested and had odd texts and extreme ints. Every outcome matched one worked out separately, no key came twice, and the batches were the same on 1 core and on 4.
- Sorts of up to 300,000 records with many ties and extreme ranks, a million starts and cancels of the same three orders, `max_loop_passes` at the largest int, and scripts and values 10,000 levels deep.
- The time of about 25 shapes of script and run, on 4 cores.

### For the owner to decide
Worst first. In 1 to 4 only the time is at issue, and `next` answers n + 1 for n.

1. **A long chain of lookups takes minutes if the script reads a value that it built.** README.md names this gap, but not its size. The time grows with the square of the chain's length. A chain of 50,000 passes of `assign("at", lookup("next", get("at")))` takes 0.06 s.
   - If each pass also appends `at` to a list, and a second loop then looks up each item, it takes **300 s**. With 10,000 passes it takes 10 s.
   - If the chain keeps its place in a record, by `assign("s", record_of([("at", lookup("next", get("s").field("at")))]))`, it takes **170 s**.
2. **Jobs that wait for a slow batch still cost time when other batches come back.** README.md says that a job sleeps until a batch that it's waiting for is returned, but it's also run again about once in every 63 batches. A comment in the code shows that this is deliberate. Park 200,000 different jobs on one batch of 50 keys, and leave that batch out.
   - The chain above then takes **90 s**, and 793 of its rounds are slow.
   - If other jobs use 64 sources in each round, every round takes 0.12 s.
3. **Putting a large answer in a built value is slow, even if it's never read.** 30,000 different jobs each follow a chain of 20 lookups, and in each pass build `record_of([("catalog", get("all")), ("at", get("at"))])`. If `all` is one shared answer of 100,000 two-field records, that takes **11 s**, and if it has one record, 0.4 s. README.md's costs don't mention this.
4. **`is_done` takes time in proportion to the number of scripts.** With 200,000 jobs that each have a script of their own, cancelling them in order and asking `is_done` after each takes **88 s**. README.md does say to load a script once and share it.
5. **With the same number on two runs, one's id cancels the other's job.** Each run starts one job, for "north" in the first and "south" in the second. Given the south job's id, the first says yes, cancels its north job and is done. README.md warns of this, and different numbers prevent it.
