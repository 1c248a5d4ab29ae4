# Notes

## Open questions
None.

## Rules that must always hold
1. My script gives the same result, or the same fault, as if it had run alone with immediate answers.
2. My data sources are never asked for the same key twice in one run, whichever scripts want it.
3. A lookup behind a branch that isn't decided yet is never sent.
4. Lookups that don't depend on each other share a round, even in a loop, and even after a branch that isn't decided yet. Each source gets one batch in a round.
5. A parked script takes little memory, however many lookups it's waiting for. Notes that only save time are bounded by the run's keys, as README.md says.
6. If I return a batch wrongly, it's refused and changes nothing.
7. A batch or an id from a run with another number is always refused, and changes nothing.
8. Each of my runs gives the same batches and results, whatever I hand it by mistake from runs with other numbers.
9. No batch or id causes a panic, even one from a run with the same number.
10. A value that my script builds behaves just as an equal one from the host would, also as a key.
11. Building never changes a value that a variable, another job or a result already holds.
12. Nothing that a job builds while it's looking ahead stays in memory, except the keys that it sends.
13. No new list, record or text weighs over 1,000,000 or is over 100 deep. The job faults instead.
14. Values that a job has dropped don't pile up, even within one round. Between rounds, a run keeps a built value only if it's a key, or a parked job or a result holds it.
15. Once a job is cancelled, it stays cancelled, and no later round sends a key for its sake.
16. Cancelling never takes away an outcome that I could already read.
17. What was parked for a cancelled job is freed by the end of the next round, unless an alike job still needs it.
18. A job that's waiting for a few batches isn't run again until one of them is returned, however many others come and go.

## Other rules
- A fault that might happen isn't an undecided branch (rule 3). So a job that's going to fault may first send keys that come after the fault, even all of a later loop's. A job that doesn't fault never asks for a spare key.
- Held code isn't run, so its own branches stay undecided (rule 4), even one whose test is already known. README.md shows how to test a setting first.
- A script is refused when it's loaded if it uses a name that isn't in scope, declares one that is, repeats a name in a record that it builds, or has `next_pass` or `leave_loop` outside a loop.
- An operand of the wrong kind is reported before a value that's too large. Only the value that's given has to fit, so `first` can take a few items of an answer that's over the limits, but not all of them.
- A sort's fault says that it needed a record if the item isn't one, and otherwise that it needed an int. If an answer's record repeats a name, a sort reads the first field that has it, and all of them count toward its weight.
- A missing part weighs 1 while a job is looking ahead. If a value is too large even so, the job is sure to fault, and looks no further.
- A job that faults has no result: what it emitted before the fault is dropped.
- A pass counts toward `max_loop_passes` when it reaches the end of its body or a `next_pass`. One that ends in `leave_loop` or `stop` doesn't. The limit has no default, since SPEC.md gives none.
- A batch's keys are in the order that they're first wanted: by scripts in the order that they were loaded, and then by jobs in the order that they were started. Alike jobs, which are run once, keep the place of the first until all of them are cancelled, as the owner has settled. One that starts after that has a place of its own.
- There's no limit on all that a job emits or looks up. The owner has settled that `max_loop_passes` is enough.
- A job can be cancelled just while its outcome is `running`. That includes one that has had no round yet, even if an alike job has already ended.
- Cancelling a job takes back none of its keys. Their batches can still be returned, and other jobs get those answers, or fault if they were given up on.
- A batch is returned whole and once, by `answer` or by `give_up`. A key that was given up on stays failed for the rest of the run.
- A run holds fewer than 2^32 jobs, texts, and keys of any one source. Scripts and the host's values can nest as deeply as the stack allows, which is over 10,000 levels in a program. Going past either limit panics.
