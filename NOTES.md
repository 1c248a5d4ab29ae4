# Notes

## Open questions
None.

## Rules that must always hold
1. My script gives the same result, or the same fault, as if it had run alone with immediate answers.
2. My data sources are never asked for the same key twice in one run, whichever scripts want it.
3. A lookup behind a branch that isn't decided yet is never sent.
4. Lookups that don't depend on each other share a round, even in a loop, and even after a branch that isn't decided yet. Each source gets one batch in a round.
5. A parked job takes little memory, however many lookups it's waiting for. Notes that only save time are bounded by the run's keys.
6. A batch that I return wrongly, or a batch or an id from a run with another number, is refused and changes nothing, so the run gives the same batches and results as without it. No batch or id causes a panic, even one from a run with the same number.
7. A value that my script builds behaves just as an equal one from the host would, also as a key. Building never changes a value that a variable, another job or a result already holds.
8. No new list, record or text weighs over 1,000,000 or is over 100 deep. The job faults instead.
9. Between rounds, a run keeps a built value only if it's a key, or a parked job or a result holds it. So all that a job builds while it's looking ahead is freed, except the keys that it sends. Values that it has dropped don't pile up even within one round. What was parked for a cancelled job is freed by the end of the next round, unless an alike job still needs it.
10. Once a job is cancelled, it stays cancelled, and no later round sends a key for its sake. Cancelling never takes away an outcome that I could already read.
11. A job that's waiting for a few batches isn't run again until one of them is returned, however many others come and go.

## Other rules
- A job that's going to fault may first send even all of a later loop's keys. A job that doesn't fault never asks for a spare key.
- A job that faults has no result: what it emitted before the fault is dropped.
- A script is refused when it's loaded if it uses a name that isn't in scope, declares one that is, repeats a name in a record that it builds, or has `next_pass` or `leave_loop` outside a loop.
- An expression that builds a value works out all its operands, left to right, and then checks them in that order. An operand of the wrong kind is reported before a value that's too large. Only the value that's given has to fit, so `first` can take a few items of an answer that's over the limits, but not all of them.
- A sort's fault says that it needed a record if the item isn't one, and otherwise that it needed an int. If an answer's record repeats a name, a sort reads the first field that has it, and all of them count toward its weight.
- A missing part weighs 1 while a job is looking ahead. If a value is too large even so, the job is sure to fault, and looks no further.
- A pass counts toward `max_loop_passes` when it reaches the end of its body or a `next_pass`. One that ends in `leave_loop` or `stop` doesn't.
- A batch's keys are in the order that they're first wanted: by scripts in the order that they were loaded, and then by jobs in the order that they were started. Alike jobs keep the place of the first until all of them are cancelled. One that starts after that has a place of its own.
- A job is running, and so can be cancelled, until it has had a round, even if an alike job has already ended.
- Cancelling a job takes back none of its keys. Other jobs get those answers, or fault if they were given up on.
- A batch is returned whole and once, by `answer` or by `give_up`. A key that was given up on stays failed for the rest of the run.
- A run holds fewer than 2^32 jobs, texts, and keys of any one source. Scripts and the host's values can nest as deeply as the stack allows, which is over 10,000 levels in a program. Going past either limit panics.
