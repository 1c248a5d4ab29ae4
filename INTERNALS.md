# Inside the package
This page is for someone who will change the code. README.md says what the package does, and NOTES.md has the rules that it must keep.

## A round
`Run.next_round` gives a turn to each task that's new or has been woken. In its turn (`Parked.take_turn`), a task runs exactly as it would alone, up to its first unanswered lookup, and its frame is saved there. Then a scout runs on with placeholders, only to find more keys, so nothing that it computes can affect a result. The keys go into their sources' ledgers, and each ledger's new keys become a batch.

## Terms
The files are in runtime/.

| Term | What it is | Where |
|-|-|-|
| job | One call of `Run.start`, which is what the host sees and cancels. | jobs.stet |
| task | What the runtime runs. Alike jobs share one: they have the same script and arguments, none of which is a list or a record. | tasks.stet, parked.stet |
| lot | A loaded script and all of its tasks. | parking.stet, lots.stet |
| row | Up to 32 tasks of a lot, which take their turns on one thread. Each has a *seat* in it. | parking.stet |
| bell | A batch's number for waking tasks. It rings when the batch is returned. | bells.stet |
| world | What all the tasks share: the heap, the ledgers and the results. | world.stet |
| ledger | Every key that the run has wanted from one source, with its answer. | ledger.stet |
| heap | The texts, lists and records that last as long as the run, such as answers. | heap.stet |
| machine | The interpreter. It leaves the usual case of each op to a quick inner loop. | machine.stet, quick.stet |
| frame | The registers that hold a task's parameters, variables and partial results. | registers.stet |
| word | What a register holds: a tag and 64 bits. It's usually *packed* into one number, and is saved in a *cell*, which usually takes 4 bytes. | words.stet |
| placeholder | The word for a value that depends on an answer that hasn't come. | words.stet |
| marker | A word that's stored in place of a value to say something else, such as that a key is still awaited. | words.stet |
| built value | A list, record or text that a script made. It's outside the heap, so that it can be freed. | built.stet |
| outline | A built value's word, which only gives its kind, and its size if it's a list. | words.stet |
| scout | What looks ahead of a blocked task. | scouting.stet |
| skip | A scout's way past an undecided branch. | skips.stet |
| notes | What a scout leaves for the next one: a *lead* for each pass of a loop that still has an open key. | notes.stet |
| dead end | A state from which a scout is known to find nothing, so that it can turn back there. | dead_ends.stet |

## Where the checks are
- **tests/** tests the package through its public calls, as a host would. host.tests has the helpers that the examples share.
- **test/** has programs that run large loads, and check their results, time and memory. They're built and run on several cores, and only by `stet test --scripts`. measuring.stet has their helpers.
- **An x.tests beside an x.stet** tests that module from the inside, and an x.fakes lets other modules' tests look into it.
- **Claims** are beside the code. runtime/proofs/ has their longer arguments, and `stet prove` writes proofs/found/.

runtime/meaning.stet and the plain models in tests/ (alone.tests, sure.tests and plain.tests) say again what the runtime should do. Don't merge them with the code that they check, since one slip would then change both.
