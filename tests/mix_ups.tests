// Two runs take generated calls, in some of which the host uses the other run's batch or id.

import lookahead { Batch, JobId, Refusal, Run, ScriptId }
import lookahead/script { Script, emit, get, int, lookup }
import ./host { describe }

// A call's first u8 picks one of the scripts, jobs or batches that a run has returned.
type Call = load | next_round | use(Use)
type Use = start(u8, Bool) | cancel(u8) | outcome(u8) | answer(u8) | give_up(u8)

// Calls that go to both runs keep them alike. A Bool picks one of the two.
type Step = both(Call) | one(Bool, Call) | mix_up(Bool, Use)

data Held { scripts: List<ScriptId> = [], jobs: List<JobId> = [], batches: List<Batch> = [] }

// `log` has what each of the run's own calls gave.
type Wave { run: Run, held: Held = Held {}, log: List<Text> = [] }

// It begins with something of each kind to pick.
fn Wave.new(number: Int) -> Wave {
  var wave = Wave { run: Run.new(0, number) }
  for call in [Call.load, :use(:start(0, false)), :next_round] { wave.call(call) }
  wave
}

fn Wave.call(edit self, call: Call) {
  match call {
    :load => {
      body = [emit(int(@held.scripts.size)), emit(lookup("stores", get("store")))]
      @held.scripts.push(@run.load(Script { parameters: ["store"], body }))
    }
    :next_round => {
      batches = @run.next_round()
      @log.push(describe(batches))
      @held.batches.append(batches)
    }
    :use(use) => @log.push(@use(use, @held) catch Refusal(refusal) { "{refusal}" })
  }
}

fn Wave.use(edit self, use: Use, held: Held) -> Text {
  match use {
    :start(pick, is_new_store) => {
      store = if is_new_store { @held.jobs.size } else { 0 }
      @held.jobs.push(@run.start(held.scripts[pick % held.scripts.size], [:int(store)]))
    }
    :cancel(pick) => return "{@run.cancel(held.jobs[pick % held.jobs.size])}"
    :outcome(pick) => return "{@run.outcome(held.jobs[pick % held.jobs.size])}"
    :answer(pick) => {
      batch = held.batches[pick % held.batches.size]
      @run.answer(batch, batch.keys.map(_ => :int(@log.size)))
    }
    :give_up(pick) => @run.give_up(held.batches[pick % held.batches.size])
  }

  "accepted"
}

// Returns each run's log, which ends with a last round and the outcome of each of its jobs.
fn play(numbers: (Int, Int), steps: [Step], mix_up: fn(edit Wave, Use, Held)) -> List<List<Text>> {
  var waves = [Wave.new(numbers.0), Wave.new(numbers.1)]
  for step in steps {
    match step {
      :both(call) => for edit wave in waves { wave.call(call) }
      :one(side, call) => waves[Int(side)].call(call)
      :mix_up(side, use) => {
        theirs = copy waves[Int(not side)].held
        mix_up(edit waves[Int(side)], use, theirs)
      }
    }
  }

  for edit wave in waves {
    wave.call(:next_round)
    for job in wave.held.jobs { wave.log.push("{wave.run.outcome(job)}") }
  }

  waves.map(wave => wave.log)
}

test "whatever a run is handed from one with another number, it's refused and changes nothing" (
  number: Int,
  bit: u8,
  steps: List<Step>,
) {
  numbers = (number, Int.wrap(u64.wrap(number) ^ (1 << (bit % 64))))
  logs = play(numbers, steps, (edit wave, use, theirs) => {
    expect wave.use(use, theirs) fails Refusal.not_from_this_run
  })

  // Nor do the numbers themselves change anything.
  expect logs == play((0, 0), steps, (edit _, _, _) => {})
}

test "nothing from a run with the same number causes a panic" (number: Int, steps: List<Step>) {
  _ = play((number, number), steps, (edit wave, use, theirs) => {
    _ = wave.use(use, theirs) catch Refusal(_) {}
  })
}
