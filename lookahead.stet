// A bytecode runtime for scripts that batch their lookups.
//
// Build scripts with the calls in lookahead/script, load them into a Run and start any number of
// jobs. Then answer each round's batches until the run is done.

pub module

import ./runtime/bytecode { Place }
import ./runtime/compiler
import ./runtime/faults
import ./runtime/jobs { Job, Jobs }
import ./runtime/lots { Lots }
import ./runtime/parking { Lot }
import ./runtime/tasks { Ending }
import ./runtime/values
import ./runtime/world { World }
import ./script { Script }

pub type Value = values.Value
pub type Key = values.Key
pub type Fault = faults.Fault
pub type Need = faults.Need
pub type Kind = faults.Kind
pub type InvalidScript = compiler.InvalidScript

// Jobs that share their lookups. It keeps every argument, answer and result until it's dropped. It
// can't be copied, since both copies would ask for the same keys.
pub unique type Run {
  world: World,
  lots: Lots = Lots.new(),
  jobs: Jobs = Jobs.new(),
  max_loop_passes: Int,
}
  claim every method { @number() == (old self).number() }
  claim every method except [next_round] { @sent() == (old self).sent() }
  claim every method except [answer, give_up] { @returned() == (old self).returned() }
  // An id that's good stays good.
  claim every method {
    every id: ScriptId {
      if (old self).has_script(id) { @has_script(id) }
    }
  }
  claim every method {
    every id: JobId {
      if (old self).has_job(id) { @has_job(id) }
    }
  }
  // A job that has been cancelled stays cancelled.
  claim every method {
    every id: JobId {
      if (old self).has_job(id) and (old self).ending(id) is :cancelled {
        @ending(id) is :cancelled
      }
    }
  }

// The number that the host gave to `Run.new`.
pub spec fn Run.number(self) -> Int { @world.run_number }

// Every batch that `next_round` has returned, in order.
pub spec fn Run.sent(self) -> [Batch] { @world.sent }

// Every batch that `answer` or `give_up` has accepted.
pub spec fn Run.returned(self) -> [Batch] { @world.returned }

pub spec fn Run.awaits(self, batch: Batch) -> Bool {
  @sent().has(batch) and not @returned().has(batch)
}

// These two are only for the run that returned them.
pub type ScriptId { run_number: Int, number: u32 }
pub type JobId { run_number: Int, job: Job }

fn Run.has_script(self, id: ScriptId) -> Bool {
  id.run_number == @world.run_number and id.number < @lots.all.size
}

fn Run.has_job(self, id: JobId) -> Bool {
  id.run_number == @world.run_number and @jobs.has(id.job, @lots)
}

fn Run.ending(self, id: JobId) -> Ending { @jobs.ending(id.job, @lots) }

// The `keys` that a round wants from one data `source`. No other batch of the run has any of them.
// Its `run_number` says which run to return it to.
pub type Batch = world.Batch

// A finished job's result is the values that it emitted.
pub type Outcome = running | finished(List<Value>) | faulted(Fault) | cancelled

pub data WrongArgumentCount { expected: Size, given: Size }

// `start`, `cancel` and `outcome` only ever give `not_from_this_run`.
pub type Refusal = world.Refusal

// A job faults if its loops complete more than `max_loop_passes` passes in all. That's what ends an
// endless loop, even one that's only met while looking ahead, so choose a number that you can
// afford.
//
// The run's `number` may be any int, such as its wave's. It refuses a batch or an id from a run
// with another number, but can't always tell its own from those of a run with the same one.
pub fn Run.new(max_loop_passes: Int, number: Int) -> Run {
  require max_loop_passes >= 0
  claim result.number() == number
  claim result.sent().is_empty() and result.returned().is_empty()

  Run { world: World.new(number), max_loop_passes }
}

// Compiles a script, which any number of jobs can then share.
pub fn Run.load(edit self, script: Script) -> ScriptId fails InvalidScript {
  claim if succeeds { result.run_number == @number() and @has_script(result) }

  number = @lots.load(compiler.compile(script, edit @world))
  ScriptId { run_number: @world.run_number, number }
}

// Adds a job, which takes its first turn in the next round.
pub fn Run.start(edit self, script: ScriptId, arguments: [Value]) -> JobId
    fails Refusal | WrongArgumentCount {
  claim succeeds
    == ((old self).has_script(script)
      and arguments.size == (old @lots.all)[script.number].tasks.parameter_count)
  claim (fails Refusal.not_from_this_run) == not (old self).has_script(script)
  claim if script.run_number != @number() { fails Refusal.not_from_this_run }
  claim if fails { identical(self, old self) }
  claim if succeeds { result.run_number == @number() and @has_job(result) }
  claim if succeeds { @ending(result) is :running }

  // The job is given a task of its own script, with its own arguments.
  claim if succeeds {
    words = @lots.all[script.number].tasks.all[result.job.task]
    result.job.script == script.number
      and words.size == arguments.size
      and every at, word in words { @world.heap.is_word_of(word, arguments[at]) }
  }

  if not @has_script(script) { fail Refusal.not_from_this_run }
  expected = @lots.all[script.number].tasks.parameter_count
  if arguments.size != expected { fail WrongArgumentCount { expected, given: arguments.size } }

  start = Place { at: 0, passes_left: @max_loop_passes }
  task = @lots.add_job(script.number, start, @world.store_each(arguments))
  JobId { run_number: @world.run_number, job: @jobs.add(script.number, task) }
}

// Runs every job as far as it can go, and returns one batch for each source that has new keys.
// Earlier batches may still be out, and their keys aren't asked for again.
pub fn Run.next_round(edit self) -> List<Batch> {
  claim @sent() == (old self).sent() + result
  claim every batch in result { batch.run_number == @number() }

  // No source is asked for the same key twice in a run.
  claim world.has_no_key_twice((old self).sent() + result)

  // A source gets at most one batch, and no key that has joined a ledger is held back.
  claim world.has_no_source_twice(result) and @world.has_sent_all()

  // However many jobs are parked, their notes take at most 16 cells for each of the run's keys.
  claim @lots.all.sum(Lot.notes_size) <= 16 * (old @world).key_count()

  @jobs.begin_round()
  @lots.take_turns(edit @world)
  @world.send_all()
}

// Returns a batch, with an answer for each of its keys, in the same order.
pub fn Run.answer(edit self, batch: Batch, answers: [Value]) fails Refusal {
  claim succeeds == ((old self).awaits(batch) and answers.size == batch.keys.size)
  claim (fails :not_from_this_run) == not @sent().has(batch)
  claim if batch.run_number != @number() { fails :not_from_this_run }
  claim (fails :already_returned) == (old self).returned().has(batch)
  claim if fails { identical(self, old self) }
  claim if succeeds { @returned() == (old self).returned() + [batch] }

  @lots.ring(@world.answer(batch, answers))
}

// Returns a batch that the host couldn't fetch. Its keys aren't asked for again, and a job faults
// if it reaches a lookup of one. To retry, keep the batch and `answer` it later instead.
pub fn Run.give_up(edit self, batch: Batch) fails Refusal {
  claim succeeds == (old self).awaits(batch)
  claim (fails :not_from_this_run) == not @sent().has(batch)
  claim if batch.run_number != @number() { fails :not_from_this_run }
  claim (fails :already_returned) == (old self).returned().has(batch)
  claim if fails { identical(self, old self) }
  claim if succeeds { @returned() == (old self).returned() + [batch] }

  @lots.ring(@world.give_up(batch))
}

// Cancels a job and returns true, if its outcome is `running`. Otherwise it changes nothing.
// Batches that are out can still be returned, even if no job needs them now.
pub fn Run.cancel(edit self, id: JobId) -> Bool fails Refusal {
  claim if (old self).has_job(id) { succeeds } else { fails :not_from_this_run }
  claim if id.run_number != @number() { fails :not_from_this_run }
  claim if succeeds { result == ((old self).ending(id) is :running) }
  claim if succeeds and result { @ending(id) is :cancelled } else { identical(self, old self) }

  // No job loses an outcome that it had. A result's values are in the world.
  claim identical(@world, old @world)
  claim every other: JobId {
    if (old self).has_job(other) and (old self).ending(other) is not :running {
      @ending(other) == (old self).ending(other)
    }
  }

  if not @has_job(id) { fail :not_from_this_run }
  @jobs.cancel(id.job, edit @lots)
}

// Whether every job has finished, faulted or been cancelled.
pub fn Run.is_done(self) -> Bool { @jobs.are_done(@lots) }

pub fn Run.outcome(self, id: JobId) -> Outcome fails Refusal {
  claim if @has_job(id) { succeeds } else { fails :not_from_this_run }
  claim if id.run_number != @number() { fails :not_from_this_run }
  claim if succeeds {
    match @ending(id) {
      :running => result is :running
      :finished(list) => result is :finished(values) and values == @world.load_result(list)
      :faulted(fault) => result == :faulted(fault)
      :cancelled => result is :cancelled
    }
  }

  if not @has_job(id) { fail :not_from_this_run }
  match @ending(id) {
    :running => :running
    :finished(list) => :finished(@world.load_result(list))
    :faulted(fault) => :faulted(fault)
    :cancelled => :cancelled
  }
}

pub WrongArgumentCount is Shown {
  fn text(self) -> Text {
    "the script takes {@expected.with_noun("argument", "arguments")}, but was given {@given}"
  }
}
