// Whether each of a run's jobs is running, and whether they all are done.
//
// A job mostly has the ending of its task. Alike jobs share one, which makes two exceptions:
// - A job is *new* until the next round. It's running even if its task has ended.
// - A job may be cancelled alone, if its task has other jobs or has ended.

import ./lots { Lots }
import ./tasks { Ending }

// Jobs are numbered in the order that they start. The host keeps each in its JobId, so the run
// needs no list of them.
pub data Job { number: u32, script: u32, task: u32 }

pub type Jobs {
  pub readonly count: u32 = 0,
  // The jobs from this number on are new.
  first_new: u32 = 0,
  // How many of those haven't been cancelled.
  new_running_count: Int = 0,
  // It has all of each Job, since one from a run with the same number may match a job here in its
  // number alone.
  cancelled_alone: Set<Job> = Set(),
}
  claim @first_new <= @count and every job in @cancelled_alone { job.number < @count }

pub fn Jobs.new() -> Jobs { Jobs {} }

pub fn Jobs.add(edit self, script: u32, task: u32) -> Job {
  @count += 1
  @new_running_count += 1
  Job { number: @count - 1, script, task }
}

pub fn Jobs.begin_round(edit self) { (@first_new, @new_running_count) = (@count, 0) }

fn Jobs.is_new(self, job: Job) -> Bool { job.number >= @first_new }

// A job of a run with the same number may have any one part that's out of range.
pub fn Jobs.has(self, job: Job, lots: Lots) -> Bool {
  job.number < @count and lots.has_task(job.script, job.task)
}

pub inline fn Jobs.ending(self, job: Job, lots: Lots) -> Ending {
  of_task = lots.ending(job.script, job.task)
  if of_task is :cancelled or @cancelled_alone.has(job) { return :cancelled }
  if @is_new(job) { :running } else { of_task }
}

// Cancels a job and returns true, if it's running.
pub inline fn Jobs.cancel(edit self, job: Job, edit lots: Lots) -> Bool {
  proved require @has(job, lots)

  if @ending(job, lots) is not :running { return false }

  if not lots.cancel_job(job.script, job.task) { @cancelled_alone.put(job) }
  if @is_new(job) { @new_running_count -= 1 }
  true
}

// The count can only go below 0 if jobs of a run with the same number were cancelled here.
pub fn Jobs.are_done(self, lots: Lots) -> Bool {
  @new_running_count <= 0 and not lots.has_running_task()
}
