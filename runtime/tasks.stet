// The work that one script's jobs need, and how it ended.
//
// A job's result follows from its arguments and the run's answers, which never change. So jobs
// with equal arguments are run once, as one task. That's cancelled when the last of them is.

import ./faults { Fault }
import ./index { Hashed, Index, mix }
import ./words { Cells, Word }

// A finished task's result is a list in the heap, whose word is stored as its ending.
pub type Ending = running | finished(Word) | faulted(Fault) | cancelled

// These are the words of the other endings. Each has a tag of its own.
const running_word = words.nothing
const cancelled_word = words.marker(0)
fn faulted_word(position_in_faults: Size) -> Word { words.int(position_in_faults) }

pub type Tasks {
  pub readonly parameter_count: Size,
  arguments: Cells = Cells.new(),
  index: Index<Digest> = Index.new(),
  // The index leads to the first task that had some arguments. If that was cancelled and they've
  // been given again, this leads from it to the latest.
  restarts: Map<Size, Size> = Map(),
  // Each task's Ending, as a word.
  endings: Cells = Cells.new(),
  faults: List<Fault> = [],
  pub readonly running_count: Int = 0,
  // How many jobs each running task has, besides one. It ends at the last that has been shared, so
  // jobs that are all different pay nothing for it.
  extra_jobs: List<u32> = [],
  // Each task's arguments.
  pub readonly all: ProofOnly<List<List<Word>>> = proof_only([]),
}
  // The cells hold each task's arguments and its ending.
  claim @endings.size() == @all.size and @arguments.size() == @all.size * @parameter_count
  claim every task, words in @all {
    words.size == @parameter_count and holds_at(@arguments, task * @parameter_count, words)
  }
  claim every task in 0..@all.size {
    @endings.word_at(task) is some(word) and (word.tag is not :int or 0 <= word.bits < @faults.size)
  }
  // A task keeps its number and its arguments.
  claim every method { (old @all).is_prefix_of(@all) }
  claim every method { @keeps_ended(old self) }

spec fn holds_at(cells: Cells, first: Int, words: [Word]) -> Bool {
  first + words.size <= cells.size()
    and every at, word in words { cells.word_at(first + at) == word }
}

// Whether each task that `before` had, except perhaps `changed`, has the same ending.
spec fn Tasks.keeps_endings(self, before: Tasks, changed: Int) -> Bool {
  every task in 0..before.all.size { task == changed or @ending(task) == before.ending(task) }
}

// An ending is final.
pub spec fn Tasks.keeps_ended(self, before: Tasks) -> Bool {
  before.all.size <= @all.size and every task in 0..before.all.size {
    before.ending(task) is :running or @ending(task) == before.ending(task)
  }
}

// Stands for a task's arguments in the index.
data Digest { bits: u64 }

Digest is Hashed {
  fn hash(self) -> u64 { @bits }
}

inline fn digest(count: Size, argument: fn(Int) -> Word) -> Digest {
  var bits: u64 = 0
  for at in 0..count {
    word = argument(at)
    bits = mix(u64.wrap(word.bits), bits +% u64(Int(word.tag)))
  }

  Digest { bits }
}

pub fn Tasks.new(parameter_count: Size) -> Tasks { Tasks { parameter_count } }

pub fn Tasks.size(self) -> Size { @endings.size() }

pub fn Tasks.argument(self, task: Size, at: Int) -> Word {
  @arguments.get(task * @parameter_count + at)
}

// Adds a job, and returns the number of its task.
pub fn Tasks.find_or_add(edit self, arguments: [Word]) -> Size {
  require arguments.size == @parameter_count

  // Jobs only share a task if all of their arguments are equal.
  claim @all.get(result) == arguments
  claim @all == old @all
    or (result == old @all.size and @all == old @all + [arguments] and @ending(result) is :running)
  claim @keeps_endings(old self, -1) and @ending(result) is not :cancelled

  count = arguments.size
  first = @index.position_or_insert(
    digest(count, at => arguments[at]),
    known => digest(count, at => @arguments.get(known * count + at)),
  )

  if first < @size() {
    task = @restarts.get(first) else first
    if count.all_below(at => @argument(task, at) == arguments[at]) {
      if @share(task) { return task }
      @restarts[first] = @size()
    }

    @index.pass_over()
  }

  @arguments.extend(arguments)
  @all = proof_only(@all + [arguments])
  @endings.push(running_word)
  @running_count += 1
  @size() - 1
}

// Gives a task one more job and returns true, unless it has been cancelled.
inline fn Tasks.share(edit self, task: Size) -> Bool {
  word = @endings.get(task)
  if word.tag == running_word.tag {
    @extra_jobs.grow_to(task + 1, 0)
    @extra_jobs[task] += 1
  }

  word.tag != cancelled_word.tag
}

// Takes one job from a task. If that leaves it running for nobody, this cancels it and returns
// true.
pub fn Tasks.cancel_job(edit self, task: Size) -> Bool {
  claim @all == old @all and @keeps_endings(old self, task)
  claim @ending(task) == if result { Ending.cancelled } else { (old self).ending(task) }

  if @ending(task) is not :running { return false }
  if task < @extra_jobs.size and @extra_jobs[task] > 0 {
    @extra_jobs[task] -= 1
    return false
  }

  @endings.set(task, cancelled_word)
  @running_count -= 1
  true
}

pub fn Tasks.finish(edit self, task: Size, emitted: Word) {
  require @ending(task) is :running, emitted.tag is :list
  claim @ending(task) == :finished(emitted) and @keeps_endings(old self, task)

  @endings.set(task, emitted)
  @running_count -= 1
}

pub fn Tasks.fault(edit self, task: Size, take fault: Fault) {
  require @ending(task) is :running
  claim @ending(task) == :faulted(fault) and @keeps_endings(old self, task)

  @endings.set(task, faulted_word(@faults.size))
  @faults.push(fault)
  @running_count -= 1
}

pub fn Tasks.ending(self, task: Size) -> Ending {
  word = @endings.get(task)
  if word.tag == running_word.tag { return :running }
  if word.tag == cancelled_word.tag { return :cancelled }
  if word.tag is :int { :faulted(@faults[word.bits]) } else { :finished(word) }
}
