// What the programs in this folder share.

import unix { Process }

// Whether to run a load. A program runs them all, unless it's given the name of one.
pub fn is_wanted(name: Str) -> Bool { Env.args() is not [only] or only == name }

// The most memory that the program has had so far.
pub fn peak_megabytes() -> Int {
  :ok(_, _, bytes) = Process.resource_usage() else panic("the system didn't give the peak")
  bytes >> 20
}

pub type Stopwatch { name: Text, limit: Duration?, began: MonotonicTime, left_out: Duration = 0s }

// Prints how long some work took, and panics if that's over the limit.
pub fn measure<R, E>(name: Str, limit: Duration?, work: fn(edit Stopwatch) -> R fails E) -> R
    fails E {
  var watch = Stopwatch { name, limit, began: Clock.monotonic() }
  given = work(edit watch)
  Console.print("{name}: {watch.elapsed().ms()} ms, and a peak of {peak_megabytes()} MB so far")
  watch.check()
  given
}

// Work that could take minutes calls this as it goes, so that it fails sooner.
pub fn Stopwatch.check(self) {
  if @limit is some(limit) and @elapsed() > limit { panic("{@name} took too long") }
}

// Does the host's own part of the work, such as fetching, without counting its time.
pub fn Stopwatch.leave_out<R>(edit self, work: fn() -> R) -> R {
  began = Clock.monotonic()
  given = work()
  @left_out += Clock.monotonic() - began
  given
}

fn Stopwatch.elapsed(self) -> Duration { Clock.monotonic() - @began - @left_out }
