// As a last argument, this gives the same digest whatever comes before it.
const colliding = words.int(Int.wrap(u64(0x9e37_79b9_7f4a_7c15)))

test "only equal arguments share a task" (pairs: List<(u8, u8)>) {
  var tasks = Tasks.new(2), seen = Set<List<Word>>()
  for (a, b) in pairs {
    arguments: List<Word> = [
      words.int(a % 3),
      Word { tag: if b > 9 { :text } else { :int }, bits: b % 5 },
    ]
    seen.add(arguments)
    expect seen.position(arguments) == tasks.find_or_add(arguments)
  }
}

test "arguments whose digests collide get tasks of their own" {
  expect digest(2, at => [words.int(1), colliding][at])
    == digest(2, at => [words.int(2), colliding][at])

  var tasks = Tasks.new(2)
  for n in 0..100 { expect tasks.find_or_add([words.int(n), colliding]) == n }
  for _ in 0..2 {
    expect tasks.find_or_add([words.int(1), words.int(1)]) == 100
  }
}

test "a task is only cancelled with its last job" {
  var tasks = Tasks.new(1)
  for n in [1, 2, 1, 1] { _ = tasks.find_or_add([words.int(n)]) }
  expect not tasks.cancel_job(0) and not tasks.cancel_job(0)
  expect tasks.ending(0) is :running and tasks.running_count == 2

  expect tasks.cancel_job(0)
  expect tasks.ending(0) is :cancelled and tasks.ending(1) is :running and tasks.running_count == 1
}

test "a task that has ended keeps its ending" {
  var tasks = Tasks.new(0)
  tasks.fault(tasks.find_or_add([]), :overflow)
  expect tasks.find_or_add([]) == 0
  for _ in 0..2 { expect not tasks.cancel_job(0) }
  expect tasks.ending(0) == :faulted(:overflow) and tasks.running_count == 0
}

// That's often enough for the index to grow, and for the equal digests to crowd it.
test "each time that a task is cancelled, the next jobs with its arguments share a new one" {
  var tasks = Tasks.new(1)
  for task in 0..300 {
    for _ in 0..2 { expect tasks.find_or_add([words.int(task % 3)]) == task }
    expect not tasks.cancel_job(task) and tasks.cancel_job(task)
  }
}

test "arguments that only collide with a cancelled task's don't take over from it" {
  var tasks = Tasks.new(2)
  expect tasks.cancel_job(tasks.find_or_add([words.int(1), colliding]))
  expect [2, 1, 2, 1].map(n => tasks.find_or_add([words.int(n), colliding])) == [1, 2, 3, 2]
}
