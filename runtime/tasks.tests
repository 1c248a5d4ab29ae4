// As a last argument, this gives the same digest whatever comes before it.
const colliding = words.int(Int.wrap(u64(0x9e37_79b9_7f4a_7c15)))

test "only equal arguments share a task" (pairs: List<(u8, u8)>) {
  var tasks = Tasks.new(2), seen = Set<List<Word>>()
  for (a, b) in pairs {
    arguments: List<Word> = [
      words.int(a % 3),
      Word { tag: if b > 9 { :text } else { :int }, bits: b % 5 },
    ]
    seen.add(arguments)
    expect seen.position(arguments) == tasks.find_or_add(arguments)
  }
}

test "arguments whose digests collide get tasks of their own" {
  expect digest(2, at => [words.int(1), colliding][at])
    == digest(2, at => [words.int(2), colliding][at])

  var tasks = Tasks.new(2)
  for n in 0..100 { expect tasks.find_or_add([words.int(n), colliding]) == n }
  for _ in 0..2 {
    expect tasks.find_or_add([words.int(1), words.int(1)]) == 100
  }
}
