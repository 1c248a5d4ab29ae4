test "cells hold what a plain list would" (pushed: List<Word>, set: List<Word>) {
  var cells = Cells.new()
  first = cells.grow_by(set.size + 1)
  for word in pushed { cells.push(word) }
  for at, word in reverse set { cells.set(first + at, word) }
  expect List.filled_by(cells.size(), at => cells.get(at)) == set + [nothing] + pushed
}

test "a word is only wide if it has to be" {
  edge = 1 << narrow_bits
  number = each(-edge - 1, -edge, -1, edge - 1, edge, Int.min_value(), Int.max_value())
  var cells = Cells.new()
  cells.push(int(number))
  expect cells.get(0) == int(number) and cells.get_count(0) == number
  expect cells.wide.is_empty() == (-edge <= number < edge)
}
