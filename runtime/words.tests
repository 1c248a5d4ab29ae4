test "cells hold what a plain list would" (pushed: List<Word>, set: List<Word>) {
  var cells = Cells.new()
  first = cells.grow_by(set.size + 1)
  for word in pushed {
    cells.reserve(20)
    cells.push(word)
  }

  for at, word in reverse set { cells.set(first + at, word) }
  expect List.filled_by(cells.size(), at => cells.get(at)) == set + [int(0)] + pushed
}

test "a word is only wide if it has to be" {
  edge = 1 << narrow_bits
  number = each(-edge - 1, -edge, -1, edge - 1, edge, Int.min_value(), Int.max_value())
  var cells = Cells.new()
  cells.push(int(number))
  expect cells.get(0) == int(number) and cells.get_packed(0) == int(number).pack()
  expect cells.wide.is_empty() == (-edge <= number < edge)
}

test "a word whose bits fit comes back from its packed form" (any: Word) {
  edge = 1 << packed_bits
  for word in [any, int(-edge - 1), int(-edge), int(edge - 1), int(edge)] {
    expect if -edge <= word.bits < edge {
      unpack(word.pack()) == word
    } else {
      word.pack() == unpackable
    }
  }
}
