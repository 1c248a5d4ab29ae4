fn items_of(rope: Rope<Int>) -> List<Int> { List.filled_by(rope.size, at => rope.get(at)) }

test "a rope holds what a plain list would, and adding to a copy leaves the original alone" {
  size = each(0, 1, width, width * width, width * width * width) + each(0, 1, width - 1, width)
  var rope = Rope<Int>.new()
  for n in 0..size { rope.push(n) }

  var longer = copy rope
  longer.push(-1)
  rope.push(-2)
  numbers = List.filled_by(size, n => n)
  expect items_of(longer) == numbers + [-1] and items_of(rope) == numbers + [-2]
}
