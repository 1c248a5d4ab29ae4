test "values come back as they were stored, whatever is stored after them" (values: List<Value>) {
  var heap = Heap.new()
  words = values.map(value => heap.store(value))
  expect words.map(word => heap.load(word)) == values
}

test "two texts have the same id only if they're equal" (a: Text, b: Text) {
  var heap = Heap.new()
  first = heap.intern(a)
  expect (heap.intern(b) == first) == (a == b)
  expect heap.intern(a) == first
}

test "a field is the first one with its name, or nothing" {
  var heap = Heap.new()
  word = heap.store(:record([("a", :list([:int(7)])), ("b", :int(1)), ("b", :int(2))]))
  b = heap.intern("b")
  c = heap.intern("c")
  expect heap.field(word.bits, b) == words.int(1)
  expect heap.field(word.bits, c) == words.nothing
}

test "records with the same names share a shape" {
  var heap = Heap.new()
  for n in 0..3 {
    _ = heap.store(:record([("id", :int(n)), ("bag", :record([("kg", :int(n))]))]))
  }

  expect heap.shapes.size == 2
}
