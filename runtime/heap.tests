test "values come back as they were stored, whatever is stored after them" (values: List<Value>) {
  var heap = Heap.new()
  words = values.map(value => heap.store(value))
  expect words.map(word => heap.load(word)) == values
}

test "a field is the first one with its name, or nothing" {
  var heap = Heap.new()
  word = heap.store(:record([("a", :list([:int(7)])), ("b", :int(1)), ("b", :int(2))]))
  b = heap.texts.intern("b")
  c = heap.texts.intern("c")
  expect heap.field(word.bits, b) == words.int(1)
  expect heap.field(word.bits, c) == words.nothing
  for name in [b, c] {
    var known = FieldHint {}
    for _ in 0..2 {
      expect heap.hinted_field(word.bits, name, edit known) == heap.field(word.bits, name).pack()
    }
  }
}

test "records with the same names share a shape" {
  var heap = Heap.new()
  for n in 0..3 {
    _ = heap.store(:record([("id", :int(n)), ("bag", :record([("kg", :int(n))]))]))
  }

  expect heap.shapes.size == 2
}

test "a record isn't taken for the one before it, which has names of the same sizes" {
  long = "a name that's too long to pack"
  names: List<Text> = ["a", "b", "a", "{long}1", "{long}2"]
  values = names.map(name => Value.record([(name, :int(1)), ("z", :int(2))]))
  var heap = Heap.new()
  expect values.map(value => heap.store(value)).map(word => heap.load(word)) == values
}

fn expect_all_come_back(edit heap: Heap, values: [Value]) {
  var stored = List<Word>()
  heap.store_all(values, (at, word) => {
    expect at == stored.size
    stored.push(word)
  })

  expect stored.map(word => heap.load(word)) == values
}

test "values that go through drafts come back too, whether or not the heap has met their like" (
  values: List<Value>,
) {
  var heap = Heap.new()
  few = values.first_items(8)
  expect_all_come_back(edit heap, List.filled(draft_size, Value.nothing) + few + few)
  expect_all_come_back(edit heap, List.filled(draft_size, Value.nothing) + few + few)
}

test "so does a batch that takes several groups of drafts" {
  var heap = Heap.new()
  expect_all_come_back(edit heap, List.filled_by(draft_size * (drafts_at_once + 3) + 1, n => {
    tags = Value.list([:text("tag {n % 300}"), :text("a tag that's too long to pack {n % 300}")])
    :record([("id", :int(n << 20)), ("more", :record([("tags {n / 5000}", tags)]))])
  }))
}
