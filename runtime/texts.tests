fn expect_same_as_set(all: [Text]) {
  var texts = Texts.new(), set = Set<Text>()
  for text in all + all {
    expect texts.find(text) == set.position(text)
    set.add(text)
    expect set.position(text) == Int(texts.intern(text))
  }

  for id, text in set.keys() {
    expect texts.get(id) == text
    for other in all { expect texts.is_equal(id, other) == (text == other) }
  }
}

test "two texts have the same id only if they're equal" (all: List<Text>) {
  expect_same_as_set(all)
}

test "texts of every size are told apart by one byte, even a zero" {
  var all = List<Text>()
  for size in 0..=18 {
    all.push("\0".repeat(size))
    for at in 0..size { all.push("\0".repeat(at) + "a" + "\0".repeat(size - at - 1)) }
  }

  expect_same_as_set(all)
}
