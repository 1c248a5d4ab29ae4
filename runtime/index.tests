// Keys whose hashes are equal if they're in the same group.
data Grouped { number: Int, group: u64 }

Grouped is Hashed {
  fn hash(self) -> u64 { mix(@group, 0) }
}

fn expect_same_as_set(keys: [Grouped]) -> Index<Grouped> {
  var index = Index<Grouped>.new(), set = Set<Grouped>()
  for key in keys + keys {
    expect index.position(key, at => set.key_at(at)) == set.position(key)
    position = index.position_or_insert(key, at => set.key_at(at))
    set.add(key)
    expect set.position(key) == position and index.size == set.size
  }

  index
}

test "an index numbers its keys as a Set does" (keys: List<Grouped>) {
  _ = expect_same_as_set(keys)
}

test "keys that all collide go in the Map, and others don't" {
  groups = each(1, 1000)
  index =
    expect_same_as_set(List.filled_by(1000, n => Grouped { number: n, group: u64(n % groups) }))
  expect index.crowded.size == if groups == 1 { 1000 - max_probes } else { 0 }
}
