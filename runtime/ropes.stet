// A list whose copies share their items, so that it's cheap to copy one and then add to it.
//
// It's a shallow tree. Adding an item only copies the nodes on the way to it that are shared.

// The most items or children that a node has.
const width = 32

pub type Rope<T: Copy + Owned> {
  pub readonly size: Size,
  // How many items each child has, except the last. It's 1 in a leaf, which has its own items.
  span: Size,
  items: List<T>,
  children: List<Frozen<Rope<T>>>,
  pub readonly all: ProofOnly<List<T>>,
}
  claim @all.size == @size and @span >= 1
  claim if @span == 1 { identical(@items, @all) }
  claim if @span > 1 {
    @children.size > 0
      and @size == @span * (@children.size - 1) + @children[@children.size - 1].size
      and @children[@children.size - 1].size <= @span
      and (every n in 0..@children.size - 1 { @children[n].size == @span })
      and every n, child in @children {
        every at, item in child.all { identical(@all.get(@span * n + at), some(item)) }
      }
  }

pub fn Rope.new() -> Rope<T> {
  claim result.all.is_empty()

  Rope { size: 0, span: 1, items: [], children: [], all: proof_only([]) }
}

// allow(may-not-terminate): each time that this comes back to itself, it's for a child.
pub fn Rope.get(self, at: Int) -> T {
  require 0 <= at < @size
  claim identical(result, @all[at])

  if @span == 1 { @items[at] } else { @children[at / @span].get(at % @span) }
}

// allow(may-not-terminate): each time that this comes back to itself, it's for a child.
pub fn Rope.push(edit self, take item: T) {
  claim identical(@all, old @all + [item])

  if @size == @span * width {
    full = replace(edit self, Rope.new())
    self = Rope {
      size: full.size,
      span: full.size,
      items: [],
      all: full.all,
      children: [Frozen.of(full)],
    }
  }

  @all = proof_only(@all + [item])
  if @span == 1 {
    @items.push(item)
  } else {
    if @size == @span * @children.size { @children.push(Frozen.of(Rope.new())) }
    @children[@children.size - 1].edit_value(last => last.push(item))
  }

  @size += 1
}
