// A list whose copies share their items, so that it's cheap to copy one and then add to it.
//
// It's a shallow tree. Adding an item only copies the nodes on the way to it that are shared.

// The most items or children that a node has.
const width = 32

pub type Rope<T: Copy + Owned> {
  pub readonly size: Size,
  // How many items each child has, except the last. It's 1 in a leaf, which has its own items.
  span: Size,
  items: List<T>,
  children: List<Frozen<Rope<T>>>,
}

pub fn Rope.new() -> Rope<T> { Rope { size: 0, span: 1, items: [], children: [] } }

// allow(may-not-terminate): each time that this comes back to itself, it's for a child.
pub fn Rope.get(self, at: Int) -> T {
  if @span == 1 { @items[at] } else { @children[at / @span].get(at % @span) }
}

// allow(may-not-terminate): each time that this comes back to itself, it's for a child.
pub fn Rope.push(edit self, take item: T) {
  if @size == @span * width {
    full = replace(edit self, Rope.new())
    self = Rope { size: full.size, span: full.size, items: [], children: [Frozen.of(full)] }
  }

  if @span == 1 {
    @items.push(item)
  } else {
    if @size == @span * @children.size { @children.push(Frozen.of(Rope.new())) }
    @children[@children.size - 1].edit_value(last => last.push(item))
  }

  @size += 1
}
