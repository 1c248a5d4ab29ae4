// Lets other modules' tests see how many built values the registers are keeping.
pub fn built_count(registers: Registers) -> Int {
  registers.built.count(item => item is not :plain(_))
}

// And all that's in a stash.
pub fn stashed_items(stash: Stash) -> [Item] { stash.emitted_then_built }
