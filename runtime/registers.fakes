// Lets other modules' tests see how many built values the registers are keeping.
pub fn built_count(registers: Registers) -> Int {
  registers.built.count(item => item is not :plain(_))
}
