// Works out how to get past a branch that can't be decided yet.

import ./bytecode { Address, Op, Register, Skip }

// The ops behind a branch are those that may run after it and before its ways are sure to meet.
// They start as the ones that it jumps over, and grow to take in wherever those jump to. So a jump
// to the next pass puts the rest of this pass behind the branch, and a jump out of a loop takes in
// the loop's `repeat`, and with it the whole loop.
pub fn skip_for(code: [Op], branch: Size) -> Skip {
  var written = Set<Register>()
  var start = branch, end = branch + 1  // The ops that are known to be behind it.
  var low = branch, high = branch       // Those of them that have been read.
  while high < end or low > start {
    at = if high < end { high } else { low - 1 }
    (low, high) = (min(low, at), max(high, at + 1))
    op = code[at]

    // If the script may stop here, all the rest of it is behind the branch.
    if op is :stop { return Skip { to: Address(code.size - 1), unknown: [] } }
    written.extend(op.written())
    if op.target() is some(target) { (start, end) = (min(start, target), max(end, target)) }
  }

  Skip { to: Address(end), unknown: written.into_list() }
}
