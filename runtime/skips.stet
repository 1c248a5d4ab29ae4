// Works out how to get past a branch that can't be decided yet.

import ./bytecode { Address, Op, Register, Skip }

// The ops behind a branch are those that may run after it and before its ways are sure to meet.
// They start as the ones that it jumps over, and grow to take in wherever those jump to.
pub fn skip_for(code: [Op], branch: Size) -> Skip {
  var written = Set<Register>(), at = branch, end = branch + 1
  while at < end {
    op = code[at]

    // If the script may stop here, all the rest of it is behind the branch.
    if op is :stop { return Skip { to: Address(code.size - 1), unknown: [] } }
    if op.written() is some(register) { written.add(register) }
    if op.target() is some(target) { end = max(end, Int(target)) }
    at += 1
  }

  Skip { to: Address(end), unknown: written.into_list() }
}
