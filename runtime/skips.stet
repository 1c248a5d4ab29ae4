// Works out how to get past a branch that can't be decided yet.

import ./bytecode { Address, Op, Register, Skip }

// Follows every way on from a branch until they've all met. The ops that are passed on the way are
// the ones behind the branch. So a jump to the next pass puts the rest of this pass behind it, and
// a jump out of a loop puts the loop's `repeat` there, and with it all the later passes.
pub fn skip_for(code: [Op], branch: Address) -> Skip {
  var written = Set<Register>(), seen = Set.of([branch]), ways = Heap<Address>(), at = branch
  loop {
    op = code[at]

    // If the script may stop here, all the rest of it is behind the branch.
    if op.code is :stop { return Skip { to: Address(code.size - 1), unknown: [] } }

    written.extend(op.written())
    for next in op.successors(at) {
      if seen.add(next) { ways.push(next, is_earlier) }
    }

    // The way that's furthest back goes first, so that none runs past the meeting point.
    at = ways.pop(is_earlier) else panic("every op can reach a stop")
    if ways.is_empty() { return Skip { to: at, unknown: written.into_list() } }
  }
}

fn is_earlier(a: Address, b: Address) -> Bool { a < b }
