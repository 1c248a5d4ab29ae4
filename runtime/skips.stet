// Works out how to get past a branch that can't be decided yet.

import ./bytecode { Address, Op, Register, Skip }

// Whether a skip lands on the script's last op, or else on one that doesn't depend on the branch:
// however the script goes on from there, it can't stop before that op, and until then it only
// writes registers that the skip makes unknown.
pub spec fn is_safe(skip: Skip, code: [Op], branch: Int) -> Bool {
  skip.to == code.size - 1 or every way: List<Address> {
    if is_way_from(branch, way, code) and not way[1..].has(skip.to) {
      every at in way { is_harmless(code, at, skip.unknown) }
    }
  }
}

spec fn is_way_from(first: Int, way: [Address], code: [Op]) -> Bool {
  way.size > 0
    and way[0] == first
    and every n in 1..way.size { may_follow(code, way[n - 1], way[n]) }
}

spec fn may_follow(code: [Op], at: Address, next: Address) -> Bool {
  code.get(at) is some(op) and op.may_go_to(next, at)
}

spec fn is_harmless(code: [Op], at: Address, unknown: [Register]) -> Bool {
  code.get(at) is some(op)
    and op.code is not :stop
    and every register: Register { not op.may_write(register) or unknown.has(register) }
}

// Follows every way on from a branch until they've all met. The ops that are passed on the way are
// the ones behind the branch. So a jump to the next pass puts the rest of this pass behind it, and
// a jump out of a loop puts the loop's `repeat` there, and with it all the later passes.
pub fn skip_for(code: [Op], branch: Address) -> Skip {
  claim is_safe(result, code, branch)

  var written = Set<Register>(), seen = Set.of([branch]), ways = Heap<Address>(), at = branch
  loop {
    invariant seen.has(branch) and (at == branch or is_passed(code, branch, seen, written))
    invariant every other: Address {
      if seen.has(other) {
        other == at or ways.items().has(other) or is_passed(code, other, seen, written)
      }
    }

    op = code[at]

    // If the script may stop here, all the rest of it is behind the branch.
    if op.code is :stop { return Skip { to: Address(code.size - 1), unknown: [] } }

    written.extend(op.written())
    spec was_seen = seen
    spec were_open = ways.items()
    successors = op.successors(at)
    for done, next in successors {
      invariant every other: Address {
        seen.has(other) == (was_seen.has(other) or successors[..done].has(other))
      }

      invariant every other: Address {
        if were_open.has(other) or (seen.has(other) and not was_seen.has(other)) {
          ways.items().has(other)
        }
      }

      if seen.add(next) { ways.push(next, is_earlier) }
    }

    // The way that's furthest back goes first, so that none runs past the meeting point.
    at = ways.pop(is_earlier) else panic("every op can reach a stop")
    if ways.is_empty() {
      skip = Skip { to: at, unknown: written.keys() }
      proof no_way_escapes(code, branch, skip, seen, written)
      return skip
    }
  }
}

fn is_earlier(a: Address, b: Address) -> Bool { a < b }

// Whether an op's registers and the ways on from it have been noted.
spec fn is_passed(code: [Op], at: Address, seen: Set<Address>, written: Set<Register>) -> Bool {
  code.get(at) is some(op)
    and op.code is not :stop
    and (every register: Register { not op.may_write(register) or written.has(register) })
    and (every next: Address { not op.may_go_to(next, at) or seen.has(next) })
}

proof fn no_way_escapes(
  code: [Op],
  branch: Address,
  skip: Skip,
  seen: Set<Address>,
  written: Set<Register>,
) {
  require is_passed(code, branch, seen, written)
  require every at: Address {
    if seen.has(at) { at == skip.to or is_passed(code, at, seen, written) }
  }

  require every register: Register { written.has(register) == skip.unknown.has(register) }
  claim is_safe(skip, code, branch)

  prove every way: List<Address> {
    if is_way_from(branch, way, code) and not way[1..].has(skip.to) {
      every n in 0..way.size { is_passed(code, way[n], seen, written) }
    }
  }
}
