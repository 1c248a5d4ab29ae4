// Works out how to get past a branch that can't be decided yet.

part proofs/skips

import ./bytecode { Address, Op, Register, Skip }

// Whether a skip lands on the script's last op, or else on one that doesn't depend on the branch:
// however the script goes on from there, it can't stop before that op, and until then it only
// writes registers that the skip makes unknown.
pub spec fn is_safe(skip: Skip, code: [Op], branch: Int) -> Bool {
  skip.to == code.size - 1 or every way: List<Address> {
    if is_way_from(branch, way, code) and not way[1..].has(skip.to) {
      every at in way { is_harmless(code, at, skip.unknown) }
    }
  }
}

spec fn is_way_from(first: Int, way: [Address], code: [Op]) -> Bool {
  way.size > 0
    and way[0] == first
    and every n in 1..way.size { may_follow(code, way[n - 1], way[n]) }
}

spec fn may_follow(code: [Op], at: Address, next: Address) -> Bool {
  code.get(at) is some(op) and op.may_go_to(next, at)
}

spec fn is_harmless(code: [Op], at: Address, unknown: [Register]) -> Bool {
  code.get(at) is some(op)
    and op.code is not :stop
    and every register: Register { not op.may_write(register) or unknown.has(register) }
}

// Whether each Skip that has been worked out so far is safe.
spec fn are_safe(skips: [Skip?], code: [Op]) -> Bool {
  skips.size == code.size and every at, known in skips {
    if known is some(skip) { is_safe(skip, code, at) }
  }
}

// Returns each branch's Skip, at its address. `loop_tests` are the branches that end loops, with
// inner loops before outer ones.
pub fn skips_for(code: [Op], loop_tests: [Address]) -> List<Skip?> {
  claim are_safe(result, code)
  claim every at, op in code {
    if op.is_branch() { result[at] is not none }
  }

  // A way on from a branch goes forward, or else to the top of a loop. So in this order, it soon
  // comes to a branch whose Skip is known, and the ops behind that aren't gone through again.
  var skips = List<Skip?>.filled(code.size, none)
  for at in loop_tests { skips[at] = skip_for(code, skips, at) }

  for at, op in reverse code {
    if op.is_branch() and skips[at] is none { skips[at] = skip_for(code, skips, Address(at)) }
  }

  skips
}

// Follows every way on from a branch until they've all met. The ops that are passed on the way are
// the ones behind the branch. So a jump to the next pass puts the rest of this pass behind it, and
// a jump out of a loop puts the loop's `repeat` there, and with it all the later passes.
fn skip_for(code: [Op], skips: [Skip?], branch: Address) -> Skip {
  proved require are_safe(skips, code)
  claim is_safe(result, code, branch)

  var written = Set<Register>(), seen = Set.of([branch]), ways = Heap<Address>(), at = branch
  loop {
    invariant seen.has(branch) and (at == branch or is_passed(code, skips, branch, seen, written))
    invariant every other: Address {
      if seen.has(other) {
        other == at or ways.items().has(other) or is_passed(code, skips, other, seen, written)
      }
    }

    // If the script may stop here, all the rest of it is behind the branch.
    hop = hop_from(code, skips, at) else return Skip { to: Address(code.size - 1), unknown: [] }

    written.extend(hop.written)
    spec was_seen = seen
    spec were_open = ways.items()
    for done, next in hop.successors {
      invariant every other: Address {
        seen.has(other) == (was_seen.has(other) or hop.successors[..done].has(other))
      }

      invariant every other: Address {
        if were_open.has(other) or (seen.has(other) and not was_seen.has(other)) {
          ways.items().has(other)
        }
      }

      if seen.add(next) { ways.push(next, is_earlier) }
    }

    // The way that's furthest back goes first, so that none runs past the meeting point.
    at = ways.pop(is_earlier) else panic("every op can reach a stop")
    if ways.is_empty() {
      skip = Skip { to: at, unknown: written.keys() }
      proof no_way_escapes(code, skips, branch, skip, seen, written)
      return skip
    }
  }
}

fn is_earlier(a: Address, b: Address) -> Bool { a < b }

// One op, or a branch with all that's behind it.
data Hop { written: List<Register>, successors: List<Address> }

// Returns none if the script may stop there.
fn hop_from(code: [Op], skips: [Skip?], at: Address) -> Hop? {
  if skips[at] is some(skip) {
    if skip.to == code.size - 1 { return none }
    return Hop { written: skip.unknown, successors: [skip.to] }
  }

  op = code[at]
  if op.code is :stop { none } else { Hop { written: op.written(), successors: op.successors(at) } }
}
