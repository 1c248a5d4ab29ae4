// Why no way on from a branch gets past its Skip.

part of skips

// Whether a hop's registers and the ways on from it have been noted.
spec fn is_passed(
  code: [Op],
  skips: [Skip?],
  at: Address,
  seen: Set<Address>,
  written: Set<Register>,
) -> Bool {
  if skips.get(at) is some(some(skip)) {
    return skip.to != code.size - 1
      and seen.has(skip.to)
      and every register in skip.unknown { written.has(register) }
  }

  code.get(at) is some(op)
    and op.code is not :stop
    and (every register: Register { not op.may_write(register) or written.has(register) })
    and (every next: Address { not op.may_go_to(next, at) or seen.has(next) })
}

// Whether all that has been seen has been passed, except where the skip lands.
spec fn is_closed(
  code: [Op],
  skips: [Skip?],
  skip: Skip,
  seen: Set<Address>,
  written: Set<Register>,
) -> Bool {
  (every at: Address {
    not seen.has(at) or at == skip.to or is_passed(code, skips, at, seen, written)
  }) and every register: Register { written.has(register) == skip.unknown.has(register) }
}

proof fn no_way_escapes(
  code: [Op],
  skips: [Skip?],
  branch: Address,
  skip: Skip,
  seen: Set<Address>,
  written: Set<Register>,
) {
  require are_safe(skips, code), is_closed(code, skips, skip, seen, written)
  require is_passed(code, skips, branch, seen, written)
  claim is_safe(skip, code, branch)

  prove every way: List<Address> {
    if is_way_from(branch, way, code) and not way[1..].has(skip.to) {
      every at in way { is_harmless(code, at, skip.unknown) }
    }
  } by {
    way_is_harmless(code, skips, branch, way, skip, seen, written)
  }
}

// A way is harmless to the end of its first hop, and there it's at another that has been passed.
proof fn way_is_harmless(
  code: [Op],
  skips: [Skip?],
  first: Address,
  way: [Address],
  skip: Skip,
  seen: Set<Address>,
  written: Set<Register>,
) {
  require are_safe(skips, code), is_closed(code, skips, skip, seen, written)
  require is_passed(code, skips, first, seen, written)
  require is_way_from(first, way, code), not way[1..].has(skip.to)
  claim every at in way { is_harmless(code, at, skip.unknown) }

  if skips.get(first) is some(some(inner)) {
    end = 1 + (way[1..].find(inner.to) else way.size - 1)
    prove every at in way[..end] { is_harmless(code, at, inner.unknown) }
    if end < way.size {
      way_is_harmless(code, skips, inner.to, way[end..], skip, seen, written)
    }
  } else if way.size > 1 {
    way_is_harmless(code, skips, way[1], way[1..], skip, seen, written)
  }
}
