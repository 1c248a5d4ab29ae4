// Works out which lookups leave a scout nothing more to do in their pass, if they have no answer.

import ./bytecode { Address, Op, OuterLoop, Register, Shortcut, Skip }

// A longer way isn't followed, so that loading stays quick.
const max_steps = 64

pub fn shortcuts_for(code: [Op], skips: [Skip?], outer_loops: [OuterLoop]) -> List<Shortcut?> {
  var shortcuts = List<Shortcut?>.filled(code.size, none)
  for outer in outer_loops {
    carried = Set.of(outer.carried)
    for at in outer.head..outer.end {
      if code[at].code is :lookup {
        shortcuts[at] = shortcut_from(code, skips, outer, carried, at)
      }
    }
  }

  shortcuts
}

// Runs on from a lookup, knowing only that its answer and the carried variables are placeholders.
// It gives up at an op that would depend on the value of any other register.
fn shortcut_from(
  code: [Op],
  skips: [Skip?],
  outer: OuterLoop,
  carried: Set<Register>,
  lookup: Address,
) -> Shortcut? {
  var written = Set.of([code[lookup].to])
  var shortcut = Shortcut { ints: [], passes: 0 }
  var at = lookup + 1
  for _ in 0..max_steps {
    if at > outer.end { return none }
    op = code[at]
    is_left_unknown = written.has(op.left) or carried.has(op.left)
    is_right_unknown = written.has(op.right) or carried.has(op.right)
    match op.code {
      :stop | :list | :record | :join => return none
      :emit | :jump => {}
      :repeat => {
        shortcut.passes += 1
        if at == outer.end { return shortcut }
      }
      :move | :size | :field | :item | :append | :first | :sort | :lookup | :open_list | :if_true
          | :if_false => {
        if not is_left_unknown { return none }
      }
      :equal | :if_equal | :if_unequal => if not is_left_unknown and not is_right_unknown {
        return none
      }
      :add | :subtract | :multiply | :divide | :remainder | :less | :at_most | :greater | :at_least
          | :if_less | :if_at_most | :if_greater | :if_at_least | :next_item | :next_number => {
        if not is_left_unknown and not is_right_unknown { return none }
        if not is_left_unknown { shortcut.ints.push(op.left) }
      }
    }

    if skips[at] is some(skip) {
      written.extend(skip.unknown)
      at = skip.to
    } else {
      written.extend(op.written())
      at = op.successors(at)[0]
    }
  }

  none
}
