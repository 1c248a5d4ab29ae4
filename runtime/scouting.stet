// Looks ahead of a blocked script.
//
// A script takes each turn in two parts. It runs exactly as it would alone, up to the first lookup
// that has no answer. Then `look_ahead` carries on from there with placeholders, only to find the
// other keys that the script is going to want. All that the second part computes is thrown away, so
// it can't affect a result, and a parked script has nothing to remember but its place and its
// frame.

import ./bytecode { Program }
import ./dead_ends { DeadEnd, Trail }
import ./machine { Machine }
import ./world { World }

// Asks for every key that a blocked script is already sure to want. This overwrites its registers.
pub fn look_ahead(
  edit machine: Machine,
  program: Program,
  world: World,
  edit dead_end: Box<DeadEnd>?,
) {
  var trail = Trail.new(dead_end.take())
  loop {
    machine.step_over(program)
    trail.note_open_key()

    // The script will never get past a fault that's found here, so there's nothing more to ask for.
    // It's for `advance` to report, since a step on a placeholder may turn out to fault first.
    pause = machine.explore(program, world, edit trail) catch _ { break }
    if pause is :finished { break }
  }

  dead_end = trail.dead_end()
}
