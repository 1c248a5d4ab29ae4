import random { Rng }

// Some share a group and some don't.
const rows: List<RowId> = [(0, 0), (0, 1), (0, 31), (0, 32), (1, 0), (1, 95)].map(((lot, row)) => {
  RowId { lot: u32(lot), row: u32(row) }
})

const seats: List<Seats> = [1, 2, 1 << 31]
const bell_count = 200

// What one task is waiting for.
data Sleeper { row: RowId, seat: Seats, bells: Set<Bell> = Set(), is_stirred: Bool = false }

fn Sleeper.wakes(self, rung: Set<Bell>) -> Bool {
  @is_stirred or @bells.has_any(rung) or (@bells.size > 64 and not rung.is_empty())
}

fn any_of_the_bells(edit rng: Rng) -> Bell { u32(1 + rng.below(bell_count)) }

// Gives a turn to the rows that are due. Each task that wakes meets up to `most_met` bells.
fn expect_round(
  edit alarms: Alarms,
  edit waits: Map<RowId, Waits>,
  edit sleepers: [Sleeper],
  rung: Set<Bell>,
  edit rng: Rng,
  most_met: Int,
) {
  for bell in rung { alarms.ring(bell) }
  due = alarms.begin_round()
  expect due == rows.filter(row => sleepers.any(task => task.row == row and task.wakes(rung)))
  for row in due {
    edit own = waits.get_or_insert(row, Waits.new())
    stirred = sleepers.sum(task => if task.row == row and task.is_stirred { task.seat } else { 0 })
    awake = own.wake(alarms, u32(stirred))
    var awaits = Awaits.new()
    for edit task in sleepers {
      if task.row != row { continue }
      expect (awake & task.seat != 0) == task.wakes(rung)
      if not task.wakes(rung) { continue }

      count = rng.below(1 + if rng.chance(0.2) { most_met } else { min(most_met, 3) })
      met = List.filled_by(count, _ => any_of_the_bells(edit rng))
      awaits.clear()
      for bell in met { awaits.add(bell) }
      own.add(task.seat, awaits)
      (task.bells, task.is_stirred) = (Set.of(met), false)
    }

    alarms.update(row, edit own)
  }

  alarms.end_round()
}

test "just the tasks that await a bell are woken, and nothing is kept once none does" (seed: u64) {
  var rng = random.new(seed), alarms = Alarms.new(), waits = Map<RowId, Waits>()
  var sleepers = rows.flat_map(row => seats.map(seat => Sleeper { row, seat }))
  for round in 0..=40 {
    is_last = round == 40
    for edit task in sleepers {
      task.is_stirred = is_last or rng.chance(0.1)
      if task.is_stirred { alarms.stir(task.row) }
    }

    rung = Set.of(List.filled_by(rng.below(4), _ => any_of_the_bells(edit rng)))
    expect_round(
      edit alarms,
      edit waits,
      edit sleepers,
      rung,
      edit rng,
      if is_last { 0 } else { 120 },
    )
  }

  expect alarms.waiting.is_empty() and waits.all((_, own) => own.all.is_empty())
}

test after {
  any_bell        => 1
  u32.max_value() => 1
}
