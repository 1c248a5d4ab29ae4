// How a sleeping task is woken.
//
// Each batch has a bell of its own, which rings when it's returned. A row of tasks lists the bells
// that they await, and the run lists the rows that await each bell. So a round goes straight to the
// rows that have something to do.

import sorted { SortedMap }

pub type Bell = u32

// This one rings along with every other. No batch has it.
pub const any_bell: Bell = 0

// Batches that are 2^32 apart share a bell, which at worst costs a needless turn.
pub fn after(bell: Bell) -> Bell { bell % u32.max_value() + 1 }

// A task that's waiting for more batches than this awaits `any_bell` instead, so that it stays
// small.
const most_awaited = 64

// The bells that one task has met in its turn.
pub type Awaits {
  bells: List<Bell> = [],
  // The last that it met of those with each remainder, or else `any_bell`. It saves most searches.
  recent: [Bell; most_awaited] = [any_bell; most_awaited],
}

pub fn Awaits.new() -> Awaits { Awaits {} }

pub fn Awaits.clear(edit self) {
  @bells.clear()
  @recent = [any_bell; most_awaited]
}

pub inline fn Awaits.add(edit self, bell: Bell) {
  last = replace(edit @recent[bell % most_awaited], bell)
  if last == bell or @bells.size > most_awaited { return }
  if last == any_bell or not @bells.has(bell) { @bells.push(bell) }
}

// A lot's position in the run, and then a row's position in that lot.
pub data RowId { lot: u32, row: u32 }

pub RowId is Ordered

// Some of a row's tasks, with a bit for each.
pub type Seats = u32

data Wait { bell: Bell, seats: Seats }

// The bells that one row's tasks await. Most often they await the same few.
pub type Waits {
  all: List<Wait> = [],
  // The run's Alarms have this many of the first. The rest are new in this turn.
  known_count: Size = 0,
}

pub fn Waits.new() -> Waits { Waits {} }

// Returns the tasks that are `stirred` or await a bell that has rung. Those no longer await any.
pub fn Waits.wake(edit self, alarms: Alarms, stirred: Seats) -> Seats {
  var awake = stirred
  for wait in @all {
    if alarms.has_rung(wait.bell) { awake |= wait.seats }
  }

  for edit wait in @all { wait.seats &= ~awake }
  awake
}

pub fn Waits.add(edit self, seat: Seats, awaits: Awaits) {
  if awaits.bells.size > most_awaited {
    _ = @add_bell(seat, any_bell, 0)
    return
  }

  // Tasks tend to meet their bells in the same order.
  var guess = 0
  for bell in awaits.bells { guess = @add_bell(seat, bell, guess) + 1 }
}

// Returns the bell's position.
inline fn Waits.add_bell(edit self, seat: Seats, bell: Bell, guess: Int) -> Int {
  at = if @all.get(guess)?.bell == bell {
    guess
  } else {
    @all.find_where(wait => wait.bell == bell) else @all.size
  }

  if at == @all.size { @all.push(Wait { bell, seats: 0 }) }
  @all[at].seats |= seat
  at
}

// Neighboring rows often await the same bells. So they're in groups of 32, with a bit for each.
type Members = u32

// Returns the first row of a row's group, and the row's own bit.
fn group_of(id: RowId) -> (RowId, Members) {
  (RowId { ..id, row: id.row / 32 * 32 }, u32(1) << (id.row % 32))
}

// Which rows are to have a turn.
pub type Alarms {
  waiting: SortedMap<(Bell, RowId), Members> = SortedMap.new(),
  // The rows that have one in the next round.
  due: SortedMap<RowId, Members> = SortedMap.new(),
  // The bells that have rung since the last round. They're in order while a round lasts.
  rung: List<Bell> = [],
}

pub fn Alarms.new() -> Alarms { Alarms {} }

pub fn Alarms.ring(edit self, bell: Bell) { @rung.push(bell) }

// Gives a row a turn in the next round, though no bell has rung for it.
pub fn Alarms.stir(edit self, row: RowId) {
  (group, bit) = group_of(row)
  @due.get_or_insert(group, 0) |= bit
}

// Returns the rows that have a turn in this round, in order.
pub fn Alarms.begin_round(edit self) -> List<RowId> {
  if not @rung.is_empty() { @rung.push(any_bell) }
  @rung.sort()
  for bell in @rung {
    for entry in @waiting.iter().at_least((bell, RowId { lot: 0, row: 0 })) {
      (awaited, group) = entry.key
      if awaited != bell { break }
      @due.get_or_insert(group, 0) |= entry.value
    }
  }

  var rows = List<RowId>()
  while @due.pop_first() is some(entry) {
    first = entry.key
    var members = entry.value
    while members != 0 {
      rows.push(RowId { ..first, row: first.row + u32(members.trailing_zeros()) })
      members &= members - 1
    }
  }

  rows
}

fn Alarms.has_rung(self, bell: Bell) -> Bool {
  @rung.get(@rung.partition_point(earlier => earlier < bell)) == bell
}

// Takes note of what a row awaits after its turn.
pub fn Alarms.update(edit self, row: RowId, edit waits: Waits) {
  (group, bit) = group_of(row)
  for at, wait in waits.all {
    if wait.seats != 0 and at < waits.known_count { continue }

    edit members = @waiting.get_or_insert((wait.bell, group), 0)
    members = if wait.seats == 0 { members & ~bit } else { members | bit }
    if members == 0 { _ = @waiting.remove((wait.bell, group)) }
  }

  waits.all.retain(wait => wait.seats != 0)
  if waits.all.size < waits.known_count / 2 { waits.all.shrink_to_fit() }
  waits.known_count = waits.all.size
}

pub fn Alarms.end_round(edit self) { @rung.clear() }
