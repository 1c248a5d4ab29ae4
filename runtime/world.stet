// What all the scripts of a run share.

import ./heap { Heap }
import ./ledger { Ledger }

// A source's number is its position in `ledgers`.
pub data World { heap: Heap = Heap.new(), ledgers: Map<Text, Ledger> = Map() }

pub fn World.source_number(edit self, name: Str) -> u32 {
  u32(@ledgers.position_or_insert(name, Ledger.new()))
}
