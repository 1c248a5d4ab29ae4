// Made-up data sources for the generated tests.

import lookahead { Batch, Key, Run, Value }
import random { Rng }

pub data Request { source: Text, key: Key }

// Each seed gives different answers, except to the requests in `fixed`.
pub data Data { seed: u64, fixed: Map<Request, Value?> = Map() }

// Returns none if the source is down.
pub fn Data.fetch(self, request: Request) -> Value? {
  if @fixed.get(request) is some(answer) { return answer }

  var seed = @seed
  for byte in "{request}".bytes { seed = seed *% 31 +% u64(byte) }
  var rng = random.new(seed)
  match request.source {
    "ints" => :int(rng.below(20))
    "flags" => :bool(rng.chance(0.5))
    "lists" => :list(List.filled_by(rng.below(5), _ => :int(rng.below(20))))
    "rows" => match rng.below(100) {
      0 => :nothing
      1..=30 => :record([("name", :text("n{rng.below(5)}")), ("n", :int(rng.below(20)))])
      else => :record([("n", :int(rng.below(20))), ("name", :text("n{rng.below(5)}"))])
    }
    "teams" => :list(List.filled_by(rng.below(12), _ => any_id(edit rng)))
    "links" => {
      cost: Value = match rng.below(150) {
        0 => :nothing
        1 => :int(Int.max_value() - rng.below(20))
        2 => :int(1 << rng.below(63))
        else => :int(rng.below(20))
      }

      next = if rng.chance(0.3) { Value.nothing } else { any_id(edit rng) }
      :record([("cost", cost), ("next", next), ("is_open", :bool(rng.chance(0.8)))])
    }
    else => none
  }
}

// Ids are seldom equal, and come in every size and kind.
fn any_id(edit rng: Rng) -> Value {
  n = rng.below(3000)
  match rng.below(10) {
    0 => :int(-n)
    1 => :int((1 << rng.below(63)) - 1 + n % 3)
    2 => :text("{"é".repeat(n % 12)}{n}")
    else => :int(n)
  }
}

pub fn requests_in(batch: Batch) -> List<Request> {
  batch.keys.map(key => Request { source: batch.source, key })
}

pub fn Data.serve(self, edit run: Run, batch: Batch) {
  answers = requests_in(batch).filter_map(request => @fetch(request))
  if answers.is_empty() { run.give_up(batch) } else { run.answer(batch, answers) }
}
