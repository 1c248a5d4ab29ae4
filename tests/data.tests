// Made-up data sources for the generated tests.

import lookahead { Batch, Key, Run, Value }
import random

pub data Request { source: Text, key: Key }

// Each seed gives different answers, except to the requests in `fixed`.
pub data Data { seed: u64, fixed: Map<Request, Value?> = Map() }

// Returns none if the source is down.
pub fn Data.fetch(self, request: Request) -> Value? {
  if @fixed.get(request) is some(answer) { return answer }

  var seed = @seed
  for byte in "{request}".bytes { seed = seed *% 31 +% u64(byte) }
  var rng = random.new(seed)
  match request.source {
    "ints" => :int(rng.below(20))
    "flags" => :bool(rng.chance(0.5))
    "lists" => :list(List.filled_by(rng.below(5), _ => :int(rng.below(20))))
    "rows" => match rng.below(100) {
      0 => :nothing
      1..=30 => :record([("name", :text("n{rng.below(5)}")), ("n", :int(rng.below(20)))])
      else => :record([("n", :int(rng.below(20))), ("name", :text("n{rng.below(5)}"))])
    }
    else => none
  }
}

pub fn requests_in(batch: Batch) -> List<Request> {
  batch.keys.map(key => Request { source: batch.source, key })
}

pub fn Data.serve(self, edit run: Run, batch: Batch) {
  answers = requests_in(batch).filter_map(request => @fetch(request))
  if answers.is_empty() { run.give_up(batch) } else { run.answer(batch, answers) }
}
