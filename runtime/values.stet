// The data that passes between a host and its scripts.

// An argument, an answer to a lookup, or something that a script emits. Answer `nothing` for a key
// that has no row. If a record repeats a name, scripts see the first field that has it.
pub type Value =
  | nothing
  | bool(Bool)
  | int(Int)
  | text(Text)
  | list(List<Value>)
  | record(List<(Text, Value)>)

// What a script looks up in a data source.
pub type Key = int(Int) | text(Text)
