// The data that passes between a host and its scripts.

// An argument, an answer to a lookup, or something that a script emits. Answer `nothing` for a key
// that has no row. If a record repeats a name, scripts see the first field that has it.
pub type Value =
  | nothing
  | bool(Bool)
  | int(Int)
  | text(Text)
  | list(List<Value>)
  | record(List<(Text, Value)>)

// What a script looks up in a data source.
pub type Key = int(Int) | text(Text)

// These two are for people to read. A text is quoted, but nothing in it is escaped.
pub Value is Shown {
  fn text(self) -> Text {
    match self {
      :nothing => "nothing"
      :bool(truth) => "{truth}"
      :int(number) => "{number}"
      :text(text) => "\"{text}\""
      :list(items) => "[{items.map(item => "{item}").join(", ")}]"
      :record(fields) => "\{{fields.map(((name, field)) => "{name}: {field}").join(", ")}}"
    }
  }
}

pub Key is Shown {
  fn text(self) -> Text {
    match self {
      :int(number) => "{number}"
      :text(text) => "\"{text}\""
    }
  }
}
