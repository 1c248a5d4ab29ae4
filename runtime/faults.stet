// Why a script ended without a result. A fault ends only the script that has it.

import ./values { Key }
import ./words { Word }

pub type Kind = nothing | bool | int | text | list | record

pub type Fault =
  | wrong_kind(Need, Kind)
  | overflow
  | divided_by_zero
  | no_such_item(Int)
  | lookup_failed(Text, Key)
  | too_many_passes
  | too_large

// What an operation needed, in place of the kind of value that it got.
pub table Need | words: Str {
  bool         | "a bool"
  int          | "an int"
  list         | "a list"
  record       | "a record"
  key          | "an int or a text as a key"
  text_or_int  | "a text or an int"
  comparable   | "a value that can be compared"
}

pub Fault is Shown {
  fn text(self) -> Text {
    match self {
      :wrong_kind(need, found) => "needed {need.words}, but found {found.name}"
      :overflow => "a number doesn't fit in 64 bits"
      :divided_by_zero => "divided by zero"
      :no_such_item(at) => "a list has no item at {at}"
      :too_many_passes => "its loops made more passes than the run's max_loop_passes"
      :too_large => "a value that it built would be too large"
      :lookup_failed(source, key) => "{source} gave no answer for {key}"
    }
  }
}

// Handles an operand that isn't what its instruction needs. Placeholders spread by this route.
pub fn mismatch(need: Need, found: Word) -> Word fails Fault {
  fail :wrong_kind(need, match found.tag {
    :placeholder => return words.placeholder
    :nothing => :nothing
    :bool => :bool
    :int => :int
    :text => :text
    :list => :list
    :record => :record
  })
}
