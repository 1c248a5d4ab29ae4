import lookahead { Fault, InvalidScript, Refusal, Value, WrongArgumentCount }

test "a value can be printed" {
  value =
    Value.record([("bag", :list([:int(1), :text("tea")])), ("car", :nothing), ("on", :bool(true))])
  expect "{value}" == `{bag: [1, "tea"], car: nothing, on: true}`
}

test "a fault or a refusal says what went wrong" {
  expect "{Fault.lookup_failed("stores", :text("north"))}" == `stores gave no answer for "north"`
  expect "{Fault.no_such_item(3)}" == "a list has no item at 3"
  expect "{InvalidScript.unknown_name("bag")}" == "no variable is named bag where it's used"
  expect "{Fault.too_large}" == "a value that it built would be too large"
  expect "{InvalidScript.repeated_field("id")}" == "a record has two fields named id"
  expect "{Refusal.not_from_this_run}" == "that batch or id isn't from this run"
  expect "{Refusal.already_returned}" == "that batch has already been returned"
  expect "{WrongArgumentCount { expected: 1, given: 2 }}"
    == "the script takes 1 argument, but was given 2"
}
