test "a key is sent once, however often it's wanted" {
  var ledger = Ledger.new()
  for n in [4, 2, 4] { expect ledger.ask(:int(n)) == :awaited }
  expect ledger.send() == [:int(4), :int(2)]

  for n in [2, 9] { expect ledger.ask(:int(n)) == :awaited }
  expect ledger.send() == [:int(9)]
  expect ledger.send() == []
}

test "a number and a text with the same bits are different keys" {
  var ledger = Ledger.new()
  _ = ledger.ask(:int(0))
  _ = ledger.ask(:text(0))
  expect ledger.send().size == 2
}

test "an answer or a failure is kept for whoever asks later" {
  var ledger = Ledger.new()
  for n in 0..3 { _ = ledger.ask(:int(n)) }
  _ = ledger.send()
  ledger.settle(2, :known(words.int(20)))
  ledger.settle(0, :failed)
  expect ledger.ask(:int(0)) == :failed
  expect ledger.ask(:int(1)) == :awaited
  expect ledger.ask(:int(2)) == :known(words.int(20))
  expect ledger.send() == []
}
