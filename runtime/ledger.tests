import ./words { int }

const awaited = awaited_with(0)

fn Ledger.send_keys(edit self) -> List<Word> {
  first = @send(0)
  List.filled_by(@sent - first, at => @key_at(first + at))
}

fn Ledger.want(edit self, key: Word) -> Word {
  var guess: u32 = 1
  known = @find(key)
  expect @find_packed(key.pack(), edit guess) == known.pack()
  size = @size()
  @ask(key)
  expect @size() == size + Int(known == missing)
  if known == missing { awaited } else { known }
}

test "a key is sent once, however often it's wanted" {
  var ledger = Ledger.new(0)
  for n in [4, 2, 4] { expect ledger.want(int(n)) == awaited }
  expect ledger.send_keys() == [int(4), int(2)]

  for n in [2, 9] { expect ledger.want(int(n)) == awaited }
  expect ledger.send_keys() == [int(9)]
  expect ledger.send_keys() == []
}

test "a number and a text with the same bits are different keys" {
  var ledger = Ledger.new(0)
  _ = ledger.want(int(0))
  _ = ledger.want(Word { tag: :text, bits: 0 })
  expect ledger.send_keys().size == 2
}

test "an answer or a failure is kept for whoever asks later" {
  var ledger = Ledger.new(0)
  for n in 0..3 { _ = ledger.want(int(n)) }
  _ = ledger.send_keys()
  ledger.settle(2, int(20))
  ledger.settle(0, failed)
  expect ledger.want(int(0)) == failed
  expect ledger.want(int(1)) == awaited
  expect ledger.want(int(2)) == int(20)
  expect ledger.send_keys() == []
}

// Keys are ints or texts, near each other or far apart.
data Wanted { is_text: Bool, near: u8, far: i8 }
type Step = ask(List<Wanted>) | send | settle(u8, Word)

test "a ledger agrees with a Map, and sends each key once, in its next batch" (steps: List<Step>) {
  var ledger = Ledger.new(0), answers = Map<Word, Word>(), sent = List<Word>()
  for step in steps {
    match step {
      :ask(keys) => for wanted in keys {
        bits = Int(wanted.near % 4) + Int(wanted.far) * (1 << 27)
        key = Word { tag: if wanted.is_text { :text } else { :int }, bits }
        expect ledger.want(key) == answers.get_or_insert(key, awaited)
      }
      :send => {
        sent.append(ledger.send_keys())
        expect sent == answers.keys()
      }
      :settle(at, word) => if at < sent.size and answers.value_at(at) == awaited {
        answer = if word.is_marker() { failed } else { word }
        ledger.settle(at, answer)
        answers.value_at(at) = answer
      }
    }

    expect List.filled_by(ledger.size(), at => (ledger.key_at(at), ledger.answer_at(at)))
      == answers.map((key, answer) => (key, answer))
  }
}

test "a key keeps its own batch's bell" {
  var ledger = Ledger.new(5)
  ledger.ask(int(1))
  _ = ledger.send(next_bell: 62)
  for n in [1, 2] { ledger.ask(int(n)) }
  expect bell_of(ledger.answer_at(0)) == 5 and bell_of(ledger.answer_at(1)) == 62
}

test "a key whose slots are all taken is left to `find`" {
  var ledger = Ledger.new(0), guess: u32 = 0
  for n in 0..1000 { ledger.ask(int(n)) }
  far_keys = List.filled_by(5000, n => int((n + 1) << 12))
  key = try far_keys.first_where(far => ledger.find_packed(far.pack(), edit guess) == left_to_find)
  expect ledger.find(key) == missing
  for _ in 0..2 { ledger.ask(key) }
  expect ledger.find(key) == awaited and ledger.size() == 1001
}
