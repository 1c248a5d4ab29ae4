// Why the host never sees a key twice: each has one place in one ledger, and each place is in one
// batch.

part of world

spec fn is_receipt_for(
  receipt: Receipt,
  batch: Batch,
  ledgers: Map<Text, Ledger>,
  texts: [Text],
) -> Bool {
  if receipt.source >= ledgers.size { return false }
  ledger = ledgers.value_at(receipt.source)
  ledgers.key_at(receipt.source) == batch.source
    and receipt.size == batch.keys.size
    and Int(receipt.first) + receipt.size <= ledger.sent
    and every at, key in batch.keys { is_word_for(ledger.keys()[receipt.first + at], key, texts) }
}

spec fn are_in_order(receipts: [Receipt]) -> Bool {
  every b, later in receipts {
    every a in 0..b {
      if receipts[a].source == later.source {
        Int(receipts[a].first) + receipts[a].size <= later.first
      }
    }
  }
}

proof fn no_key_has_two_places(
  batches: [Batch],
  receipts: [Receipt],
  ledgers: Map<Text, Ledger>,
  texts: [Text],
) {
  require receipts.size == batches.size, are_in_order(receipts), index.are_distinct(texts)
  require every number, batch in batches { is_receipt_for(receipts[number], batch, ledgers, texts) }
  claim has_no_key_twice(batches)

  prove every source in 0..ledgers.size { ledgers.position(ledgers.key_at(source)) == source }
}

// Whether each of a source's first `count` positions is in some batch.
spec fn are_covered(count: Int, source: Int, receipts: [Receipt]) -> Bool {
  every at in 0..count { is_covered(at, source, receipts) }
}

spec fn is_covered(at: Int, source: Int, receipts: [Receipt]) -> Bool {
  any receipt in receipts {
    receipt.source == source and receipt.first <= at < Int(receipt.first) + receipt.size
  }
}

proof fn covered_keys_were_sent(world: World) {
  require every source in 0..world.ledgers.size { world.ledgers.value_at(source).has_sent_all() }
  claim world.has_sent_all()
}

spec fn agrees_with_answers(receipt: Receipt, answers: [Word]) -> Bool {
  every at in receipt.first..Int(receipt.first) + receipt.size {
    answers.get(at) is some(answer) and is_awaited(answer) != receipt.is_returned
  }
}

// Whether the only change to a ledger is that `count` keys from `first` on have been settled.
spec fn has_settled(ledger: Ledger, before: Ledger, first: Int, count: Int) -> Bool {
  ledger.keys() == before.keys()
    and ledger.sent == before.sent
    and ledger.follows(before)
    and every at, answer in ledger.answers {
      if first <= at < first + count {
        not is_awaited(answer)
      } else {
        answer == before.answers[at]
      }
    }
}
