import ./entries { Amount, Money }
import ./samples { january, original }

fn record(request: RequestId, trace: Trace, amount: Amount) -> Reversal {
  original(trace, amount).reversal(request, amount)
}

test "each original's reversals are added up across batches" {
  ledger = Ledger.new()
    .with_batch(Batch.new(january(6), [record("R1", "1", 10), record("R2", "2", 7)]))
    .with_batch(Batch.new(january(7), [record("R3", "1", 0.50)]))
  expect ledger.cents_reversed("1") == 1050
  expect ledger.cents_reversed("2") == 700
  expect ledger.cents_reversed("3") == 0
  expect ledger.has("R1") and not ledger.has("R4")
}

test "a record that was saved without its trace number's zero counts with those that have it" {
  records = [record("R1", "11000010000001", 10), record("R2", "011000010000001", 7)]
  ledger = Ledger.new().with_batch(Batch.new(january(6), records))
  expect ledger.cents_reversed("011000010000001") == 1700
}

test "a batch can't be added twice" {
  batch = Batch.new(january(6), [record("R1", "1", 10)])
  expect Ledger.new().with_batch(batch).with_batch(batch) fails RepeatedRequest { id: "R1" }
}

test "the largest amounts don't overflow" {
  var ledger = Ledger.new()
  for id in ["R1", "R2"] { ledger.add(record(id, "1", Money.units(Int.max_value()))) }
  expect ledger.cents_reversed("1") == i128(Int.max_value()) * 2
}
