import ./entries { Amount }
import ./samples { january, original }

fn record(direction: Direction, amount: Amount) -> Reversal {
  Reversal { ..original("7", amount).reversal("R1", amount), direction }
}

fn sample() -> Batch {
  Batch.new(january(7), [record(:debit, 0.10), record(:credit, 5), record(:debit, 0.20)])
}

test "debits and credits are added up apart" {
  expect sample().totals == ControlTotals { records: 3, debits: 0.30, credits: 5 }
  expect Batch.new(january(7), []).totals == ControlTotals { records: 0, debits: 0, credits: 0 }
}

test "a total that's too large is refused" {
  largest: Amount = Money.units(Int.max_value())
  full = [record(:debit, largest), record(:credit, largest)]
  batch = Batch.new(january(7), full)
  expect batch.totals == ControlTotals { records: 2, debits: largest, credits: largest }
  expect Batch.from_json(batch.to_json()) == batch
  expect Batch.new(january(7), full + [record(each(Direction.all), 0.01)]) fails TotalTooLarge {}
}

test "a file whose totals don't match its records is refused" {
  (good, bad, problem) = each(
    (`"records":3`, `"records":2`, "the count doesn't match"),
    ("0.10", "0.11", "the debit total doesn't match"),
    (`"credits":5.00`, `"credits":4.00`, "the credit total doesn't match"),
  )
  _ = Batch.from_json(sample().to_json().replace(good, bad)) catch e {
    expect "{e}".contains(problem)
    return
  }

  panic("the file was accepted")
}
