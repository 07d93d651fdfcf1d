// A batch of reversals with its control totals, and the file that holds it.
import json { Json }
import time { Date }
import ./entries { Direction, Money, Reversal }

pub data ControlTotals { records: Size, debits: Money, credits: Money }

// These claims are also tested on every batch that's read from a file.
pub type Batch {
  pub readonly date: Date,
  pub readonly records: List<Reversal>,
  pub readonly totals: ControlTotals,
}
  claim @totals.records == @records.size, "the count doesn't match the records"
  claim @totals.debits.units == cents(@records, :debit), "the debit total doesn't match the records"
  claim @totals.credits.units == cents(@records, :credit),
    "the credit total doesn't match the records"

pub Batch is Json { is_saved = true }

// Adds up the records that go in one direction.
pub spec fn cents(records: [Reversal], direction: Direction) -> Int {
  records.sum(record => if record.direction == direction { record.amount.units } else { 0 })
}

// A control total would be more than Money can hold.
pub type TotalTooLarge {}

TotalTooLarge is Shown {
  fn text(self) -> LogLine { "the batch's total is too large, so split the requests" }
}

pub fn Batch.new(date: Date, take records: List<Reversal>) -> Batch {
  claim fails == (max(cents(old records, :debit), cents(old records, :credit)) > Int.max_value())
  claim if succeeds { result.date == date and result.records == old records }

  totals = ControlTotals {
    records: records.size,
    debits: total(records, :debit),
    credits: total(records, :credit),
  }

  Batch { date, records, totals }
}

fn total(records: [Reversal], direction: Direction) -> Money {
  claim fails == (cents(records, direction) > Int.max_value())
  claim if succeeds { result.units == cents(records, direction) }

  var sum: i128 = 0
  for record in records {
    if record.direction == direction { sum += record.amount.units }
  }

  Money.units(Int.of(sum) else fail TotalTooLarge {})
}

pub fn Batch.to_json(self) -> Text {
  claim json.try_decode<Batch>(result) == self

  json.encode(self)
}

pub fn Batch.from_json(text: Str) -> Batch {
  // It returns the batch that the text holds, which may come after a byte-order mark.
  claim if succeeds { json.means(json.unmarked(text), result) }
  claim every batch: Batch {
    if json.means(json.unmarked(text), batch) { succeeds and result == batch }
  }

  json.decode<Batch>(text)
}
