import ./batch { ControlTotals, TotalTooLarge }
import ./calendar { Calendar }
import ./entries { Direction, InputId, Money }
import ./samples { ach_original, january, original }

fn monday_window() -> Window {
  Window.new(Calendar.new([]), january(11), 5) else panic("that's a Monday")
}

test "partial reversals add up to the original, and no further" {
  debit = original("1", 100, :debit)
  credit = original("2", 25, :credit)
  requests = [
    Request { id: "a", trace: "1", amount: 60 },
    Request { id: "b", trace: "1", amount: 60 },
    Request { id: "c", trace: "2" },
    Request { id: "a", trace: "1", amount: 10 },
    Request { id: "b", trace: "1", amount: 40 },
    Request { id: "d", trace: "1", amount: 0.01 },
  ]
  outcome = build(Originals.new([debit, credit]), requests, monday_window(), Ledger.new())
  expect outcome.batch.records
    == [debit.reversal("a", 60), credit.reversal("c", 25), debit.reversal("b", 40)]
  expect outcome.batch.totals == ControlTotals { records: 3, debits: 25, credits: 100 }
  expect outcome.rejections == [
    Rejection { request: requests[1], reason: :larger_than_remainder },
    Rejection { request: requests[3], reason: :repeated_request },
    Rejection { request: requests[5], reason: :fully_reversed },
  ]
}

test "identical rows each get their own answer, with the reason that held in their turn" {
  debit = original("1", 100)
  part = Request { id: "a", trace: "1", amount: 60 }
  too_much = Request { id: "b", trace: "1", amount: 50 }
  rest = Request { id: "c", trace: "1", amount: 40 }
  requests = [part, too_much, part, rest, too_much]
  outcome = build(Originals.new([debit]), requests, monday_window(), Ledger.new())
  expect outcome.batch.records == [debit.reversal("a", 60), debit.reversal("c", 40)]
  expect outcome.rejections == [
    Rejection { request: too_much, reason: :larger_than_remainder },
    Rejection { request: part, reason: :repeated_request },
    Rejection { request: too_much, reason: :fully_reversed },
  ]
}

test "an original that has shrunk since it was reversed accepts no more" {
  var earlier = Ledger.new()
  earlier.add(original("1", 100).reversal("a", 60))
  request = Request { id: "b", trace: "1", amount: 1 }
  outcome = build(Originals.new([original("1", 50)]), [request], monday_window(), earlier)
  expect outcome.rejections == [Rejection { request, reason: :fully_reversed }]
}

test "a request that ACH can't carry uses up neither its id nor any money" {
  large = ach_original(1, 100_000_000)
  whole = Request { id: "a", trace: large.trace }
  requests = [whole, Request { ..whole, amount: 99_999_999.99 }]
  outcome = build(Originals.new([large]), requests, monday_window(), Ledger.new(), :by_ach)
  expect outcome.rejections == [Rejection { request: whole, reason: :amount_too_large }]
  expect outcome.batch.records == [large.reversal("a", 99_999_999.99)]
}

test "no batch is built if its total would be too large" {
  largest = Money.units(Int.max_value())
  originals = Originals.new([original("1", largest), original("2", 0.01)])
  requests = [Request { id: "a", trace: "1" }, Request { id: "b", trace: "2" }]
  expect build(originals, requests, monday_window(), Ledger.new()) fails TotalTooLarge {}
}

// The generated values are few and small, so that they often collide.
type Name = Int where 1 <= it <= 4
type Id = Int where 1 <= it <= 12
type JanuaryDay = Int where 4 <= it <= 19
type Cents = Int where 1 <= it <= 6
type AskedCents = Int where 0 <= it <= 4
type Length = Int where 0 <= it <= 9

data Entry { trace: Name, day: JanuaryDay, direction: Direction, cents: Cents }
data Ask { id: Id, trace: Name, cents: AskedCents? }
data Sent { id: Int, trace: Int, direction: Direction, cents: Int }

// A slow model of one request in a batch for Monday the 18th. It calls none of the library.
fn model(
  ask: Ask,
  entries: [Entry],
  holidays: [JanuaryDay],
  length: Int,
  edit sent: List<Sent>,
) -> Reason? {
  if sent.any(each_sent => each_sent.id == ask.id) { return :repeated_request }
  matches = entries.filter(entry => entry.trace == ask.trace)
  if matches.is_empty() { return :no_original }
  [entry] = matches else return :several_originals
  if entry.day > 18 { return :future_original }

  weekdays = [4, 5, 6, 7, 8, 11, 12, 13, 14, 15, 18]
  age = weekdays.count(day => day > entry.day and not holidays.any(holiday => holiday == day))
  if age > length { return :window_closed }

  cents: Int = ask.cents else entry.cents
  taken = sent.filter(each_sent => each_sent.trace == ask.trace).sum(each_sent => each_sent.cents)
  if cents == 0 { return :amount_not_positive }
  if cents > entry.cents { return :larger_than_original }
  if taken == entry.cents { return :fully_reversed }
  if taken + cents > entry.cents { return :larger_than_remainder }

  direction: Direction = if entry.direction == :credit { :debit } else { :credit }
  sent.push(Sent { id: ask.id, trace: ask.trace, direction, cents })
  none
}

test "a series of batches matches a simple model" (
  entries: [Entry; 4],
  batches: [List<Ask>; 3],
  closures: [JanuaryDay; 3],
  length: Length,
) {
  holidays = closures.filter(day => day != 18)
  calendar = Calendar.new(holidays.map(day => january(day)))
  window = Window.new(calendar, january(18), length) else panic("that's a Monday")
  originals = Originals.new(entries.map(entry => {
    original("{entry.trace}", Money.units(entry.cents), entry.direction, entry.day)
  }))

  var earlier = Ledger.new(), sent = List<Sent>()
  for asks in batches {
    var reasons = List<(InputId, Reason)>()
    start = sent.size
    for ask in asks {
      if model(ask, entries, holidays, length, edit sent) is some(reason) {
        reasons.push(("{ask.id}", reason))
      }
    }

    requests = asks.map(ask => {
      Request { id: "{ask.id}", trace: "{ask.trace}", amount: ask.cents.map(n => Money.units(n)) }
    })

    outcome = build(originals, requests, window, earlier)
    expect outcome.rejections.map(each_one => (each_one.request.id, each_one.reason)) == reasons
    expect outcome.batch.records.map(record => {
      "{record.request} {record.trace} {record.direction} {record.amount.units}"
    })
      == sent[start..].map(record => {
        "{record.id} {record.trace} {record.direction} {record.cents}"
      })

    earlier = earlier.with_batch(outcome.batch)
  }
}
