import ./calendar { Calendar }
import ./entries { Money, Trace }
import ./samples { ach_original, january, original }

// Reviews a request on Monday the 11th, after 60.00 of "part" and all of "done" were reversed.
fn verdict(trace: Trace, amount: Money?, id: Text = "new") -> Verdict {
  originals = Originals.new([
    original("fresh", 100),
    original("part", 100),
    original("done", 100),
    original("twin", 100),
    original("twin", 50, day: 1),
    original("last day", 100, day: 4),
    original("late", 100, day: 3),
    original("future", 100, day: 12),
  ])
  window = Window.new(Calendar.new([]), january(11), 5) else panic("that's a Monday")
  var ledger = Ledger.new()
  ledger.add(original("part", 100).reversal("R1", 60))
  ledger.add(original("done", 100).reversal("R2", 100))
  review(Request { id, trace, amount }, originals, window, ledger)
}

test "an original can be reversed in full or in part" {
  expect verdict("fresh", none) == :accepted(original("fresh", 100).reversal("new", 100))
  expect verdict("fresh", 100) == :accepted(original("fresh", 100).reversal("new", 100))
  expect verdict("fresh", 0.01) == :accepted(original("fresh", 100).reversal("new", 0.01))
  expect verdict("part", 40) == :accepted(original("part", 100).reversal("new", 40))
}

test "a request needs exactly one original, even if only one of several would fit" {
  expect verdict("other", 1) == :rejected(:no_original)
  expect verdict("twin", 100) == :rejected(:several_originals)
}

test "a request has to be in the window" {
  expect verdict("last day", 1) is :accepted(_)
  expect verdict("late", 1) == :rejected(:window_closed)
  expect verdict("future", 1) == :rejected(:future_original)
}

test "the amount has to be positive, and no more than what's left" {
  expect verdict("fresh", 0) == :rejected(:amount_not_positive)
  expect verdict("fresh", -5) == :rejected(:amount_not_positive)
  expect verdict("fresh", 100.01) == :rejected(:larger_than_original)
  expect verdict("part", 40.01) == :rejected(:larger_than_remainder)
  expect verdict("part", none) == :rejected(:larger_than_remainder)
  expect verdict("done", 0.01) == :rejected(:fully_reversed)
}

test "a request that was carried out can't be repeated, even if there's enough left" {
  expect verdict(each("part", "fresh"), 1, id: "R1") == :rejected(:repeated_request)
}

// Returns the reason, if there is one, to reject the first request for this original.
fn reason_for(only: Original, delivery: Delivery, amount: Money? = none) -> Reason? {
  window = Window.new(Calendar.new([]), january(11), 5) else panic("that's a Monday")
  request = Request { id: "new", trace: only.trace, amount }
  match review(request, Originals.new([only]), window, Ledger.new(), delivery) {
    :accepted(_) => none
    :rejected(reason) => reason
  }
}

test "by ACH, the first fault in an original is the reason, and by hand none of them matters" {
  var faulty = ach_original(1, 100)
  var reasons = List<Reason>()
  if each(true, false) {
    faulty.trace = "1"
    reasons.push(:bad_trace)
  }

  if each(true, false) {
    faulty.routing = "011000016"
    reasons.push(:bad_routing)
  }

  if each(true, false) {
    faulty.account = "ü"
    reasons.push(:bad_account)
  }

  if each(true, false) {
    faulty.account_type = none
    reasons.push(:bad_account)
  }

  if each(true, false) {
    faulty.class = none
    reasons.push(:bad_class)
  }

  if each(true, false) {
    faulty.amount = 100_000_000
    reasons.push(:amount_too_large)
  }

  expect reason_for(faulty, :by_ach) == reasons.first()
  expect reason_for(faulty, :by_ach, amount: 100_000_000.01) == :larger_than_original
  expect reason_for(faulty, :by_hand) is none
}

test "the limit on an amount is for the reversal, and not its original" {
  expect reason_for(ach_original(1, 100_000_000), :by_ach, amount: 99_999_999.99) is none
}
