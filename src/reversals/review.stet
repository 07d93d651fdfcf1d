// Decides whether one request may be carried out.
import ./ach { Delivery }
import ./calendar { Window }
import ./entries { Amount, Original, Request, Reversal, restore_zero_spec }
import ./ledger { Ledger, reversed }
import ./pairing { Originals, occurrences }

// If several reasons apply, the first of them is given.
pub table Reason        | explanation: Str {
  repeated_request      | "a request with this id has already been carried out"
  no_original           | "no original has this trace number"
  several_originals     | "several originals have this trace number"
  future_original       | "the original is dated after the batch"
  window_closed         | "the time to reverse the original has passed"
  amount_not_positive   | "the amount is zero or negative"
  larger_than_original  | "the amount is larger than the original"
  fully_reversed        | "the original is already fully reversed"
  larger_than_remainder | "the amount is larger than what's left of the original"

  // These only apply to a batch that goes by ACH.
  bad_trace             | "the trace number isn't 15 digits"
  bad_routing           | "the routing number isn't nine digits with a correct check digit"
  bad_account           | "the account is over 17 characters or has anything but ASCII letters, digits, hyphens and spaces, or its type isn't checking or savings"
  bad_class             | "the class isn't CCD, PPD, TEL or WEB"
  amount_too_large      | "the amount is more than 99999999.99, which is the most that a bank file can hold"
}

pub type Verdict = accepted(Reversal) | rejected(Reason)

pub spec fn cents_asked(request: Request, original: Original) -> Int {
  if request.amount is some(amount) { amount.units } else { original.amount.units }
}

// The record does what the request asks, to the only original that it could mean, and in time.
pub spec fn carries_out(
  record: Reversal,
  request: Request,
  originals: [Original],
  window: Window,
) -> Bool {
  record.request == request.id
    and record.trace == restore_zero_spec(request.trace)
    and occurrences(originals, record.trace) == 1
    and record.original_date.day_number() <= window.batch_date.day_number()
    and age(record.original_date.day_number(), window) <= window.length
    and every original in originals {
      if original.trace == record.trace {
        record.mirrors(original) and record.amount.units == cents_asked(request, original)
      }
    }
}

spec fn age(day: Int, window: Window) -> Int {
  window.calendar.business_days(day, window.batch_date.day_number())
}

// What the reason says is true of the request. `is_repeat` is whether its id has been used, and
// `cents_reversed` is how much has been reversed against its trace number.
pub spec fn Reason.applies(
  self,
  request: Request,
  originals: [Original],
  window: Window,
  delivery: Delivery,
  is_repeat: Bool,
  cents_reversed: Int,
) -> Bool {
  match self {
    :repeated_request => is_repeat
    :no_original => occurrences(originals, restore_zero_spec(request.trace)) == 0
    :several_originals => occurrences(originals, restore_zero_spec(request.trace)) > 1
    else => any original in originals {
      original.trace == restore_zero_spec(request.trace)
        and @applies_to(original, cents_asked(request, original), window, delivery, cents_reversed)
    }
  }
}

spec fn Reason.applies_to(
  self,
  original: Original,
  asked: Int,
  window: Window,
  delivery: Delivery,
  cents_reversed: Int,
) -> Bool {
  match self {
    :future_original => original.date.day_number() > window.batch_date.day_number()
    :window_closed => age(original.date.day_number(), window) > window.length
    :amount_not_positive => asked <= 0
    :larger_than_original => asked > original.amount.units
    :fully_reversed => cents_reversed >= original.amount.units
    :larger_than_remainder => cents_reversed + asked > original.amount.units
    :bad_trace => delivery is :by_ach and not ach.is_trace_spec(original.trace)
    :bad_routing => delivery is :by_ach and not ach.is_routing_spec(original.routing)
    :bad_account => delivery is :by_ach
      and (not ach.is_account_spec(original.account) or original.account_type is none)
    :bad_class => delivery is :by_ach and original.class is none
    :amount_too_large => delivery is :by_ach and asked > 99_999_999_99
    :repeated_request | :no_original | :several_originals => false
  }
}

// The first reason in the table that's true of the request, if there is one.
pub spec fn is_first_reason(
  reason: Reason?,
  request: Request,
  originals: [Original],
  window: Window,
  delivery: Delivery,
  is_repeat: Bool,
  cents_reversed: Int,
) -> Bool {
  (if reason is some(given) {
    given.applies(request, originals, window, delivery, is_repeat, cents_reversed)
  })
    and every other: Reason {
      if other.applies(request, originals, window, delivery, is_repeat, cents_reversed) {
        reason is some(first) and Int(first) <= Int(other)
      }
    }
}

pub fn review(
  request: Request,
  originals: Originals,
  window: Window,
  ledger: Ledger,
  delivery: Delivery = :by_hand,
) -> Verdict {
  spec is_repeat = ledger.reversals.has(request.id)
  spec so_far = reversed(ledger.reversals, restore_zero_spec(request.trace))

  claim if result is :accepted(record) {
    not is_repeat and carries_out(record, request, originals.all, window)
  }

  claim if result is :accepted(record) {
    every original in originals.all {
      if original.trace == record.trace { so_far + record.amount.units <= original.amount.units }
    }
  }

  // It gives the first reason that applies, and accepts the request only if none does.
  claim match result {
    :accepted(_) =>
      is_first_reason(none, request, originals.all, window, delivery, is_repeat, so_far)
    :rejected(reason) =>
      is_first_reason(reason, request, originals.all, window, delivery, is_repeat, so_far)
  }

  if ledger.has(request.id) { return :rejected(:repeated_request) }

  found = match originals.find(request.trace) {
    :missing => return :rejected(:no_original)
    :several => return :rejected(:several_originals)
    :one(only) => only
  }

  match window.timing(found.date) {
    :too_early => return :rejected(:future_original)
    :too_late => return :rejected(:window_closed)
    :in_time => {}
  }

  amount = Amount.of(request.amount else found.amount) else return :rejected(:amount_not_positive)
  if amount > found.amount { return :rejected(:larger_than_original) }

  cents_left = i128(found.amount.units) - ledger.cents_reversed(found.trace)
  if cents_left <= 0 { return :rejected(:fully_reversed) }
  if amount.units > cents_left { return :rejected(:larger_than_remainder) }

  if delivery is :by_ach {
    if not ach.is_trace(found.trace) { return :rejected(:bad_trace) }
    if not ach.is_routing(found.routing) { return :rejected(:bad_routing) }
    if not ach.is_account(found.account) or found.account_type is none {
      return :rejected(:bad_account)
    }

    if found.class is none { return :rejected(:bad_class) }
    if amount.units > ach.max_cents { return :rejected(:amount_too_large) }
  }

  :accepted(found.reversal(request.id, amount))
}

// A request gets the same answer whether or not its trace number, or any original's, has lost its
// zero.
pub proof fn lost_zeros_change_no_verdict(
  request: Request,
  originals: List<Original>,
  mangled_request: Request,
  mangled_originals: List<Original>,
  window: Window,
  ledger: Ledger,
  delivery: Delivery,
) {
  require may_become(request.trace, mangled_request.trace)
  require mangled_request == Request { ..request, trace: mangled_request.trace }
  require mangled_originals.size == originals.size
  require every index, mangled in mangled_originals {
    may_become(originals[index].trace, mangled.trace)
      and mangled == Original { ..originals[index], trace: mangled.trace }
  }

  claim review(mangled_request, Originals.new(mangled_originals), window, ledger, delivery)
    == review(request, Originals.new(originals), window, ledger, delivery)

  whole = Originals.new(originals)
  restored = Originals.new(mangled_originals)
  prove restore_zero_spec(mangled_request.trace) == restore_zero_spec(request.trace)
  prove every index, mangled in mangled_originals {
    restore_zero_spec(mangled.trace) == restore_zero_spec(originals[index].trace)
  }

  prove restored.all == whole.all
}

// A spreadsheet leaves the trace number alone, or it's 15 digits and loses its only leading zero.
spec fn may_become(trace: [u8], mangled: [u8]) -> Bool {
  mangled == trace
    or (ach.is_trace_spec(trace) and trace[0] == '0' and trace[1] != '0' and mangled == trace[1..])
}
