// Original entries, the requests to reverse them, and the reversals that result.
import csv { Csv }
import time { Date }
import unicode
import ./ach { AccountType, EntryClass }

pub type Money = Decimal(2)
pub type Amount = Money where it > 0, "must be more than zero"

// These are text, since their leading zeros matter.
pub type Code = Text where not it.is_empty(), "can't be blank"
pub type Trace = Code
pub type RequestId = Code

// Trace numbers and ids are compared as text, so in the input another spelling of one would pass
// for a new one. A saved batch isn't held to these rules, which the first releases lacked.
pub type InputTrace = Trace
  where is_all_visible(it), "has a space or a character that can't be seen"

pub type InputId = RequestId
  where is_all_visible(it), "has a space or a character that can't be seen",
    csv.unescape_formula(it) == it, "remove the ' that the report added for spreadsheets"

// Only plain spaces are allowed, and only between other characters.
fn is_all_visible(text: Str) -> Bool {
  text.trim() == text
    and text.chars.all(
      char => unicode.is_printable(char) and not unicode.is_default_ignorable(char)
    )
}

// A trace number has 15 digits, but a spreadsheet drops the first if it's 0.
pub fn has_lost_zero(trace: Str) -> Bool {
  claim result == has_lost_zero_spec(trace)

  trace.size == 14 and trace[0] != '0' and trace.bytes.all(byte => byte.is_digit())
}

pub fn restore_zero(trace: Trace) -> Trace {
  claim result == restore_zero_spec(trace)

  if has_lost_zero(trace) { "0{trace}" } else { trace }
}

// A name that ends in _spec is the claims' own statement of the function that it's named for. The
// two are kept apart, so that one slip can't change both.
pub spec fn has_lost_zero_spec(trace: [u8]) -> Bool {
  trace.size == 14 and '1' <= trace[0] <= '9' and ach.is_digits_spec(trace)
}

pub spec fn restore_zero_spec(trace: Str) -> Text {
  // Either nothing changes, or one zero in front makes it 15 digits.
  claim result == trace or (ach.is_trace_spec(result) and result.bytes == ['0'] + trace.bytes)
  claim not has_lost_zero_spec(result)

  if has_lost_zero_spec(trace) { "0{trace}" } else { trace }
}

pub type Direction = debit | credit

pub data Original {
  trace: InputTrace,
  date: Date,
  direction: Direction,
  routing: Code,
  account: Code,
  name: Text,
  amount: Amount,

  // Only a bank file needs these. Each is none if it wasn't given, or isn't one that ACH knows.
  account_type: AccountType? = none,
  class: EntryClass? = none,
}

pub Original is Csv { skip account_type, class }

// A request with no amount is for the original's whole amount.
pub data Request { id: InputId, trace: InputTrace, amount: Money? = none }

pub Request is Csv

pub data Reversal {
  request: RequestId,
  trace: Trace,
  original_date: Date,
  direction: Direction,
  routing: Code,
  account: Code,
  name: Text,
  amount: Amount,
}

pub spec fn Reversal.mirrors(self, original: Original) -> Bool {
  @direction != original.direction
    and @trace == original.trace
    and @original_date == original.date
    and @routing == original.routing
    and @account == original.account
    and @name == original.name
}

pub fn Original.reversal(self, request: RequestId, amount: Amount) -> Reversal {
  claim result.mirrors(self) and result.request == request and result.amount == amount

  Reversal {
    request,
    trace: @trace,
    original_date: @date,
    direction: if @direction is :debit { :credit } else { :debit },
    routing: @routing,
    account: @account,
    name: @name,
    amount,
  }
}
