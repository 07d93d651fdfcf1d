// Original entries, the requests to reverse them, and the reversals that result.
import csv { Csv }
import time { Date }

pub type Money = Decimal(2)
pub type Amount = Money where it > 0, "must be more than zero"

// These are text, since their leading zeros matter.
pub type Code = Text where not it.is_empty(), "can't be blank"
pub type Trace = Code
pub type RequestId = Code

pub type Direction = debit | credit

pub data Original {
  trace: Trace,
  date: Date,
  direction: Direction,
  routing: Code,
  account: Code,
  name: Text,
  amount: Amount,
}

pub Original is Csv

// A request with no amount is for the original's whole amount.
pub data Request { id: RequestId, trace: Trace, amount: Money? = none }

pub Request is Csv

pub data Reversal {
  request: RequestId,
  trace: Trace,
  original_date: Date,
  direction: Direction,
  routing: Code,
  account: Code,
  name: Text,
  amount: Amount,
}

pub spec fn Reversal.mirrors(self, original: Original) -> Bool {
  @direction != original.direction
    and @trace == original.trace
    and @original_date == original.date
    and @routing == original.routing
    and @account == original.account
    and @name == original.name
}

pub fn Original.reversal(self, request: RequestId, amount: Amount) -> Reversal {
  claim result.mirrors(self) and result.request == request and result.amount == amount

  Reversal {
    request,
    trace: @trace,
    original_date: @date,
    direction: if @direction is :debit { :credit } else { :debit },
    routing: @routing,
    account: @account,
    name: @name,
    amount,
  }
}
