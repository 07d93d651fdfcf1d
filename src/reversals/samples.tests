// Values that several modules' tests use.
import time { Date }
import ./ach { Sender }
import ./entries { Amount, Direction, Original, Trace }

// In January 2027, the Mondays are the 4th, 11th, 18th and 25th.
pub fn january(day: Int) -> Date { Date.of(2027, 1, day) else panic("January has that day") }

pub fn original(
  trace: Trace,
  amount: Amount,
  direction: Direction = :debit,
  day: Int = 5,
) -> Original {
  Original {
    trace,
    date: january(day),
    direction,
    routing: "011000015",
    account: "00{trace}",
    name: "Ann Lee",
    amount,
  }
}

// An original that a bank file can carry. Its trace number is `number`, padded to 15 digits.
pub fn ach_original(number: Int, amount: Amount, direction: Direction = :debit) -> Original {
  Original {
    ..original(number.zero_pad(15), amount, direction),
    account_type: :checking,
    class: :ppd,
  }
}

pub fn acme() -> Sender {
  Sender {
    bank_routing: "011000015",
    bank_name: "First Example Bank",
    company_name: "Acme Payroll",
    company_id: "1123456789",
  }
}
