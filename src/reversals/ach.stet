// What the ACH network accepts in an entry. A bank takes its entries in a NACHA file.
import csv { Csv }

// How a batch gets to the bank. Staff can key in entries that a file couldn't hold.
pub type Delivery = by_hand | by_ach

pub type AccountType = checking | savings

// These are in alphabetical order, which is that of a bank file's sections.
pub table EntryClass | code: Str {
  ccd                | "CCD"
  ppd                | "PPD"
  tel                | "TEL"
  web                | "WEB"
}

pub fn EntryClass.from_code(code: Str) -> EntryClass? {
  EntryClass.all.first_where(class => class.code == code)
}

pub const max_cents = 9_999_999_999

pub fn is_printable(text: Str) -> Bool { text.bytes.all(byte => ' ' <= byte <= '~') }

fn is_digits(text: Str) -> Bool { text.bytes.all(byte => byte.is_digit()) }

pub fn is_trace(text: Str) -> Bool { text.size == 15 and is_digits(text) }

pub fn is_routing(text: Str) -> Bool {
  if text.size != 9 or not is_digits(text) { return false }
  var sum = 0
  for at, weight in [3, 7, 1, 3, 7, 1, 3, 7, 1] { sum += weight * Int(text[at] - '0') }
  sum % 10 == 0
}

pub fn is_account(text: Str) -> Bool {
  text.size <= 17
    and text.bytes.all(byte => byte.is_letter() or byte.is_digit() or byte is '-' | ' ')
}

pub type Routing = Text where is_routing(it), "isn't a valid routing number"
pub type Printable = Text where is_printable(it), "must be printable ASCII"
pub type BankName = Printable where 1 <= it.size <= 23, "must be 1 to 23 characters"
pub type CompanyName = Printable where 1 <= it.size <= 16, "must be 1 to 16 characters"
pub type CompanyId = Printable where it.size == 10, "must be exactly 10 characters"

// The company that sends a file, and the bank that takes it.
pub data Sender {
  bank_routing: Routing,
  bank_name: BankName,
  company_name: CompanyName,
  company_id: CompanyId,
}

pub Sender is Csv

// These are the claims' own statements of the functions that they're named for, and never call
// them.
pub spec fn is_printable_spec(bytes: [u8]) -> Bool {
  every byte in bytes { 32 <= byte <= 126 }
}

pub spec fn is_digits_spec(bytes: [u8]) -> Bool {
  every byte in bytes { '0' <= byte <= '9' }
}

pub spec fn is_trace_spec(trace: [u8]) -> Bool { trace.size == 15 and is_digits_spec(trace) }

pub spec fn is_routing_spec(routing: [u8]) -> Bool {
  if routing.size != 9 or not is_digits_spec(routing) { return false }
  digits = routing.map(byte => byte - 48)
  threes = digits[0] + digits[3] + digits[6]
  sevens = digits[1] + digits[4] + digits[7]
  ones = digits[2] + digits[5] + digits[8]
  (3 * threes + 7 * sevens + ones) % 10 == 0
}

pub spec fn is_account_spec(account: [u8]) -> Bool {
  account.size <= 17
    and every byte in account { byte is 'A'..='Z' | 'a'..='z' | '0'..='9' | '-' | ' ' }
}
