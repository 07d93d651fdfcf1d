// The layout of each kind of line in a bank file.
import time { Date }
import unicode
import ./ach { AccountType, EntryClass, Sender, is_digits_spec, is_printable_spec }
import ./entries { Direction, Reversal }

pub type Line { pub readonly text: Text }
  claim @text.size == 94 and is_printable_spec(@text)

// Something doesn't fit its field. The number is never cut or wrapped to make it fit.
pub table Overflow | message: LogLine {
  modifier         | "the bank file has no modifier left, since 36 batches already have this date"
  sequence         | "the bank file's sequence would pass 9999999"
  count            | "the bank file's count of records is too large, so split the requests"
  debits           | "the bank file's debit total is too large, so split the requests"
  credits          | "the bank file's credit total is too large, so split the requests"
}

Overflow is Shown {
  fn text(self) -> LogLine { @message }
}

// A record, with what else its line needs.
pub data Entry {
  record: read Reversal,
  account_type: AccountType,
  class: EntryClass,
  sequence: Natural,
}

// The debits and credits are in cents.
pub data Totals { records: Size, hash: Hash, debits: Natural, credits: Natural }

pub type Hash = Int where 0 <= it < 10_000_000_000
pub type Natural = Int where it >= 0

// These read a line as a bank would, by its columns.
pub spec fn Line.has_number(self, from: Int, to: Int, number: Int) -> Bool {
  0 <= from <= to <= 94 and spells(@text.bytes[from..to], number)
}

spec fn spells(field: [u8], number: Int) -> Bool {
  is_digits_spec(field) and value_of_digits(field, 10) == number
}

pub spec fn Line.sequence(self) -> Int { value_of_digits(@text.bytes[87..], 10) }

pub spec fn Line.bank_number(self) -> Int { value_of_digits(@text.bytes[3..11], 10) }

pub spec fn Line.cents_going(self, direction: Direction) -> Int {
  is_debit = @text[2] == '7'
  if is_debit == (direction is :debit) { value_of_digits(@text.bytes[29..39], 10) } else { 0 }
}

pub spec fn Line.has_plain_account(self) -> Bool {
  every byte in @text.bytes[12..29] { byte is 'A'..='Z' | 'a'..='z' | '0'..='9' | '-' | ' ' }
}

pub spec fn Line.carries(self, record: Reversal, account_type: AccountType) -> Bool {
  bytes = @text.bytes
  bytes[0] == '6'
    and bytes[1] == (if account_type is :checking { '2' } else { '3' })
    and bytes[2] == (if record.direction is :credit { '2' } else { '7' })
    and bytes[3..12] == record.routing.bytes
    and bytes[12..29] == record.account.bytes + repeated_byte(' ', 17 - record.account.size)
    and @has_number(29, 39, record.amount.units)
    and bytes[39..54] == record.trace.bytes
}

// The hash, the debits and the credits come together in both kinds of control line.
pub spec fn Line.has_sums(self, at: Int, hash: Int, debits: Int, credits: Int) -> Bool {
  @has_number(at, at + 10, hash)
    and @has_number(at + 10, at + 22, debits)
    and @has_number(at + 22, at + 34, credits)
}

pub spec fn fits(record: Reversal) -> Bool {
  ach.is_trace_spec(record.trace)
    and ach.is_routing_spec(record.routing)
    and ach.is_account_spec(record.account)
    and record.amount.units <= 99_999_999_99
}

// Tells apart the files of one date. The first has no earlier ones.
pub fn modifier(earlier_that_day: Size) -> Char {
  claim fails == (earlier_that_day >= 36)
  claim if succeeds {
    Int(result)
      == if earlier_that_day < 26 { 65 + earlier_that_day } else { 48 + earlier_that_day - 26 }
  }

  Char("ABCDEFGHIJKLMNOPQRSTUVWXYZ0123456789".get(earlier_that_day) else fail Overflow.modifier)
}

pub fn file_header(sender: Sender, date: Date, modifier: Char) -> Line {
  proved require modifier is ' '..='~'
  claim result.text[0] == '1' and result.text[33] == Int(modifier)

  Line {
    text: "101 {sender.bank_routing}{sender.company_id}{short_date(date)}{blank(4)}{modifier}094101"
      + "{padded(sender.bank_name, 23)}{padded(sender.company_name, 23)}{blank(8)}",
  }
}

pub fn section_header(sender: Sender, date: Date, class: EntryClass, section: Natural) -> Line {
  claim if succeeds {
    result.text[0] == '5' and result.text.bytes[50..53] == class.code.bytes
  }

  Line {
    text: "5200{padded(sender.company_name, 16)}{blank(20)}{sender.company_id}{class.code}"
      + "REVERSAL  {blank(6)}{short_date(date)}{blank(3)}1{prefix(sender)}{digits(section, 7, :count)}",
  }
}

pub fn entry_line(sender: Sender, entry: Entry) -> Line {
  proved require fits(entry.record)
  claim if succeeds {
    result.carries(entry.record, entry.account_type) and result.sequence() == entry.sequence
  }

  record = entry.record
  Line {
    text: "6{code(record.direction, entry.account_type)}{record.routing}{padded(record.account, 17)}"
      + "{record.amount.units.zero_pad(10)}{record.trace}{padded(plain_name(record.name), 22)}"
      + "{blank(2)}0{prefix(sender)}{digits(entry.sequence, 7, :sequence)}",
  }
}

pub fn section_control(sender: Sender, totals: Totals, section: Natural) -> Line {
  claim if succeeds {
    result.text[0] == '8'
      and result.has_number(4, 10, totals.records)
      and result.has_sums(10, totals.hash, totals.debits, totals.credits)
  }

  Line {
    text: "8200{digits(totals.records, 6, :count)}{sums(totals)}{sender.company_id}{blank(25)}"
      + "{prefix(sender)}{digits(section, 7, :count)}",
  }
}

pub fn file_control(sections: Natural, blocks: Natural, totals: Totals) -> Line {
  claim if succeeds {
    result.text[0] == '9'
      and result.has_number(1, 7, sections)
      and result.has_number(7, 13, blocks)
      and result.has_number(13, 21, totals.records)
      and result.has_sums(21, totals.hash, totals.debits, totals.credits)
  }

  Line {
    text: "9{digits(sections, 6, :count)}{digits(blocks, 6, :count)}"
      + "{digits(totals.records, 8, :count)}{sums(totals)}{blank(39)}",
  }
}

pub fn filler() -> Line {
  claim result.text.bytes == repeated_byte('9', 94)

  Line { text: "9".repeat(94) }
}

table code(direction: Direction, account_type: AccountType) -> Str {
  :credit | :checking => "22"
  :debit  | :checking => "27"
  :credit | :savings  => "32"
  :debit  | :savings  => "37"
}

fn sums(totals: Totals) -> Text {
  claim if succeeds {
    result.size == 34
      and is_printable_spec(result)
      and spells(result.bytes[..10], totals.hash)
      and spells(result.bytes[10..22], totals.debits)
      and spells(result.bytes[22..], totals.credits)
  }

  "{totals.hash.zero_pad(10)}{digits(totals.debits, 12, :debits)}{digits(totals.credits, 12, :credits)}"
}

fn digits(number: Natural, width: Size, overflow: Overflow) -> Text {
  claim if succeeds { result.size == width and spells(result, number) }

  text = number.zero_pad(width)
  if text.size > width { fail overflow }
  text
}

fn padded(text: Str, width: Size) -> Text {
  proved require text.size <= width and is_printable_spec(text)
  claim result.size == width and is_printable_spec(result)
  claim result.bytes == text.bytes + repeated_byte(' ', width - text.size)

  text + " ".repeat(width - text.size)
}

fn blank(width: Size) -> Text {
  claim result.size == width and is_printable_spec(result)

  padded("", width)
}

fn prefix(sender: Sender) -> Str {
  claim result.size == 8 and is_printable_spec(result)

  sender.bank_routing[..8]
}

fn short_date(date: Date) -> Text {
  claim result.size == 6 and is_digits_spec(result)

  "{date.year.floor_mod(100).zero_pad(2)}{date.month.zero_pad(2)}{date.day.zero_pad(2)}"
}

// Returns as much of a name as fits, in printable ASCII.
fn plain_name(name: Str) -> Text {
  claim result.size <= 22 and is_printable_spec(result)

  var plain = ""
  for char in unicode.nfd(name).chars {
    if plain.size == 22 { break }
    if unicode.category(char) is :nonspacing_mark | :spacing_mark | :enclosing_mark { continue }
    plain.push_char(if char is ' '..='~' { char } else { '?' })
  }

  plain
}
