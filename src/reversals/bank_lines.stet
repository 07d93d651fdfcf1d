// The layout of each kind of line in a bank file.
import time { Date }
import unicode
import ./ach { AccountType, EntryClass, Sender }
import ./entries { Direction, Reversal }

pub type Line { pub readonly text: Text }

// Something doesn't fit its field. The number is never cut or wrapped to make it fit.
pub table Overflow | message: LogLine {
  modifier         | "the bank file has no modifier left, since 36 batches already have this date"
  sequence         | "the bank file's sequence would pass 9999999"
  count            | "the bank file's count of records is too large, so split the requests"
  debits           | "the bank file's debit total is too large, so split the requests"
  credits          | "the bank file's credit total is too large, so split the requests"
}

Overflow is Shown {
  fn text(self) -> LogLine { @message }
}

// A record, with what else its line needs.
pub data Entry {
  record: read Reversal,
  account_type: AccountType,
  class: EntryClass,
  sequence: Int,
}

// The debits and credits are in cents.
pub data Totals { records: Size, hash: Int, debits: Int, credits: Int }

// Tells apart the files of one date. The first has no earlier ones.
pub fn modifier(earlier_that_day: Size) -> Char {
  Char("ABCDEFGHIJKLMNOPQRSTUVWXYZ0123456789".get(earlier_that_day) else fail Overflow.modifier)
}

pub fn file_header(sender: Sender, date: Date, modifier: Char) -> Line {
  Line {
    text: "101 {sender.bank_routing}{sender.company_id}{short_date(date)}{blank(4)}{modifier}094101"
      + "{sender.bank_name.pad_end(23)}{sender.company_name.pad_end(23)}{blank(8)}",
  }
}

pub fn section_header(sender: Sender, date: Date, class: EntryClass, section: Int) -> Line {
  Line {
    text: "5200{sender.company_name.pad_end(16)}{blank(20)}{sender.company_id}{class.code}"
      + "REVERSAL  {blank(6)}{short_date(date)}{blank(3)}1{prefix(sender)}{digits(section, 7, :count)}",
  }
}

pub fn entry_line(sender: Sender, entry: Entry) -> Line {
  record = entry.record
  Line {
    text: "6{code(record.direction, entry.account_type)}{record.routing}{record.account.pad_end(17)}"
      + "{record.amount.units.zero_pad(10)}{record.trace}{plain_name(record.name).pad_end(22)}"
      + "{blank(2)}0{prefix(sender)}{digits(entry.sequence, 7, :sequence)}",
  }
}

pub fn section_control(sender: Sender, totals: Totals, section: Int) -> Line {
  Line {
    text: "8200{digits(totals.records, 6, :count)}{sums(totals)}{sender.company_id}{blank(25)}"
      + "{prefix(sender)}{digits(section, 7, :count)}",
  }
}

pub fn file_control(sections: Int, blocks: Int, totals: Totals) -> Line {
  Line {
    text: "9{digits(sections, 6, :count)}{digits(blocks, 6, :count)}"
      + "{digits(totals.records, 8, :count)}{sums(totals)}{blank(39)}",
  }
}

pub fn filler() -> Line { Line { text: "9".repeat(94) } }

table code(direction: Direction, account_type: AccountType) -> Str {
  :credit | :checking => "22"
  :debit  | :checking => "27"
  :credit | :savings  => "32"
  :debit  | :savings  => "37"
}

fn sums(totals: Totals) -> Text {
  "{totals.hash.zero_pad(10)}{digits(totals.debits, 12, :debits)}{digits(totals.credits, 12, :credits)}"
}

fn digits(number: Int, width: Size, overflow: Overflow) -> Text {
  text = number.zero_pad(width)
  if text.size > width { fail overflow }
  text
}

fn blank(width: Size) -> Text { " ".repeat(width) }

fn prefix(sender: Sender) -> Str { sender.bank_routing[..8] }

fn short_date(date: Date) -> Text {
  "{date.year.floor_mod(100).zero_pad(2)}{date.month.zero_pad(2)}{date.day.zero_pad(2)}"
}

// Returns as much of a name as fits, in printable ASCII.
fn plain_name(name: Str) -> Text {
  var plain = ""
  for char in unicode.nfd(name).chars {
    if plain.size == 22 { break }
    if unicode.category(char) is :nonspacing_mark | :spacing_mark | :enclosing_mark { continue }
    plain.push_char(if char is ' '..='~' { char } else { '?' })
  }

  plain
}
