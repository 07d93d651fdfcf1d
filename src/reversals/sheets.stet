// Reads the input files, which are all CSV.
//
// Every file is refused for a line break in a cell, and then for a row that can't be read. Each
// reader's comment says what else it refuses, and what it leaves to its caller.
import csv { Csv }
import format { Flat }
import time { Date }
import ./ach { AccountType, EntryClass, Sender }
import ./calendar { Calendar }
import ./entries { Original, Request }
import ./pairing { Originals, are_restored }

const cell_padding = ascii_set(" \t")  // This is what `trim_cells` removes.

// A row that can't be read fails the whole file. Skipping an original could make its twin look like
// the only match.
fn read_rows<T: Csv + Owned>(text: Str) -> List<T> {
  refuse_line_breaks(text)
  csv.decode<T>(text, ',', csv.RecordOptions { trim_cells: true })
}

pub data LineBreak { line: Size }

LineBreak is Shown {
  fn text(self) -> LogLine {
    "a cell has a line break in it, in the row that starts on line {@line}. Remove the break, or any quote that isn't closed, such as a ditto mark"
  }
}

// CSV lets a quoted cell run on over several lines, so two unpaired quotes would make one row of
// all those between them. Here each line has to be a whole row, which has its quotes in pairs.
fn refuse_line_breaks(text: Str) {
  for index, line in text.lines() {
    if line.count(`"`) % 2 == 0 and not line.has('\r') { continue }

    // The parser has better words for a quote or a CR that's outside any quoted cell.
    _ = csv.rows(line, ',') catch e {
      if e.kind is not :unclosed_quote { fail csv.ParseError { line: index + 1, kind: e.kind } }
    }

    fail LineBreak { line: index + 1 }
  }
}

// Refuses nothing more. Originals that share a trace number are kept, for the review to reject.
pub fn read_originals(text: Str) -> Originals {
  claim if read_rows<Original>(text) returns rows { succeeds and are_restored(result.all, rows) }

  Originals.new(read_rows<Original>(text))
}

// The two cells may hold anything. A bad one only rejects the requests for that original.
data AchRow { original: Flat<Original>, account_type: Text, class: Text }

AchRow is Csv

// Reads the originals with the two further columns that a bank file needs.
pub fn read_ach_originals(text: Str) -> Originals {
  Originals.new(read_rows<AchRow>(text).map(row => {
    Original {
      ..row.original.value,
      account_type: AccountType.from_name(row.account_type),
      class: EntryClass.from_code(row.class),
    }
  }))
}

pub data NotOneRow { rows: Size }

NotOneRow is Shown {
  fn text(self) -> LogLine { "needs exactly one row below its header, but has {@rows}" }
}

// Also refuses a file that has no row, or several.
pub fn read_sender(text: Str) -> Sender {
  rows = read_rows<Sender>(text)
  [sender] = rows else fail NotOneRow { rows: rows.size }
  sender
}

pub data RequestSheet {
  requests: List<Request>,

  // The file ends in the comma that opens its last amount, and then at most spaces and tabs. It may
  // have been cut short, and that request then asks for the whole original by mistake.
  ends_before_amount: Bool,
}

// Also refuses a cell that could be a misplaced amount. It's up to the caller to refuse a file that
// `ends_before_amount`.
pub fn read_requests(text: Str) -> RequestSheet {
  requests = read_rows<Request>(text)
  var reader = csv.named_reader(text, ',')
  headings: List<Text> = reader.names.map(name => "{name.trim_chars(cell_padding)}")
  refuse_misplaced_amounts(edit reader, headings)

  ends_in_comma = text.trim_end_chars(cell_padding).ends_with(",")
  RequestSheet { requests, ends_before_amount: ends_in_comma and headings.last() == "amount" }
}

pub data MisplacedAmount { line: Size, column: Size }

MisplacedAmount is Shown {
  fn text(self) -> LogLine {
    "column {@column} has to be blank, on line {@line}, since it has no name or is amount with capitals. If that's the request's amount, move it to the amount column"
  }
}

// An amount that's typed in such a column leaves its own blank, which asks for the whole original.
fn may_hide_amount(heading: Str) -> Bool {
  heading.is_empty() or (heading != "amount" and heading.equals_no_case_ascii("amount"))
}

fn refuse_misplaced_amounts(edit reader: csv.Reader, headings: [Text]) {
  must_be_blank = headings.map(heading => may_hide_amount(heading))
  if not must_be_blank.has(true) { return }
  while reader.next() {
    for at, cell in reader.row {
      if must_be_blank[at] and not cell.trim_chars(cell_padding).is_empty() {
        fail MisplacedAmount { line: reader.line, column: at + 1 }
      }
    }
  }
}

type DayKind = business | holiday
data CalendarRow { date: Date, kind: DayKind }

CalendarRow is Csv

pub data ConflictingDay { date: Date }

ConflictingDay is Shown {
  fn text(self) -> LogLine {
    "{@date} is listed as a business day, but it's a holiday or at a weekend"
  }
}

pub data CalendarSheet {
  calendar: Calendar,

  // The years that have a row, of either kind. In any other, holidays pass for business days.
  years: Set<Int>,
}

// A weekday that isn't listed is a business day, so the file may list just the holidays.
//
// Also refuses a holiday or a weekend that's listed as a business day. It's up to the caller to
// refuse a file whose `years` lack that of the batch.
pub fn read_calendar(text: Str) -> CalendarSheet {
  claim if read_rows<CalendarRow>(text) returns listed {
    succeeds == every row in listed {
      if row.kind is :business { is_open(listed, row.date.day_number()) }
    }
  }

  claim if succeeds and read_rows<CalendarRow>(text) returns listed {
    every day: Int { result.calendar.is_open(day) == is_open(listed, day) }
  }

  rows = read_rows<CalendarRow>(text)
  days = Calendar.new(rows.filter(row => row.kind is :holiday).map(row => row.date))
  for row in rows {
    if row.kind is :business and not days.is_business_day(row.date) {
      fail ConflictingDay { date: row.date }
    }
  }

  CalendarSheet { calendar: days, years: Set.of(rows.map(row => row.date.year)) }
}

// The day is from Monday to Friday, and no row makes it a holiday. Day 4 was a Monday.
spec fn is_open(rows: [CalendarRow], day: Int) -> Bool {
  (day - 4).floor_mod(7) < 5
    and not any row in rows { row.kind is :holiday and row.date.day_number() == day }
}
