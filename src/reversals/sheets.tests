import unicode
import ./samples { acme, january, original }

const originals_header = "trace,date,direction,routing,account,name,amount"

// Returns the message that reading fails with.
fn complaint<E: Shown>(read: fn() fails E) -> Text {
  read() catch e { return "{e}" }
  "no complaint"
}

test "columns are found by name, and spaces and other columns are ignored" {
  text = "\u{feff}amount,memo,name,account,routing,direction,date,trace\r\n"
    + "12.5,rent, Ann Lee ,0007,011000015,credit,2027-01-05, 07\r\n"
  expect read_originals(text).all == [original("07", 12.50, :credit)]
}

test "a bad original fails the file, which is told by its line and column" {
  (row, column) = each(
    (",2027-01-05,debit,1,2,Ann,5", "trace"),
    ("7,2027-02-30,debit,1,2,Ann,5", "date"),
    ("7,2027-01-05,refund,1,2,Ann,5", "direction"),
    ("7,2027-01-05,debit,1, ,Ann,5", "account"),
    ("7,2027-01-05,debit,1,2,Ann,0", "amount"),
    ("7,2027-01-05,debit,1,2,Ann,-5", "amount"),
    ("7,2027-01-05,debit,1,2,Ann,", "amount"),
  )
  message = complaint(() => { _ = read_originals("{originals_header}\n{row}\n") })
  expect message.contains("line 2") and message.contains(column)
}

test "an account type or a class that isn't spelled exactly is read as none" {
  (type_cell, account_type): (Str, AccountType?) = each(
    ("checking", :checking),
    (" savings", :savings),
    ("Checking", none),
    ("loan", none),
    ("", none),
  )
  (class_cell, class): (Str, EntryClass?) = each(("WEB", :web), ("web", none), ("", none))
  text = "class,{originals_header},account_type\n,,,,,,,,\n"
    + "{class_cell},7,2027-01-05,debit,011000015,007,Ann Lee,5,{type_cell}\n"
  expect read_ach_originals(text).all == [Original { ..original("7", 5), account_type, class }]
}

test "only a bank file needs the account type and the class, even if there are no originals" {
  (columns, missing) =
    each(("", "account_type"), (",class", "account_type"), (",account_type", "class"))
  text = "{originals_header}{columns}\n"
  expect complaint(() => { _ = read_ach_originals(text) })
    .starts_with("{missing}: there's no column")
  expect read_originals(text).all == []
}

test "without a bank file, those two columns are ignored like any other" {
  text = "{originals_header},account_type,class, class\n"
    + "7,2027-01-05,debit,011000015,007,Ann Lee,5,checking,PPD,first\n"
  expect read_originals(text).all == [original("7", 5)]
}

const sender_header = "bank_routing,bank_name,company_name,company_id"
const acme_row = "011000015, First Example Bank, Acme Payroll, 1123456789\n"

test "the sender's file has exactly one row" {
  expect read_sender("{sender_header}\n{acme_row}") == acme()
  rows = each(0, 2)
  expect read_sender("{sender_header}\n{acme_row.repeat(rows)}") fails NotOneRow { rows }
}

test "the sender's names may fill their fields" {
  sender = read_sender("{sender_header}\n011000015,{"b".repeat(23)},{"c".repeat(16)},ID 4567 90")
  expect (sender.bank_name.size, sender.company_name.size) == (23, 16)
}

test "a bad cell in the sender's file is told by its column" {
  (good, bad, column) = each(
    ("011000015", each("011000016", "11000015", ""), "bank_routing"),
    ("First Example Bank", each("", "b".repeat(24), "Crédit", "a\tb"), "bank_name"),
    ("Acme Payroll", each("", "c".repeat(17), "Café"), "company_name"),
    ("1123456789", each("123456789", "11234567890", "12345678é"), "company_id"),
  )
  text = "{sender_header}\n{acme_row.replace(good, bad)}"
  expect complaint(() => { _ = read_sender(text) }).starts_with("{column}: ")
}

table Piece | text: Str | is_break: Bool {
  letter    | "a"       | false
  comma     | ","       | false
  quote     | `""`      | false
  lf        | "\n"      | true
  cr        | "\r"      | true
  crlf      | "\r\n"    | true
}

// A cell in a column that no reader needs.
type Note = blank | ditto | quoted([Piece; 2])

fn Note.cell(self) -> Text {
  match self {
    :blank => ""
    :ditto => `"`
    :quoted(pieces) => `"` + pieces.map(piece => piece.text).join("") + `"`
  }
}

fn Note.runs_on(self) -> Bool {
  self is :ditto or (self is :quoted(pieces) and pieces.any(piece => piece.is_break))
}

table Input     | header: Str {
  originals     | "trace,date,direction,routing,account,name,amount"
  ach_originals | "trace,date,direction,routing,account,name,amount,account_type,class"
  requests      | "id,trace,amount"
  calendar      | "date,kind"
  sender        | "bank_routing,bank_name,company_name,company_id"
}

fn Input.row(self, number: Int) -> Text {
  match self {
    :originals => "{number},2027-01-05,debit,1,2,Ann,5"
    :ach_originals => "{number},2027-01-05,debit,1,2,Ann,5,checking,PPD"
    :requests => "R{number},1,5"
    :calendar => "{january(3 + number)},holiday"
    :sender => acme_row.trim()
  }
}

fn Input.count_rows(self, text: Str) -> Int {
  match self {
    :originals => read_originals(text).all.size
    :ach_originals => read_ach_originals(text).all.size
    :requests => read_requests(text).requests.size
    :calendar => {
      days = read_calendar(text).calendar
      [4, 5, 6, 7, 8].count(day => not days.is_business_day(january(day)))
    }
    :sender => {
      _ = read_sender(text) catch NotOneRow { rows } { return rows }
      1
    }
  }
}

// The first note is the header's.
test "every input has a row for each line, or is refused at the first row that runs on" (
  notes: [Note; 4],
  is_note_first: Bool,
  has_blank_lines: Bool,
) {
  input = each(Input.all)
  ending = each("\n", "\r\n").repeat(if has_blank_lines { 2 } else { 1 })
  var text = "\u{feff}"
  for number, note in notes {
    cells: Text = if number == 0 { input.header } else { input.row(number) }
    needs_name = number == 0 and note is :blank and input is :requests
    extra: Text = if needs_name { "note" } else { note.cell() }
    text.add(if is_note_first { "{extra},{cells}" } else { "{cells},{extra}" })
    text.add(ending)
  }

  if notes.find_where(note => note.runs_on()) is some(number) {
    line = 1 + number * ending.count("\n")
    expect complaint(() => { _ = input.count_rows(text) }).contains("starts on line {line}.")
  } else {
    expect input.count_rows(text) == 3
  }
}

test "a quote or a CR in an unquoted cell is told as that" {
  (note, kind): (Str, csv.ErrorKind) = each((`5" nail`, :bare_quote), ("a\rb", :bare_cr))
  expect read_requests("id,trace,amount,note\nR1,1,5,{note}\n") fails csv.ParseError {
    line: 2,
    kind,
  }
}

test "a request's amount may be blank, and the review judges its sign" {
  expect read_requests("id,trace,amount\na,1,\nb,2,-3\n").requests
    == [Request { id: "a", trace: "1" }, Request { id: "b", trace: "2", amount: -3 }]
}

test "the library reads requests that end before an amount, and leaves its caller to refuse them" {
  text = "id,trace,amount\na,1,"
  expect read_requests(text)
    == RequestSheet { requests: [Request { id: "a", trace: "1" }], ends_before_amount: true }
}

test "an amount is never rounded or guessed" {
  amount = each("1.005", `"1,000"`, `"1,50"`, "$5", "all", "NULL", "92233720368547758.08")
  expect read_requests("id,trace,amount\na,1,{amount}\n") fails csv.RecordError { line: 2, .. }
}

test "a missing amount doesn't turn a request into a full reversal" {
  expect read_requests("id,trace,amout\na,1,5\n") fails csv.RecordError { .. }
  expect read_requests("id,trace,amount\na,1\n") fails csv.ParseError { line: 2, .. }
}

table Filling    | cell: Str | is_blank: Bool {
  empty          | ""        | true
  padding        | " \t"     | true
  quoted_padding | `" "`     | true
  amount         | "30.00"   | false
  zero           | " 0"      | false
  word           | `"a, b"`  | false
}

// The capitals are a bit for each letter of "amount".
type Capitals = Int where 1 <= it <= 63
type Heading = nameless | spaces | amount(Capitals) | padded_amount(Capitals) | note | amounts
type Position = Int where 0 <= it <= 3

fn amount_with(capitals: Capitals) -> Text {
  List
    .filled_by(6, at => {
      letters = if (capitals >> at) % 2 == 1 { "AMOUNT" } else { "amount" }
      "{letters[at..=at]}"
    })
    .join("")
}

fn Heading.cell(self) -> Text {
  match self {
    :nameless => ""
    :spaces => " \t"
    :amount(capitals) => amount_with(capitals)
    :padded_amount(capitals) => "\" {amount_with(capitals)}\t\""
    :note => "Note"
    :amounts => "Amounts"
  }
}

// The file also ends each row in a blank column with no name, as a spreadsheet may.
test "the requests are read just if every cell that could be a misplaced amount is blank" (
  heading: Heading,
  position: Position,
  fillings: [Filling; 2],
) {
  amount = each("", "5")
  var rows: List<List<Text>> = [["id", "trace", "amount"], ["R1", "1", amount], ["R2", "1", amount]]
  rows[0].insert(position, heading.cell())
  for at, filling in fillings { rows[at + 1].insert(position, filling.cell) }
  text = rows.map(row => row.join(",") + ",\n\n").join("")

  if heading is not :note | :amounts
      and fillings.find_where(filling => not filling.is_blank) is some(at) {
    expect complaint(() => { _ = read_requests(text) })
      .starts_with("column {position + 1} has to be blank, on line {3 + 2 * at},")
  } else {
    expect read_requests(text) == read_requests("id,trace,amount\nR1,1,{amount}\nR2,1,{amount}\n")
  }
}

test "the other inputs may have anything in such columns" {
  input = each(Input.all.filter(kind => kind is not :requests))
  expect input.count_rows("{input.header},,Amount\n{input.row(1)},30,30\n") == 1
}

test "nothing that can't be seen makes an id or a trace number a different one" {
  chars = List.filled_by(0x11_0000, code => Char.of(u32(code))).filter_map(char => char)
  for unseen in chars.filter(char => char.is_space() or unicode.is_default_ignorable(char)) {
    for cell in ["\"{unseen}7\"", "\"7{unseen}\""] {
      for row in ["{cell},7,", "7,{cell},"] {
        sheet = read_requests("id,trace,amount\n{row}\n") catch _ { continue }
        expect sheet.requests == [Request { id: "7", trace: "7" }]
      }

      originals = read_originals(
        "{originals_header}\n{cell},2027-01-05,debit,1,2,Ann,5\n"
      ) catch _ {
        continue
      }

      expect originals.all[0].trace == "7"
    }
  }
}

test "an id may have spaces and apostrophes in it, and be in any script" {
  id = each("REQ 12/3", "O'Neil-1", "=A1", "Büro-7", "取消1")
  expect read_requests("id,trace,amount\n{id},1,\n").requests[0].id == id
}

test "a calendar lists holidays, and may list business days" {
  days = read_calendar(
    "date,kind\n2027-01-18,holiday\n2027-01-15,business\n2027-01-16,holiday\n"
  ).calendar
  expect [14, 15, 16, 17, 18, 19].filter(day => days.is_business_day(january(day))) == [14, 15, 19]
}

test "a weekend or a holiday can't be listed as a business day" {
  day = january(each(16, 18))
  expect read_calendar("date,kind\n{day},business\n2027-01-18,holiday\n") fails ConflictingDay {
    date: day,
  }
}
