// A slow model of the whole command, from the text of its inputs to the text of its outputs. It
// calls none of the program, and nothing that knows about dates or money.

// The generated values are few and small, so that they often collide.
pub type Day = Int where 0 <= it <= 16  // Day 0 is Monday, February 21, 2028, and day 8 a leap day.
pub type Trace = Int where 1 <= it <= 4
pub type Id = Int where 1 <= it <= 15
pub type Cents = Int where 1 <= it <= 6
pub type AskedCents = Int where -1 <= it <= 4
pub type Length = Int where 0 <= it <= 9
pub type Class = Int where 0 <= it <= 3  // This is a position in `classes`.

// What keeps an original out of a bank file. Trace number 4 does too, since it's short.
pub type Flaw = routing | account | mangled_account | account_type | class

const classes: List<Text> = ["CCD", "PPD", "TEL", "WEB"]

pub data Entry {
  trace: Trace,
  day: Day,
  is_debit: Bool,
  cents: Cents,
  is_savings: Bool,
  class: Class,
  flaw: Flaw?,
  drops_zero: Bool,
}

pub data Ask { id: Id, trace: Trace, cents: AskedCents?, drops_zero: Bool }
pub data Run { asks: [Ask; 5], day: Day, window: Length?, holidays: [Day; 2], has_ach: Bool }

data Sent { id: Id, entry: Entry, cents: Int, batch: Int }

pub type Model {
  entries: List<Entry>,
  sent: List<Sent> = [],
  batch_days: List<Day> = [],
  pub readonly withdrawn: Int? = none,  // This batch was removed, and hasn't been replaced yet.
}

// A run stops, with this message.
pub data Stop { message: Text }

// What a run prints and saves. Each row of the report has just its first four cells.
pub data Output {
  name: Text,
  summary: Text,
  warns: Bool,
  batch: Text,
  report: List<Text>,
  bank_file: Text?,
}

pub fn date(day: Day) -> Text {
  if day <= 8 { "2028-02-{21 + day}" } else { "2028-03-0{day - 8}" }
}

fn batch_name(number: Int) -> Text { number.zero_pad(4) }

fn money(cents: Int) -> Text {
  if cents < 0 { "-0.0{-cents}" } else { "0.{cents.zero_pad(2)}" }
}

fn direction(is_debit: Bool) -> Str {
  if is_debit { "debit" } else { "credit" }
}

fn trace_text(trace: Trace) -> Text {
  if trace == 4 { "4" } else { "01100001000000{trace}" }
}

// Only the input files ever lack the zero. Trace number 4 has none to lose.
fn trace_cell(trace: Trace, drops_zero: Bool) -> Text {
  if drops_zero and trace != 4 { "1100001000000{trace}" } else { trace_text(trace) }
}

fn Ask.amount(self) -> Text { @cents.map(cents => money(cents)) else "" }

fn Ask.row(self) -> Text { "R{@id},{trace_cell(@trace, @drops_zero)},{@amount()}" }

// A ' comes before a cell that a spreadsheet would change.
fn Ask.report_row(self) -> Text {
  trace = if @trace == 4 { "4" } else { "'{trace_text(@trace)}" }
  "'R{@id},{trace},{@amount()}"
}

// The first eight digits of the routing number.
fn Entry.bank(self) -> Int { 10_000_000 + @trace }

fn Entry.routing(self) -> Text {
  "{@bank()}{(7 + 3 * @trace + if @flaw is :routing { 1 } else { 0 }) % 10}"
}

fn Entry.account(self) -> Text {
  if @flaw is :account { return "02{@trace}é" }
  if @flaw is :mangled_account { "{@trace}.2E+11" } else { "02{@trace}" }
}

pub fn originals_csv(entries: [Entry]) -> Text {
  rows = entries.map(entry => {
    account_type = if entry.flaw is :account_type {
      ""
    } else if entry.is_savings {
      "savings"
    } else {
      "checking"
    }

    class = if entry.flaw is :class { "ARC" } else { classes[entry.class] }
    trace = trace_cell(entry.trace, entry.drops_zero)
    "{trace},{date(entry.day)},{direction(entry.is_debit)},{entry.routing()},"
      + "{entry.account()},N{entry.trace},{money(entry.cents)},{account_type},{class}\n"
  })

  "trace,date,direction,routing,account,name,amount,account_type,class\n" + rows.join("")
}

pub const bank_csv = "bank_routing,bank_name,company_name,company_id\n021000021,B,C,1234567890\n"

pub fn Run.requests_csv(self) -> Text {
  "id,trace,amount\n" + @asks.map(ask => "{ask.row()}\n").join("")
}

pub fn Run.calendar_csv(self) -> Text {
  "date,kind\n" + @holidays.map(day => "{date(day)},holiday\n").join("")
}

pub fn Run.options(self) -> Text {
  window = if @window is some(length) { " --window {length}" } else { "" }
  "--date {date(@day)}{window}" + if @has_ach { " --ach bank" } else { "" }
}

fn Run.is_open(self, day: Int) -> Bool {
  day % 7 < 5 and not @holidays.any(holiday => holiday == day)
}

pub fn Model.new(entries: [Entry]) -> Model { Model { entries } }

// Carries out the request, or returns the reason not to.
fn Model.answer(edit self, ask: Ask, run: Run) -> Str? {
  if @sent.any(sent => sent.id == ask.id) { return "repeated_request" }
  matches = @entries.filter(entry => entry.trace == ask.trace)
  if matches.is_empty() { return "no_original" }
  [entry] = matches else return "several_originals"
  if entry.day > run.day { return "future_original" }

  var age = 0
  for day in entry.day + 1..=run.day {
    if run.is_open(day) { age += 1 }
  }

  if age > (run.window else 5) { return "window_closed" }

  cents: Int = ask.cents else entry.cents
  taken = @sent.filter(sent => sent.entry == entry).sum(sent => sent.cents)
  if cents <= 0 { return "amount_not_positive" }
  if cents > entry.cents { return "larger_than_original" }
  if taken == entry.cents { return "fully_reversed" }
  if taken + cents > entry.cents { return "larger_than_remainder" }

  // No amount here is large enough for amount_too_large.
  if run.has_ach {
    if entry.trace == 4 { return "bad_trace" }
    if entry.flaw is :routing { return "bad_routing" }
    if entry.flaw is :account | :mangled_account | :account_type { return "bad_account" }
    if entry.flaw is :class { return "bad_class" }
  }

  @sent.push(Sent { id: ask.id, entry, cents, batch: @batch_days.size + 1 })
  none
}

fn Sent.json(self) -> Text {
  trace = trace_text(@entry.trace)
  """
    \{"request":"R{@id}","trace":"{trace}","original_date":"{date(@entry.day)}",
    "direction":"{direction(not @entry.is_debit)}","routing":"{@entry.routing()}",
    "account":"{@entry.account()}","name":"N{@entry.trace}","amount":{money(@cents)}}
    """.replace("\n", "")
}

fn spaces(count: Int) -> Text { " ".repeat(count) }

fn hash(records: [Sent]) -> Text { records.sum(sent => sent.entry.bank()).zero_pad(10) }

fn bank_totals(records: [Sent]) -> Text {
  debits = records.filter(sent => not sent.entry.is_debit).sum(sent => sent.cents)
  credits = records.filter(sent => sent.entry.is_debit).sum(sent => sent.cents)
  hash(records) + debits.zero_pad(12) + credits.zero_pad(12)
}

fn Model.modifier(self, day: Day) -> Str {
  "?ABCDEFGH"[@batch_days.count(other => other == day)..][..1]
}

// The bank file of the newest batch, whose records are those from `start` on.
fn Model.bank_file(self, start: Int, day: Day) -> Text {
  short_date = date(day).replace("-", "")[2..]
  var lines: List<Text> = [
    "101 0210000211234567890{short_date}    {@modifier(day)}094101B{spaces(22)}C{spaces(30)}",
  ]

  var sections = 0
  for class, class_name in classes {
    members = @sent[start..].filter(sent => sent.entry.class == class)
    if members.is_empty() { continue }
    sections += 1
    ending = "02100002000000{sections}"
    lines.push("5200C{spaces(35)}1234567890{class_name}REVERSAL{spaces(8)}{short_date}   1{ending}")
    for at, sent in @sent {
      entry = sent.entry
      if at < start or entry.class != class { continue }
      code = (if entry.is_savings { 30 } else { 20 }) + if entry.is_debit { 2 } else { 7 }
      lines.push(
        "6{code}{entry.routing()}{entry.account()}{spaces(14)}000000000{sent.cents}"
          + "{trace_text(entry.trace)}N{entry.trace}{spaces(22)}002100002{(at + 1).zero_pad(7)}"
      )
    }

    lines.push("820000000{members.size}{bank_totals(members)}1234567890{spaces(25)}{ending}")
  }

  blocks = lines.size / 10 + 1
  records = @sent[start..]
  lines.push("900000{sections}00000{blocks}0000000{records.size}{bank_totals(records)}{spaces(39)}")
  while lines.size < blocks * 10 { lines.push("9".repeat(94)) }
  lines.join("\n") + "\n"
}

// Forgets the newest batch, if one may be withdrawn, and returns its name.
pub fn Model.withdraw(edit self) -> Text? {
  if @withdrawn is not none { return none }
  number = @batch_days.size
  _ = try @batch_days.pop()
  @sent.retain(sent => sent.batch != number)
  @withdrawn = number
  batch_name(number)
}

// The run is told of any batch that was withdrawn.
pub fn Model.run(edit self, run: Run) -> Output {
  if not run.is_open(run.day) {
    fail Stop { message: "{date(run.day)} isn't a business day" }
  }

  if @batch_days.last() is some(newest) and run.day < newest {
    fail Stop {
      message: "--date {date(run.day)} is before {date(newest)}, the date of batch "
        + "{batch_name(@batch_days.size)}. Give that date or a later one",
    }
  }

  start = @sent.size
  var report: List<Text> = ["id,trace,amount,reason"]
  for ask in run.asks {
    if @answer(ask, run) is some(reason) { report.push("{ask.report_row()},{reason}") }
  }

  @batch_days.push(run.day)
  @withdrawn = none
  name = batch_name(@batch_days.size)
  records = @sent[start..]
  debits = money(records.filter(sent => not sent.entry.is_debit).sum(sent => sent.cents))
  credits = money(records.filter(sent => sent.entry.is_debit).sum(sent => sent.cents))
  var bank_file: Text? = none
  var bank_line = if run.has_ach { "no bank file\n" } else { "" }
  if run.has_ach and not records.is_empty() {
    bank_file = @bank_file(start, run.day)
    bank_line = "bank file {@modifier(run.day)}: sequence {(start + 1).zero_pad(7)} to "
      + "{@sent.size.zero_pad(7)}, hash {hash(records)}\n"
  }

  Output {
    name,
    summary: "batch {name}: {records.size} reversed, {report.size - 1} rejected, "
      + "debits {debits}, credits {credits}\n{bank_line}",
    warns: @entries.any(entry => entry.drops_zero and entry.trace != 4),
    batch: "\{\"date\":\"{date(run.day)}\",\"records\":[{records.map(sent => sent.json()).join(",")}],"
      + "\"totals\":\{\"records\":{records.size},\"debits\":{debits},\"credits\":{credits}}}\n",
    report,
    bank_file,
  }
}
