// A slow model of the whole command, from the text of its inputs to the text of its outputs. It
// calls none of the program, and nothing that knows about dates or money.

// The generated values are few and small, so that they often collide.
pub type Day = Int where 0 <= it <= 16  // Day 0 is Monday, February 21, 2028, and day 8 a leap day.
pub type Trace = Int where 1 <= it <= 4
pub type Id = Int where 1 <= it <= 15
pub type Cents = Int where 1 <= it <= 6
pub type AskedCents = Int where -1 <= it <= 4
pub type Length = Int where 0 <= it <= 9

pub data Entry { trace: Trace, day: Day, is_debit: Bool, cents: Cents }
pub data Ask { id: Id, trace: Trace, cents: AskedCents? }
pub data Run { asks: [Ask; 5], day: Day, window: Length?, holidays: [Day; 2] }

data Sent { id: Id, entry: Entry, cents: Int, batch: Int }

pub type Model {
  entries: List<Entry>,
  sent: List<Sent> = [],
  batch_days: List<Day> = [],
  pub readonly withdrawn: Int? = none,  // This batch was removed, and hasn't been replaced yet.
}

// A run stops, with this message.
pub data Stop { message: Text }

// What a run prints and saves. Each row of the report has just its first four cells.
pub data Output { name: Text, summary: Text, batch: Text, report: List<Text> }

pub fn date(day: Day) -> Text {
  if day <= 8 { "2028-02-{21 + day}" } else { "2028-03-0{day - 8}" }
}

fn money(cents: Int) -> Text {
  if cents < 0 { "-0.0{-cents}" } else { "0.{cents.zero_pad(2)}" }
}

fn direction(is_debit: Bool) -> Str {
  if is_debit { "debit" } else { "credit" }
}

fn Ask.row(self) -> Text {
  "R{@id},{@trace},{@cents.map(cents => money(cents)) else ""}"
}

pub fn originals_csv(entries: [Entry]) -> Text {
  rows = entries.map(entry => {
    "{entry.trace},{date(entry.day)},{direction(entry.is_debit)},"
      + "01{entry.trace},02{entry.trace},N{entry.trace},{money(entry.cents)}\n"
  })

  "trace,date,direction,routing,account,name,amount\n" + rows.join("")
}

pub fn Run.requests_csv(self) -> Text {
  "id,trace,amount\n" + @asks.map(ask => "{ask.row()}\n").join("")
}

pub fn Run.calendar_csv(self) -> Text {
  "date,kind\n" + @holidays.map(day => "{date(day)},holiday\n").join("")
}

pub fn Run.options(self) -> Text {
  "--date {date(@day)}" + if @window is some(length) { " --window {length}" } else { "" }
}

fn Run.is_open(self, day: Int) -> Bool {
  day % 7 < 5 and not @holidays.any(holiday => holiday == day)
}

pub fn Model.new(entries: [Entry]) -> Model { Model { entries } }

// Carries out the request, or returns the reason not to.
fn Model.answer(edit self, ask: Ask, run: Run) -> Str? {
  if @sent.any(sent => sent.id == ask.id) { return "repeated_request" }
  matches = @entries.filter(entry => entry.trace == ask.trace)
  if matches.is_empty() { return "no_original" }
  [entry] = matches else return "several_originals"
  if entry.day > run.day { return "future_original" }

  var age = 0
  for day in entry.day + 1..=run.day {
    if run.is_open(day) { age += 1 }
  }

  if age > (run.window else 5) { return "window_closed" }

  cents: Int = ask.cents else entry.cents
  taken = @sent.filter(sent => sent.entry == entry).sum(sent => sent.cents)
  if cents <= 0 { return "amount_not_positive" }
  if cents > entry.cents { return "larger_than_original" }
  if taken == entry.cents { return "fully_reversed" }
  if taken + cents > entry.cents { return "larger_than_remainder" }

  @sent.push(Sent { id: ask.id, entry, cents, batch: @batch_days.size + 1 })
  none
}

fn Sent.json(self) -> Text {
  trace = @entry.trace
  """
    \{"request":"R{@id}","trace":"{trace}","original_date":"{date(@entry.day)}",
    "direction":"{direction(not @entry.is_debit)}","routing":"01{trace}","account":"02{trace}",
    "name":"N{trace}","amount":{money(@cents)}}
    """.replace("\n", "")
}

// Forgets the newest batch, if one may be withdrawn, and returns its name.
pub fn Model.withdraw(edit self) -> Text? {
  if @withdrawn is not none { return none }
  number = @batch_days.size
  _ = try @batch_days.pop()
  @sent.retain(sent => sent.batch != number)
  @withdrawn = number
  "000{number}"
}

// The run is told of any batch that was withdrawn.
pub fn Model.run(edit self, run: Run) -> Output {
  if not run.is_open(run.day) {
    fail Stop { message: "{date(run.day)} isn't a business day" }
  }

  if @batch_days.last() is some(newest) and run.day < newest {
    fail Stop {
      message: "--date {date(run.day)} is before {date(newest)}, the date of batch "
        + "000{@batch_days.size}. Give that date or a later one",
    }
  }

  start = @sent.size
  var report: List<Text> = ["id,trace,amount,reason"]
  for ask in run.asks {
    if @answer(ask, run) is some(reason) { report.push("'{ask.row()},{reason}") }
  }

  @batch_days.push(run.day)
  @withdrawn = none
  name = "000{@batch_days.size}"
  records = @sent[start..]
  debits = money(records.filter(sent => not sent.entry.is_debit).sum(sent => sent.cents))
  credits = money(records.filter(sent => sent.entry.is_debit).sum(sent => sent.cents))
  Output {
    name,
    summary: "batch {name}: {records.size} reversed, {report.size - 1} rejected, "
      + "debits {debits}, credits {credits}\n",
    batch: "\{\"date\":\"{date(run.day)}\",\"records\":[{records.map(sent => sent.json()).join(",")}],"
      + "\"totals\":\{\"records\":{records.size},\"debits\":{debits},\"credits\":{credits}}}\n",
    report,
  }
}
