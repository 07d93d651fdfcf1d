// Writes a batch as the NACHA file that a bank takes.
import ./ach { EntryClass, Sender }
import ./bank_lines { Entry, Line, Totals }
import ./batch { Batch }
import ./entries { Direction, RequestId, Reversal }
import ./pairing { Originals }

// What came before a batch. A bank refuses a file that repeats a sequence or a day's modifier.
pub data Place { earlier_records: Size, earlier_that_day: Size }

// The records of one class.
pub data Section { header: Line, entries: List<Line>, control: Line }

pub type BankFile {
  pub readonly header: Line,
  pub readonly sections: List<Section>,
  pub readonly control: Line,
  pub readonly modifier: Char,
  pub readonly first_sequence: Int,
  pub readonly last_sequence: Int,
  pub readonly hash: Int,
}

// The batch wasn't built from these originals to go by ACH.
pub data UnfitRecord { request: RequestId }

UnfitRecord is Shown {
  fn text(self) -> LogLine { "a bank file can't carry the record for request {@request}" }
}

const block_lines = 10

// Returns none if the batch has no records.
pub fn build(sender: Sender, batch: Batch, originals: Originals, place: Place) -> BankFile? {
  claim if succeeds { (result is none) == batch.records.is_empty() }

  if batch.records.is_empty() { return none }
  modifier = bank_lines.modifier(place.earlier_that_day)

  first_sequence = place.earlier_records + 1
  var all = List<Entry>()
  for at, record in batch.records { all.push(entry_for(record, originals, first_sequence + at)) }

  var sections = List<Section>()
  for class in EntryClass.all {
    members = all.filter(entry => entry.class == class)
    if members.is_empty() { continue }
    number = sections.size + 1
    sections.push(Section {
      header: bank_lines.section_header(sender, batch.date, class, number),
      entries: members.map(entry => bank_lines.entry_line(sender, entry)),
      control: bank_lines.section_control(sender, add_up(members), number),
    })
  }

  totals = add_up(all)
  blocks = line_count(sections).ceil_div(block_lines)
  control = bank_lines.file_control(sections.size, blocks, totals)
  header = bank_lines.file_header(sender, batch.date, modifier)
  last_sequence = place.earlier_records + all.size
  BankFile { header, sections, control, modifier, first_sequence, last_sequence, hash: totals.hash }
}

// A batch doesn't keep the account's type or the class, so they come from the original.
fn entry_for(record: Reversal, originals: Originals, sequence: Int) -> Entry {
  if originals.find(record.trace) is :one(original)
      and original.account_type is some(account_type)
      and original.class is some(class)
      and ach.is_trace(record.trace)
      and ach.is_routing(record.routing)
      and ach.is_account(record.account)
      and record.amount.units <= ach.max_cents {
    return Entry { record, account_type, class, sequence }
  }

  fail UnfitRecord { request: record.request }
}

fn add_up(members: [Entry]) -> Totals {
  Totals {
    records: members.size,
    hash: members.sum(entry => bank_number(entry.record)) % 10_000_000_000,
    debits: members.sum(entry => cents_going(entry.record, :debit)),
    credits: members.sum(entry => cents_going(entry.record, :credit)),
  }
}

fn bank_number(record: Reversal) -> Int {
  record.routing[..8].parse_digits(10) else panic("an entry's routing number was checked")
}

fn cents_going(record: Reversal, direction: Direction) -> Int {
  if record.direction == direction { record.amount.units } else { 0 }
}

// Counts the lines before those that fill the last block.
fn line_count(sections: [Section]) -> Int { 2 + sections.sum(section => section.entries.size + 2) }

pub fn BankFile.text(self) -> Text {
  var text = "{@header.text}\n"
  for section in @sections {
    text.add("{section.header.text}\n")
    for line in section.entries { text.add("{line.text}\n") }
    text.add("{section.control.text}\n")
  }

  text.add("{@control.text}\n")
  used = line_count(@sections)
  for _ in used..used.round_up(block_lines) { text.add("{bank_lines.filler().text}\n") }
  text
}
