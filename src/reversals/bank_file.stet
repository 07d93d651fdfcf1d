// Writes a batch as the NACHA file that a bank takes.
part proofs/bank_file

import time { Date }
import ./ach { EntryClass, Sender }
import ./bank_lines { Entry, Line, Natural, Totals, fits }
import ./batch { Batch, cents }
import ./entries { Direction, Original, RequestId, Reversal }
import ./pairing { Originals }

// What came before a batch. A bank refuses a file that repeats a sequence or a day's modifier.
pub data EarlierCounts { earlier_records: Size, earlier_that_day: Size }

// The records of one class.
pub data Section { header: Line, entries: List<Line>, control: Line }

pub type BankFile {
  pub readonly header: Line,
  pub readonly sections: List<Section>,
  pub readonly control: Line,
  pub readonly modifier: Char,
  pub readonly first_sequence: Int,
  pub readonly last_sequence: Int,
  pub readonly hash: Int,
}

// The batch wasn't built from these originals to go by ACH.
pub data UnfitRecord { request: RequestId }

UnfitRecord is Shown {
  fn text(self) -> LogLine { "a bank file can't carry the record for request {@request}" }
}

const block_lines = 10

// Returns none if the batch has no records.
pub fn build(
  sender: Sender,
  batch: Batch,
  originals: Originals,
  counts: EarlierCounts,
) -> BankFile? {
  spec first = counts.earlier_records + 1

  claim if succeeds { (result is none) == batch.records.is_empty() }

  // Each record's sequence is on exactly one entry line.
  claim if succeeds and result is some(file) {
    every at in 0..batch.records.size { lines_with(file.sections, first + at) == 1 }
  }

  // Each entry line is for the record that its sequence names, so there are no others.
  claim if succeeds and result is some(file) {
    every section in file.sections { section.is_from(batch.records, first, originals.all) }
  }

  // No entry line has an account with anything but letters, digits, hyphens and spaces.
  claim if succeeds and result is some(file) {
    every section in file.sections {
      every line in section.entries { line.has_plain_account() }
    }
  }

  // A section's totals are those of its own lines, and the file's are those of the batch.
  claim if succeeds and result is some(file) {
    every section in file.sections { section.adds_up() }
  }

  claim if succeeds and result is some(file) {
    file.control.has_number(1, 7, file.sections.size)
      and file.control.has_number(7, 13, (lines_used(file.sections) + 9) / 10)
      and file.control.has_number(13, 21, batch.records.size)
      and file.control.has_sums(
        21,
        file.hash,
        cents(batch.records, :debit),
        cents(batch.records, :credit),
      )
      and file.hash == batch.records.sum(record => first_eight(record)) % 10_000_000_000
  }

  claim if succeeds and result is some(file) {
    file.modifier == bank_lines.modifier(counts.earlier_that_day)
      and file.header.text[33] == Int(file.modifier)
      and file.first_sequence == first
      and file.last_sequence == first + batch.records.size - 1
  }

  if batch.records.is_empty() { return none }
  modifier = bank_lines.modifier(counts.earlier_that_day)

  first_sequence = counts.earlier_records + 1
  var all = List<Entry>()
  for at, record in batch.records {
    invariant are_entries_for(all, batch.records[..at], first, originals.all)

    all.push(entry_for(record, originals, first_sequence + at))
  }

  proof has_same_sums(all, batch.records, first, originals.all)
  sections = sections_for(sender, batch.date, all)
  totals = add_up(all)
  blocks = line_count(sections).ceil_div(block_lines)
  control = bank_lines.file_control(sections.size, blocks, totals)
  header = bank_lines.file_header(sender, batch.date, modifier)
  last_sequence = counts.earlier_records + all.size
  BankFile { header, sections, control, modifier, first_sequence, last_sequence, hash: totals.hash }
}

// A batch doesn't keep the account's type or the class, so they come from the original.
fn entry_for(record: Reversal, originals: Originals, sequence: Natural) -> Entry {
  claim if succeeds { is_entry_for(result, record, sequence, originals.all) }

  if originals.find(record.trace) is :one(original)
      and original.account_type is some(account_type)
      and original.class is some(class)
      and ach.is_trace(record.trace)
      and ach.is_routing(record.routing)
      and ach.is_account(record.account)
      and record.amount.units <= ach.max_cents {
    prove ach.is_routing_spec(record.routing)
    return Entry { record, account_type, class, sequence }
  }

  fail UnfitRecord { request: record.request }
}

fn sections_for(sender: Sender, date: Date, all: [Entry]) -> List<Section> {
  proved require every entry in all { fits(entry.record) }
  claim if succeeds {
    every section in result { section.adds_up() and section.is_among(all) }
  }

  claim if succeeds {
    every sequence: Int {
      lines_with(result, sequence) == all.count(entry => entry.sequence == sequence)
    }
  }

  var sections = List<Section>()
  for done, class in EntryClass.all {
    invariant every section in sections { section.adds_up() and section.is_among(all) }
    invariant every sequence: Int {
      lines_with(sections, sequence) == in_first_classes(all, done, sequence)
    }

    members = all.filter(entry => entry.class == class)
    prove Int(class) == done
    proof class_adds_its_members(all, class)
    if members.is_empty() { continue }
    section = section_for(sender, date, class, sections.size + 1, members)
    spec earlier = sections
    sections.push(section)
    prove every sequence: Int {
      lines_with(sections, sequence)
        == lines_with(earlier, sequence) + members.count(entry => entry.sequence == sequence)
    }
  }

  sections
}

fn section_for(
  sender: Sender,
  date: Date,
  class: EntryClass,
  number: Natural,
  members: [Entry],
) -> Section {
  proved require every entry in members { fits(entry.record) and entry.class == class }
  claim if succeeds { result.adds_up() }
  claim if succeeds { result.is_among(members) }
  claim if succeeds {
    every sequence: Int {
      result.entries.count(line => line.sequence() == sequence)
        == members.count(entry => entry.sequence == sequence)
    }
  }

  lines = members.map(entry => bank_lines.entry_line(sender, entry))
  proof lines_have_same_sums(lines, members)
  Section {
    header: bank_lines.section_header(sender, date, class, number),
    entries: lines,
    control: bank_lines.section_control(sender, add_up(members), number),
  }
}

fn add_up(members: [Entry]) -> Totals {
  proved require every entry in members { fits(entry.record) }
  claim result.records == members.size
  claim result.hash == members.sum(entry => first_eight(entry.record)) % 10_000_000_000
  claim result.debits == members.sum(entry => cents_going(entry.record, :debit))
  claim result.credits == members.sum(entry => cents_going(entry.record, :credit))

  Totals {
    records: members.size,
    hash: members.sum(entry => bank_number(entry.record)) % 10_000_000_000,
    debits: members.sum(entry => cents_going(entry.record, :debit)),
    credits: members.sum(entry => cents_going(entry.record, :credit)),
  }
}

fn bank_number(record: Reversal) -> Int {
  record.routing[..8].parse_digits(10) else panic("an entry's routing number was checked")
}

fn cents_going(record: Reversal, direction: Direction) -> Int {
  if record.direction == direction { record.amount.units } else { 0 }
}

// Counts the lines before those that fill the last block.
fn line_count(sections: [Section]) -> Int {
  claim result == lines_used(sections)

  2 + sections.sum(section => section.entries.size + 2)
}

pub fn BankFile.text(self) -> Text {
  // It's the file's lines in order, and then enough lines of 9s to fill the last block.
  claim result.bytes == written(@lines()) + nines((-lines_used(@sections)).floor_mod(10))

  // Every line is 94 printable ASCII characters and a line feed, and every block is ten lines.
  claim are_whole_lines(result) and result.size % 950 == 0

  var text = ""
  write(edit text, @header)
  for done, section in @sections {
    invariant text.bytes == written([@header] + @sections[..done].flat_map(one => one.lines()))
    invariant are_whole_lines(text) and text.size == 95 * (lines_used(@sections[..done]) - 1)

    section.write(edit text)
  }

  write(edit text, @control)
  used = line_count(@sections)
  for done in 0..used.round_up(block_lines) - used {
    // Only lines of 9s follow the file's own.
    invariant text.bytes == written(@lines()) + nines(done)
    invariant are_whole_lines(text) and text.size == 95 * (used + done)

    write(edit text, bank_lines.filler())
  }

  text
}

fn Section.write(self, edit text: Text) {
  claim text.bytes == (old text).bytes + written(@lines())
  claim text.size == (old text).size + 95 * (@entries.size + 2)
  claim if are_whole_lines(old text) { are_whole_lines(text) }

  write(edit text, @header)
  for done, line in @entries {
    invariant text.bytes == (old text).bytes + written([@header] + @entries[..done])
    invariant text.size == (old text).size + 95 * (done + 1)

    write(edit text, line)
  }

  write(edit text, @control)
}

fn write(edit text: Text, line: Line) {
  claim text.bytes == (old text).bytes + written([line]) and text.size == (old text).size + 95
  claim if are_whole_lines(old text) { are_whole_lines(text) }

  text.add(line.text)
  text.push('\n')
}

spec fn BankFile.lines(self) -> [Line] {
  [@header] + @sections.flat_map(section => section.lines()) + [@control]
}

spec fn Section.lines(self) -> [Line] { [@header] + @entries + [@control] }

spec fn written(lines: [Line]) -> [u8] { lines.flat_map(line => line.text.bytes + ['\n']) }

spec fn nines(count: Int) -> [u8] {
  if count <= 0 { [] } else { nines(count - 1) + repeated_byte('9', 94) + ['\n'] }
}

spec fn are_whole_lines(bytes: [u8]) -> Bool {
  bytes.size % 95 == 0 and every at, byte in bytes {
    if at % 95 == 94 { byte == '\n' } else { 32 <= byte <= 126 }
  }
}

spec fn lines_used(sections: [Section]) -> Int {
  2 + 2 * sections.size + sections.sum(section => section.entries.size)
}

spec fn lines_with(sections: [Section], sequence: Int) -> Int {
  sections.sum(section => section.entries.count(line => line.sequence() == sequence))
}

spec fn first_eight(record: Reversal) -> Int {
  value_of_digits(record.routing.bytes[..min(8, record.routing.size)], 10)
}

// Each line carries one of the records, with the account type and the class of its original.
spec fn Section.is_from(self, records: [Reversal], first: Int, originals: [Original]) -> Bool {
  every line in @entries {
    records.get(line.sequence() - first) is some(record) and any original in originals {
      original.trace == record.trace
        and original.account_type is some(account_type)
        and original.class is some(class)
        and line.carries(record, account_type)
        and @is_for(class)
    }
  }
}

spec fn Section.is_for(self, class: EntryClass) -> Bool {
  @header.text[0] == '5' and @header.text.bytes[50..53] == class.code.bytes
}

spec fn Section.adds_up(self) -> Bool {
  @control.text[0] == '8'
    and @control.has_number(4, 10, @entries.size)
    and @control.has_sums(
      10,
      @entries.sum(line => line.bank_number()) % 10_000_000_000,
      @entries.sum(line => line.cents_going(:debit)),
      @entries.sum(line => line.cents_going(:credit)),
    )
}
