// The steps between a batch's records, their entries and the lines that carry them.
part of bank_file

// Each line carries one of these entries, under the header for its class.
spec fn Section.is_among(self, all: [Entry]) -> Bool {
  every line in @entries {
    any entry in all {
      line.sequence() == entry.sequence
        and line.carries(entry.record, entry.account_type)
        and @is_for(entry.class)
    }
  }
}

spec fn is_entry_for(entry: Entry, record: Reversal, sequence: Int, originals: [Original]) -> Bool {
  entry.record == record
    and entry.sequence == sequence
    and fits(record)
    and any original in originals {
      original.trace == record.trace
        and original.account_type == entry.account_type
        and original.class == entry.class
    }
}

spec fn are_entries_for(
  all: [Entry],
  records: [Reversal],
  first: Int,
  originals: [Original],
) -> Bool {
  all.size == records.size
    and every at, entry in all { is_entry_for(entry, records[at], first + at, originals) }
}

proof fn has_same_sums(all: [Entry], records: [Reversal], first: Int, originals: [Original]) {
  require are_entries_for(all, records, first, originals)
  claim all.sum(entry => first_eight(entry.record)) == records.sum(record => first_eight(record))
  claim every direction: Direction {
    all.sum(entry => cents_going(entry.record, direction)) == cents(records, direction)
  }

  claim every sequence: Int {
    all.count(entry => entry.sequence == sequence)
      == if first <= sequence < first + all.size { 1 } else { 0 }
  }

  if all.size > 0 {
    has_same_sums(all[..all.size - 1], records[..all.size - 1], first, originals)
  }
}

// Counts the entries with this sequence whose class is among the first few.
spec fn in_first_classes(all: [Entry], classes: Int, sequence: Int) -> Int {
  opaque
  all.count(entry => entry.sequence == sequence and Int(entry.class) < classes)
}

proof fn class_adds_its_members(all: [Entry], class: EntryClass) {
  claim every sequence: Int {
    in_first_classes(all, Int(class) + 1, sequence)
      == in_first_classes(all, Int(class), sequence)
        + all.filter(entry => entry.class == class).count(entry => entry.sequence == sequence)
  }

  if all.size > 0 { class_adds_its_members(all[..all.size - 1], class) }
}

proof fn lines_have_same_sums(lines: [Line], members: [Entry]) {
  require lines.size == members.size
  require every at, entry in members {
    fits(entry.record) and lines[at].carries(entry.record, entry.account_type)
  }

  claim lines.sum(line => line.bank_number()) == members.sum(entry => first_eight(entry.record))
  claim every direction: Direction {
    lines.sum(line => line.cents_going(direction))
      == members.sum(entry => cents_going(entry.record, direction))
  }

  if lines.size > 0 {
    last = lines.size - 1
    prove lines[last].text.bytes[3..11] == members[last].record.routing.bytes[..8]
    lines_have_same_sums(lines[..last], members[..last])
  }
}
