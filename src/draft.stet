// Has the library build the next batch, and makes all that a run saves and prints for it.
import ./checksum { Checksum }
import ./failure { Failure }
import ./history { History }
import ./inputs { Inputs }
import ./layout { batch_name }
import ./reversals/ach { Delivery }
import ./reversals/bank_file { BankFile }
import ./reversals/builder { Outcome }
import ./reversals/report_file

// A batch that isn't saved yet.
pub data Draft {
  number: Int,
  batch_json: Text,
  checksum: Checksum,
  report: Text,
  ach_file: BankFile?,
  needed_zero: Bool,    // An original's trace number had lost its zero.
  summary: List<Text>,  // the lines to print once it's saved
}

// It takes the inputs apart, so that each can be freed before the batch's text is made.
pub fn Draft.new(take inputs: Inputs, history: History) -> Draft {
  Inputs { sender, originals, requests, window } = take inputs
  needed_zero = originals.needed_zero
  delivery: Delivery = if sender is none { :by_hand } else { :by_ach }
  outcome = builder.build(originals, requests, window, history.ledger, delivery) catch e {
    fail Failure.bad_input("{e}")
  }

  number = history.next_number()
  var summary: List<Text> = [batch_summary(number, outcome)], ach_file: BankFile? = none
  if sender is some(company) {
    counts = history.earlier_counts(window.batch_date)
    ach_file = bank_file.build(company, outcome.batch, originals, counts) catch e {
      fail Failure.bad_input("{e}")
    }

    summary.push(ach_summary(ach_file))
  }

  batch_json = outcome.batch.to_json() + "\n"
  checksum = history.chain.next_checksum(batch_json)
  report = report_file.text(outcome.rejections)
  Draft { number, batch_json, checksum, report, ach_file, needed_zero, summary }
}

fn batch_summary(number: Int, outcome: Outcome) -> Text {
  totals = outcome.batch.totals
  "batch {batch_name(number)}: {totals.records} reversed, {outcome.rejections.size} rejected, "
    + "debits {totals.debits}, credits {totals.credits}"
}

fn ach_summary(ach_file: BankFile?) -> Text {
  file = ach_file else return "no bank file"
  "bank file {file.modifier}: sequence {file.first_sequence.zero_pad(7)} to "
    + "{file.last_sequence.zero_pad(7)}, hash {file.hash.zero_pad(10)}"
}
