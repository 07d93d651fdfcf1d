// The command line. The comments on Options are the text of --help.
import cli
import time { Date }
import ./layout { BatchNumber }
import ./reversals/calendar { BusinessDays }

// Builds the next batch of reversals in FOLDER, with a report of the rejected requests.
pub data Options {
  originals: cli.File,  // the original entries, as CSV
  requests: cli.File,  // the reversal requests, as CSV
  calendar: cli.File,  // the holidays and business days, as CSV
  folder: cli.File,  // holds every batch so far, and has to exist
  date: Date,  // the business day on which the batch takes effect
  window: BusinessDays = 5,  // how many business days after its date an entry can be reversed
  withdrawn: BatchNumber?,  // the number of the newest batch, if it was removed before it was sent
  ach: cli.File?,  // the bank and the company, as CSV, to save a NACHA file with the batch
}

pub Options is cli.Cli {
  originals as "ORIGINALS", requests as "REQUESTS", calendar as "CALENDAR", folder as "FOLDER"
}
