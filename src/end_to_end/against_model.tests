// Compares generated series of runs with the slow model in src/model.tests.
import csv
import server/scenarios { CommandResult, read_file, run_command, write_file }
import ../main { with_files }
import ../model { Entry, Model, Run }
import ./helpers { account_warning, remove_tree, saved_text, stop_message }

// Each step is a run, and whether staff first withdraw the newest batch.
fn compare_with_model(entries: [Entry], steps: [(Run, Bool)]) {
  with_files([("originals", model.originals_csv(entries)), ("bank", model.bank_csv)], () => {
    var expected = Model.new(entries)
    for (run, withdraws) in steps {
      if withdraws and expected.withdraw() is some(name) { remove_tree("sent/{name}") }
      write_file("requests", run.requests_csv())
      write_file("calendar", run.calendar_csv())
      option = if expected.withdrawn is some(number) { " --withdrawn {number}" } else { "" }
      arguments = "originals requests calendar sent {run.options()}{option}"
      output = expected.run(run) catch stop {
        expect stop_message(arguments) == stop.message
        continue
      }

      stderr: Text = if output.warns { account_warning("originals") } else { "" }
      expect run_command(arguments) == CommandResult { stdout: output.summary, stderr }
      expect saved_text("sent/latest.txt")
        == "{output.name} " + saved_text("sent/{output.name}/checksum.txt")
      expect saved_text("sent/{output.name}/batch.json") == output.batch
      expect read_file("sent/{output.name}/batch.ach") == output.bank_file
      report = csv.rows(saved_text("sent/{output.name}/rejected.csv"), ',')
      expect report.map(row => row[..4].join(",")) == output.report
    }
  })
}

// With the dates in order, few of the runs stop, so they build up a longer history.
test "a series of runs matches a simple model" (entries: [Entry; 4], runs: [Run; 5])
    with scenarios {
  compare_with_model(entries, runs.sorted_by(run => run.day).map(run => (run, false)))
}

test "a series with dates in any order, and withdrawals, matches the model" (
  entries: [Entry; 4],
  steps: [(Run, Bool); 6],
) with scenarios {
  compare_with_model(entries, steps)
}

// These originals are all in time and have no flaw, and the runs share a few dates. So the bank
// files have several sections, and the modifiers get past A.
test "a series that's mostly bank files matches the model" (
  entries: [Entry; 3],
  steps: [(Run, Bool); 6],
) with scenarios {
  sound =
    List.filled_by(3, at => Entry { ..entries[at], trace: at + 1, day: 0, cents: 6, flaw: none })
  compare_with_model(sound, List.filled_by(6, at => {
    (run, withdraws) = steps[at]
    (Run { ..run, day: at / 3, window: none, has_ach: run.has_ach or at % 2 == 0 }, withdraws)
  }))
}
