// The command. It reads the files, has the library build a batch, and saves that with its report.
//
// Each batch gets a numbered folder inside FOLDER, and is read again by every later run, which is
// how a reversal is never sent twice. The newest batch's number and checksum are also kept in
// latest.txt, so that a run can tell if that batch is lost, or another is in its place.
must be proved

import cli
import error
import file_trees
import io
import json
import system
import ./checksum { Checksum, file_text }
import ./failure { Failure }
import ./folder_checks { read_folder }
import ./history { agrees_with, load_history }
import ./inputs { Inputs }
import ./latest_file
import ./layout { batch_file, batch_folder, batch_name, checksum_file, latest_path, lock_path }
import ./options { Options }
import ./reversals/ach { Delivery }
import ./reversals/bank_file { BankFile }
import ./reversals/builder { Outcome }
import ./reversals/report_file
import ./reversals/sheets

// The library is given what the command line names: the three files, the date, the window, and
// whether the batch goes by ACH.
claim before builder.build(originals, requests, window, _, delivery) {
  any cli.read<Options> returned options {
    window.batch_date == options.date
      and window.length == options.window
      and (delivery is :by_ach) == (options.ach is not none)
      and (if delivery is :by_ach {
        any sheets.read_ach_originals(text) returned found {
          identical(found, originals) and is_text_of(options.originals.path(), text)
        }
      } else {
        any sheets.read_originals(text) returned found {
          identical(found, originals) and is_text_of(options.originals.path(), text)
        }
      })
      and (any sheets.read_requests(text) returned found {
        found.requests == requests and is_text_of(options.requests.path(), text)
      })
      and (any sheets.read_calendar(text) returned found {
        identical(found.calendar, window.calendar) and is_text_of(options.calendar.path(), text)
      })
  }
}

// Its ledger is that of all the numbered batches in FOLDER, which holds no stray.
claim before builder.build(_, _, _, earlier, _) {
  any cli.read<Options> returned options {
    any load_history(folder, batch_count, _) returned history {
      folder == options.folder.path()
        and identical(earlier, history.ledger)
        and (any io.list_names(listed) returned names {
          listed == folder and batch_count == layout.count_batches(names)
        })
        and folder_checks.refuse_strays(folder, batch_count) returned _
    }
  }
}

// A run saves one batch, the one that the library built, under the next number in that folder.
claim before save(path, batch_json, _, report, _) {
  not save called
    and (any load_history(folder, batch_count, _) returned _ {
      path == batch_folder(folder, batch_count + 1)
    })
    and any builder.build returned outcome {
      json.means(batch_json, outcome.batch) and report == report_file.text(outcome.rejections)
    }
}

// With --ach, records are never saved without their bank file. Otherwise there's no such file.
claim before save(_, batch_json, _, _, ach_file) {
  any cli.read<Options> returned options {
    any builder.build(originals, _, _, _, _) returned outcome {
      json.means(batch_json, outcome.batch)
        and (ach_file is none) == (options.ach is none or outcome.batch.records.is_empty())
        and if ach_file is not none {
          any bank_file.build(_, batch, same_originals, _) returned built {
            built == ach_file and batch == outcome.batch and identical(same_originals, originals)
          }
        }
    }
  }
}

// The bank file is from the sender that --ach names, and takes its place after every earlier batch.
claim before bank_file.build(sender, batch, _, place) {
  any cli.read<Options> returned options {
    (any sheets.read_sender(text) returned found {
      found == sender and options.ach is some(file) and is_text_of(file.path(), text)
    })
      and any load_history(folder, batch_count, _) returned history {
        folder == options.folder.path()
          and (any io.list_names(listed) returned names {
            listed == folder and batch_count == layout.count_batches(names)
          })
          and place.earlier_records == history.batches.sum(earlier => earlier.records.size)
          and place.earlier_that_day == history.batches.count(earlier => earlier.date == batch.date)
      }
  }
}

// If latest.txt names a batch that isn't in the folder, a run can only save one in its place, and
// only if it was told that this batch was withdrawn.
claim before save(path, _, _, _, _) {
  any cli.read<Options> returned options {
    any latest_file.read(folder) returned latest {
      folder == options.folder.path()
        and if latest?.number is some(number) {
          is_listed(folder, number)
            or (options.withdrawn == number and path == batch_folder(folder, number))
        }
    }
  }
}

// If latest.txt has a checksum, a run only follows the batch that it names if that has the same
// one.
claim before save(path, _, _, _, _) {
  any load_history(folder, batch_count, _) returned _ {
    path == batch_folder(folder, batch_count + 1) and any latest_file.read(from) returned latest {
      from == folder and agrees_with(latest, folder, batch_count)
    }
  }
}

// A batch is never dated before the one that it follows.
claim before save(path, batch_json, _, _, _) {
  any load_history(folder, batch_count, _) returned history {
    path == batch_folder(folder, batch_count + 1) and any builder.build returned outcome {
      json.means(batch_json, outcome.batch)
        and if history.batches.last() is some(newest) { newest.date <= outcome.batch.date }
    }
  }
}

// The only other file that's written is latest.txt. It gets a saved batch's number and checksum.
claim before io.save(path, text, durable) {
  any load_history(folder, batch_count, _) returned _ {
    path == latest_path(folder) and durable and any save(saved, _, checksum, _, _) returned _ {
      saved == batch_folder(folder, batch_count + 1)
        and text == latest_file.line(batch_count + 1, checksum).bytes
    }
  }
}

// It takes the lock before it looks at the folder.
claim before read_folder(folder, _) {
  any io.lock(path, _, _) returned _ { path == lock_path(folder) }
}

claim never uses files except [files.read, io.lock, io.save, save]

spec fn is_text_of(path: Path, text: Str) -> Bool {
  any io.read_text(from, _) returned contents { from == path and contents == text }
}

spec fn is_listed(folder: Path, number: Int) -> Bool {
  any io.list_names(listed) returned names {
    listed == folder and any name in names { name.bytes == zero_padded(number, 4) }
  }
}

// The batch's files appear together or not at all, and never replace an earlier one's.
fn save(path: Path, batch_json: Str, checksum: Checksum, report: Str, ach_file: BankFile?) {
  options = system.TreeOptions { max_total_bytes: Size.largest(), mode: 0o666 }
  file_trees.save_tree_with(path, options, (edit tree) => {
    tree.add_file(batch_file, fill: add => add(batch_json))
    tree.add_file(checksum_file, fill: add => add(file_text(checksum)))
    tree.add_file("rejected.csv", fill: add => add(report))
    if ach_file is some(file) { tree.add_file("batch.ach", fill: add => add(file.text())) }
  })
}

// A save can fail with its batch in place, as when the last sync does. If the disk won't say
// whether it is, the batch is taken to be there.
fn is_left_by(failure: error.Error, path: Path) -> Bool {
  if failure.had_no_effect() { return false }
  io.exists(path) catch _ { true }
}

fn summary(name: Str, outcome: Outcome) -> Text {
  totals = outcome.batch.totals
  "batch {name}: {totals.records} reversed, {outcome.rejections.size} rejected, "
    + "debits {totals.debits}, credits {totals.credits}"
}

fn ach_summary(ach_file: BankFile?) -> Text {
  file = ach_file else return "no bank file"
  "bank file {file.modifier}: sequence {file.first_sequence.zero_pad(7)} to "
    + "{file.last_sequence.zero_pad(7)}, hash {file.hash.zero_pad(10)}"
}

fn run(options: Options) {
  claim if succeeds { save returned _ and io.save returned _ }

  // Once the batch is saved, the warning about accounts doesn't depend on how the run ends.
  claim not (save returned _) or any builder.build(given, _, _, _, _) returned _ {
    (warn_about_accounts called) == given.needed_zero
  }

  claim before warn_about_accounts(_) { save called }

  Inputs { sender, originals, requests, window } = Inputs.load(options)
  delivery: Delivery = if sender is none { :by_hand } else { :by_ach }
  needed_zero = originals.needed_zero  // Read now, so the originals can be freed before the save.

  // The lock is held until the batch is saved, so that two runs can't reverse the same money.
  folder = options.folder.path()
  _lock = io.lock(lock_path(folder)) catch e { fail Failure.bad_input(e.unquoted()) }
  history = read_folder(folder, options.withdrawn)
  history.refuse_earlier_date(options.date)

  outcome = builder.build(originals, requests, window, history.ledger, delivery) catch e {
    fail Failure.bad_input("{e}")
  }

  var ach_file: BankFile? = none
  if sender is some(company) {
    place = history.next_place(options.date)
    ach_file = bank_file.build(company, outcome.batch, originals, place) catch e {
      fail Failure.bad_input("{e}")
    }
  }

  number = history.next_number()
  name = batch_name(number)
  batch_json = outcome.batch.to_json() + "\n"
  next_checksum = history.chain.next_checksum(batch_json)
  report = report_file.text(outcome.rejections)
  path = batch_folder(folder, number)
  save(path, batch_json, next_checksum, report, ach_file) catch e {
    if needed_zero and is_left_by(e, path) { warn_about_accounts(options.originals.path()) }
    fail Failure.not_saved("saving batch {name}: {e}")
  }

  // The batch may now be sent, whatever becomes of this run.
  if needed_zero { warn_about_accounts(options.originals.path()) }

  // This comes second, since a crash may leave latest.txt behind the batches but never ahead.
  latest_file.write(folder, number, next_checksum, options.withdrawn is not none)

  Console.print(summary(name, outcome))
  if delivery is :by_ach { Console.print(ach_summary(ach_file)) }
}

fn warn_about_accounts(originals: Path) {
  message = "{originals}: a trace number had lost its leading zero, and accounts may have too. "
    + "Check this file's account numbers before the batch is sent"
  Log.line("reversals: {system.unquoted_line(message)}")
}

fn report_error(exit_code: u8, message: Str) -> u8 {
  io.report(exit_code, "reversals: {system.unquoted_line(message)}")
}

fn main() -> u8 {
  options = cli.read<Options>("reversals") catch e { return cli.report(e) }
  run(options) catch failure {
    return match failure {
      :bad_input(message) => report_error(2, message)
      :not_saved(message) => report_error(3, message)
    }
  }

  0
}
