// The command. It reads the files, has the library build a batch, and saves that with its report.
//
// Each batch gets a numbered folder inside FOLDER, and is read again by every later run, which is
// how a reversal is never sent twice. The newest batch's number and checksum are also kept in
// latest.txt, so that a run can tell if that batch is lost, or another is in its place.
must be proved

import cli
import io
import json
import system
import ./draft { Draft }
import ./failure { Failure }
import ./folder_checks { read_folder }
import ./history { agrees_with, load_history }
import ./inputs { Inputs }
import ./latest_file
import ./layout { batch_folder, latest_path, lock_path }
import ./options { Options }
import ./reversals/bank_file
import ./reversals/builder
import ./reversals/report_file
import ./reversals/sheets
import ./saving

// The library is given what the command line names: the three files, the date, the window, and
// whether the batch goes by ACH.
claim before builder.build(originals, requests, window, _, delivery) {
  any cli.read<Options> returned options {
    window.batch_date == options.date
      and window.length == options.window
      and (delivery is :by_ach) == (options.ach is not none)
      and (if delivery is :by_ach {
        any sheets.read_ach_originals(text) returned found {
          identical(found, originals) and is_text_of(options.originals.path(), text)
        }
      } else {
        any sheets.read_originals(text) returned found {
          identical(found, originals) and is_text_of(options.originals.path(), text)
        }
      })
      and (any sheets.read_requests(text) returned found {
        found.requests == requests and is_text_of(options.requests.path(), text)
      })
      and (any sheets.read_calendar(text) returned found {
        identical(found.calendar, window.calendar) and is_text_of(options.calendar.path(), text)
      })
  }
}

// Its ledger is that of all the numbered batches in FOLDER, which holds no stray.
claim before builder.build(_, _, _, earlier, _) {
  any cli.read<Options> returned options {
    any load_history(folder, batch_count, _) returned history {
      folder == options.folder.path()
        and identical(earlier, history.ledger)
        and (any io.list_names(listed) returned names {
          listed == folder and batch_count == layout.count_batches(names)
        })
        and folder_checks.refuse_strays(folder, batch_count) returned _
    }
  }
}

// A run saves one batch, the one that the library built, under the next number in that folder.
claim before saving.save_files(path, draft) {
  not saving.save_files called
    and (any load_history(folder, batch_count, _) returned _ {
      path == batch_folder(folder, batch_count + 1)
    })
    and any builder.build returned outcome {
      json.means(draft.batch_json, outcome.batch)
        and draft.report == report_file.text(outcome.rejections)
    }
}

// With --ach, records are never saved without their bank file. Otherwise there's no such file.
claim before saving.save_files(_, draft) {
  any cli.read<Options> returned options {
    any builder.build(originals, _, _, _, _) returned outcome {
      json.means(draft.batch_json, outcome.batch)
        and (draft.ach_file is none) == (options.ach is none or outcome.batch.records.is_empty())
        and if draft.ach_file is not none {
          any bank_file.build(_, batch, same_originals, _) returned built {
            built == draft.ach_file
              and batch == outcome.batch
              and identical(same_originals, originals)
          }
        }
    }
  }
}

// The bank file is from the sender that --ach names, and takes its place after every earlier batch.
claim before bank_file.build(sender, batch, _, place) {
  any cli.read<Options> returned options {
    (any sheets.read_sender(text) returned found {
      found == sender and options.ach is some(file) and is_text_of(file.path(), text)
    })
      and any load_history(folder, batch_count, _) returned history {
        folder == options.folder.path()
          and (any io.list_names(listed) returned names {
            listed == folder and batch_count == layout.count_batches(names)
          })
          and place.earlier_records == history.batches.sum(earlier => earlier.records.size)
          and place.earlier_that_day == history.batches.count(earlier => earlier.date == batch.date)
      }
  }
}

// If latest.txt names a batch that isn't in the folder, a run can only save one in its place, and
// only if it was told that this batch was withdrawn.
claim before saving.save_files(path, _) {
  any cli.read<Options> returned options {
    any latest_file.read(folder) returned latest {
      folder == options.folder.path()
        and if latest?.number is some(number) {
          is_listed(folder, number)
            or (options.withdrawn == number and path == batch_folder(folder, number))
        }
    }
  }
}

// If latest.txt has a checksum, a run only follows the batch that it names if that has the same
// one.
claim before saving.save_files(path, _) {
  any load_history(folder, batch_count, _) returned _ {
    path == batch_folder(folder, batch_count + 1) and any latest_file.read(from) returned latest {
      from == folder and agrees_with(latest, folder, batch_count)
    }
  }
}

// A batch is never dated before the one that it follows.
claim before saving.save_files(path, draft) {
  any load_history(folder, batch_count, _) returned history {
    path == batch_folder(folder, batch_count + 1) and any builder.build returned outcome {
      json.means(draft.batch_json, outcome.batch)
        and if history.batches.last() is some(newest) { newest.date <= outcome.batch.date }
    }
  }
}

// The only other file that's written is latest.txt. It gets a saved batch's number and checksum.
claim before io.save(path, text, durable) {
  any load_history(folder, batch_count, _) returned _ {
    path == latest_path(folder) and durable and any saving.save_files(saved, draft) returned _ {
      saved == batch_folder(folder, batch_count + 1)
        and text == latest_file.line(batch_count + 1, draft.checksum).bytes
    }
  }
}

// It takes the lock before it looks at the folder.
claim before read_folder(folder, _) {
  any io.lock(path, _, _) returned _ { path == lock_path(folder) }
}

claim never uses files except [files.read, io.lock, io.save, saving.save_files]

spec fn is_text_of(path: Path, text: Str) -> Bool {
  any io.read_text(from, _) returned contents { from == path and contents == text }
}

spec fn is_listed(folder: Path, number: Int) -> Bool {
  any io.list_names(listed) returned names {
    listed == folder and any name in names { name.bytes == zero_padded(number, 4) }
  }
}

fn run(options: Options) {
  claim if succeeds { saving.save_files returned _ and io.save returned _ }

  // Once the batch is saved, the warning about accounts doesn't depend on how the run ends.
  claim not (saving.save_files returned _) or any builder.build(given, _, _, _, _) returned _ {
    (saving.warn_about_accounts called) == given.needed_zero
  }

  claim before saving.warn_about_accounts(_) { saving.save_files called }

  inputs = Inputs.load(options)

  // The lock is held until the batch is saved, so that two runs can't reverse the same money.
  folder = options.folder.path()
  _lock = io.lock(lock_path(folder)) catch e { fail Failure.bad_input(e.unquoted()) }
  history = read_folder(folder, options.withdrawn)
  history.refuse_earlier_date(options.date)

  draft = Draft.new(inputs, history)
  saving.save_batch(folder, draft, options.originals.path())

  // This comes second, since a crash may leave latest.txt behind the batches but never ahead.
  is_replacement = options.withdrawn is not none
  latest_file.write(folder, draft.number, draft.checksum, is_replacement)

  for line in draft.summary { Console.print(line) }
}

fn report_error(exit_code: u8, message: Str) -> u8 {
  io.report(exit_code, "reversals: {system.unquoted_line(message)}")
}

fn main() -> u8 {
  options = cli.read<Options>("reversals") catch e { return cli.report(e) }
  run(options) catch failure {
    return match failure {
      :bad_input(message) => report_error(2, message)
      :not_saved(message) => report_error(3, message)
    }
  }

  0
}
