// The terms of main.stet's claims about a whole run. Each is about the calls that the run has made
// so far, whichever module made them.
import cli
import io
import json
import ./draft { Draft }
import ./folder_checks
import ./history { agrees_with, load_history }
import ./latest_file
import ./layout { batch_folder, latest_path, lock_path }
import ./options { Options }
import ./reversals/ach { Delivery, Sender }
import ./reversals/bank_file { EarlierCounts }
import ./reversals/batch { Batch }
import ./reversals/builder
import ./reversals/calendar { Window }
import ./reversals/entries { Request }
import ./reversals/ledger { Ledger }
import ./reversals/pairing { Originals }
import ./reversals/report_file
import ./reversals/sheets
import ./saving

// The library is given what the command line names: the three files, the date, the window, and
// whether the batch goes by ACH.
pub spec fn are_the_named_inputs(
  originals: Originals,
  requests: [Request],
  window: Window,
  delivery: Delivery,
) -> Bool {
  any cli.read<Options> returned options {
    window.batch_date == options.date
      and window.length == options.window
      and (delivery is :by_ach) == (options.ach is not none)
      and (if delivery is :by_ach {
        any sheets.read_ach_originals(text) returned found {
          identical(found, originals) and is_text_of(options.originals.path(), text)
        }
      } else {
        any sheets.read_originals(text) returned found {
          identical(found, originals) and is_text_of(options.originals.path(), text)
        }
      })
      and (any sheets.read_requests(text) returned found {
        found.requests == requests and is_text_of(options.requests.path(), text)
      })
      and (any sheets.read_calendar(text) returned found {
        identical(found.calendar, window.calendar) and is_text_of(options.calendar.path(), text)
      })
  }
}

// The library's ledger is that of all the numbered batches in FOLDER, which holds no stray.
pub spec fn is_the_whole_history(earlier: Ledger) -> Bool {
  any cli.read<Options> returned options {
    any load_history(folder, batch_count, _) returned history {
      folder == options.folder.path()
        and identical(earlier, history.ledger)
        and (any io.list_names(listed) returned names {
          listed == folder and batch_count == layout.count_batches(names)
        })
        and folder_checks.refuse_strays(folder, batch_count) returned _
    }
  }
}

// A run saves one batch, the one that the library built, under the next number in that folder.
pub spec fn is_the_one_batch_built(path: Path, draft: Draft) -> Bool {
  not saving.save_files called
    and (any load_history(folder, batch_count, _) returned _ {
      path == batch_folder(folder, batch_count + 1)
    })
    and any builder.build returned outcome {
      json.means(draft.batch_json, outcome.batch)
        and draft.report == report_file.text(outcome.rejections)
    }
}

// With --ach, records are never saved without their bank file. Otherwise there's no such file.
pub spec fn has_its_bank_file(draft: Draft) -> Bool {
  any cli.read<Options> returned options {
    any builder.build(originals, _, _, _, _) returned outcome {
      json.means(draft.batch_json, outcome.batch)
        and (draft.ach_file is none) == (options.ach is none or outcome.batch.records.is_empty())
        and if draft.ach_file is not none {
          any bank_file.build(_, batch, same_originals, _) returned built {
            built == draft.ach_file
              and batch == outcome.batch
              and identical(same_originals, originals)
          }
        }
    }
  }
}

// The bank file is from the sender that --ach names, and takes its place after every earlier batch.
pub spec fn is_the_senders_next_file(sender: Sender, batch: Batch, counts: EarlierCounts) -> Bool {
  any cli.read<Options> returned options {
    (any sheets.read_sender(text) returned found {
      found == sender and options.ach is some(file) and is_text_of(file.path(), text)
    })
      and any load_history(folder, batch_count, _) returned history {
        folder == options.folder.path()
          and (any io.list_names(listed) returned names {
            listed == folder and batch_count == layout.count_batches(names)
          })
          and counts.earlier_records == history.batches.sum(earlier => earlier.records.size)
          and counts.earlier_that_day
            == history.batches.count(earlier => earlier.date == batch.date)
      }
  }
}

// If latest.txt names a batch that isn't in the folder, a run can only save one in its place, and
// only if it was told that this batch was withdrawn.
pub spec fn follows_no_missing_batch(path: Path) -> Bool {
  any cli.read<Options> returned options {
    any latest_file.read(folder) returned latest {
      folder == options.folder.path()
        and if latest?.number is some(number) {
          is_listed(folder, number)
            or (options.withdrawn == number and path == batch_folder(folder, number))
        }
    }
  }
}

// If latest.txt has a checksum, a run only follows the batch that it names if that has the same
// one.
pub spec fn follows_no_swapped_batch(path: Path) -> Bool {
  any load_history(folder, batch_count, _) returned _ {
    path == batch_folder(folder, batch_count + 1) and any latest_file.read(from) returned latest {
      from == folder and agrees_with(latest, folder, batch_count)
    }
  }
}

// A batch is never dated before the one that it follows.
pub spec fn is_in_date_order(path: Path, draft: Draft) -> Bool {
  any load_history(folder, batch_count, _) returned history {
    path == batch_folder(folder, batch_count + 1) and any builder.build returned outcome {
      json.means(draft.batch_json, outcome.batch)
        and if history.batches.last() is some(newest) { newest.date <= outcome.batch.date }
    }
  }
}

// The only other file that's written is latest.txt. It gets a saved batch's number and checksum.
pub spec fn records_the_saved_batch(path: Path, text: [u8], durable: Bool) -> Bool {
  any load_history(folder, batch_count, _) returned _ {
    path == latest_path(folder) and durable and any saving.save_files(saved, draft) returned _ {
      saved == batch_folder(folder, batch_count + 1)
        and text == latest_file.line(batch_count + 1, draft.checksum).bytes
    }
  }
}

// A run takes the lock before it looks at the folder.
pub spec fn is_locked(folder: Path) -> Bool {
  any io.lock(path, _, _) returned _ { path == lock_path(folder) }
}

spec fn is_text_of(path: Path, text: Str) -> Bool {
  any io.read_text(from, _) returned contents { from == path and contents == text }
}

spec fn is_listed(folder: Path, number: Int) -> Bool {
  any io.list_names(listed) returned names {
    listed == folder and any name in names { name.bytes == zero_padded(number, 4) }
  }
}
