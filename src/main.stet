// The command. It reads the files, has the library build a batch, and saves that in the next
// numbered folder inside FOLDER.
must be proved

import cli
import io
import system
import ./claims
import ./draft { Draft }
import ./failure { Failure }
import ./folder_checks { read_folder }
import ./inputs { Inputs }
import ./latest_file
import ./layout { lock_path }
import ./options { Options }
import ./reversals/bank_file
import ./reversals/builder
import ./saving

// Claims about the whole program have to be in this file, and claims.stet spells each one out.
//
// The library is given the right things.
claim before read_folder(folder, _) { claims.is_locked(folder) }

claim before builder.build(originals, requests, window, _, delivery) {
  claims.are_the_named_inputs(originals, requests, window, delivery)
}

claim before builder.build(_, _, _, earlier, _) { claims.is_the_whole_history(earlier) }

claim before bank_file.build(sender, batch, _, counts) {
  claims.is_the_senders_next_file(sender, batch, counts)
}

// What it built is saved, in the right place.
claim before saving.save_files(path, draft) { claims.is_the_one_batch_built(path, draft) }
claim before saving.save_files(_, draft) { claims.has_its_bank_file(draft) }
claim before saving.save_files(path, _) { claims.follows_no_missing_batch(path) }
claim before saving.save_files(path, _) { claims.follows_no_swapped_batch(path) }
claim before saving.save_files(path, draft) { claims.is_in_date_order(path, draft) }

// Nothing else is written but latest.txt.
claim before io.save(path, text, durable) { claims.records_the_saved_batch(path, text, durable) }
claim never uses files except [files.read, io.lock, io.save, saving.save_files]

fn run(options: Options) {
  claim if succeeds { saving.save_files returned _ and io.save returned _ }

  // Once the batch is saved, the warning about accounts doesn't depend on how the run ends.
  claim not (saving.save_files returned _) or any builder.build(given, _, _, _, _) returned _ {
    (saving.warn_about_accounts called) == given.needed_zero
  }

  claim before saving.warn_about_accounts(_) { saving.save_files called }

  inputs = Inputs.load(options)

  // The lock is held until the batch is saved, so that two runs can't reverse the same money.
  folder = options.folder.path()
  _lock = io.lock(lock_path(folder)) catch e { fail Failure.bad_input(e.unquoted()) }
  history = read_folder(folder, options.withdrawn)
  history.refuse_earlier_date(options.date)

  draft = Draft.new(inputs, history)
  saving.save_batch(folder, draft, options.originals.path())

  // This comes second, since a crash may leave latest.txt behind the batches but never ahead.
  is_replacement = options.withdrawn is not none
  latest_file.write(folder, draft.number, draft.checksum, is_replacement)

  for line in draft.summary { Console.print(line) }
}

fn report_error(exit_code: u8, message: Str) -> u8 {
  io.report(exit_code, "reversals: {system.unquoted_line(message)}")
}

fn main() -> u8 {
  options = cli.read<Options>("reversals") catch e { return cli.report(e) }
  run(options) catch failure {
    return match failure {
      :bad_input(message) => report_error(2, message)
      :not_saved(message) => report_error(3, message)
    }
  }

  0
}
