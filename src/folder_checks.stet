// Checks that the folder holds every earlier batch, each in its place, and reads them.
import io
import ./failure { Failure }
import ./history { History, load_history }
import ./latest_file { Latest }
import ./layout { BatchNumber }

// The caller has to hold the folder's lock.
pub fn read_folder(folder: Path, withdrawn: BatchNumber?) -> History {
  (batch_count, latest) = check_numbers(folder, withdrawn) catch :bad_input(message) {
    number = withdrawn else fail Failure.bad_input(message)
    fail Failure.bad_input("--withdrawn {number} isn't allowed: {message}")
  }

  history = load_history(folder, batch_count, latest)
  refuse_strays(folder, batch_count)
  history
}

// Checks the batches' numbers against each other, latest.txt and --withdrawn. Returns how many
// batches there are, and what latest.txt says.
fn check_numbers(folder: Path, withdrawn: BatchNumber?) -> (Size, Latest?) {
  names = io.list_names(folder) catch e { fail Failure.bad_input(e.unquoted()) }
  batch_count = layout.count_batches(names)
  latest = latest_file.read(folder)

  latest_file.refuse_missing(folder, latest, names, withdrawn)
  refuse_gap(folder, names)
  latest_file.refuse_wrong_withdrawal(folder, latest, batch_count, withdrawn)
  (batch_count, latest)
}

fn refuse_gap(folder: Path, names: [Text]) {
  if layout.find_gap(names) is some(gap) {
    fail Failure.bad_input(
      "{folder}/{gap.name}: this is named like a batch, but there's no batch {gap.missing}. "
        + "Put that batch back, or rename {gap.name} if it isn't a batch"
    )
  }
}

// Fails if the folder seems to hold a batch that wasn't counted.
fn refuse_strays(folder: Path, batch_count: Size) {
  claim if succeeds {
    any io.walk(walked) returned found {
      walked == folder and every entry in found { not layout.is_stray(entry.name, batch_count) }
    }
  }

  entries = io.walk(folder, enter: below => not layout.is_unfinished_save(below)) catch e {
    fail Failure.bad_input(e.unquoted())
  }

  if layout.find_stray(entries.map(entry => entry.name), batch_count) is some(stray) {
    fail Failure.bad_input("{folder}/{stray}: this may be a batch that was renamed or moved")
  }

  // The walk doesn't follow links, so it hasn't seen what's behind one that leads out.
  for entry in entries {
    if entry.stat.kind is :link and not is_within(entry.path, folder) {
      fail Failure.bad_input(
        "{folder}/{entry.name}: this link leads out of the folder, and may hide a batch"
      )
    }
  }
}

// The runtime denies a path that leads out of FOLDER, even to ask where it leads.
fn is_within(path: Path, folder: Path) -> Bool {
  io.is_within(path, folder) catch e {
    if e.reason is :denied { return false }
    fail Failure.bad_input(e.unquoted())
  }
}
