// Saves a batch in its folder, and warns if its accounts may be wrong.
import error
import file_trees
import io
import system
import ./checksum { file_text }
import ./draft { Draft }
import ./failure { Failure }
import ./layout { batch_file, batch_folder, batch_name, checksum_file }

// A batch that's in the folder may be sent, whatever becomes of this run. So the warning, which
// names the file of `originals`, is given here and not at the end.
pub fn save_batch(folder: Path, draft: Draft, originals: Path) {
  path = batch_folder(folder, draft.number)
  save_files(path, draft) catch e {
    if draft.needed_zero and is_left_by(e, path) { warn_about_accounts(originals) }
    fail Failure.not_saved("saving batch {batch_name(draft.number)}: {e}")
  }

  if draft.needed_zero { warn_about_accounts(originals) }
}

// The batch's files appear together or not at all, and never replace an earlier one's.
fn save_files(path: Path, draft: Draft) {
  options = system.TreeOptions { max_total_bytes: Size.largest(), mode: 0o666 }
  file_trees.save_tree_with(path, options, (edit tree) => {
    tree.add_file(batch_file, fill: add => add(draft.batch_json))
    tree.add_file(checksum_file, fill: add => add(file_text(draft.checksum)))
    tree.add_file("rejected.csv", fill: add => add(draft.report))
    if draft.ach_file is some(file) { tree.add_file("batch.ach", fill: add => add(file.text())) }
  })
}

// A save can fail with its batch in place, as when the last sync does. If the disk won't say
// whether it is, the batch is taken to be there.
fn is_left_by(failure: error.Error, path: Path) -> Bool {
  if failure.had_no_effect() { return false }
  io.exists(path) catch _ { true }
}

fn warn_about_accounts(originals: Path) {
  message = "{originals}: a trace number had lost its leading zero, and accounts may have too. "
    + "Check this file's account numbers before the batch is sent"
  Log.line("reversals: {system.unquoted_line(message)}")
}
