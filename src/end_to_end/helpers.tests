// What the tests use to look at a run and its folder, and to change that folder as staff might.
import csv
import file_details
import io
import server/scenarios { read_file, read_file_bytes, run_command, write_file }
import ../checksum { Chain }

// A batch's name. The tests don't take it from the code that they check.
pub fn name_of(number: Int) -> Text { number.zero_pad(4) }

// Expects the run to stop, with nothing saved or changed. Returns its message, without the
// program's name or the line break.
pub fn stop_message(arguments: Str) -> Text {
  contents = folder_contents()
  printed = run_command(arguments)
  expect printed.stdout == "" and printed.exit_code == 2
  expect folder_contents() == contents
  expect printed.stderr.starts_with("reversals: ") and printed.stderr.ends_with("\n")
  printed.stderr.trim_prefix("reversals: ").trim_suffix("\n")
}

// Returns every name in the batch folder, with its bytes if it's a file. That includes any that a
// test has denied to the program.
pub fn folder_contents() -> List<(Text, List<u8>?)> {
  denied = scenarios.main_host().edit_disk((edit disk) => replace(edit disk.denied, []))
  entries = io.walk("sent", enter: _ => true) catch e { panic("{e}") }
  contents = entries.map(entry => (entry.name, read_file_bytes("sent/{entry.name}")))
  scenarios.main_host().edit_disk((edit disk) => disk.denied = denied)
  contents
}

pub fn saved_text(path: Str) -> Text { read_file(path) else panic("a run saved it") }

// What latest.txt holds once a run has saved this batch.
pub fn latest_for(number: Int) -> Text {
  "{name_of(number)} " + saved_text("sent/{name_of(number)}/checksum.txt")
}

// Returns the id, the trace number and the reason of each of a batch's rejections.
pub fn rejections_in(number: Int) -> List<Text> {
  rows = csv.rows(saved_text("sent/{name_of(number)}/rejected.csv"), ',') catch e { panic("{e}") }
  rows[1..].map(row => "{csv.unescape_formula(row[0])} {csv.unescape_formula(row[1])} {row[3]}")
}

pub fn ach_text(lines: [Text], fillers: Int) -> Text {
  lines.join("\n") + "\n" + "{"9".repeat(94)}\n".repeat(fillers)
}

pub fn not_last_saved(number: Int) -> Text {
  "batch {name_of(number)} isn't the one last saved under that number, says sent/latest.txt. "
    + "Put the right batch back. Only if this one was saved by a run with --withdrawn {number} "
    + "that then crashed or failed, write just {name_of(number)} in latest.txt"
}

pub fn account_warning(originals: Str) -> Text {
  "reversals: {originals}: a trace number had lost its leading zero, and accounts may have too. "
    + "Check this file's account numbers before the batch is sent\n"
}

pub fn rename(from: Path, to: Path) {
  io.rename(from, to) catch e { panic("{e}") }
}

pub fn link(at: Path, target: Path) {
  file_details.make_symlink(target, at) catch e { panic("{e}") }
}

pub fn remove_tree(path: Path) {
  io.remove_tree(path) catch e { panic("{e}") }
}

pub fn chmod(path: Path, mode: Int) {
  file_details.chmod(path, mode) catch e { panic("{e}") }
}

// Saves new checksums, as if an earlier release had saved the batches as they now are.
pub fn rewrite_checksums(batch_count: Int) {
  var chain = Chain.new()
  for number in 1..=batch_count {
    text = saved_text("sent/{name_of(number)}/batch.json")
    checksum_text = "{chain.next_checksum(text)}\n"
    write_file("sent/{name_of(number)}/checksum.txt", checksum_text)
    _ = chain.add(text, checksum_text)
  }

  write_file("sent/latest.txt", "{name_of(batch_count)}\n")
}
