// Where things are in the folder of batches, and what the names there mean. A path that's given as
// text is relative to that folder, as in 0001/batch.json.

pub const batch_file = "batch.json"
pub const checksum_file = "checksum.txt"
const latest_name = "latest.txt"

pub type BatchNumber = Int where it >= 1, "must be a batch's number"

pub fn batch_name(number: Int) -> Text { number.zero_pad(4) }

pub fn batch_folder(folder: Path, number: Int) -> Path { "{folder}/{batch_name(number)}" }

pub fn batch_path(folder: Path, number: Int) -> Path {
  "{batch_folder(folder, number)}/{batch_file}"
}

pub fn checksum_path(folder: Path, number: Int) -> Path {
  "{batch_folder(folder, number)}/{checksum_file}"
}

// The name has to be filled in. If it were written out here, a save would follow a link.
pub fn latest_path(folder: Path) -> Path { "{folder}/{latest_name}" }

// With the slash, a missing folder is a failure, and no file is made in its place.
pub fn lock_path(folder: Path) -> Path { "{folder}/" }

fn is_numbered(name: Str) -> Bool { name.parse_digits(10) is not none }

pub fn count_batches(names: [Text]) -> Size { names.count(name => is_numbered(name)) }

// The batches run from 0001 to just before `missing`, and `name` is numbered but isn't among them.
pub data Gap { missing: Text, name: Text }

pub fn find_gap(names: [Text]) -> Gap? {
  present = Set.of(names)
  var in_sequence = Set<Text>(), next = batch_name(1)
  while present.has(next) {
    in_sequence.add(next)
    next = batch_name(in_sequence.size + 1)
  }

  name = try names.first_where(name => is_numbered(name) and not in_sequence.has(name))
  Gap { missing: next, name }
}

// A run that's killed while it saves leaves such a folder. The batch in it was never finished.
pub fn is_unfinished_save(path: Str) -> Bool { path.starts_with(".partial-tree-of-") }

// Returns a path that may be a batch, but isn't one of the `batch_count` that a run reads. The
// newest batch leaves no gap in the numbers when it's renamed, moved or zipped, so only this can
// notice if latest.txt is absent or behind, or the batch is said to be withdrawn.
pub fn find_stray(paths: [Text], batch_count: Size) -> Text? {
  claim if result is none {
    every path in paths { not is_stray(path, batch_count) }
  }

  claim if result is some(path) { paths.has(path) and is_stray(path, batch_count) }

  var counted = Set<Text>()
  for done in 0..batch_count {
    invariant every path: Text { counted.has(path) == is_counted(path, done) }

    counted.add("{batch_name(done + 1)}/{batch_file}")
  }

  next_name = batch_name(batch_count + 1)
  paths.first_where(path => {
    is_named_for(next_name, path) or (is_batch_file(path) and not counted.has(path))
  })
}

// Subfolders are where staff keep their own files, such as inputs/0002.csv or a letter that's named
// for a trace number, so fewer names count there.
fn is_named_for(number: Str, path: Str) -> Bool {
  if path.starts_with(number) { return true }
  (_, some(name)) = path.cut_last('/') else return false
  rest = name.strip_prefix(number) else return false
  not (rest.get(0) is some(next) and next.is_digit()) and not name.ends_with(".csv")
}

fn is_batch_file(path: Str) -> Bool { path == batch_file or path.ends_with("/batch.json") }

pub spec fn is_stray(path: Str, batch_count: Int) -> Bool {
  path.starts_with(zero_padded(batch_count + 1, 4))
    or is_put_away(path, zero_padded(batch_count + 1, 4))
    or ((path == "batch.json" or path.ends_with("/batch.json"))
      and not is_counted(path, batch_count))
}

// The path is in a subfolder, and its name starts with this whole number. A CSV file is no batch.
spec fn is_put_away(path: Str, number: [u8]) -> Bool {
  name = path.cut_last('/').1 else return false
  name.starts_with(number)
    and (name.size == number.size or not name[number.size].is_digit())
    and not name.ends_with(".csv")
}

spec fn is_counted(path: Str, batch_count: Int) -> Bool {
  any number in 1..=batch_count { path.bytes == zero_padded(number, 4) + "/batch.json".bytes }
}
