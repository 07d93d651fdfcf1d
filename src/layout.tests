fn stray_beside_first_batch(path: Text) -> Text? {
  find_stray(["0001", "0001/batch.json", "0001/rejected.csv", path], 1)
}

test "a batch under another name, or in another place, is a stray" {
  path = each(
    "0002-sent",
    "0002.zip",
    "sent-0002/batch.json",
    ".0002/batch.json",
    "archive/0002/batch.json",
    "archive/0002.zip",
    "archive/0002",
    "0001/0002/batch.json",
    "batch.json",
  )
  expect stray_beside_first_batch(path) == path
}

test "other files and folders aren't strays" {
  path = each(
    "notes.txt",
    "2027-01-07.csv",
    "inputs/0002.csv",
    "0001.zip",
    "0001/my-batch.json",
    "archive/0001.zip",
    "letters/000200010000001.pdf",
  )
  expect stray_beside_first_batch(path) is none
}

test "the numbers go on past four digits" {
  expect count_batches(["9999", "10000", "notes.txt"]) == 2
  expect find_gap(List.filled_by(10_001, done => batch_name(done + 1)).sorted()) is none
  expect find_stray(["9999/batch.json", "10000/batch.json"], 10_000) is none
}
