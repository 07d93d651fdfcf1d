// Gaps in the numbers, batches that are out of place, and links.
import server/scenarios { read_file, remove_file, run_command, write_file }
import ./helpers { link, name_of, rename, stop_message }
import ./setups { command, with_plain_files }

// The command once the newest batch has left its place. It gets past latest.txt in each way that
// there is, so only the other checks on the folder can stop it.
fn command_past_latest(requests: Str, newest: Int) -> Text {
  if each(true, false) { return command(requests) + " --withdrawn {newest}" }
  remove_file("sent/latest.txt")
  command(requests)
}

test "a misspelled folder isn't taken for an empty history" with scenarios {
  with_plain_files(() => {
    expect stop_message("originals first calendar snet --date 2027-01-19")
      == "snet/: no such file or folder"
  })
}

test "a gap in the batch numbers stops the run" with scenarios {
  with_plain_files(() => {
    write_file("sent/0002/batch.json", "")
    expect stop_message(command("first"))
      == "sent/0002: this is named like a batch, but there's no batch 0001. "
        + "Put that batch back, or rename 0002 if it isn't a batch"
  })
}

test "a subfolder called 2026 stops the run, which names it" with scenarios {
  with_plain_files(() => {
    _ = run_command(command("first"))
    write_file("sent/2026/notes.txt", "")
    expect stop_message(command("second")).starts_with("sent/2026: ")
  })
}

test "any numbered name that's out of sequence is named, with the batch that isn't there"
    with scenarios {
  batch_count = each(0..3)
  name = each("0000", "1", "00001", "0004", "2026", "20270119")
  inside = each("", "/notes.txt", "/batch.json", "/0001/batch.json")
  with_plain_files(() => {
    for _ in 0..batch_count { _ = run_command(command("first")) }
    write_file("sent/{name}{inside}", "")
    message = stop_message(command("second"))
    expect message.starts_with("sent/{name}: ")
    expect message.contains("batch {name_of(batch_count + 1)}")
  })
}

test "renaming or moving the newest batch stops the run until it's put back" with scenarios {
  (place, stray): (Path, Str) = each(
    ("sent/0001-sent", "sent/0001-sent"),
    ("sent/done-0001", "sent/done-0001/batch.json"),
    ("sent/archive/0001", "sent/archive/0001"),
  )
  with_plain_files(() => {
    write_file("sent/archive/notes.txt", "Nor is this.")
    _ = run_command(command("first"))

    rename("sent/0001", place)
    expect stop_message(command_past_latest("first", 1))
      == "{stray}: this may be a batch that was renamed or moved"

    rename(place, "sent/0001")
    expect run_command(command("first")).stdout.starts_with("batch 0002: 0 reversed")
  })
}

test "zipping the newest batch into a subfolder stops the run" with scenarios {
  with_plain_files(() => {
    _ = run_command(command("first"))
    rename("sent/0001", "zipped")
    write_file("sent/archive/0001.zip", "PK")
    expect stop_message(command_past_latest("first", 1))
      == "sent/archive/0001.zip: this may be a batch that was renamed or moved"
  })
}

test "a batch that's put away under its number, anywhere and in any form, is never made again"
    with scenarios {
  place = each("sent", "sent/archive", "sent/2027/january", "sent/0001/later", "sent/linked")
  remains = each("0002-sent/batch.json", "0002.zip", "0002 sent.tar.gz", "0002.d/batch.json.gz")
  with_plain_files(() => {
    for requests in ["first", "second"] { _ = run_command(command(requests)) }
    rename("sent/0002", "packed")
    write_file("{place}/{remains}", "")
    if place == "sent/linked" {
      rename("sent/linked", "other-disk")
      link("sent/linked", "../other-disk")
    }

    _ = stop_message(command_past_latest("second", 2))
    expect read_file("sent/0002/batch.json") is none
  })
}

test "the batch of a save that was killed is neither counted nor a stray" with scenarios {
  with_plain_files(() => {
    first_run = run_command(command("first"))
    rename("sent/0001", "sent/.partial-tree-of-0001")
    remove_file("sent/latest.txt")
    expect run_command(command("first")) == first_run
  })
}

test "moving the newest batch into a subfolder that's a link stops the run" with scenarios {
  with_plain_files(() => {
    _ = run_command(command("first"))
    write_file("other-disk/notes.txt", "")
    link("sent/archive", "../other-disk")
    rename("sent/0001", "other-disk/0001")
    expect stop_message(command_past_latest("first", 1))
      == "sent/archive: this link leads out of the folder, and may hide a batch"
  })
}

test "a link that stays in the folder is ignored, even if it leads to nothing" with scenarios {
  target: Path = each("0001", "0009")
  with_plain_files(() => {
    _ = run_command(command("first"))
    link("sent/latest", target)
    expect run_command(command("first")).stdout.starts_with("batch 0002: 0 reversed")
  })
}

test "a link that loops, goes out and back in, or treats a file as a folder stops the run"
    with scenarios {
  target: Path = each("latest", "../sent/0001", "latest.txt/x")
  with_plain_files(() => {
    _ = run_command(command("first"))
    link("sent/latest", target)
    expect stop_message(command("second")).contains("sent/latest: ")
  })
}
