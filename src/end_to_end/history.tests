// What a run makes of earlier batches that are damaged, or that an earlier release saved.
import server/scenarios { read_file, remove_file, run_command, write_file }
import ./helpers { name_of, rewrite_checksums, saved_text, stop_message }
import ./setups { command, with_plain_files }

fn wrong_checksum(number: Int) -> Text {
  "sent/{name_of(number)}/checksum.txt: the checksum doesn't match, so it or a batch has changed since it was saved"
}

test "an earlier batch that's altered, copied or missing stops the run" with scenarios {
  with_plain_files(() => {
    _ = run_command(command("first"))
    saved = read_file("sent/0001/batch.json") else panic("the first run saved it")

    write_file("sent/0001/batch.json", saved.replace(`"amount":60.00`, `"amount":6.00`))
    expect stop_message(command("second"))
      == "sent/0001/batch.json: the credit total doesn't match the records"

    remove_file("sent/0001/batch.json")
    expect stop_message(command("second")) == "sent/0001/batch.json: no such file or folder"

    write_file("sent/0001/batch.json", saved)
    write_file("sent/0002/batch.json", saved)
    expect stop_message(command("second"))
      == "sent/0002/batch.json: request R1 was already carried out"
  })
}

test "damage that leaves the control totals right still stops the run" with scenarios {
  (good, bad) = each(
    (`"trace":"1"`, `"trace":"7"`),
    (`"request":"R1"`, `"request":"R7"`),
    ("60.00", "10.00"),
    ("2027-01-19", "2027-01-20"),
  )
  with_plain_files(() => {
    _ = run_command(command("first"))
    write_file("sent/0001/batch.json", saved_text("sent/0001/batch.json").replace(good, bad))
    expect stop_message(command("second")) == wrong_checksum(1)
    expect read_file("sent/0002/batch.json") is none
  })
}

test "changing any one byte of a saved batch or its checksum stops the run" with scenarios {
  set_time_limit(120s)
  path = each("sent/0001/batch.json", "sent/0001/checksum.txt")
  with_plain_files(() => {
    _ = run_command(command("first"))
    saved = saved_text(path)
    for at in 0..saved.size {
      var damaged = copy saved.bytes
      damaged[at] ^= 1
      write_file(path, damaged)
      _ = stop_message(command("second"))
    }

    write_file(path, saved)
    expect run_command(command("second")).stdout.starts_with("batch 0002: 1 reversed")
  })
}

test "a batch can't be replaced by another that's whole" with scenarios {
  with_plain_files(() => {
    for _ in 0..2 { _ = run_command(command("first")) }
    for file in ["batch.json", "checksum.txt"] {
      write_file("sent/0001/{file}", saved_text("sent/0002/{file}"))
    }

    expect stop_message(command("first")) == wrong_checksum(1)
  })
}

test "a checksum that's lost stops the run" with scenarios {
  with_plain_files(() => {
    for _ in 0..2 { _ = run_command(command("first")) }
    remove_file("sent/0002/checksum.txt")
    expect stop_message(command("second"))
      == "sent/0002/checksum.txt: the checksum is missing, so the batch can't be trusted. "
        + "Restore it from a backup"
  })
}

test "a batch that's changed isn't trusted once its checksum is removed" with scenarios {
  with_plain_files(() => {
    _ = run_command(command("first"))
    remove_file("sent/0001/checksum.txt")
    saved = saved_text("sent/0001/batch.json")
    write_file("sent/0001/batch.json", saved.replace(`"R1","trace":"1"`, `"R7","trace":"7"`))
    expect stop_message(command("first")).contains("the checksum is missing")
  })
}

test "whichever batches have lost their checksums, the run stops at the first" with scenarios {
  lost = [1, 2, 3].filter(_ => each(true, false))
  with_plain_files(() => {
    for _ in 1..=3 { _ = run_command(command("first")) }
    for number in lost { remove_file("sent/{name_of(number)}/checksum.txt") }
    if lost.first() is some(number) {
      expect stop_message(command("second"))
        .starts_with("sent/{name_of(number)}/checksum.txt: the checksum is missing")
    } else {
      expect run_command(command("second")).stdout.starts_with("batch 0004: 1 reversed")
    }
  })
}

test "a checksum or a subfolder that can't be read isn't taken to be absent" with scenarios {
  // A folder's listing fails if one of its entries can't be looked up.
  (path, named) = each(
    ("sent/0001/checksum.txt", "sent/0001/checksum.txt"),
    ("sent/archive", "sent"),
    ("sent/archive/notes.txt", "sent/archive"),
  )
  with_plain_files(() => {
    _ = run_command(command("first"))
    write_file("sent/archive/notes.txt", "")
    scenarios.main_host().edit_disk((edit disk) => disk.denied = [path])
    expect stop_message(command("second")) == "{named}: access is denied"
  })
}

test "if an earlier release left the dates out of order, only the newest batch's counts"
    with scenarios {
  with_plain_files(() => {
    for _ in 0..2 { _ = run_command(command("first")) }
    saved = saved_text("sent/0001/batch.json")
    write_file("sent/0001/batch.json", saved.replace("2027-01-19", "2027-01-22"))
    rewrite_checksums(2)
    expect stop_message(command("second", "2027-01-15")).contains("2027-01-19")
    expect run_command(command("second")).stdout.starts_with("batch 0003: 1 reversed")
  })
}

test "an earlier release's batch still counts if it has an id that's now refused" with scenarios {
  id = each("'007", "R1\u{a0}")
  with_plain_files(() => {
    _ = run_command(command("first"))
    write_file("sent/0001/batch.json", saved_text("sent/0001/batch.json").replace("R1", id))
    rewrite_checksums(1)
    expect run_command(command("second")).stdout
      == "batch 0002: 1 reversed, 1 rejected, debits 0.00, credits 40.00\n"
  })
}

test "an earlier release's batch still counts if it has a line break in a name" with scenarios {
  name = each(`Ann\nLee`, `Ann\rLee`)
  with_plain_files(() => {
    _ = run_command(command("first"))
    write_file("sent/0001/batch.json", saved_text("sent/0001/batch.json").replace("Ann Lee", name))
    rewrite_checksums(1)
    expect run_command(command("second")).stdout
      == "batch 0002: 1 reversed, 1 rejected, debits 0.00, credits 40.00\n"
  })
}
