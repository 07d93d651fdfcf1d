// Runs at the same time, crashes and failing disks.
import server/scenarios {
  check_all_or_nothing, check_concurrent, read_file, run_command, write_file,
}
import ./helpers {
  latest_for, name_of, not_last_saved, remove_tree, rename, saved_text, stop_message,
}
import ./setups { ach_command, command, with_ach_files, with_plain_files }

// Both files ask for 60.00 of the same 100.00.
test "two runs at once act as if one ran after the other" with scenarios {
  other = command(each("first", "second"))
  with_plain_files(() => check_concurrent(command("first"), other))
}

test "two runs at once don't both take a withdrawn batch's place" with scenarios {
  with_plain_files(() => {
    _ = run_command(command("first"))
    rename("sent/0001", "withdrawn")
    check_concurrent(command("first") + " --withdrawn 1", command("second") + " --withdrawn 1")
  })
}

test "two runs at once don't share a modifier or a sequence" with scenarios {
  with_ach_files(() => {
    write_file("second", "id,trace,amount\nR2,011000010000001,40\n")
    check_concurrent(ach_command("first"), ach_command("second"))
  })
}

test "a full disk is reported, and the next run makes the batch" with scenarios {
  with_plain_files(() => {
    scenarios.main_host().edit_disk((edit disk) => disk.free_bytes = 0)
    expect run_command(command("first")).exit_code == 3
    scenarios.main_host().edit_disk((edit disk) => disk.free_bytes = 1_000_000)
    expect run_command(command("first")).stdout.starts_with("batch 0001: 1 reversed")
  })
}

// A fault may leave latest.txt behind, so it has a test of its own below.
test "whatever fails, a batch and its report are saved whole or not at all" with scenarios {
  with_plain_files(() => check_all_or_nothing(command("first"), ignored_files: ["sent/latest.txt"]))
}

test "whatever fails, a later batch counts the earlier one and leaves it whole" with scenarios {
  with_plain_files(() => {
    _ = run_command(command("first"))
    check_all_or_nothing(command("second"), ignored_files: ["sent/latest.txt"])
  })
}

test "whatever fails, no record is saved without its bank file" with scenarios {
  with_ach_files(() => check_all_or_nothing(ach_command("first"), ignored_files: [
    "sent/latest.txt",
  ]))
}

test "whatever fails, a withdrawn batch stays missing until it's replaced whole" with scenarios {
  with_plain_files(() => {
    _ = run_command(command("first"))
    remove_tree("sent/0001")
    check_all_or_nothing(command("second") + " --withdrawn 1", ignored_files: ["sent/latest.txt"])
  })
}

test "whatever fails, latest.txt is whole, and only moves on to a batch that was saved"
    with scenarios {
  set_time_limit(120s)
  number = each(1, 2)
  with_plain_files(() => {
    if number == 2 { _ = run_command(command("first")) }
    earlier = read_file("sent/latest.txt")
    printed = simulate(() => run_command(command("second")))
    scenarios.power_loss()

    latest = read_file("sent/latest.txt")
    is_saved = read_file("sent/{name_of(number)}/batch.json") is not none
    if printed.exit_code == 0 or latest != earlier {
      expect is_saved and latest == latest_for(number)
    }

    if printed.exit_code == 2 { expect not is_saved }

    // The next run finds the batches whole, and brings latest.txt up to date.
    expect run_command(command("second")).exit_code == 0
    expect read_file("sent/latest.txt") == latest_for(if is_saved { number + 1 } else { number })
  })
}

test "whatever fails in a withdrawal, latest.txt is whole, and the next run goes on or says how"
    with scenarios {
  set_time_limit(120s)
  arguments = command("second") + " --withdrawn 1"
  with_plain_files(() => {
    _ = run_command(command("first"))
    remove_tree("sent/0001")
    earlier = saved_text("sent/latest.txt")
    printed = simulate(() => run_command(arguments))
    scenarios.power_loss()

    is_behind = saved_text("sent/latest.txt") == earlier
    if printed.exit_code == 0 or not is_behind {
      expect saved_text("sent/latest.txt") == latest_for(1)
    }

    if read_file("sent/0001/batch.json") is none {
      expect stop_message(command("second")).contains("--withdrawn 1")
      expect run_command(arguments).exit_code == 0
    } else if is_behind {
      expect stop_message(command("second")) == not_last_saved(1)
      write_file("sent/latest.txt", "0001\n")
    }

    expect run_command(command("second")).stdout.starts_with("batch 0002: 0 reversed")
    expect read_file("sent/latest.txt") == latest_for(2)
  })
}
