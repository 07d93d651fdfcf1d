// How latest.txt is read and written, and how it shows that the newest batch is missing.
import server/scenarios { CommandResult, read_file, remove_file, run_command, write_file }
import ./helpers {
  chmod, latest_for, link, name_of, not_last_saved, rename, saved_text, stop_message,
}
import ./setups { command, with_plain_files }

type Unreadable = not_text | folder | broken_link | link_out

test "a batch that's moved out of the folder isn't sent again" with scenarios {
  with_plain_files(() => {
    _ = run_command(command("first"))
    rename("sent/0001", "elsewhere")
    expect stop_message(command("first"))
      == "sent/latest.txt names batch 0001, which is missing. "
        + "Put it back, or if it was withdrawn before it was sent, give --withdrawn 1"

    rename("elsewhere", "sent/0001")
    expect run_command(command("first")).stdout.starts_with("batch 0002: 0 reversed")
  })
}

// Three batches were saved, and any of them may be gone. Here 0 means no latest.txt, or no option.
test "while latest.txt names a missing batch, only a run that's told of its withdrawal saves"
    with scenarios {
  set_time_limit(120s)
  kept = [1, 2, 3].filter(_ => each(true, false))
  latest = each(0..=4)
  withdrawn = each(0..=4)
  with_plain_files(() => {
    for _ in 1..=3 { expect run_command(command("first")).exit_code == 0 }
    for number in 1..=3 {
      if not kept.has(number) { rename("sent/{name_of(number)}", "gone-{number}") }
    }

    remove_file("sent/latest.txt")
    if latest > 0 { write_file("sent/latest.txt", "{name_of(latest)}\n") }
    arguments = command("second") + if withdrawn > 0 { " --withdrawn {withdrawn}" } else { "" }

    next = kept.size + 1
    has_gap = kept.any(number => number > kept.size)
    if withdrawn > 0 and (has_gap or withdrawn != latest or withdrawn != next) {
      expect stop_message(arguments).contains("--withdrawn {withdrawn}")
    } else if withdrawn == 0 and latest > 0 and not kept.has(latest) {
      expect stop_message(arguments).contains("batch {name_of(latest)}")
    } else if has_gap {
      expect stop_message(arguments).contains("there's no batch")
    } else {
      reversed = if kept.has(1) { 1 } else { 2 }  // Only the first batch reversed anything.
      expect run_command(arguments).stdout.starts_with("batch {name_of(next)}: {reversed} reversed")
      expect read_file("sent/latest.txt") == latest_for(next)
    }
  })
}

test "the batch that latest.txt names is checked even if latest.txt is behind" with scenarios {
  with_plain_files(() => {
    for _ in 0..2 { _ = run_command(command("first")) }
    write_file("sent/latest.txt", "0001 " + saved_text("sent/0002/checksum.txt"))
    expect stop_message(command("second")) == not_last_saved(1)

    write_file("sent/latest.txt", latest_for(1))
    expect run_command(command("second")).stdout.starts_with("batch 0003: 1 reversed")
  })
}

test "a latest.txt that holds no batch number stops the run" with scenarios {
  text = each("", "\n", "one\n", "-1\n", "0000\n", "0001\n0002\n", "99999999999999999999\n")
  with_plain_files(() => {
    _ = run_command(command("first"))
    write_file("sent/latest.txt", text)
    expect stop_message(command("second"))
      == "sent/latest.txt: holds no batch number. "
        + "Restore it, or write the newest batch's number in it"

    write_file("sent/latest.txt", each("1", "0001\r\n"))
    expect run_command(command("second")).stdout.starts_with("batch 0002: 1 reversed")
  })
}

test "a latest.txt that can't be read isn't taken to be absent" with scenarios {
  kind = each(Unreadable.all)
  with_plain_files(() => {
    write_file("outside", "0001\n")
    match kind {
      :not_text => write_file("sent/latest.txt", [0xff])
      :folder => write_file("sent/latest.txt/0001", "")
      :broken_link => link("sent/latest.txt", "nothing")
      :link_out => link("sent/latest.txt", "../outside")
    }

    expect stop_message(command("first")).starts_with("sent/latest.txt: ")
    expect stop_message(command("first") + " --withdrawn 1")
      .starts_with("--withdrawn 1 isn't allowed: sent/latest.txt: ")
  })
}

test "if latest.txt can't be written, the run exits 3 and its batch still counts" with scenarios {
  with_plain_files(() => {
    _ = run_command(command("first"))
    chmod("sent/latest.txt", 0o444)
    expect run_command(command("second")) == CommandResult {
      exit_code: 3,
      stderr: "reversals: batch 0002 was saved, but its number wasn't: sent/latest.txt: access is "
        + "denied. Keep the batch in the folder, and make sure that the next run can write "
        + "latest.txt\n",
    }

    expect read_file("sent/latest.txt") == latest_for(1)

    chmod("sent/latest.txt", 0o644)
    expect run_command(command("second")).stdout.starts_with("batch 0003: 0 reversed")
    expect read_file("sent/latest.txt") == latest_for(3)
  })
}
