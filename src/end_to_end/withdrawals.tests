// Withdrawing the newest batch, and putting one back by mistake.
import server/scenarios { CommandResult, run_command, write_file }
import ../main { with_files }
import ./helpers {
  chmod, name_of, not_last_saved, rejections_in, remove_tree, rename, saved_text, stop_message,
}
import ./setups { ach_command, calendar_file, command, with_plain_files, with_spreadsheet_files }

type Asked = Int where 1 <= it <= 3
type Version = Int where 0 <= it <= 5

// Staff run a request, withdraw the newest batch for another, or put in its place any batch that
// was ever saved, under any number.
type Handling = add(Asked) | withdraw_for(Asked) | put_back(Version)

fn batch_files(number: Int) -> List<(Text, Text)> {
  ["batch.json", "checksum.txt"].map(
    file => ("{file}", saved_text("sent/{name_of(number)}/{file}"))
  )
}

fn put_batch(number: Int, files: [(Text, Text)]) {
  for (file, text) in files { write_file("sent/{name_of(number)}/{file}", text) }
}

test "the newest batch is withdrawn by taking it out of the folder, and saying so once"
    with scenarios {
  arguments = command("first") + " --withdrawn {each("1", "0001")}"
  with_plain_files(() => {
    first_run = run_command(command("first"))
    rename("sent/0001", "withdrawn")
    expect run_command(arguments) == first_run
    expect stop_message(arguments)
      == "--withdrawn 1 isn't allowed: it's only for the batch that sent/latest.txt "
        + "names, once that batch's folder is removed. Check the number, or leave the option out"
  })
}

test "several batches are withdrawn by writing the first one's number in latest.txt"
    with scenarios {
  with_plain_files(() => {
    for requests in ["first", "second", "second"] { _ = run_command(command(requests)) }
    for number in [2, 3] { remove_tree("sent/{name_of(number)}") }
    for number in [2, 3] {
      _ = stop_message(command("second") + " --withdrawn {number}")
    }

    write_file("sent/latest.txt", "0002\n")
    expect run_command(command("second") + " --withdrawn 2").stdout
      == "batch 0002: 1 reversed, 1 rejected, debits 0.00, credits 40.00\n"
  })
}

test "a batch with a mistyped date can be withdrawn, and its date then doesn't count"
    with scenarios {
  with_plain_files(() => {
    for date in ["2027-01-19", "2027-11-19"] { _ = run_command(command("first", date)) }
    remove_tree("sent/0002")
    expect stop_message(command("second", "2027-01-15") + " --withdrawn 2").contains("2027-01-19")
    expect run_command(command("second") + " --withdrawn 2").stdout
      == "batch 0002: 1 reversed, 1 rejected, debits 0.00, credits 40.00\n"
  })
}

test "if a withdrawal can't write latest.txt, the run says how to go on" with scenarios {
  with_plain_files(() => {
    _ = run_command(command("first"))
    remove_tree("sent/0001")
    chmod("sent/latest.txt", 0o444)
    printed = run_command(command("second") + " --withdrawn 1")
    expect printed.exit_code == 3 and printed.stderr.ends_with("so write just 0001 in it\n")
  })
}

test "a withdrawn batch that's put back doesn't pass for its replacement" with scenarios {
  with_plain_files(() => {
    write_file("part", "id,trace,amount\nR0,1,30\n")
    write_file("whole", "id,trace,amount\nR1,1,\n")
    write_file("rest", "id,trace,amount\nR6,1,70\n")
    _ = run_command(command("part"))
    rename("sent/0001", "withdrawn")
    expect run_command(command("whole") + " --withdrawn 1").stdout.ends_with("credits 100.00\n")

    rename("sent/0001", "replacement")
    rename("withdrawn", "sent/0001")
    expect stop_message(command("rest")) == not_last_saved(1)

    remove_tree("sent/0001")
    rename("replacement", "sent/0001")
    expect run_command(command("rest")).stdout
      == "batch 0002: 0 reversed, 1 rejected, debits 0.00, credits 0.00\n"
  })
}

test "a withdrawn batch doesn't pass for a replacement that has a bank file" with scenarios {
  with_spreadsheet_files(() => {
    write_file("sent/latest.txt", "0001\n")
    write_file("later", "id,trace,amount\nR6,011000010000001,70.00\n")
    expect run_command(ach_command("whole", "2027-01-07") + " --withdrawn 1") == CommandResult {
      stdout: "batch 0001: 1 reversed, 0 rejected, debits 0.00, credits 100.00\n"
        + "bank file A: sequence 0000001 to 0000001, hash 0001100001\n",
    }

    replacement = batch_files(1)
    write_file(
      "sent/0001/batch.json",
      `{"date":"2027-01-07","records":[`
        + `{"request":"R0","trace":"011000010000001","original_date":"2027-01-05","direction":"credit",`
        + `"routing":"011000015","account":"0042","name":"Lee, Ann","amount":30.00}],`
        + `"totals":{"records":1,"debits":0.00,"credits":30.00}}`
        + "\n",
    )
    write_file(
      "sent/0001/checksum.txt",
      "6a1fb8d58e501d6f4b6acb4d7f1b1cafed8d09f7f82eef37c764b964a6674c3d\n",
    )
    expect stop_message(command("later", "2027-01-07")) == not_last_saved(1)

    put_batch(1, replacement)
    expect run_command(command("later", "2027-01-07")).exit_code == 0
    expect rejections_in(2) == ["R6 011000010000001 fully_reversed"]
  })
}

test "however batches are withdrawn and put back, a run only follows the one last saved" (
  steps: [Handling; 6],
) with scenarios {
  with_plain_files(() => {
    _ = run_command(command("first"))
    var newest = 1, versions: List<List<(Text, Text)>> = [batch_files(1)]
    for step in steps {
      last_saved = batch_files(newest)
      asked: Int = if step is :add(amount) | :withdraw_for(amount) { amount } else { 4 }
      write_file("next", "id,trace,amount\nN{asked},1,{asked}\n")
      var arguments = command("next")
      match step {
        :add(_) => newest += 1
        :withdraw_for(_) => {
          remove_tree("sent/{name_of(newest)}")
          arguments.add(" --withdrawn {newest}")
        }
        :put_back(version) => {
          other = versions[version % versions.size]
          put_batch(newest, other)
          if other != last_saved { expect stop_message(arguments).contains("{name_of(newest)}") }
          put_batch(newest, last_saved)
          continue
        }
      }

      expect run_command(arguments).stdout.starts_with("batch {name_of(newest)}: ")
      versions.push(batch_files(newest))
    }
  })
}

test "a lost batch is withdrawn, and the next one waits for sound inputs" with scenarios {
  with_files([("calendar", calendar_file)], () => {
    write_file(
      "originals",
      """
        trace,date,direction,routing,account,name,amount
        011000010000001,2027-01-05,debit,011000015,12345,Ann Lee,100.00
        011000010000002,2027-01-06,credit,021000021,67890,Bo Diaz,250.00
        """,
    )
    write_file("first", "id,trace,amount\nR1,011000010000001,30.00\nR2,011000010000002,\n")
    write_file("second", "id,trace,amount\nR1,011000010000001,30.00\nR3,011000010000001,70.00")
    write_file("cut.csv", "id,trace,amount\nR3,011000010000001,")
    write_file("last-year", "date,kind\n2026-11-26,holiday\n2026-12-25,holiday\n")
    write_file("no-holidays", "date,kind\n2027-01-04,business\n")
    write_file("sent/latest.txt", "0001\n")

    expect stop_message(command("first", "2027-01-07")).contains("0001")
    expect run_command(command("first", "2027-01-07") + " --withdrawn 1").stdout
      == "batch 0001: 2 reversed, 0 rejected, debits 250.00, credits 30.00\n"

    expect stop_message(command("second", "2027-01-07") + " --withdrawn 1").contains("withdrawn")
    expect stop_message(command("second", "2027-01-06")).contains("2027-01-07")
    expect stop_message("originals second last-year sent --date 2027-01-18 --window 10")
      .contains("2027")
    expect stop_message(command("cut.csv", "2027-01-07")).contains("cut.csv")
    expect run_command("originals second no-holidays sent --date 2027-01-07").stdout
      == "batch 0002: 1 reversed, 1 rejected, debits 0.00, credits 70.00\n"
  })
}
