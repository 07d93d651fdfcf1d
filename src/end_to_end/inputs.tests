// What a run makes of its input files, and which of them it refuses.
import server/scenarios { CommandResult, read_file, run_command, write_file }
import ../reversals/batch { Batch }
import ./helpers { stop_message }
import ./setups { ach_header, command, originals_file, with_plain_files, with_spreadsheet_files }

test "bad input writes nothing" with scenarios {
  with_plain_files(() => {
    write_file("bad", "id,trace,amount\nR1,1,5\nR2,1,five\n")
    expect stop_message(command("bad"))
      == "bad: amount: must be a number with at most 2 decimal places, on line 3"
    expect stop_message(command("absent")) == "absent: no such file or folder"
    expect stop_message("originals first calendar sent --date 2027-01-18")
      == "2027-01-18 isn't a business day"
    expect read_file("sent/0001/batch.json") is none
  })
}

test "a no-break space doesn't make a new request, or hide an original's twin" with scenarios {
  (path, column, line, text) = each(
    ("first", "id", 3, "id,trace,amount\nR1,1,30\nR1\u{a0},1,30\n"),
    ("originals", "trace", 4, "{originals_file}\n1\u{a0},2027-01-11,debit,1,2,Cy Okafor,100\n"),
  )
  with_plain_files(() => {
    write_file(path, text)
    expect stop_message(command("first"))
      == "{path}: {column}: has a space or a character that can't be seen, on line {line}"
  })
}

test "a request isn't carried out again when the report is used as the requests" with scenarios {
  with_plain_files(() => {
    write_file("partial", "id,trace,amount\n007,1,30\n")
    for _ in 0..2 { _ = run_command(command("partial")) }
    expect stop_message(command("sent/0002/rejected.csv"))
      == "sent/0002/rejected.csv: id: remove the ' that the report added for spreadsheets, on line 2"
  })
}

test "ditto marks don't merge two originals, or hide a request or a holiday" with scenarios {
  (path, text) = each(
    (
      "originals",
      "{ach_header}\n011000010000003,2027-01-05,debit,011000015,333,Ann Lee,1.00,checking,PPD\n"
        + "011000010000001,2027-01-05,debit,011000015,111,\",5.00,checking,PPD\n"
        + "011000010000002,2027-01-05,debit,011000015,222,\",900.00,checking,PPD\n",
    ),
    (
      "whole",
      "id,trace,amount,note\r\nR1,011000010000001,10.00,Paid twice\r\n"
        + "R2,011000010000001,30.00,\"\r\nR3,011000010000002,20.00,\"\r\n",
    ),
    (
      "calendar",
      "date,kind,note\n2027-01-01,holiday,Closed\n2027-01-06,holiday,\"\n2027-01-07,holiday,\"\n",
    ),
  )
  with_spreadsheet_files(() => {
    write_file(path, text)
    expect stop_message(command("whole", "2027-01-07") + each("", " --ach bank"))
      == "{path}: a cell has a line break in it, in the row that starts on line 3. "
        + "Remove the break, or any quote that isn't closed, such as a ditto mark"
  })
}

test "an amount that's one cell off doesn't reverse the whole original" with scenarios {
  (text, line) = each(
    ("id,trace,amount,\nR1,011000010000002,50.00,\nR2,011000010000001,,30.00\n", 3),
    ("id,trace,amount,Amount\nR1,011000010000001,,30.00\n", 2),
  )
  with_spreadsheet_files(() => {
    write_file("one-off", text)
    expect stop_message(command("one-off", "2027-01-07"))
      == "one-off: column 4 has to be blank, on line {line}, since it has no name or is "
        + "amount with capitals. If that's the request's amount, move it to the amount column"
  })
}

test "requests that are cut off before an amount don't reverse the whole original" with scenarios {
  with_plain_files(() => {
    write_file("cut", "id,trace,amount\nR1,1,{each("", " ", "\t", "  \t ")}")
    expect stop_message(command("cut"))
      == "cut: it ends just before an amount, so it may have been cut short. "
        + "Get the whole file, or if that amount is meant to be blank, add a line break"
  })
}

test "wherever the requests are cut, no more is reversed than they asked for" with scenarios {
  whole = each(
    "id,trace,amount\nR1,1,30\n",
    "id, trace, amount\nR1, 1, \t30\n",
    "amount,id,trace\n30,R1,1\n",
    "id,trace,amount,memo\nR1,1,30,rent\n",
    "\u{feff}\r\ntrace,id,\"amount\"\r\n1,R1,\"30\"\r\n",
    "memo,id,trace, amount\t\n\"a,\"\"b\",R1,1,30\n",
  )
  size = each(0..=whole.size)
  with_plain_files(() => {
    write_file("cut", whole.bytes[..size])
    printed = run_command(command("cut"))
    if size == whole.size { expect printed.stdout.ends_with("credits 30.00\n") }
    if read_file("sent/0001/batch.json") is some(saved) {
      expect Batch.from_json(saved).totals.credits <= 30
    } else {
      expect printed.exit_code == 2 and printed.stderr.starts_with("reversals: cut: ")
    }
  })
}

test "only a blank amount at the very end needs a line break" with scenarios {
  (text, credits) = each(
    ("id,trace,amount\nR1,1,\n", "100.00"),
    ("id,trace,amount\r\nR1,1,\r\n", "100.00"),
    ("id, trace, amount\nR1, 1, \n", "100.00"),
    ("id, trace, amount, memo\nR1, 1, , ", "100.00"),
    ("id, trace, amount\nR1, 1, 30 ", "30.00"),
    ("id,trace,amount\nR1,1,\"\"", "100.00"),
    ("amount,id,trace\n,R1,1", "100.00"),
    ("id,trace,amount,memo\nR1,1,,", "100.00"),
    ("id,trace,amount,\nR1,1,30,", "30.00"),
    ("id,trace,amount\nR1,1,30", "30.00"),
  )
  with_plain_files(() => {
    write_file("requests", text)
    expect run_command(command("requests")) == CommandResult {
      stdout: "batch 0001: 1 reversed, 0 rejected, debits 0.00, credits {credits}\n",
    }
  })
}

test "a calendar that contradicts itself is refused" with scenarios {
  with_plain_files(() => {
    write_file("calendar", "date,kind\n2027-01-18,business\n2027-01-18,holiday\n")
    expect stop_message(command("first"))
      == `calendar: "2027-01-18" is listed as a business day, but it's a holiday or at a weekend`
  })
}

test "last year's calendar doesn't allow a batch on this year's holiday" with scenarios {
  with_plain_files(() => {
    write_file("calendar", "date,kind\n2026-11-26,holiday\n2026-12-25,holiday\n")
    expect stop_message(command("first", "2027-01-18"))
      == "calendar: no row is in 2027. "
        + "Add that year's holidays, or a business day if it has none"
  })
}

test "a run goes on just if the calendar has a row, of either kind, in its year" with scenarios {
  dates = ["2026-12-31", "2027-01-01", "2027-12-31", "2028-01-03"].filter(_ => each(true, false))
  kind = each("holiday", "business")
  (date, year) = each(("2026-12-30", "2026"), ("2027-01-04", "2027"), ("2028-01-04", "2028"))
  with_plain_files(() => {
    rows = dates.map(listed => "{listed},{kind},added on {date}\n")
    write_file("calendar", "date,kind,note\n" + rows.join(""))
    if dates.any(listed => listed.starts_with(year)) {
      expect run_command(command("first", date)).stdout.starts_with("batch 0001: ")
    } else {
      expect stop_message(command("first", date)).contains("no row is in {year}")
    }
  })
}
