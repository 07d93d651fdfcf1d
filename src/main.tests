// These tests run the real main on a simulated machine. Those here cover a run as a whole, and
// src/end_to_end/ has a file for each other subject.
import server/scenarios { CommandResult, read_file, remove_file, run_command, write_file }
import ./end_to_end/helpers { not_last_saved, rejections_in, saved_text, stop_message }
import ./end_to_end/setups {
  ach_command, ach_header, bank_csv, command, with_ach_files, with_plain_files,
}

// Runs a test's commands on a machine that starts with these files, and a folder with no batches.
pub fn with_files(files: [(Str, [u8])], scene: fn()) {
  notes: [(Str, [u8])] = [("sent/notes.txt", "This isn't a batch.")]
  scenarios.run(main, autostart: false, files: files + notes, scene)
}

test "a run saves the batch and the report" with scenarios {
  with_plain_files(() => {
    expect run_command(command("first")) == CommandResult {
      stdout: "batch 0001: 1 reversed, 1 rejected, debits 0.00, credits 60.00\n",
    }

    expect read_file("sent/0001/batch.json")
      == `{"date":"2027-01-19","records":[`
        + `{"request":"R1","trace":"1","original_date":"2027-01-11","direction":"credit",`
        + `"routing":"011000015","account":"0042","name":"Ann Lee","amount":60.00}],`
        + `"totals":{"records":1,"debits":0.00,"credits":60.00}}`
        + "\n"
    expect read_file("sent/0001/rejected.csv")
      == "\u{feff}id,trace,amount,reason,explanation\r\n"
        + `"'R2","2","","window_closed","the time to reverse the original has passed"`
        + "\r\n"
  })
}

test "--window sets the number of business days" with scenarios {
  with_plain_files(() => {
    expect run_command(command("first") + " --window 6").stdout
      == "batch 0001: 2 reversed, 0 rejected, debits 25.00, credits 60.00\n"
    expect stop_message(command("first") + " --window=-1").contains("--window")
  })
}

test "earlier batches count, so a second run reverses nothing again" with scenarios {
  with_plain_files(() => {
    _ = run_command(command("first"))
    expect run_command(command("first")).stdout
      == "batch 0002: 0 reversed, 2 rejected, debits 0.00, credits 0.00\n"
    expect run_command(command("second")).stdout
      == "batch 0003: 1 reversed, 1 rejected, debits 0.00, credits 40.00\n"
  })
}

test "an earlier date doesn't reopen a window that has closed" with scenarios {
  with_plain_files(() => {
    expect run_command(command("first", "2027-02-01")).stdout.starts_with("batch 0001: 0 reversed")
    expect stop_message(command("first", "2027-01-19")).contains("2027-02-01")
  })
}

test "a batch whose total would overflow isn't saved" with scenarios {
  with_plain_files(() => {
    largest = "2027-01-19,debit,1,2,Ann,92233720368547758.07"
    write_file(
      "originals",
      "trace,date,direction,routing,account,name,amount\n1,{largest}\n2,{largest}\n",
    )
    expect stop_message(command("first")) == "the batch's total is too large, so split the requests"
    expect read_file("sent/0001/batch.json") is none
  })
}

// Each fault is mended in turn, and the run then stops at the next.
test "of several faults, a run names the first that it comes to" with scenarios {
  with_ach_files(() => {
    for _ in 0..2 { _ = run_command(command("first")) }
    faults: [(Str, Str, Str)] = [
      ("bank", "", "bank: "),
      ("originals", "", "originals: "),
      ("second", "id,trace,Amount,amount\nR2,1,5,", "second: column 3 has to be blank"),
      ("calendar", "date,kind\n2026-12-26,business\n", `calendar: "2026-12-26" is listed`),
      ("sent/0001/checksum.txt", "", "sent/0001/checksum.txt: "),
      ("sent/latest.txt", "0001 {"0".repeat(64)}\n", not_last_saved(1)),
      ("sent/0002/batch.json", "", "sent/0002/batch.json: "),
    ]
    sound = faults.map(fault => saved_text(fault.0))
    for (path, text, _) in faults { write_file(path, text) }
    write_file("sent/0003.zip", "")

    arguments = ach_command("second", "2027-01-15")
    for at, (path, _, message) in faults {
      expect stop_message(arguments).starts_with(message)
      write_file(path, sound[at])
    }

    expect stop_message(arguments).starts_with("sent/0003.zip: ")
    remove_file("sent/0003.zip")
    expect stop_message(arguments).starts_with("--date 2027-01-15 is before 2027-01-19")
  })
}

test "two days of runs save what they should, and stop at each bad input" with scenarios {
  with_files([("bank", bank_csv)], () => {
    write_file(
      "originals",
      """
        {ach_header}
        011000010000001,2027-01-11,debit,011000015,0042,Ann Lee,100.00,checking,PPD
        011000010000002,2027-01-08,credit,021000021,0077,Bo Diaz,25.00,savings,CCD
        011000010000003,2027-01-16,credit,021000021,0013,Cy Okafor,45.10,checking,WEB
        011000010000004,2027-01-20,debit,011000015,0099,Di Novak,80.00,checking,PPD
        011000010000005,2027-01-15,debit,011000015,0055,Ed Sato,10.00,checking,PPD
        011000010000005,2026-12-01,debit,011000015,0066,Flo Berg,10.00,checking,PPD

        """,
    )
    write_file(
      "requests",
      """
        id,trace,amount
        R1,011000010000001,60.00
        R2,011000010000002,
        R3,011000010000003,
        R4,011000010000004,
        R5,011000010000005,
        R6,011000010000001,0
        R7,011000010000001,100.01

        """,
    )
    write_file("calendar", "date,kind\n2027-01-01,holiday\n2027-01-18,holiday\n")
    write_file("saturday.csv", saved_text("calendar") + "2027-01-23,business\n")
    write_file("fraction.csv", "id,trace,amount\nR9,011000010000004,1.005\n")
    write_file(
      "excel.csv",
      "\u{feff}amount,note,trace,id\r\n12.5,\"Paid twice, in error\",011000010000004,R4\r\n"
        + "40.00,,011000010000001,R8\r\n",
    )

    expect run_command(command("requests")) == CommandResult {
      stdout: "batch 0001: 2 reversed, 5 rejected, debits 45.10, credits 60.00\n",
    }

    expect rejections_in(1) == [
      "R2 011000010000002 window_closed",
      "R4 011000010000004 future_original",
      "R5 011000010000005 several_originals",
      "R6 011000010000001 amount_not_positive",
      "R7 011000010000001 larger_than_original",
    ]

    expect run_command(ach_command("requests") + " --window 6") == CommandResult {
      stdout: "batch 0002: 1 reversed, 6 rejected, debits 25.00, credits 0.00\n"
        + "bank file B: sequence 0000003 to 0000003, hash 0002100002\n",
    }

    expect saved_text("sent/0002/batch.json").contains(`"request":"R2"`)

    write_file("sent/inputs/0003.csv", "id,trace,amount\n")
    expect run_command(command("excel.csv", "2027-01-20") + " --window 0") == CommandResult {
      stdout: "batch 0003: 1 reversed, 1 rejected, debits 0.00, credits 12.50\n",
    }

    expect stop_message(command("sent/0003/rejected.csv", "2027-01-20")).contains("rejected.csv")
    expect stop_message(command("requests", "2027-01-23")).contains("2027-01-23")
    expect stop_message("originals requests saturday.csv sent --date 2027-01-20")
      .contains("saturday.csv")
    expect stop_message(command("fraction.csv", "2027-01-20")).contains("fraction.csv")

    write_file("sent/archive/0004.zip", "PK\n")
    expect stop_message(command("requests", "2027-01-20")).contains("0004.zip")
  })
}
