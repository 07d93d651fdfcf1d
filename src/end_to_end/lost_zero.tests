// Trace numbers that have lost their leading zero, and the warning about accounts.
import server/scenarios { CommandResult, read_file, run_command, write_file }
import ../main { with_files }
import ../reversals/batch { Batch }
import ./helpers {
  account_warning, ach_text, folder_contents, link, rejections_in, remove_tree, rename, saved_text,
  stop_message,
}
import ./setups { ach_command, ach_header, bank_csv, command, with_ach_files }

// Writes the files of `with_ach_files` again, with or without the trace number's zero in each.
fn lose_zero_in_any_files() {
  for path in ["originals", "second"] {
    if each(true, false) {
      write_file(path, saved_text(path).replace("011000010000001", "11000010000001"))
    }
  }
}

test "a lost zero, in either file or both, changes nothing that's saved" with scenarios {
  arguments = each(command("second"), ach_command("second"))
  with_ach_files(() => {
    _ = run_command(command("first"))
    printed = run_command(arguments)
    expect printed.stdout.starts_with("batch 0002: 1 reversed, 1 rejected")
    contents = folder_contents()

    remove_tree("sent/0002")
    lose_zero_in_any_files()
    expect run_command(arguments + " --withdrawn 2").stdout == printed.stdout
    expect folder_contents() == contents
  })
}

test "money that an earlier release reversed without the zero isn't reversed again" with scenarios {
  earlier = `{"date":"2027-01-19","records":[`
    + `{"request":"R1","trace":"11000010000001","original_date":"2027-01-19","direction":"credit",`
    + `"routing":"011000015","account":"0042","name":"Ann Lee","amount":60.00}],`
    + `"totals":{"records":1,"debits":0.00,"credits":60.00}}`
    + "\n"
  with_ach_files(() => {
    write_file("sent/0001/batch.json", earlier)
    write_file(
      "sent/0001/checksum.txt",
      "a1fd8d2dc184ca0c192dc54f6044661c398fb0056a488e734ebbf20083e7c7dd\n",
    )
    lose_zero_in_any_files()
    expect run_command(each(command("second"), ach_command("second"))).stdout
      .starts_with("batch 0002: 1 reversed, 1 rejected, debits 0.00, credits 40.00\n")
    expect saved_text("sent/0001/batch.json") == earlier
  })
}

test "a day's batches, from files that a spreadsheet has saved, get back just the lost zeros"
    with scenarios {
  with_files([("bank", bank_csv)], () => {
    write_file(
      "originals",
      """
        trace,date,direction,routing,account,name,amount,account_type,class
        011000010000001,2027-01-05,debit,011000015,00420042,Ann Lee,120.00,checking,PPD
        011000010000002,2027-01-04,credit,021000021,00770077,Bo Diaz,2500.00,checking,CCD
        011000010000003,2027-01-06,debit,021000021,12345678901234,Cy Okafor,45.00,savings,PPD
        001000010000007,2027-01-06,debit,021000021,00550055,Di Novak,10.00,checking,PPD
        01100001000000A,2027-01-06,debit,021000021,00660066,Ed Sato,20.00,checking,PPD
        007,2027-01-06,debit,021000021,00880088,Flo Berg,30.00,checking,PPD
        """,
    )
    write_file(
      "short.csv",
      """
        trace,date,direction,routing,account,name,amount,account_type,class
        11000010000011,2027-01-06,debit,121000358,310031,Gil Roy,70.00,checking,PPD
        11000010000012,2027-01-06,credit,121000358,320032,Hal Wu,8.50,savings,PPD
        11000010000013,2027-01-06,debit,21000021,330033,Ida Kim,9.00,checking,PPD
        01000010000014,2027-01-06,debit,121000358,340034,Jo Paz,11.00,checking,PPD
        11000010000015,2026-12-29,debit,121000358,350035,Kit Moss,12.00,checking,PPD
        """,
    )
    write_file("first", "id,trace,amount\nR1,11000010000001,\nR2, 11000010000002 ,1000.00\n")
    write_file("second", "id,trace,amount\nR3,011000010000011,\nR4,11000010000012,\n")
    write_file(
      "third",
      """
        id,trace,amount
        R5,1000010000007,
        R6,01000010000007,
        R7,1100001000000A,
        R8,7,
        R9,11000010000099,
        R10,007,

        """,
    )
    write_file(
      "fourth",
      """
        id,trace,amount
        R11,11000010000013,
        R12,01000010000014,
        R13,011000010000015,

        """,
    )
    write_file(
      "fifth",
      """
        id,trace,amount
        20270107000001,11000010000003,15.00
        020270107000001,11000010000003,5.00
        """,
    )
    write_file("calendar", "date,kind\n2027-01-01,holiday\n2027-01-18,holiday\n")
    write_file("spaced-bank.csv", bank_csv.replace("1123456789", `" 123456789"`))

    expect run_command(command("first", "2027-01-07")) == CommandResult {
      stdout: "batch 0001: 2 reversed, 0 rejected, debits 1000.00, credits 120.00\n",
    }

    expect Batch.from_json(saved_text("sent/0001/batch.json")).records.map(record => record.trace)
      == ["011000010000001", "011000010000002"]

    expect run_command("short.csv second calendar sent --date 2027-01-07 --ach bank")
      == CommandResult {
        stdout: "batch 0002: 2 reversed, 0 rejected, debits 8.50, credits 70.00\n"
          + "bank file B: sequence 0000003 to 0000004, hash 0024200070\n",
        stderr: account_warning("short.csv"),
      }

    expect saved_text("sent/0002/batch.ach") == ach_text(
      lines: [
        "101 0110000151123456789270107    B094101First Example Bank     Acme Payroll                   ",
        "5200Acme Payroll                        1123456789PPDREVERSAL        270107   1011000010000001",
        "622121000358310031           0000007000011000010000011Gil Roy                 0011000010000003",
        "637121000358320032           0000000850011000010000012Hal Wu                  0011000010000004",
        "820000000200242000700000000008500000000070001123456789                         011000010000001",
        "9000001000001000000020024200070000000000850000000007000                                       ",
      ],
      fillers: 4,
    )

    expect run_command(command("third", "2027-01-07")) == CommandResult {
      stdout: "batch 0003: 1 reversed, 5 rejected, debits 0.00, credits 30.00\n",
    }

    expect rejections_in(3) == [
      "R5 1000010000007 no_original",
      "R6 01000010000007 no_original",
      "R7 1100001000000A no_original",
      "R8 7 no_original",
      "R9 011000010000099 no_original",
    ]

    expect run_command("short.csv fourth calendar sent --date 2027-01-07 --ach bank")
      == CommandResult {
        stdout: "batch 0004: 0 reversed, 3 rejected, debits 0.00, credits 0.00\n"
          + "no bank file\n",
        stderr: account_warning("short.csv"),
      }

    expect rejections_in(4) == [
      "R11 011000010000013 bad_routing",
      "R12 01000010000014 bad_trace",
      "R13 011000010000015 window_closed",
    ]

    expect run_command(ach_command("fifth", "2027-01-07")) == CommandResult {
      stdout: "batch 0005: 2 reversed, 0 rejected, debits 0.00, credits 20.00\n"
        + "bank file E: sequence 0000006 to 0000007, hash 0004200004\n",
    }

    expect saved_text("sent/0005/batch.ach") == ach_text(
      lines: [
        "101 0110000151123456789270107    E094101First Example Bank     Acme Payroll                   ",
        "5200Acme Payroll                        1123456789PPDREVERSAL        270107   1011000010000001",
        "63202100002112345678901234   0000001500011000010000003Cy Okafor               0011000010000006",
        "63202100002112345678901234   0000000500011000010000003Cy Okafor               0011000010000007",
        "820000000200042000040000000000000000000020001123456789                         011000010000001",
        "9000001000001000000020004200004000000000000000000002000                                       ",
      ],
      fillers: 4,
    )

    expect stop_message(command("fifth", "2027-01-07") + " --ach spaced-bank.csv")
      .contains("spaced-bank.csv")
  })
}

test "only an original's lost zero causes the warning, once, even if no request names it"
    with scenarios {
  lost: [Str] = ["11000010000004", " 11000010000005\t"].filter(_ => each(true, false))
  traces = lost + ["01000010000002", "1000010000003"]
  request = each("", "R1,011000010000001,\n", "R1,11000010000001,\n")
  with_ach_files(() => {
    var text = saved_text("originals")
    for trace in traces {
      text.add("{trace},2027-01-19,debit,011000015,77,Bo Diaz,5,checking,PPD\n")
    }

    write_file("originals", text)
    write_file("first", "id,trace,amount\n{request}")
    printed = run_command(each(command("first"), ach_command("first")))
    expect printed.exit_code == 0
    expect printed.stderr == if lost.is_empty() { "" } else { account_warning("originals") }
  })
}

test "a run that stops or can't save doesn't warn about accounts" with scenarios {
  with_ach_files(is_zero_lost: true, () => {
    expect stop_message(command("absent")) == "absent: no such file or folder"

    scenarios.main_host().edit_disk((edit disk) => disk.free_bytes = 0)
    printed = run_command(command("first"))
    expect printed.exit_code == 3 and printed.stderr.lines().size == 1
    expect printed.stderr.starts_with("reversals: saving batch 0001: ")
  })
}

test "a batch that's saved gets the warning about accounts, even if latest.txt can't be written"
    with scenarios {
  with_ach_files(() => {
    _ = run_command(command("first"))
    rename("sent/latest.txt", "sent/number.txt")
    link("sent/latest.txt", "number.txt")
    write_file(
      "originals",
      "{ach_header}\n11000010000001,2027-01-19,debit,011000015,42,Ann Lee,100.00,checking,PPD\n",
    )
    printed = run_command(each(command("second"), ach_command("second")))
    expect printed.exit_code == 3 and saved_text("sent/0002/batch.json").contains(`"account":"42"`)
    expect printed.stderr.starts_with(
      account_warning("originals") + "reversals: batch 0002 was saved"
    )
  })
}

test "whichever call to the disk fails, a run warns about accounts just if it leaves a batch"
    with scenarios {
  set_time_limit(120s)
  last_call = 150
  call = each(0..=last_call)
  with_ach_files(is_zero_lost: true, () => {
    scenarios.main_host().edit_disk((edit disk) => disk.failing_calls = [call])
    printed = run_command(ach_command("first"))
    scenarios.main_host().edit_disk((edit disk) => {
      if call == last_call { expect not disk.failing_calls.is_empty() }  // Every call was tried.
      disk.failing_calls = []
    })

    is_saved = read_file("sent/0001/batch.json") is not none
    expect printed.stderr.count(account_warning("originals")) == if is_saved { 1 } else { 0 }
  })
}

// A run that's killed, or loses power, can't say anything.
test "however many disk errors there are, no batch is left without the warning" with scenarios {
  set_time_limit(120s)
  with_ach_files(is_zero_lost: true, () => {
    printed = simulate(only: [:error], () => run_command(ach_command("first")))
    warnings = printed.stderr.count(account_warning("originals"))
    if read_file("sent/0001/batch.json") is not none { expect warnings == 1 }
    if printed.exit_code == 2 { expect warnings == 0 }
  })
}

test "a run that can't find out whether its failed save left a batch gives the warning"
    with scenarios {
  faults = "error(Disk.write_at, 1, failed(other)), error(Fs.stat_path, 2, failed(other))"
  with_ach_files(is_zero_lost: true, () => {
    printed = simulate(replay: faults, () => run_command(ach_command("first")))
    expect printed.exit_code == 3 and printed.stderr.starts_with(account_warning("originals"))
  })
}
