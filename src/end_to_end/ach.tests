// Runs with --ach.
import csv
import server/scenarios { CommandResult, read_file, remove_file, run_command, write_file }
import ../main { with_files }
import ./helpers {
  account_warning, ach_text, folder_contents, name_of, rejections_in, remove_tree,
  rewrite_checksums, saved_text, stop_message,
}
import ./setups {
  ach_command, ach_header, bank_csv, command, originals_file, with_ach_files,
  with_spreadsheet_files,
}

test "--ach adds a bank file and a line of output, and changes nothing else" with scenarios {
  with_ach_files(() => {
    by_hand = run_command(command("first"))
    contents = folder_contents()
    expect not contents.any(((name, _)) => name.ends_with(".ach"))

    remove_tree("sent/0001")
    expect run_command(ach_command("first") + " --withdrawn 1") == CommandResult {
      stdout: by_hand.stdout + "bank file A: sequence 0000001 to 0000001, hash 0001100001\n",
    }

    expect saved_text("sent/0001/batch.ach").size == 950
    remove_file("sent/0001/batch.ach")
    expect folder_contents() == contents
  })
}

test "a later run doesn't need an earlier bank file" with scenarios {
  with_ach_files(() => {
    _ = run_command(ach_command("first"))
    if each(true, false) {
      remove_file("sent/0001/batch.ach")
    } else {
      write_file("sent/0001/batch.ach", "x")
    }

    expect run_command(ach_command("second")).stdout
      .ends_with("\nbank file B: sequence 0000002 to 0000002, hash 0001100001\n")
  })
}

test "a bank or originals that --ach can't use stop the run, which names the file" with scenarios {
  with_ach_files(() => {
    expect stop_message(command("first") + " --ach absent") == "absent: no such file or folder"

    write_file("originals", originals_file)
    expect stop_message(ach_command("first")).starts_with("originals: account_type: ")

    write_file("bank", "{bank_csv}\n021000021,Second Bank,Acme Payroll,1123456789")
    expect stop_message(ach_command("first"))
      == "bank: needs exactly one row below its header, but has 2"
  })
}

test "an account that a spreadsheet has mangled is rejected with --ach, and taken without it"
    with scenarios {
  with_spreadsheet_files(() => {
    write_file(
      "requests",
      """
        id,trace,amount,note,,
        R1,011000010000001,,"Paid twice, in error",,
        R2,011000010000002,50.00,, ,
        R3,011000010000003,,,,
        R4,011000010000004,,,,
        R5,011000010000005,,,,

        """,
    )
    write_file("later", "id,trace,amount\nR6,011000010000001,70.00\nR3,011000010000003,\n")

    expect run_command(ach_command("requests", "2027-01-07")) == CommandResult {
      stdout: "batch 0001: 2 reversed, 3 rejected, debits 50.00, credits 100.00\n"
        + "bank file A: sequence 0000001 to 0000002, hash 0003200003\n",
    }

    expect rejections_in(1) == [3, 4, 5].map(at => "R{at} 01100001000{name_of(at)} bad_account")
    expect saved_text("sent/0001/rejected.csv")
      .contains("ASCII letters, digits, hyphens and spaces")

    expect run_command(command("later", "2027-01-07")) == CommandResult {
      stdout: "batch 0002: 1 reversed, 1 rejected, debits 0.00, credits 40.00\n",
    }

    expect rejections_in(2) == ["R6 011000010000001 fully_reversed"]
  })
}

test "a batch whose total doesn't fit a bank file isn't saved" with scenarios {
  with_ach_files(() => {
    traces = List.filled_by(101, number => number.zero_pad(15))
    rows = traces.map(trace => "\n{trace},2027-01-19,credit,011000015,1,Al,99999999.99,savings,CCD")
    write_file("originals", ach_header + rows.join(""))
    write_file("all", "id,trace,amount\n" + traces.map(trace => "{trace},{trace},\n").join(""))
    expect stop_message(ach_command("all"))
      == "the bank file's debit total is too large, so split the requests"
  })
}

test "a date's 37th batch can't have a bank file, and the next day starts again at A"
    with scenarios {
  with_ach_files(() => {
    write_file("nothing", "id,trace,amount\n")
    for _ in 1..=35 { _ = run_command(command("nothing")) }
    expect run_command(ach_command("first")).stdout.contains("bank file 9: ")
    expect stop_message(ach_command("second"))
      == "the bank file has no modifier left, since 36 batches already have this date"
    expect run_command(ach_command("nothing")).stdout.ends_with("\nno bank file\n")
    expect run_command(ach_command("second", "2027-01-20")).stdout
      .contains("bank file A: sequence 0000002 ")
  })
}

test "if an earlier release left the dates out of order, each batch of the date counts"
    with scenarios {
  with_ach_files(() => {
    for _ in 0..3 { _ = run_command(command("first")) }
    saved = saved_text("sent/0002/batch.json")
    write_file("sent/0002/batch.json", saved.replace("2027-01-19", "2027-01-15"))
    rewrite_checksums(3)
    expect run_command(ach_command("second")).stdout.contains("bank file C: ")
  })
}

test "a day's batches, with and without --ach, give the files that the bank expects"
    with scenarios {
  with_files([("bank", bank_csv)], () => {
    write_file(
      "originals",
      """
        trace,date,direction,routing,account,name,amount,account_type,class
        011000010000001,2027-01-05,debit,011000015,00420042,Ann Lee,120.00,checking,PPD
        011000010000002,2027-01-04,credit,021000021,00770077,Northern Harbour Supplies Ltd,2500.00,checking,CCD
        011000010000003,2027-01-06,debit,021000021,12345678901234567,Zoë Muñoz-Sørli,45.10,savings,PPD
        011000010000004,2027-01-06,credit,011000015,99-0099,"Novak, Di",80.00,savings,WEB
        11000010000005,2027-01-06,debit,abc,00550055,Ed Sato,10.00,checking,PPD
        011000010000006,2027-01-06,debit,021000022,00660066,Flo Berg,60.00,checking,PPD
        011000010000007,2027-01-06,debit,021000021,123456789012345678,Gil Roy,70.00,checking,PPD
        011000010000008,2027-01-06,debit,021000021,00880088,Hal Wu,8.00,,PPD
        011000010000009,2027-01-06,debit,021000021,00990099,Ida Kim,9.00,checking,ARC
        011000010000010,2027-01-06,credit,011000015,01000100,Juno Holdings,100000000.00,checking,CCD
        011000010000011,2026-12-29,debit,abc,01100110,Kit Paz,11.00,checking,PPD
        """,
    )
    write_file(
      "first",
      """
        id,trace,amount
        R1,011000010000001,
        R2,011000010000002,1000.00
        R3,011000010000003,
        R4,011000010000004,

        """,
    )
    write_file(
      "second",
      """
        id,trace,amount
        R5,11000010000005,
        R6,011000010000006,
        R7,011000010000007,
        R8,011000010000008,
        R9,011000010000009,
        R10,011000010000010,
        R10,011000010000010,99999999.99
        R11,011000010000011,

        """,
    )
    write_file("third", "id,trace,amount\nR9,011000010000009,\n")
    write_file("fourth", "id,trace,amount\nR6,011000010000006,\n")
    write_file("fifth", "id,trace,amount\nR12,011000010000002,500.00\n")
    write_file("calendar", "date,kind\n2027-01-01,holiday\n2027-01-18,holiday\n")
    write_file(
      "corrected",
      "{ach_header}\n"
        + "011000010000006,2027-01-06,debit,021000021,00660066,Flo Berg,60.00,checking,TEL\n",
    )
    write_file("old-columns.csv", originals_file)
    write_file("mistyped-bank.csv", bank_csv.replace("011000015", "011000016"))
    write_file("cut.csv", "id, trace, amount\nR13, 011000010000002, ")

    expect run_command(ach_command("first", "2027-01-07")) == CommandResult {
      stdout: "batch 0001: 4 reversed, 0 rejected, debits 1080.00, credits 165.10\n"
        + "bank file A: sequence 0000001 to 0000004, hash 0006400006\n",
      stderr: account_warning("originals"),
    }

    expect saved_text("sent/0001/batch.ach") == ach_text(
      lines: [
        "101 0110000151123456789270107    A094101First Example Bank     Acme Payroll                   ",
        "5200Acme Payroll                        1123456789CCDREVERSAL        270107   1011000010000001",
        "62702100002100770077         0000100000011000010000002Northern Harbour Suppl  0011000010000002",
        "820000000100021000020000001000000000000000001123456789                         011000010000001",
        "5200Acme Payroll                        1123456789PPDREVERSAL        270107   1011000010000002",
        "62201100001500420042         0000012000011000010000001Ann Lee                 0011000010000001",
        "632021000021123456789012345670000004510011000010000003Zoe Munoz-S?rli         0011000010000003",
        "820000000200032000030000000000000000000165101123456789                         011000010000002",
        "5200Acme Payroll                        1123456789WEBREVERSAL        270107   1011000010000003",
        "63701100001599-0099          0000008000011000010000004Novak, Di               0011000010000004",
        "820000000100011000010000000080000000000000001123456789                         011000010000003",
        "9000003000002000000040006400006000000108000000000016510                                       ",
      ],
      fillers: 8,
    )

    expect run_command(ach_command("second", "2027-01-07")) == CommandResult {
      stdout: "batch 0002: 1 reversed, 7 rejected, debits 99999999.99, credits 0.00\n"
        + "bank file B: sequence 0000005 to 0000005, hash 0001100001\n",
      stderr: account_warning("originals"),
    }

    expect saved_text("sent/0002/batch.ach") == ach_text(
      lines: [
        "101 0110000151123456789270107    B094101First Example Bank     Acme Payroll                   ",
        "5200Acme Payroll                        1123456789CCDREVERSAL        270107   1011000010000001",
        "62701100001501000100         9999999999011000010000010Juno Holdings           0011000010000005",
        "820000000100011000010099999999990000000000001123456789                         011000010000001",
        "9000001000001000000010001100001009999999999000000000000                                       ",
      ],
      fillers: 5,
    )
    expect csv.rows(saved_text("sent/0002/rejected.csv"), ',')[1..].map(row => row[3]) == [
      "bad_routing", "bad_routing", "bad_account", "bad_account", "bad_class", "amount_too_large",
      "window_closed",
    ]

    expect run_command(command("third", "2027-01-07")) == CommandResult {
      stdout: "batch 0003: 1 reversed, 0 rejected, debits 0.00, credits 9.00\n",
      stderr: account_warning("originals"),
    }

    expect run_command("corrected fourth calendar sent --date 2027-01-07 --ach bank")
      == CommandResult {
        stdout: "batch 0004: 1 reversed, 0 rejected, debits 0.00, credits 60.00\n"
          + "bank file D: sequence 0000007 to 0000007, hash 0002100002\n",
      }

    expect saved_text("sent/0004/batch.ach") == ach_text(
      lines: [
        "101 0110000151123456789270107    D094101First Example Bank     Acme Payroll                   ",
        "5200Acme Payroll                        1123456789TELREVERSAL        270107   1011000010000001",
        "62202100002100660066         0000006000011000010000006Flo Berg                0011000010000007",
        "820000000100021000020000000000000000000060001123456789                         011000010000001",
        "9000001000001000000010002100002000000000000000000006000                                       ",
      ],
      fillers: 5,
    )

    expect stop_message(command("fifth", "2027-01-08") + " --ach mistyped-bank.csv")
      .contains("mistyped-bank.csv")
    expect stop_message("old-columns.csv fifth calendar sent --date 2027-01-08 --ach bank")
      .contains("old-columns.csv")
    expect stop_message(command("cut.csv", "2027-01-08")).contains("cut.csv")

    expect run_command(ach_command("first", "2027-01-08")) == CommandResult {
      stdout: "batch 0005: 0 reversed, 4 rejected, debits 0.00, credits 0.00\nno bank file\n",
      stderr: account_warning("originals"),
    }

    for name in ["0003", "0005"] { expect read_file("sent/{name}/batch.ach") is none }
  })
}
