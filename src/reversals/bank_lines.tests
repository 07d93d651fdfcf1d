import ./samples { ach_original, acme, january }

const totals = Totals { records: 2, hash: 3_200_003, debits: 999_999_999_999, credits: 16_510 }

test "the headers name the sender and the date" {
  expect file_header(acme(), january(7), 'A').text
    == "101 0110000151123456789270107    A094101First Example Bank     Acme Payroll                   "
  expect section_header(acme(), january(7), :ppd, 2).text
    == "5200Acme Payroll                        1123456789PPDREVERSAL        270107   1011000010000002"
}

test "the control lines give the totals" {
  expect section_control(acme(), totals, 2).text
    == "820000000200032000039999999999990000000165101123456789                         011000010000002"
  expect file_control(1, 3, totals).text
    == "9000001000003000000020003200003999999999999000000016510                                       "
}

test "an entry's code gives the direction of the reversal, and the account's type" {
  (original_direction, account_type, expected): (Direction, AccountType, Str) = each(
    (:debit, :checking, "22"),
    (:credit, :checking, "27"),
    (:debit, :savings, "32"),
    (:credit, :savings, "37"),
  )
  record = ach_original(7, 100, original_direction).reversal("R1", 45.10)
  expect entry_line(acme(), Entry { record, account_type, class: :ppd, sequence: 9_999_999 }).text
    == "6{expected}011000015000000000000000070000004510000000000000007Ann Lee                 0011000019999999"
}

test "a name loses its accents, gets a ? for what else isn't ASCII, and is then cut" {
  (name, plain) = each(
    ("Zoë Muñoz-Sørli", "Zoe Munoz-S?rli"),
    ("Zoe\u{308} Nguyễn", "Zoe Nguyen"),
    ("a\tb\r\nc\u{7f}\u{a0}😀", "a?b??c???"),
    ("ﬁß한", "?????"),
    ("का1\u{20e3}", "?1"),
    ("\u{301}", ""),
    ("Northern Harbour Supplies Ltd", "Northern Harbour Suppl"),
    ("é".repeat(23), "e".repeat(22)),
  )
  expect plain_name(name) == plain
}

test "the modifiers run from A to Z, then from 0 to 9, and then run out" {
  expect [modifier(0), modifier(25), modifier(26), modifier(35)] == ['A', 'Z', '0', '9']
  expect modifier(36) fails :modifier
}

test "a number that doesn't fit its field is refused" {
  record = ach_original(7, 100).reversal("R1", 1)
  entry = Entry { record, account_type: :savings, class: :ppd, sequence: 10_000_000 }
  expect entry_line(acme(), entry) fails :sequence

  expect section_control(acme(), Totals { ..totals, records: 999_999 }, 1).text
    .starts_with("8200999999")
  expect section_control(acme(), Totals { ..totals, records: 1_000_000 }, 1) fails :count
  expect section_control(acme(), Totals { ..totals, debits: 1_000_000_000_000 }, 1) fails :debits
  expect file_control(1, 1, Totals { ..totals, credits: 1_000_000_000_000 }) fails :credits
}
