test "a trace number is 15 digits" {
  expect is_trace("011000010000001")
  expect not is_trace(
    each(
      "11000010000001",
      "0011000010000001",
      "+11000010000001",
      "0110000100000 1",
      "٠11000010000001",
    )
  )
}

test "a routing number is nine digits, and a slip in any one of them is noticed" {
  routing = each("011000015", "021000021", "123456780")
  expect is_routing(routing)
  expect not is_routing(each(routing[1..], "{routing}0", "abc", "", "0210000:3"))

  at = each(0..9)
  for digit in 0..10 {
    slipped = "{routing[..at]}{digit}{routing[at + 1..]}"
    expect is_routing(slipped) == (slipped == routing)
  }
}

test "an account is up to 17 ASCII letters, digits, hyphens and spaces" {
  expect is_account(each("1", "12345678901234567", "99-0099 aZ"))
  expect not is_account(each("99-0099 a~", "1.23457E+11", "'0042", "N/A", "1_2", "1–2"))
  expect not is_account(each("123456789012345678", "1\t2", "1\n2", "1\u{7f}", "1é"))
}

test "a class is spelled exactly" {
  expect EntryClass.all.map(class => class.code) == ["CCD", "PPD", "TEL", "WEB"]
  expect EntryClass.all.all(class => EntryClass.from_code(class.code) == class)
  expect EntryClass.from_code(each("ppd", "Ppd", "ARC", "PPDX", "")) is none
}
