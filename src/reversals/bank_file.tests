import ./bank_lines { Overflow }
import ./entries { Amount, Original }
import ./samples { ach_original, acme, january }

const none_earlier = EarlierCounts { earlier_records: 0, earlier_that_day: 0 }

// Returns the lines of the file that reverses each of these in full.
fn lines_for(originals: [Original], counts: EarlierCounts = none_earlier) -> List<Text> {
  batch = Batch.new(january(7), originals.map(one => one.reversal("R{one.trace}", one.amount)))
  file = build(acme(), batch, Originals.new(originals), counts) else return []
  file.text().lines().map(line => "{line}")
}

fn several(count: Size, amount: Amount = 1, direction: Direction = :debit) -> List<Original> {
  List.filled_by(count, number => ach_original(number, amount, direction))
}

test "the sections are in alphabetical order, and each record keeps its place as its sequence" {
  originals = [
    Original { ..ach_original(1, 1), class: :web },
    Original { ..ach_original(2, 2, :credit), class: :ccd },
    Original { ..ach_original(3, 4), class: :web, routing: "021000021" },
  ]
  lines = lines_for(originals, EarlierCounts { earlier_records: 40, earlier_that_day: 2 })
  expect lines.map(line => line[..1]).join("") == "1568566899"
  expect lines[0][33] == 'C'
  expect [1, 4].map(at => lines[at][50..53] + lines[at][87..]) == ["CCD0000001", "WEB0000002"]
  expect [2, 5, 6].map(at => lines[at][87..]) == ["0000042", "0000041", "0000043"]
  expect lines[3].starts_with("82000000010001100001000000000200000000000000")
  expect lines[7].starts_with("82000000020003200003000000000000000000000500")
  expect lines[8].starts_with("9000002000001000000030004300004000000000200000000000500")
}

test "the last block is filled, and one that's full gets no filler" {
  (records, blocks, fillers) = each((1, 1, 5), (5, 1, 1), (6, 1, 0), (7, 2, 9), (16, 2, 0))
  lines = lines_for(several(records))
  expect lines.size == blocks * 10 and lines.count(line => line == "9".repeat(94)) == fillers
  expect lines[records + 3][7..13] == blocks.zero_pad(6)
}

test "a hash keeps the last ten digits of its sum" {
  lines = lines_for(several(101).map(one => Original { ..one, routing: "999999992" }))
  expect lines[103][10..20] == "0099999899" and lines[104][21..31] == "0099999899"
}

test "a batch with no records has no file, and needs no modifier or sequence" {
  expect lines_for([], EarlierCounts { earlier_records: 10_000_000, earlier_that_day: 36 }) == []
}

test "the last modifier and the last sequence can be used, and no more" {
  last = EarlierCounts { earlier_records: 9_999_997, earlier_that_day: 35 }
  lines = lines_for(several(2), last)
  expect lines[0][33] == '9' and lines[3].ends_with("9999999")
  expect lines_for(several(3), last) fails Overflow.sequence
  expect lines_for(several(1), EarlierCounts {
    ..last,
    earlier_that_day: 36,
  }) fails Overflow.modifier
}

test "a total may fill its field, and is refused beyond that even if each section's fits" {
  direction = each(Direction.all)
  large = several(100, 99_999_999.99, direction)
  last = Original { ..ach_original(100, 0.99, direction), class: each(:ppd, :web) }
  control = lines_for(large + [last]).filter(line => line.starts_with("90"))[0]
  expect (if direction is :credit { control[31..43] } else { control[43..55] }) == "999999999999"

  too_large = large + [Original { ..last, amount: 1 }]
  match direction {
    :credit => expect lines_for(too_large) fails Overflow.debits
    :debit => expect lines_for(too_large) fails Overflow.credits
  }
}

test "a record that wasn't reviewed for ACH is refused, and never cut to fit" {
  good = ach_original(1, 5)
  bad = each(
    Original { ..good, trace: "1" },
    Original { ..good, routing: "0110000150" },
    Original { ..good, account: "123456789012345678" },
    Original { ..good, account_type: none },
    Original { ..good, class: none },
    Original { ..good, amount: 100_000_000 },
  )
  expect lines_for([bad]) fails UnfitRecord { request: "R{bad.trace}" }
}

test "every line is 94 printable characters, whatever the name" (name: Text) {
  lines = lines_for([Original { ..ach_original(1, 5), name }])
  expect lines.size == 10
  expect lines.all(line => line.size == 94 and line.chars.all(char => char is ' '..='~'))
}
