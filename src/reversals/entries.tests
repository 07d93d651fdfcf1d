import ./samples { january, original }

test "a reversal mirrors its original, in the other direction" {
  (direction, flipped) = each((Direction.debit, Direction.credit), (:credit, :debit))
  expect original("7", 100, direction).reversal("R1", 40) == Reversal {
    request: "R1",
    trace: "7",
    original_date: january(5),
    direction: flipped,
    routing: "011000015",
    account: "007",
    name: "Ann Lee",
    amount: 40,
  }
}

test restore_zero {
  "11000010000001"  => "011000010000001"
  "99999999999999"  => "099999999999999"
  "011000010000001" => "011000010000001"
  "111000010000001" => "111000010000001"
  "01000010000007"  => "01000010000007"
  "1000010000007"   => "1000010000007"
  "1100001000000A"  => "1100001000000A"
  "+1000010000001"  => "+1000010000001"
  "1100001 000001"  => "1100001 000001"
  "1.10000100E+13"  => "1.10000100E+13"
  "110000100000٣"   => "110000100000٣"
  "7"               => "7"
}
