import ./samples { january, original }

test "a reversal mirrors its original, in the other direction" {
  (direction, flipped) = each((Direction.debit, Direction.credit), (:credit, :debit))
  expect original("7", 100, direction).reversal("R1", 40) == Reversal {
    request: "R1",
    trace: "7",
    original_date: january(5),
    direction: flipped,
    routing: "011000015",
    account: "007",
    name: "Ann Lee",
    amount: 40,
  }
}
