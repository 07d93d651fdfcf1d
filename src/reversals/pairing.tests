import ./samples { original }

test "a trace number matches no original, one or several" {
  originals = Originals.new([original("1", 10), original("2", 20), original("1", 30)])
  expect originals.find("1") == :several
  expect originals.find("2") == :one(original("2", 20))
  expect originals.find("3") == :missing
  expect Originals.new([]).find("1") == :missing
}

test "identical originals are still several" {
  expect Originals.new(List.filled(each(2, 3), original("1", 10))).find("1") == :several
}

test "an original that has lost its zero gets it back, and is then the twin of one that hasn't" {
  short = original("11000010000001", 10)
  whole = Original { ..short, trace: "011000010000001" }
  expect Originals.new([short]).find(whole.trace) == :one(whole)
  expect Originals.new([short, whole]).find(whole.trace) == :several
}

test "leading zeros are part of a trace number" {
  expect Originals.new([original("01", 10)]).find("1") == :missing
}
