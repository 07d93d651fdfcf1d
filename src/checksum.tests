// This is the SHA-256 of "abc", from FIPS 180.
const of_abc = "ba7816bf8f01cfea414140de5dae2223b00361a396177a9cb410ff61f20015ad\n"

// Returns a chain of one batch from before checksums were saved.
fn old_chain(text: Str) -> Chain {
  var chain = Chain.new()
  chain.add(text, none)
  chain
}

test "a checksum is the SHA-256 of every batch file so far" {
  expect Chain.new().next_checksum("abc") == of_abc
  expect old_chain("a").next_checksum("bc") == of_abc
}

test "a change to the batch or to one before it is noticed" {
  (earlier, text) = each(("a", "bd"), ("x", "bc"), ("bc", "a"))
  var chain = old_chain(earlier)
  expect chain.add(text, of_abc) fails Problem.wrong
}

test "once a batch has a checksum, every later one needs one" {
  var chain = old_chain("a")
  expect not chain.has_checksum
  chain.add("bc", of_abc)
  expect chain.add("d", none) fails Problem.missing
}
