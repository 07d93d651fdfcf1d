// This is the SHA-256 of "abc", from FIPS 180.
const of_abc = "ba7816bf8f01cfea414140de5dae2223b00361a396177a9cb410ff61f20015ad"

fn chain_of(text: Str) -> Chain {
  var chain = Chain.new()
  _ = chain.add(text, file_text(chain.next_checksum(text)))
  chain
}

test "a checksum is the SHA-256 of every batch file so far" {
  expect Chain.new().next_checksum("abc") == of_abc
  expect chain_of("a").next_checksum("bc") == of_abc
}

test "a change to the batch or to one before it is noticed" {
  (earlier, text) = each(("a", "bd"), ("x", "bc"), ("bc", "a"))
  var chain = chain_of(earlier)
  expect chain.add(text, file_text(of_abc)) fails Problem.wrong
}

test "checksum.txt has to hold the checksum and one line feed" {
  expect file_text(of_abc) == "{of_abc}\n"
  var chain = Chain.new()
  expect chain.add("abc", "{of_abc}{each("", "\r\n", "\n\n")}") fails Problem.wrong
}

test "every batch needs a checksum, even the first" {
  var empty = Chain.new(), chain = chain_of("a")
  expect empty.add("a", none) fails Problem.missing
  expect chain.add("bc", file_text(of_abc)) == of_abc
  expect chain.add("d", none) fails Problem.missing
}
