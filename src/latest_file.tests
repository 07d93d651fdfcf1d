test "latest.txt reads back, and a damaged checksum isn't taken to be absent" {
  checksum: Checksum = "0123456789abcdef".repeat(4)
  text = line(12, checksum)
  expect parse(each(text, text.replace("\n", "\r\n"))) == Latest { number: 12, checksum }
  expect parse(each("12", " 0012 \r\n")) == Latest { number: 12 }
  expect parse(each(text[..6], text[..68], text.replace("f", "g"), text + text)) is none
}
