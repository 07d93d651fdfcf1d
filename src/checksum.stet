// Notices a change to a saved batch. The control totals alone miss one in a trace number or an id.
//
// A batch's checksum is the SHA-256 of all the batch files up to its own, joined in order. So it
// also covers the batches' order.
import codec
import sha256 { Sha256 }

// A SHA-256, in lowercase hex.
pub type Checksum = Text where it.size == 64 and it.bytes.all(byte => byte is '0'..='9' | 'a'..='f')

// What a batch's checksum.txt holds.
pub fn file_text(checksum: Checksum) -> Text { "{checksum}\n" }

// The batch files that have been read so far.
pub type Chain { hash: Sha256 }

pub table Problem | message: LogLine {
  missing         | "the checksum is missing, so the batch can't be trusted. Restore it from a backup"
  wrong           | "the checksum doesn't match, so it or a batch has changed since it was saved"
}

pub fn Chain.new() -> Chain { Chain { hash: Sha256.new() } }

// The checksum to save with the next batch, whose file holds `text`.
pub fn Chain.next_checksum(self, text: Str) -> Checksum {
  var hash = copy @hash
  hash.add(text)
  codec.hex(hash.digest())
}

// Adds the next batch's file, and returns its checksum. Fails unless that's what the batch's
// checksum.txt holds. `saved_text` is the text of that file, if there is one.
pub fn Chain.add(edit self, text: Str, saved_text: Text?) -> Checksum {
  claim if succeeds { saved_text == file_text(result) }

  saved = saved_text else fail Problem.missing
  @hash.add(text)

  // allow(slow-guard): it only reads the 64 digits.
  checksum: Checksum = codec.hex(@hash.digest())
  if saved != file_text(checksum) { fail Problem.wrong }
  checksum
}
