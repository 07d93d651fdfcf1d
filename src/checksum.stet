// Notices a change to a saved batch. The control totals alone miss one in a trace number or an id.
//
// A batch's checksum is the SHA-256 of all the batch files up to its own, joined in order. So it
// also covers the batches' order.
import codec
import sha256 { Sha256 }

// The batch files that have been read so far.
pub type Chain { hash: Sha256 }

pub table Problem | message: LogLine {
  missing         | "the checksum is missing, so the batch can't be trusted. Restore it from a backup"
  wrong           | "the checksum doesn't match, so it or a batch has changed since it was saved"
}

pub fn Chain.new() -> Chain { Chain { hash: Sha256.new() } }

// The checksum to save with the next batch, whose file holds `text`.
pub fn Chain.next_checksum(self, text: Str) -> Text {
  var hash = copy @hash
  hash.add(text)
  line(hash)
}

// Adds the next batch's file, and compares the checksum that was saved with it.
pub fn Chain.add(edit self, text: Str, saved_checksum: Text?) {
  checksum = saved_checksum else fail Problem.missing
  @hash.add(text)
  if checksum != line(@hash) { fail Problem.wrong }
}

fn line(hash: Sha256) -> Text { "{codec.hex(hash.digest())}\n" }
