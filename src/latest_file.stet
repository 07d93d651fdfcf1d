// latest.txt has the newest batch's number and checksum, so that a run can tell if that batch is
// lost, or another is in its place.
import io
import ./checksum { Checksum }
import ./failure { Failure }
import ./layout { BatchNumber, batch_name, latest_path }

// What latest.txt says of the batch that was saved last. Staff and earlier releases write just the
// number.
pub data Latest { number: BatchNumber, checksum: Checksum? = none }

pub fn line(number: Int, checksum: Checksum) -> Text { "{batch_name(number)} {checksum}\n" }

fn parse(text: Str) -> Latest? {
  (digits, rest) = text.trim().cut(' ')
  number = try BatchNumber.of(try digits.parse_digits(10))
  hex = rest else return Latest { number }
  Latest { number, checksum: try Checksum.of(hex) }
}

// Returns none only if there's no such name. A link that leads to nothing can't be read.
pub fn read(folder: Path) -> Latest? {
  claim if succeeds {
    if result is none {
      any io.exists(path) returned false { path == latest_path(folder) }
    } else {
      any io.read_text(path, _) returned text {
        path == latest_path(folder) and result == parse(text)
      }
    }
  }

  path = latest_path(folder)
  advice = "Restore it, or write the newest batch's number in it"
  text = {
    if not io.exists(path) { return none }
    io.read_text(path)
  } catch e {
    fail Failure.bad_input("{e.unquoted()}. {advice}")
  }

  parse(text) else fail Failure.bad_input("{path}: holds no batch number. {advice}")
}

// Fails if the batch that latest.txt names isn't among the folder's `names`, and wasn't withdrawn.
pub fn refuse_missing(folder: Path, latest: Latest?, names: [Text], withdrawn: BatchNumber?) {
  if latest?.number is some(number) and not names.has(batch_name(number)) and withdrawn != number {
    fail Failure.bad_input(
      "{latest_path(folder)} names batch {batch_name(number)}, which is missing. "
        + "Put it back, or if it was withdrawn before it was sent, give --withdrawn {number}"
    )
  }
}

// Fails unless a withdrawn batch is the one that latest.txt names, and the only one that's missing.
pub fn refuse_wrong_withdrawal(
  folder: Path,
  latest: Latest?,
  batch_count: Size,
  withdrawn: BatchNumber?,
) {
  if withdrawn is some(number) and (latest?.number != number or number != batch_count + 1) {
    fail Failure.bad_input(
      "it's only for the batch that {latest_path(folder)} names, once that batch's folder is "
        + "removed. Check the number, or leave the option out"
    )
  }
}

// Fails if latest.txt has another checksum for this batch. A withdrawn batch matches its own
// checksum.txt, so only this tells it from its replacement.
pub fn refuse_swapped(folder: Path, latest: Latest?, number: Int, checksum: Checksum) {
  if latest?.number == number and latest?.checksum is some(last_saved) and checksum != last_saved {
    name = batch_name(number)
    fail Failure.bad_input(
      "batch {name} isn't the one last saved under that number, says {latest_path(folder)}. "
        + "Put the right batch back. Only if this one was saved by a run with --withdrawn {number} "
        + "that then crashed or failed, write just {name} in latest.txt"
    )
  }
}

// Records a batch that has just been saved, perhaps in place of one that was withdrawn.
pub fn write(folder: Path, number: Int, checksum: Checksum, is_replacement: Bool) {
  io.save(latest_path(folder), line(number, checksum)) catch e {
    name = batch_name(number)
    advice: Text = if is_replacement {
      ". It may still have the withdrawn batch's checksum, so write just {name} in it"
    } else {
      ""
    }

    fail Failure.not_saved(
      "batch {name} was saved, but its number wasn't: {e.unquoted()}. "
        + "Keep the batch in the folder, and make sure that the next run can write latest.txt{advice}"
    )
  }
}
