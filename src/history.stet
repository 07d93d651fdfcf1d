// What a run keeps of the earlier batches. Every run reads them all again, which is how a reversal
// is never sent twice.
import io
import time { Date }
import ./checksum { Chain }
import ./failure { Failure }
import ./latest_file { Latest }
import ./layout { batch_name, batch_path, checksum_path }
import ./reversals/bank_file { EarlierCounts }
import ./reversals/batch { Batch }
import ./reversals/ledger { Ledger }

pub type History {
  pub readonly ledger: Ledger,
  pub readonly chain: Chain,
  dates: List<Date>,
  record_count: Size,
  pub readonly batches: ProofOnly<List<Batch>>,
}
  claim @ledger.is_for(@batches)
  claim @dates == @batches.map(batch => batch.date)
  claim @record_count == @batches.sum(batch => batch.records.size)

pub fn History.next_number(self) -> Int { @dates.size + 1 }

pub fn History.earlier_counts(self, date: Date) -> EarlierCounts {
  claim result.earlier_records == @batches.sum(batch => batch.records.size)
  claim result.earlier_that_day == @batches.count(batch => batch.date == date)

  EarlierCounts {
    earlier_records: @record_count,
    earlier_that_day: @dates.count(each_date => each_date == date),
  }
}

// Fails if a batch with this date would be dated before the one that it follows.
pub fn History.refuse_earlier_date(self, date: Date) {
  if @dates.last() is some(newest) and date < newest {
    fail Failure.bad_input(
      "--date {date} is before {newest}, the date of batch {batch_name(@dates.size)}. "
        + "Give that date or a later one"
    )
  }
}

// Fails if a batch is missing, damaged or swapped, since its reversals could then be made again.
pub fn load_history(folder: Path, batch_count: Size, latest: Latest?) -> History {
  claim if succeeds { agrees_with(latest, folder, batch_count) }
  claim if succeeds { result.batches.size == batch_count }
  claim if succeeds {
    every index, batch in result.batches { was_read(batch, folder, index + 1) }
  }

  var earlier = Ledger.new(), chain = Chain.new()
  var dates = List<Date>(), record_count: Size = 0
  spec var batches = List<Batch>()
  for done in 0..batch_count {
    invariant batches.size == done and earlier.is_for(batches)
    invariant agrees_with(latest, folder, done)

    number = done + 1
    (text, batch) = read_batch(folder, number)
    earlier = earlier.with_batch(batch) catch e {
      fail Failure.bad_input("{batch_path(folder, number)}: {e}")
    }

    dates.push(batch.date)
    record_count += batch.records.size
    spec batches = batches + [batch]

    saved_text = read_checksum(checksum_path(folder, number))
    checksum = chain.add(text, saved_text) catch problem {
      fail Failure.bad_input("{checksum_path(folder, number)}: {problem.message}")
    }

    // This can't wait for the loop to end, since the batch after a swapped one fails its checksum.
    latest_file.refuse_swapped(folder, latest, number, checksum)
  }

  History { ledger: earlier, chain, dates, record_count, batches: proof_only(batches) }
}

// Returns the text of a batch's file, and the batch that it holds.
fn read_batch(folder: Path, number: Int) -> (Text, Batch) {
  claim if succeeds {
    any io.read_text(path, _) returned text {
      path == batch_path(folder, number) and text == result.0
    }
  }

  claim if succeeds { Batch.from_json(result.0) == result.1 }

  path = batch_path(folder, number)
  text = io.read_text(path) catch e { fail Failure.bad_input(e.unquoted()) }
  batch = Batch.from_json(text) catch e { fail Failure.bad_input("{path}: {e}") }
  (text, batch)
}

fn read_checksum(path: Path) -> Text? {
  io.read_text(path) catch e {
    if e.reason is :missing { return none }
    fail Failure.bad_input(e.unquoted())
  }
}

spec fn was_read(batch: Batch, folder: Path, number: Int) -> Bool {
  any read_batch(from, read_number) returned (_, found) {
    from == folder and read_number == number and found == batch
  }
}

// If latest.txt has a checksum for one of these batches, that batch's checksum.txt has the same.
pub spec fn agrees_with(latest: Latest?, folder: Path, batch_count: Int) -> Bool {
  if latest is some(named) and named.checksum is some(checksum) and named.number <= batch_count {
    any io.read_text(path, _) returned text {
      path == checksum_path(folder, named.number) and text == "{checksum}\n"
    }
  } else {
    true
  }
}
