// Reads the files that the command line names, and makes the checks that the library leaves to its
// caller.
import io
import ./failure { Failure }
import ./options { Options }
import ./reversals/ach { Sender }
import ./reversals/calendar { Calendar, Window }
import ./reversals/entries { Request }
import ./reversals/pairing { Originals }
import ./reversals/sheets

pub data Inputs {
  sender: Sender?,  // There's one just if the run has --ach.
  originals: Originals,
  requests: List<Request>,
  window: Window,
}

pub fn Inputs.load(options: Options) -> Inputs {
  var sender: Sender? = none
  if options.ach is some(file) { sender = load(file.path(), text => sheets.read_sender(text)) }

  originals = load(options.originals.path(), text => {
    if sender is none { sheets.read_originals(text) } else { sheets.read_ach_originals(text) }
  })

  requests = load_requests(options.requests.path())
  days = load_calendar(options.calendar.path(), options.date.year)
  window = Window.new(days, options.date, options.window)
    else fail Failure.bad_input("{options.date} isn't a business day")

  Inputs { sender, originals, requests, window }
}

// Reads a file and parses it. A failure says which file it was.
fn load<T: Owned, E: Shown>(path: Path, parse: fn(Str) -> T fails E) -> T {
  text = io.read_text(path) catch e { fail Failure.bad_input(e.unquoted()) }
  parse(text) catch e { fail Failure.bad_input("{path}: {e}") }
}

fn load_requests(path: Path) -> List<Request> {
  sheet = load(path, text => sheets.read_requests(text))
  if sheet.ends_before_amount {
    fail Failure.bad_input(
      "{path}: it ends just before an amount, so it may have been cut short. "
        + "Get the whole file, or if that amount is meant to be blank, add a line break"
    )
  }

  sheet.requests
}

fn load_calendar(path: Path, year: Int) -> Calendar {
  sheet = load(path, text => sheets.read_calendar(text))
  if not sheet.years.has(year) {
    fail Failure.bad_input(
      "{path}: no row is in {year}. Add that year's holidays, or a business day if it has none"
    )
  }

  sheet.calendar
}
