# Reversal file builder

A Stet library, with a small command, that turns requests to undo debits and credits into a batch of reversals and a report of the requests that it rejected.

## The command

    stet release -o out/reversals
    mkdir -p tmp/sent
    out/reversals example/originals.csv example/requests.csv example/calendar.csv tmp/sent --date 2027-01-07

This prints `batch 0001: 2 reversed, 5 rejected, debits 1000.00, credits 120.00`, and writes `batch.json` and `rejected.csv` in `tmp/sent/0001/`.

`--date` is the business day on which the batch takes effect. It can be at most five business days after an original's date, or as many as `--window N` says.

**Always use the same folder, and leave every batch in it.** Each run reads the earlier batches to see what's been reversed already, and takes them all to have been sent. It stops if one is damaged or the numbers have a gap, but it can't tell that the newest numbered folder was taken away. To withdraw the newest batch before it's sent, remove its folder.

The exit code is 0 if a batch was saved, even with rejections, 2 for bad input and 3 if saving failed. After a failed save or a crash, look for a new batch in the folder before you run it again.

### Input
Each file is CSV, with these columns named in its first row. Dates are written as 2027-01-07, and amounts as 12.50.

| File | Columns |
|-|-|
| Originals | `trace`, `date` (when it settled), `direction` (`debit` or `credit`), `routing`, `account`, `name`, `amount` |
| Requests | `id` (your own, and never reused), `trace`, `amount` (blank for the original's whole amount) |
| Calendar | `date`, `kind` (`holiday` or `business`). A weekday that isn't listed is a business day |

### Output
`batch.json` has the batch's `date`, its `records`, and its control `totals`: the number of records, and the sums of the debits and of the credits among them.

`rejected.csv` has each rejected request, with an explanation and the first of these reasons that applies: `repeated_request`, `no_original`, `several_originals`, `future_original`, `window_closed`, `amount_not_positive`, `larger_than_original`, `fully_reversed`, `larger_than_remainder`.

## The library
It's in src/reversals/, and touches no files. Start with `build`, in builder.stet.

```stet
import time { Date }
import ./reversals/batch { Batch }
import ./reversals/builder { Outcome }
import ./reversals/calendar { Calendar, Window }
import ./reversals/entries { Original, Request }
import ./reversals/ledger { Ledger }
import ./reversals/pairing { Originals }

// Returns none if `today` isn't a business day.
pub fn next_batch(
  originals: List<Original>,
  requests: [Request],
  holidays: [Date],
  sent: [Batch],
  today: Date,
) -> Outcome? {
  window = try Window.new(Calendar.new(holidays), today, 5)
  var earlier = Ledger.new()
  for sent_batch in sent { earlier = earlier.with_batch(sent_batch) }
  builder.build(Originals.new(originals), requests, window, earlier)
}
```

## What's proved
For any originals, requests, holidays and earlier batches that the library is given:
- Each record carries out a request, for the amount that it asked for, and pairs with exactly one original.
- It has that original's routing number, account and name, and the opposite direction.
- The batch is dated on a business day, not before the original and within the window. Weekends and holidays don't count.
- A batch never takes the total reversed against an original, earlier batches included, above its amount.
- No request id is carried out twice.
- Every request is carried out or rejected, and the reason for a rejection is true of that request once the batch is finished.
- The control totals equal the count and the sums of the records, and the batch's JSON reads back as the same batch.
- Building a batch reports no failure for up to 9 million requests against originals of up to 10 billion each. Beyond that, it refuses a batch whose totals would overflow.

**Checked at run time:** the control totals of each earlier batch, as it's read.

**Only tested:** reading the CSV files and writing the report; that requests are taken in order, and which reason is given when several apply; and all of the command, including that it finds every earlier batch, that two runs take turns, and that a crash leaves a whole batch or none.
