# Reversal file builder

A Stet library, with a small command, that turns requests to undo debits and credits into a batch of reversals and a report of the requests that it rejected. It can also write the batch as a NACHA file for the bank.

## The command

    stet release -o out/reversals
    mkdir -p tmp/sent
    out/reversals example/originals.csv example/requests.csv example/calendar.csv tmp/sent --date 2027-01-07

This prints `batch 0001: 2 reversed, 5 rejected, debits 1000.00, credits 120.00`, and writes `batch.json`, `rejected.csv` and `checksum.txt` in `tmp/sent/0001/`. It then writes that batch's number and checksum, with a space between them, to `tmp/sent/latest.txt`.

`--date` is the business day on which the batch takes effect. It can be at most five business days after an original's date, or as many as `--window N` says. It can't be before the date of the newest batch in the folder, even one with no records. It isn't compared with the clock, so if a batch is dated too late by mistake, withdraw it.

**Always use the same folder, and leave every batch in it as it was saved.** Each run reads the earlier batches to see what's been reversed already, and takes them all to have been sent. It stops if a batch has no checksum or doesn't match it, if the numbers have a gap, if `latest.txt` can't be read or names a batch that's missing, if that batch isn't the one last saved under its number, or if it finds a batch out of place, by a stray `batch.json` or a name such as 0002.zip. Put the batch back as it was, and run it again. If `latest.txt` is absent or behind, as it may be after a crash, or holds only a number, the run goes on and brings it up to date.

**To withdraw the newest batch before it's sent,** remove its folder and give the next run `--withdrawn N`, with that batch's number. That run saves its own batch as number N. The option is only allowed when `latest.txt` says N and that batch alone is missing. If that run crashes or exits 3 after saving its batch, `latest.txt` may still have the withdrawn batch's checksum, and the next run then stops. Make sure that the batch in the folder is the replacement, and write just its number in `latest.txt`.

The exit code is 0 if a batch was saved, even with rejections, 2 if the run stopped and changed nothing, and 3 if saving the batch or `latest.txt` failed. So everyone who runs it has to be able to write that file. After a failed save, a crash or any other exit code, look for a new batch in the folder before you run it again.

### Input
Each file is CSV, with these columns named in its first row. Dates are written as 2027-01-07, and amounts as 12.50.

| File | Columns |
|-|-|
| Originals | `trace`, `date` (when it settled), `direction` (`debit` or `credit`), `routing`, `account`, `name`, `amount` |
| Requests | `id` (your own, and never reused), `trace`, `amount` (blank for the original's whole amount). If the file would end in the comma before a blank amount, or in spaces or tabs after that comma, it needs a line break, or the run takes it to be cut short |
| Calendar | `date`, `kind` (`holiday` or `business`). A weekday that isn't listed is a business day. It needs a row, of either kind, in the year of `--date` |

Each row has to be on one line. A line break (LF or CR) inside a cell of any input file, even in the header or an extra column, stops the run, which names the file and the line on which that row starts. Otherwise two ditto marks (`"`) would merge the rows between them. Commas and doubled quotes inside quotes are fine, and an earlier batch may have a line break in a name.

Extra columns are ignored, with one exception. In the requests, every cell has to be blank in a column that has no name, or whose name is `amount` with any letter in capitals. Otherwise the run stops and names the file and the line, since an amount that's typed there would leave a request for the whole original.

A spreadsheet drops the 0 that many trace numbers begin with. So in the originals and the requests, a trace number of exactly 14 digits, the first of which isn't 0, is read with a 0 in front, and the run's files show all 15 digits. If an earlier release saved a reversal under the 14 digits, it still counts against that original. Every other trace number is exact text, so 7 isn't 007, and one that has lost two zeros has to be retyped. Nothing is added to an id, a routing number or an account.

**An account may have lost zeros too, and nobody can tell how many.** If any original's trace number needed its zero, a run that saves its batch, even with exit code 3, prints one line on standard error that names the originals file. Check that file's account numbers before you send the batch, and withdraw the batch if they're wrong. The requests alone never cause this line, and nor does a run that saved no batch, unless a failing disk keeps it from finding that out. A run that's killed may not get to print it.

### Output
`batch.json` has the batch's `date`, its `records`, and its control `totals`: the number of records, and the sums of the debits and of the credits among them.

`rejected.csv` has each rejected request, with an explanation and the first of these reasons that applies: `repeated_request`, `no_original`, `several_originals`, `future_original`, `window_closed`, `amount_not_positive`, `larger_than_original`, `fully_reversed`, `larger_than_remainder`. It's for a spreadsheet, so most ids and trace numbers have a ' before them. Remove those if you send a request again.

`checksum.txt` is the SHA-256 of every `batch.json` up to this one, joined in order, so the newest should match `cat tmp/sent/*/batch.json | sha256sum`. It catches accidents, and not someone who also rewrites the checksums. The first release saved none, so a folder with any of its batches no longer opens.

### The bank file
With `--ach FILE`, the run also saves `batch.ach`, the NACHA file that a bank takes, together with the batch's other files.

    mkdir -p tmp/sent-by-ach
    out/reversals example/originals.csv example/requests.csv example/calendar.csv tmp/sent-by-ach --date 2027-01-07 --ach example/bank.csv

This prints a second line, `bank file A: sequence 0000001 to 0000002, hash 0003200003`, and `tmp/sent-by-ach/0001/batch.ach` holds these lines, each of 94 characters:

```text
101 0110000151123456789270107    A094101First Example Bank     Acme Payroll                   
5200Acme Payroll                        1123456789CCDREVERSAL        270107   1011000010000001
62702100002100770077         0000100000011000010000002Bo Diaz                 0011000010000002
820000000100021000020000001000000000000000001123456789                         011000010000001
5200Acme Payroll                        1123456789PPDREVERSAL        270107   1011000010000002
62201100001500420042         0000012000011000010000001Ann Lee                 0011000010000001
820000000100011000010000000000000000000120001123456789                         011000010000002
9000002000001000000020003200003000000100000000000012000                                       
9999999999999999999999999999999999999999999999999999999999999999999999999999999999999999999999
9999999999999999999999999999999999999999999999999999999999999999999999999999999999999999999999
```

**A bank may refuse a partial reversal,** such as the 1000.00 of 2500.00 above, so ask yours before you send one. Later runs count it as sent, whatever the bank does with it.

FILE is CSV with exactly one row, all in printable ASCII: `bank_routing` (a valid routing number), `bank_name` (1 to 23 characters), `company_name` (1 to 16) and `company_id` (exactly 10). A `company_id` can't start with a space, even in quotes, though some banks issue such ids. The originals then also need the columns `account_type` and `class`. If either file breaks this, the run stops and names it.

These reasons follow the others in `rejected.csv`. Such a request uses up neither its id nor any money, so it can be made again once the original is corrected.

| Reason | When |
|-|-|
| `bad_trace` | The trace number isn't 15 digits |
| `bad_routing` | The routing number isn't nine digits whose sum, weighted 3, 7, 1 repeatedly, ends in 0 |
| `bad_account` | The account is over 17 characters or has anything but ASCII letters, digits, hyphens and spaces, or its type isn't exactly `checking` or `savings` |
| `bad_class` | The class isn't exactly `CCD`, `PPD`, `TEL` or `WEB` |
| `amount_too_large` | The reversal is more than 99999999.99 |

The file has a section for each class that has records, in alphabetical order. Names lose their accents, get `?` for any other character outside printable ASCII, and are cut to 22 characters. A batch with no records has no such file, and the run prints `no bank file`. Later runs never read `batch.ach`.

Banks refuse what looks like a duplicate. So a record's sequence is its place among all the folder's records, and the file's modifier is the batch's place among those of its date, from A to Z and then 0 to 9. Batches that were saved without the option count, and withdrawn ones don't.

If something doesn't fit the file, the run stops, saves nothing and says what it was. There's room for 36 batches of one date, 9,999,999 records in the folder, 999,999 records of one class in a batch, and 9999999999.99 each of debits and of credits.

### What can still pass unnoticed
- **An older copy of the whole folder.** The reversals of the batches that it lacks can be sent again.
- **A folder that loses `latest.txt` with its newest batch,** or loses that batch while the file is absent or behind. That batch's reversals can be sent again.
- **A withdrawn batch that's put back in place of its replacement, while `latest.txt` lacks the replacement's checksum.** That's when the file is absent, behind, restored from an older copy or holds only a number, when the replacement's run failed before writing it, or when the next batch is being withdrawn too. The replacement's reversals can be sent again.
- **A withdrawn batch with the same `batch.json` as its replacement.** They reverse the same money, but their reports and bank files may differ.
- **An amount in any other extra column of the requests,** such as `note`, `amt` or `Amount due`. If `amount` is blank, the whole original is reversed.
- **An incomplete year of holidays.** One row in the year is enough, so a batch can be dated on a holiday that isn't listed.
- **An account that lost zeros while no original's trace number needed one.** There's no warning then, and the reversal goes to the account as it's written.
- **A cut elsewhere in a file.** Whole rows can be lost, and 30.00 can become 3.

## The library
It's in src/reversals/, and touches no files. Start with `build`, in builder.stet. To make an `Original` or a `Request` from outside text, check it with `InputTrace.of` and `InputId.of`. The library puts back a lost zero itself, and `Originals.needed_zero` says whether an original needed one. A `Rejection` holds the request as it was given. The checks on the folder, the order of dates, the calendar's year and a cut in the requests are the command's. For the last two, a caller can use `CalendarSheet.years` and `RequestSheet.ends_before_amount`.

For a bank file, read the originals with `sheets.read_ach_originals`, pass `:by_ach` to `builder.build`, and give its batch to `bank_file.build`.

```stet
import time { Date }
import ./reversals/batch { Batch }
import ./reversals/builder { Outcome }
import ./reversals/calendar { Calendar, Window }
import ./reversals/entries { Original, Request }
import ./reversals/ledger { Ledger }
import ./reversals/pairing { Originals }

// Returns none if `today` isn't a business day.
pub fn next_batch(
  originals: List<Original>,
  requests: [Request],
  holidays: [Date],
  sent: [Batch],
  today: Date,
) -> Outcome? {
  window = try Window.new(Calendar.new(holidays), today, 5)
  var earlier = Ledger.new()
  for sent_batch in sent { earlier = earlier.with_batch(sent_batch) }
  builder.build(Originals.new(originals), requests, window, earlier)
}
```

## What's proved
For any originals, requests, holidays and earlier batches that the library is given:
- Each record carries out a request, for the amount that it asked for, and pairs with exactly one original.
- It has that original's routing number, account and name, and the opposite direction.
- The batch is dated on a business day, not before the original and within the window. Weekends and holidays don't count.
- A batch never takes the total reversed against an original, earlier batches included, above its amount.
- No request id is carried out twice.
- Each request row gets exactly one answer, in order, even if rows are identical. It's carried out if no reason applies in its turn, and otherwise it's rejected with the first reason that does. That reason is still true once the batch is finished.
- A request gets the same answer whether or not its trace number, or any original's, has lost its one leading zero.
- In the originals and the records, a trace number of 14 digits that doesn't start with 0 gets a zero, and no other does. Nothing else in an original changes, and nor does a request's id.
- `Originals.needed_zero` is true if any original got a zero, and false otherwise.
- Each record of an earlier batch counts once against its original, even if it was saved without its zero. The `Ledger` refuses a batch only if a request id is repeated.
- The control totals equal the count and the sums of the records, and the batch's JSON reads back as the same batch.
- Building a batch reports no failure for up to 9 million requests against originals of up to 10 billion each. Beyond that, it refuses a batch whose totals would overflow.

For any bank file that the library builds:
- Each of the batch's records is on exactly one entry line, and there are no others. That line has its routing number, account, direction, amount and trace number, with its original's account type, in a section for its original's class.
- No entry line's account has anything but ASCII letters, digits, hyphens and spaces.
- Each section's count, hash, debits and credits are those of its own lines. The file's are those of the batch, and its counts of sections and blocks are true.
- Every line is 94 printable ASCII characters and a line feed, and lines of 9s fill the last block of ten.
- The sequences carry on from the count of earlier records, and the modifier from the count of that date's earlier batches. The caller gives both counts.

These rules know an original by its trace number and a request by its id, as exact text apart from that one zero. So if a spreadsheet later turns 007 into 7, or a trace number into 1.1E+13, it counts as a new one, and the money can be reversed again. Only `--ach` rejects a trace number that isn't 15 digits. The rules also take the accounts, the batch's date and the holidays as given.

Of the command, whenever it builds a batch:
- The library gets the originals and requests that were read from the files named, and a window made from `--date`, `--window` and the calendar file.
- The business days are exactly the weekdays that the calendar file doesn't list as holidays.
- The five reasons for ACH apply with `--ach`, and never without it.
- What's already been reversed comes from the `batch.json` of every numbered batch in the folder, and from nothing else.
- Apart from what a crashed save left behind, the folder and its subfolders have no other `batch.json`, and no name that starts with the next batch's number. In a subfolder, a CSV file or a longer number is allowed.
- It saves at most once, under the next number. What it saves is the batch that was built, and a report that's made from that batch's rejections.
- With `--ach`, if the batch has records, its bank file is built first and goes into the same save. The file is from the sender that `--ach` names, and its sequences and modifier count every numbered batch. Without the option, there's no such file.
- If `latest.txt` names a batch that isn't in the folder, it saves only if `--withdrawn` gives that number, and then under that number.
- If `latest.txt` has a checksum, and its batch is among the earlier ones, it saves only if that batch's `checksum.txt` has the same.
- The batch that it saves isn't dated before the one that it follows.
- It writes `latest.txt` only after the batch is saved, and for that batch's number and checksum. A run that succeeds has done both.
- A run whose save succeeds warns about accounts if `Originals.needed_zero` is true, and otherwise doesn't, even if it then can't write `latest.txt`. A run that stops before the save never warns.

Those proofs start from the options, the rows and `latest.txt` as they were parsed, and from what the disk returned. They stop at the calls that write the files, and don't say that a run gets that far.

**Checked at run time:** the control totals and the checksum of each earlier batch, as it's read. Nothing checks an earlier `rejected.csv` or `batch.ach`, since no run reads them.

**Only tested:**
- Parsing the command line, the CSV files and `latest.txt`, the default window, and the text of `latest.txt`, the summary and the messages.
- That no row of an input is hidden inside another.
- That with `--ach`, each row of the originals reaches the library intact, with its account type and class. Without the option, that's proved from the parsed rows.
- That `rejected.csv` lists every rejection, with its reason and with any lost zero put back.
- That a lost zero in the originals file sets `needed_zero`, and that the warning about accounts is one line on standard error and names that file. Also that a save that fails gives that warning just if it leaves the batch in the folder, or the disk won't say whether it did.
- That a run stops at a calendar with no row in its year, at requests that are cut short or have a cell that should be blank, at a missing checksum, and at a `--withdrawn` that isn't allowed.
- The rest of a bank file: the names, the dates, the sender's fields, the fixed text, and the order of its sections and entries. Also that it's refused only if something doesn't fit.
- Working out and comparing checksums, how the folder's paths are spelled and its numbered names counted, that the listing skips only unfinished saves, and that a link out of the folder stops the run.
- That no other batch passes for the one whose checksum is in `latest.txt`, since that rests on working out the checksums, and that a run can go on after a withdrawal that failed.
- That a valid run saves its batch, with the right text in each file.
- That two runs on one machine take turns. Runs on different machines that share the folder may not.
- That a crash leaves a whole batch with its `batch.ach` or none, and a whole `latest.txt` that hasn't moved on to an unsaved batch.

Three tests compare generated series of runs and withdrawals, each run with its own date, window, calendar and requests, with or without `--ach` and lost zeros, with a separate model of the whole command, in src/model.tests.
