# Reversal file builder

This program is for bank operations staff who have to undo debits and credits that were sent by mistake. You give it the original entries, a list of requests to reverse them, and a calendar of holidays. It saves a batch of reversals with its control totals, and a report that says why it rejected each of the other requests. It can also write the batch as a NACHA file for the bank.

It rejects a request that doesn't match exactly one original, comes too late, or asks for more than is left to reverse. It keeps every batch in one folder and reads them all on each run, so that the same money isn't reversed twice.

It's written in Stet, as a library with a small command.

## Make a batch
Run these from the top of the project. The first takes a few minutes, since it proves and tests the program as it builds it.

    stet release -o out/reversals
    mkdir -p tmp/sent
    out/reversals example/originals.csv example/requests.csv example/calendar.csv tmp/sent --date 2027-01-07

The run prints this line:

    batch 0001: 2 reversed, 5 rejected, debits 1000.00, credits 120.00

Request R1 gave back the whole of a debit of 120.00, and R2 took back 1000.00 of a credit of 2500.00. Those two reversals are in `tmp/sent/0001/batch.json`. The other five requests are in `tmp/sent/0001/rejected.csv`, which says, for example, that R3 asked for more than R2 had left. If you run the last command again, it saves batch 0002, which reverses nothing.

`--date` is the business day on which the batch takes effect. It can be at most five business days after an original's date, or as many as `--window N` says. It can't be before the date of the newest batch in the folder, even one with no records. It isn't compared with the clock, so if a batch is dated too late by mistake, [withdraw it](#withdraw-a-batch).

**Always use the same folder, and leave every batch in it as it was saved.** Read the [limits](#limits) before you send real money.

## The input files
Each file is CSV, with these columns named in its first row. **The files have to be UTF-8, and Excel's plain CSV isn't,** so save them as "CSV UTF-8". Dates are written as 2027-01-07, and amounts as 12.50.

| File | Columns |
|-|-|
| Originals | `trace`, `date` (when it settled), `direction` (`debit` or `credit`), `routing`, `account`, `name`, `amount` |
| Requests | `id` (your own, and never reused), `trace`, `amount` (blank for the original's whole amount) |
| Calendar | `date`, `kind` (`holiday` or `business`) |

A weekday that the calendar doesn't list is a business day. The calendar needs a row, of either kind, in the year of `--date`. **In early January, it needs last year's holidays too.** Otherwise they count as business days, and a request that's in time may be rejected as too late.

Extra columns are ignored. But the run stops at each of these mistakes, since they could send the wrong money:
- A cell in any file has a line break (LF or CR) in it, even in the header or an extra column. Two ditto marks (`"`) would otherwise merge the rows between them. Commas and doubled quotes inside quotes are fine, and an earlier batch may have a line break in a name.
- The requests have a cell that isn't blank in a column with no name, or in one that's called `amount` with any letter in capitals. An amount that's typed there would leave a request for the whole original.
- The requests end in the comma before a blank amount, or in spaces or tabs after that comma, as if the file was cut short. If the amount is meant to be blank, add a line break.

### Lost zeros
A spreadsheet drops the 0 that many trace numbers begin with. So in the originals and the requests, a trace number of exactly 14 digits, the first of which isn't 0, is read with a 0 in front, and the run's files show all 15 digits. If an earlier release saved a reversal under the 14 digits, it still counts against that original, and its batch isn't rewritten. Every other trace number is exact text, so 7 isn't 007, and one that has lost two zeros has to be retyped. Nothing is added to an id, a routing number or an account.

**An account may have lost zeros too, and nobody can tell how many.** If any original's trace number needed its zero, a run that saves its batch prints a warning on standard error that names the originals file, even if it then exits 3. Check that file's account numbers before you send the batch, and withdraw the batch if they're wrong. The requests alone never cause this warning, and a run that's killed may not get to print it.

## What a run saves
Each batch gets the next numbered folder, with three files in it.

`batch.json` has the batch's `date`, its `records`, and its control `totals`: the number of records, and the sums of the debits and of the credits among them.

`rejected.csv` has each rejected request, with an explanation and the first of these reasons that applies: `repeated_request`, `no_original`, `several_originals`, `future_original`, `window_closed`, `amount_not_positive`, `larger_than_original`, `fully_reversed`, `larger_than_remainder`. It's for a spreadsheet, so most ids and trace numbers have a ' before them. Remove those if you send a request again.

`checksum.txt` is the SHA-256 of every `batch.json` up to this one, joined in order, so the newest should match `cat tmp/sent/*/batch.json | sha256sum`. It catches accidents, and not someone who also rewrites the checksums. The first release saved none, so a folder with any of its batches no longer opens.

The run then writes the batch's number and checksum, with a space between them, to `latest.txt` at the top of the folder.

### The bank file
With `--ach FILE`, the run also saves `batch.ach`, the NACHA file that a bank takes, together with the batch's other files.

    mkdir -p tmp/sent-by-ach
    out/reversals example/originals.csv example/requests.csv example/calendar.csv tmp/sent-by-ach --date 2027-01-07 --ach example/bank.csv

This prints a second line, `bank file A: sequence 0000001 to 0000002, hash 0003200003`, and `tmp/sent-by-ach/0001/batch.ach` holds these lines, each of 94 characters:

```text
101 0110000151123456789270107    A094101First Example Bank     Acme Payroll                   
5200Acme Payroll                        1123456789CCDREVERSAL        270107   1011000010000001
62702100002100770077         0000100000011000010000002Bo Diaz                 0011000010000002
820000000100021000020000001000000000000000001123456789                         011000010000001
5200Acme Payroll                        1123456789PPDREVERSAL        270107   1011000010000002
62201100001500420042         0000012000011000010000001Ann Lee                 0011000010000001
820000000100011000010000000000000000000120001123456789                         011000010000002
9000002000001000000020003200003000000100000000000012000                                       
9999999999999999999999999999999999999999999999999999999999999999999999999999999999999999999999
9999999999999999999999999999999999999999999999999999999999999999999999999999999999999999999999
```

**A bank may refuse a partial reversal,** such as the 1000.00 of 2500.00 above, so ask yours before you send one. Later runs count it as sent, whatever the bank does with it.

FILE is CSV with exactly one row, all in printable ASCII. Its columns are `bank_routing` (a valid routing number), `bank_name` (1 to 23 characters), `company_name` (1 to 16) and `company_id` (exactly 10). A `company_id` can't start with a space, even in quotes, though some banks issue such ids. The originals then also need the columns `account_type` and `class`. If either file breaks this, the run stops and names it.

These reasons follow the others in `rejected.csv`. Such a request uses up neither its id nor any money, so it can be made again once the original is corrected.

| Reason | When |
|-|-|
| `bad_trace` | The trace number isn't 15 digits |
| `bad_routing` | The routing number isn't nine digits whose sum, weighted 3, 7, 1 repeatedly, ends in 0 |
| `bad_account` | The account is over 17 characters or has anything but ASCII letters, digits, hyphens and spaces, or its type isn't exactly `checking` or `savings` |
| `bad_class` | The class isn't exactly `CCD`, `PPD`, `TEL` or `WEB` |
| `amount_too_large` | The reversal is more than 99999999.99 |

The file has a section for each class that has records, in alphabetical order. Names lose their accents, get `?` for any other character outside printable ASCII, and are cut to 22 characters. A batch with no records has no such file, and the run prints `no bank file`. Later runs never read `batch.ach`.

Banks refuse what looks like a duplicate. So a record's sequence is its place among all the folder's records, and the file's modifier is the batch's place among those of its date, from A to Z and then 0 to 9. Batches that were saved without the option count, and withdrawn ones don't.

If something doesn't fit the file, the run stops, saves nothing and says what it was. There's room for 36 batches of one date, 9,999,999 records in the folder, 999,999 records of one class in a batch, and 9999999999.99 each of debits and of credits.

## Look after the folder
Each run takes every earlier batch in the folder to have been sent. It stops if a batch has no checksum or doesn't match it, if the numbers have a gap, or if it finds a batch out of place, such as 0002.zip. It also stops if `latest.txt` can't be read, if the batch that it names is missing, or if that batch isn't the one last saved under its number. Put the batch back as it was, and run the command again. If `latest.txt` is absent or behind, as it may be after a crash, or holds only a number, the run goes on and brings it up to date.

Everyone who shares a folder has to be able to write `latest.txt`. **They should also upgrade together,** since an older release may not read what a newer one writes.

### Withdraw a batch
To withdraw the newest batch before it's sent, remove its folder and give the next run `--withdrawn N`, with that batch's number. That run saves its own batch as number N. The option is only allowed when `latest.txt` says N and that batch alone is missing.

To withdraw several of the newest batches, remove them all, and write just the first one's number in `latest.txt`. Then give that number to `--withdrawn`.

**Never send a withdrawn batch's `batch.ach`,** since later runs can reverse the same money again. **Never withdraw a batch during a run,** which may not notice.

### If a run fails
The exit code is 0 if a batch was saved, even with rejections, 2 if the run stopped and changed nothing, and 3 if saving the batch or `latest.txt` failed. After a failed save, a crash or any other exit code, look for a new batch in the folder before you run the command again.

A save that's killed can leave a hidden folder called `.partial-tree-of-NNNN`. Another user's run then exits 3 with "it's busy" until that folder is removed.

If a run with `--withdrawn` crashes or exits 3 after saving its batch, `latest.txt` may still have the withdrawn batch's checksum, and the next run then stops. Make sure that the batch in the folder is the replacement, and write just its number in `latest.txt`.

## Limits
The program doesn't notice these mistakes in its input:
- **An id in another case or spelling is a new request.** If R1 comes again as r1, or 007 as 7, it can be carried out again while the original has enough left.
- **A trace number that changes in both files is a new original,** as when a spreadsheet turns it into 1.1E+13. Its money can be reversed again. Only `--ach` rejects a trace number that isn't 15 digits.
- **Originals that have an `id` column can be given as the requests.** They're then all reversed in full, unless one of the usual reasons rejects them.
- **Without `--ach`, a routing number isn't checked.**
- **An account can lose zeros while no original's trace number needs one.** There's no warning then, and the reversal goes to the account as it's written.
- **An amount can be typed in an extra column of the requests,** such as `note`, `amt` or `Amount due`. If `amount` is blank, the whole original is reversed.
- **A year's holidays can be incomplete.** One row in the year is enough, so a batch can be dated on a holiday that isn't listed.
- **A file can be cut short anywhere but just before an amount.** Whole rows can be lost, and 30.00 can become 3.

Nor does it notice these mistakes in the folder:
- **Any empty folder passes for a first run.** If you name the wrong one, everything can be reversed again.
- **An older copy of the whole folder passes for the current one.** The reversals of the batches that it lacks can be sent again.
- **The newest batch can be lost while `latest.txt` is absent or behind,** or together with that file. Its reversals can be sent again.
- **A withdrawn batch passes for its replacement while `latest.txt` lacks the replacement's checksum.** That's when the file is absent, behind, restored from an older copy or holds only a number, when the replacement's run failed before writing it, or when the next batch is being withdrawn too. The replacement's reversals can be sent again.
- **It also passes if the two have the same `batch.json`.** They reverse the same money, but their reports and bank files may differ.

## What's proved, and what's only tested
Stet's compiler proves the rules below for every input, and won't make a release if a proof fails. The proofs take the accounts, the date and the holidays as you gave them, so they don't rule out the limits above.

### Proved
**The right money goes back.** Every reversal is for the amount that a request asked for, and belongs to exactly one original. It goes to that original's routing number, account and name, in the opposite direction. Counting the earlier batches, no batch takes more from an original than its amount, and no request id is carried out twice. The control totals are true, and the batch's JSON reads back as the same batch.

**Nothing is reversed late.** A batch is dated on a business day, no earlier than each of its originals and within the window. The business days are exactly the weekdays that your calendar doesn't list as holidays.

**Every request gets one true answer.** The requests are taken in order. Each is carried out if there's no reason to reject it, and otherwise gets the first reason that applies, which is still true when the batch is finished. The library builds a batch for any 9 million requests against originals of up to 10 billion each. Beyond that, it refuses one whose totals would overflow.

**A lost zero changes no answer.** Only a trace number that has lost its zero gets one, and nothing else in an original changes. A run whose save succeeds warns about accounts just if an original that it gave the library needed a zero.

**The bank file matches the batch.** Each reversal is in it exactly once, with its routing number, account, direction, amount and trace number, and with its original's account type and class. There are no other entries, and no account has anything but letters, digits, hyphens and spaces. Its counts, hashes and totals are true, and its sequences and modifier carry on from the folder's earlier batches. Every line is 94 printable ASCII characters, in whole blocks of ten.

**A run uses what you gave it, and saves what it built.** It builds the batch from the files and options on the command line, and counts every numbered batch in the folder. It saves at most one batch, under the next number, and never dates it before the one that it follows. With `--ach`, a batch that has records goes into the same save as its bank file. `latest.txt` is only written after that save, and a run that succeeds has done both.

**The folder is checked before every save.** A run saves nothing while the folder's listing shows a batch out of place, as NOTES.md defines that, or while `latest.txt` names a missing batch that it wasn't told was withdrawn. Nor does it save if the checksum in `latest.txt` differs from that batch's `checksum.txt`.

The proofs about a run start from the options and the rows as they were parsed, and from what the disk returned. They end at the calls that write the files, and don't say that a run gets that far.

### Checked on every run
The control totals and the checksum of each earlier batch are checked as it's read. Nothing checks an earlier `rejected.csv` or `batch.ach`, since no run reads them.

### Only tested
- Reading the command line, the CSV files and `latest.txt` is only tested. That includes the default window, the two columns for `--ach`, and stopping at a line break in a cell, a misplaced amount, requests that are cut short or a calendar that lacks the year.
- So is what a run writes: that a valid run saves its batch with the right text in each file, that the report lists every rejection with any lost zero put back, and the wording of what it prints. The warning about accounts is only tested where it depends on reading the originals, or on a save that fails.
- In a bank file, the names, the dates, the sender's fields, the fixed text and the order of the entries are only tested. So is that the file is refused only if something doesn't fit.
- In the folder, finding and counting the batches and working out their checksums are only tested, so it's only tested that no other batch passes for the one that `latest.txt` names. The same goes for stopping at a missing checksum, a link or a `--withdrawn` that isn't allowed, and for going on after a withdrawal that failed.
- Simulations test that a crash leaves a whole batch with its bank file or none, and a whole `latest.txt` that hasn't moved on to an unsaved batch. They also test that two runs on one machine take turns. Runs on different machines that share the folder may not.

Generated series of runs and withdrawals are also compared with a separate, simple model of the whole command.

## For programmers
`stet test` runs the tests, and `stet prove` the proofs. NOTES.md has the rules that must always hold, and the smaller ones that this page leaves out.

| In src/ | What it's for |
|-|-|
| main.stet, options.stet, failure.stet | The steps of a run, its command line and the ways it fails |
| inputs.stet | Reading the input files |
| folder_checks.stet, history.stet, latest_file.stet | Checking the folder, and reading the earlier batches and `latest.txt` |
| draft.stet, saving.stet | Making the next batch's files, and saving them |
| layout.stet, checksum.stet | The names in the folder, and the checksums |
| claims.stet | What's proved of a whole run |
| end_to_end/, model.tests | The tests of the whole command, by subject, and its model |
| reversals/ | The library, which touches no files |

### The library
Start with `build`, in builder.stet. To make an `Original` or a `Request` from outside text, check it with `InputTrace.of` and `InputId.of`. The library puts back a lost zero itself, and `Originals.needed_zero` says whether an original needed one. A `Rejection` holds the request as it was given, and `report_file.text` makes the report.

The checks on the folder, the order of dates, the calendar's year and a cut in the requests are the command's. For the last two, a caller can look at `years` and `ends_before_amount` in what `sheets.read_calendar` and `sheets.read_requests` return.

For a bank file, read the originals with `sheets.read_ach_originals`, pass `:by_ach` to `builder.build`, and give its batch to `bank_file.build`, with the counts of the records and the batches that came before it.

```stet
import time { Date }
import ./reversals/batch { Batch }
import ./reversals/builder { Outcome }
import ./reversals/calendar { Calendar, Window }
import ./reversals/entries { Original, Request }
import ./reversals/ledger { Ledger }
import ./reversals/pairing { Originals }

// Returns none if `today` isn't a business day.
pub fn next_batch(
  originals: List<Original>,
  requests: [Request],
  holidays: [Date],
  sent: [Batch],
  today: Date,
) -> Outcome? {
  window = try Window.new(Calendar.new(holidays), today, 5)
  var earlier = Ledger.new()
  for sent_batch in sent { earlier = earlier.with_batch(sent_batch) }
  builder.build(Originals.new(originals), requests, window, earlier)
}
```
