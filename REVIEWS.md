# Reviews

## 2027-01-07, independent review
Tried on the built program: odd amounts, dates, headers and ids; files that were cut short or piped in; the report given back as requests; some 25 ways to move, pack, link or damage a batch; 20 runs at once; kills during a run; and histories of 10,001 batches and of 4 million records. Generated and damaged inputs ran for three minutes. The library's pairing, window, amount limits and totals showed no fault.

### Bugs, all fixed
1. **A batch that was put away in a subfolder was sent again.** After batch 0001 was packed as archive/0001.tgz, or moved into an archive folder that was a link to another disk, the next run reversed the same 100.00 again. It should have stopped, as README.md and NOTES.md said.
2. **A request was carried out twice under two spellings of its id.** Request 007, for 30.00, was listed in rejected.csv as `'007`, and was paid again when that file was given as the requests. So was R1 with a no-break space after it. Such a space also hid one of two originals with the same trace number, so the other was reversed.
3. **The report left ids such as JAN-07 and MAR12 unmarked,** though NOTES.md said that it marks all that a spreadsheet would change. A spreadsheet takes those for dates.

README.md also called it proved that a batch reads back the same, but a reader that dropped every record met all the claims. That's now proved.

### For the owner to decide
The owner has since decided these. README.md and NOTES.md say what holds today.

Each of these was tried, and can send money that shouldn't be sent. They're worst first.

| What was tried | What happened | The alternative |
|-|-|-|
| The newest batch was moved out of the folder, or packed as batch-0001.tgz | Its reversals were made again, with no warning | Record the newest number outside the batch. Withdrawing one would then take a deliberate second step |
| The requests were cut off at `R1,1,`, before the amount 30.00 | The whole 100.00 was reversed | Ask for a word such as `full`, or for a count of the rows |
| After a batch dated February 1 rejected a request as too late, a run was given `--date 2027-01-07` | The request was carried out | Refuse a date before today's, or before the last batch's |
| A fully reversed original's trace number changed by a leading zero in both files, as a spreadsheet can do, and a new request named it | It was reversed in full again | Require one length for trace numbers, if the bank has one |
| A folder's only batch lost its checksum, and had its id and trace number changed | The money was reversed again. The warning came after the batch was saved | Refuse a folder with no checksums, unless an option allows it |
| The calendar had only 2026's holidays | A batch was dated on January 18, 2027, a holiday | Require the calendar to cover the window |

These only stop a run or reject a request, so they were left, and NOTES.md now gives them: a subfolder called 2026, two extra columns with one name, and a reused trace number.

Batches from before this review may hold an id with a ' or an invisible character, from bug 2. Look for any, since that request may have been paid twice, and would look new if it came again without the mark.

## 2027-01-07, second review: the bank file and the lost zero
Tried on the built program: odd headers, amounts, dates, names and options; files that were cut short or piped in; the report given back as requests; links and odd names for the folder and in it; withdrawals; 40 runs at once; 300 kills during a run with `--ach`; the largest totals; and 2 million records, which took 14 s for two runs. Some 23,000 generated runs, with withdrawals and lost zeros, agreed with a model that was written for this review, and so did every byte of their 6,113 bank files.

### Bugs
None was found that loses data or gives a wrong batch. There's one small one.

1. **A folder that's given as `sent/.` is refused.** With sound inputs and an empty folder, the run should save batch 0001, as it does for `sent`, `sent/./`, or `.` from inside. It exits 2 with `(an invalid path, such as one with a name that's empty, . or .., or contains a slash): the path or the operation is invalid`, which doesn't say which path. Nothing is written.

### For the owner to decide
Each of these was tried. They're worst first. The withdrawn batch, the mangled account, the missing warning and the ditto marks have since been fixed.

| What was tried | What happened | The alternative |
|-|-|-|
| Batch 0002, for 30.00 of a 100.00 original, was withdrawn and replaced by one for all 100.00. The replacement was moved away, the run said to put 0002 back, and the withdrawn one was put back by mistake | Its checksum passed, and a request for 70.00 was carried out with no warning. So 170.00 is sent | Keep the newest checksum in `latest.txt`, with the number |
| Without `--ach`, a fully reversed original came back in both files as `1.1E+13`, `11000010000001.00` or `'011000010000001`, or with two zeros lost, and a new request named it | It was reversed in full again, with no warning. README.md says that a trace number that lost two zeros has to be retyped, but only `--ach` enforces that | Warn of any trace number that isn't 15 digits, or give `bad_trace` in every run |
| An account was `1.23457E+11`, as a spreadsheet saves a long number, or `'0042` or `N/A` | It was accepted for `batch.ach`, with no warning | Give `bad_account` unless it's only letters, digits, hyphens and spaces |
| Account 0042 was 42, while the trace number was whole or didn't begin with 0 | The reversal went to 42, with no warning. Without `--ach`, so did one to a routing number of eight digits | Warn of any routing number of eight digits too. That catches some of these files |
| An original had lost its zero, and `latest.txt` couldn't be written | The run exited 3 and said to keep the batch. Its `batch.ach` went to account 42, and there was no warning about accounts | Warn whenever the batch is saved. This is the open question in NOTES.md |
| A request for 30.00 came again, with its id 007 as 7, R1 as r1, or Büro with its accent as a separate character | It was paid again | Stop at an id that differs from a used one only in those ways |
| Two requests in a row had a ditto mark, `"`, as their note | CSV takes the two marks for one quoted cell, so the second request was in neither the batch nor the report | Stop at a line break inside a cell of the requests |
| On January 4, 2027, the calendar had only 2027's holidays, and the original was dated December 24 | Christmas counted as a business day, so a request on its last day was rejected as `window_closed` | Require a row in each year that the window reaches |
| A run lacked `--ach`, and was made again with it | The second batch had no records and no bank file, and the first still counted as sent. With both removed, neither `--withdrawn 1` nor `--withdrawn 2` was allowed | Let `--withdrawn` take several batches, or say in README.md how to set `latest.txt` by hand |
| The originals also listed an entry of an earlier `batch.ach`, under the number that ends its line | That number, 011000010000001, was also its original's, as in README.md's example. So the next request got `several_originals` | Ask the bank whether the sequence needs a range of its own |

The gaps that the owner has already accepted behave as README.md and NOTES.md say: an older copy of the folder, a `latest.txt` that's lost with its batch, a holiday that isn't listed, 30.00 cut to 3, a longer `--window` and a reused trace number.

Not tried: a folder that several machines share. `stet doc io.lock` says that on NFS and SMB, a lock on a folder may only keep out runs on the same machine.

## 2027-01-07, third review: shared folders, changes during a run, and the limits
Tried on the built program, where the second review hadn't looked: a folder that was swapped, removed or changed during a run; what a killed save leaves behind, under other modes and another owner; names that aren't UTF-8, pipes and looping links in the folder; a closed or full output; a limit on file size; 16,384 columns and a million blank rows; a million requests for one original; and a folder from the release before the lost zero. The limits held at full size: 9 million reversals of 10 billion each took 27 s and 8.4 GiB, their 1.6 GB batch read back, and sequence 9999999 was the last that a bank file took. README.md's release command and bank file are right, and its library example compiles.

### Bugs
None was found that loses data or reverses too much. They're worst first.

1. **After one person's run is killed while it saves, nobody else can save a batch.** A run in a folder that a group shares (mode 2775) got SIGTERM during its save. What it left, `sent/.partial-tree-of-0001`, was then given to another owner by `chown`, to stand for a colleague's run. The next run should save batch 0001, since README.md expects several people to use the folder, and says only to look for a new batch after a crash and run it again. It exits 3 with `saving batch 0001: it's busy`, though nothing is running, and does so even when the leftover is 30 days old. The message doesn't name the hidden folder, which only its owner or root can open. Runs work again once that's removed, but windows can close in the meantime.
2. **A batch that's withdrawn during a run isn't noticed.** With batch 0001 saved, a run was started, and 0001 was moved out of the folder before that run had saved anything. It should stop, by rule 7 of NOTES.md. It saved 0002, with a bank file whose modifier and sequence count the withdrawn batch, set `latest.txt` to 0002 and exited 0. Later runs stop at the gap, `--withdrawn 1` is refused, and the advice is to put back 0001, which would then count as sent. It happened in about half of 80 tries, but the move has to fall within the run: 4 ms for 100 requests, and 2 s for 600,000.
3. **Some links that don't lead out of the folder stop the run.** NOTES.md says that these are ignored. A link to itself, as `ln -s latest sent/` makes, exits 2 with `sent/latest: the path or the operation is invalid`, and one to `latest.txt/x` with `it isn't a folder`. A link to `../sent/0001` is said to lead out, after a paragraph about editing package.stet. Nothing is written.

### For the owner to decide
Each of these was tried. The first four exit 0 with no warning, and they're worst first. The ditto marks and the amount that's one cell off have since been fixed.

| What was tried | What happened | The alternative |
|-|-|-|
| Two originals in a row had a bare ditto mark, `"`, as their name. The first was 5.00 from account 111, and the second 900.00 from account 222. A request asked for the whole of the first | CSV takes the two rows for one, with the first's trace number and account and the second's amount. So `batch.ach` credited 900.00 to account 111. Such marks also hid one of two originals with the same trace number, and a holiday, on which a batch was then dated | Stop at a line break inside a cell of any input. The second review suggested that for the requests alone, which wouldn't catch these |
| The originals had an extra column called `id`, and were given as the requests too | Every original was reversed in full | Stop if the requests are the same file as the originals, or have a `direction` column |
| A request's 30 was one cell off, in a column with no name, or in one called `Amount` beside a blank `amount` | The whole 100.00 was reversed | Stop at text in a column with no name, and at names that differ only in case |
| The run was given `sent/january`, an empty subfolder, in place of `sent` | It saved a new batch 0001, and paid a request again. README.md says to use the same folder, but any empty one passes for a first run | Need an option, such as `--first`, to start a folder |
| The originals had the name José in Windows-1252, as Excel's plain CSV saves it | The run stopped with `it isn't UTF-8 text`, and no line number. README.md doesn't say that the files have to be UTF-8 | Say so there, and to save as CSV UTF-8 |

Not tried: a run as a second user, or from a second machine.
