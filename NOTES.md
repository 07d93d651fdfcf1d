# Notes

## Open questions
Each of these has a decision that the owner may want to change.
- **Should a run warn about accounts if it can't tell whether it saved its batch?** It does. That takes a save that fails with its outcome unknown, and then a disk that won't say whether the batch is there. So such a run may warn with no batch.

## Rules that must always hold
1. Each reversal pairs with exactly one original. A request that matches none, or several, is rejected.
2. A reversal goes to the same account as its original, in the opposite direction.
3. No more is reversed than the original's amount, counting every batch, and no request is carried out twice.
4. Nothing is reversed outside its window, which counts business days and skips weekends and holidays.
5. A batch's control totals equal the sums of its records.
6. No request is lost: it's in the batch, or it's in the report with a true reason.
7. While `latest.txt` names a batch that's missing, no run saves a batch, unless it's told that this very batch was withdrawn.
8. A crash never damages `latest.txt`, or moves it on to a batch that wasn't saved.
9. A new batch is never dated before the one that it follows.
10. A bank file carries each of its batch's records exactly once, with its routing number, account, direction and amount intact, and no others. Its totals are true.
11. Every line of a bank file is 94 printable ASCII characters, whatever the input.
12. With `--ach`, no record is saved without its bank file, even after a crash.
13. A request gets the same answer whether or not its trace number, or its original's, has lost its zero. One has lost it if it's exactly 14 digits, and the first isn't 0.
14. No zero is ever added to any other trace number, or to any other cell.
15. No row of an input is ever hidden inside another row.
16. While `latest.txt` is as the last successful run left it, no batch with other records passes for the one that it names.
17. No bank file has an account with anything but letters, digits, hyphens and spaces.

## Other rules
- Requests are taken in the order of their file. One that doesn't fit in what's left is rejected whole, and never reduced.
- A blank amount means the whole original, so it's rejected once part of that has been reversed.
- One window length applies to a whole batch. Batches don't record theirs, so a longer `--window` may reopen a window that had closed.
- Requests that end in the amount's comma, with nothing after it but spaces or tabs, count as cut short.
- Trace numbers are taken never to be reused. If a new original has the trace number of one that an earlier batch reversed, that reversal counts against it.
- The id of a rejected request may be used again, so that the request can be corrected.
- Earlier releases saved trace numbers without their lost zero. Such a record counts against the original with all 15 digits, as rule 3 needs, and its batch is never rewritten.
- Any original that lost its zero causes the warning about account numbers, even if no request names it or the batch has no records.
- A save that fails but leaves its batch in the folder counts as saved, for that warning.
- Every cell of every input loses the spaces and tabs around it, even in quotes. So ` checking` counts as exactly `checking`.
- Trace numbers and ids are compared as text, once a trace number has its lost zero back. So 007 isn't 7. One that has a no-break space or an invisible character stops the run, and so does an id that still has the report's ' on it.
- Originals that share a trace number are all unusable, even if they're identical, only one is in the window, or only one has lost its zero.
- The day after an original's date is the first that can count. An original that's dated on a weekend or a holiday is accepted.
- A row that can't be read, in any file, stops the run before anything is written. So does an original whose amount isn't positive, or an amount with a fraction of a cent.
- A calendar that lists a weekend or a holiday as a business day is refused.
- A file in which two columns have the same name is refused, even if they're extra ones.
- A column whose heading is only spaces and tabs has no name, and such a cell is blank.
- At the top of the batch folder, any name that's all digits is taken for a batch. So a subfolder called 2026 stops the run, as a gap in the numbers does. The message names it, and the first batch that isn't there.
- A run stops at anything in the batch folder that may be a misplaced batch: a `batch.json` at any depth other than those of the numbered batches, or a name that starts with the number that the run would take, such as 0002.zip or archive/0002.zip. In a subfolder, a .csv file or a longer number doesn't count.
- A run also stops at a subfolder that it can't look into, and at a link that leads out of the batch folder. Other files and folders are ignored.
- In `latest.txt`, anything after the number but a space and a whole checksum stops the run. The checksum is compared even if `latest.txt` is behind.
- The number in `latest.txt` needs no leading zeros, and may have spaces or line breaks around it. 0 isn't a batch's number, so it stops the run, and so does a `latest.txt` that's a link to nothing. A run never writes it through a link, and exits 3 instead.
- A run that accepts no request still saves a batch, with no records.
- The report puts a ' before any id or trace number that a spreadsheet might change or run as a formula. That includes all that have a digit, except plain numbers of up to 11 digits.
- With `--ach`, a blank `account_type` or `class` only rejects the requests for that original. A blank `routing` or `account` is a row that can't be read.
- A batch with no records takes a place among those of its date, so it uses up a modifier. It needs no bank file, so it's saved even when the modifiers have run out.
- In a name, the marks that are dropped are those of all three Unicode categories, Mn, Mc and Me. Each other character of the NFD form that isn't printable ASCII becomes one `?`, and the name is cut after that.
