# Notes

## Rules that must always hold
1. Each reversal pairs with exactly one original, and goes to the same account in the opposite direction. A request that matches none, or several, is rejected.
2. No more is reversed than the original's amount, counting every batch, and no request is carried out twice.
3. Nothing is reversed outside its window, which counts business days and skips weekends and holidays.
4. A batch's control totals equal the sums of its records.
5. No row of an input is hidden inside another row, and no request is lost: it's in the batch, or it's in the report with a true reason.
6. While `latest.txt` names a batch that's missing, no run saves a batch, unless it's told that this very batch was withdrawn. While that file is as the last successful run left it, no batch with other records passes for the one that it names.
7. A crash never damages `latest.txt`, or moves it on to a batch that wasn't saved.
8. A new batch is never dated before the one that it follows.
9. With `--ach`, no record is saved without its bank file, even after a crash. That file carries each of its batch's records exactly once, with its routing number, account, direction and amount intact, and no others. Its totals are true.
10. Whatever the input, every line of a bank file is 94 printable ASCII characters, and its accounts have only letters, digits, hyphens and spaces.
11. A request gets the same answer whether or not its trace number, or its original's, has lost its zero. One has lost it if it's exactly 14 digits, and the first isn't 0. No zero is ever added to any other trace number, or to any other cell.

## Other rules

### Requests
- Requests are taken in the order of their file. One that doesn't fit in what's left is rejected whole, and never reduced. So a blank amount is rejected once part of the original has been reversed.
- The id of a rejected request may be used again, so that the request can be corrected.
- Originals that share a trace number are all unusable, even if they're identical, only one is in the window, or only one has lost its zero.
- Trace numbers are taken never to be reused. If a new original has the trace number of one that an earlier batch reversed, that reversal counts against it.
- The day after an original's date is the first that can count. An original that's dated on a weekend or a holiday is accepted.
- One window length applies to a whole batch. Batches don't record theirs, so a longer `--window` may reopen a window that had closed.

### Input files
- Every cell and heading loses the spaces and tabs around it, even in quotes. So ` checking` counts as exactly `checking`, and a cell or a heading with nothing else in it is blank.
- A row that can't be read, in any file, stops the run. That includes an amount with a fraction of a cent, and an original whose amount isn't positive or whose `routing` or `account` is blank. A blank `account_type` or `class` only rejects the requests for that original, with `--ach`.
- A trace number or an id that has a no-break space or an invisible character stops the run, and so does an id that still has the report's ' on it.
- A file in which two columns have the same name is refused, even if they're extra ones.
- A calendar that lists a weekend or a holiday as a business day is refused.

### The folder
- A folder that's given as `sent/.` is refused, though `sent`, `sent/` and `sent/./` work.
- At the top of the folder, any name that's all digits is taken for a batch. So a subfolder called 2026 stops the run, as a gap in the numbers does. The message names it, and the first batch that isn't there.
- A run stops at anything in the folder that may be a misplaced batch: a `batch.json` at any depth other than those of the numbered batches, or a name that starts with the number that the run would take, such as 0002.zip or archive/0002.zip. In a subfolder, a .csv file or a longer number doesn't count.
- A run also stops at a subfolder that it can't look into, and at a link that leads out of the folder, goes out and back in, loops, or treats a file as a folder. Other files, folders and links are ignored.
- The number in `latest.txt` needs no leading zeros, and may have spaces or line breaks around it. The run stops if it's 0, if anything follows it but a space and a whole checksum, or if the file is a link to nothing. The checksum is compared even if the file is behind. A run never writes it through a link, and exits 3 instead.

### Output
- A run that accepts no request still saves a batch, with no records. That uses up one of its date's modifiers. It needs no bank file, so it's saved even when the modifiers have run out.
- Any original that lost its zero causes the warning about account numbers, even if no request names it or the batch has no records. A save that fails gives the warning if it leaves its batch in the folder, or if the run can't tell whether it did.
- The report puts a ' before any id or trace number that a spreadsheet might change or run as a formula. That includes all that have a digit, except plain numbers of up to 11 digits.
- In a bank file's names, the marks that are dropped are those of all three Unicode categories, Mn, Mc and Me. Each other character of the NFD form that isn't printable ASCII becomes one `?`, and the name is cut after that.
