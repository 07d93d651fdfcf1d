# Reviews

## 2027-01-07, independent review
Tried on the built program: odd amounts, dates, headers and ids; files that were cut short or piped in; the report given back as requests; some 25 ways to move, pack, link or damage a batch; 20 runs at once; kills during a run; and histories of 10,001 batches and of 4 million records. Generated and damaged inputs ran for three minutes. The library's pairing, window, amount limits and totals showed no fault.

### Bugs, all fixed
1. **A batch that was put away in a subfolder was sent again.** After batch 0001 was packed as archive/0001.tgz, or moved into an archive folder that was a link to another disk, the next run reversed the same 100.00 again. It should have stopped, as README.md and NOTES.md said.
2. **A request was carried out twice under two spellings of its id.** Request 007, for 30.00, was listed in rejected.csv as `'007`, and was paid again when that file was given as the requests. So was R1 with a no-break space after it. Such a space also hid one of two originals with the same trace number, so the other was reversed.
3. **The report left ids such as JAN-07 and MAR12 unmarked,** though NOTES.md said that it marks all that a spreadsheet would change. A spreadsheet takes those for dates.

README.md also called it proved that a batch reads back the same, but a reader that dropped every record met all the claims. That's now proved.

### For the owner to decide
The owner has since decided these. README.md and NOTES.md say what holds today.

Each of these was tried, and can send money that shouldn't be sent. They're worst first.

| What was tried | What happened | The alternative |
|-|-|-|
| The newest batch was moved out of the folder, or packed as batch-0001.tgz | Its reversals were made again, with no warning | Record the newest number outside the batch. Withdrawing one would then take a deliberate second step |
| The requests were cut off at `R1,1,`, before the amount 30.00 | The whole 100.00 was reversed | Ask for a word such as `full`, or for a count of the rows |
| After a batch dated February 1 rejected a request as too late, a run was given `--date 2027-01-07` | The request was carried out | Refuse a date before today's, or before the last batch's |
| A fully reversed original's trace number changed by a leading zero in both files, as a spreadsheet can do, and a new request named it | It was reversed in full again | Require one length for trace numbers, if the bank has one |
| A folder's only batch lost its checksum, and had its id and trace number changed | The money was reversed again. The warning came after the batch was saved | Refuse a folder with no checksums, unless an option allows it |
| The calendar had only 2026's holidays | A batch was dated on January 18, 2027, a holiday | Require the calendar to cover the window |

These only stop a run or reject a request, so they were left, and NOTES.md now gives them: a subfolder called 2026, two extra columns with one name, and a reused trace number.

Batches from before this review may hold an id with a ' or an invisible character, from bug 2. Look for any, since that request may have been paid twice, and would look new if it came again without the mark.
