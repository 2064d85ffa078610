# Notes

## Rules that must always hold
1. A payslip that has been issued never changes.
2. For each employee, what was paid, less what stands repaid and written off, plus what's outstanding, equals the recalculated pay, to the cent, however many corrections overlap. Each month's gross pay and each of its deductions add up to their recalculation too, over the payslips and the outstanding lines that name that month.
3. Yearly totals never mix months from before and after a correction.
4. No deduction takes more once its yearly cap is reached, and deductions never come to more than the month's pay.
5. No payslip pays less than nothing, or less than the protected share of its month's net pay, or takes more than the installment from that pay.
6. Rounding moves what a payslip pays by less than one unit, and no one gains or loses a cent by it: every odd amount is outstanding until a later payslip settles it.
7. No one is owed money while a write-off stands for them.
8. A correction that the next entry takes back, before a close, changes neither what's paid nor what stands written off. That's unless one of the two entries has a `repayment` or `write-off` line for that employee.
9. Every change in a file takes effect, or the whole file is refused. No part of a line that was cut short is ever applied.
10. No one is charged a deduction that wasn't started by a `new deduction` line, or in the books already.
11. No file stops someone's pay while an older salary would restart it, unless it repeats that salary. That includes a `cancel salary` that lets an earlier 0 carry on.
12. No one is added under a second spelling of an ID.
13. A correction that's killed, or loses power, has happened completely or not at all. It can be resumed, and is never applied twice. `discard` never says that it dropped an entry that was committed.
14. Nothing is changed or removed in a folder that holds someone else's files and no books.

## Other rules that a user would notice

### Pay and deductions
- Pay is by whole calendar months, in one currency. For part of a month, set that month's salary.
- The clock isn't consulted, so a month can be closed early.
- Every deduction applies to every employee, and is worked out on gross pay.
- Yearly bands aren't spread over the months, so a tax-free band is used up first.
- A deduction is rounded to the nearest cent, with a half going up. Yearly bands round the running total, so rounding doesn't build up.
- If a month's pay runs out before every deduction is taken in full, the shortfall isn't collected later.
- A rule that begins during a year applies to pay from that month on, and its bands and cap count the running totals so far. A cap that's lowered below what has been taken refunds nothing.
- Back pay belongs to the year of the month that it corrects, under that year's bands and caps, even if it's paid in the next. So a payslip's year to date includes corrections to its own year, and not those to earlier years.

### Files of changes
- A file is refused if it sets the same thing twice.
- A change that's dated before the books' first month is refused, since its back pay couldn't be worked out.
- A missing last line break is reported before anything else that's wrong with a file, even if it isn't UTF-8.
- To repeat the salary that follows a 0, a file may give it any amount above 0.
- A deduction's name is checked for a second spelling on a plain `deduction` line too. A name whose rules have all been canceled doesn't count as the first spelling. An ID counts for good, even if that employee has left or was never paid.

### Overpayments and rounding
- The protected share and an installment apply from the next close, to old debts as well as new ones.
- An installment can be set for someone who owes nothing, and stays after a debt is cleared.
- An undoing is measured against what stood before its file, so it comes before any reversal that the same file causes, and doesn't make that reversal final.
- If an employee's undoing and their positive amount are both too large, the refusal is about the undoing.
- A repayment is never reversed. If a correction shows that the money wasn't owed, the next payslip pays it back.
- Odd change counts as taken from the month's pay, so the protected share or an installment can stop rounding even if the employee owes nothing.
- Odd change lowers the most that can be repaid or written off.

### Payslips and reports
- Each correction keeps its own adjustment lines, even where a later one cancels it.
- Someone with no pay gets a payslip only if they have an adjustment, an overpayment, odd change, or a row for a repayment or a write-off. So a leaver who was overpaid gets one for 0.00 every month, up to the one that shows the debt settled.
- The total of a `--dry-run` is what its own rows add, and leaves out what was outstanding already.
- `verify` keeps its columns `repaid` and `written off` even if every such line has been undone.

### Interrupted entries
- A report that's refused still names a staged entry, before its refusal. A `--dry-run` whose file can't be read or understood doesn't, since it never opens the books.
- `discard` says that it dropped the interrupted entry even if it found only a leftover of one, or one that's damaged. When it clears the staged copy of a committed entry, it says that nothing was dropped. It knows such a copy by the checksum in its entry.jsonl.

### Books from older versions
- A deduction that a plain `deduction` line started counts as being in the books.
- Books that have two spellings of a deduction charge both until one is canceled. Books that have two spellings of an ID keep both.
- The entries since the last close restore write-offs, whichever version made them. If one of them went on to write off that debt again, or to record its repayment, it reverses as much of the write-off, and that's final.
