# Notes

## Open questions
- **Should canceling someone's first salary be refused if they have a later one?** It's accepted, since no 0 is involved and their pay then only starts later. But a hire who never comes, and whose raise was entered ahead, is paid from that raise unless it's canceled too.

## Rules that must always hold
1. A payslip that has been issued never changes.
2. For each employee, what was paid, less what stands repaid and written off, plus what's outstanding, equals the recalculated pay, to the cent, however many corrections overlap. Each month's gross pay and each of its deductions add up to their recalculation too, over the payslips and the outstanding lines that name that month.
3. Yearly totals never mix months from before and after a correction.
4. A correction that's killed, or loses power, has happened completely or not at all. It can be resumed, and is never applied twice.
5. No deduction takes more once its yearly cap is reached, and deductions never come to more than the month's pay.
6. No payslip pays less than nothing.
7. Every change in a file takes effect, or the whole file is refused.
8. Nothing is changed or removed in a folder that holds someone else's files and no books.
9. `discard` never says that it dropped an entry that was committed.
10. No one is charged a deduction that wasn't started by a `new deduction` line, or in the books already.
11. No part of a line that was cut short is ever applied.
12. No payslip pays less than the protected share of its month's net pay, or takes more than the installment from that pay.
13. No one is owed money while a write-off stands for them.
14. Rounding moves what a payslip pays by less than one unit.
15. No one gains or loses a cent by rounding: every odd amount is outstanding until a later payslip settles it.
16. A correction that the next entry takes back, before a close, changes neither what's paid nor what stands written off. That's unless one of the two entries has a `repayment` or `write-off` line for that employee.
17. No file stops someone's pay while an older salary would restart it, unless it repeats that salary. That includes a `cancel salary` that lets an earlier 0 carry on.
18. No one is added under a second spelling of an ID.

## Other rules that a user would notice
- Pay is by whole calendar months, in one currency. For part of a month, set that month's salary.
- The year begins in January. Books that open later in a year start its running totals at zero.
- Each deduction says what its bands measure: the month's pay, or the year's pay so far. Yearly bands aren't spread over the months, so a tax-free band is used up first.
- A deduction is rounded to the nearest cent, with a half going up. Yearly bands round the running total, so rounding doesn't build up.
- Every deduction applies to every employee, and is worked out on gross pay.
- Deductions are taken in the order in which their names were first recorded. If pay runs out, the later ones get what's left, and the shortfall isn't collected later.
- In older books, a plain `deduction` line may have started a deduction. It counts as there, and an entry with such a line that was interrupted is finished by `resume` or by the same command.
- On either kind of line, a deduction is refused if its name is a second spelling of another's. A name whose rules have all been canceled doesn't count as the other. Books that already have such a pair keep it until one is canceled.
- An ID counts as taken for good, even if that employee has left or was never paid. Books that already have two spellings of one keep both.
- A rule that begins during a year applies to pay from that month on, and its bands and cap count the running totals so far. A cap that's lowered below what has been taken refunds nothing.
- A change that's dated before the books' first month is refused, since its back pay couldn't be worked out.
- A salary of 0 is checked for a later one even if pay had stopped already. To repeat the later salary, the file may give it any amount above 0.
- A file of changes is refused if it sets the same thing twice, and is applied whole or not at all.
- A missing last line break is reported before anything else that's wrong with a file, even if it isn't UTF-8.
- Months are closed in order. The clock isn't consulted, so a month can be closed early.
- Each correction has its own adjustment lines, even where a later one cancels it or net pay stays the same.
- Back pay belongs to the year of the month that it corrects, under that year's bands and caps, even if it's paid in the next.
- The protected share and an installment apply from the next close, to old debts as well as new ones. They limit only what's taken from the month's own net pay, so back pay offsets a debt in full.
- An installment can be set for someone who owes nothing, and stays after a debt is cleared.
- A repayment or a write-off changes no gross pay, deduction, year to date or yearly total.
- An undoing is measured against what stood before its file, so it comes before any reversal that the same file causes. If an employee's undoing and their positive amount are both too large, the refusal is about the undoing.
- A repayment is never reversed. If a correction shows that the money wasn't owed, the next payslip pays it back.
- A reversal that comes after an undoing in the same entry isn't made final by that undoing, so a later entry can restore it.
- In older books, the entries since the last close restore write-offs too. If one of them went on to write off that debt again, or to record its repayment, it reverses as much of the write-off, and that's final.
- Odd change counts as taken from the month's pay. So a payslip that rounding would take past the protected share or the installment is paid to the cent, even if the employee owes nothing.
- Odd change lowers what an employee owes, and so the most that can be repaid or written off.
- The total of a `--dry-run` is what its own rows add, and leaves out what was outstanding already.
- `verify` keeps its columns `repaid` and `written off` even if every such line has been undone.
- A payslip's year to date includes corrections to its own year, and not those to earlier years.
- Someone with no pay gets a payslip only if they have an adjustment, an overpayment, odd change, or a row for a repayment or a write-off. So a leaver who was overpaid gets one for 0.00 every month, up to the one that shows the debt settled.
- A new name appears on later payslips only.
- The books don't notice that their newest entries have gone. If the latest close's folder is deleted, or an old backup is restored, `verify` passes, and that month can be closed and paid again with other figures.
- A report that's refused still names a staged entry, before its refusal. A `--dry-run` whose file can't be read or understood doesn't, since it never opens the books.
- `discard` says that it dropped the interrupted entry even if it found only a leftover of one, or one that's damaged. If a backup has brought back the staged copy of an entry that's committed, it clears that and says that nothing was dropped. It knows such a copy by the checksum in its entry.jsonl.
