# Reviews

## 2027-01-07, at a8f69ef

One small bug, and none in the arithmetic, the rounding or the storage.

### What I tried
- 600 random histories of 45 steps through the built program, against a model of my own. They had every kind of line but `rename`, and crossed year ends. Every payslip, dry run, refusal, outstanding row, yearly total and `verify` figure agreed.
- The edges of `round`, amounts, rates and the calendar. A byte-order mark, names in other scripts, deductions called `net` and `gross`, and `history` piped into `apply`.
- Files cut short, links to the books and inside them, books inside books, books moved during a correction, a full or closed output, and twelve repayments or four closes at once.
- 50,000 employees over two years, with a correction of every month that was killed twice and resumed, and then 3,000 more entries. No command that I timed took over 6 s or 700 MB.

### Bug: a deduction with a Turkish name can be started again in capitals, and is charged twice
```sh
payroll books init 2026-01
payroll books apply - --label Staff <<END
new deduction sağlık 2026-01 monthly 0:10%
employee ann Ann Lee
salary ann 2026-01 3000
END
echo "new deduction SAĞLIK 2026-01 monthly 0:10%" | payroll books apply - --label Again
payroll books close 2026-01
payroll books payslips 2026-01
```
**Right answer:** `Again` is refused with exit code 1, and Ann is paid 2700.00. SAĞLIK is sağlık ("health") in capitals, and NOTES.md says that a deduction is refused "if its name differs from another's only in capitals". That's what happens to `IMPÔT` after `impôt`.

**What it did:** It recorded `Again`. The payslip takes 300.00 for `SAĞLIK` and 300.00 for `sağlık`, and pays 2400.00. `İŞSİZLİK` after `işsizlik` does the same. It needs a `new deduction` line, but the program suggests one: a plain `deduction SAĞLIK …` is refused with `there's no deduction SAĞLIK: write "new deduction" to start one`.

### For the owner to decide
These are as README.md or NOTES.md says, but could hurt someone. I tried each. In the first three, Ann's net pay is 1875.41.
1. **A mistake that's put right can cancel a write-off, and take the debt from the next payslip.** Ann has 800.00 written off. A backdated bonus of 800 is entered for her by mistake, and set back to 0 before the next close. That payslip pays 1075.41, since the bonus reversed the write-off and nothing restored it. Should taking back the back pay restore it?
2. **Under `round 5`, a write-off means coins for as long as it stands.** With 0.01 written off, her later payslips are paid to the cent. This is an open question in NOTES.md.
3. **Under `round 5`, limits mean coins, even with no debt.** While she pays back a debt by `installment ann 100`, she gets 1775.41, which is NOTES.md's other open question. But she also gets 1875.41 when she owes nothing, under `installment ann 0` (which stays after a debt is cleared) or `protect 100%`. And under `protect 1%`, the ticket's 3.20 is paid as 3.20, and not as 0.00. Should the limits hold back rounding for someone who owes nothing?
4. **A name that only a person would take for the same still starts a second deduction,** on a `new deduction` line. Examples are `ΦΟΡΟΣ` after `φόρος`, since Greek drops its accents in capitals, and `tax` with a Cyrillic а. Both are then charged.
5. **`resume` finishes an older program's entry without today's check on names.** A staged `deduction taxx …`, which I wrote by hand in the older form, started a second tax and left Ann owing 420.00.
6. **Anything kept in `staged-entry/` is deleted by the next entry, without a word.** I lost a second set of books that I'd started there. README.md does say to keep nothing else in the folder.

The owner has already accepted two more, which are unchanged. If the newest close's folder is lost, `verify` passes and that month can be paid again with other figures. And a cut can't be seen if the input still ends in a line break, which includes a file that was cut in mid-line and then piped through `grep`.
