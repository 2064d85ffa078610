# Reviews

## 2027-01-07, at a8f69ef

One small bug, and none in the arithmetic, the rounding or the storage.

### What I tried
- 600 random histories of 45 steps through the built program, against a model of my own. They had every kind of line but `rename`, and crossed year ends. Every payslip, dry run, refusal, outstanding row, yearly total and `verify` figure agreed.
- The edges of `round`, amounts, rates and the calendar. A byte-order mark, names in other scripts, deductions called `net` and `gross`, and `history` piped into `apply`.
- Files cut short, links to the books and inside them, books inside books, books moved during a correction, a full or closed output, and twelve repayments or four closes at once.
- 50,000 employees over two years, with a correction of every month that was killed twice and resumed, and then 3,000 more entries. No command that I timed took over 6 s or 700 MB.

### Bug: a deduction with a Turkish name can be started again in capitals, and is charged twice
```sh
payroll books init 2026-01
payroll books apply - --label Staff <<END
new deduction sağlık 2026-01 monthly 0:10%
employee ann Ann Lee
salary ann 2026-01 3000
END
echo "new deduction SAĞLIK 2026-01 monthly 0:10%" | payroll books apply - --label Again
payroll books close 2026-01
payroll books payslips 2026-01
```
**Right answer:** `Again` is refused with exit code 1, and Ann is paid 2700.00. SAĞLIK is sağlık ("health") in capitals, and NOTES.md says that a deduction is refused "if its name differs from another's only in capitals". That's what happens to `IMPÔT` after `impôt`.

**What it did:** It recorded `Again`. The payslip takes 300.00 for `SAĞLIK` and 300.00 for `sağlık`, and pays 2400.00. `İŞSİZLİK` after `işsizlik` does the same. It needs a `new deduction` line, but the program suggests one: a plain `deduction SAĞLIK …` is refused with `there's no deduction SAĞLIK: write "new deduction" to start one`.

### For the owner to decide
These are as README.md or NOTES.md says, but could hurt someone. I tried each. In the first three, Ann's net pay is 1875.41.
1. **A mistake that's put right can cancel a write-off, and take the debt from the next payslip.** Ann has 800.00 written off. A backdated bonus of 800 is entered for her by mistake, and set back to 0 before the next close. That payslip pays 1075.41, since the bonus reversed the write-off and nothing restored it. Should taking back the back pay restore it?
2. **Under `round 5`, a write-off means coins for as long as it stands.** With 0.01 written off, her later payslips are paid to the cent. This is an open question in NOTES.md.
3. **Under `round 5`, limits mean coins, even with no debt.** While she pays back a debt by `installment ann 100`, she gets 1775.41, which is NOTES.md's other open question. But she also gets 1875.41 when she owes nothing, under `installment ann 0` (which stays after a debt is cleared) or `protect 100%`. And under `protect 1%`, the ticket's 3.20 is paid as 3.20, and not as 0.00. Should the limits hold back rounding for someone who owes nothing?
4. **A name that only a person would take for the same still starts a second deduction,** on a `new deduction` line. Examples are `ΦΟΡΟΣ` after `φόρος`, since Greek drops its accents in capitals, and `tax` with a Cyrillic а. Both are then charged.
5. **`resume` finishes an older program's entry without today's check on names.** A staged `deduction taxx …`, which I wrote by hand in the older form, started a second tax and left Ann owing 420.00.
6. **Anything kept in `staged-entry/` is deleted by the next entry, without a word.** I lost a second set of books that I'd started there. README.md does say to keep nothing else in the folder.

The owner has already accepted two more, which are unchanged. If the newest close's folder is lost, `verify` passes and that month can be paid again with other figures. And a cut can't be seen if the input still ends in a line break, which includes a file that was cut in mid-line and then piped through `grep`.

## 2027-01-07, at 61992a7

No new bug. The code is as it was for the review above, so its bug and its six gaps still stand.

### What I tried
- Real faults in the built program: a kill or an error at each of its file calls in turn, during `init`, `apply`, `close`, `resume`, `discard` and three reports. In 2,787 runs, no entry was torn, no wrong answer came with exit code 0, and repeating the command always gave the same books, byte for byte.
- 300 random histories that began in the first version of the program, and passed through two later ones to today's, with 690 entries killed in one version and finished by the next. Payslips and reports matched books that today's program kept alone. They had 2,703 `rename` lines, and every payslip kept the name that it had at its close.
- Odd command lines and paths, such as `--label --dry-run`, and names that aren't UTF-8. IDs with quotes or dashes, a signal while reading a slow pipe, closed standard streams, stray files in the books, and a missing entry.
- 6,115 pairs of deduction names that differ in one letter's case or encoding. Only the Turkish ı, which is the bug above, got through.
- 50,000 employees with four corrections of 26 months outstanding at once, which made a 574 MB file of payslips. The slowest command took 21 s, and the largest 2.5 GB. Also 200 employees over twenty years, with 1,200 backdated salaries.

### For the owner to decide
These are as README.md or NOTES.md says, but could hurt someone. I tried each. Ann earns 3000 a month, and 2400.00 after tax.
1. **A leaver is paid again when a raise that was entered ahead comes due.** After `salary ann 2026-06 3500`, she leaves by `salary ann 2026-04 0`. She gets no payslip in April or May, and then June's pays her 2800.00. It takes `cancel salary ann 2026-06` to stop it. Should a salary of 0 warn of a later one?
2. **Books that open in mid-year give the tax-free band, and take up to the cap, a second time.** With tax at `yearly 12000:20%` and a pension at `monthly 0:5% cap 900`, books that open in July take 1200.00 and 900.00 from her by December. Books that open in January take 3600.00 and 0.00 for the same six months. No line sets the year so far, so a client who joins in July needs books from January. Should README.md say so?
3. **An employee's ID isn't checked for a second spelling, as a deduction's name is.** `employee Ann Ann Lee` is accepted beside `ann`, and so is `ann` with a zero-width space after it. With a salary for that one from January, April had two payslips that both read `Ann Lee (ann)`, for 2400.00 and 10600.00.
4. **A second bonus in a month replaces the first.** With `bonus ann 2026-04 1000` in one entry and `bonus ann 2026-04 200` in another, her gross pay is 3200.00. Should `apply` say that it replaced a figure?
5. **No report mentions an interrupted correction.** While one that raises her to 5000 from February is staged, `outstanding` says `Nothing is outstanding.`, and `verify` and `history` show no sign of it. A `--dry-run` of `salary ann 2026-02 4000` says that it would add 1600.00, though it can't be applied yet, and after `resume` it says -1600.00.
6. **A repayment that crosses with a payslip can't be recorded.** She owes 800.00 and sends it back, but the close takes it from her pay first. `repayment ann 800` is then refused with `ann owes only 0.00`, so the books can't show that she has paid twice.
7. **A mistyped year is accepted.** `salary ann 2062-02 5000`, meant for 2026, corrects nothing. The only sign is that `apply` says `records`, and not `corrects`.

Two smaller things. When a backup brings back the staged copy of a committed entry, `close` and `resume` say that the books are damaged, while `verify` passes, and nothing says that `discard` is the cure. And `tax` followed by a blank Braille cell (U+2800) is one more name for gap 4 of the review above.
