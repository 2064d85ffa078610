# payroll

This program is for a payroll bureau that learns of a change after the payslips have gone out, such as a raise that should have started in March. It recalculates every month since then under your own deduction bands and yearly caps, and switches to the revised months together. Issued payslips stay as they are, and the differences become labeled lines on the next one. It runs on Linux.

## Try it

Build it with `stet build`, and copy tmp/main to a folder on your PATH under the name `payroll`.

Every command begins with the folder that holds the books, which is `books` here. The books are a series of numbered entries: one opens them, and each later one records some changes or closes a month. This example pays Ann until April, enters her March raise late, and prints her payslip for May. Run it in an empty folder.

```sh
payroll books init 2026-01
payroll books apply - --label "Staff and deductions" <<END
new deduction tax 2026-01 yearly 5000:20% 15000:40%
new deduction pension 2026-01 monthly 0:5% cap 900
employee ann Ann Lee
salary ann 2026-01 3000
END
for month in 01 02 03 04; do payroll books close 2026-$month; done

echo "salary ann 2026-03 5000" | payroll books apply - --label "March raise"
payroll books close 2026-05
payroll books payslips 2026-05
```

It prints this:

```text
Entry 1 opens the books from 2026-01.
Entry 2 records "Staff and deductions".
Entry 3 closes 2026-01.
Entry 4 closes 2026-02.
Entry 5 closes 2026-03.
Entry 6 closes 2026-04.
Entry 7 corrects 2026-03 to 2026-04 for "March raise".
Entry 8 closes 2026-05.
Ann Lee (ann)                           gross  pension      tax       net
Pay for 2026-05                       5000.00   100.00  2000.00   2900.00
Adjustment for 2026-03: March raise   2000.00   100.00   400.00   1500.00
Adjustment for 2026-04: March raise   2000.00   100.00   600.00   1300.00
PAID                                                              5700.00
Year to date                         21000.00   900.00  4400.00  15700.00
```

## Commands

| `payroll BOOKS …` | What it does |
|-|-|
| `init MONTH` | Starts books whose first month is MONTH, in a folder that's new or empty. |
| `apply FILE --label TEXT` | Records the changes in FILE, or in standard input for `-`, and corrects any closed months that they reach. A label can be used once. With `--dry-run`, it only prints the lines that they would add to the next payslips. |
| `close MONTH` | Issues the next month's payslips, with all that's outstanding. |
| `resume`, `discard` | Finishes or drops an `apply` or a `close` that was interrupted. Running the same command again finishes it too. Until then, no other entry can be made. `discard` says whether it dropped anything, and if it didn't, names the latest entry. |
| `payslips MONTH [EMPLOYEE]` | Prints payslips as they were issued. |
| `outstanding` | Prints what the next payslips will settle. |
| `totals YEAR` | Prints the year's corrected totals. |
| `verify` | Recalculates everything, and checks it against what was paid and what's outstanding: in cash, and for each month's gross pay and deductions. Once the books have a repayment or a write-off, it also shows what stands repaid and written off. |
| `history` | Lists the entries and their changes. |

An entry is *staged* while its files are being written, and counts only once it's *committed*. While an `apply` or a `close` is staged, whether interrupted or still running, `outstanding`, `totals`, `verify`, `history` and `--dry-run` add a line on standard error, such as `payroll: applying "March raise" is unfinished and isn't counted`. They don't wait for it. A staged entry that can't be read, or is a copy of a committed one, adds no line.

Repeating the command that made the latest entry succeeds and does nothing, so it's safe after a crash. The exit code is 1 for a refusal, 2 for a wrong command line, 3 for an error in reading or writing, and 4 for damaged books.

## Changes

`apply` reads a file of changes. Write one to a line, and end lines with LF or CR LF. A line that begins with `#` is a comment. Amounts go up to 9999999999.99.

The last line needs its line break too, even if it's a comment or only spaces. Without one the changes are refused, since they may have been cut short. A cut that falls exactly between two lines can't be seen, so the lines before it are applied.

| Line | Meaning |
|-|-|
| `employee ID NAME`, `rename ID NAME` | Adds an employee, or changes their name. Two people may have the same NAME. |
| `salary ID MONTH AMOUNT` | Sets monthly pay from MONTH until the next salary that's recorded for them. It's 0 for someone who leaves. |
| `bonus ID MONTH AMOUNT` | Sets that month's bonus, in place of any earlier figure. |
| `deduction NAME MONTH monthly\|yearly FROM:RATE% … [cap AMOUNT]` | Sets a deduction's rule from MONTH until its next one. Each rate applies from FROM up to the next band, measured on the month's pay or on the year's so far. The cap is yearly. NAME has to be in the books, or started earlier in the file. |
| `new deduction NAME MONTH …` | Starts a deduction, with its first rule. The rest of the line is as for `deduction`. NAME mustn't be there already, and a name stays even when all its rules are canceled. |
| `cancel salary ID MONTH`, `cancel deduction NAME MONTH` | Withdraws the one that begins in MONTH, so the one before it carries on. |
| `protect RATE%` | Protects that share of everyone's net pay for the month, rounded up to the cent. It's 0% until it's set. |
| `installment ID AMOUNT`, `cancel installment ID` | Sets or removes the most that one payslip takes back from the employee's net pay for the month. 0 pauses recovery. |
| `repayment ID AMOUNT` | Records money that the employee has sent back. |
| `write-off ID AMOUNT` | Records debt that you've stopped collecting. |
| `round AMOUNT` | Sets the unit that everyone is paid in from the next close, from 0.01 to 100.00. It's 0.01 until it's set, so `round 0.01` turns rounding off. |

A file may have one `protect` and one `round`, and for each employee one repayment, one write-off, and one installment or its cancellation.

**A salary of 0 may mean leaving or unpaid leave, so the file has to say which.** It's refused if, counting all its lines, the employee has a later salary above 0, and the file doesn't set the first such one. Cancel that salary for a leaver, or repeat it for someone who's coming back. The same goes for a `cancel salary` that lets an earlier 0 carry on in place of a salary above 0. A salary that's entered after the 0 isn't checked, so it does restart a leaver's pay.

**A new ID or deduction is refused if it's a second spelling of another,** in the books or in the same file. That's one that differs only in capitals, in how its letters are encoded, or in characters that don't show. For Turkish, i, ı, I and İ count as one letter. Other look-alikes are accepted, and are then paid or charged as well: `ΦΟΡΟΣ` after `φόρος`, say, or `tax` with a Cyrillic а.

## Overpayments

A close first adds up all that's outstanding, so back pay offsets a debt in full. If the employee still owes, the payslip takes the least of the debt, their installment, and the month's net pay above the protected share. The rest is `Overpayment carried forward`.

A repayment or a write-off lowers the debt at once, and has a row on the next payslip: `Repaid: LABEL` or `Written off: LABEL`. It changes no gross pay, deduction, year to date or yearly total. An employee's positive amounts in a file can't together exceed what they owe, counting the file's other lines. A negative AMOUNT undoes a mistake, up to what stands repaid, or written off. Zero is refused.

**Any back pay, however late, reverses a write-off before it's paid.** If a correction leaves someone owed money while a write-off stands, that entry reverses the write-off by what they're owed, or wholly if it's smaller, in a row `Write-off reversed: LABEL`. Only the rest is paid. That goes even for a bonus that's backdated years later, and has nothing to do with the debt.

A reversal becomes final at the next close, or at that employee's next `repayment` or `write-off` line, positive or negative. Until then, an entry that leaves them owing restores the write-off by what they owe, up to what was reversed and isn't restored yet, in a row `Write-off restored: LABEL`. So put a mistake right in a file that has no such line for them. Once a reversal is final, a debt that comes back is collected until it's written off again.

## Rounding

A payslip adds up what it would pay, and rounds that down to a multiple of the unit. With `round 5`, 1875.41 becomes 1875.00, and 3.20 becomes 0.00. The odd change is a negative row, `Rounding carried forward`. It's then outstanding, as `Rounding brought forward`, and is added up with the rest, so it offsets a debt as back pay does. It changes no gross pay, deduction, year to date or yearly total.

**A payslip is paid to the cent, and not rounded, if:**
- It has no gross pay for its own month. So a leaver gets the rest on one last payslip.
- Rounding would pay less than the protected share, or take more than the installment from the month's net pay. That's so whenever those limits leave part of a debt to carry forward.
- A write-off stands for the employee, however old, since they can't be owed money while it does.

## Limits

- Books that open in mid-year start their yearly bands and caps at zero, so a client who joins in July needs books from January.
- Canceling someone's first salary is accepted even if they have a later one, which then starts their pay. For a hire who never comes, cancel every salary.
- An upgrade is one-way: an older version may not read books that a newer one has added to.
- The books' checksums catch accidents, but not forgery, or the loss of the newest entries' whole folders, so keep backups. If the latest close's folder is deleted, or an old backup is restored, `verify` passes, and that month can be closed and paid again with other figures.
- If a backup brings back the staged copy of a committed entry, `close` and `resume` say that the books are damaged, and so does a new `apply`. `discard` is the cure.

NOTES.md has the finer rules.

## On disk

Each entry is a numbered folder of read-only JSON files with checksums. It's written in `staged-entry/`, one synced file for each month, and then one rename gives it its number. Writers take turns by a lock that the kernel drops if they die. Readers need none, since an entry never changes. If `init` creates the folder, only its owner can read it. Keep nothing else there: a name such as `20260131` is taken for an entry, and the books count as damaged until it's moved.

With 50,000 employees, correcting eleven months for all of them took about 3 s and 210 MB, and `verify` afterward about 4 s and 360 MB. A file with a repayment or a write-off is calculated twice, the first time to check the amounts. With both for everyone, that correction took about 5 s and 450 MB.

## What's proved, and what's tested

What's proved holds for every input whose sums fit in 64 bits. What's only tested has been tried on examples, or on generated cases.

All but two of the proofs take the disk on trust (src/ledger.stet). The two are that issued payslips never change, and that changes with no last line break are never applied. The others suppose that each file is read back as it was written, that reading the entries again gives the same history, and that a month kept from an interrupted run belongs to the same entry. Those things are only tested, though a file's checksum is checked whenever it's read. The proofs say what holds once an entry is committed. That a valid command succeeds is only tested.

### Issued payslips never change
It's proved that the program writes and removes files only in the staging folder, which it commits by a rename that can't replace anything.

### What was paid, plus what's outstanding, equals the recalculated pay
These are proved:
- What was paid, less what stands repaid and written off, plus what's outstanding, equals the recalculated pay to the cent. That holds for each employee after every entry, however corrections overlap.
- Each month balances too. Its pay as first issued, plus all its adjustments, equals its recalculated gross, net and each deduction (src/balance.stet).
- No adjustment is lost. Each month that a correction changes for someone gets a line with that month and the correction's label, even if net pay is the same. Their next payslip has exactly the lines that are outstanding.
- A payslip pays exactly what its rows add up to, counting what it carries forward, and never less than 0.00.

`verify` also checks the balance on your own books whenever you run it, from the files as they are. It recalculates with the program's own code.

### Yearly totals never mix months from before and after a correction
These are proved:
- After every entry, all the closed months are right under the latest salaries, bonuses and rules. An employee's totals for a year are the sums of those months (src/unmixed.stet).
- A month's gross pay is the salary in force plus the bonus. Each deduction takes what its bands and cap give, or what the earlier ones have left if that's less. So none is negative or takes more once its cap is reached, and together they never exceed the month's pay.
- Running totals carry from the month before, and start again in January.

It's only tested that deductions keep the order in which they were first recorded.

### Overpayments and write-offs
These are proved:
- No payslip pays less than the protected share of its month's net pay, or takes more than the installment from that pay. It takes exactly as much of a debt as those limits allow, and carries the rest forward.
- No one is owed money while a write-off stands for them. The write-off is reversed by what they're owed, or wholly if it's smaller. Until that's final, it's restored by what they owe, up to what was reversed.
- A correction that the next entry takes back changes neither what the next payslip has to settle nor what stands written off. That's for any two files in a row whose adjustments for the employee add up to a net 0.00, with no close between them and no repayment or write-off line for that employee (src/mistakes.stet).

These are only tested:
- Setting a salary, a bonus or a rule back as it was gives adjustments that cancel out, and the same pay.
- A repayment, a write-off or an undoing that's too large is refused. The comparison is proved, but not which files are checked, or the debt that they're checked against.

### Rounded pay
These are proved:
- Rounding moves what a payslip pays by less than one unit. What's due, with any odd change brought forward, is rounded down to a multiple of the unit. It's paid in full in just the three cases under [Rounding](#rounding).
- No one gains or loses a cent by rounding. What a payslip holds back stays outstanding, whatever is corrected, until the next one brings it forward.

### Files of changes
These are proved:
- Changes that don't end with a line break are never applied, from a file or from standard input.
- Every change takes effect, once it has been read from the file. It sets or cancels what it says in the books, and nothing else. A repayment or a write-off adds its amount to what stands for that employee, and to their next payslip's rows.
- A deduction is only started on purpose, by a `new deduction` line, unless it was in the books already.
- No file stops someone's pay while an older salary would restart it. If a file brings any month's salary down to 0, it also sets the next salary above 0, if there is one. Canceling someone's first salary leaves none, and not a 0, so that isn't covered.
- No one is added under a second spelling of an ID.

The last three rules are checked when an entry is begun, so they don't cover resuming one that an older version began.

These are only tested:
- A file's lines are read as the changes that they describe.
- The spellings that count as the same are those given under [Changes](#changes).
- A second spelling of a deduction is refused, and so is `new deduction` for a name that's there.
- A salary of 0 is checked for a later salary even where pay had stopped already, and a refusal names the right salary.

### Reports
These are only tested:
- The reports print what the books hold. That includes the labels and order of the rows for repayments, write-offs and rounding, the TOTAL row, which payslips are shown, their year to date, and `--dry-run`.
- A payslip has the employee's name as it stood at the close.

### Interruptions, older books and other folders
These are only tested:
- A kill, a power cut or a failing disk leaves an entry whole or absent, and it can be resumed or discarded. These faults are simulated, and a script also kills a real run.
- The reports name an entry that's staged, and no other.
- `discard` says what it did, and never says that it dropped an entry that was committed.
- Commands can run at the same time, and a reader then sees a correction whole or not at all.
- Books from older versions still open, even with a second spelling or a salary that's refused today, and their interrupted entry can be finished.
- A folder with other files and no books is left alone.

## Working on the code

`stet prove --thorough` checks the proofs, and `stet test --thorough --scripts` runs the tests. To follow a command, start at src/main.stet. From there, posting.stet makes an entry, admission.stet says what refuses one, and books.stet reads them back.

| For the tests of | Look in src/ at |
|-|-|
| The command line and the reports | main.tests, reports.tests |
| Reading changes, and files that are cut short | change_file.tests |
| What refuses an entry | history.tests, terms.tests, spelling.tests, new_deductions.tests, leavers.tests |
| Corrections, debts and rounding | corrections.tests, overpayments.tests, restoring.tests, rounding.tests |
| `verify`, and damaged books | audit.tests |
| Entries that are whole or absent, and commands at the same time | faults.tests |
| Staged entries, `resume` and `discard` | interruptions.tests |
| Older books, and other people's folders | old_books.tests, folders.tests |

The tests share the helpers in bureau.tests, by_hand.tests and samples.tests. The scripts in test/ run the built program.

In generated.tests, generated histories run through the real commands, and every line of the payslips, previews, outstanding adjustments and totals is compared with the independent model in model.tests. They include cancellations, late hires, new deductions, limits, repayments, write-offs and their restoration, rounding, refused amounts and salaries, and entries that are interrupted.
