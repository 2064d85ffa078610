# Notes

## Open questions
SPEC.md is silent on these, so each has been decided for now.
- **What do bands measure?** Each deduction says: either the month's pay, or the year's pay so far. Yearly bands aren't spread over the months, so a tax-free band is used up first.
- **When does a year begin?** In January. Books that open later in a year start its running totals at zero.
- **Which year does back pay belong to?** The year of the month that it corrects, under that year's bands and caps, even if it's paid in the next.
- **What if a correction takes back more than the next payslip pays?** That payslip pays 0.00, and the rest is carried forward as an overpayment. No minimum pay is protected, and there's no way to record a repayment in cash or a write-off.

## Rules that must always hold
1. A payslip that has been issued never changes.
2. For each employee, what was paid plus what's outstanding equals the recalculated pay, to the cent, however many corrections overlap.
3. Yearly totals never mix months from before and after a correction.
4. A correction that's killed, or loses power, has happened completely or not at all. It can be resumed, and is never applied twice.
5. No deduction takes more once its yearly cap is reached, and deductions never come to more than the month's pay.
6. No payslip pays less than nothing.
