// The proof that a mistake costs nothing if the next entry takes it back. Nothing here runs.
import ./history { Record }
import ./ledger { Saved }
import ./payslips { net_cents }
import ./settlements { repayments, write_offs }

// It's an entry of changes, with no repayment or write-off for the employee.
spec fn only_corrects(record: Record, id: Str) -> Bool {
  record.entry is :apply(_, changes)
    and repayments(changes, id) == 0
    and write_offs(changes, id) == 0
}

// If two corrections' lines cancel out, the employee's next payslip has as much to settle as it had
// before them, and as much stands written off.
pub proof fn taking_back_changes_nothing(
  saved: Saved,
  before: [Record],
  mistake: Record,
  fix: Record,
  id: Str,
) {
  spec after = before + [mistake] + [fix]
  require only_corrects(mistake, id), only_corrects(fix, id)
  require net_cents(saved.outstanding(after, id)) == net_cents(saved.outstanding(before, id))
  claim saved.owed(after, id) == saved.owed(before, id)
  claim saved.stands_written_off(after, id) == saved.stands_written_off(before, id)
}
