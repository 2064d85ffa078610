// The proof that a mistake costs nothing if the next entry takes it back. Nothing here runs.
import ./history { Record }
import ./ledger { Saved }
import ./payslips { net_cents }
import ./settlements { repaid_in_file, restoration, reversal, written_off_in_file }

// It's an entry of changes, with no repayment or write-off for the employee. A file has one of each
// at most, and never of 0.
spec fn only_corrects(record: Record, id: Str) -> Bool {
  record.entry is :apply(_, changes)
    and repaid_in_file(changes, id) == 0
    and written_off_in_file(changes, id) == 0
}

// No entry leaves anything for the next one to reverse, or to restore.
proof fn nothing_is_left_to_move(saved: Saved, records: [Record], id: Str) {
  decreases records.size

  spec owed = saved.owed(records, id)
  spec stands = saved.stands_written_off(records, id)
  spec restorable = saved.write_offs_since_close(records, id).restorable
  claim owed <= 0 or stands <= 0
  claim restorable == 0 or (restorable > 0 and owed >= 0 and stands >= 0)

  if records.size > 0 {
    nothing_is_left_to_move(saved, records[..records.size - 1], id)
  }
}

proof fn correction_moves_write_off(saved: Saved, before: [Record], correction: Record, id: Str) {
  require only_corrects(correction, id)

  spec after = before + [correction]
  spec owed = saved.owed(before, id)
    + net_cents(saved.outstanding(after, id))
    - net_cents(saved.outstanding(before, id))
  spec stands = saved.stands_written_off(before, id)
  spec restorable = saved.write_offs_since_close(before, id).restorable
  spec moved = restoration(owed, restorable) - reversal(owed, stands)
  claim saved.owed(after, id) == owed + moved
  claim saved.stands_written_off(after, id) == stands + moved
  claim saved.write_offs_since_close(after, id).restorable == restorable - moved
}

// If two corrections' lines cancel out, the employee's next payslip has as much to settle as it had
// before them, and as much stands written off.
pub proof fn taking_back_changes_nothing(
  saved: Saved,
  before: [Record],
  mistake: Record,
  fix: Record,
  id: Str,
) {
  spec after = before + [mistake] + [fix]

  require only_corrects(mistake, id), only_corrects(fix, id)
  require net_cents(saved.outstanding(after, id)) == net_cents(saved.outstanding(before, id))

  claim saved.owed(after, id) == saved.owed(before, id)
  claim saved.stands_written_off(after, id) == saved.stands_written_off(before, id)

  nothing_is_left_to_move(saved, before, id)
  correction_moves_write_off(saved, before, mistake, id)          // This moves the write-off.
  correction_moves_write_off(saved, before + [mistake], fix, id)  // This moves it back.
}
