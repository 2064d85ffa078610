// Debt that's settled outside the payslips: money that's sent back, and debt that's written off.
import ./amounts { Money }
import ./failures { Refused }
import ./terms { Change }

pub table Kind | title: Str {
  repaid       | "Repaid"
  written_off  | "Written off"
  reversed     | "Write-off reversed"
}

// A row for the next payslip. Its amount lowers the debt, and is negative for an undoing or a
// reversal.
pub data Settlement { kind: Kind, label: Text, amount: Money }

// One employee's amounts: those in a file, or all that stand.
pub data Settled { repaid: Money = 0, written_off: Money = 0 }

pub fn Settled.add(edit self, row: Settlement) {
  if row.kind == :repaid { @repaid += row.amount } else { @written_off += row.amount }
}

// The amounts in a file's repayment and write-off lines, by employee.
pub fn amounts_in(changes: [Change]) -> Map<Text, Settled> {
  var amounts = Map<Text, Settled>()
  for change in changes {
    match change {
      :repayment(id, amount) => amounts.get_or_insert(id, Settled {}).repaid += amount
      :write_off(id, amount) => amounts.get_or_insert(id, Settled {}).written_off += amount
      else => {}
    }
  }

  amounts
}

// Refuses an employee's amounts in a file if they undo more than stands, or settle more than is
// owed. `outstanding` includes the file's own adjustment lines.
pub fn refuse_excess(id: Str, amounts: Settled, standing: Settled, outstanding: Money) {
  // Nothing is left standing below zero, and no positive amount leaves the employee owed money.
  // Nothing else is refused.
  claim succeeds
    == (standing.repaid + amounts.repaid >= 0
      and standing.written_off + amounts.written_off >= 0
      and if amounts.repaid > 0 or amounts.written_off > 0 {
        outstanding + amounts.repaid + amounts.written_off <= 0
      })

  if -amounts.repaid > standing.repaid {
    fail Refused { message: "{id} has only {standing.repaid} repaid" }
  }

  if -amounts.written_off > standing.written_off {
    fail Refused { message: "{id} has only {standing.written_off} written off" }
  }

  undone = min(amounts.repaid, 0) + min(amounts.written_off, 0)
  debt = max(-(outstanding + undone), 0)
  if max(amounts.repaid, 0) + max(amounts.written_off, 0) > debt {
    fail Refused { message: "{id} owes only {debt}" }
  }
}
