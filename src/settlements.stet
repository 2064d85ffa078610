// Debt that's settled outside the payslips: money that's sent back, and debt that's written off.
import ./amounts { Money }
import ./terms { Change }

pub table Kind | title: Str {
  repaid       | "Repaid"
  written_off  | "Written off"
}

// A row for the next payslip. Its amount lowers the debt, and is negative for an undoing.
pub data Settlement { kind: Kind, label: Text, amount: Money }

// One employee's amounts: those in a file, or all that stand.
pub data Settled { repaid: Money = 0, written_off: Money = 0 }

pub fn Settled.add(edit self, row: Settlement) {
  if row.kind == :repaid { @repaid += row.amount } else { @written_off += row.amount }
}

// The amounts in a file's repayment and write-off lines, by employee.
pub fn amounts_in(changes: [Change]) -> Map<Text, Settled> {
  var amounts = Map<Text, Settled>()
  for change in changes {
    match change {
      :repayment(id, amount) => amounts.get_or_insert(id, Settled {}).repaid += amount
      :write_off(id, amount) => amounts.get_or_insert(id, Settled {}).written_off += amount
      else => {}
    }
  }

  amounts
}
