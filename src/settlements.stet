// Debt that's settled outside the payslips: money that's sent back, and debt that's written off.
import ./amounts { Money }
import ./failures { Refused }
import ./terms { Change }

pub table Kind | title: Str {
  repaid       | "Repaid"
  written_off  | "Written off"
  reversed     | "Write-off reversed"
  restored     | "Write-off restored"
}

// A row for the next payslip. Its amount lowers the debt, and is negative for an undoing or a
// reversal.
pub data Settlement { kind: Kind, label: Text, amount: Money }

// One employee's amounts: those in a file, or all that stand.
pub data Settled { repaid: Money = 0, written_off: Money = 0 }

pub spec fn settled_by(all: Map<Text, Settled>, id: Str) -> Settled { all.get(id) else Settled {} }

pub spec fn repaid_cents(rows: [Settlement]) -> Int {
  rows.sum(row => if row.kind == :repaid { row.amount.units } else { 0 })
}

// A reversal counts against what's written off, and a restoration toward it.
pub spec fn written_off_cents(rows: [Settlement]) -> Int {
  rows.sum(row => if row.kind == :repaid { 0 } else { row.amount.units })
}

// `now` is `was` with these rows added.
pub spec fn adds_rows(was: Settled, rows: [Settlement], now: Settled) -> Bool {
  now.repaid.units == was.repaid.units + repaid_cents(rows)
    and now.written_off.units == was.written_off.units + written_off_cents(rows)
}

// The cents in an employee's repayment lines.
pub spec fn repayments(changes: [Change], id: Str) -> Int {
  changes.sum(change => if change is :repayment(who, amount) and who == id {
    amount.units
  } else {
    0
  })
}

pub spec fn write_offs(changes: [Change], id: Str) -> Int {
  changes.sum(change => if change is :write_off(who, amount) and who == id {
    amount.units
  } else {
    0
  })
}

// The cents of a write-off that are reversed for someone who's owed this much.
pub spec fn reversal(owed: Int, written_off: Int) -> Int { max(min(owed, written_off), 0) }

// The cents of a write-off that are restored for someone who's owed this much.
pub spec fn restoration(owed: Int, restorable: Int) -> Int { max(min(-owed, restorable), 0) }

// The employee has a repayment or a write-off line. A file has one of each at most, and never of 0.
pub spec fn has_line(changes: [Change], id: Str) -> Bool {
  repayments(changes, id) != 0 or write_offs(changes, id) != 0
}

pub spec fn has_positive_line(changes: [Change], id: Str) -> Bool {
  repayments(changes, id) > 0 or write_offs(changes, id) > 0
}

pub fn Settled.add(edit self, row: Settlement) {
  if row.kind == :repaid { @repaid += row.amount } else { @written_off += row.amount }
}

// The amounts in a file's repayment and write-off lines, by employee.
pub fn amounts_in(changes: [Change]) -> Map<Text, Settled> {
  claim every id: Text {
    settled_by(result, id).repaid.units == repayments(changes, id)
      and settled_by(result, id).written_off.units == write_offs(changes, id)
  }

  var amounts = Map<Text, Settled>()
  for index, change in changes {
    invariant every id: Text {
      settled_by(amounts, id).repaid.units == repayments(changes[..index], id)
        and settled_by(amounts, id).written_off.units == write_offs(changes[..index], id)
    }

    match change {
      :repayment(id, amount) => amounts.get_or_insert(id, Settled {}).repaid += amount
      :write_off(id, amount) => amounts.get_or_insert(id, Settled {}).written_off += amount
      else => {}
    }
  }

  amounts
}

// Refuses an employee's amounts in a file if they undo more than stands, or settle more than is
// owed. `outstanding` includes the file's own adjustment lines.
pub fn refuse_excess(id: Str, amounts: Settled, standing: Settled, outstanding: Money) {
  // Nothing is left standing below zero, and no positive amount leaves the employee owed money.
  // Nothing else is refused.
  claim succeeds
    == (standing.repaid + amounts.repaid >= 0
      and standing.written_off + amounts.written_off >= 0
      and if amounts.repaid > 0 or amounts.written_off > 0 {
        outstanding + amounts.repaid + amounts.written_off <= 0
      })

  if -amounts.repaid > standing.repaid {
    fail Refused { message: "{id} has only {standing.repaid} repaid" }
  }

  if -amounts.written_off > standing.written_off {
    fail Refused { message: "{id} has only {standing.written_off} written off" }
  }

  undone = min(amounts.repaid, 0) + min(amounts.written_off, 0)
  debt = max(-(outstanding + undone), 0)
  if max(amounts.repaid, 0) + max(amounts.written_off, 0) > debt {
    fail Refused { message: "{id} owes only {debt}" }
  }
}
