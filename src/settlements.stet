// Debt that's settled outside the payslips: money that's sent back, and debt that's written off.
import ./amounts { Money }
import ./failures { Refused }
import ./terms { Change }

pub table Kind | title: Str {
  repaid       | "Repaid"
  written_off  | "Written off"
  reversed     | "Write-off reversed"
  restored     | "Write-off restored"
}

// A row for the next payslip. Its amount lowers the debt, and is negative for an undoing or a
// reversal.
pub data Settlement { kind: Kind, label: Text, amount: Money }

// The amounts in one file's lines for an employee. Each is 0 if there's no such line.
pub data Entered { repaid: Money = 0, written_off: Money = 0 }

// All that stands repaid and written off for an employee, since the books were opened.
pub data Standing { repaid: Money = 0, written_off: Money = 0 }

pub spec fn entered_for(all: Map<Text, Entered>, id: Str) -> Entered { all.get(id) else Entered {} }

pub spec fn standing_for(all: Map<Text, Standing>, id: Str) -> Standing {
  all.get(id) else Standing {}
}

pub spec fn repaid_in_rows(rows: [Settlement]) -> Int {
  rows.sum(row => if row.kind == :repaid { row.amount.units } else { 0 })
}

// A reversal counts against what's written off, and a restoration toward it.
pub spec fn written_off_in_rows(rows: [Settlement]) -> Int {
  rows.sum(row => if row.kind == :repaid { 0 } else { row.amount.units })
}

// `now` is `was` with these rows added.
pub spec fn adds_rows(was: Standing, rows: [Settlement], now: Standing) -> Bool {
  now.repaid.units == was.repaid.units + repaid_in_rows(rows)
    and now.written_off.units == was.written_off.units + written_off_in_rows(rows)
}

// The cents in an employee's repayment lines.
pub spec fn repaid_in_file(changes: [Change], id: Str) -> Int {
  changes.sum(change => if change is :repayment(who, amount) and who == id {
    amount.units
  } else {
    0
  })
}

pub spec fn written_off_in_file(changes: [Change], id: Str) -> Int {
  changes.sum(change => if change is :write_off(who, amount) and who == id {
    amount.units
  } else {
    0
  })
}

// The cents of a write-off that are reversed for someone who's owed this much.
pub spec fn reversal(owed: Int, written_off: Int) -> Int { max(min(owed, written_off), 0) }

// The cents of a write-off that are restored for someone who's owed this much.
pub spec fn restoration(owed: Int, restorable: Int) -> Int { max(min(-owed, restorable), 0) }

// Where an employee is, in cents, once an entry's adjustment lines are counted and before its rows
// are. `written_off` is all that stands, and `restorable` is what's reversed of it, and is neither
// final nor restored yet.
pub spec data Position { owed: Int, written_off: Int, restorable: Int }

// What some entries do to an employee's write-off. `net` is the cents that they write off or
// restore, less those that they reverse. `restorable` is as they leave it.
pub spec data WriteOffs { net: Int = 0, restorable: Int = 0 }

// The rule for one entry, whose lines for the employee have these cents.
pub spec fn write_offs_in_entry(before: Position, repaid: Int, written_off: Int) -> WriteOffs {
  owed = before.owed + repaid + written_off

  // Any line makes the earlier reversals final.
  restorable = if repaid != 0 or written_off != 0 { 0 } else { before.restorable }
  reversed = reversal(owed, before.written_off + written_off)
  restored = restoration(owed, restorable)

  // A positive line makes its own entry's reversal final too. The two meet only in books from
  // before write-offs were restored, where the line settled a debt that's now been restored first.
  // To restore that again would write it off twice.
  is_final = repaid > 0 or written_off > 0
  WriteOffs {
    net: written_off - reversed + restored,
    restorable: if is_final { 0 } else { restorable + reversed - restored },
  }
}

pub fn Standing.add(edit self, row: Settlement) {
  if row.kind == :repaid { @repaid += row.amount } else { @written_off += row.amount }
}

// The amounts in a file's repayment and write-off lines, by employee.
pub fn entered_in(changes: [Change]) -> Map<Text, Entered> {
  claim every id: Text {
    entered_for(result, id).repaid.units == repaid_in_file(changes, id)
      and entered_for(result, id).written_off.units == written_off_in_file(changes, id)
  }

  var amounts = Map<Text, Entered>()
  for index, change in changes {
    invariant every id: Text {
      entered_for(amounts, id).repaid.units == repaid_in_file(changes[..index], id)
        and entered_for(amounts, id).written_off.units == written_off_in_file(changes[..index], id)
    }

    match change {
      :repayment(id, amount) => amounts.get_or_insert(id, Entered {}).repaid += amount
      :write_off(id, amount) => amounts.get_or_insert(id, Entered {}).written_off += amount
      else => {}
    }
  }

  amounts
}

// Refuses an employee's amounts in a file if they undo more than stands, or settle more than is
// owed. `outstanding` includes the file's own adjustment lines.
pub fn refuse_excess(id: Str, amounts: Entered, standing: Standing, outstanding: Money) {
  // Nothing is left standing below zero, and no positive amount leaves the employee owed money.
  // Nothing else is refused.
  claim succeeds
    == (standing.repaid + amounts.repaid >= 0
      and standing.written_off + amounts.written_off >= 0
      and if amounts.repaid > 0 or amounts.written_off > 0 {
        outstanding + amounts.repaid + amounts.written_off <= 0
      })

  if -amounts.repaid > standing.repaid {
    fail Refused { message: "{id} has only {standing.repaid} repaid" }
  }

  if -amounts.written_off > standing.written_off {
    fail Refused { message: "{id} has only {standing.written_off} written off" }
  }

  undone = min(amounts.repaid, 0) + min(amounts.written_off, 0)
  debt = max(-(outstanding + undone), 0)
  if max(amounts.repaid, 0) + max(amounts.written_off, 0) > debt {
    fail Refused { message: "{id} owes only {debt}" }
  }
}
