// Where each employee stands between two closes, and what an entry's settlements do to that.
import ./amounts { Money }
import ./payslips { Outstanding, owed_to }
import ./settlements {
  Settled, Settlement, repaid_cents, repayments, reversal, write_offs, written_off_cents,
}
import ./terms { Change }

// `standing` is all that stands repaid and written off, including the rows that are still in
// `owed`.
pub data Accounts { owed: Map<Text, Outstanding> = Map(), standing: Map<Text, Settled> = Map() }

// It's negative if the employee owes the employer.
fn Accounts.total(self, id: Str) -> Money {
  claim result.units == owed_to(@owed, id).cents()

  if @owed.get(id) is some(owed) { owed.total() } else { 0 }
}

pub fn Accounts.stands(self, id: Str) -> Settled { @standing.get(id) else Settled {} }

// The accounts have to have the file's adjustment lines already, and not yet its rows.
pub fn Accounts.refuse_excess(self, changes: [Change]) {
  // No undoing leaves less than nothing standing, and no positive amount leaves anyone owed money.
  claim every id: Text {
    (repaid, written_off) = (repayments(changes, id), write_offs(changes, id))
    if succeeds {
      (repaid >= 0 or @stands(id).repaid.units + repaid >= 0)
        and (written_off >= 0 or @stands(id).written_off.units + written_off >= 0)
        and if repaid > 0 or written_off > 0 {
          owed_to(@owed, id).cents() + repaid + written_off <= 0
        }
    }
  }

  for id, amounts in settlements.amounts_in(changes) {
    settlements.refuse_excess(id, amounts, @stands(id), @total(id))
  }
}

// The employee has these cents more than in `was`, both in their rows and in what stands. Nothing
// else about them has changed.
pub spec fn Accounts.gains(self, was: Accounts, id: Str, repaid: Int, written_off: Int) -> Bool {
  (before, after) = (owed_to(was.owed, id), owed_to(@owed, id))
  identical(after.adjustments, before.adjustments)
    and after.overpaid == before.overpaid
    and after.odd_change == before.odd_change
    and repaid_cents(after.settlements) == repaid_cents(before.settlements) + repaid
    and written_off_cents(after.settlements) == written_off_cents(before.settlements) + written_off
    and @stands(id).repaid.units == was.stands(id).repaid.units + repaid
    and @stands(id).written_off.units == was.stands(id).written_off.units + written_off
}

fn Accounts.add(edit self, id: Str, row: Settlement) {
  claim @gains(old self, id, repaid_cents([row]), written_off_cents([row]))
  claim every other: Text { other == id or @gains(old self, other, 0, 0) }

  if row.amount == 0 { return }
  @standing.get_or_insert(id, Settled {}).add(row)
  @owed.get_or_insert(id, Outstanding {}).settlements.push(row)
}

// Adds an entry's rows, in the order in which they're shown. Its adjustment lines come first.
pub fn Accounts.settle(edit self, label: Str, changes: [Change]) {
  claim every id: Text {
    (repaid, written_off) = (repayments(changes, id), write_offs(changes, id))
    owed = owed_to(old @owed, id).cents() + repaid + written_off
    stands = (old self).stands(id).written_off.units + written_off
    @gains(old self, id, repaid, written_off - reversal(owed, stands))
  }

  // No one is owed money while a write-off stands for them.
  claim every id: Text {
    owed_to(@owed, id).cents() <= 0 or @stands(id).written_off <= 0
  }

  @add_amounts(label, changes)
  @reverse_write_offs(label)
}

fn Accounts.add_amounts(edit self, label: Str, changes: [Change]) {
  claim every id: Text {
    @gains(old self, id, repayments(changes, id), write_offs(changes, id))
  }

  entered = settlements.amounts_in(changes)
  for id, amounts in entered {
    invariant every each: Text {
      if _rest.has(each) {
        @gains(old self, each, 0, 0)
      } else {
        @gains(old self, each, repayments(changes, each), write_offs(changes, each))
      }
    }

    @add(id, Settlement { kind: :repaid, label, amount: amounts.repaid })
    @add(id, Settlement { kind: :written_off, label, amount: amounts.written_off })
  }
}

spec fn Accounts.reversal(self, id: Str) -> Int {
  reversal(owed_to(@owed, id).cents(), @stands(id).written_off.units)
}

// Back pay goes against a write-off, however old, before any of it is paid.
fn Accounts.reverse_write_offs(edit self, label: Str) {
  claim every id: Text { @gains(old self, id, 0, -(old self).reversal(id)) }

  ids = Set.of(@standing.keys())
  for id in ids {
    invariant every each: Text {
      @gains(old self, each, 0, if _rest.has(each) { 0 } else { -(old self).reversal(each) })
    }

    reversed = min(@total(id), @stands(id).written_off)
    if reversed > 0 {
      @add(id, Settlement { kind: :reversed, label, amount: -reversed })
    }
  }
}

// The lines and rows of one entry, which its label picks out since no other entry has it.
pub fn Accounts.added_by(take self, label: Str) -> Map<Text, Outstanding> {
  var added = take @owed
  for _, edit owed in added {
    owed.overpaid = 0
    owed.odd_change = 0
    owed.adjustments.retain(line => line.label == label)
    owed.settlements.retain(row => row.label == label)
  }

  added.retain((_, owed) => owed != Outstanding {})
  added
}
