// Where each employee stands between two closes, and what an entry's settlements do to that.
import ./amounts { Money }
import ./payslips { Outstanding, owed_to }
import ./settlements {
  Entered, Settlement, Standing, entered_for, has_line, has_positive_line, repaid_in_file,
  repaid_in_rows, restoration, reversal, written_off_in_file, written_off_in_rows,
}
import ./terms { Change }

// `standing` is all that stands repaid and written off, including the rows that are still in
// `owed`. `reversed` is what's reversed of each write-off, and is neither final nor restored yet.
pub data Accounts {
  owed: Map<Text, Outstanding> = Map(),
  standing: Map<Text, Standing> = Map(),
  reversed: Map<Text, Money> = Map(),
}

// It's negative if the employee owes the employer.
fn Accounts.total(self, id: Str) -> Money {
  claim result.units == owed_to(@owed, id).cents()

  if @owed.get(id) is some(owed) { owed.total() } else { 0 }
}

pub fn Accounts.stands(self, id: Str) -> Standing { @standing.get(id) else Standing {} }

pub fn Accounts.restorable(self, id: Str) -> Money { @reversed.get(id) else 0 }

// The accounts have to have the file's adjustment lines already, and not yet its rows.
pub fn Accounts.refuse_excess(self, changes: [Change]) {
  // No undoing leaves less than nothing standing, and no positive amount leaves anyone owed money.
  claim every id: Text {
    (repaid, written_off) = (repaid_in_file(changes, id), written_off_in_file(changes, id))
    if succeeds {
      (repaid >= 0 or @stands(id).repaid.units + repaid >= 0)
        and (written_off >= 0 or @stands(id).written_off.units + written_off >= 0)
        and if repaid > 0 or written_off > 0 {
          owed_to(@owed, id).cents() + repaid + written_off <= 0
        }
    }
  }

  for id, amounts in settlements.entered_in(changes) {
    settlements.refuse_excess(id, amounts, @stands(id), @total(id))
  }
}

// The employee has these cents more than in `was`, both in their rows and in what stands. Nothing
// else that's outstanding has changed.
pub spec fn Accounts.gains(self, was: Accounts, id: Str, repaid: Int, written_off: Int) -> Bool {
  (before, after) = (owed_to(was.owed, id), owed_to(@owed, id))
  identical(after.adjustments, before.adjustments)
    and after.overpaid == before.overpaid
    and after.odd_change == before.odd_change
    and repaid_in_rows(after.settlements) == repaid_in_rows(before.settlements) + repaid
    and written_off_in_rows(after.settlements)
      == written_off_in_rows(before.settlements) + written_off
    and @stands(id).repaid.units == was.stands(id).repaid.units + repaid
    and @stands(id).written_off.units == was.stands(id).written_off.units + written_off
}

fn Accounts.add(edit self, id: Str, row: Settlement) {
  claim @gains(old self, id, repaid_in_rows([row]), written_off_in_rows([row]))
  claim every other: Text { other == id or @gains(old self, other, 0, 0) }
  claim identical(@reversed, old @reversed)

  if row.amount == 0 { return }
  @standing.get_or_insert(id, Standing {}).add(row)
  @owed.get_or_insert(id, Outstanding {}).settlements.push(row)
}

// Adds an entry's rows, in the order in which they're shown. Its adjustment lines come first.
pub fn Accounts.settle(edit self, label: Str, changes: [Change]) {
  claim every id: Text {
    (repaid, written_off) = (repaid_in_file(changes, id), written_off_in_file(changes, id))
    owed = owed_to(old @owed, id).cents() + repaid + written_off
    stands = (old self).stands(id).written_off.units + written_off
    restorable = if has_line(changes, id) { 0 } else { (old self).restorable(id).units }
    moved = restoration(owed, restorable) - reversal(owed, stands)
    @gains(old self, id, repaid, written_off + moved)
      and @restorable(id).units
        == if has_positive_line(changes, id) { 0 } else { restorable - moved }
  }

  // No one is owed money while a write-off stands for them.
  claim every id: Text {
    owed_to(@owed, id).cents() <= 0 or @stands(id).written_off <= 0
  }

  entered = settlements.entered_in(changes)
  @add_amounts(label, entered)
  @move_write_offs(label)

  // A positive amount causes a reversal only in books from before write-offs were restored, where
  // it settled a debt that's now been restored first. To restore that again would write it off
  // twice.
  for id, amounts in entered {
    if amounts.repaid > 0 or amounts.written_off > 0 { @reversed[id] = 0 }
  }
}

// An employee's line makes their earlier reversals final.
fn Accounts.add_amounts(edit self, label: Str, entered: Map<Text, Entered>) {
  claim every id: Text { @has_taken(old self, id, entered_for(entered, id)) }

  for id, amounts in entered {
    invariant every each: Text {
      @has_taken(
        old self,
        each,
        if _rest.has(each) { Entered {} } else { entered_for(entered, each) },
      )
    }

    if amounts != Entered {} { @reversed[id] = 0 }
    @add(id, Settlement { kind: :repaid, label, amount: amounts.repaid })
    @add(id, Settlement { kind: :written_off, label, amount: amounts.written_off })
  }
}

spec fn Accounts.has_taken(self, was: Accounts, id: Str, amounts: Entered) -> Bool {
  @gains(was, id, amounts.repaid.units, amounts.written_off.units)
    and @restorable(id) == if amounts == Entered {} { was.restorable(id) } else { 0 }
}

// It's negative for a reversal, and positive for a restoration.
spec fn Accounts.cents_to_move(self, id: Str) -> Int {
  owed = owed_to(@owed, id).cents()
  restoration(owed, @restorable(id).units) - reversal(owed, @stands(id).written_off.units)
}

spec fn Accounts.has_moved(self, was: Accounts, id: Str, cents: Int) -> Bool {
  @gains(was, id, 0, cents) and @restorable(id).units == was.restorable(id).units - cents
}

// Back pay goes against a write-off, however old, before any of it is paid. And a debt restores
// what has been reversed, before any of it is collected.
fn Accounts.move_write_offs(edit self, label: Str) {
  claim every id: Text { @has_moved(old self, id, (old self).cents_to_move(id)) }

  var ids = Set.of(@standing.keys())
  ids.extend(@reversed.keys())
  for id in ids {
    invariant every each: Text {
      @has_moved(old self, each, if _rest.has(each) { 0 } else { (old self).cents_to_move(each) })
    }

    owed = @total(id)
    amount = max(min(-owed, @restorable(id)), 0) - max(min(owed, @stands(id).written_off), 0)
    if amount == 0 { continue }
    @reversed[id] = @restorable(id) - amount
    @add(id, Settlement { kind: if amount < 0 { :reversed } else { :restored }, label, amount })
  }
}

// The lines and rows of one entry, which its label picks out since no other entry has it.
pub fn Accounts.added_by(take self, label: Str) -> Map<Text, Outstanding> {
  var added = take @owed
  for _, edit owed in added {
    owed.overpaid = 0
    owed.odd_change = 0
    owed.adjustments.retain(line => line.label == label)
    owed.settlements.retain(row => row.label == label)
  }

  added.retain((_, owed) => owed != Outstanding {})
  added
}
