// Where each employee stands between two closes, and what an entry's settlements do to that.
import ./amounts { Money }
import ./payslips { Outstanding, owed_to }
import ./settlements {
  Entered, Kind, Position, Settlement, Standing, entered_for, repaid_in_file, repaid_in_rows,
  write_offs_in_entry, written_off_in_file, written_off_in_rows,
}
import ./terms { Change }

// `standing` is all that stands repaid and written off, including the rows that are still in
// `owed`. `restorable` is what's reversed of each write-off, and is neither final nor restored yet.
pub data Accounts {
  owed: Map<Text, Outstanding> = Map(),
  standing: Map<Text, Standing> = Map(),
  restorable: Map<Text, Money> = Map(),
}

// It's negative if the employee owes the employer.
fn Accounts.total(self, id: Str) -> Money {
  claim result.units == owed_to(@owed, id).cents()

  if @owed.get(id) is some(owed) { owed.total() } else { 0 }
}

pub fn Accounts.stands(self, id: Str) -> Standing { @standing.get(id) else Standing {} }

pub fn Accounts.restorable_for(self, id: Str) -> Money { @restorable.get(id) else 0 }

// The accounts have to have the file's adjustment lines already, and not yet its rows.
pub fn Accounts.refuse_excess(self, changes: [Change]) {
  // No undoing leaves less than nothing standing, and no positive amount leaves anyone owed money.
  claim every id: Text {
    (repaid, written_off) = (repaid_in_file(changes, id), written_off_in_file(changes, id))
    if succeeds {
      (repaid >= 0 or @stands(id).repaid.units + repaid >= 0)
        and (written_off >= 0 or @stands(id).written_off.units + written_off >= 0)
        and if repaid > 0 or written_off > 0 {
          owed_to(@owed, id).cents() + repaid + written_off <= 0
        }
    }
  }

  for id, amounts in settlements.entered_in(changes) {
    settlements.refuse_excess(id, amounts, @stands(id), @total(id))
  }
}

// The employee has these cents more than in `was`, both in their rows and in what stands. Nothing
// else that's outstanding has changed.
pub spec fn Accounts.gains(self, was: Accounts, id: Str, repaid: Int, written_off: Int) -> Bool {
  (before, after) = (owed_to(was.owed, id), owed_to(@owed, id))
  identical(after.adjustments, before.adjustments)
    and after.overpaid == before.overpaid
    and after.odd_change == before.odd_change
    and repaid_in_rows(after.settlements) == repaid_in_rows(before.settlements) + repaid
    and written_off_in_rows(after.settlements)
      == written_off_in_rows(before.settlements) + written_off
    and @stands(id).repaid.units == was.stands(id).repaid.units + repaid
    and @stands(id).written_off.units == was.stands(id).written_off.units + written_off
}

// An amount of 0 gets no row. Most are 0, so this is inline to save the call.
inline fn Accounts.add(edit self, id: Str, kind: Kind, label: Str, amount: Money) {
  spec rows = [Settlement { kind, label, amount }]
  claim @gains(old self, id, repaid_in_rows(rows), written_off_in_rows(rows))
  claim every other: Text { other == id or @gains(old self, other, 0, 0) }
  claim identical(@restorable, old @restorable)

  if amount == 0 { return }
  row = Settlement { kind, label, amount }
  @standing.get_or_insert(id, Standing {}).add(row)
  @owed.get_or_insert(id, Outstanding {}).settlements.push(row)
}

// The employee is as in `was`, with the rows of an entry whose lines for them have these cents.
spec fn Accounts.has_rows(self, was: Accounts, id: Str, repaid: Int, written_off: Int) -> Bool {
  position = Position {
    owed: owed_to(was.owed, id).cents(),
    written_off: was.stands(id).written_off.units,
    restorable: was.restorable_for(id).units,
  }

  write_offs = write_offs_in_entry(position, repaid, written_off)
  @gains(was, id, repaid, write_offs.net) and @restorable_for(id).units == write_offs.restorable
}

spec fn Accounts.is_unchanged(self, was: Accounts, id: Str) -> Bool {
  @gains(was, id, 0, 0) and @restorable_for(id) == was.restorable_for(id)
}

// Adds an entry's rows. The accounts have to have its adjustment lines already.
pub fn Accounts.settle(edit self, label: Str, changes: [Change]) {
  claim every id: Text {
    @has_rows(old self, id, repaid_in_file(changes, id), written_off_in_file(changes, id))
  }

  // No one is owed money while a write-off stands for them.
  claim every id: Text {
    owed_to(@owed, id).cents() <= 0 or @stands(id).written_off <= 0
  }

  entered = settlements.entered_in(changes)
  var ids = Set.of(entered.keys())
  ids.extend(@standing.keys())
  ids.extend(@restorable.keys())
  for id in ids {
    invariant every each: Text {
      amounts = entered_for(entered, each)
      if _rest.has(each) {
        @is_unchanged(old self, each)
      } else {
        @has_rows(old self, each, amounts.repaid.units, amounts.written_off.units)
      }
    }

    @add_rows(id, label, entered.get(id) else Entered {})
  }
}

// Adds one employee's rows, in the order in which they're shown. `write_offs_in_entry` says when a
// reversal is final, and why.
fn Accounts.add_rows(edit self, id: Str, label: Str, entered: Entered) {
  claim @has_rows(old self, id, entered.repaid.units, entered.written_off.units)
  claim every other: Text { other == id or @is_unchanged(old self, other) }

  @add(id, :repaid, label, entered.repaid)
  @add(id, :written_off, label, entered.written_off)

  // Back pay goes against a write-off, however old, before any of it is paid.
  owed = @total(id)
  reversed = max(min(owed, @stands(id).written_off), 0)
  @add(id, :reversed, label, -reversed)

  // A debt restores what has been reversed, before any of it is collected.
  was_restorable = @restorable_for(id)
  restorable: Money = if entered == Entered {} { was_restorable } else { 0 }
  restored = max(min(-owed, restorable), 0)
  @add(id, :restored, label, restored)

  is_final = entered.repaid > 0 or entered.written_off > 0
  still_restorable: Money = if is_final { 0 } else { restorable + reversed - restored }
  if still_restorable != was_restorable { @restorable[id] = still_restorable }
}

// The lines and rows of one entry, which its label picks out since no other entry has it.
pub fn Accounts.added_by(take self, label: Str) -> Map<Text, Outstanding> {
  var added = take @owed
  for _, edit owed in added {
    owed.overpaid = 0
    owed.odd_change = 0
    owed.adjustments.retain(line => line.label == label)
    owed.settlements.retain(row => row.label == label)
  }

  added.retain((_, owed) => owed != Outstanding {})
  added
}
