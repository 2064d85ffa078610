// Where each employee stands between two closes, and what an entry's settlements do to that.
import ./amounts { Money }
import ./payslips { Outstanding }
import ./settlements { Settled, Settlement }
import ./terms { Change }

// `standing` is all that stands repaid and written off, including the rows that are still in
// `owed`.
pub data Accounts { owed: Map<Text, Outstanding> = Map(), standing: Map<Text, Settled> = Map() }

// It's negative if the employee owes the employer.
fn Accounts.total(self, id: Str) -> Money {
  if @owed.get(id) is some(owed) { owed.total() } else { 0 }
}

pub fn Accounts.stands(self, id: Str) -> Settled { @standing.get(id) else Settled {} }

// The accounts have to have the file's adjustment lines already, and not yet its rows.
pub fn Accounts.refuse_excess(self, changes: [Change]) {
  for id, amounts in settlements.amounts_in(changes) {
    settlements.refuse_excess(id, amounts, @stands(id), @total(id))
  }
}

fn Accounts.add(edit self, id: Str, row: Settlement) {
  if row.amount == 0 { return }
  @standing.get_or_insert(id, Settled {}).add(row)
  @owed.get_or_insert(id, Outstanding {}).settlements.push(row)
}

// Adds an entry's rows, in the order in which they're shown. Its adjustment lines come first.
pub fn Accounts.settle(edit self, label: Str, changes: [Change]) {
  for id, amounts in settlements.amounts_in(changes) {
    @add(id, Settlement { kind: :repaid, label, amount: amounts.repaid })
    @add(id, Settlement { kind: :written_off, label, amount: amounts.written_off })
  }

  // Back pay goes against a write-off, however old, before any of it is paid.
  for id in @standing.keys() {
    reversed = min(@total(id), @stands(id).written_off)
    if reversed > 0 {
      @add(id, Settlement { kind: :reversed, label, amount: -reversed })
    }
  }
}

// The lines and rows of one entry, which its label picks out since no other entry has it.
pub fn Accounts.added_by(take self, label: Str) -> Map<Text, Outstanding> {
  var added = take @owed
  for _, edit owed in added {
    owed.overpaid = 0
    owed.adjustments.retain(line => line.label == label)
    owed.settlements.retain(row => row.label == label)
  }

  added.retain((_, owed) => owed != Outstanding {})
  added
}
