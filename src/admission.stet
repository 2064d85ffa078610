// What refuses an entry. The checks come in this order:
//
// 1. `History.followed_by` refuses one that can't come next, such as a month out of turn, a label
//    that's taken, or a change to something that isn't there.
// 2. `admit_to_history` adds a second spelling, a deduction that's started wrongly, and stopped pay
//    that an older salary would restart.
// 3. `admit` adds a repayment, a write-off or an undoing that's too large.
//
// A new entry has to pass them all, even in a dry run. One that's replayed from the books, or is
// staged already, meets only the first, since an older version may have made it. So a new rule
// belongs here: in `followed_by` it would make older books count as damaged.
import time { YearMonth }
import ./accounts { Accounts }
import ./books { Books }
import ./corrections
import ./history { Entry, History }
import ./leavers { leaves_pay_stopped, refuse_restart }
import ./new_deductions { refuse_wrong_start, starts }
import ./spelling { look_alike, refuse_second_spelling }

// `adjusted` has the entry's adjusted accounts if the checks needed them, so that a dry run doesn't
// work them out again.
pub data Admitted { after: History, adjusted: Accounts? = none }

pub fn admit(before: Books, entry: Entry) -> Admitted {
  claim if succeeds {
    result.after.follows(before.history) and result.after.newest().entry == entry
  }

  claim if succeeds { admit_to_history(_, entry) returned _ }
  claim if succeeds and entry is :apply(_, changes) and entry.has_settlements() {
    Accounts.refuse_excess(_, changes) returned _
  }

  // A refusal leaves nothing staged.
  claim never uses files except [files.read]

  after = admit_to_history(before.history, entry)
  if entry is :apply(label, changes) and entry.has_settlements() {
    // What someone owes depends on the entry's own correction.
    adjusted = corrections.adjusted_accounts(before, after, label)
    adjusted.refuse_excess(changes)
    return Admitted { after, adjusted }
  }

  Admitted { after }
}

spec fn entry_starts(entry: Entry, name: Str) -> Bool {
  entry is :apply(_, changes) and starts(changes, name)
}

// Makes the checks that need no pay figures, and returns the history with the entry.
pub fn admit_to_history(before: History, entry: Entry) -> History {
  claim if succeeds { result.follows(before) and result.newest().entry == entry }

  // No one is charged, in any month, a deduction that's neither in the books nor started on
  // purpose.
  claim every month: YearMonth {
    if succeeds {
      every charged in result.terms.deductions_in(month) {
        before.terms.has_deduction(charged.name) or entry_starts(entry, charged.name)
      }
    }
  }

  // A name gets into the books in no other way, and never leaves.
  claim every name: Text {
    if succeeds {
      result.terms.has_deduction(name)
        == (before.terms.has_deduction(name) or entry_starts(entry, name))
    }
  }

  // No file stops someone's pay while an older salary would restart it, unless it repeats that one.
  claim if succeeds and entry is :apply(_, changes) {
    leaves_pay_stopped(before.terms, result.terms, changes)
  }

  // No one is added under a second spelling of an ID.
  claim if succeeds {
    every id, _ in result.terms.employees {
      before.terms.employees.has(id)
        or every other, _ in result.terms.employees { other == id or not look_alike(other, id) }
    }
  }

  after = before.followed_by(entry)
  refuse_second_spelling(before.terms.deduction_names(), after.terms.deduction_names())
  refuse_second_spelling(before.terms.employees.keys(), after.terms.employees.keys())
  if entry is :apply(_, changes) {
    refuse_wrong_start(before.terms, changes)
    refuse_restart(before.terms, after.terms, changes)
  }

  after
}
