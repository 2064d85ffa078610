// Recalculates, in memory, the closed months that an entry's changes reach.
import time { YearMonth }
import ./accounts { Accounts }
import ./books { Books, reads_agree }
import ./history { History }
import ./ledger { Saved }
import ./payslips
import ./revisions { Revision, bridges }
import ./sheets { Sheet, is_right }
import ./terms { Terms }

// Recalculates a month, unless its revision was `kept` from an earlier run. Either way `previous`
// moves on from the revised month before to this one, so the running totals carry forward.
pub fn revise(
  before: Books,
  after: History,
  month: YearMonth,
  edit previous: Sheet,
  take kept: Revision?,
) -> Revision {
  claim if succeeds and kept is some(earlier) { identical(result, earlier) }
  claim every saved: Saved {
    if succeeds and reads_agree(saved) {
      every id: Text {
        was = saved.pay(before.history.records, id, month)
        identical(previous.pay(id), result.lines.get(id) else was)
          and if kept is none {
            is_right(previous.pay(id), after.terms, id, month, (old previous).pay(id))
              and bridges(was.earned, result.difference(id), previous.pay(id).earned)
          }
      }
    }
  }

  var sheet = before.sheet(month)
  revision = kept else recalculate(sheet, after.terms, month, previous)
  revision.apply_to(edit sheet)
  previous = sheet
  revision
}

fn recalculate(was: Sheet, terms: Terms, month: YearMonth, previous: Sheet) -> Revision {
  claim every id: Text {
    now = result.lines.get(id) else was.pay(id)
    is_right(now, terms, id, month, previous.pay(id))
      and bridges(was.pay(id).earned, result.difference(id), now.earned)
  }

  sheet = sheets.calculate(terms, month, previous)
  revision = revisions.between(was, sheet)
  prove every id: Text {
    is_right(revision.lines.get(id) else was.pay(id), terms, id, month, previous.pay(id))
  } by {
    sheets.equal_pay_is_right(
      revision.lines.get(id) else was.pay(id),
      sheet.pay(id),
      terms,
      id,
      month,
      previous.pay(id),
    )
  }

  revision
}

// The accounts with the adjustment lines of the latest entry in `after`, and not yet its rows.
// What was outstanding before is left out if there has never been a repayment or a write-off, since
// only those rows depend on it, and it takes time to read.
pub fn adjusted_accounts(before: Books, after: History, label: Str) -> Accounts {
  var accounts = if after.has_settlements() { before.accounts() } else { Accounts {} }
  months = after.latest().months
  var previous = if months.first() is some(first) { before.sheet_before(first) } else { Sheet {} }
  for month in months {
    revision = revise(before, after, month, edit previous, kept: none)
    payslips.add_adjustments(edit accounts.owed, label, month, revision)
  }

  accounts
}
