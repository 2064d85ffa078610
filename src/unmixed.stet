// The proof that yearly totals never mix months from before and after a correction. Nothing here
// runs.
import time { YearMonth }
import ./amounts { Figure }
import ./history { History, Record }
import ./ledger { Saved }
import ./months { month_before }
import ./sheets { Pay, is_right }

// Every closed month is right under today's terms, on the running totals of the month before as it
// stands today. No other month has any pay.
pub spec fn is_current(saved: Saved, history: History) -> Bool {
  every id: Text {
    every month: YearMonth { month_is_current(saved, history, id, month) }
  }
}

spec fn month_is_current(saved: Saved, history: History, id: Str, month: YearMonth) -> Bool {
  opaque

  pay = saved.pay(history.records, id, month)
  if not history.is_closed(month) { return identical(pay, Pay {}) }
  is_right(pay, history.terms, id, month, saved.pay_before(history.records, id, month))
}

pub proof fn new_books_are_current(saved: Saved, first_month: YearMonth) {
  claim is_current(saved, History.new(first_month))
}

pub proof fn entry_keeps_current(saved: Saved, before: History, after: History) {
  require after.follows(before), saved.completes(before, after), is_current(saved, before)
  claim is_current(saved, after)

  prove every id: Text {
    every month: YearMonth { month_is_current(saved, after, id, month) }
  } by {
    entry_keeps_month_current(saved, before, after, id, month)
  }
}

proof fn entry_keeps_month_current(
  saved: Saved,
  before: History,
  after: History,
  id: Str,
  month: YearMonth,
) {
  require after.follows(before), saved.completes(before, after), is_current(saved, before)
  claim month_is_current(saved, after, id, month)

  prove month_is_current(saved, before, id, month)

  // A month that the entry calculates is right by `completes`. Any other closed month comes before
  // those, so neither its terms nor the running totals that it starts from have changed.
  if before.is_closed(month) and not after.newest().months.has(month) {
    if month_before(month) is some(earlier) {
      prove not after.newest().months.has(earlier)
      stranger_has_no_pay(saved, before, id, earlier)
    }

    pay = saved.pay(before.records, id, month)
    previous = saved.pay_before(before.records, id, month)
    sheets.stays_right(pay, before.terms, after.terms, id, month, previous)
  }
}

pub proof fn stranger_has_no_pay(saved: Saved, history: History, id: Str, month: YearMonth) {
  require is_current(saved, history)
  claim history.terms.employees.has(id) or saved.pay(history.records, id, month).is_nothing()
}

pub proof fn open_month_has_no_pay(saved: Saved, history: History, id: Str, month: YearMonth) {
  require is_current(saved, history)
  claim history.is_closed(month) or identical(saved.pay(history.records, id, month), Pay {})
}

// One figure of an employee's pay, added up from January to this month.
pub spec fn year_sum(
  saved: Saved,
  records: [Record],
  id: Str,
  month: YearMonth,
  figure: Figure,
) -> Int {
  decreases month.month

  own = saved.pay(records, id, month).earned.cents(figure)
  if month.month == 1 { return own }
  own + year_sum(saved, records, id, YearMonth { ..month, month: month.month - 1 }, figure)
}

// A running total is the sum of the year's months as they stand now, after every correction.
pub proof fn totals_are_unmixed(
  saved: Saved,
  history: History,
  id: Str,
  month: YearMonth,
  figure: Figure,
) {
  decreases month.month
  require is_current(saved, history), history.last_closed is some(last) and month <= last
  claim saved.pay(history.records, id, month).year_to_date.cents(figure)
    == year_sum(saved, history.records, id, month, figure)

  prove month_is_current(saved, history, id, month)

  if month.month > 1 {
    earlier = YearMonth { ..month, month: month.month - 1 }
    totals_are_unmixed(saved, history, id, earlier, figure)
    stranger_has_no_pay(saved, history, id, earlier)
    open_month_has_no_pay(saved, history, id, earlier)
  }
}
