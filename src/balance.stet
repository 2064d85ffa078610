// The proof that what was paid, less what stands repaid and written off, plus what's outstanding,
// equals the recalculated pay. Nothing here runs.
import time { YearMonth }
import ./amounts { Figure }
import ./history { History, Record }
import ./ledger { Saved }
import ./months { month_before, ordinal }
import ./payslips { Adjustment, net_cents }
import ./settlements { WriteOffs, repaid_in_file, written_off_in_file }
import ./unmixed { is_current, open_month_has_no_pay, stranger_has_no_pay }

// Every line on the employee's payslips. A month's own pay counts as a line for that month.
pub spec fn issued(saved: Saved, records: [Record], id: Str) -> [Adjustment] {
  last = records.last() else return []
  earlier = issued(saved, records[..records.size - 1], id)
  :close(month) = last.entry else return earlier
  payslip = saved.run(last).payslip(id)
  earlier
    + [Adjustment { label: "", month, difference: payslip.pay.earned }]
    + payslip.brought_forward.adjustments
}

// The cents that the employee's payslips have paid.
pub spec fn paid_since_opening(saved: Saved, records: [Record], id: Str) -> Int {
  last = records.last() else return 0
  earlier = paid_since_opening(saved, records[..records.size - 1], id)
  if last.entry is :close(_) { earlier + saved.run(last).payslip(id).paid.units } else { earlier }
}

// The cents in all of the employee's repayment lines.
pub spec fn repaid_since_opening(records: [Record], id: Str) -> Int {
  last = records.last() else return 0
  earlier = repaid_since_opening(records[..records.size - 1], id)
  if last.entry is :apply(_, changes) { earlier + repaid_in_file(changes, id) } else { earlier }
}

// One figure, added up over the lines that name this month.
pub spec fn shown(lines: [Adjustment], month: YearMonth, figure: Figure) -> Int {
  lines.sum(line => if line.month == month { line.difference.cents(figure) } else { 0 })
}

// The issued and outstanding lines for a month add up to this figure of it, as it stands now.
pub spec fn month_adds_up(
  saved: Saved,
  records: [Record],
  id: Str,
  month: YearMonth,
  figure: Figure,
) -> Bool {
  opaque

  shown(issued(saved, records, id), month, figure)
      + shown(saved.outstanding(records, id), month, figure)
    == saved.pay(records, id, month).earned.cents(figure)
}

// The payslips have paid what their lines come to, and any overpayment that's been repaid or
// written off, or is still to be recovered, less the odd change that the last one held back.
spec fn cash_adds_up(saved: Saved, history: History, id: Str) -> Bool {
  opaque

  overpaid = saved.overpaid(history.records, id)
  odd_change = saved.odd_change(history.records, id)
  at_close = saved.standing_at_close(history.records, id)
  paid_since_opening(saved, history.records, id)
      == net_cents(issued(saved, history.records, id))
        + overpaid
        - odd_change
        + at_close.repaid.units
        + at_close.written_off.units
    and at_close.repaid.units + saved.repaid_since_close(history.records, id)
      == repaid_since_opening(history.records, id)
    and (history.terms.employees.has(id)
      or (overpaid == 0
        and odd_change == 0
        and at_close.written_off == 0
        and saved.repaid_since_close(history.records, id) == 0
        and saved.write_offs_since_close(history.records, id) == WriteOffs {}))
}

// A close issues payslips only to employees, so it mustn't owe anyone else a line.
spec fn owes_no_stranger(
  saved: Saved,
  history: History,
  id: Str,
  month: YearMonth,
  figure: Figure,
) -> Bool {
  opaque

  history.terms.employees.has(id)
    or shown(saved.outstanding(history.records, id), month, figure) == 0
}

pub spec fn is_balanced(saved: Saved, history: History) -> Bool {
  is_current(saved, history)
    and (every id: Text { cash_adds_up(saved, history, id) })
    and every id: Text {
      every month: YearMonth {
        every figure: Figure {
          month_adds_up(saved, history.records, id, month, figure)
            and owes_no_stranger(saved, history, id, month, figure)
        }
      }
    }
}

pub proof fn new_books_are_balanced(saved: Saved, first_month: YearMonth) {
  claim is_balanced(saved, History.new(first_month))
}

pub proof fn entry_keeps_balance(saved: Saved, before: History, after: History) {
  require after.follows(before), saved.completes(before, after), is_balanced(saved, before)
  claim is_balanced(saved, after)

  unmixed.entry_keeps_current(saved, before, after)
  prove every id: Text { cash_adds_up(saved, after, id) } by {
    entry_keeps_cash(saved, before, after, id)
  }

  prove every id: Text {
    every month: YearMonth {
      every figure: Figure {
        month_adds_up(saved, after.records, id, month, figure)
          and owes_no_stranger(saved, after, id, month, figure)
      }
    }
  } by {
    if after.newest().entry is :close(_) {
      close_keeps_month(saved, before, after, id, month, figure)
    } else {
      correction_keeps_month(saved, before, after, id, month, figure)
    }
  }
}

proof fn entry_keeps_cash(saved: Saved, before: History, after: History, id: Str) {
  require after.follows(before), saved.completes(before, after), cash_adds_up(saved, before, id)
  require is_current(saved, before), is_current(saved, after)
  claim cash_adds_up(saved, after, id)

  prove after.records[..after.records.size - 1] == before.records

  if after.newest().entry is :apply(_, changes) {
    prove after.terms.employees.has(id)
      or (repaid_in_file(changes, id) == 0 and written_off_in_file(changes, id) == 0)
  }

  if after.newest().entry is :close(month) {
    payslip = saved.run(after.newest()).payslip(id)
    prove saved.issues(before, after, month)
    prove net_cents(issued(saved, after.records, id))
      == net_cents(issued(saved, before.records, id))
        + payslip.pay.earned.cents(:net)
        + net_cents(payslip.brought_forward.adjustments)
    prove paid_since_opening(saved, after.records, id)
      == paid_since_opening(saved, before.records, id) + payslip.paid.units
  }
}

// A correction has one line at most for each month.
proof fn lines_show_difference(
  saved: Saved,
  record: Record,
  label: Str,
  months: [YearMonth],
  id: Str,
  month: YearMonth,
  figure: Figure,
) {
  decreases months.size
  require every j in 0..months.size {
    every i in 0..j { ordinal(months[i]) < ordinal(months[j]) }
  }

  claim shown(saved.lines(record, label, months, id), month, figure)
    == if months.has(month) {
      saved.revision(record, month).difference(id).cents(figure)
    } else {
      0
    }

  if months.size > 0 {
    lines_show_difference(saved, record, label, months[..months.size - 1], id, month, figure)
  }
}

proof fn correction_keeps_month(
  saved: Saved,
  before: History,
  after: History,
  id: Str,
  month: YearMonth,
  figure: Figure,
) {
  require after.follows(before),
    saved.completes(before, after),
    after.newest().entry is :apply(_, _)
  require is_current(saved, before), is_current(saved, after)
  require month_adds_up(saved, before.records, id, month, figure),
    owes_no_stranger(saved, before, id, month, figure)
  claim month_adds_up(saved, after.records, id, month, figure),
    owes_no_stranger(saved, after, id, month, figure)

  prove after.records[..after.records.size - 1] == before.records

  record = after.newest()
  if record.entry is :apply(label, _) {
    lines_show_difference(saved, record, label, record.months, id, month, figure)
    prove shown(saved.outstanding(after.records, id), month, figure)
      == shown(saved.outstanding(before.records, id), month, figure)
        + shown(saved.lines(record, label, record.months, id), month, figure)
    prove if record.months.has(month) { saved.revises(before, after, month) }
    prove saved.pay(after.records, id, month).earned.cents(figure)
      == saved.pay(before.records, id, month).earned.cents(figure)
        + shown(saved.lines(record, label, record.months, id), month, figure)
  }

  stranger_has_no_pay(saved, before, id, month)
  stranger_has_no_pay(saved, after, id, month)
}

proof fn close_keeps_month(
  saved: Saved,
  before: History,
  after: History,
  id: Str,
  month: YearMonth,
  figure: Figure,
) {
  require after.follows(before), saved.completes(before, after), after.newest().entry is :close(_)
  require is_current(saved, before), is_current(saved, after)
  require month_adds_up(saved, before.records, id, month, figure),
    owes_no_stranger(saved, before, id, month, figure)
  claim month_adds_up(saved, after.records, id, month, figure),
    owes_no_stranger(saved, after, id, month, figure)

  prove after.records[..after.records.size - 1] == before.records

  open_month_has_no_pay(saved, before, id, month)
  stranger_has_no_pay(saved, after, id, month)
  if after.newest().entry is :close(closed) {
    payslip = saved.run(after.newest()).payslip(id)
    prove saved.issues(before, after, closed)
    prove shown(payslip.brought_forward.adjustments, month, figure)
      == shown(saved.outstanding(before.records, id), month, figure)
    prove shown(issued(saved, after.records, id), month, figure)
      == shown(issued(saved, before.records, id), month, figure)
        + shown(payslip.brought_forward.adjustments, month, figure)
        + if closed == month { payslip.pay.earned.cents(figure) } else { 0 }
  }
}

const end_of_calendar = YearMonth { year: 9999, month: 12 }

// The employee's net pay in every month up to this one, as they stand now.
spec fn net_through(saved: Saved, records: [Record], id: Str, month: YearMonth) -> Int {
  decreases ordinal(month)

  own = saved.pay(records, id, month).earned.cents(:net)
  earlier = month_before(month) else return own
  own + net_through(saved, records, id, earlier)
}

pub spec fn recalculated(saved: Saved, records: [Record], id: Str) -> Int {
  net_through(saved, records, id, end_of_calendar)
}

spec fn net_shown_through(lines: [Adjustment], month: YearMonth) -> Int {
  lines.sum(line => if ordinal(line.month) <= ordinal(month) {
    line.difference.cents(:net)
  } else {
    0
  })
}

proof fn one_more_month(lines: [Adjustment], month: YearMonth) {
  claim net_shown_through(lines, month)
    == shown(lines, month, :net)
      + if month_before(month) is some(earlier) { net_shown_through(lines, earlier) } else { 0 }
}

proof fn months_add_up(saved: Saved, history: History, id: Str, month: YearMonth) {
  decreases ordinal(month)
  require is_balanced(saved, history)
  claim net_shown_through(issued(saved, history.records, id), month)
      + net_shown_through(saved.outstanding(history.records, id), month)
    == net_through(saved, history.records, id, month)

  prove month_adds_up(saved, history.records, id, month, :net)

  one_more_month(issued(saved, history.records, id), month)
  one_more_month(saved.outstanding(history.records, id), month)  // The same goes for these lines.
  if month_before(month) is some(earlier) { months_add_up(saved, history, id, earlier) }
}

proof fn calendar_has_every_line(lines: [Adjustment]) {
  claim net_shown_through(lines, end_of_calendar) == net_cents(lines)
}

pub proof fn paid_plus_outstanding_is_recalculated(saved: Saved, history: History, id: Str) {
  require is_balanced(saved, history)

  spec at_close = saved.standing_at_close(history.records, id)
  claim at_close.repaid.units + saved.repaid_since_close(history.records, id)
    == repaid_since_opening(history.records, id)
  claim paid_since_opening(saved, history.records, id)
      - at_close.repaid.units
      - at_close.written_off.units
      + net_cents(saved.outstanding(history.records, id))
      - saved.overpaid(history.records, id)
      + saved.odd_change(history.records, id)
    == recalculated(saved, history.records, id)

  prove cash_adds_up(saved, history, id)

  months_add_up(saved, history, id, end_of_calendar)
  calendar_has_every_line(issued(saved, history.records, id))      // So no issued line is left out.
  calendar_has_every_line(saved.outstanding(history.records, id))  // The same goes for these lines.
}
