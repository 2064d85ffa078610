// Turns a month's pay, and whatever is outstanding, into payslips.
import json { Json }
import time { YearMonth }
import ./amounts { Amounts, Figure, Money, Unit }
import ./recovery { Limits }
import ./revisions { Revision }
import ./settlements { Settlement, Standing, repaid_in_rows, standing_for, written_off_in_rows }
import ./sheets { Pay, Sheet }
import ./terms { Terms }

// What one correction changed in one month of an employee's pay.
pub data Adjustment { label: Text, month: YearMonth, difference: Amounts }

pub type NotNegative = Money where it >= 0

// What an employee's next payslip has to settle. `overpaid` is what their last one couldn't
// recover, and `odd_change` is what it held back by rounding.
pub data Outstanding {
  adjustments: List<Adjustment> = [],
  overpaid: NotNegative = 0,
  settlements: List<Settlement> = [],
  odd_change: NotNegative = 0,
}

pub spec fn Outstanding.cents(self) -> Int {
  net_cents(@adjustments)
    - @overpaid.units
    + repaid_in_rows(@settlements)
    + written_off_in_rows(@settlements)
    + @odd_change.units
}

// It's negative if the employee owes the employer.
pub fn Outstanding.total(self) -> Money {
  claim result.units == @cents()

  @adjustments.sum(line => line.difference.net())
    - @overpaid
    + @settlements.sum(row => row.amount)
    + @odd_change
}

pub spec fn owed_to(owed: Map<Text, Outstanding>, id: Str) -> Outstanding {
  owed.get(id) else Outstanding {}
}

pub spec fn differ_only_in_adjustments(a: Outstanding, b: Outstanding) -> Bool {
  a.overpaid == b.overpaid and a.odd_change == b.odd_change and a.settlements == b.settlements
}

// A difference has a line even if it leaves net pay the same.
pub spec fn lines_for(revision: Revision, id: Str, label: Str, month: YearMonth) -> [Adjustment] {
  difference = revision.differences.get(id) else return []
  [Adjustment { label, month, difference }]
}

pub spec fn net_cents(lines: [Adjustment]) -> Int { lines.sum(line => line.difference.cents(:net)) }

// Gives each employee whose month was revised a labeled line for the difference.
pub fn add_adjustments(
  edit owed: Map<Text, Outstanding>,
  label: Str,
  month: YearMonth,
  revision: Revision,
) {
  claim every id: Text {
    identical(
      owed_to(owed, id).adjustments,
      owed_to(old owed, id).adjustments + lines_for(revision, id, label, month),
    )
  }

  claim every id: Text {
    differ_only_in_adjustments(owed_to(owed, id), owed_to(old owed, id))
  }

  for id, difference in revision.differences {
    owed.get_or_insert(id, Outstanding {}).adjustments.push(Adjustment { label, month, difference })
  }
}

// `brought_forward` is what came in from before. `still_overpaid` and `held_back` go out, as the
// next payslip's `overpaid` and `odd_change`.
pub data Payslip {
  name: Text,
  pay: Pay,
  brought_forward: Outstanding,
  paid: NotNegative,
  still_overpaid: NotNegative,
  held_back: NotNegative = 0,
}

// The books have always had it under this name.
pub Payslip is Json { held_back as "odd_change" }

// One month's payslips, by employee. `standing` carries forward all that stands repaid and written
// off, even for someone who gets no payslip.
pub type PayRun {
  pub readonly payslips: Map<Text, Payslip> = Map(),
  pub readonly standing: Map<Text, Standing> = Map(),
}
  // No one is left owed odd change while a write-off stands for them.
  claim every id, settled in @standing {
    if settled.written_off > 0 and @payslips.get(id) is some(payslip) { payslip.held_back == 0 }
  }

pub PayRun is Json { is_saved = true }

pub spec fn no_payslips() -> PayRun { PayRun {} }

// To a claim, having no payslip is the same as having one with nothing on it.
spec fn blank() -> Payslip {
  Payslip { name: "", pay: Pay {}, brought_forward: Outstanding {}, paid: 0, still_overpaid: 0 }
}

pub spec fn PayRun.payslip(self, id: Str) -> Payslip { @payslips.get(id) else blank() }

// What the run leaves for the next one to recover, or to pay.
pub fn PayRun.carried_forward(self) -> Map<Text, Outstanding> {
  claim every id: Text { owed_to(result, id).adjustments.is_empty() }
  claim every id: Text { owed_to(result, id).settlements.is_empty() }
  claim every id: Text { owed_to(result, id).overpaid == @payslip(id).still_overpaid }
  claim every id: Text { owed_to(result, id).odd_change == @payslip(id).held_back }

  var owed = Map<Text, Outstanding>()
  for id, payslip in @payslips {
    if payslip.still_overpaid > 0 or payslip.held_back > 0 {
      owed[id] = Outstanding { overpaid: payslip.still_overpaid, odd_change: payslip.held_back }
    }
  }

  owed
}

// What's due is rounded down if the month has gross pay and the limits allow it, and otherwise it's
// paid in full. Either way it moves by less than one unit.
spec fn Payslip.rounds(self, pay: Pay, limits: Limits, unit: Unit) -> Bool {
  due = @paid.units + @held_back.units
  rounded = due - due % unit.units
  is_rounded = pay.earned.gross != 0 and limits.allow(rounded, pay.earned.cents(:net))
  @paid.units == (if is_rounded { rounded } else { due }) and 0 <= @held_back < unit
}

// Someone for whom a write-off stands is paid to the cent.
pub spec fn unit_for(terms: Terms, standing: Standing) -> Unit {
  if standing.written_off > 0 { 0.01 } else { terms.unit }
}

// The payslip shows the month's pay, and pays what that and the lines brought forward add up to. It
// carries forward just its odd change, and the part of a debt that the limits keep it from
// recovering.
pub spec fn Payslip.is_right_for(self, pay: Pay, limits: Limits, unit: Unit) -> Bool {
  (net, owed) = (pay.earned.cents(:net), @brought_forward.cents())
  debt = max(-owed, 0)
  (every figure: Figure { @pay.earned.cents(figure) == pay.earned.cents(figure) })
    and @paid.units + @held_back.units - @still_overpaid.units == net + owed
    and @still_overpaid.units == debt - limits.cents_recovered(debt, net)
    and limits.allow(@paid.units, net)
    and @rounds(pay, limits, unit)
}

// What rounding holds back from a payslip that would pay `due`. One that it would take past the
// limits isn't rounded.
fn amount_to_hold_back(due: Money, earned: Amounts, limits: Limits, unit: Unit) -> Money {
  (net, odd) = (earned.net(), Money.units(due.units % unit.units))
  if earned.gross == 0 or due - odd < net - limits.most_taken(net) { 0 } else { odd }
}

// Returns none if there's nothing to tell the employee.
fn make_payslip(
  name: Str,
  pay: Pay,
  outstanding: Outstanding,
  limits: Limits,
  unit: Unit,
) -> Payslip? {
  require pay.earned.net() >= 0
  claim (result else blank()).is_right_for(pay, limits, unit)
  claim identical((result else blank()).brought_forward, outstanding)
  claim if result is some(payslip) { identical(payslip.pay, pay) }

  if pay.earned.is_zero() and outstanding == Outstanding {} { return none }
  (net, owed) = (pay.earned.net(), outstanding.total())
  still_overpaid: Money = if owed < 0 { -owed - limits.recover(-owed, net) } else { 0 }
  due = net + owed + still_overpaid
  held_back = amount_to_hold_back(due, pay.earned, limits, unit)
  Payslip {
    name,
    pay,
    brought_forward: outstanding,
    paid: due - held_back,
    still_overpaid,
    held_back,
  }
}

pub fn issue(
  terms: Terms,
  sheet: Sheet,
  outstanding: Map<Text, Outstanding>,
  standing: Map<Text, Standing>,
) -> PayRun {
  claim every id, _ in terms.employees {
    result.payslip(id)
        .is_right_for(sheet.pay(id), terms.limits(id), unit_for(terms, standing_for(standing, id)))
      and identical(result.payslip(id).brought_forward, owed_to(outstanding, id))
  }

  claim every id, _ in result.payslips { terms.employees.has(id) }
  claim identical(result.standing, standing)

  // No one waits for a whole unit, or for anything at all once their pay has stopped.
  claim every _, payslip in result.payslips {
    payslip.held_back < terms.unit and (payslip.held_back == 0 or payslip.pay.earned.gross != 0)
  }

  var payslips = Map<Text, Payslip>()
  for id, employee in terms.employees {
    owed = outstanding.get(id) else Outstanding {}

    // Odd change is money owed, which no one may be while a write-off stands for them.
    unit: Unit = if (standing.get(id) else Standing {}).written_off > 0 { 0.01 } else { terms.unit }
    if make_payslip(employee.name, sheet.pay(id), owed, terms.limits(id), unit) is some(payslip) {
      payslips[id] = payslip
    }
  }

  PayRun { payslips, standing }
}
