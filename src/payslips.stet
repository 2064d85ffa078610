// Turns a month's pay, and whatever is outstanding, into payslips.
import json { Json }
import time { YearMonth }
import ./amounts { Amounts, Money }
import ./revisions { Revision }
import ./sheets { Pay, Sheet }
import ./terms { Terms }

// What one correction changed in one month of an employee's pay.
pub data Adjustment { label: Text, month: YearMonth, difference: Amounts }

pub type NotNegative = Money where it >= 0

// What an employee's next payslip has to settle. `overpaid` is what their last one couldn't
// recover.
pub data Outstanding { adjustments: List<Adjustment> = [], overpaid: NotNegative = 0 }

// It's negative if the employee owes the employer.
pub fn Outstanding.total(self) -> Money {
  @adjustments.sum(line => line.difference.net()) - @overpaid
}

// Gives each employee whose month was revised a labeled line for the difference.
pub fn add_adjustments(
  edit owed: Map<Text, Outstanding>,
  label: Str,
  month: YearMonth,
  revision: Revision,
) {
  claim every id: Text {
    (owed.get(id) else Outstanding {}).total()
      == ((old owed).get(id) else Outstanding {}).total() + revision.difference(id).net()
  }

  for id, difference in revision.differences {
    owed.get_or_insert(id, Outstanding {}).adjustments.push(Adjustment { label, month, difference })
  }
}

pub data Payslip {
  name: Text,
  pay: Pay,
  brought_forward: Outstanding,
  paid: NotNegative,
  still_overpaid: NotNegative,
}

// One month's payslips, by employee.
pub data PayRun { payslips: Map<Text, Payslip> = Map() }

pub PayRun is Json { is_saved = true }

// Returns none if there's nothing to tell the employee.
fn settle(name: Str, pay: Pay, outstanding: Outstanding) -> Payslip? {
  claim if result is some(payslip) {
    payslip.paid - payslip.still_overpaid == pay.earned.net() + outstanding.total()
  } else {
    pay.earned.net() == 0 and outstanding.adjustments.is_empty() and outstanding.overpaid == 0
  }

  // It lists every adjustment, pays nothing negative, and never pays someone who's still overpaid.
  claim if result is some(payslip) {
    identical(payslip.brought_forward, outstanding)
      and payslip.paid >= 0
      and (payslip.paid == 0 or payslip.still_overpaid == 0)
  }

  if pay.earned.is_zero() and outstanding == Outstanding {} { return none }
  due = pay.earned.net() + outstanding.total()
  Payslip {
    name,
    pay,
    brought_forward: outstanding,
    paid: if due > 0 { due } else { 0 },
    still_overpaid: if due < 0 { -due } else { 0 },
  }
}

// What the run settled for this employee, in cash and as an overpayment that it carries forward.
spec fn settled(run: PayRun, id: Str) -> Int {
  if run.payslips.get(id) is some(slip) { slip.paid.units - slip.still_overpaid.units } else { 0 }
}

pub fn issue(terms: Terms, sheet: Sheet, outstanding: Map<Text, Outstanding>) -> PayRun {
  claim every id, _ in terms.employees {
    settled(result, id)
      == sheet.pay(id).earned.net().units + (outstanding.get(id) else Outstanding {}).total().units
  }

  var run = PayRun {}
  for id, employee in terms.employees {
    owed = outstanding.get(id) else Outstanding {}
    if settle(employee.name, sheet.pay(id), owed) is some(payslip) { run.payslips[id] = payslip }
  }

  run
}
