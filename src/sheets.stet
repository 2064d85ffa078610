// Calculates a month's pay from the terms and the running totals.
part proofs/sheets

import time { YearMonth }
import ./amounts { Amounts, Figure, Money }
import ./deductions { SoFar }
import ./terms { Deduction, Terms, agree_on }

// One employee's month, and their running totals once it's included.
pub data Pay { earned: Amounts = Amounts {}, year_to_date: Amounts = Amounts {} }

// One month's pay, by employee. Someone who has left stays on it until the year ends, to carry
// their running totals.
pub data Sheet { lines: Map<Text, Pay> = Map() }

// Someone with no line has earned nothing this year.
pub fn Sheet.pay(self, id: Str) -> Pay { @lines.get(id) else Pay {} }

spec fn cents_due(deduction: Deduction, so_far: Amounts, gross: Int) -> Int {
  deduction.rule.cents_due(so_far.gross.units, so_far.cents(:deduction(deduction.name)), gross)
}

// What's left of `gross` once these deductions have been taken.
spec fn cents_left(deductions: [Deduction], so_far: Amounts, gross: Int) -> Int {
  last = deductions.last() else return gross
  left = cents_left(deductions[..deductions.size - 1], so_far, gross)
  left - min(cents_due(last, so_far, gross), left)
}

// A deduction takes what's due, or what the earlier ones have left if that's less.
spec fn cents_taken(deductions: [Deduction], name: Str, so_far: Amounts, gross: Int) -> Int {
  last = deductions.last() else return 0
  earlier = deductions[..deductions.size - 1]
  if last.name != name { return cents_taken(earlier, name, so_far, gross) }
  min(cents_due(last, so_far, gross), cents_left(earlier, so_far, gross))
}

// One figure of a month's pay.
spec fn cents_earned(deductions: [Deduction], so_far: Amounts, gross: Int, figure: Figure) -> Int {
  match figure {
    :gross => gross
    :net => cents_left(deductions, so_far, gross)
    :deduction(name) => cents_taken(deductions, name, so_far, gross)
  }
}

// Running totals carry from the month before, and start again in January.
pub spec fn carried(previous: Pay, month: YearMonth) -> Amounts {
  if month.month == 1 { Amounts {} } else { previous.year_to_date }
}

pub spec fn Pay.is_nothing(self) -> Bool {
  every figure: Figure {
    @earned.cents(figure) == 0 and @year_to_date.cents(figure) == 0
  }
}

// Every figure of `pay` is what the terms give this person, after their pay in the month before.
pub spec fn is_right(pay: Pay, terms: Terms, id: Str, month: YearMonth, previous: Pay) -> Bool {
  opaque

  if not terms.employees.has(id) { return pay.is_nothing() }
  so_far = carried(previous, month)
  every figure: Figure {
    pay.earned.cents(figure)
        == cents_earned(terms.deductions_in(month), so_far, terms.gross_cents(id, month), figure)
      and pay.year_to_date.cents(figure) == so_far.cents(figure) + pay.earned.cents(figure)
  }
}

// Takes the deductions in order, each from what the earlier ones have left.
fn calculate_pay(gross: Money, deductions: [Deduction], so_far: Amounts) -> Pay {
  require gross >= 0
  proved require deductions.all_distinct(deduction => deduction.name)
  claim every figure: Figure {
    result.earned.cents(figure) == cents_earned(deductions, so_far, gross.units, figure)
  }

  claim every figure: Figure { result.earned.cents(figure) >= 0 }
  claim every figure: Figure {
    result.year_to_date.cents(figure) == so_far.cents(figure) + result.earned.cents(figure)
  }

  // No deduction takes more once its cap is reached.
  claim every deduction in deductions {
    if deduction.rule.cap is some(cap) {
      result.year_to_date.deducted(deduction.name)
        <= max(Money(cap), so_far.deducted(deduction.name))
    }
  }

  var earned = Amounts { gross }
  for index, deduction in deductions {
    invariant earned.gross == gross
    invariant earned.cents(:net) == cents_left(deductions[..index], so_far, gross.units)
    invariant earned.cents(:net) >= 0
    invariant every name: Text {
      earned.deducted(name).units == cents_taken(deductions[..index], name, so_far, gross.units)
    }

    invariant every name: Text { earned.deducted(name) >= 0 }
    invariant every i in index..deductions.size { earned.deducted(deductions[i].name) == 0 }
    invariant every i in 0..index {
      if deductions[i].rule.cap is some(cap) {
        earned.deducted(deductions[i].name) == 0
          or so_far.deducted(deductions[i].name) + earned.deducted(deductions[i].name) <= cap
      }
    }

    deducted = so_far.deducted(deduction.name)
    due = deduction.rule.due(SoFar { gross: so_far.gross, deducted }, gross)
    earned.deduct(deduction.name, min(due, earned.net()))
  }

  Pay { earned, year_to_date: so_far.plus(earned) }
}

// `previous` is the sheet of the month before, which is empty if the books begin with this one.
pub fn calculate(terms: Terms, month: YearMonth, previous: Sheet) -> Sheet {
  claim every id: Text { is_right(result.pay(id), terms, id, month, previous.pay(id)) }
  claim every id: Text { result.pay(id).earned.cents(:net) >= 0 }

  deductions = terms.deductions(month)
  var sheet = Sheet {}
  for id, employee in terms.employees {
    so_far = if month.month == 1 { Amounts {} } else { previous.pay(id).year_to_date }
    pay = calculate_pay(employee.gross(month), deductions, so_far)
    if pay != Pay {} { sheet.lines[id] = pay }
  }

  sheet
}
