// Calculates a month's pay from the terms and the running totals.
import time { YearMonth }
import ./amounts { Amounts, Money }
import ./deductions { Rule, SoFar }
import ./terms { Terms }

// One employee's month, and their running totals once it's included.
pub data Pay { earned: Amounts = Amounts {}, year_to_date: Amounts = Amounts {} }

// One month's pay, by employee. Someone who has left stays on it until the year ends, to carry
// their running totals.
pub data Sheet { lines: Map<Text, Pay> = Map() }

// Someone with no line has earned nothing this year.
pub fn Sheet.pay(self, id: Str) -> Pay { @lines.get(id) else Pay {} }

// Takes the deductions in order, each from what the earlier ones have left.
fn calculate_pay(gross: Money, rules: Map<Text, Rule>, so_far: Amounts) -> Pay {
  require gross >= 0
  claim result.earned.gross == gross
  claim result.earned.net() >= 0
  claim every name: Text { result.earned.deducted(name) >= 0 }
  claim result.year_to_date.gross == so_far.gross + gross
  claim every name: Text {
    result.year_to_date.deducted(name) == so_far.deducted(name) + result.earned.deducted(name)
  }

  // No deduction takes more once its cap is reached.
  claim every name, rule in rules {
    if rule.cap is some(cap) {
      result.year_to_date.deducted(name) <= max(Money(cap), so_far.deducted(name))
    }
  }

  var earned = Amounts { gross }
  for name, rule in rules {
    due = rule.due(SoFar { gross: so_far.gross, deducted: so_far.deducted(name) }, gross)
    earned.deduct(name, min(due, earned.net()))
  }

  Pay { earned, year_to_date: so_far.plus(earned) }
}

// `previous` is the sheet of the month before, which is empty if the books begin with this one.
pub fn calculate(terms: Terms, month: YearMonth, previous: Sheet) -> Sheet {
  claim every id: Text { result.pay(id).earned.net() >= 0 }

  rules = terms.deductions(month)
  var sheet = Sheet {}
  for id, employee in terms.employees {
    so_far = if month.month == 1 { Amounts {} } else { previous.pay(id).year_to_date }
    pay = calculate_pay(employee.gross(month), rules, so_far)
    if not pay.year_to_date.is_zero() { sheet.lines[id] = pay }
  }

  sheet
}
