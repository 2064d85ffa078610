// Lemmas about when a month's pay is still right without being recalculated.
part of sheets

pub proof fn equal_pay_is_right(
  a: Pay,
  b: Pay,
  terms: Terms,
  id: Str,
  month: YearMonth,
  previous: Pay,
) {
  claim if a == b and is_right(b, terms, id, month, previous) {
    is_right(a, terms, id, month, previous)
  }

  amounts.equal_figures(a.earned, b.earned)
  amounts.equal_figures(a.year_to_date, b.year_to_date)
}

proof fn no_pay_earns_nothing(deductions: [Deduction], so_far: Amounts) {
  claim cents_left(deductions, so_far, 0) == 0
  claim every name: Text { cents_taken(deductions, name, so_far, 0) == 0 }

  if deductions.size > 0 {
    no_pay_earns_nothing(deductions[..deductions.size - 1], so_far)
  }
}

// A month needn't be recalculated if its terms haven't changed, even for someone who's new.
pub proof fn stays_right(
  pay: Pay,
  was: Terms,
  now: Terms,
  id: Str,
  month: YearMonth,
  previous: Pay,
) {
  require is_right(pay, was, id, month, previous), agree_on(was, now, month)
  require if was.employees.has(id) { now.employees.has(id) } else { previous.is_nothing() }
  claim is_right(pay, now, id, month, previous)

  no_pay_earns_nothing(now.deductions_in(month), carried(previous, month))
}
