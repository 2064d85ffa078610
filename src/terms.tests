import ./samples { april, february, january, march }

fn terms_with_ann(changes: [Change]) -> Terms {
  var terms = Terms.new()
  terms.apply(:employee("ann", "Ann Lee"))
  for change in changes { terms.apply(change) }
  terms
}

fn pay_to_april(changes: [Change]) -> List<Money> {
  terms = terms_with_ann(changes)
  january.through(april).map(month => terms.employees["ann"].gross(month))
}

test "a salary holds until the next one begins, in whatever order they were recorded" {
  expect pay_to_april([:salary("ann", april, 30), :salary("ann", february, 20)]) == [0, 20, 20, 30]
}

test "a canceled salary gives way to the one before it" {
  expect pay_to_april([
    :salary("ann", january, 10),
    :salary("ann", march, 20),
    :cancel_salary("ann", march),
  ]) == [10, 10, 10, 10]
}

test "a bonus is for one month, and a second replaces the first" {
  expect pay_to_april([
    :salary("ann", january, 10),
    :bonus("ann", march, 5),
    :bonus("ann", march, 7),
  ]) == [10, 10, 17, 10]
}

test "deductions keep the order in which they were first recorded" {
  rule = Rule { basis: :monthly, bands: [] }
  terms = terms_with_ann([
    :deduction("tax", march, rule),
    :deduction("pension", january, rule),
    :deduction("tax", february, rule),
  ])
  expect terms.deductions(january).map(each => each.name) == ["pension"]
  expect terms.deductions(february).map(each => each.name) == ["tax", "pension"]
}

test "a change to something that isn't there is refused" {
  expect terms_with_ann([:salary("anne", march, 1)]) fails Refused {
    message: "there's no employee anne",
  }

  expect terms_with_ann([:employee("ann", "Ann Other")]) fails Refused { .. }
  expect terms_with_ann([:cancel_salary("ann", march)]) fails Refused { .. }
  expect terms_with_ann([:cancel_deduction("tax", march)]) fails Refused { .. }
  expect terms_with_ann([:installment("anne", 1)]) fails Refused {
    message: "there's no employee anne",
  }

  expect terms_with_ann([
    each(Change.repayment("anne", 1), Change.write_off("anne", -1)),
  ]) fails Refused { message: "there's no employee anne" }

  expect terms_with_ann([:cancel_installment("ann")]) fails Refused {
    message: "ann has no installment",
  }
}
