const tax = Rule {
  basis: :yearly,
  bands: [Band { from: 12_000, rate: 20 }, Band { from: 50_000, rate: 40 }],
}

const pension = Rule { basis: :monthly, bands: [Band { from: 500, rate: 5 }], cap: 1000 }

fn after(gross: Money, deducted: Money = 0) -> SoFar { SoFar { gross, deducted } }

test "yearly bands go by the running total" {
  expect tax.due(after(8000), 4000) == 0
  expect tax.due(after(10_000), 4000) == 400
  expect tax.due(after(49_000), 4000) == 200 + 1200
  expect tax.due(after(0), 60_000) == 7600 + 4000
}

test "monthly bands start again each month" {
  expect pension.due(after(90_000), 500) == 0
  expect pension.due(after(90_000), 2500) == 100
}

test "a deduction stops at its cap" {
  expect pension.due(after(0, deducted: 900), 2500) == 100
  expect pension.due(after(0, deducted: 999.99), 2500) == 0.01
  expect pension.due(after(0, deducted: 1000), 2500) == 0
  expect pension.due(after(0, deducted: 1200), 2500) == 0
}

test "half a cent is rounded up" {
  expect pension.due(after(0), 500.09) == 0
  expect pension.due(after(0), 500.10) == 0.01
}

test "yearly bands take the same in parts as at once" (first: Amount, second: Amount) {
  expect tax.due(after(0), first) + tax.due(after(first), second)
    == tax.due(after(0), first + second)
}

test "the largest pay of a year fits" {
  everything = Rule { basis: :yearly, bands: [Band { from: 0, rate: 100 }] }
  expect everything.due(after(219_999_999_999.78), 19_999_999_999.98) == 19_999_999_999.98
}
