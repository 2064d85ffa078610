import ./samples { february, january, march, taxed, terms_of }

const capped_tax = """
  employee ann Ann Lee
  salary ann 2026-01 1000
  new deduction tax 2026-01 yearly 1500:10% cap 120
  """

fn sheet_for(month: YearMonth, changes: Str) -> Sheet {
  terms = terms_of(changes)
  var sheet = Sheet {}
  for each in january.through(month) { sheet = calculate(terms, each, sheet) }
  sheet
}

test "running totals carry into a band, and then into the cap" {
  expect sheet_for(january, capped_tax).pay("ann").earned == taxed(1000, 0)
  expect sheet_for(february, capped_tax).pay("ann").earned == taxed(1000, 50)
  expect sheet_for(march, capped_tax).pay("ann")
    == Pay { earned: taxed(1000, 70), year_to_date: taxed(3000, 120) }
}

test "running totals start again in January" {
  expect sheet_for(YearMonth { year: 2027, month: 2 }, capped_tax).pay("ann")
    == Pay { earned: taxed(1000, 50), year_to_date: taxed(2000, 50) }
}

test "someone who leaves keeps their totals until the year ends" {
  leaver = capped_tax + "\nsalary ann 2026-03 0"
  expect sheet_for(YearMonth { year: 2026, month: 12 }, leaver).pay("ann")
    == Pay { year_to_date: taxed(2000, 50) }
  expect sheet_for(YearMonth { year: 2027, month: 1 }, leaver) == Sheet {}
}

test "when pay runs out, the later deduction gets what's left" {
  greedy = capped_tax + "\nnew deduction order 2026-01 monthly 0:100%"
  expect sheet_for(february, greedy).pay("ann").earned.deductions
    == Map.of_pairs([("tax", 50), ("order", 950)])
}
