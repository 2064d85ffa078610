import ./samples { march, taxed, terms_of }

fn outstanding(difference: Amounts, overpaid: NotNegative = 0) -> Outstanding {
  Outstanding { adjustments: [Adjustment { label: "Late", month: march, difference }], overpaid }
}

// What's paid, and what's still overpaid, in a month whose own net pay is 900.
fn outcome(owed: Outstanding) -> (Money, Money) {
  payslip = make_payslip("Ann", Pay { earned: taxed(1000, 100) }, owed, Limits {}, unit: 0.01)
    else panic("Ann has pay")
  (payslip.paid, payslip.still_overpaid)
}

test "adjustments are added to the month's net pay" {
  expect outcome(Outstanding {}) == (900, 0)
  expect outcome(outstanding(taxed(50, 5))) == (945, 0)
  expect outcome(outstanding(taxed(-50, -5))) == (855, 0)
}

test "what a payslip can't recover is carried forward" {
  expect outcome(outstanding(taxed(-900, 0))) == (0, 0)
  expect outcome(outstanding(taxed(-900.01, 0))) == (0, 0.01)
  expect outcome(outstanding(taxed(50, 5), overpaid: 1000)) == (0, 55)
}

test "someone who has left gets a payslip only if something is outstanding" {
  terms = terms_of("employee ann Ann\nemployee bob Bob\nemployee cy Cy")
  owed: Map<Text, Outstanding> =
    Map.of_pairs([("ann", outstanding(taxed(50, 5))), ("cy", Outstanding { overpaid: 1 })])
  run = issue(terms, Sheet {}, owed, standing: Map())
  expect run.payslips.keys() == ["ann", "cy"]
  expect run.payslips["ann"].paid == 45
  expect run.payslips["cy"].still_overpaid == 1
}
