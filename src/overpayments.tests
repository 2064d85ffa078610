// Takes back an overpayment, or settles it another way, through the real commands.
import server/scenarios
import ./bureau {
  apply, close_and_pay_ann, failure, payroll, refusal, with_books, with_closed_quarter,
}
import ./samples { january }

test "an overpayment is recovered over as many payslips as it takes" with scenarios {
  with_closed_quarter(() => {
    _ = apply("Unpaid leave", "salary bob 2026-02 0\nsalary bob 2026-04 2000")
    for month in ["04", "05"] { _ = payroll("close 2026-{month}") }
    expect payroll("payslips 2026-04 bob") == """
      Bob Ray (bob)                            gross  pension      tax       net
      Pay for 2026-04                        2000.00   100.00     0.00   1900.00
      Adjustment for 2026-02: Unpaid leave  -2000.00  -100.00     0.00  -1900.00
      Adjustment for 2026-03: Unpaid leave  -2000.00  -100.00  -200.00  -1700.00
      Overpayment carried forward                                        1700.00
      PAID                                                                  0.00
      Year to date                           4000.00   200.00     0.00   3800.00

      """
    expect payroll("payslips 2026-05 bob") == """
      Bob Ray (bob)                  gross  pension     tax       net
      Pay for 2026-05              2000.00   100.00  200.00   1700.00
      Overpayment brought forward                            -1700.00
      PAID                                                       0.00
      Year to date                 6000.00   300.00  200.00   5500.00

      """
  })
}

// Two months are closed. Ann's net pay was 2600.00 in each, and Bob's and Cy's were 1800.00.
fn with_two_months(scene: fn()) {
  changes = """
    new deduction tax 2026-01 monthly 1000:20%
    employee ann Ann Lee
    salary ann 2026-01 3000
    employee bob Bob Roy
    salary bob 2026-01 2000
    employee cy Cy Dunn
    salary cy 2026-01 2000
    """
  with_books(january, changes, months_closed: 2, scene)
}

// This leaves Ann overpaid by 2399.96, with a net pay of 1400.02.
const cut = "salary ann 2026-01 1500.02"

test "a payslip pays the protected share, and carries the rest of the debt forward" with scenarios {
  with_two_months(() => {
    _ = apply("Cut", cut)
    expect apply("Gently", "protect 60%") == "Entry 6 records \"Gently\".\n"
    _ = payroll("close 2026-03")
    expect payroll("payslips 2026-03 ann") == """
      Ann Lee (ann)                   gross      tax       net
      Pay for 2026-03               1500.02   100.00   1400.02
      Adjustment for 2026-01: Cut  -1499.98  -300.00  -1199.98
      Adjustment for 2026-02: Cut  -1499.98  -300.00  -1199.98
      Overpayment carried forward                      1839.96
      PAID                                              840.02
      Year to date                  4500.06   300.00   4200.06

      """
    _ = apply("All of it", "protect 100%")
    expect close_and_pay_ann("2026-04") == "1400.02"
    _ = apply("None of it", "protect 0%")
    expect close_and_pay_ann("2026-05") == "0.00"
    expect close_and_pay_ann("2026-06") == "960.08"
    _ = payroll("verify")
  })
}

test "an installment stays until it's replaced or canceled, and 0 pauses recovery" with scenarios {
  with_two_months(() => {
    _ = apply("Cut", "{cut}\ninstallment ann 100\ninstallment bob 5")
    expect close_and_pay_ann("2026-03") == "1300.02"
    expect close_and_pay_ann("2026-04") == "1300.02"
    _ = apply("Pause", "installment ann 0")
    expect close_and_pay_ann("2026-05") == "1400.02"
    _ = apply("Cancel", "cancel installment ann")
    expect close_and_pay_ann("2026-06") == "0.00"
    expect failure(1, "apply - --label Again {each("", "--dry-run")}", "cancel installment ann\n")
      == "ann has no installment"
    _ = payroll("verify")
  })
}

test "back pay offsets a debt in full, whatever the limits" with scenarios {
  with_two_months(() => {
    _ = apply("Cut", "{cut}\ninstallment ann 0\nprotect 100%")
    expect close_and_pay_ann("2026-03") == "1400.02"
    _ = apply("Bonus", "bonus ann 2026-01 2000")
    expect close_and_pay_ann("2026-04") == "1400.02"
    expect payroll("outstanding").ends_with(" -799.96\n")
    _ = apply("Larger bonus", "bonus ann 2026-01 3000")
    expect close_and_pay_ann("2026-05") == "1400.06"
  })
}

// This leaves Bob overpaid by 1800.00, with no more pay to take it from.
const leaves = "salary bob 2026-02 0"

test "a leaver whose debt is settled gets one more payslip" with scenarios {
  with_two_months(() => {
    _ = apply("Left", leaves)
    _ = payroll("close 2026-03")
    totals = payroll("totals 2026").lines()[1..].join("\n")
    expect apply("Settled", "write-off bob 300\nrepayment bob 1500")
      == "Entry 7 records \"Settled\".\n"
    expect payroll("totals 2026").lines()[1..].join("\n") == totals

    for month in ["04", "05"] { _ = payroll("close 2026-{month}") }
    expect payroll("payslips 2026-04 bob") == """
      Bob Roy (bob)                  gross     tax       net
      Pay for 2026-04                 0.00    0.00      0.00
      Overpayment brought forward                   -1800.00
      Repaid: Settled                                1500.00
      Written off: Settled                            300.00
      PAID                                              0.00
      Year to date                 2000.00  200.00   1800.00

      """
    expect failure(1, "payslips 2026-05 bob") == "bob has no payslip for 2026-05"
    expect payroll("outstanding") == "Nothing is outstanding.\n"
    expect payroll("verify") == """
      employee      paid   repaid  written off  outstanding  recalculated
      ann       13000.00     0.00         0.00         0.00      13000.00
      bob        3600.00  1500.00       300.00         0.00       1800.00
      cy         9000.00     0.00         0.00         0.00       9000.00
      The books balance.

      """
  })
}

test "verify has its two more columns from the first such line, even if it's undone"
    with scenarios {
  with_two_months(() => {
    _ = apply("Left", "{leaves}\nprotect 60%\ninstallment bob 5")
    expect payroll("verify").starts_with("employee     paid  outstanding  recalculated\n")
    line = each("repayment bob", "write-off bob")
    _ = apply("Mistake", "{line} 100")
    _ = apply("Undone", "{line} -100")
    expect payroll("verify").contains("\nbob       3600.00    0.00         0.00     -1800.00 ")
  })
}

test "no more is repaid and written off than is owed" with scenarios {
  with_two_months(() => {
    _ = apply("Left", "{leaves}\nrepayment bob 1000\nbonus cy 2026-01 10")
    if each(false, true) { _ = payroll("close 2026-03") }
    expect refusal("repayment bob 800.01") == "bob owes only 800.00"
    expect refusal("repayment bob 500\nwrite-off bob 300.01") == "bob owes only 800.00"
    expect refusal("repayment bob 1\nwrite-off ann 0.01") == "ann owes only 0.00"
    expect refusal("repayment cy 0.01") == "cy owes only 0.00"
    _ = apply("Settled", "repayment bob 500\nwrite-off bob 300")
  })
}

test "what's owed counts the file's other lines, wherever they come" with scenarios {
  with_two_months(() => {
    _ = apply("Left", "{leaves}\nrepayment bob 1000")
    (other, too_much, debt) = each(
      ("salary bob 2026-01 1500", "1200.01", "1200.00"),
      ("bonus bob 2026-02 700", "100.01", "100.00"),
      ("repayment bob -100", "900.01", "900.00"),
      ("cancel deduction tax 2026-01", "600.01", "600.00"),
    )
    (before, after) = each(("{other}\n", ""), ("", "\n{other}"))
    expect refusal("{before}write-off bob {too_much}{after}") == "bob owes only {debt}"
    _ = apply("Settled", "{before}write-off bob {debt}{after}")
    _ = payroll("verify")
  })
}

test "no more is undone than stands, however long ago it was settled" with scenarios {
  with_two_months(() => {
    _ = apply("Left", "{leaves}\nrepayment bob 100\nwrite-off bob 1700")
    for month in 3..each(3, 4, 6) { _ = payroll("close 2026-0{month}") }
    expect refusal("repayment bob -100.01") == "bob has only 100.00 repaid"
    expect refusal("repayment bob 9000\nwrite-off bob -1700.01")
      == "bob has only 1700.00 written off"
    expect refusal("repayment ann -0.01") == "ann has only 0.00 repaid"
    _ = apply("Paid after all", "repayment bob 1700\nwrite-off bob -1700")
    expect refusal("write-off bob -0.01") == "bob has only 0.00 written off"
  })
}

test "a dry run shows only its own rows, and repeating a repayment adds nothing" with scenarios {
  with_two_months(() => {
    _ = apply("Left", "{leaves}\n{cut}\nrepayment bob 100")
    _ = payroll("close 2026-03")
    _ = apply("Check", "repayment bob 200\nbonus bob 2026-01 10")
    expect payroll("apply - --label Swap --dry-run", "write-off bob 50\nrepayment bob -20\n") == """
      Bob Roy (bob)      gross     net
      Repaid: Swap              -20.00
      Written off: Swap          50.00
      WOULD ADD                  30.00

      """
    expect payroll("apply - --label Gently --dry-run", "protect 60%\n")
      == "No closed month's pay would change.\n"

    outstanding = payroll("outstanding")
    expect apply("Check", "repayment bob 200\nbonus bob 2026-01 10").starts_with("Nothing to do")
    expect payroll("outstanding") == outstanding
  })
}

test "back pay reverses a write-off first, however late it comes" with scenarios {
  with_two_months(() => {
    _ = apply("Left", "{leaves}\nrepayment bob 900\nwrite-off bob 900")
    for month in 3..=12 { _ = payroll("close 2026-{month.zero_pad(2)}") }
    _ = payroll("close 2027-01")

    first_days = "salary bob 2026-02 600\nsalary bob 2026-03 0"
    preview = payroll("apply - --label Days --dry-run", "{first_days}\n")
    _ = apply("Days", first_days)
    expect preview == """
      Bob Roy (bob)                  gross      net
      Adjustment for 2026-02: Days  600.00   600.00
      Write-off reversed: Days              -600.00
      WOULD ADD                                0.00

      """
    expect refusal("write-off bob -300.01") == "bob has only 300.00 written off"

    _ = apply("More days", "salary bob 2026-02 1000")
    _ = payroll("close 2027-02")
    expect payroll("payslips 2027-02 bob") == """
      Bob Roy (bob)                       gross      net
      Pay for 2027-02                      0.00     0.00
      Adjustment for 2026-02: Days       600.00   600.00
      Adjustment for 2026-02: More days  400.00   400.00
      Write-off reversed: Days                   -600.00
      Write-off reversed: More days              -300.00
      PAID                                        100.00
      Year to date                         0.00     0.00

      """
    expect payroll("verify").contains(" 3700.00  900.00         0.00         0.00       2800.00\n")
  })
}

test "back pay that only lowers a debt reverses nothing, and a final reversal isn't taken back"
    with scenarios {
  with_two_months(() => {
    _ = apply("Left", "{leaves}\nwrite-off bob 1000")
    _ = apply("Bonus", "bonus bob 2026-02 800")
    expect not payroll("outstanding").contains("reversed")
    _ = apply("Larger bonus", "bonus bob 2026-02 900")
    _ = payroll("close 2026-03")
    _ = apply("No bonus", "bonus bob 2026-02 0")
    expect payroll("verify").contains("\nbob       3600.00    0.00       900.00      -900.00 ")
  })
}

test "an undoing comes before the reversal in its own entry" with scenarios {
  with_two_months(() => {
    _ = apply("Left", "{leaves}\nrepayment bob 900\nwrite-off bob 900")
    _ = payroll("close 2026-03")
    _ = apply("Both", "write-off bob -400\nbonus bob 2026-02 1000\nrepayment bob -50")
    expect payroll("outstanding") == """
      Bob Roy (bob)                   gross      net
      Adjustment for 2026-02: Both  1000.00  1000.00
      Repaid: Both                            -50.00
      Written off: Both                      -400.00
      Write-off reversed: Both               -500.00
      OUTSTANDING                              50.00

      """
  })
}
