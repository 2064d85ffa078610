// Pays in round amounts, through the real commands.
import server/scenarios
import ./bureau { apply, close_and_pay_ann, failure, payroll, with_books }
import ./samples { january }

// Ann's net pay is 1878.41. January has paid her 1875.00, and held back 3.41.
fn with_rounded_month(scene: fn()) {
  changes = "employee ann Ann Lee\nsalary ann 2026-01 1878.41\nround 5"
  with_books(january, changes, months_closed: 0, () => {
    expect close_and_pay_ann("2026-01") == "1875.00"
    scene()
  })
}

test "odd change is outstanding, and is added in before the next rounding" with scenarios {
  with_rounded_month(() => {
    expect payroll("outstanding") == """
      Ann Lee (ann)             gross   net
      Rounding brought forward         3.41
      OUTSTANDING                      3.41

      """
    _ = payroll("close 2026-02")
    expect payroll("payslips 2026-02") == """
      Ann Lee (ann)               gross      net
      Pay for 2026-02           1878.41  1878.41
      Rounding brought forward              3.41
      Rounding carried forward             -1.82
      PAID                               1880.00
      Year to date              3756.82  3756.82

      """
    expect payroll("verify").contains("\nann       3755.00         1.82       3756.82\n")
  })
}

test "a new unit applies from the next close, and 0.01 pays out the change" with scenarios {
  with_rounded_month(() => {
    issued = payroll("payslips 2026-01")
    expect apply("Notes", "round 100") == "Entry 4 records \"Notes\".\n"
    expect close_and_pay_ann("2026-02") == "1800.00"
    _ = apply("Bank", "round 0.01")
    expect close_and_pay_ann("2026-03") == "1960.23"
    expect payroll("outstanding") == "Nothing is outstanding.\n"
    expect payroll("payslips 2026-01") == issued
    expect payroll("history").contains("\n  round 100.00\n")
  })
}

test "pay below one unit is all held back" with scenarios {
  with_rounded_month(() => {
    _ = apply("Little", "salary ann 2026-02 1")
    expect close_and_pay_ann("2026-02") == "0.00"
    expect close_and_pay_ann("2026-03") == "5.00"
  })
}

test "a leaver gets the rest, with any back pay, on one last payslip" with scenarios {
  with_rounded_month(() => {
    (bonus, paid) = each(("0", "3.41"), ("10.01", "13.42"))
    _ = apply("Left", "salary ann 2026-02 0\nbonus ann 2026-01 {bonus}")
    expect close_and_pay_ann("2026-02") == paid
    _ = payroll("close 2026-03")
    expect failure(1, "payslips 2026-03 ann") == "ann has no payslip for 2026-03"
  })
}

test "a month whose gross pay is all deducted is still rounded" with scenarios {
  with_rounded_month(() => {
    _ = apply("Levy", "new deduction levy 2026-02 monthly 0:100%")
    expect close_and_pay_ann("2026-02") == "0.00"
    expect payroll("outstanding").ends_with(" 3.41\n")
  })
}

test "odd change offsets a debt, and isn't one of a dry run's rows" with scenarios {
  with_rounded_month(() => {
    _ = apply("Cut", "salary ann 2026-01 1778.41")
    expect failure(1, "apply - --label Check", "repayment ann 100\n") == "ann owes only 96.59"
    expect payroll("apply - --label Check --dry-run", "repayment ann 96.59\n") == """
      Ann Lee (ann)  gross    net
      Repaid: Check         96.59
      WOULD ADD             96.59

      """
  })
}

test "a payslip isn't rounded past the protected share or the installment" with scenarios {
  with_rounded_month(() => {
    // She owes 996.59, and her net pay is 878.41.
    (limit, paid) = each(
      ("protect 50%", "439.21"),
      ("installment ann 100", "778.41"),
      ("installment ann 0", "878.41"),
    )
    _ = apply("Cut", "salary ann 2026-01 878.41\n{limit}")
    expect close_and_pay_ann("2026-02") == paid
    expect not payroll("outstanding").contains("Rounding")
  })
}

test "rounding goes right up to a limit and no further, even with no debt" with scenarios {
  with_rounded_month(() => {
    // She's due 1004.41, and rounding that takes 1.00 of the month's own pay.
    (limit, paid) = each(
      ("installment ann 1", "1000.00"),
      ("installment ann 0.99", "1004.41"),
      ("protect 99.9%", "1000.00"),
      ("protect 99.9001%", "1004.41"),
    )
    _ = apply("Limit", "salary ann 2026-02 1001\n{limit}")
    expect close_and_pay_ann("2026-02") == paid
  })
}

test "a payslip that still pays all of its month's net is rounded under any limit" with scenarios {
  with_rounded_month(() => {
    _ = apply("Limits", "protect 100%\ninstallment ann 0")
    expect close_and_pay_ann("2026-02") == "1880.00"
  })
}

test "someone isn't rounded while a write-off stands for them" with scenarios {
  with_rounded_month(() => {
    _ = apply("Cut", "salary ann 2026-01 1778.41\nwrite-off ann 50\nrepayment ann 46.59")
    _ = apply("Hire", "employee bob Bob Ray\nsalary bob 2026-02 1001")
    for month in ["02", "03"] { expect close_and_pay_ann("2026-{month}") == "1778.41" }
    expect payroll("outstanding") == """
      Bob Ray (bob)             gross   net
      Rounding brought forward         2.00
      OUTSTANDING                      2.00

      """
    (ending, paid) = each(("write-off ann -50", "1725.00"), ("bonus ann 2026-01 50", "1775.00"))
    _ = apply("Ended", ending)
    expect close_and_pay_ann("2026-04") == paid
    _ = payroll("verify")
  })
}
