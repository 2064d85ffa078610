// A backdated change becomes adjustment lines on the next payslip.
import server/scenarios
import ./bureau { apply, failure, payroll, pension_for_tax, with_closed_quarter }

test "a backdated raise is paid on the next payslip, and on that one alone" with scenarios {
  with_closed_quarter(() => {
    issued = payroll("payslips 2026-02")
    expect apply("Raise", "salary ann 2026-02 5000")
      == "Entry 6 corrects 2026-02 to 2026-03 for \"Raise\".\n"
    _ = payroll("close 2026-04")

    // The raise brings the 40% band forward to March, and the pension's cap to April.
    expect payroll("payslips 2026-04 ann") == """
      Ann Lee (ann)                     gross  pension      tax       net
      Pay for 2026-04                 5000.00    50.00  2000.00   2950.00
      Adjustment for 2026-02: Raise   2000.00   100.00   400.00   1500.00
      Adjustment for 2026-03: Raise   2000.00   100.00   600.00   1300.00
      PAID                                                        5750.00
      Year to date                   18000.00   700.00  3800.00  13500.00

      """
    expect payroll("payslips 2026-02") == issued
    expect not payroll("payslips 2026-04 bob").contains("Adjustment")
    _ = payroll("close 2026-05")
    expect not payroll("payslips 2026-05").contains("Adjustment")
  })
}

test "overlapping corrections each have their own lines" with scenarios {
  with_closed_quarter(() => {
    _ = apply("Raise", "salary bob 2026-02 2500")
    _ = apply("Too soon", "cancel salary bob 2026-02\nsalary bob 2026-03 2400")
    _ = payroll("close 2026-04")
    expect payroll("payslips 2026-04 bob") == """
      Bob Ray (bob)                       gross  pension      tax      net
      Pay for 2026-04                   2400.00   120.00   480.00  1800.00
      Adjustment for 2026-02: Raise      500.00    25.00     0.00   475.00
      Adjustment for 2026-03: Raise      500.00    25.00   200.00   275.00
      Adjustment for 2026-02: Too soon  -500.00   -25.00     0.00  -475.00
      Adjustment for 2026-03: Too soon  -100.00    -5.00  -120.00    25.00
      PAID                                                         2100.00
      Year to date                      8800.00   440.00   760.00  7600.00

      """
  })
}

test "a correction that leaves net pay the same still has its line" with scenarios {
  with_closed_quarter(() => {
    _ = apply("Swap", pension_for_tax)
    _ = payroll("close 2026-04")
    expect payroll("payslips 2026-04 bob") == """
      Bob Ray (bob)                   gross  pension     tax      net
      Pay for 2026-04               2000.00   147.50  305.00  1547.50
      Adjustment for 2026-03: Swap     0.00    47.50  -47.50     0.00
      PAID                                                    1547.50
      Year to date                  8000.00   495.00  457.50  7047.50

      """
  })
}

test "someone who has left is refunded a deduction that's canceled" with scenarios {
  with_closed_quarter(() => {
    _ = apply("Leaves", "salary bob 2026-04 0")
    _ = apply("No tax", "cancel deduction tax 2026-01")
    _ = payroll("close 2026-04")
    expect payroll("payslips 2026-04 bob") == """
      Bob Ray (bob)                     gross  pension      tax      net
      Pay for 2026-04                    0.00     0.00     0.00     0.00
      Adjustment for 2026-03: No tax     0.00     0.00  -200.00   200.00
      PAID                                                        200.00
      Year to date                    6000.00   300.00     0.00  5700.00

      """
    _ = payroll("close 2026-05")
    expect failure(1, "payslips 2026-05 bob") == "bob has no payslip for 2026-05"
  })
}
